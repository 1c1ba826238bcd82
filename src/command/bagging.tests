// What the command says of scanning ahead, pairs, extra weight and an emptied scale.

import server/scenarios { run_command }
import ../main { day_of, expect_output, expect_story, header, rows_of, with_tool }

const six_items = "milk +2000 choc +200 rice +1000 tea +120 bread +700 nuts +160"

// They go to the trolley in two bags, neither of which is a row of things or a pair.
const emptied = "{six_items} -3700 -480"

// Checks what the JSON says of a sale's grams, and of its first alert's cause.
fn expect_grams_and_cause(script: Str, items: Int, bags: Int, cause: Str) {
  with_tool(() => {
    shown = run_command("catalog - --json", input: header + rows_of(script)).stdout
    expect shown.contains(`"item_grams":` + "{items}," + `"bag_grams":` + "{bags},")
    expect shown.contains(`"unexplained_grams":0,`) and shown.contains(`"cause":"` + cause + `"`)
  })
}

test "a bag, an unlisted item, a light one and an early one each have their cause" with scenarios {
  script = "rice +1080 ! ok figs +300 ! ok card . ! ok +700 ! ok bread"
  expect_story(script, """
    Sale 7 on lane 1, 2027-01-08 09:00:02
     0.0 s            scanned Rice (1,000 g)
     2.0 s  +1,080 g  put down Rice and the shopper's own bag
     4.0 s            ALERT
     6.0 s            attendant's override
     8.0 s            scanned Figs (no listed weight)
    10.0 s    +300 g  put down Figs
    12.0 s            ALERT
    14.0 s            attendant's override
    16.0 s            scanned Gift card (4 g), never matched
    20.0 s            ALERT
    22.0 s            attendant's override
    24.0 s    +700 g  put down Bread
    26.0 s            ALERT
    28.0 s            attendant's override
    30.0 s            scanned Bread (700 g)
    Items 2,000 g + own bags 80 g + unexplained 0 g = final reading 2,080 g

    ALERTS
    2027-01-08 09:00:06  lane 1  sale 7  waited 0:02 for an attendant
      own bag: put down Rice and the shopper's own bag (+1,080 g); it weighs what a bag does
    2027-01-08 09:00:14  lane 1  sale 7  waited 0:02 for an attendant
      no catalog weight: put down Figs (+300 g); the catalog has no weight for it
    2027-01-08 09:00:22  lane 1  sale 7  waited 0:02 for an attendant
      too light to weigh: scanned Gift card, whose 4 g the scale can't see
    2027-01-08 09:00:28  lane 1  sale 7  waited 0:02 for an attendant
      bagged before its scan: put down Bread (+700 g); it was scanned afterward

    """)
}

test "a shopper who scans ahead is accused of nothing" with scenarios {
  expect_story(
    "milk water +2000 choc +15000 tea +200 +120 ! ok",
    """
      Sale 7 on lane 1, 2027-01-08 09:00:02
       0.0 s             scanned Milk (2,000 g)
       2.0 s             scanned Water (15,000 g)
       4.0 s   +2,000 g  put down Milk
       6.0 s             scanned Choc (200 g)
       8.0 s  +15,000 g  put down Water
      10.0 s             scanned Tea (120 g)
      12.0 s     +200 g  put down Choc
      14.0 s     +120 g  put down Tea
      16.0 s             ALERT
      18.0 s             attendant's override
      Items 17,320 g + own bags 0 g + unexplained 0 g = final reading 17,320 g

      ALERTS
      2027-01-08 09:00:18  lane 1  sale 7  waited 0:02 for an attendant
        bagged out of order: put down Choc (+200 g); Tea had been scanned since

      """,
  )
}

test "a shopper who scans ahead gains no own bag" with scenarios {
  expect_story(
    "rice milk +1000 gum +2000 tea +40 +120 ! ok",
    """
      Sale 7 on lane 1, 2027-01-08 09:00:02
       0.0 s            scanned Rice (1,000 g)
       2.0 s            scanned Milk (2,000 g)
       4.0 s  +1,000 g  put down Rice
       6.0 s            scanned Gum (40 g)
       8.0 s  +2,000 g  put down Milk
      10.0 s            scanned Tea (120 g)
      12.0 s     +40 g  put down Gum
      14.0 s    +120 g  put down Tea
      16.0 s            ALERT
      18.0 s            attendant's override
      Items 3,160 g + own bags 0 g + unexplained 0 g = final reading 3,160 g

      ALERTS
      2027-01-08 09:00:18  lane 1  sale 7  waited 0:02 for an attendant
        bagged out of order: put down Gum (+40 g); Tea had been scanned since

      """,
  )
}

test "two things that were scanned a while ago can be bagged together" with scenarios {
  expect_story(
    "beans rice bread +700 choc +200 +1500 ! ok",
    """
      Sale 7 on lane 1, 2027-01-08 09:00:02
       0.0 s            scanned Beans (500 g)
       2.0 s            scanned Rice (1,000 g)
       4.0 s            scanned Bread (700 g)
       6.0 s    +700 g  put down Bread
       8.0 s            scanned Choc (200 g)
      10.0 s    +200 g  put down Choc
      12.0 s  +1,500 g  put down Beans and Rice
      14.0 s            ALERT
      16.0 s            attendant's override
      Items 2,400 g + own bags 0 g + unexplained 0 g = final reading 2,400 g

      ALERTS
      2027-01-08 09:00:16  lane 1  sale 7  waited 0:02 for an attendant
        bagged together: put down Beans and Rice (+1,500 g); the weight is right for them together

      """,
  )
}

test "a pair isn't misweighed just because a later placement fits one of them" with scenarios {
  scripts: List<Str> = [
    "beans rice +1500 ! ok +500 beans",
    "bread milk beans choc rice tea +2700 ! ok +700 +1120",
    "{emptied} ! ok",
  ]

  expect_output(
    day_of(scripts, lane: "1"),
    "--summary",
    """
      3 sales on 1 lane raised 3 alerts, with 3 false alarms.
      Shoppers waited 0:06 in all, and 0:06 of that on false alarms.

      CATALOG WEIGHTS THAT LOOK WRONG
      None.

      SCALES THAT LOOK WRONG
      None.

      CAUSES
      cause                alerts  waited  false alarm
      bagged together           2    0:04  yes
      taken off the scale       1    0:02  yes

      PRODUCTS
      None.

      LANES
      lane  sales  false per 100  alerts  false  waited  main cause
      1         3          100.0       3      3    0:06  bagged together

      """,
  )
}

test "taking the extra weight off clears the shopper" with scenarios {
  scripts: List<Str> = [
    "milk +2000 rice +1300 ! -300 beans +500 +80 ! ok",
    "milk +2000 rice +1900 ! -900 beans +500 +80 ! ok",
    "milk +2000 +80 ! ok",
  ]

  expect_output(
    day_of(scripts, lane: "1"),
    "--summary",
    """
      3 sales on 1 lane raised 5 alerts, with 3 false alarms.
      Shoppers waited 0:14 in all, and 0:06 of that on false alarms.

      CATALOG WEIGHTS THAT LOOK WRONG
      None.

      SCALES THAT LOOK WRONG
      None.

      CAUSES
      cause                    alerts  waited  false alarm
      own bag                       3    0:06  yes
      weight doesn't fit scan       2    0:08  no

      PRODUCTS
      product  sku   scans  alerts  false  waited  main cause
      Rice     rice      2       2      0    0:08  weight doesn't fit scan

      LANES
      lane  sales  false per 100  alerts  false  waited  main cause
      1         3          100.0       5      3    0:14  own bag

      """,
  )
}

test "once extra weight is off, its item is counted and nothing is unexplained" with scenarios {
  rice = each("+1300 -300", "+1900 -900")
  expect_grams_and_cause("milk +2000 rice {rice} beans +500 +80 !", 3500, 80, "own_bag")
}

test "extra weight is unscanned as it comes off, and again as it goes back" with scenarios {
  script = "milk +2000 rice +1900 ! ok -900 ! ok beans +500 +900 ! ok"
  expect_story(script, """
    Sale 7 on lane 1, 2027-01-08 09:00:02
     0.0 s            scanned Milk (2,000 g)
     2.0 s  +2,000 g  put down Milk
     4.0 s            scanned Rice (1,000 g)
     6.0 s  +1,900 g  put down Rice and something unscanned
     8.0 s            ALERT
    10.0 s            attendant's override
    12.0 s    -900 g  lifted something unscanned
    14.0 s            ALERT
    16.0 s            attendant's override
    18.0 s            scanned Beans (500 g)
    20.0 s    +500 g  put down Beans
    22.0 s    +900 g  put back something unscanned
    24.0 s            ALERT
    26.0 s            attendant's override
    Items 3,500 g + own bags 0 g + unexplained 900 g = final reading 4,400 g

    ALERTS
    2027-01-08 09:00:10  lane 1  sale 7  waited 0:02 for an attendant
      weight doesn't fit scan: put down Rice and something unscanned (+1,900 g); listed at 1,000 g
    2027-01-08 09:00:16  lane 1  sale 7  waited 0:02 for an attendant
      unscanned weight: lifted something unscanned (-900 g)
    2027-01-08 09:00:26  lane 1  sale 7  waited 0:02 for an attendant
      unscanned weight: put back something unscanned (+900 g)

    """)
}

test "an emptied scale holds nothing until it goes back" with scenarios {
  (script, items, bags, cause) = each(
    ("{emptied} !", 0, 0, "taken_off"),
    ("{emptied} void:rice !", 0, 0, "taken_off"),
    ("{emptied} void:rice rice +1000 +80 !", 1000, 80, "own_bag"),
    ("+1200 -700 -500 milk +2000 +80 !", 2000, 80, "own_bag"),
    ("{emptied} beans +500 +3700 +480 +80 !", 4680, 80, "own_bag"),
  )
  expect_grams_and_cause(script, items, bags, cause)
}

test "the lift that empties the scale takes all that was left" with scenarios {
  script = "{six_items} -3700 ! ok -480 ! ok"
  expect_story(script, """
    Sale 7 on lane 1, 2027-01-08 09:00:02
     0.0 s            scanned Milk (2,000 g)
     2.0 s  +2,000 g  put down Milk
     4.0 s            scanned Choc (200 g)
     6.0 s    +200 g  put down Choc
     8.0 s            scanned Rice (1,000 g)
    10.0 s  +1,000 g  put down Rice
    12.0 s            scanned Tea (120 g)
    14.0 s    +120 g  put down Tea
    16.0 s            scanned Bread (700 g)
    18.0 s    +700 g  put down Bread
    20.0 s            scanned Nuts (160 g)
    22.0 s    +160 g  put down Nuts
    24.0 s  -3,700 g  lifted something unidentified
    26.0 s            ALERT
    28.0 s            attendant's override
    30.0 s    -480 g  lifted all that was left
    32.0 s            ALERT
    34.0 s            attendant's override
    Items 0 g + own bags 0 g + unexplained 0 g = final reading 0 g

    ALERTS
    2027-01-08 09:00:28  lane 1  sale 7  waited 0:02 for an attendant
      unknown weight lifted: lifted something unidentified (-3,700 g); it stayed off
    2027-01-08 09:00:34  lane 1  sale 7  waited 0:02 for an attendant
      taken off the scale: lifted all that was left (-480 g); it stayed off

    """)
}

test "if the load that emptied the scale goes straight back, earlier goods count again"
    with scenarios {
  script = "{emptied} +480 ! ok"
  expect_story(script, """
    Sale 7 on lane 1, 2027-01-08 09:00:02
     0.0 s            scanned Milk (2,000 g)
     2.0 s  +2,000 g  put down Milk
     4.0 s            scanned Choc (200 g)
     6.0 s    +200 g  put down Choc
     8.0 s            scanned Rice (1,000 g)
    10.0 s  +1,000 g  put down Rice
    12.0 s            scanned Tea (120 g)
    14.0 s    +120 g  put down Tea
    16.0 s            scanned Bread (700 g)
    18.0 s    +700 g  put down Bread
    20.0 s            scanned Nuts (160 g)
    22.0 s    +160 g  put down Nuts
    24.0 s  -3,700 g  lifted something unidentified
    26.0 s    -480 g  lifted something unidentified
    28.0 s    +480 g  put back something unidentified
    30.0 s            ALERT
    32.0 s            attendant's override
    Items 4,180 g + own bags 0 g + unexplained -3,700 g = final reading 480 g

    ALERTS
    2027-01-08 09:00:32  lane 1  sale 7  waited 0:02 for an attendant
      lifted and put back: put back something unidentified (+480 g)

    """)
}
