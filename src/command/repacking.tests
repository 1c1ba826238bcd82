// What the command says of things that come off and go back, with or without an own bag.

import server/scenarios
import ../main { day_of, expect_output, expect_story }

test "groceries that go back in other groups are the same groceries" with scenarios {
  script = "milk +2000 rice +1000 bread +700 choc +200 -3900 ! ok +2700 ! ok +1200 ! ok"
  expect_story(script, """
    Sale 7 on lane 1, 2027-01-08 09:00:02
     0.0 s            scanned Milk (2,000 g)
     2.0 s  +2,000 g  put down Milk
     4.0 s            scanned Rice (1,000 g)
     6.0 s  +1,000 g  put down Rice
     8.0 s            scanned Bread (700 g)
    10.0 s    +700 g  put down Bread
    12.0 s            scanned Choc (200 g)
    14.0 s    +200 g  put down Choc
    16.0 s  -3,900 g  lifted Milk, Rice, Bread and Choc
    18.0 s            ALERT
    20.0 s            attendant's override
    22.0 s  +2,700 g  put back Milk and Bread
    24.0 s            ALERT
    26.0 s            attendant's override
    28.0 s  +1,200 g  put back Rice and Choc
    30.0 s            ALERT
    32.0 s            attendant's override
    Items 3,900 g + own bags 0 g + unexplained 0 g = final reading 3,900 g

    ALERTS
    2027-01-08 09:00:20  lane 1  sale 7  waited 0:02 for an attendant
      lifted and put back: lifted Milk, Rice, Bread and Choc (-3,900 g); it went back later
    2027-01-08 09:00:26  lane 1  sale 7  waited 0:02 for an attendant
      lifted and put back: put back Milk and Bread (+2,700 g)
    2027-01-08 09:00:32  lane 1  sale 7  waited 0:02 for an attendant
      lifted and put back: put back Rice and Choc (+1,200 g)

    """)
}

test "a light item that goes back alone is no bag" with scenarios {
  script = "+80 rice +1000 tea +120 -1200 +80 +1000 +120 ! ok"
  expect_story(script, """
    Sale 7 on lane 1, 2027-01-08 09:00:02
     0.0 s     +80 g  put down the shopper's own bag
     2.0 s            scanned Rice (1,000 g)
     4.0 s  +1,000 g  put down Rice
     6.0 s            scanned Tea (120 g)
     8.0 s    +120 g  put down Tea
    10.0 s  -1,200 g  lifted the shopper's own bag, Rice and Tea
    12.0 s     +80 g  put back the shopper's own bag
    14.0 s  +1,000 g  put back Rice
    16.0 s    +120 g  put back Tea
    18.0 s            ALERT
    20.0 s            attendant's override
    Items 1,120 g + own bags 80 g + unexplained 0 g = final reading 1,200 g

    ALERTS
    2027-01-08 09:00:20  lane 1  sale 7  waited 0:02 for an attendant
      lifted and put back: put back Tea (+120 g)

    """)
}

test "an item that goes back isn't one that was left in the trolley" with scenarios {
  script = "soup beans +500 rice +1000 bread +700 tea +120 -2320 +500 ! ok +1000 +700 +120"
  expect_story(script, """
    Sale 7 on lane 1, 2027-01-08 09:00:02
     0.0 s            scanned Soup (520 g), never matched
     2.0 s            scanned Beans (500 g)
     4.0 s    +500 g  put down Beans
     6.0 s            scanned Rice (1,000 g)
     8.0 s  +1,000 g  put down Rice
    10.0 s            scanned Bread (700 g)
    12.0 s    +700 g  put down Bread
    14.0 s            scanned Tea (120 g)
    16.0 s    +120 g  put down Tea
    18.0 s  -2,320 g  lifted Beans, Rice, Bread and Tea
    20.0 s    +500 g  put back Beans
    22.0 s            ALERT
    24.0 s            attendant's override
    26.0 s  +1,000 g  put back Rice
    28.0 s    +700 g  put back Bread
    30.0 s    +120 g  put back Tea
    Items 2,320 g + own bags 0 g + unexplained 0 g = final reading 2,320 g

    ALERTS
    2027-01-08 09:00:24  lane 1  sale 7  waited 0:02 for an attendant
      lifted and put back: put back Beans (+500 g)

    """)
}

test "the few grams that repacking differs by are unexplained" with scenarios {
  script = "milk +2000 rice +1000 bread +700 choc +200 -2900 ! ok +201 ! ok +2703"
  expect_story(script, """
    Sale 7 on lane 1, 2027-01-08 09:00:02
     0.0 s            scanned Milk (2,000 g)
     2.0 s  +2,000 g  put down Milk
     4.0 s            scanned Rice (1,000 g)
     6.0 s  +1,000 g  put down Rice
     8.0 s            scanned Bread (700 g)
    10.0 s    +700 g  put down Bread
    12.0 s            scanned Choc (200 g)
    14.0 s    +200 g  put down Choc
    16.0 s  -2,900 g  lifted Milk, Bread and Choc
    18.0 s            ALERT
    20.0 s            attendant's override
    22.0 s    +201 g  put back Choc
    24.0 s            ALERT
    26.0 s            attendant's override
    28.0 s  +2,703 g  put back Milk and Bread
    Items 3,900 g + own bags 0 g + unexplained 4 g = final reading 3,904 g

    ALERTS
    2027-01-08 09:00:20  lane 1  sale 7  waited 0:02 for an attendant
      lifted and put back: lifted Milk, Bread and Choc (-2,900 g); it went back later
    2027-01-08 09:00:26  lane 1  sale 7  waited 0:02 for an attendant
      lifted and put back: put back Choc (+201 g)

    """)
}

test "an unscanned thing is still unscanned when it goes back" with scenarios {
  script = "milk +2000 rice +1000 +350 ! ok bread +700 -4050 +2700 +1350 ! ok"
  expect_story(script, """
    Sale 7 on lane 1, 2027-01-08 09:00:02
     0.0 s            scanned Milk (2,000 g)
     2.0 s  +2,000 g  put down Milk
     4.0 s            scanned Rice (1,000 g)
     6.0 s  +1,000 g  put down Rice
     8.0 s    +350 g  put down something unscanned
    10.0 s            ALERT
    12.0 s            attendant's override
    14.0 s            scanned Bread (700 g)
    16.0 s    +700 g  put down Bread
    18.0 s  -4,050 g  lifted Milk, Rice, something unscanned and Bread
    20.0 s  +2,700 g  put back Milk and Bread
    22.0 s  +1,350 g  put back Rice and something unscanned
    24.0 s            ALERT
    26.0 s            attendant's override
    Items 3,700 g + own bags 0 g + unexplained 350 g = final reading 4,050 g

    ALERTS
    2027-01-08 09:00:12  lane 1  sale 7  waited 0:02 for an attendant
      unscanned weight: put down something unscanned (+350 g); no scan accounts for it
    2027-01-08 09:00:26  lane 1  sale 7  waited 0:02 for an attendant
      unscanned weight: put back Rice and something unscanned (+1,350 g)

    """)
}

test "if the scale doesn't come back, nothing was repacked" with scenarios {
  script = "milk +2000 rice +1000 bread +700 choc +200 -3900 ! ok +80 ! ok +900 ! ok"
  expect_story(script, """
    Sale 7 on lane 1, 2027-01-08 09:00:02
     0.0 s            scanned Milk (2,000 g)
     2.0 s  +2,000 g  put down Milk
     4.0 s            scanned Rice (1,000 g)
     6.0 s  +1,000 g  put down Rice
     8.0 s            scanned Bread (700 g)
    10.0 s    +700 g  put down Bread
    12.0 s            scanned Choc (200 g)
    14.0 s    +200 g  put down Choc
    16.0 s  -3,900 g  lifted Milk, Rice, Bread and Choc
    18.0 s            ALERT
    20.0 s            attendant's override
    22.0 s     +80 g  put down the shopper's own bag
    24.0 s            ALERT
    26.0 s            attendant's override
    28.0 s    +900 g  put down something unscanned
    30.0 s            ALERT
    32.0 s            attendant's override
    Items 0 g + own bags 80 g + unexplained 900 g = final reading 980 g

    ALERTS
    2027-01-08 09:00:20  lane 1  sale 7  waited 0:02 for an attendant
      taken off the scale: lifted Milk, Rice, Bread and Choc (-3,900 g); it stayed off
    2027-01-08 09:00:26  lane 1  sale 7  waited 0:02 for an attendant
      own bag: put down the shopper's own bag (+80 g); it weighs what a bag does
    2027-01-08 09:00:32  lane 1  sale 7  waited 0:02 for an attendant
      unscanned weight: put down something unscanned (+900 g); no scan accounts for it

    """)
}

test "groceries that go back 15 g heavier are the same groceries" with scenarios {
  script = "milk +2000 rice +1000 bread +700 choc +200 -3900 ! ok +2700 ! ok +1215 ! ok"
  expect_story(script, """
    Sale 7 on lane 1, 2027-01-08 09:00:02
     0.0 s            scanned Milk (2,000 g)
     2.0 s  +2,000 g  put down Milk
     4.0 s            scanned Rice (1,000 g)
     6.0 s  +1,000 g  put down Rice
     8.0 s            scanned Bread (700 g)
    10.0 s    +700 g  put down Bread
    12.0 s            scanned Choc (200 g)
    14.0 s    +200 g  put down Choc
    16.0 s  -3,900 g  lifted Milk, Rice, Bread and Choc
    18.0 s            ALERT
    20.0 s            attendant's override
    22.0 s  +2,700 g  put back Milk and Bread
    24.0 s            ALERT
    26.0 s            attendant's override
    28.0 s  +1,215 g  put back Rice and Choc
    30.0 s            ALERT
    32.0 s            attendant's override
    Items 3,900 g + own bags 0 g + unexplained 15 g = final reading 3,915 g

    ALERTS
    2027-01-08 09:00:20  lane 1  sale 7  waited 0:02 for an attendant
      lifted and put back: lifted Milk, Rice, Bread and Choc (-3,900 g); it went back later
    2027-01-08 09:00:26  lane 1  sale 7  waited 0:02 for an attendant
      lifted and put back: put back Milk and Bread (+2,700 g)
    2027-01-08 09:00:32  lane 1  sale 7  waited 0:02 for an attendant
      lifted and put back: put back Rice and Choc (+1,215 g)

    """)
}

test "an unscanned thing is still unscanned if its load goes back 24 g light" with scenarios {
  script = "milk +2000 rice +1000 +350 ! ok bread +700 -4050 +2700 ! ok +1326 ! ok"
  expect_story(script, """
    Sale 7 on lane 1, 2027-01-08 09:00:02
     0.0 s            scanned Milk (2,000 g)
     2.0 s  +2,000 g  put down Milk
     4.0 s            scanned Rice (1,000 g)
     6.0 s  +1,000 g  put down Rice
     8.0 s    +350 g  put down something unscanned
    10.0 s            ALERT
    12.0 s            attendant's override
    14.0 s            scanned Bread (700 g)
    16.0 s    +700 g  put down Bread
    18.0 s  -4,050 g  lifted Milk, Rice, something unscanned and Bread
    20.0 s  +2,700 g  put back Milk and Bread
    22.0 s            ALERT
    24.0 s            attendant's override
    26.0 s  +1,326 g  put back Rice and something unscanned
    28.0 s            ALERT
    30.0 s            attendant's override
    Items 3,700 g + own bags 0 g + unexplained 326 g = final reading 4,026 g

    ALERTS
    2027-01-08 09:00:12  lane 1  sale 7  waited 0:02 for an attendant
      unscanned weight: put down something unscanned (+350 g); no scan accounts for it
    2027-01-08 09:00:24  lane 1  sale 7  waited 0:02 for an attendant
      lifted and put back: put back Milk and Bread (+2,700 g)
    2027-01-08 09:00:30  lane 1  sale 7  waited 0:02 for an attendant
      unscanned weight: put back Rice and something unscanned (+1,326 g)

    """)
}

test "a second repacking is judged from where the first ended" with scenarios {
  script = "milk +2000 rice +1000 bread +700 choc +200 -3900 +2700 +1195 -3895 +3000 ! ok +909 ! ok"
  expect_story(script, """
    Sale 7 on lane 1, 2027-01-08 09:00:02
     0.0 s            scanned Milk (2,000 g)
     2.0 s  +2,000 g  put down Milk
     4.0 s            scanned Rice (1,000 g)
     6.0 s  +1,000 g  put down Rice
     8.0 s            scanned Bread (700 g)
    10.0 s    +700 g  put down Bread
    12.0 s            scanned Choc (200 g)
    14.0 s    +200 g  put down Choc
    16.0 s  -3,900 g  lifted Milk, Rice, Bread and Choc
    18.0 s  +2,700 g  put back Milk and Bread
    20.0 s  +1,195 g  put back Rice and Choc
    22.0 s  -3,895 g  lifted Milk, Rice, Bread and Choc
    24.0 s  +3,000 g  put back Milk and Rice
    26.0 s            ALERT
    28.0 s            attendant's override
    30.0 s    +909 g  put back Bread and Choc
    32.0 s            ALERT
    34.0 s            attendant's override
    Items 3,900 g + own bags 0 g + unexplained 9 g = final reading 3,909 g

    ALERTS
    2027-01-08 09:00:28  lane 1  sale 7  waited 0:02 for an attendant
      lifted and put back: put back Milk and Rice (+3,000 g)
    2027-01-08 09:00:34  lane 1  sale 7  waited 0:02 for an attendant
      lifted and put back: put back Bread and Choc (+909 g)

    """)
}

test "goods that are packed into the shopper's own bag are the same goods" with scenarios {
  script = "beans +500 rice +1000 -1500 ! ok +1580 ! ok"
  expect_story(script, """
    Sale 7 on lane 1, 2027-01-08 09:00:02
     0.0 s            scanned Beans (500 g)
     2.0 s    +500 g  put down Beans
     4.0 s            scanned Rice (1,000 g)
     6.0 s  +1,000 g  put down Rice
     8.0 s  -1,500 g  lifted Beans and Rice
    10.0 s            ALERT
    12.0 s            attendant's override
    14.0 s  +1,580 g  put down the shopper's own bag, and put back Beans and Rice
    16.0 s            ALERT
    18.0 s            attendant's override
    Items 1,500 g + own bags 80 g + unexplained 0 g = final reading 1,580 g

    ALERTS
    2027-01-08 09:00:12  lane 1  sale 7  waited 0:02 for an attendant
      lifted and put back: lifted Beans and Rice (-1,500 g); it went back later
    2027-01-08 09:00:18  lane 1  sale 7  waited 0:02 for an attendant
      own bag: put down the shopper's own bag, and put back Beans and Rice (+1,580 g); it weighs what a bag does

    """)
}

test "extra weight that fits a scanned item is that item" with scenarios {
  script = "rice +1000 tea -1000 +1120 ! ok"
  expect_story(script, """
    Sale 7 on lane 1, 2027-01-08 09:00:02
     0.0 s            scanned Rice (1,000 g)
     2.0 s  +1,000 g  put down Rice
     4.0 s            scanned Tea (120 g)
     6.0 s  -1,000 g  lifted Rice
     8.0 s  +1,120 g  put down Tea, and put back Rice
    10.0 s            ALERT
    12.0 s            attendant's override
    Items 1,120 g + own bags 0 g + unexplained 0 g = final reading 1,120 g

    ALERTS
    2027-01-08 09:00:12  lane 1  sale 7  waited 0:02 for an attendant
      bagged together: put down Tea, and put back Rice (+1,120 g); the weight is right for them together

    """)
}

test "packing into a bag doesn't end where it passes close to the old weight" with scenarios {
  script = "milk +2000 rice +1000 nuts +160 -3160 +140 +3000 +160 ! ok"
  expect_story(script, """
    Sale 7 on lane 1, 2027-01-08 09:00:02
     0.0 s            scanned Milk (2,000 g)
     2.0 s  +2,000 g  put down Milk
     4.0 s            scanned Rice (1,000 g)
     6.0 s  +1,000 g  put down Rice
     8.0 s            scanned Nuts (160 g)
    10.0 s    +160 g  put down Nuts
    12.0 s  -3,160 g  lifted Milk, Rice and Nuts
    14.0 s    +140 g  put down the shopper's own bag
    16.0 s  +3,000 g  put back Milk and Rice
    18.0 s    +160 g  put back Nuts
    20.0 s            ALERT
    22.0 s            attendant's override
    Items 3,160 g + own bags 140 g + unexplained 0 g = final reading 3,300 g

    ALERTS
    2027-01-08 09:00:22  lane 1  sale 7  waited 0:02 for an attendant
      lifted and put back: put back Nuts (+160 g)

    """)
}

test "goods that go back after a bag that weighs what the gum does aren't unscanned"
    with scenarios {
  scripts: List<Str> = [
    "rice +1000 beans +500 oil +1500 gum +40 -1500 -40 -1000 -500 +1538 +40 +1000 +500 ! ok",
  ]

  expect_output(
    day_of(scripts, lane: "1"),
    "--summary",
    """
      1 sale on 1 lane raised 1 alert, with 1 false alarm.
      Shoppers waited 0:02 in all, and 0:02 of that on false alarms.

      CATALOG WEIGHTS THAT LOOK WRONG
      None.

      SCALES THAT LOOK WRONG
      None.

      CAUSES
      cause                alerts  waited  false alarm
      lifted and put back       1    0:02  yes

      PRODUCTS
      None.

      LANES
      lane  sales  false per 100  alerts  false  waited  main cause
      1         1          100.0       1      1    0:02  lifted and put back

      """,
  )
}

test "a bag may follow a repacking that ends 15 g heavier" with scenarios {
  script = "milk +2000 rice +1000 bread +700 tea -3700 +2700 +1015 +80 ! ok"
  expect_story(script, """
    Sale 7 on lane 1, 2027-01-08 09:00:02
     0.0 s            scanned Milk (2,000 g)
     2.0 s  +2,000 g  put down Milk
     4.0 s            scanned Rice (1,000 g)
     6.0 s  +1,000 g  put down Rice
     8.0 s            scanned Bread (700 g)
    10.0 s    +700 g  put down Bread
    12.0 s            scanned Tea (120 g), never matched
    14.0 s  -3,700 g  lifted Milk, Rice and Bread
    16.0 s  +2,700 g  put back Milk and Bread
    18.0 s  +1,015 g  put back Rice
    20.0 s     +80 g  put down the shopper's own bag
    22.0 s            ALERT
    24.0 s            attendant's override
    Items 3,700 g + own bags 80 g + unexplained 15 g = final reading 3,795 g

    ALERTS
    2027-01-08 09:00:24  lane 1  sale 7  waited 0:02 for an attendant
      own bag: put down the shopper's own bag (+80 g); it weighs what a bag does

    """)
}
