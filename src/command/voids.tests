// What the command says of voided scans, and of the scans that take their items over.

import server/scenarios { CommandResult, run_command }
import ../main { expect_output, expect_story, header, rows_of, with_tool }

test "each void has a line, and a voided item that stays is unexplained" with scenarios {
  expect_story(
    "milk +2000 milk void:milk void:milk void:milk",
    """
      Sale 7 on lane 1, 2027-01-08 09:00:02
       0.0 s            scanned Milk (2,000 g)
       2.0 s  +2,000 g  put down Milk
       4.0 s            scanned Milk (2,000 g), never matched
       6.0 s            voided Milk
       8.0 s            voided Milk
      10.0 s            voided Milk, with no scan to cancel
      Items 0 g + own bags 0 g + unexplained 2,000 g = final reading 2,000 g

      ALERTS
      None.

      """,
  )
}

test "a scan takes over a voided item that is still on the scale" with scenarios {
  script = "milk +2000 void:milk milk +80 ! ok"
  expect_story(script, """
    Sale 7 on lane 1, 2027-01-08 09:00:02
     0.0 s            scanned Milk (2,000 g)
     2.0 s  +2,000 g  put down Milk
     4.0 s            voided Milk
     6.0 s            scanned Milk (2,000 g), already on the scale
     8.0 s     +80 g  put down the shopper's own bag
    10.0 s            ALERT
    12.0 s            attendant's override
    Items 2,000 g + own bags 80 g + unexplained 0 g = final reading 2,080 g

    ALERTS
    2027-01-08 09:00:12  lane 1  sale 7  waited 0:02 for an attendant
      own bag: put down the shopper's own bag (+80 g); it weighs what a bag does

    """)
}

test "a double scan that's voided blames no product, and takes no placement" with scenarios {
  script = "milk +2000 milk . ! ok void:milk +2000 ! ok void:tea"
  expect_story(script, """
    Sale 7 on lane 1, 2027-01-08 09:00:02
     0.0 s            scanned Milk (2,000 g)
     2.0 s  +2,000 g  put down Milk
     4.0 s            scanned Milk (2,000 g), never matched
     8.0 s            ALERT
    10.0 s            attendant's override
    12.0 s            voided Milk
    14.0 s  +2,000 g  put down something unscanned
    16.0 s            ALERT
    18.0 s            attendant's override
    20.0 s            voided Tea, with no scan to cancel
    Items 2,000 g + own bags 0 g + unexplained 2,000 g = final reading 4,000 g

    ALERTS
    2027-01-08 09:00:10  lane 1  sale 7  waited 0:02 for an attendant
      item voided: scanned Milk, and never bagged it
    2027-01-08 09:00:18  lane 1  sale 7  waited 0:02 for an attendant
      unscanned weight: put down something unscanned (+2,000 g); no scan accounts for it

    """)
}

test "an item that's voided in a repacking is in doubt once it's back" with scenarios {
  script = "milk +2000 rice +1000 bread +700 -3700 void:rice +2700 ! ok +1000 ! ok"
  expect_story(script, """
    Sale 7 on lane 1, 2027-01-08 09:00:02
     0.0 s            scanned Milk (2,000 g)
     2.0 s  +2,000 g  put down Milk
     4.0 s            scanned Rice (1,000 g)
     6.0 s  +1,000 g  put down Rice
     8.0 s            scanned Bread (700 g)
    10.0 s    +700 g  put down Bread
    12.0 s  -3,700 g  lifted Milk, Rice and Bread
    14.0 s            voided Rice
    16.0 s  +2,700 g  put back Milk and Bread
    18.0 s            ALERT
    20.0 s            attendant's override
    22.0 s  +1,000 g  put back Rice
    24.0 s            ALERT
    26.0 s            attendant's override
    Items 2,700 g + own bags 0 g + unexplained 1,000 g = final reading 3,700 g

    ALERTS
    2027-01-08 09:00:20  lane 1  sale 7  waited 0:02 for an attendant
      lifted and put back: put back Milk and Bread (+2,700 g)
    2027-01-08 09:00:26  lane 1  sale 7  waited 0:02 for an attendant
      voided, not removed: voided Rice, but it is on the scale

    """)
}

test "a voided item outranks an own bag, until an attendant accepts it" with scenarios {
  script = "milk +2000 rice +1000 void:milk +80 ! ok -1000 ! ok"
  expect_story(script, """
    Sale 7 on lane 1, 2027-01-08 09:00:02
     0.0 s            scanned Milk (2,000 g)
     2.0 s  +2,000 g  put down Milk
     4.0 s            scanned Rice (1,000 g)
     6.0 s  +1,000 g  put down Rice
     8.0 s            voided Milk
    10.0 s     +80 g  put down the shopper's own bag
    12.0 s            ALERT
    14.0 s            attendant's override
    16.0 s  -1,000 g  lifted Rice
    18.0 s            ALERT
    20.0 s            attendant's override
    Items 0 g + own bags 80 g + unexplained 2,000 g = final reading 2,080 g

    ALERTS
    2027-01-08 09:00:14  lane 1  sale 7  waited 0:02 for an attendant
      voided, not removed: voided Milk, but it is on the scale
    2027-01-08 09:00:20  lane 1  sale 7  waited 0:02 for an attendant
      taken off the scale: lifted Rice (-1,000 g); it stayed off

    """)
}

test "a void's grams say which item it's for, and JSON names the two causes" with scenarios {
  log = header + rows_of("figs:300 +300 figs:450 +450 void:figs:300 ! ok -300 ! ok", id: "1")
  document = `{"catalog_weights":[],"scales":[],"products":[],"lanes":[{"id":"1","uses":1,`
    + `"alerts":2,"false_alarms":1,"waited_ms":4000}],"sales":[{"lane":"1","sale":"1",`
    + `"started":"2027-01-08T09:00:02+11:00","item_grams":450,"bag_grams":0,"unexplained_grams":0,`
    + `"final_grams":450,"alerts":[{"time":"2027-01-08T09:00:12+11:00","code":"",`
    + `"cause":"not_removed","is_false_alarm":false,`
    + `"explanation":"voided Figs, but it is on the scale","waited_ms":2000,"ended_by":"override"},`
    + `{"time":"2027-01-08T09:00:18+11:00","code":"","cause":"voided","is_false_alarm":true,`
    + `"explanation":"lifted Figs (-300 g); it stayed off","waited_ms":2000,`
    + `"ended_by":"override"}]}]}`
  expect_output(log, "--json", "{document}\n")
}

test "a void with no sku stops the run" with scenarios {
  log = header + rows_of("milk +2000 void:milk") + "2027-01-08T09:00:08+11:00,1,7,void,,,\n"
  with_tool(() => {
    expect run_command("catalog -", input: log)
      == CommandResult { exit_code: 1, stderr: "unexpected: -: line 5: sku is blank\n" }
  })
}

test "a voided scan is neither a fifth weighing nor a fifth blank sale" with scenarios {
  scripts = List<Str>.filled(4, "0 beans +600")
    + ["0 beans +600 void:beans -600"]
    + List<Str>.filled(4, "0 milk")
    + ["0 milk . ! ok void:milk"]
  var log = copy header
  for minute, lane in [1, 1, 2, 2, 3, 4, 4, 4, 4, 4] {
    log.add(rows_of(scripts[minute], "{lane}", "{minute + 1}", minute))
  }

  expect_output(
    log,
    "--summary",
    """
      10 sales on 4 lanes raised 1 alert, with 1 false alarm.
      Shoppers waited 0:02 in all, and 0:02 of that on false alarms.

      CATALOG WEIGHTS THAT LOOK WRONG
      None.

      SCALES THAT LOOK WRONG
      None.

      CAUSES
      cause        alerts  waited  false alarm
      item voided       1    0:02  yes

      PRODUCTS
      None.

      LANES
      lane  sales  false per 100  alerts  false  waited  main cause
      4         5           20.0       1      1    0:02  item voided
      1         2            0.0       0      0    0:00
      2         2            0.0       0      0    0:00
      3         1            0.0       0      0    0:00

      """,
  )
}

test "a lift is put down to its void, though a paid item fits it more closely" with scenarios {
  script = "beans +500 soup +505 void:beans -505 ! ok rice +1000 rice +1000 -1000 ! ok void:rice"
  expect_story(script, """
    Sale 7 on lane 1, 2027-01-08 09:00:02
     0.0 s            scanned Beans (500 g)
     2.0 s    +500 g  put down Beans
     4.0 s            scanned Soup (520 g)
     6.0 s    +505 g  put down Soup
     8.0 s            voided Beans
    10.0 s    -505 g  lifted Beans
    12.0 s            ALERT
    14.0 s            attendant's override
    16.0 s            scanned Rice (1,000 g)
    18.0 s  +1,000 g  put down Rice
    20.0 s            scanned Rice (1,000 g)
    22.0 s  +1,000 g  put down Rice
    24.0 s  -1,000 g  lifted Rice
    26.0 s            ALERT
    28.0 s            attendant's override
    30.0 s            voided Rice
    Items 1,505 g + own bags 0 g + unexplained -5 g = final reading 1,500 g

    ALERTS
    2027-01-08 09:00:14  lane 1  sale 7  waited 0:02 for an attendant
      item voided: lifted Beans (-505 g); it stayed off
    2027-01-08 09:00:28  lane 1  sale 7  waited 0:02 for an attendant
      item voided: lifted Rice (-1,000 g); it stayed off

    """)
}
