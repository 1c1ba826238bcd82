// What the command says of waits, and of the alerts that --not-weight names.

import server/scenarios { CommandResult, run_command }
import ../main { blank, day_of, expect_output, header, live, rows_of, with_tool }

// What's printed for the rows, with the age checks set apart.
fn with_age_named(rows: Str, option: Str = "") -> Text {
  run_command("catalog - --not-weight AGE {option}", input: header + rows).stdout
}

test "two alerts in one stop each show their own wait, and the totals have it once" with scenarios {
  log = header + rows_of("milk +2000 +900 ! -900 . . +80 ! . ok") + rows_of("+80 ! ok", "2")
  with_tool(() => {
    text = run_command("catalog -", input: log).stdout
    expect text.contains("Shoppers waited 0:16 in all, and 0:02 of that on false alarms.")
    expect text.lines().filter_map(line => line.cut_text("  sale 7  waited ").1)
      == ["0:02 for an attendant", "0:14 for an attendant", "0:04 for an attendant"]

    // The lanes come first, and then each sale's alerts.
    parts = run_command("catalog - --json", input: log).stdout.split_text(`"waited_ms":`).list()
    expect parts[1..].map(part => part.cut(',').0.trim_chars(ascii_set("}]")).to_int())
      == [14_000, 2000, 14_000, 4000, 2000]
  })
}

test "an alert that follows an override within the second has its own wait" with scenarios {
  log = """
    2027-01-08T09:00:00Z,1,7,reading,,80,
    2027-01-08T09:00:01Z,1,7,alert,,,
    2027-01-08T09:00:20Z,1,7,override,,,
    2027-01-08T09:00:20Z,1,7,alert,,,
    2027-01-08T09:00:50Z,1,7,override,,,
    """
  with_tool(() => {
    text = run_command("catalog -", input: header + log).stdout
    expect text.contains("Shoppers waited 0:49 in all")
    expect text.lines().filter_map(line => line.cut_text("  sale 7  waited ").1)
      == ["0:19 for an attendant", "0:30 for an attendant"]

    story = run_command("catalog - --sale 7", input: header + log).stdout
    expect story.lines().filter_map(line => line.strip_prefix("20.0 s")?.trim())
      == ["attendant's override", "ALERT"]
  })
}

test "a named alert isn't about weight, whatever the scale shows" with scenarios {
  log = header + rows_of("milk +2000 +900 !AGE ok", id: "1")
  expect_output(
    log,
    "--sale 1 --not-weight AGE",
    """
      Sale 1 on lane 1, 2027-01-08 09:00:02
      0.0 s            scanned Milk (2,000 g)
      2.0 s  +2,000 g  put down Milk
      4.0 s    +900 g  put down something unscanned
      6.0 s            ALERT
      8.0 s            attendant's override
      Items 2,000 g + own bags 0 g + unexplained 900 g = final reading 2,900 g

      ALERTS
      2027-01-08 09:00:08  lane 1  sale 1  AGE  waited 0:02 for an attendant
        not about weight: the lane stopped for another reason

      """,
  )
}

test "named alerts count among the alerts and the waiting, but as no main cause" with scenarios {
  log = header
    + rows_of("milk +2000 !AGE . . ok +80 !WEIGHT ok", "1", "1")
    + rows_of("rice +1000 !COUPON . ok", "1", "2", minute: 1)
    + rows_of("milk . . !AGE ok", "2", "3", minute: 2)
  expect_output(
    log,
    "--summary --not-weight AGE --not-weight COUPON",
    """
      3 sales on 2 lanes raised 4 alerts, with 1 false alarm.
      Shoppers waited 0:14 in all, and 0:02 of that on false alarms.

      CATALOG WEIGHTS THAT LOOK WRONG
      None.

      SCALES THAT LOOK WRONG
      None.

      CAUSES
      cause             alerts  waited  false alarm
      not about weight       3    0:12  no
      own bag                1    0:02  yes

      PRODUCTS
      None.

      LANES
      lane  sales  false per 100  alerts  false  waited  main cause
      1         2           50.0       3      1    0:12  own bag
      2         1            0.0       1      0    0:02

      """,
  )
}

test "a code is named by its exact spelling, and may be repeated or missing" with scenarios {
  log = header + rows_of("milk +2000 !AGE rice +1000 +80 !age ok", id: "1")
  document =
    `{"catalog_weights":[],"scales":[],"products":[],"lanes":[{"id":"1","uses":1,"alerts":2,`
      + `"false_alarms":1,"waited_ms":4000}],"sales":[{"lane":"1","sale":"1",`
      + `"started":"2027-01-08T09:00:02+11:00","item_grams":3000,"bag_grams":80,`
      + `"unexplained_grams":0,"final_grams":3080,"alerts":[{"time":"2027-01-08T09:00:06+11:00",`
      + `"code":"AGE","cause":"not_weight","is_false_alarm":false,`
      + `"explanation":"the lane stopped for another reason","waited_ms":2000,`
      + `"ended_by":"next_scan"},{"time":"2027-01-08T09:00:14+11:00","code":"age",`
      + `"cause":"own_bag","is_false_alarm":true,`
      + `"explanation":"put down the shopper's own bag (+80 g); it weighs what a bag does",`
      + `"waited_ms":2000,"ended_by":"override"}]}]}`
  expect_output(log, "--json --not-weight AGE --not-weight AGE --not-weight CASH", "{document}\n")
}

test "a named alert needs no readings, and its wait may be unknown" with scenarios {
  log = header
    + rows_of("milk !AGE", "1", "1")
    + rows_of("milk +2000 void:milk !WEIGHT ok", "1", "2", minute: 1)
  expect_output(
    log,
    "--not-weight AGE",
    """
      2 sales on 1 lane raised 2 alerts, with 0 false alarms.
      Shoppers waited 0:02 in all, and 0:00 of that on false alarms.
      That leaves out 1 alert whose end isn't in the log.

      CATALOG WEIGHTS THAT LOOK WRONG
      None.

      SCALES THAT LOOK WRONG
      None.

      CAUSES
      cause                alerts  waited  false alarm
      voided, not removed       1    0:02  no
      not about weight          1    0:00  no

      PRODUCTS
      None.

      LANES
      lane  sales  false per 100  alerts  false  waited  main cause
      1         2            0.0       2      0    0:02  voided, not removed

      ALERTS
      2027-01-08 09:00:04  lane 1  sale 1  AGE  wait unknown
        not about weight: the lane stopped for another reason
      2027-01-08 09:01:08  lane 1  sale 2  WEIGHT  waited 0:02 for an attendant
        voided, not removed: voided Milk, but it is on the scale

      """,
  )
}

test "a scale that doesn't respond isn't blamed for a named alert" with scenarios {
  scripts: [Str] = ["0 milk", "0 milk", "0 milk", "0 milk !AGE . ok", "0 milk !WEIGHT ok"]
  expect_output(
    day_of(scripts, lane: "1"),
    "--summary --not-weight AGE",
    """
      5 sales on 1 lane raised 2 alerts, with 1 false alarm.
      Shoppers waited 0:06 in all, and 0:02 of that on false alarms.

      CATALOG WEIGHTS THAT LOOK WRONG
      None.

      SCALES THAT LOOK WRONG
      Lane 1 does not respond, in 5 of 5 sales.

      CAUSES
      cause                 alerts  waited  false alarm
      scale not responding       1    0:02  yes
      not about weight           1    0:04  no

      PRODUCTS
      None.

      LANES
      lane  sales  false per 100  alerts  false  waited  main cause
      1         5           20.0       2      1    0:06  scale not responding

      """,
  )
}

test "an empty code is a wrong option" with scenarios {
  with_tool(() => {
    shown = run_command("catalog log {each("", "--not-weight AGE")} --not-weight ''")
    expect shown.exit_code == 2 and shown.stdout == "" and shown.stderr.contains("--not-weight")
  })
}

test "a named alert's row is still checked" with scenarios {
  with_tool(() => {
    log = header + "2027-01-08T09:00:00Z,,a,alert,,,AGE"
    expect run_command("catalog - --not-weight AGE", input: log)
      == CommandResult { exit_code: 1, stderr: "unexpected: -: line 2: lane is blank\n" }
  })
}

test "a live sale that opens with a named alert doesn't break the run before it" with scenarios {
  rows = day_of([blank; 5]).trim_prefix(header)
    + rows_of("!AGE", "2", "6", minute: 3)
    + rows_of(live, "2", "6", minute: 5)
  with_tool(() => {
    expect with_age_named(rows).count("scale not responding: ") == 5
  })
}

test "a sale that opens with a named alert is shown, and listed, as starting then" with scenarios {
  rows = rows_of("!AGE . . milk !", "2") + rows_of(". milk . . !", "1")
  with_tool(() => {
    expect with_age_named(rows, "--sale 7")
      .starts_with("Sale 7 on lane 2, 2027-01-08 09:00:02\n0.0 s    ALERT\n")
    expect with_age_named(rows, "--json").contains(`"sales":[{"lane":"2"`)
    expect with_age_named(rows).contains("another reason\n2027-01-08 09:00:10  lane 2")
  })
}
