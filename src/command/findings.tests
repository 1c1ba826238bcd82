// What the command says of catalog weights and scales that look wrong.

import server/scenarios { run_command }
import ../main { blank, day_of, expect_output, header, live, rows_of, with_tool }

// A sale that may join lanes 1 and 2 in finding the beans heavy.
table ThirdSale     | lane: Str | script: Str                  | is_evidence: Bool {
  agrees            | "3"       | "beans +600"                 | true
  same_lane         | "2"       | ". . . . . . . . beans +600" | false
  within_tolerance  | "3"       | "beans +525"                 | false
  other_product     | "3"       | "soup +600"                  | false
  never_scanned     | "3"       | "+600"                       | false
  before_its_scan   | "3"       | "+600 beans"                 | false
  after_next_scan   | "3"       | "beans card +600"            | false
  sold_by_weight    | "3"       | "beans:500 +600"             | false
  put_back          | "3"       | "+600 beans -600 +600"       | false
  scale_reads_heavy | "3"       | "milk +2400 rice +1200 bread +840 choc +240 beans +600" | false
}

test "a wrong catalog weight and a wrong scale each explain their own alerts" with scenarios {
  heavy_beans = "milk +2000 beans +600 rice +1000 beans +600"
  log = header
    + rows_of(heavy_beans, "1", "1")
    + rows_of(heavy_beans, "2", "2", minute: 1)
    + rows_of("milk +2000 beans +600 ! ok", "3", "3", minute: 2)
    + rows_of("milk +2200 rice +1100 soup +572 bread +770 tea +132 ! ok", "4", "4", minute: 3)
  expect_output(
    log,
    "",
    """
      4 sales on 4 lanes raised 2 alerts, with 2 false alarms.
      Shoppers waited 0:04 in all, and 0:04 of that on false alarms.

      CATALOG WEIGHTS THAT LOOK WRONG
      Beans (sku beans) is listed at 500 g, but weighs about 600 g.
        From 5 weighings on lanes 1, 2 and 3.

      SCALES THAT LOOK WRONG
      Lane 4 reads 10.0% heavy, and is off on 5 of 5 products.

      CAUSES
      cause                 alerts  waited  false alarm
      wrong catalog weight       1    0:02  yes
      scale misreads             1    0:02  yes

      PRODUCTS
      product  sku    scans  alerts  false  waited  main cause
      Beans    beans      5       1      1    0:02  wrong catalog weight

      LANES
      lane  sales  false per 100  alerts  false  waited  main cause
      3         1          100.0       1      1    0:02  wrong catalog weight
      4         1          100.0       1      1    0:02  scale misreads
      1         1            0.0       0      0    0:00
      2         1            0.0       0      0    0:00

      ALERTS
      2027-01-08 09:02:10  lane 3  sale 3  waited 0:02 for an attendant
        wrong catalog weight: put down Beans (+600 g); listed at 500 g, but other sales show that Beans weighs 600 g
      2027-01-08 09:03:22  lane 4  sale 4  waited 0:02 for an attendant
        scale misreads: put down Tea (+132 g); listed at 120 g, but this scale reads 10.0% heavy

      """,
  )
}

test "a doubt is printed only if a third sound lane really weighed the product" with scenarios {
  third = each(ThirdSale.all)
  heavy = "beans +600 beans +600 beans +600 -1800"
  log = header + rows_of(heavy, "1") + rows_of(heavy, "2") + rows_of(third.script, third.lane)
  (text, entries) = if third.is_evidence {
    (
      "Beans (sku beans) is listed at 500 g, but weighs about 600 g.\n  From 7 weighings on lanes 1, 2 and 3.",
      `{"sku":"beans","listed_grams":500,"likely_grams":600,"lanes":["1","2","3"],"weighings":7}`,
    )
  } else {
    ("None.", "")
  }

  with_tool(() => {
    expect run_command("catalog -", input: log).stdout
      .contains("WEIGHTS THAT LOOK WRONG\n{text}\n\n")
    expect run_command("catalog - --json", input: log).stdout
      .contains("catalog_weights\":[{entries}]")
  })
}

test "a weight that's far from both the listed and the corrected figure fits neither"
    with scenarios {
  var log = copy header
  for minute in 0..12 {
    script = if minute % 4 < 2 { "flour +1000" } else { "ham +500" }
    log.add(rows_of(script, "{minute / 4 + 1}", "{minute + 1}", minute))
  }

  log.add(rows_of("milk +2000 flour +60 +1000 ! ok ham +700 ! ok", "4", "13", 12))
  expect_output(
    log,
    "--sale 13",
    """
      Sale 13 on lane 4, 2027-01-08 09:12:02
       0.0 s            scanned Milk (2,000 g)
       2.0 s  +2,000 g  put down Milk
       4.0 s            scanned Flour (100 g)
       6.0 s     +60 g  put down the shopper's own bag
       8.0 s  +1,000 g  put down Flour
      10.0 s            ALERT
      12.0 s            attendant's override
      14.0 s            scanned Ham (5,000 g)
      16.0 s    +700 g  put down Ham
      18.0 s            ALERT
      20.0 s            attendant's override
      Items 3,700 g + own bags 60 g + unexplained 0 g = final reading 3,760 g

      ALERTS
      2027-01-08 09:12:12  lane 4  sale 13  waited 0:02 for an attendant
        wrong catalog weight: put down Flour (+1,000 g); listed at 100 g, but other sales show that Flour weighs 1,000 g
      2027-01-08 09:12:20  lane 4  sale 13  waited 0:02 for an attendant
        weight doesn't fit scan: put down Ham (+700 g); listed at 5,000 g

      """,
  )
}

test "a scale that creeps in five sales drifts, and one that does in four doesn't" with scenarios {
  var log = day_of(["milk +2000 +12 ! ok"; 5], lane: "1")
  for minute in 5..9 {
    log.add(rows_of("milk +2000 +12", "2", "{minute + 1}", minute))
  }

  expect_output(
    log,
    "--summary",
    """
      9 sales on 2 lanes raised 5 alerts, with 5 false alarms.
      Shoppers waited 0:10 in all, and 0:10 of that on false alarms.

      CATALOG WEIGHTS THAT LOOK WRONG
      None.

      SCALES THAT LOOK WRONG
      Lane 1 drifts, in 5 of 5 sales.

      CAUSES
      cause          alerts  waited  false alarm
      scale drifted       5    0:10  yes

      PRODUCTS
      None.

      LANES
      lane  sales  false per 100  alerts  false  waited  main cause
      1         5          100.0       5      5    0:10  scale drifted
      2         4            0.0       0      0    0:00

      """,
  )
}

test "a scale that shows nothing in five sales is blamed, and the milk isn't" with scenarios {
  log = day_of([live, blank, blank, blank, blank, "+5 milk . ! ok", live, blank])
  expect_output(
    log + rows_of(blank, "1", "9", minute: 8),
    "--summary",
    """
      9 sales on 2 lanes raised 7 alerts, with 7 false alarms.
      Shoppers waited 0:14 in all, and 0:14 of that on false alarms.

      CATALOG WEIGHTS THAT LOOK WRONG
      None.

      SCALES THAT LOOK WRONG
      Lane 2 does not respond, in 5 of 8 sales.

      CAUSES
      cause                 alerts  waited  false alarm
      scale not responding       5    0:10  yes
      scanned, not bagged        2    0:04  yes

      PRODUCTS
      product  sku   scans  alerts  false  waited  main cause
      Milk     milk      7       2      2    0:04  scanned, not bagged

      LANES
      lane  sales  false per 100  alerts  false  waited  main cause
      1         1          100.0       1      1    0:02  scanned, not bagged
      2         8           75.0       6      6    0:12  scale not responding

      """,
  )
}

test "four blank sales, and one more after a live one, are no run" with scenarios {
  expect_output(
    day_of([blank, blank, blank, blank, live, blank]),
    "--summary",
    """
      6 sales on 1 lane raised 5 alerts, with 5 false alarms.
      Shoppers waited 0:10 in all, and 0:10 of that on false alarms.

      CATALOG WEIGHTS THAT LOOK WRONG
      None.

      SCALES THAT LOOK WRONG
      None.

      CAUSES
      cause                alerts  waited  false alarm
      scanned, not bagged       5    0:10  yes

      PRODUCTS
      product  sku   scans  alerts  false  waited  main cause
      Milk     milk      5       5      5    0:10  scanned, not bagged

      LANES
      lane  sales  false per 100  alerts  false  waited  main cause
      2         6           83.3       5      5    0:10  scanned, not bagged

      """,
  )
}

test "a run passes over a light sale, and counts one with no readings" with scenarios {
  log = day_of([blank, "0 figs:100 . ! ok", "0 card . ! ok", "milk . ! ok", blank, blank])
  document = `{"catalog_weights":[],"scales":[{"lane":"2","fault":"not_responding",`
    + `"explanation":"does not respond, in 5 of 6 sales"}],"products":[{"id":"card","uses":1,`
    + `"alerts":1,"false_alarms":1,"waited_ms":2000}],"lanes":[{"id":"2","uses":6,"alerts":6,`
    + `"false_alarms":5,"waited_ms":12000}],"sales":[{"lane":"2","sale":"1",`
    + `"started":"2027-01-08T09:00:02+11:00","item_grams":0,"bag_grams":0,"unexplained_grams":0,`
    + `"final_grams":0,"alerts":[{"time":"2027-01-08T09:00:08+11:00","code":"",`
    + `"cause":"not_responding","is_false_alarm":true,`
    + `"explanation":"the scale showed no weight in this sale","waited_ms":2000,`
    + `"ended_by":"override"}]},{"lane":"2","sale":"2","started":"2027-01-08T09:01:02+11:00",`
    + `"item_grams":0,"bag_grams":0,"unexplained_grams":0,"final_grams":0,`
    + `"alerts":[{"time":"2027-01-08T09:01:08+11:00","code":"","cause":"not_responding",`
    + `"is_false_alarm":true,"explanation":"the scale showed no weight in this sale",`
    + `"waited_ms":2000,"ended_by":"override"}]},{"lane":"2","sale":"3",`
    + `"started":"2027-01-08T09:02:02+11:00","item_grams":0,"bag_grams":0,"unexplained_grams":0,`
    + `"final_grams":0,"alerts":[{"time":"2027-01-08T09:02:08+11:00","code":"",`
    + `"cause":"too_light","is_false_alarm":true,`
    + `"explanation":"scanned Gift card, whose 4 g the scale can't see","sku":"card",`
    + `"waited_ms":2000,"ended_by":"override"}]},{"lane":"2","sale":"4",`
    + `"started":"2027-01-08T09:03:02+11:00","item_grams":0,"bag_grams":0,"unexplained_grams":0,`
    + `"final_grams":0,"alerts":[{"time":"2027-01-08T09:03:06+11:00","code":"",`
    + `"cause":"no_readings","is_false_alarm":false,`
    + `"explanation":"the log has no scale readings for this sale","waited_ms":2000,`
    + `"ended_by":"override"}]},{"lane":"2","sale":"5","started":"2027-01-08T09:04:02+11:00",`
    + `"item_grams":0,"bag_grams":0,"unexplained_grams":0,"final_grams":0,`
    + `"alerts":[{"time":"2027-01-08T09:04:08+11:00","code":"","cause":"not_responding",`
    + `"is_false_alarm":true,"explanation":"the scale showed no weight in this sale",`
    + `"waited_ms":2000,"ended_by":"override"}]},{"lane":"2","sale":"6",`
    + `"started":"2027-01-08T09:05:02+11:00","item_grams":0,"bag_grams":0,"unexplained_grams":0,`
    + `"final_grams":0,"alerts":[{"time":"2027-01-08T09:05:08+11:00","code":"",`
    + `"cause":"not_responding","is_false_alarm":true,`
    + `"explanation":"the scale showed no weight in this sale","waited_ms":2000,`
    + `"ended_by":"override"}]}]}`
  expect_output(log, "--json", "{document}\n")
}

test "sales that start together are taken in the order of their ids, as text" with scenarios {
  (live_id, is_run) = each(("10", false), ("6", true))
  blanks = ["1", "2", "3", "4", "5"].map(id => rows_of(blank, id: id))
  log = header + rows_of(live, id: live_id) + blanks.join("")
  with_tool(() => {
    expect run_command("catalog -", input: log).stdout.contains("does not respond") == is_run
  })
}
