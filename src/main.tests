import server/scenarios { CommandResult, run_command }
import ./helpers { groceries, sale_of }

const header = "time,lane,sale,event,sku,grams,code\n"

const one_sale = """
  2027-01-08T09:00:00+11:00,3,41,reading,,80,
  2027-01-08T09:00:01+11:00,3,41,alert,,,UNEXPECTED_ITEM
  2027-01-08T09:00:21+11:00,3,41,override,,,
  2027-01-08T09:00:23+11:00,3,41,scan,beans,,
  2027-01-08T09:00:24+11:00,3,41,scan,bread,,
  2027-01-08T09:00:25.0+11:00,3,41,reading,,1490,
  2027-01-08T09:00:25.2+11:00,3,41,reading,,1280,
  2027-01-08T09:00:27+11:00,3,41,reading,,581,
  2027-01-08T09:00:29+11:00,3,41,reading,,1281,
  2027-01-08T09:00:31+11:00,3,41,scan,card,,
  2027-01-08T09:00:33+11:00,3,41,reading,,1283,
  """

fn with_tool(scene: fn()) {
  log = header + one_sale
  files: [(Str, [u8])] = [("catalog", groceries), ("log", log)]
  scenarios.run(main, autostart: false, files: files, scene)
}

test "--sale tells the story of a sale" with scenarios {
  with_tool(() => {
    expect run_command("catalog log --sale 41") == CommandResult {
      stdout: """
        Sale 41 on lane 3, 2027-01-08 09:00:00
         0.0 s     +80 g  put down the shopper's own bag
         1.0 s            ALERT
        21.0 s            attendant's override
        23.0 s            scanned Beans (500 g)
        24.0 s            scanned Bread (700 g)
        25.0 s  +1,200 g  put down Beans and Bread
        27.0 s    -699 g  lifted Bread
        29.0 s    +702 g  put back Bread
        31.0 s            scanned Gift card (4 g), never matched
        Items 1,200 g + own bags 80 g + unexplained 3 g = final reading 1,283 g

        ALERTS
        2027-01-08 09:00:01  lane 3  sale 41  UNEXPECTED_ITEM  waited 0:20 for an attendant
          own bag: put down the shopper's own bag (+80 g); it weighs what a bag does

        """,
    }
  })
}

test "--settle and --noise say what counts as a change" with scenarios {
  with_tool(() => {
    expect run_command("catalog log --sale 41 --settle 100ms").stdout.contains("+1,410 g")
    expect run_command("catalog log --sale 41 --noise 1").stdout.contains("+2 g")
    expect run_command("catalog log --settle 0s").exit_code == 2
    expect run_command("catalog log --noise -1").exit_code == 2
  })
}

test "a failure prints one line and no report" with scenarios {
  with_tool(() => {
    expect run_command("catalog log --sale 7")
      == CommandResult { exit_code: 1, stderr: "unexpected: the log has no sale 7\n" }
    expect run_command("catalog none")
      == CommandResult { exit_code: 2, stderr: "unexpected: none: no such file or folder\n" }
    expect run_command("log log") == CommandResult {
      exit_code: 1,
      stderr: "unexpected: log: line 1: the header has no column called name\n",
    }

    expect run_command(
      "catalog -",
      input: header + one_sale + "\n2027-01-08T09:01:00Z,3,41,scan,,,",
    ) == CommandResult { exit_code: 1, stderr: "unexpected: -: line 13: sku is blank\n" }
  })
}

test "no column of either file is ignored for a capital or a space" with scenarios {
  (file, headings) = each(("catalog", "sku,name,grams,tolerance"), ("log", header.trim()))
  var columns: List<Text> = headings.split(',').map(column => "{column}")
  edit column = columns[each(0..columns.size)]
  column = each(column.upper_ascii(), " {column}", "{column} ")
  with_tool(() => {
    scenarios.write_file(file, "{columns.join(",")}\n")
    shown = run_command("catalog log")
    expect shown.exit_code == 1 and shown.stderr.contains(": line 1: ")
  })
}

test "the first and last times that can be written are shown" with scenarios {
  with_tool(() => {
    stamp = each("0000-01-01T23:59:00+23:59", "9999-12-31T00:00:59.999-23:59")
    shown = run_command("catalog - --sale a", input: header + "{stamp},1,a,alert,,,")
    expect shown.stdout.starts_with("Sale a on lane 1, {stamp[..19].replace("T", " ")}\n")
  })
}

test "the report is the summary and then every alert, unless --summary is given" with scenarios {
  with_tool(() => {
    summary = run_command("catalog log --summary").stdout
    expect summary.starts_with("1 sale on 1 lane raised 1 alert, with 1 false alarm.\n")
    expect run_command("catalog log") == CommandResult {
      stdout: summary + """

        ALERTS
        2027-01-08 09:00:01  lane 3  sale 41  UNEXPECTED_ITEM  waited 0:20 for an attendant
          own bag: put down the shopper's own bag (+80 g); it weighs what a bag does

        """,
    }

    expect run_command("catalog -", input: header).stdout.count("None.\n") == 6
  })
}

test "names from the log can't control the terminal" with scenarios {
  with_tool(() => {
    row = "2027-01-08T09:00:00Z,\u{1b}[2J,a"
    log = "{header}{row},scan,\u{1b}[1m,,\n{row},reading,,300,\n{row},alert,,,\u{1b}[0m\n"
    shown = run_command(each("catalog -", "catalog - --sale a"), input: log)
    expect shown.exit_code == 0 and not shown.stdout.contains("\u{1b}")
  })
}

test "--json prints JSON, and can't be mixed with another view" with scenarios {
  with_tool(() => {
    expect run_command("catalog log --json").stdout.contains(`"final_grams":1283`)
    expect run_command("catalog log --json {each("--summary", "--sale 41")}").exit_code == 2
  })
}

fn Sale.row_at(self, at: Moment, rest: Str, code: Str = "") -> Text {
  seconds = @started.seconds() + at.seconds()
  clock = [9 + seconds / 3600, seconds / 60 % 60, seconds % 60].map(n => n.zero_pad(2)).join(":")
  "2027-01-08T{clock}+11:00,{@lane},{@id},{rest},{code}\n"
}

fn cell_of(weighed: catalog.Weight?) -> Text { weighed.map(grams => "{grams}") else "" }

// Writes the script out as rows of a log. There, only --not-weight sets an alert apart.
fn rows_of(script: Str, lane: Str = "1", id: Str = "7", minute: Int = 0) -> Text {
  sale = Sale { ..sale_of(script, lane), id, started: Moment.epoch() + 1m * minute }
  rows = sale.scans.map(scan => sale.row_at(scan.at, "scan,{scan.sku},{cell_of(scan.weighed)}"))
    + sale.voids.map(void => sale.row_at(void.at, "void,{void.sku},{cell_of(void.weighed)}"))
    + sale.readings.map(reading => sale.row_at(reading.at, "reading,,{reading.grams}"))
    + sale.alerts.map(alert => sale.row_at(alert.at, "alert,,", alert.code))
    + sale.overrides.map(at => sale.row_at(at, "override,,"))
  rows.join("")
}

// Checks all that --sale prints for the script.
fn expect_story(script: Str, story: Str) {
  with_tool(() => {
    expect run_command("catalog - --sale 7", input: header + rows_of(script))
      == CommandResult { stdout: story }
  })
}

// A sale that may join lanes 1 and 2 in finding the beans heavy.
table ThirdSale     | lane: Str | script: Str                  | is_evidence: Bool {
  agrees            | "3"       | "beans +600"                 | true
  same_lane         | "2"       | ". . . . . . . . beans +600" | false
  within_tolerance  | "3"       | "beans +525"                 | false
  other_product     | "3"       | "soup +600"                  | false
  never_scanned     | "3"       | "+600"                       | false
  before_its_scan   | "3"       | "+600 beans"                 | false
  after_next_scan   | "3"       | "beans card +600"            | false
  sold_by_weight    | "3"       | "beans:500 +600"             | false
  put_back          | "3"       | "+600 beans -600 +600"       | false
  scale_reads_heavy | "3"       | "milk +2400 rice +1200 bread +840 choc +240 beans +600" | false
}

test "a doubt is printed only if a third sound lane really weighed the product" with scenarios {
  third = each(ThirdSale.all)
  heavy = "beans +600 beans +600 beans +600 -1800"
  log = header + rows_of(heavy, "1") + rows_of(heavy, "2") + rows_of(third.script, third.lane)
  (text, entries) = if third.is_evidence {
    (
      "Beans (sku beans) is listed at 500 g, but weighs about 600 g.\n  From 7 weighings on lanes 1, 2 and 3.",
      `{"sku":"beans","listed_grams":500,"likely_grams":600,"lanes":["1","2","3"],"weighings":7}`,
    )
  } else {
    ("None.", "")
  }

  with_tool(() => {
    expect run_command("catalog -", input: log).stdout
      .contains("WEIGHTS THAT LOOK WRONG\n{text}\n\n")
    expect run_command("catalog - --json", input: log).stdout
      .contains("catalog_weights\":[{entries}]")
  })
}

test "two alerts in one stop each show their own wait, and the totals have it once" with scenarios {
  log = header + rows_of("milk +2000 +900 ! -900 . . +80 ! . ok") + rows_of("+80 ! ok", "2")
  with_tool(() => {
    text = run_command("catalog -", input: log).stdout
    expect text.contains("Shoppers waited 0:16 in all, and 0:02 of that on false alarms.")
    expect text.lines().filter_map(line => line.cut_text("  sale 7  waited ").1)
      == ["0:02 for an attendant", "0:14 for an attendant", "0:04 for an attendant"]

    // The lanes come first, and then each sale's alerts.
    parts = run_command("catalog - --json", input: log).stdout.split_text(`"waited_ms":`).list()
    expect parts[1..].map(part => part.cut(',').0.trim_chars(ascii_set("}]")).to_int())
      == [14_000, 2000, 14_000, 4000, 2000]
  })
}

test "an alert that follows an override within the second has its own wait" with scenarios {
  log = """
    2027-01-08T09:00:00Z,1,7,reading,,80,
    2027-01-08T09:00:01Z,1,7,alert,,,
    2027-01-08T09:00:20Z,1,7,override,,,
    2027-01-08T09:00:20Z,1,7,alert,,,
    2027-01-08T09:00:50Z,1,7,override,,,
    """
  with_tool(() => {
    text = run_command("catalog -", input: header + log).stdout
    expect text.contains("Shoppers waited 0:49 in all")
    expect text.lines().filter_map(line => line.cut_text("  sale 7  waited ").1)
      == ["0:19 for an attendant", "0:30 for an attendant"]

    story = run_command("catalog - --sale 7", input: header + log).stdout
    expect story.lines().filter_map(line => line.strip_prefix("20.0 s")?.trim())
      == ["attendant's override", "ALERT"]
  })
}

test "groceries that go back in other groups are the same groceries" with scenarios {
  script = "milk +2000 rice +1000 bread +700 choc +200 -3900 ! ok +2700 ! ok +1200 ! ok"
  expect_story(script, """
    Sale 7 on lane 1, 2027-01-08 09:00:02
     0.0 s            scanned Milk (2,000 g)
     2.0 s  +2,000 g  put down Milk
     4.0 s            scanned Rice (1,000 g)
     6.0 s  +1,000 g  put down Rice
     8.0 s            scanned Bread (700 g)
    10.0 s    +700 g  put down Bread
    12.0 s            scanned Choc (200 g)
    14.0 s    +200 g  put down Choc
    16.0 s  -3,900 g  lifted Milk, Rice, Bread and Choc
    18.0 s            ALERT
    20.0 s            attendant's override
    22.0 s  +2,700 g  put back Milk and Bread
    24.0 s            ALERT
    26.0 s            attendant's override
    28.0 s  +1,200 g  put back Rice and Choc
    30.0 s            ALERT
    32.0 s            attendant's override
    Items 3,900 g + own bags 0 g + unexplained 0 g = final reading 3,900 g

    ALERTS
    2027-01-08 09:00:20  lane 1  sale 7  waited 0:02 for an attendant
      lifted and put back: lifted Milk, Rice, Bread and Choc (-3,900 g); it went back later
    2027-01-08 09:00:26  lane 1  sale 7  waited 0:02 for an attendant
      lifted and put back: put back Milk and Bread (+2,700 g)
    2027-01-08 09:00:32  lane 1  sale 7  waited 0:02 for an attendant
      lifted and put back: put back Rice and Choc (+1,200 g)

    """)
}

test "a light item that goes back alone is no bag" with scenarios {
  script = "+80 rice +1000 tea +120 -1200 +80 +1000 +120 ! ok"
  expect_story(script, """
    Sale 7 on lane 1, 2027-01-08 09:00:02
     0.0 s     +80 g  put down the shopper's own bag
     2.0 s            scanned Rice (1,000 g)
     4.0 s  +1,000 g  put down Rice
     6.0 s            scanned Tea (120 g)
     8.0 s    +120 g  put down Tea
    10.0 s  -1,200 g  lifted the shopper's own bag, Rice and Tea
    12.0 s     +80 g  put back the shopper's own bag
    14.0 s  +1,000 g  put back Rice
    16.0 s    +120 g  put back Tea
    18.0 s            ALERT
    20.0 s            attendant's override
    Items 1,120 g + own bags 80 g + unexplained 0 g = final reading 1,200 g

    ALERTS
    2027-01-08 09:00:20  lane 1  sale 7  waited 0:02 for an attendant
      lifted and put back: put back Tea (+120 g)

    """)
}

test "an item that goes back isn't one that was left in the trolley" with scenarios {
  script = "soup beans +500 rice +1000 bread +700 tea +120 -2320 +500 ! ok +1000 +700 +120"
  expect_story(script, """
    Sale 7 on lane 1, 2027-01-08 09:00:02
     0.0 s            scanned Soup (520 g), never matched
     2.0 s            scanned Beans (500 g)
     4.0 s    +500 g  put down Beans
     6.0 s            scanned Rice (1,000 g)
     8.0 s  +1,000 g  put down Rice
    10.0 s            scanned Bread (700 g)
    12.0 s    +700 g  put down Bread
    14.0 s            scanned Tea (120 g)
    16.0 s    +120 g  put down Tea
    18.0 s  -2,320 g  lifted Beans, Rice, Bread and Tea
    20.0 s    +500 g  put back Beans
    22.0 s            ALERT
    24.0 s            attendant's override
    26.0 s  +1,000 g  put back Rice
    28.0 s    +700 g  put back Bread
    30.0 s    +120 g  put back Tea
    Items 2,320 g + own bags 0 g + unexplained 0 g = final reading 2,320 g

    ALERTS
    2027-01-08 09:00:24  lane 1  sale 7  waited 0:02 for an attendant
      lifted and put back: put back Beans (+500 g)

    """)
}

test "the few grams that repacking differs by are unexplained" with scenarios {
  script = "milk +2000 rice +1000 bread +700 choc +200 -2900 ! ok +201 ! ok +2703"
  expect_story(script, """
    Sale 7 on lane 1, 2027-01-08 09:00:02
     0.0 s            scanned Milk (2,000 g)
     2.0 s  +2,000 g  put down Milk
     4.0 s            scanned Rice (1,000 g)
     6.0 s  +1,000 g  put down Rice
     8.0 s            scanned Bread (700 g)
    10.0 s    +700 g  put down Bread
    12.0 s            scanned Choc (200 g)
    14.0 s    +200 g  put down Choc
    16.0 s  -2,900 g  lifted Milk, Bread and Choc
    18.0 s            ALERT
    20.0 s            attendant's override
    22.0 s    +201 g  put back Choc
    24.0 s            ALERT
    26.0 s            attendant's override
    28.0 s  +2,703 g  put back Milk and Bread
    Items 3,900 g + own bags 0 g + unexplained 4 g = final reading 3,904 g

    ALERTS
    2027-01-08 09:00:20  lane 1  sale 7  waited 0:02 for an attendant
      lifted and put back: lifted Milk, Bread and Choc (-2,900 g); it went back later
    2027-01-08 09:00:26  lane 1  sale 7  waited 0:02 for an attendant
      lifted and put back: put back Choc (+201 g)

    """)
}

test "an unscanned thing is still unscanned when it goes back" with scenarios {
  script = "milk +2000 rice +1000 +350 ! ok bread +700 -4050 +2700 +1350 ! ok"
  expect_story(script, """
    Sale 7 on lane 1, 2027-01-08 09:00:02
     0.0 s            scanned Milk (2,000 g)
     2.0 s  +2,000 g  put down Milk
     4.0 s            scanned Rice (1,000 g)
     6.0 s  +1,000 g  put down Rice
     8.0 s    +350 g  put down something unscanned
    10.0 s            ALERT
    12.0 s            attendant's override
    14.0 s            scanned Bread (700 g)
    16.0 s    +700 g  put down Bread
    18.0 s  -4,050 g  lifted Milk, Rice, something unscanned and Bread
    20.0 s  +2,700 g  put back Milk and Bread
    22.0 s  +1,350 g  put back Rice and something unscanned
    24.0 s            ALERT
    26.0 s            attendant's override
    Items 3,700 g + own bags 0 g + unexplained 350 g = final reading 4,050 g

    ALERTS
    2027-01-08 09:00:12  lane 1  sale 7  waited 0:02 for an attendant
      unscanned weight: put down something unscanned (+350 g); no scan accounts for it
    2027-01-08 09:00:26  lane 1  sale 7  waited 0:02 for an attendant
      unscanned weight: put back Rice and something unscanned (+1,350 g)

    """)
}

test "if the scale doesn't come back, nothing was repacked" with scenarios {
  script = "milk +2000 rice +1000 bread +700 choc +200 -3900 ! ok +80 ! ok +900 ! ok"
  expect_story(script, """
    Sale 7 on lane 1, 2027-01-08 09:00:02
     0.0 s            scanned Milk (2,000 g)
     2.0 s  +2,000 g  put down Milk
     4.0 s            scanned Rice (1,000 g)
     6.0 s  +1,000 g  put down Rice
     8.0 s            scanned Bread (700 g)
    10.0 s    +700 g  put down Bread
    12.0 s            scanned Choc (200 g)
    14.0 s    +200 g  put down Choc
    16.0 s  -3,900 g  lifted Milk, Rice, Bread and Choc
    18.0 s            ALERT
    20.0 s            attendant's override
    22.0 s     +80 g  put down the shopper's own bag
    24.0 s            ALERT
    26.0 s            attendant's override
    28.0 s    +900 g  put down something unscanned
    30.0 s            ALERT
    32.0 s            attendant's override
    Items 0 g + own bags 80 g + unexplained 900 g = final reading 980 g

    ALERTS
    2027-01-08 09:00:20  lane 1  sale 7  waited 0:02 for an attendant
      taken off the scale: lifted Milk, Rice, Bread and Choc (-3,900 g); it stayed off
    2027-01-08 09:00:26  lane 1  sale 7  waited 0:02 for an attendant
      own bag: put down the shopper's own bag (+80 g); it weighs what a bag does
    2027-01-08 09:00:32  lane 1  sale 7  waited 0:02 for an attendant
      unscanned weight: put down something unscanned (+900 g); no scan accounts for it

    """)
}

test "goods that are packed into the shopper's own bag are the same goods" with scenarios {
  script = "beans +500 rice +1000 -1500 ! ok +1580 ! ok"
  expect_story(script, """
    Sale 7 on lane 1, 2027-01-08 09:00:02
     0.0 s            scanned Beans (500 g)
     2.0 s    +500 g  put down Beans
     4.0 s            scanned Rice (1,000 g)
     6.0 s  +1,000 g  put down Rice
     8.0 s  -1,500 g  lifted Beans and Rice
    10.0 s            ALERT
    12.0 s            attendant's override
    14.0 s  +1,580 g  put down the shopper's own bag, and put back Beans and Rice
    16.0 s            ALERT
    18.0 s            attendant's override
    Items 1,500 g + own bags 80 g + unexplained 0 g = final reading 1,580 g

    ALERTS
    2027-01-08 09:00:12  lane 1  sale 7  waited 0:02 for an attendant
      lifted and put back: lifted Beans and Rice (-1,500 g); it went back later
    2027-01-08 09:00:18  lane 1  sale 7  waited 0:02 for an attendant
      own bag: put down the shopper's own bag, and put back Beans and Rice (+1,580 g); it weighs what a bag does

    """)
}

test "extra weight that fits a scanned item is that item" with scenarios {
  script = "rice +1000 tea -1000 +1120 ! ok"
  expect_story(script, """
    Sale 7 on lane 1, 2027-01-08 09:00:02
     0.0 s            scanned Rice (1,000 g)
     2.0 s  +1,000 g  put down Rice
     4.0 s            scanned Tea (120 g)
     6.0 s  -1,000 g  lifted Rice
     8.0 s  +1,120 g  put down Tea, and put back Rice
    10.0 s            ALERT
    12.0 s            attendant's override
    Items 1,120 g + own bags 0 g + unexplained 0 g = final reading 1,120 g

    ALERTS
    2027-01-08 09:00:12  lane 1  sale 7  waited 0:02 for an attendant
      bagged together: put down Tea, and put back Rice (+1,120 g); the weight is right for them together

    """)
}

test "groceries that go back 15 g heavier are the same groceries" with scenarios {
  script = "milk +2000 rice +1000 bread +700 choc +200 -3900 ! ok +2700 ! ok +1215 ! ok"
  expect_story(script, """
    Sale 7 on lane 1, 2027-01-08 09:00:02
     0.0 s            scanned Milk (2,000 g)
     2.0 s  +2,000 g  put down Milk
     4.0 s            scanned Rice (1,000 g)
     6.0 s  +1,000 g  put down Rice
     8.0 s            scanned Bread (700 g)
    10.0 s    +700 g  put down Bread
    12.0 s            scanned Choc (200 g)
    14.0 s    +200 g  put down Choc
    16.0 s  -3,900 g  lifted Milk, Rice, Bread and Choc
    18.0 s            ALERT
    20.0 s            attendant's override
    22.0 s  +2,700 g  put back Milk and Bread
    24.0 s            ALERT
    26.0 s            attendant's override
    28.0 s  +1,215 g  put back Rice and Choc
    30.0 s            ALERT
    32.0 s            attendant's override
    Items 3,900 g + own bags 0 g + unexplained 15 g = final reading 3,915 g

    ALERTS
    2027-01-08 09:00:20  lane 1  sale 7  waited 0:02 for an attendant
      lifted and put back: lifted Milk, Rice, Bread and Choc (-3,900 g); it went back later
    2027-01-08 09:00:26  lane 1  sale 7  waited 0:02 for an attendant
      lifted and put back: put back Milk and Bread (+2,700 g)
    2027-01-08 09:00:32  lane 1  sale 7  waited 0:02 for an attendant
      lifted and put back: put back Rice and Choc (+1,215 g)

    """)
}

test "an unscanned thing is still unscanned if its load goes back 24 g light" with scenarios {
  script = "milk +2000 rice +1000 +350 ! ok bread +700 -4050 +2700 ! ok +1326 ! ok"
  expect_story(script, """
    Sale 7 on lane 1, 2027-01-08 09:00:02
     0.0 s            scanned Milk (2,000 g)
     2.0 s  +2,000 g  put down Milk
     4.0 s            scanned Rice (1,000 g)
     6.0 s  +1,000 g  put down Rice
     8.0 s    +350 g  put down something unscanned
    10.0 s            ALERT
    12.0 s            attendant's override
    14.0 s            scanned Bread (700 g)
    16.0 s    +700 g  put down Bread
    18.0 s  -4,050 g  lifted Milk, Rice, something unscanned and Bread
    20.0 s  +2,700 g  put back Milk and Bread
    22.0 s            ALERT
    24.0 s            attendant's override
    26.0 s  +1,326 g  put back Rice and something unscanned
    28.0 s            ALERT
    30.0 s            attendant's override
    Items 3,700 g + own bags 0 g + unexplained 326 g = final reading 4,026 g

    ALERTS
    2027-01-08 09:00:12  lane 1  sale 7  waited 0:02 for an attendant
      unscanned weight: put down something unscanned (+350 g); no scan accounts for it
    2027-01-08 09:00:24  lane 1  sale 7  waited 0:02 for an attendant
      lifted and put back: put back Milk and Bread (+2,700 g)
    2027-01-08 09:00:30  lane 1  sale 7  waited 0:02 for an attendant
      unscanned weight: put back Rice and something unscanned (+1,326 g)

    """)
}

test "a second repacking is judged from where the first ended" with scenarios {
  script = "milk +2000 rice +1000 bread +700 choc +200 -3900 +2700 +1195 -3895 +3000 ! ok +909 ! ok"
  expect_story(script, """
    Sale 7 on lane 1, 2027-01-08 09:00:02
     0.0 s            scanned Milk (2,000 g)
     2.0 s  +2,000 g  put down Milk
     4.0 s            scanned Rice (1,000 g)
     6.0 s  +1,000 g  put down Rice
     8.0 s            scanned Bread (700 g)
    10.0 s    +700 g  put down Bread
    12.0 s            scanned Choc (200 g)
    14.0 s    +200 g  put down Choc
    16.0 s  -3,900 g  lifted Milk, Rice, Bread and Choc
    18.0 s  +2,700 g  put back Milk and Bread
    20.0 s  +1,195 g  put back Rice and Choc
    22.0 s  -3,895 g  lifted Milk, Rice, Bread and Choc
    24.0 s  +3,000 g  put back Milk and Rice
    26.0 s            ALERT
    28.0 s            attendant's override
    30.0 s    +909 g  put back Bread and Choc
    32.0 s            ALERT
    34.0 s            attendant's override
    Items 3,900 g + own bags 0 g + unexplained 9 g = final reading 3,909 g

    ALERTS
    2027-01-08 09:00:28  lane 1  sale 7  waited 0:02 for an attendant
      lifted and put back: put back Milk and Rice (+3,000 g)
    2027-01-08 09:00:34  lane 1  sale 7  waited 0:02 for an attendant
      lifted and put back: put back Bread and Choc (+909 g)

    """)
}

test "packing into a bag doesn't end where it passes close to the old weight" with scenarios {
  script = "milk +2000 rice +1000 nuts +160 -3160 +140 +3000 +160 ! ok"
  expect_story(script, """
    Sale 7 on lane 1, 2027-01-08 09:00:02
     0.0 s            scanned Milk (2,000 g)
     2.0 s  +2,000 g  put down Milk
     4.0 s            scanned Rice (1,000 g)
     6.0 s  +1,000 g  put down Rice
     8.0 s            scanned Nuts (160 g)
    10.0 s    +160 g  put down Nuts
    12.0 s  -3,160 g  lifted Milk, Rice and Nuts
    14.0 s    +140 g  put down the shopper's own bag
    16.0 s  +3,000 g  put back Milk and Rice
    18.0 s    +160 g  put back Nuts
    20.0 s            ALERT
    22.0 s            attendant's override
    Items 3,160 g + own bags 140 g + unexplained 0 g = final reading 3,300 g

    ALERTS
    2027-01-08 09:00:22  lane 1  sale 7  waited 0:02 for an attendant
      lifted and put back: put back Nuts (+160 g)

    """)
}

// Writes out sales 1, 2 and so on of lane 2, a minute apart.
fn day_of(scripts: [Str], lane: Str = "2") -> Text {
  var log = copy header
  for minute, script in scripts { log.add(rows_of(script, lane, "{minute + 1}", minute)) }
  log
}

fn expect_output(log: Str, option: Str, stdout: Str) {
  with_tool(() => {
    expect run_command("catalog - {option}", input: log) == CommandResult { stdout }
  })
}

const blank = "0 milk . ! ok"
const live = "0 rice +1000"

test "a scale that shows nothing in five sales is blamed, and the milk isn't" with scenarios {
  log = day_of([live, blank, blank, blank, blank, "+5 milk . ! ok", live, blank])
  expect_output(
    log + rows_of(blank, "1", "9", minute: 8),
    "--summary",
    """
      9 sales on 2 lanes raised 7 alerts, with 7 false alarms.
      Shoppers waited 0:14 in all, and 0:14 of that on false alarms.

      CATALOG WEIGHTS THAT LOOK WRONG
      None.

      SCALES THAT LOOK WRONG
      Lane 2 does not respond, in 5 of 8 sales.

      CAUSES
      cause                 alerts  waited  false alarm
      scale not responding       5    0:10  yes
      scanned, not bagged        2    0:04  yes

      PRODUCTS
      product  sku   scans  alerts  false  waited  main cause
      Milk     milk      7       2      2    0:04  scanned, not bagged

      LANES
      lane  sales  false per 100  alerts  false  waited  main cause
      1         1          100.0       1      1    0:02  scanned, not bagged
      2         8           75.0       6      6    0:12  scale not responding

      """,
  )
}

test "four blank sales, and one more after a live one, are no run" with scenarios {
  expect_output(
    day_of([blank, blank, blank, blank, live, blank]),
    "--summary",
    """
      6 sales on 1 lane raised 5 alerts, with 5 false alarms.
      Shoppers waited 0:10 in all, and 0:10 of that on false alarms.

      CATALOG WEIGHTS THAT LOOK WRONG
      None.

      SCALES THAT LOOK WRONG
      None.

      CAUSES
      cause                alerts  waited  false alarm
      scanned, not bagged       5    0:10  yes

      PRODUCTS
      product  sku   scans  alerts  false  waited  main cause
      Milk     milk      5       5      5    0:10  scanned, not bagged

      LANES
      lane  sales  false per 100  alerts  false  waited  main cause
      2         6           83.3       5      5    0:10  scanned, not bagged

      """,
  )
}

test "a run passes over a light sale, and counts one with no readings" with scenarios {
  log = day_of([blank, "0 figs:100 . ! ok", "0 card . ! ok", "milk . ! ok", blank, blank])
  document = `{"catalog_weights":[],"scales":[{"lane":"2","fault":"not_responding",`
    + `"explanation":"does not respond, in 5 of 6 sales"}],"products":[{"id":"card","uses":1,`
    + `"alerts":1,"false_alarms":1,"waited_ms":2000}],"lanes":[{"id":"2","uses":6,"alerts":6,`
    + `"false_alarms":5,"waited_ms":12000}],"sales":[{"lane":"2","sale":"1",`
    + `"started":"2027-01-08T09:00:02+11:00","item_grams":0,"bag_grams":0,"unexplained_grams":0,`
    + `"final_grams":0,"alerts":[{"time":"2027-01-08T09:00:08+11:00","code":"",`
    + `"cause":"not_responding","is_false_alarm":true,`
    + `"explanation":"the scale showed no weight in this sale","waited_ms":2000,`
    + `"ended_by":"override"}]},{"lane":"2","sale":"2","started":"2027-01-08T09:01:02+11:00",`
    + `"item_grams":0,"bag_grams":0,"unexplained_grams":0,"final_grams":0,`
    + `"alerts":[{"time":"2027-01-08T09:01:08+11:00","code":"","cause":"not_responding",`
    + `"is_false_alarm":true,"explanation":"the scale showed no weight in this sale",`
    + `"waited_ms":2000,"ended_by":"override"}]},{"lane":"2","sale":"3",`
    + `"started":"2027-01-08T09:02:02+11:00","item_grams":0,"bag_grams":0,"unexplained_grams":0,`
    + `"final_grams":0,"alerts":[{"time":"2027-01-08T09:02:08+11:00","code":"",`
    + `"cause":"too_light","is_false_alarm":true,`
    + `"explanation":"scanned Gift card, whose 4 g the scale can't see","sku":"card",`
    + `"waited_ms":2000,"ended_by":"override"}]},{"lane":"2","sale":"4",`
    + `"started":"2027-01-08T09:03:02+11:00","item_grams":0,"bag_grams":0,"unexplained_grams":0,`
    + `"final_grams":0,"alerts":[{"time":"2027-01-08T09:03:06+11:00","code":"",`
    + `"cause":"no_readings","is_false_alarm":false,`
    + `"explanation":"the log has no scale readings for this sale","waited_ms":2000,`
    + `"ended_by":"override"}]},{"lane":"2","sale":"5","started":"2027-01-08T09:04:02+11:00",`
    + `"item_grams":0,"bag_grams":0,"unexplained_grams":0,"final_grams":0,`
    + `"alerts":[{"time":"2027-01-08T09:04:08+11:00","code":"","cause":"not_responding",`
    + `"is_false_alarm":true,"explanation":"the scale showed no weight in this sale",`
    + `"waited_ms":2000,"ended_by":"override"}]},{"lane":"2","sale":"6",`
    + `"started":"2027-01-08T09:05:02+11:00","item_grams":0,"bag_grams":0,"unexplained_grams":0,`
    + `"final_grams":0,"alerts":[{"time":"2027-01-08T09:05:08+11:00","code":"",`
    + `"cause":"not_responding","is_false_alarm":true,`
    + `"explanation":"the scale showed no weight in this sale","waited_ms":2000,`
    + `"ended_by":"override"}]}]}`
  expect_output(log, "--json", "{document}\n")
}

test "sales that start together are taken in the order of their ids, as text" with scenarios {
  (live_id, is_run) = each(("10", false), ("6", true))
  blanks = ["1", "2", "3", "4", "5"].map(id => rows_of(blank, id: id))
  log = header + rows_of(live, id: live_id) + blanks.join("")
  with_tool(() => {
    expect run_command("catalog -", input: log).stdout.contains("does not respond") == is_run
  })
}

test "each void has a line, and a voided item that stays is unexplained" with scenarios {
  expect_story(
    "milk +2000 milk void:milk void:milk void:milk",
    """
      Sale 7 on lane 1, 2027-01-08 09:00:02
       0.0 s            scanned Milk (2,000 g)
       2.0 s  +2,000 g  put down Milk
       4.0 s            scanned Milk (2,000 g), never matched
       6.0 s            voided Milk
       8.0 s            voided Milk
      10.0 s            voided Milk, with no scan to cancel
      Items 0 g + own bags 0 g + unexplained 2,000 g = final reading 2,000 g

      ALERTS
      None.

      """,
  )
}

test "a scan takes over a voided item that is still on the scale" with scenarios {
  script = "milk +2000 void:milk milk +80 ! ok"
  expect_story(script, """
    Sale 7 on lane 1, 2027-01-08 09:00:02
     0.0 s            scanned Milk (2,000 g)
     2.0 s  +2,000 g  put down Milk
     4.0 s            voided Milk
     6.0 s            scanned Milk (2,000 g), already on the scale
     8.0 s     +80 g  put down the shopper's own bag
    10.0 s            ALERT
    12.0 s            attendant's override
    Items 2,000 g + own bags 80 g + unexplained 0 g = final reading 2,080 g

    ALERTS
    2027-01-08 09:00:12  lane 1  sale 7  waited 0:02 for an attendant
      own bag: put down the shopper's own bag (+80 g); it weighs what a bag does

    """)
}

test "a double scan that's voided blames no product, and takes no placement" with scenarios {
  script = "milk +2000 milk . ! ok void:milk +2000 ! ok void:tea"
  expect_story(script, """
    Sale 7 on lane 1, 2027-01-08 09:00:02
     0.0 s            scanned Milk (2,000 g)
     2.0 s  +2,000 g  put down Milk
     4.0 s            scanned Milk (2,000 g), never matched
     8.0 s            ALERT
    10.0 s            attendant's override
    12.0 s            voided Milk
    14.0 s  +2,000 g  put down something unscanned
    16.0 s            ALERT
    18.0 s            attendant's override
    20.0 s            voided Tea, with no scan to cancel
    Items 2,000 g + own bags 0 g + unexplained 2,000 g = final reading 4,000 g

    ALERTS
    2027-01-08 09:00:10  lane 1  sale 7  waited 0:02 for an attendant
      item voided: scanned Milk, and never bagged it
    2027-01-08 09:00:18  lane 1  sale 7  waited 0:02 for an attendant
      unscanned weight: put down something unscanned (+2,000 g); no scan accounts for it

    """)
}

test "an item that's voided in a repacking is in doubt once it's back" with scenarios {
  script = "milk +2000 rice +1000 bread +700 -3700 void:rice +2700 ! ok +1000 ! ok"
  expect_story(script, """
    Sale 7 on lane 1, 2027-01-08 09:00:02
     0.0 s            scanned Milk (2,000 g)
     2.0 s  +2,000 g  put down Milk
     4.0 s            scanned Rice (1,000 g)
     6.0 s  +1,000 g  put down Rice
     8.0 s            scanned Bread (700 g)
    10.0 s    +700 g  put down Bread
    12.0 s  -3,700 g  lifted Milk, Rice and Bread
    14.0 s            voided Rice
    16.0 s  +2,700 g  put back Milk and Bread
    18.0 s            ALERT
    20.0 s            attendant's override
    22.0 s  +1,000 g  put back Rice
    24.0 s            ALERT
    26.0 s            attendant's override
    Items 2,700 g + own bags 0 g + unexplained 1,000 g = final reading 3,700 g

    ALERTS
    2027-01-08 09:00:20  lane 1  sale 7  waited 0:02 for an attendant
      lifted and put back: put back Milk and Bread (+2,700 g)
    2027-01-08 09:00:26  lane 1  sale 7  waited 0:02 for an attendant
      voided, not removed: voided Rice, but it is on the scale

    """)
}

test "a voided item outranks an own bag, until an attendant accepts it" with scenarios {
  script = "milk +2000 rice +1000 void:milk +80 ! ok -1000 ! ok"
  expect_story(script, """
    Sale 7 on lane 1, 2027-01-08 09:00:02
     0.0 s            scanned Milk (2,000 g)
     2.0 s  +2,000 g  put down Milk
     4.0 s            scanned Rice (1,000 g)
     6.0 s  +1,000 g  put down Rice
     8.0 s            voided Milk
    10.0 s     +80 g  put down the shopper's own bag
    12.0 s            ALERT
    14.0 s            attendant's override
    16.0 s  -1,000 g  lifted Rice
    18.0 s            ALERT
    20.0 s            attendant's override
    Items 0 g + own bags 80 g + unexplained 2,000 g = final reading 2,080 g

    ALERTS
    2027-01-08 09:00:14  lane 1  sale 7  waited 0:02 for an attendant
      voided, not removed: voided Milk, but it is on the scale
    2027-01-08 09:00:20  lane 1  sale 7  waited 0:02 for an attendant
      taken off the scale: lifted Rice (-1,000 g); it stayed off

    """)
}

test "a void's grams say which item it's for, and JSON names the two causes" with scenarios {
  log = header + rows_of("figs:300 +300 figs:450 +450 void:figs:300 ! ok -300 ! ok", id: "1")
  document = `{"catalog_weights":[],"scales":[],"products":[],"lanes":[{"id":"1","uses":1,`
    + `"alerts":2,"false_alarms":1,"waited_ms":4000}],"sales":[{"lane":"1","sale":"1",`
    + `"started":"2027-01-08T09:00:02+11:00","item_grams":450,"bag_grams":0,"unexplained_grams":0,`
    + `"final_grams":450,"alerts":[{"time":"2027-01-08T09:00:12+11:00","code":"",`
    + `"cause":"not_removed","is_false_alarm":false,`
    + `"explanation":"voided Figs, but it is on the scale","waited_ms":2000,"ended_by":"override"},`
    + `{"time":"2027-01-08T09:00:18+11:00","code":"","cause":"voided","is_false_alarm":true,`
    + `"explanation":"lifted Figs (-300 g); it stayed off","waited_ms":2000,`
    + `"ended_by":"override"}]}]}`
  expect_output(log, "--json", "{document}\n")
}

test "a void with no sku stops the run" with scenarios {
  log = header + rows_of("milk +2000 void:milk") + "2027-01-08T09:00:08+11:00,1,7,void,,,\n"
  with_tool(() => {
    expect run_command("catalog -", input: log)
      == CommandResult { exit_code: 1, stderr: "unexpected: -: line 5: sku is blank\n" }
  })
}

test "a voided scan is neither a fifth weighing nor a fifth blank sale" with scenarios {
  scripts = List<Str>.filled(4, "0 beans +600")
    + ["0 beans +600 void:beans -600"]
    + List<Str>.filled(4, "0 milk")
    + ["0 milk . ! ok void:milk"]
  var log = copy header
  for minute, lane in [1, 1, 2, 2, 3, 4, 4, 4, 4, 4] {
    log.add(rows_of(scripts[minute], "{lane}", "{minute + 1}", minute))
  }

  expect_output(
    log,
    "--summary",
    """
      10 sales on 4 lanes raised 1 alert, with 1 false alarm.
      Shoppers waited 0:02 in all, and 0:02 of that on false alarms.

      CATALOG WEIGHTS THAT LOOK WRONG
      None.

      SCALES THAT LOOK WRONG
      None.

      CAUSES
      cause        alerts  waited  false alarm
      item voided       1    0:02  yes

      PRODUCTS
      None.

      LANES
      lane  sales  false per 100  alerts  false  waited  main cause
      4         5           20.0       1      1    0:02  item voided
      1         2            0.0       0      0    0:00
      2         2            0.0       0      0    0:00
      3         1            0.0       0      0    0:00

      """,
  )
}

test "a lift is put down to its void, though a paid item fits it more closely" with scenarios {
  script = "beans +500 soup +505 void:beans -505 ! ok rice +1000 rice +1000 -1000 ! ok void:rice"
  expect_story(script, """
    Sale 7 on lane 1, 2027-01-08 09:00:02
     0.0 s            scanned Beans (500 g)
     2.0 s    +500 g  put down Beans
     4.0 s            scanned Soup (520 g)
     6.0 s    +505 g  put down Soup
     8.0 s            voided Beans
    10.0 s    -505 g  lifted Beans
    12.0 s            ALERT
    14.0 s            attendant's override
    16.0 s            scanned Rice (1,000 g)
    18.0 s  +1,000 g  put down Rice
    20.0 s            scanned Rice (1,000 g)
    22.0 s  +1,000 g  put down Rice
    24.0 s  -1,000 g  lifted Rice
    26.0 s            ALERT
    28.0 s            attendant's override
    30.0 s            voided Rice
    Items 1,505 g + own bags 0 g + unexplained -5 g = final reading 1,500 g

    ALERTS
    2027-01-08 09:00:14  lane 1  sale 7  waited 0:02 for an attendant
      item voided: lifted Beans (-505 g); it stayed off
    2027-01-08 09:00:28  lane 1  sale 7  waited 0:02 for an attendant
      item voided: lifted Rice (-1,000 g); it stayed off

    """)
}

test "a named alert isn't about weight, whatever the scale shows" with scenarios {
  log = header + rows_of("milk +2000 +900 !AGE ok", id: "1")
  expect_output(
    log,
    "--sale 1 --not-weight AGE",
    """
      Sale 1 on lane 1, 2027-01-08 09:00:02
      0.0 s            scanned Milk (2,000 g)
      2.0 s  +2,000 g  put down Milk
      4.0 s    +900 g  put down something unscanned
      6.0 s            ALERT
      8.0 s            attendant's override
      Items 2,000 g + own bags 0 g + unexplained 900 g = final reading 2,900 g

      ALERTS
      2027-01-08 09:00:08  lane 1  sale 1  AGE  waited 0:02 for an attendant
        not about weight: the lane stopped for another reason

      """,
  )
}

test "named alerts count among the alerts and the waiting, but as no main cause" with scenarios {
  log = header
    + rows_of("milk +2000 !AGE . . ok +80 !WEIGHT ok", "1", "1")
    + rows_of("rice +1000 !COUPON . ok", "1", "2", minute: 1)
    + rows_of("milk . . !AGE ok", "2", "3", minute: 2)
  expect_output(
    log,
    "--summary --not-weight AGE --not-weight COUPON",
    """
      3 sales on 2 lanes raised 4 alerts, with 1 false alarm.
      Shoppers waited 0:14 in all, and 0:02 of that on false alarms.

      CATALOG WEIGHTS THAT LOOK WRONG
      None.

      SCALES THAT LOOK WRONG
      None.

      CAUSES
      cause             alerts  waited  false alarm
      not about weight       3    0:12  no
      own bag                1    0:02  yes

      PRODUCTS
      None.

      LANES
      lane  sales  false per 100  alerts  false  waited  main cause
      1         2           50.0       3      1    0:12  own bag
      2         1            0.0       1      0    0:02

      """,
  )
}

test "a code is named by its exact spelling, and may be repeated or missing" with scenarios {
  log = header + rows_of("milk +2000 !AGE rice +1000 +80 !age ok", id: "1")
  document =
    `{"catalog_weights":[],"scales":[],"products":[],"lanes":[{"id":"1","uses":1,"alerts":2,`
      + `"false_alarms":1,"waited_ms":4000}],"sales":[{"lane":"1","sale":"1",`
      + `"started":"2027-01-08T09:00:02+11:00","item_grams":3000,"bag_grams":80,`
      + `"unexplained_grams":0,"final_grams":3080,"alerts":[{"time":"2027-01-08T09:00:06+11:00",`
      + `"code":"AGE","cause":"not_weight","is_false_alarm":false,`
      + `"explanation":"the lane stopped for another reason","waited_ms":2000,`
      + `"ended_by":"next_scan"},{"time":"2027-01-08T09:00:14+11:00","code":"age",`
      + `"cause":"own_bag","is_false_alarm":true,`
      + `"explanation":"put down the shopper's own bag (+80 g); it weighs what a bag does",`
      + `"waited_ms":2000,"ended_by":"override"}]}]}`
  expect_output(log, "--json --not-weight AGE --not-weight AGE --not-weight CASH", "{document}\n")
}

test "a named alert needs no readings, and its wait may be unknown" with scenarios {
  log = header
    + rows_of("milk !AGE", "1", "1")
    + rows_of("milk +2000 void:milk !WEIGHT ok", "1", "2", minute: 1)
  expect_output(
    log,
    "--not-weight AGE",
    """
      2 sales on 1 lane raised 2 alerts, with 0 false alarms.
      Shoppers waited 0:02 in all, and 0:00 of that on false alarms.
      That leaves out 1 alert whose end isn't in the log.

      CATALOG WEIGHTS THAT LOOK WRONG
      None.

      SCALES THAT LOOK WRONG
      None.

      CAUSES
      cause                alerts  waited  false alarm
      voided, not removed       1    0:02  no
      not about weight          1    0:00  no

      PRODUCTS
      None.

      LANES
      lane  sales  false per 100  alerts  false  waited  main cause
      1         2            0.0       2      0    0:02  voided, not removed

      ALERTS
      2027-01-08 09:00:04  lane 1  sale 1  AGE  wait unknown
        not about weight: the lane stopped for another reason
      2027-01-08 09:01:08  lane 1  sale 2  WEIGHT  waited 0:02 for an attendant
        voided, not removed: voided Milk, but it is on the scale

      """,
  )
}

test "a scale that doesn't respond isn't blamed for a named alert" with scenarios {
  scripts: [Str] = ["0 milk", "0 milk", "0 milk", "0 milk !AGE . ok", "0 milk !WEIGHT ok"]
  expect_output(
    day_of(scripts, lane: "1"),
    "--summary --not-weight AGE",
    """
      5 sales on 1 lane raised 2 alerts, with 1 false alarm.
      Shoppers waited 0:06 in all, and 0:02 of that on false alarms.

      CATALOG WEIGHTS THAT LOOK WRONG
      None.

      SCALES THAT LOOK WRONG
      Lane 1 does not respond, in 5 of 5 sales.

      CAUSES
      cause                 alerts  waited  false alarm
      scale not responding       1    0:02  yes
      not about weight           1    0:04  no

      PRODUCTS
      None.

      LANES
      lane  sales  false per 100  alerts  false  waited  main cause
      1         5           20.0       2      1    0:06  scale not responding

      """,
  )
}

test "an empty code is a wrong option" with scenarios {
  with_tool(() => {
    shown = run_command("catalog log {each("", "--not-weight AGE")} --not-weight ''")
    expect shown.exit_code == 2 and shown.stdout == "" and shown.stderr.contains("--not-weight")
  })
}

test "a named alert's row is still checked" with scenarios {
  with_tool(() => {
    log = header + "2027-01-08T09:00:00Z,,a,alert,,,AGE"
    expect run_command("catalog - --not-weight AGE", input: log)
      == CommandResult { exit_code: 1, stderr: "unexpected: -: line 2: lane is blank\n" }
  })
}

// What's printed for the rows, with the age checks set apart.
fn with_age_named(rows: Str, option: Str = "") -> Text {
  run_command("catalog - --not-weight AGE {option}", input: header + rows).stdout
}

test "a live sale that opens with a named alert doesn't break the run before it" with scenarios {
  rows = day_of([blank; 5]).trim_prefix(header)
    + rows_of("!AGE", "2", "6", minute: 3)
    + rows_of(live, "2", "6", minute: 5)
  with_tool(() => {
    expect with_age_named(rows).count("scale not responding: ") == 5
  })
}

test "such a sale is still shown, and listed, as starting with that alert" with scenarios {
  rows = rows_of("!AGE . . milk !", "2") + rows_of(". milk . . !", "1")
  with_tool(() => {
    expect with_age_named(rows, "--sale 7")
      .starts_with("Sale 7 on lane 2, 2027-01-08 09:00:02\n0.0 s    ALERT\n")
    expect with_age_named(rows, "--json").contains(`"sales":[{"lane":"2"`)
    expect with_age_named(rows).contains("another reason\n2027-01-08 09:00:10  lane 2")
  })
}

test "a shopper who scans ahead is accused of nothing" with scenarios {
  expect_story(
    "milk water +2000 choc +15000 tea +200 +120 ! ok",
    """
      Sale 7 on lane 1, 2027-01-08 09:00:02
       0.0 s             scanned Milk (2,000 g)
       2.0 s             scanned Water (15,000 g)
       4.0 s   +2,000 g  put down Milk
       6.0 s             scanned Choc (200 g)
       8.0 s  +15,000 g  put down Water
      10.0 s             scanned Tea (120 g)
      12.0 s     +200 g  put down Choc
      14.0 s     +120 g  put down Tea
      16.0 s             ALERT
      18.0 s             attendant's override
      Items 17,320 g + own bags 0 g + unexplained 0 g = final reading 17,320 g

      ALERTS
      2027-01-08 09:00:18  lane 1  sale 7  waited 0:02 for an attendant
        bagged out of order: put down Choc (+200 g); Tea had been scanned since

      """,
  )
}

test "nor does such a shopper gain an own bag" with scenarios {
  expect_story(
    "rice milk +1000 gum +2000 tea +40 +120 ! ok",
    """
      Sale 7 on lane 1, 2027-01-08 09:00:02
       0.0 s            scanned Rice (1,000 g)
       2.0 s            scanned Milk (2,000 g)
       4.0 s  +1,000 g  put down Rice
       6.0 s            scanned Gum (40 g)
       8.0 s  +2,000 g  put down Milk
      10.0 s            scanned Tea (120 g)
      12.0 s     +40 g  put down Gum
      14.0 s    +120 g  put down Tea
      16.0 s            ALERT
      18.0 s            attendant's override
      Items 3,160 g + own bags 0 g + unexplained 0 g = final reading 3,160 g

      ALERTS
      2027-01-08 09:00:18  lane 1  sale 7  waited 0:02 for an attendant
        bagged out of order: put down Gum (+40 g); Tea had been scanned since

      """,
  )
}

const six_items = "milk +2000 choc +200 rice +1000 tea +120 bread +700 nuts +160"

// They go to the trolley in two bags, neither of which is a row of things or a pair.
const emptied = "{six_items} -3700 -480"

// Checks what the JSON says of a sale's grams, and of its first alert's cause.
fn expect_grams_and_cause(script: Str, items: Int, bags: Int, cause: Str) {
  with_tool(() => {
    shown = run_command("catalog - --json", input: header + rows_of(script)).stdout
    expect shown.contains(`"item_grams":` + "{items}," + `"bag_grams":` + "{bags},")
    expect shown.contains(`"unexplained_grams":0,`) and shown.contains(`"cause":"` + cause + `"`)
  })
}

test "an emptied scale holds nothing until it goes back" with scenarios {
  (script, items, bags, cause) = each(
    ("{emptied} !", 0, 0, "taken_off"),
    ("{emptied} void:rice !", 0, 0, "taken_off"),
    ("{emptied} void:rice rice +1000 +80 !", 1000, 80, "own_bag"),
    ("+1200 -700 -500 milk +2000 +80 !", 2000, 80, "own_bag"),
    ("{emptied} beans +500 +3700 +480 +80 !", 4680, 80, "own_bag"),
  )
  expect_grams_and_cause(script, items, bags, cause)
}

test "two things that were scanned a while ago can be bagged together" with scenarios {
  expect_story(
    "beans rice bread +700 choc +200 +1500 ! ok",
    """
      Sale 7 on lane 1, 2027-01-08 09:00:02
       0.0 s            scanned Beans (500 g)
       2.0 s            scanned Rice (1,000 g)
       4.0 s            scanned Bread (700 g)
       6.0 s    +700 g  put down Bread
       8.0 s            scanned Choc (200 g)
      10.0 s    +200 g  put down Choc
      12.0 s  +1,500 g  put down Beans and Rice
      14.0 s            ALERT
      16.0 s            attendant's override
      Items 2,400 g + own bags 0 g + unexplained 0 g = final reading 2,400 g

      ALERTS
      2027-01-08 09:00:16  lane 1  sale 7  waited 0:02 for an attendant
        bagged together: put down Beans and Rice (+1,500 g); the weight is right for them together

      """,
  )
}

test "a pair isn't misweighed just because a later placement fits one of them" with scenarios {
  scripts: List<Str> = [
    "beans rice +1500 ! ok +500 beans",
    "bread milk beans choc rice tea +2700 ! ok +700 +1120",
    "{emptied} ! ok",
  ]

  expect_output(
    day_of(scripts, lane: "1"),
    "--summary",
    """
      3 sales on 1 lane raised 3 alerts, with 3 false alarms.
      Shoppers waited 0:06 in all, and 0:06 of that on false alarms.

      CATALOG WEIGHTS THAT LOOK WRONG
      None.

      SCALES THAT LOOK WRONG
      None.

      CAUSES
      cause                alerts  waited  false alarm
      bagged together           2    0:04  yes
      taken off the scale       1    0:02  yes

      PRODUCTS
      None.

      LANES
      lane  sales  false per 100  alerts  false  waited  main cause
      1         3          100.0       3      3    0:06  bagged together

      """,
  )
}

test "taking the extra weight off clears the shopper" with scenarios {
  scripts: List<Str> = [
    "milk +2000 rice +1300 ! -300 beans +500 +80 ! ok",
    "milk +2000 rice +1900 ! -900 beans +500 +80 ! ok",
    "milk +2000 +80 ! ok",
  ]

  expect_output(
    day_of(scripts, lane: "1"),
    "--summary",
    """
      3 sales on 1 lane raised 5 alerts, with 3 false alarms.
      Shoppers waited 0:14 in all, and 0:06 of that on false alarms.

      CATALOG WEIGHTS THAT LOOK WRONG
      None.

      SCALES THAT LOOK WRONG
      None.

      CAUSES
      cause                    alerts  waited  false alarm
      own bag                       3    0:06  yes
      weight doesn't fit scan       2    0:08  no

      PRODUCTS
      product  sku   scans  alerts  false  waited  main cause
      Rice     rice      2       2      0    0:08  weight doesn't fit scan

      LANES
      lane  sales  false per 100  alerts  false  waited  main cause
      1         3          100.0       5      3    0:14  own bag

      """,
  )
}

test "the item is counted, and nothing is unexplained" with scenarios {
  rice = each("+1300 -300", "+1900 -900")
  expect_grams_and_cause("milk +2000 rice {rice} beans +500 +80 !", 3500, 80, "own_bag")
}

test "a weight that's far from both the listed and the corrected figure fits neither"
    with scenarios {
  var log = copy header
  for minute in 0..12 {
    script = if minute % 4 < 2 { "flour +1000" } else { "ham +500" }
    log.add(rows_of(script, "{minute / 4 + 1}", "{minute + 1}", minute))
  }

  log.add(rows_of("milk +2000 flour +60 +1000 ! ok ham +700 ! ok", "4", "13", 12))
  expect_output(
    log,
    "--sale 13",
    """
      Sale 13 on lane 4, 2027-01-08 09:12:02
       0.0 s            scanned Milk (2,000 g)
       2.0 s  +2,000 g  put down Milk
       4.0 s            scanned Flour (100 g)
       6.0 s     +60 g  put down the shopper's own bag
       8.0 s  +1,000 g  put down Flour
      10.0 s            ALERT
      12.0 s            attendant's override
      14.0 s            scanned Ham (5,000 g)
      16.0 s    +700 g  put down Ham
      18.0 s            ALERT
      20.0 s            attendant's override
      Items 3,700 g + own bags 60 g + unexplained 0 g = final reading 3,760 g

      ALERTS
      2027-01-08 09:12:12  lane 4  sale 13  waited 0:02 for an attendant
        wrong catalog weight: put down Flour (+1,000 g); listed at 100 g, but other sales show that Flour weighs 1,000 g
      2027-01-08 09:12:20  lane 4  sale 13  waited 0:02 for an attendant
        weight doesn't fit scan: put down Ham (+700 g); listed at 5,000 g

      """,
  )
}

test "goods that go back after a bag that weighs what the gum does aren't unscanned"
    with scenarios {
  scripts: List<Str> = [
    "rice +1000 beans +500 oil +1500 gum +40 -1500 -40 -1000 -500 +1538 +40 +1000 +500 ! ok",
  ]

  expect_output(
    day_of(scripts, lane: "1"),
    "--summary",
    """
      1 sale on 1 lane raised 1 alert, with 1 false alarm.
      Shoppers waited 0:02 in all, and 0:02 of that on false alarms.

      CATALOG WEIGHTS THAT LOOK WRONG
      None.

      SCALES THAT LOOK WRONG
      None.

      CAUSES
      cause                alerts  waited  false alarm
      lifted and put back       1    0:02  yes

      PRODUCTS
      None.

      LANES
      lane  sales  false per 100  alerts  false  waited  main cause
      1         1          100.0       1      1    0:02  lifted and put back

      """,
  )
}

test "a wrong catalog weight and a wrong scale each explain their own alerts" with scenarios {
  heavy_beans = "milk +2000 beans +600 rice +1000 beans +600"
  log = header
    + rows_of(heavy_beans, "1", "1")
    + rows_of(heavy_beans, "2", "2", minute: 1)
    + rows_of("milk +2000 beans +600 ! ok", "3", "3", minute: 2)
    + rows_of("milk +2200 rice +1100 soup +572 bread +770 tea +132 ! ok", "4", "4", minute: 3)
  expect_output(
    log,
    "",
    """
      4 sales on 4 lanes raised 2 alerts, with 2 false alarms.
      Shoppers waited 0:04 in all, and 0:04 of that on false alarms.

      CATALOG WEIGHTS THAT LOOK WRONG
      Beans (sku beans) is listed at 500 g, but weighs about 600 g.
        From 5 weighings on lanes 1, 2 and 3.

      SCALES THAT LOOK WRONG
      Lane 4 reads 10.0% heavy, and is off on 5 of 5 products.

      CAUSES
      cause                 alerts  waited  false alarm
      wrong catalog weight       1    0:02  yes
      scale misreads             1    0:02  yes

      PRODUCTS
      product  sku    scans  alerts  false  waited  main cause
      Beans    beans      5       1      1    0:02  wrong catalog weight

      LANES
      lane  sales  false per 100  alerts  false  waited  main cause
      3         1          100.0       1      1    0:02  wrong catalog weight
      4         1          100.0       1      1    0:02  scale misreads
      1         1            0.0       0      0    0:00
      2         1            0.0       0      0    0:00

      ALERTS
      2027-01-08 09:02:10  lane 3  sale 3  waited 0:02 for an attendant
        wrong catalog weight: put down Beans (+600 g); listed at 500 g, but other sales show that Beans weighs 600 g
      2027-01-08 09:03:22  lane 4  sale 4  waited 0:02 for an attendant
        scale misreads: put down Tea (+132 g); listed at 120 g, but this scale reads 10.0% heavy

      """,
  )
}

test "a scale that creeps in five sales drifts, and one that does in four doesn't" with scenarios {
  var log = day_of(["milk +2000 +12 ! ok"; 5], lane: "1")
  for minute in 5..9 {
    log.add(rows_of("milk +2000 +12", "2", "{minute + 1}", minute))
  }

  expect_output(
    log,
    "--summary",
    """
      9 sales on 2 lanes raised 5 alerts, with 5 false alarms.
      Shoppers waited 0:10 in all, and 0:10 of that on false alarms.

      CATALOG WEIGHTS THAT LOOK WRONG
      None.

      SCALES THAT LOOK WRONG
      Lane 1 drifts, in 5 of 5 sales.

      CAUSES
      cause          alerts  waited  false alarm
      scale drifted       5    0:10  yes

      PRODUCTS
      None.

      LANES
      lane  sales  false per 100  alerts  false  waited  main cause
      1         5          100.0       5      5    0:10  scale drifted
      2         4            0.0       0      0    0:00

      """,
  )
}

test "a bag, an unlisted item, a light one and an early one each have their cause" with scenarios {
  script = "rice +1080 ! ok figs +300 ! ok card . ! ok +700 ! ok bread"
  expect_story(script, """
    Sale 7 on lane 1, 2027-01-08 09:00:02
     0.0 s            scanned Rice (1,000 g)
     2.0 s  +1,080 g  put down Rice and the shopper's own bag
     4.0 s            ALERT
     6.0 s            attendant's override
     8.0 s            scanned Figs (no listed weight)
    10.0 s    +300 g  put down Figs
    12.0 s            ALERT
    14.0 s            attendant's override
    16.0 s            scanned Gift card (4 g), never matched
    20.0 s            ALERT
    22.0 s            attendant's override
    24.0 s    +700 g  put down Bread
    26.0 s            ALERT
    28.0 s            attendant's override
    30.0 s            scanned Bread (700 g)
    Items 2,000 g + own bags 80 g + unexplained 0 g = final reading 2,080 g

    ALERTS
    2027-01-08 09:00:06  lane 1  sale 7  waited 0:02 for an attendant
      own bag: put down Rice and the shopper's own bag (+1,080 g); it weighs what a bag does
    2027-01-08 09:00:14  lane 1  sale 7  waited 0:02 for an attendant
      no catalog weight: put down Figs (+300 g); the catalog has no weight for it
    2027-01-08 09:00:22  lane 1  sale 7  waited 0:02 for an attendant
      too light to weigh: scanned Gift card, whose 4 g the scale can't see
    2027-01-08 09:00:28  lane 1  sale 7  waited 0:02 for an attendant
      bagged before its scan: put down Bread (+700 g); it was scanned afterward

    """)
}

test "the lift that empties the scale takes all that was left" with scenarios {
  script = "{six_items} -3700 ! ok -480 ! ok"
  expect_story(script, """
    Sale 7 on lane 1, 2027-01-08 09:00:02
     0.0 s            scanned Milk (2,000 g)
     2.0 s  +2,000 g  put down Milk
     4.0 s            scanned Choc (200 g)
     6.0 s    +200 g  put down Choc
     8.0 s            scanned Rice (1,000 g)
    10.0 s  +1,000 g  put down Rice
    12.0 s            scanned Tea (120 g)
    14.0 s    +120 g  put down Tea
    16.0 s            scanned Bread (700 g)
    18.0 s    +700 g  put down Bread
    20.0 s            scanned Nuts (160 g)
    22.0 s    +160 g  put down Nuts
    24.0 s  -3,700 g  lifted something unidentified
    26.0 s            ALERT
    28.0 s            attendant's override
    30.0 s    -480 g  lifted all that was left
    32.0 s            ALERT
    34.0 s            attendant's override
    Items 0 g + own bags 0 g + unexplained 0 g = final reading 0 g

    ALERTS
    2027-01-08 09:00:28  lane 1  sale 7  waited 0:02 for an attendant
      unknown weight lifted: lifted something unidentified (-3,700 g); it stayed off
    2027-01-08 09:00:34  lane 1  sale 7  waited 0:02 for an attendant
      taken off the scale: lifted all that was left (-480 g); it stayed off

    """)
}

test "if the load that emptied the scale goes straight back, earlier goods count again"
    with scenarios {
  script = "{emptied} +480 ! ok"
  expect_story(script, """
    Sale 7 on lane 1, 2027-01-08 09:00:02
     0.0 s            scanned Milk (2,000 g)
     2.0 s  +2,000 g  put down Milk
     4.0 s            scanned Choc (200 g)
     6.0 s    +200 g  put down Choc
     8.0 s            scanned Rice (1,000 g)
    10.0 s  +1,000 g  put down Rice
    12.0 s            scanned Tea (120 g)
    14.0 s    +120 g  put down Tea
    16.0 s            scanned Bread (700 g)
    18.0 s    +700 g  put down Bread
    20.0 s            scanned Nuts (160 g)
    22.0 s    +160 g  put down Nuts
    24.0 s  -3,700 g  lifted something unidentified
    26.0 s    -480 g  lifted something unidentified
    28.0 s    +480 g  put back something unidentified
    30.0 s            ALERT
    32.0 s            attendant's override
    Items 4,180 g + own bags 0 g + unexplained -3,700 g = final reading 480 g

    ALERTS
    2027-01-08 09:00:32  lane 1  sale 7  waited 0:02 for an attendant
      lifted and put back: put back something unidentified (+480 g)

    """)
}

test "extra weight is unscanned as it comes off, and again as it goes back" with scenarios {
  script = "milk +2000 rice +1900 ! ok -900 ! ok beans +500 +900 ! ok"
  expect_story(script, """
    Sale 7 on lane 1, 2027-01-08 09:00:02
     0.0 s            scanned Milk (2,000 g)
     2.0 s  +2,000 g  put down Milk
     4.0 s            scanned Rice (1,000 g)
     6.0 s  +1,900 g  put down Rice and something unscanned
     8.0 s            ALERT
    10.0 s            attendant's override
    12.0 s    -900 g  lifted something unscanned
    14.0 s            ALERT
    16.0 s            attendant's override
    18.0 s            scanned Beans (500 g)
    20.0 s    +500 g  put down Beans
    22.0 s    +900 g  put back something unscanned
    24.0 s            ALERT
    26.0 s            attendant's override
    Items 3,500 g + own bags 0 g + unexplained 900 g = final reading 4,400 g

    ALERTS
    2027-01-08 09:00:10  lane 1  sale 7  waited 0:02 for an attendant
      weight doesn't fit scan: put down Rice and something unscanned (+1,900 g); listed at 1,000 g
    2027-01-08 09:00:16  lane 1  sale 7  waited 0:02 for an attendant
      unscanned weight: lifted something unscanned (-900 g)
    2027-01-08 09:00:26  lane 1  sale 7  waited 0:02 for an attendant
      unscanned weight: put back something unscanned (+900 g)

    """)
}

test "a bag may follow a repacking that ends 15 g heavier" with scenarios {
  script = "milk +2000 rice +1000 bread +700 tea -3700 +2700 +1015 +80 ! ok"
  expect_story(script, """
    Sale 7 on lane 1, 2027-01-08 09:00:02
     0.0 s            scanned Milk (2,000 g)
     2.0 s  +2,000 g  put down Milk
     4.0 s            scanned Rice (1,000 g)
     6.0 s  +1,000 g  put down Rice
     8.0 s            scanned Bread (700 g)
    10.0 s    +700 g  put down Bread
    12.0 s            scanned Tea (120 g), never matched
    14.0 s  -3,700 g  lifted Milk, Rice and Bread
    16.0 s  +2,700 g  put back Milk and Bread
    18.0 s  +1,015 g  put back Rice
    20.0 s     +80 g  put down the shopper's own bag
    22.0 s            ALERT
    24.0 s            attendant's override
    Items 3,700 g + own bags 80 g + unexplained 15 g = final reading 3,795 g

    ALERTS
    2027-01-08 09:00:24  lane 1  sale 7  waited 0:02 for an attendant
      own bag: put down the shopper's own bag (+80 g); it weighs what a bag does

    """)
}

test "--sale tells the story of each sale that has the id" with scenarios {
  log = header
    + rows_of("milk +2000 +15 +80 ! rice +1000")
    + rows_of("beans +500 ! ok", minute: 120)
  expect_output(
    log,
    "--sale 7 --noise 20",
    """
      Sale 7 on lane 1, 2027-01-08 09:00:02
       0.0 s            scanned Milk (2,000 g)
       2.0 s  +2,015 g  put down Milk
       6.0 s     +80 g  put down the shopper's own bag
       8.0 s            ALERT
      10.0 s            scanned Rice (1,000 g)
      12.0 s  +1,000 g  put down Rice
      Items 3,015 g + own bags 80 g + unexplained 0 g = final reading 3,095 g

      ALERTS
      2027-01-08 09:00:10  lane 1  sale 7  carried on after 0:02
        own bag: put down the shopper's own bag (+80 g); it weighs what a bag does

      Sale 7 on lane 1, 2027-01-08 11:00:02
      0.0 s          scanned Beans (500 g)
      2.0 s  +500 g  put down Beans
      4.0 s          ALERT
      6.0 s          attendant's override
      Items 500 g + own bags 0 g + unexplained 0 g = final reading 500 g

      ALERTS
      2027-01-08 11:00:06  lane 1  sale 7  waited 0:02 for an attendant
        weights agreed: nothing on the scale was out of order just then

      """,
  )
}
