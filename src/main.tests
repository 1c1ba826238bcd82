// Runs the whole command. This file has the helpers for that, and tests the options, the failures
// and the views. The files in command/ test what it says about each subject.

import server/scenarios { CommandResult, run_command }
import ./helpers { groceries, sale_of }
import ./sales { Sale }

pub const header = "time,lane,sale,event,sku,grams,code\n"

const one_sale = """
  2027-01-08T09:00:00+11:00,3,41,reading,,80,
  2027-01-08T09:00:01+11:00,3,41,alert,,,UNEXPECTED_ITEM
  2027-01-08T09:00:21+11:00,3,41,override,,,
  2027-01-08T09:00:23+11:00,3,41,scan,beans,,
  2027-01-08T09:00:24+11:00,3,41,scan,bread,,
  2027-01-08T09:00:25.0+11:00,3,41,reading,,1490,
  2027-01-08T09:00:25.2+11:00,3,41,reading,,1280,
  2027-01-08T09:00:27+11:00,3,41,reading,,581,
  2027-01-08T09:00:29+11:00,3,41,reading,,1281,
  2027-01-08T09:00:31+11:00,3,41,scan,card,,
  2027-01-08T09:00:33+11:00,3,41,reading,,1283,
  """

pub fn with_tool(scene: fn()) {
  log = header + one_sale
  files: [(Str, [u8])] = [("catalog", groceries), ("log", log)]
  scenarios.run(main, autostart: false, files: files, scene)
}

fn Sale.row_at(self, at: Moment, rest: Str, code: Str = "") -> Text {
  seconds = @started.seconds() + at.seconds()
  clock = [9 + seconds / 3600, seconds / 60 % 60, seconds % 60].map(n => n.zero_pad(2)).join(":")
  "2027-01-08T{clock}+11:00,{@lane},{@id},{rest},{code}\n"
}

fn cell_of(weighed: catalog.Weight?) -> Text { weighed.map(grams => "{grams}") else "" }

// Writes the script out as rows of a log. There, only --not-weight sets an alert apart.
pub fn rows_of(script: Str, lane: Str = "1", id: Str = "7", minute: Int = 0) -> Text {
  sale = Sale { ..sale_of(script, lane), id, started: Moment.epoch() + 1m * minute }
  rows = sale.scans.map(scan => sale.row_at(scan.at, "scan,{scan.sku},{cell_of(scan.weighed)}"))
    + sale.voids.map(void => sale.row_at(void.at, "void,{void.sku},{cell_of(void.weighed)}"))
    + sale.readings.map(reading => sale.row_at(reading.at, "reading,,{reading.grams}"))
    + sale.alerts.map(alert => sale.row_at(alert.at, "alert,,", alert.code))
    + sale.overrides.map(at => sale.row_at(at, "override,,"))
  rows.join("")
}

// Writes out sales 1, 2 and so on of lane 2, a minute apart.
pub fn day_of(scripts: [Str], lane: Str = "2") -> Text {
  var log = copy header
  for minute, script in scripts { log.add(rows_of(script, lane, "{minute + 1}", minute)) }
  log
}

pub fn expect_output(log: Str, option: Str, stdout: Str) {
  with_tool(() => {
    expect run_command("catalog - {option}", input: log) == CommandResult { stdout }
  })
}

// Checks all that --sale prints for the script.
pub fn expect_story(script: Str, story: Str) {
  with_tool(() => {
    expect run_command("catalog - --sale 7", input: header + rows_of(script))
      == CommandResult { stdout: story }
  })
}

pub const blank = "0 milk . ! ok"
pub const live = "0 rice +1000"

test "--sale tells the story of a sale" with scenarios {
  with_tool(() => {
    expect run_command("catalog log --sale 41") == CommandResult {
      stdout: """
        Sale 41 on lane 3, 2027-01-08 09:00:00
         0.0 s     +80 g  put down the shopper's own bag
         1.0 s            ALERT
        21.0 s            attendant's override
        23.0 s            scanned Beans (500 g)
        24.0 s            scanned Bread (700 g)
        25.0 s  +1,200 g  put down Beans and Bread
        27.0 s    -699 g  lifted Bread
        29.0 s    +702 g  put back Bread
        31.0 s            scanned Gift card (4 g), never matched
        Items 1,200 g + own bags 80 g + unexplained 3 g = final reading 1,283 g

        ALERTS
        2027-01-08 09:00:01  lane 3  sale 41  UNEXPECTED_ITEM  waited 0:20 for an attendant
          own bag: put down the shopper's own bag (+80 g); it weighs what a bag does

        """,
    }
  })
}

test "--sale tells the story of each sale that has the id" with scenarios {
  log = header
    + rows_of("milk +2000 +15 +80 ! rice +1000")
    + rows_of("beans +500 ! ok", minute: 120)
  expect_output(
    log,
    "--sale 7 --noise 20",
    """
      Sale 7 on lane 1, 2027-01-08 09:00:02
       0.0 s            scanned Milk (2,000 g)
       2.0 s  +2,015 g  put down Milk
       6.0 s     +80 g  put down the shopper's own bag
       8.0 s            ALERT
      10.0 s            scanned Rice (1,000 g)
      12.0 s  +1,000 g  put down Rice
      Items 3,015 g + own bags 80 g + unexplained 0 g = final reading 3,095 g

      ALERTS
      2027-01-08 09:00:10  lane 1  sale 7  carried on after 0:02
        own bag: put down the shopper's own bag (+80 g); it weighs what a bag does

      Sale 7 on lane 1, 2027-01-08 11:00:02
      0.0 s          scanned Beans (500 g)
      2.0 s  +500 g  put down Beans
      4.0 s          ALERT
      6.0 s          attendant's override
      Items 500 g + own bags 0 g + unexplained 0 g = final reading 500 g

      ALERTS
      2027-01-08 11:00:06  lane 1  sale 7  waited 0:02 for an attendant
        weights agreed: nothing on the scale was out of order just then

      """,
  )
}

test "the report is the summary and then every alert, unless --summary is given" with scenarios {
  with_tool(() => {
    summary = run_command("catalog log --summary").stdout
    expect summary.starts_with("1 sale on 1 lane raised 1 alert, with 1 false alarm.\n")
    expect run_command("catalog log") == CommandResult {
      stdout: summary + """

        ALERTS
        2027-01-08 09:00:01  lane 3  sale 41  UNEXPECTED_ITEM  waited 0:20 for an attendant
          own bag: put down the shopper's own bag (+80 g); it weighs what a bag does

        """,
    }

    expect run_command("catalog -", input: header).stdout.count("None.\n") == 6
  })
}

test "--json prints JSON, and can't be mixed with another view" with scenarios {
  with_tool(() => {
    expect run_command("catalog log --json").stdout.contains(`"final_grams":1283`)
    expect run_command("catalog log --json {each("--summary", "--sale 41")}").exit_code == 2
  })
}

test "--settle and --noise say what counts as a change" with scenarios {
  with_tool(() => {
    expect run_command("catalog log --sale 41 --settle 100ms").stdout.contains("+1,410 g")
    expect run_command("catalog log --sale 41 --noise 1").stdout.contains("+2 g")
    expect run_command("catalog log --settle 0s").exit_code == 2
    expect run_command("catalog log --noise -1").exit_code == 2
  })
}

test "a failure prints one line and no report" with scenarios {
  with_tool(() => {
    expect run_command("catalog log --sale 7")
      == CommandResult { exit_code: 1, stderr: "unexpected: the log has no sale 7\n" }
    expect run_command("catalog none")
      == CommandResult { exit_code: 2, stderr: "unexpected: none: no such file or folder\n" }
    expect run_command("log log") == CommandResult {
      exit_code: 1,
      stderr: "unexpected: log: line 1: the header has no column called name\n",
    }

    expect run_command(
      "catalog -",
      input: header + one_sale + "\n2027-01-08T09:01:00Z,3,41,scan,,,",
    ) == CommandResult { exit_code: 1, stderr: "unexpected: -: line 13: sku is blank\n" }
  })
}

test "no column of either file is ignored for a capital or a space" with scenarios {
  (file, headings) = each(("catalog", "sku,name,grams,tolerance"), ("log", header.trim()))
  var columns: List<Text> = headings.split(',').map(column => "{column}")
  edit column = columns[each(0..columns.size)]
  column = each(column.upper_ascii(), " {column}", "{column} ")
  with_tool(() => {
    scenarios.write_file(file, "{columns.join(",")}\n")
    shown = run_command("catalog log")
    expect shown.exit_code == 1 and shown.stderr.contains(": line 1: ")
  })
}

test "the first and last times that can be written are shown" with scenarios {
  with_tool(() => {
    stamp = each("0000-01-01T23:59:00+23:59", "9999-12-31T00:00:59.999-23:59")
    shown = run_command("catalog - --sale a", input: header + "{stamp},1,a,alert,,,")
    expect shown.stdout.starts_with("Sale a on lane 1, {stamp[..19].replace("T", " ")}\n")
  })
}

test "names from the log can't control the terminal" with scenarios {
  with_tool(() => {
    row = "2027-01-08T09:00:00Z,\u{1b}[2J,a"
    log = "{header}{row},scan,\u{1b}[1m,,\n{row},reading,,300,\n{row},alert,,,\u{1b}[0m\n"
    shown = run_command(each("catalog -", "catalog - --sale a"), input: log)
    expect shown.exit_code == 0 and not shown.stdout.contains("\u{1b}")
  })
}
