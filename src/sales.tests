import ./helpers { sales_in }
import ./rows { BadRow }

fn second(n: Int) -> Moment { Moment.from_seconds(n) }

test "rows in any order are gathered by lane and sale" {
  sales = sales_in([
    "1970-01-01T00:00:09Z,1,a,override,,,",
    "1970-01-01T00:00:06Z,2,a,void,figs,250,",
    "1970-01-01T00:00:05Z,2,a,scan,figs,250,",
    "1970-01-01T00:00:04Z,1,a,alert,,,UNEXPECTED",
    "1970-01-01T00:00:03Z,1,a,reading,,-7,",
    "1970-01-01T00:00:02Z,1,a,reading,,40,",
    "1970-01-01T11:00:01+11:00,1,a,scan,milk,,",
  ])

  expect sales == [
    Sale {
      lane: "1",
      id: "a",
      started: second(1),
      offset: 660,
      scans: [Scan { at: second(1), sku: "milk" }],
      readings: [Reading { at: second(2), grams: 40 }, Reading { at: second(3), grams: -7 }],
      alerts: [Alert { at: second(4), overrides_before: 0, code: "UNEXPECTED" }],
      overrides: [second(9)],
    },
    Sale {
      lane: "2",
      id: "a",
      started: second(5),
      scans: [Scan { at: second(5), sku: "figs", weighed: 250 }],
      voids: [Void { at: second(6), sku: "figs", weighed: 250 }],
    },
  ]
}

test "a receipt number that comes back after more than an hour is a new sale" {
  sales = sales_in([
    "2027-01-08T09:00:00Z,1,a,scan,milk,,",
    "2027-01-08T10:00:00Z,1,a,scan,milk,,",
    "2027-01-08T11:00:01Z,1,a,scan,milk,,",
  ])

  expect sales.map(sale => sale.scans.size) == [2, 1]
}

// Each word is a row's minute, with "!" after it for a named alert. Returns each sale's minutes.
fn split_up(script: Str) -> List<List<Int>> {
  lines = script.words().map(word => {
    minute = word.trim_suffix("!").to_int() else panic("a word is a number")
    "{second(minute * 60)},1,a,alert,,,{if word.ends_with("!") { "AGE" } else { "" }}"
  })

  sales_in(lines.map(line => line[..]), ["AGE"])
    .map(sale => sale.alerts.map(alert => alert.at.seconds() / 60))
}

test "named alerts don't join two sales, and go with the later one" {
  expect split_up("0 40! 60") == [[0, 40, 60]]
  expect split_up("0 40! 61") == [[0], [40, 61]]
  expect split_up("0 50! 100! 150 151!") == [[0], [50, 100, 150, 151]]
}

test "named alerts that bridge no long silence are part of their sale, as any row is" {
  expect split_up("0 1! 62") == [[0, 1], [62]]
  expect split_up("0 50! 100! 200! 201") == [[0, 50, 100], [200, 201]]
  expect split_up("0 61! 122") == [[0], [61], [122]]
}

table Damage | line: Str                             | problem: Str {
  no_offset  | "2027-01-08T09:00:00,1,a,alert,,,"    | "time isn't like 2027-01-08T09:30:00.250+11:00"
  no_lane    | "2027-01-08T09:00:00Z,,a,alert,,,"    | "lane is blank"
  no_sale    | "2027-01-08T09:00:00Z,1,,alert,,,"    | "sale is blank"
  no_sku     | "2027-01-08T09:00:00Z,1,a,scan,,,"    | "sku is blank"
  no_grams   | "2027-01-08T09:00:00Z,1,a,reading,,," | "grams is blank"
  odd_event  | "2027-01-08T09:00:00Z,1,a,pay,,,"     | "event isn't scan, void, reading, alert or override"
  weightless | "2027-01-08T09:00:00Z,1,a,scan,x,0,"  | "grams isn't a whole number from 1 to 1,000,000"
  bare_void  | "2027-01-08T09:00:00Z,1,a,void,,,"    | "sku is blank"
  zero_void  | "2027-01-08T09:00:00Z,1,a,void,x,0,"  | "grams isn't a whole number from 1 to 1,000,000"
}

test "a damaged row is refused" {
  damage = each(Damage.all)
  expect sales_in([damage.line]) fails BadRow { line: 2, problem: damage.problem }
}

test "two stray quotes don't hide the rows between them" {
  expect sales_in([
    `2027-01-08T09:00:00Z,1,a,alert,,,"UNEXPECTED`,
    `2027-01-08T09:00:01Z,1,a,reading,,900,`,
    `2027-01-08T09:00:02Z,1,a,alert,,,UNEXPECTED"`,
  ]) fails BadRow { line: 2, problem: "a quote isn't closed until a later row" }
}
