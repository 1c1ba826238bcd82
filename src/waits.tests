import ./helpers { sale_of, sales_in }
import ./sales { Alert, Scan }

test "a wait ends at the override, or at the next scan if that's sooner" {
  expect waits(sale_of("ok ! . . ok milk"))
    == [Wait { length: 6s, counted: 6s, ended_by: :override }]
  expect waits(sale_of("milk ! . milk ok"))
    == [Wait { length: 4s, counted: 4s, ended_by: :next_scan }]
}

test "a wait that the log never ends isn't guessed" {
  expect waits(sale_of("milk ok ! +500")) == [none]
}

test "a second alert in one stop has a wait, which isn't counted again" {
  expect waits(sale_of("! ! ok ! ok")).map(wait => (wait?.length, wait?.counted))
    == [(4s, 4s), (2s, 0s), (2s, 2s)]
}

fn seconds_in(script: Str) -> List<(Int?, Int?)> {
  waits(sale_of(script)).map(wait => (wait?.length.seconds(), wait?.counted.seconds()))
}

test "a named alert shows its whole wait, and counts what no alert about weight does" {
  expect seconds_in("!AGE . ! . . ok") == [(10, 4), (6, 6)]
  expect seconds_in("! . !AGE . . ok") == [(10, 10), (6, 0)]
  expect seconds_in("!AGE !AGE ! !AGE ! milk") == [(10, 2), (8, 2), (6, 6), (4, 0), (2, 0)]
  expect seconds_in("!AGE ok . ! ok !AGE") == [(2, 2), (2, 2), (none, none)]
}

type Second = Int where 0 <= it <= 12

test "the counted waits add up to the seconds in which the lane was stopped" (
  raised: List<(Second, Bool)>,
  overrides: List<Second>,
  scans: List<Second>,
) {
  alerts = raised.map(alert => alert.0)
  sale = Sale {
    ..sale_of(""),
    alerts: raised.sorted_by(alert => alert.0).map(((second, is_about_weight)) => Alert {
      at: Moment.from_seconds(second),
      overrides_before: overrides.count(each => each < second),
      is_about_weight,
    }),
    overrides: overrides.sorted().map(second => Moment.from_seconds(second)),
    scans: scans.sorted().map(second => Scan { at: Moment.from_seconds(second), sku: "milk" }),
  }

  // Within one second, a scan comes first, then an alert, and then an override.
  var stopped = 0, open: Int? = none
  for second in 0..=12 {
    if scans.has(second) and open.take() is some(since) { stopped += second - since }
    if alerts.has(second) and open is none { open = second }
    if overrides.has(second) and open.take() is some(since) { stopped += second - since }
  }

  expect waits(sale).sum(wait => (wait?.counted else 0s).seconds()) == stopped
}

type Event = alert | override | scan
type Rows = List<(Bool, Event)> where 1 <= it.size < 60

test "each wait runs to the next row that ends it, however many rows share a second" (rows: Rows) {
  var lines = List<Text>(), second = 0, lengths = List<Int?>(), open = List<(Size, Int)>()
  for (is_later, event) in rows {
    if is_later { second += 1 }
    lines.push("2027-01-08T09:00:{second.zero_pad(2)}Z,1,a,{event.name},milk,,")
    if event is :alert {
      open.push((lengths.size, second))
      lengths.push(none)
      continue
    }

    // A stopped lane takes no scan, so one in the alert's own second came before it.
    for (alert, since) in open {
      if lengths[alert] is none and (event is :override or since < second) {
        lengths[alert] = second - since
      }
    }
  }

  sale = sales_in(lines.map(line => line[..]))[0]
  expect waits(sale).map(wait => wait?.length.seconds()) == lengths
}
