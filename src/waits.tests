import ./helpers { sale_of }
import ./sales { Alert, Scan }

test "a wait ends at the override, or at the next scan if that's sooner" {
  expect waits(sale_of("ok ! . . ok milk"))
    == [Wait { length: 6s, counted: 6s, ended_by: :override }]
  expect waits(sale_of("milk ! . milk ok"))
    == [Wait { length: 4s, counted: 4s, ended_by: :next_scan }]
}

test "a wait that the log never ends isn't guessed" {
  expect waits(sale_of("milk ok ! +500")) == [none]
}

test "a second alert in one stop has a wait, which isn't counted again" {
  expect waits(sale_of("! ! ok ! ok")).map(wait => (wait?.length, wait?.counted))
    == [(4s, 4s), (2s, 0s), (2s, 2s)]
}

type Second = Int where 0 <= it <= 12

test "the counted waits add up to the seconds in which the lane was stopped" (
  alerts: List<Second>,
  overrides: List<Second>,
  scans: List<Second>,
) {
  sale = Sale {
    ..sale_of(""),
    alerts: alerts.sorted().map(second => Alert { at: Moment.from_seconds(second) }),
    overrides: overrides.sorted().map(second => Moment.from_seconds(second)),
    scans: scans.sorted().map(second => Scan { at: Moment.from_seconds(second), sku: "milk" }),
  }

  // Within one second, a scan comes first, then an alert, and then an override.
  var stopped = 0, open: Int? = none
  for second in 0..=12 {
    if scans.has(second) and open.take() is some(since) { stopped += second - since }
    if alerts.has(second) and open is none { open = second }
    if overrides.has(second) and open.take() is some(since) { stopped += second - since }
  }

  expect waits(sale).sum(wait => (wait?.counted else 0s).seconds()) == stopped
}
