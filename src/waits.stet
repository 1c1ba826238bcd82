// How long each alert held its shopper up.

import ./sales { Alert, Sale }

// A lane takes no scan while it's stopped, so a scan shows that the shopper cleared the alert
// alone.
pub type Ending = override | next_scan

// If a lane raises a second alert while it is stopped, `length` is all of that alert's wait, but
// `counted` is zero, since the first alert's wait covers it.
pub data Wait { length: Duration, counted: Duration, ended_by: Ending }
  where 0s <= counted <= length

// The log shows the lane carrying on at `at`, after the alert.
spec fn carries_on(sale: Sale, alert: Alert, at: Moment, ending: Ending) -> Bool {
  match ending {
    :override => at >= alert.at and any index, override in sale.overrides {
      index >= alert.overrides_before and override == at
    }
    :next_scan => at > alert.at and any scan in sale.scans { scan.at == at }
  }
}

// It shows no such thing before `until`, or at all if that's none.
spec fn stays_stopped(sale: Sale, alert: Alert, until: Moment?) -> Bool {
  (every index, at in sale.overrides {
    index < alert.overrides_before or (until is some(end) and at >= end)
  })
    and every scan in sale.scans {
      scan.at <= alert.at or (until is some(end) and scan.at >= end)
    }
}

// Each wait lasts from its alert to the first override or scan, and is none only if there's
// neither.
spec fn have_true_lengths(sale: Sale, waits: [Wait?]) -> Bool {
  every index, found in waits {
    sale.alerts.get(index) is some(alert)
      and if found is some(wait) {
        ended = alert.at + wait.length
        ended - alert.at == wait.length
          and carries_on(sale, alert, ended, wait.ended_by)
          and stays_stopped(sale, alert, ended)
      } else {
        stays_stopped(sale, alert, none)
      }
  }
}

// What's counted of each wait is over before any later alert's is counted.
spec fn count_nothing_twice(alerts: [Alert], waits: [Wait?]) -> Bool {
  waits.size <= alerts.size and every later, found in waits {
    if found is some(wait) and wait.counted != 0s {
      wait.counted == wait.length and every earlier in 0..later {
        alerts[earlier].at + (waits[earlier]?.counted else 0s) <= alerts[later].at
      }
    }
  }
}

// All of each wait is counted, for its own alert or for an earlier one.
spec fn leave_nothing_out(alerts: [Alert], waits: [Wait?]) -> Bool {
  waits.size <= alerts.size and every index, found in waits {
    if found is some(wait) {
      any first in 0..=index {
        waits[first] is some(covering)
          and alerts[first].at <= alerts[index].at
          and alerts[first].at + covering.counted == alerts[index].at + wait.length
      }
    }
  }
}

pub spec fn are_waits_of(sale: Sale, waits: [Wait?]) -> Bool {
  waits.size == sale.alerts.size
    and have_true_lengths(sale, waits)
    and count_nothing_twice(sale.alerts, waits)
    and leave_nothing_out(sale.alerts, waits)
}

// Returns the first override or scan after the alert.
fn resumption(sale: Sale, alert: Alert) -> (Moment, Ending)? {
  proved require sale.is_in_order() and alert.is_placed_among(sale.overrides)
  claim if result is some((at, ending)) {
    carries_on(sale, alert, at, ending) and stays_stopped(sale, alert, at)
  } else {
    stays_stopped(sale, alert, none)
  }

  override = sale.overrides.get(alert.overrides_before)
  scan = sale.scans.get(sale.scans.partition_point(each => each.at <= alert.at))?.at
  if override is some(at) and at <= (scan else at) { return (at, :override) }
  (try scan, :next_scan)
}

// Returns a wait for each alert, which is none if the log doesn't show the lane carrying on.
pub fn waits(sale: Sale) -> List<Wait?> {
  proved require sale.is_in_order()
  claim result.size == sale.alerts.size
  claim are_waits_of(sale, result)

  var found = List<Wait?>(), stopped_until: Moment? = none
  for index, alert in sale.alerts {
    invariant found.size == index and have_true_lengths(sale, found)
    invariant every earlier, entry in found {
      if entry is some(wait) {
        stopped_until is some(end) and sale.alerts[earlier].at + wait.length <= end
      }
    }

    invariant if stopped_until is some(end) {
      any first, entry in found {
        entry is some(wait)
          and wait.counted == wait.length
          and sale.alerts[first].at + wait.length == end
      }
    }

    invariant count_nothing_twice(sale.alerts, found)

    (ended, ended_by) = resumption(sale, alert) else {
      found.push(none)
      continue
    }

    length = ended - alert.at
    found.push(Wait { length, counted: if stopped_until == ended { 0s } else { length }, ended_by })
    stopped_until = ended
  }

  found
}
