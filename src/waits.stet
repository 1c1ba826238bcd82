// How long each alert held its shopper up.

import ./sales { Alert, Sale }

// A lane takes no scan while it's stopped, so a scan shows that the shopper cleared the alert
// alone.
pub type Ending = override | next_scan

// `length` is all of an alert's wait, and `counted` is as much of its start as goes into the
// totals. A stop's first alert about weight counts in full, and so covers all later ones. A named
// alert before it counts only until the next alert, so that it takes no time from one about weight.
pub data Wait { length: Duration, counted: Duration, ended_by: Ending }
  where 0s <= counted <= length

// The log shows the lane carrying on at `at`, after the alert.
spec fn carries_on(sale: Sale, alert: Alert, at: Moment, ending: Ending) -> Bool {
  match ending {
    :override => at >= alert.at and any index, override in sale.overrides {
      index >= alert.overrides_before and override == at
    }
    :next_scan => at > alert.at and any scan in sale.scans { scan.at == at }
  }
}

// It shows no such thing before `until`, or at all if that's none.
spec fn stays_stopped(sale: Sale, alert: Alert, until: Moment?) -> Bool {
  (every index, at in sale.overrides {
    index < alert.overrides_before or (until is some(end) and at >= end)
  })
    and every scan in sale.scans {
      scan.at <= alert.at or (until is some(end) and scan.at >= end)
    }
}

// Each wait lasts from its alert to the first override or scan, and is none only if there's
// neither.
spec fn have_true_lengths(sale: Sale, waits: [Wait?]) -> Bool {
  every index, found in waits {
    sale.alerts.get(index) is some(alert)
      and if found is some(wait) {
        ended = alert.at + wait.length
        ended - alert.at == wait.length
          and carries_on(sale, alert, ended, wait.ended_by)
          and stays_stopped(sale, alert, ended)
      } else {
        stays_stopped(sale, alert, none)
      }
  }
}

// What's counted of each wait is over before any later alert's is counted.
spec fn count_nothing_twice(alerts: [Alert], waits: [Wait?]) -> Bool {
  waits.size <= alerts.size and every later, found in waits {
    if found is some(wait) and wait.counted != 0s {
      every earlier in 0..later {
        alerts[earlier].at + (waits[earlier]?.counted else 0s) <= alerts[later].at
      }
    }
  }
}

spec fn is_during(at: Moment, alert: Alert, length: Duration) -> Bool {
  alert.at <= at < alert.at + length
}

spec fn is_counted(at: Moment, alerts: [Alert], waits: [Wait?]) -> Bool {
  waits.size <= alerts.size and any index, found in waits {
    found is some(wait) and is_during(at, alerts[index], wait.counted)
  }
}

// Each moment of each wait is counted, for its own alert or for another.
spec fn leave_nothing_out(alerts: [Alert], waits: [Wait?]) -> Bool {
  waits.size <= alerts.size and every index, found in waits {
    every at: Moment {
      if found is some(wait) and is_during(at, alerts[index], wait.length) {
        is_counted(at, alerts, waits)
      }
    }
  }
}

// An alert about weight counts in full, or not at all if an earlier one about weight waits for the
// same end. So a named alert has no say in it.
spec fn ignore_named_alerts(alerts: [Alert], waits: [Wait?]) -> Bool {
  waits.size <= alerts.size and every index, found in waits {
    if alerts[index].is_about_weight and found is some(wait) {
      is_covered = any first in 0..index {
        alerts[first].is_about_weight
          and waits[first] is some(covering)
          and alerts[first].at + covering.length == alerts[index].at + wait.length
      }

      wait.counted == if is_covered { 0s } else { wait.length }
    }
  }
}

pub spec fn are_waits_of(sale: Sale, waits: [Wait?]) -> Bool {
  waits.size == sale.alerts.size
    and have_true_lengths(sale, waits)
    and count_nothing_twice(sale.alerts, waits)
    and leave_nothing_out(sale.alerts, waits)
    and ignore_named_alerts(sale.alerts, waits)
}

// Returns the first override or scan after the alert.
fn resumption(sale: Sale, alert: Alert) -> (Moment, Ending)? {
  proved require sale.is_in_order() and alert.is_placed_among(sale.overrides)
  claim if result is some((at, ending)) {
    carries_on(sale, alert, at, ending) and stays_stopped(sale, alert, at)
  } else {
    stays_stopped(sale, alert, none)
  }

  override = sale.overrides.get(alert.overrides_before)
  scan = sale.scans.get(sale.scans.partition_point(each => each.at <= alert.at))?.at
  if override is some(at) and at <= (scan else at) { return (at, :override) }
  (try scan, :next_scan)
}

// Returns a wait for each alert, which is none if the log doesn't show the lane carrying on.
pub fn waits(sale: Sale) -> List<Wait?> {
  proved require sale.is_in_order()
  claim result.size == sale.alerts.size
  claim are_waits_of(sale, result)

  // The alerts about weight so far have been counted up to `stopped_until`.
  var found = List<Wait?>(), stopped_until: Moment? = none
  for index, alert in sale.alerts {
    invariant found.size == index and have_true_lengths(sale, found)
    invariant every earlier, entry in found {
      if entry is some(wait) and sale.alerts[earlier].is_about_weight {
        stopped_until is some(end) and sale.alerts[earlier].at + wait.length <= end
      }
    }

    invariant if stopped_until is some(end) {
      any first, entry in found {
        entry is some(wait)
          and sale.alerts[first].is_about_weight
          and wait.counted == wait.length
          and sale.alerts[first].at + wait.length == end
      }
    }

    invariant count_nothing_twice(sale.alerts, found)
    invariant ignore_named_alerts(sale.alerts, found)
    invariant every earlier, entry in found {
      if entry is some(wait)
          and not sale.alerts[earlier].is_about_weight
          and index < sale.alerts.size {
        sale.alerts[earlier].at + wait.counted <= sale.alerts[index].at
      }
    }

    // All the waiting before this alert has been counted.
    invariant every earlier, entry in found {
      every at: Moment {
        if entry is some(wait) and is_during(at, sale.alerts[earlier], wait.length) {
          is_counted(at, sale.alerts, found)
            or (index < sale.alerts.size and at >= sale.alerts[index].at)
        }
      }
    }

    (ended, ended_by) = resumption(sale, alert) else {
      found.push(none)
      continue
    }

    length = ended - alert.at
    counted = if stopped_until == ended {
      0s
    } else if not alert.is_about_weight and sale.alerts.get(index + 1) is some(next) {
      min(length, next.at - alert.at)
    } else {
      length
    }

    found.push(Wait { length, counted, ended_by })
    if alert.is_about_weight { stopped_until = ended }
  }

  found
}
