// How long each alert held its shopper up.

import ./sales { Sale }

// A lane takes no scan while it's stopped, so a scan shows that the shopper cleared the alert
// alone.
pub type Ending = override | next_scan

// If a lane raises a second alert while it is stopped, `length` is all of that alert's wait, but
// `counted` is zero, since the first alert's wait covers it.
pub data Wait { length: Duration, counted: Duration, ended_by: Ending }

// Returns the first override or scan after the alert.
fn resumption(sale: Sale, alert: Moment) -> (Moment, Ending)? {
  override = sale.overrides.get(sale.overrides.partition_point(at => at < alert))
  scan = sale.scans.get(sale.scans.partition_point(each => each.at <= alert))?.at
  if override is some(at) and at <= (scan else at) { return (at, :override) }
  (try scan, :next_scan)
}

// Returns a wait for each alert, which is none if the log doesn't show the lane carrying on.
pub fn waits(sale: Sale) -> List<Wait?> {
  claim result.size == sale.alerts.size

  var found = List<Wait?>(), stopped_until: Moment? = none
  for alert in sale.alerts {
    (ended, ended_by) = resumption(sale, alert.at) else {
      found.push(none)
      continue
    }

    length = ended - alert.at
    found.push(Wait { length, counted: if stopped_until == ended { 0s } else { length }, ended_by })
    stopped_until = ended
  }

  found
}
