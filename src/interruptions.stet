// Rebuilds each interruption: what set the alert off, and how long the shopper waited.

import ./bagging { Step }
import ./causes { Context, Reason }
import ./sales { Alert, Sale }
import ./scale { Change }
import ./searches { reach }
import ./unaccounted { Unaccounted }
import ./waits { Wait, are_waits_of, waits }

// A lane raises an alert within this long of what it objects to.
const reaction_time = 5s

// A lane gives a shopper at least this long to bag an item.
const bagging_time = 3s

// A lane can't know that its scale has settled until it has been steady for this long.
const settling_lag = 500ms

pub data Interruption { alert: Alert, reason: Reason, wait: Wait? }

table Strength | rank: Int {
  possible     | 0
  likely       | 1
}

// Something that happened at `at`, and that could have set an alert off.
type Lead { at: Moment, strength: Strength, reason: Reason }

// Goes through the steps backward, since a lift's reason depends on what is put back later.
fn step_reasons(context: Context) -> List<Reason?> {
  var returns_later = Set<Int>(), found = List<Reason?>()
  for step in reverse context.rebuilt.books.steps {
    found.push(context.step_reason(step, step.move.lifted.any(thing => returns_later.has(thing))))
    for thing in step.move.returned { returns_later.add(thing) }
  }

  found.reversed()
}

// An alert, and what had happened by then.
type Stop { at: Moment, steps: Int, scans: Int, last_override: Moment?, last_activity: Moment? }

fn Stop.new(context: Context, alert: Alert) -> Stop {
  at = alert.at
  sale = context.rebuilt.sale
  all_steps = context.rebuilt.books.steps[..]
  steps = all_steps.partition_point(step => step.change.began <= at)
  scans = sale.scans.partition_point(scan => scan.at <= at)
  latest = [all_steps.get(steps - 1)?.change.began, sale.scans.get(scans - 1)?.at]
  Stop {
    at,
    steps,
    scans,
    last_override: sale.overrides.get(alert.overrides_before - 1),
    last_activity: latest.filter_map(each => each).max(),
  }
}

// An override accepts everything that came before it.
fn Stop.is_accepted(self, at: Moment) -> Bool {
  @last_override is some(override) and at <= override
}

fn Stop.is_recent(self, at: Moment) -> Bool { @at - at <= reaction_time and not @is_accepted(at) }

fn Stop.is_unsettled(self, change: Change) -> Bool {
  if change.grams == 0 { @is_recent(change.settled) } else { @at < change.settled + settling_lag }
}

fn Stop.step_lead(self, context: Context, step: Step, own_reason: Reason?) -> Lead? {
  at = step.change.began
  reason = own_reason else {
    if not @is_unsettled(step.change) { return none }
    return Lead { at, strength: :possible, reason: context.unsettled_reason(step) }
  }

  if at != @last_activity and not @is_recent(step.change.settled) { return none }
  Lead { at, strength: :likely, reason }
}

fn Stop.scan_lead(self, context: Context, scan: Size) -> Lead? {
  at = context.rebuilt.sale.scans[scan].at
  if context.rebuilt.books.step_of_scan.get(scan) is some(step) and step < @steps { return none }
  if context.rebuilt.books.receipt.takeovers.has(scan) { return none }
  if at != @last_activity and not @is_recent(at) { return none }

  strength: Strength = if @at - at >= bagging_time { :likely } else { :possible }
  Lead { at, strength, reason: context.unbagged_reason(scan) }
}

pub spec fn blames_only_scale(reason: Reason, sale: Sale) -> Bool {
  reason.sku is none
    and if sale.readings.is_empty() {
      reason.cause == :no_readings
    } else {
      reason.cause == :not_responding and reason.cause.is_false_alarm
    }
}

pub spec fn is_set_apart(reason: Reason) -> Bool {
  reason.cause == :not_weight and not reason.cause.is_false_alarm and reason.sku is none
}

// The alerts have to come in order, since `unaccounted` only moves forward.
fn reason_for(
  context: Context,
  reasons: [Reason?],
  edit unaccounted: Unaccounted,
  alert: Alert,
) -> Reason {
  claim if not alert.is_about_weight { is_set_apart(result) }
  claim if alert.is_about_weight and context.is_in_blank_run {
    blames_only_scale(result, context.rebuilt.sale)
  }

  if not alert.is_about_weight {
    return Reason { cause: :not_weight, story: "the lane stopped for another reason" }
  }

  if context.rebuilt.sale.readings.is_empty() {
    return Reason { cause: :no_readings, story: "the log has no scale readings for this sale" }
  }

  if context.is_in_blank_run {
    return Reason { cause: :not_responding, story: "the scale showed no weight in this sale" }
  }

  // Goods that are in doubt outrank an innocent reason, so that they are never passed off as a
  // false alarm.
  stop = Stop.new(context, alert)
  unaccounted.advance_to(alert)
  if unaccounted.latest(context) is some(reason) { return reason }

  var leads = List<Lead>()
  for index in reverse max(stop.steps - reach, 0)..stop.steps {
    step = context.rebuilt.books.steps[index]
    if stop.step_lead(context, step, reasons[index]) is some(lead) { leads.push(lead) }
  }

  for scan in reverse max(stop.scans - reach, 0)..stop.scans {
    if stop.scan_lead(context, scan) is some(lead) { leads.push(lead) }
  }

  leads.max_by(lead => (lead.strength.rank, lead.at))?.reason
    else Reason { cause: :nothing_wrong, story: "nothing on the scale was out of order just then" }
}

pub fn interruptions(context: Context) -> List<Interruption> {
  proved require context.rebuilt.sale.is_in_order()

  // Every alert gets one explanation, and its own wait.
  claim result.map(each => each.alert) == context.rebuilt.sale.alerts
  claim are_waits_of(context.rebuilt.sale, result.map(each => each.wait))
  claim every each in result { each.alert.is_about_weight or is_set_apart(each.reason) }
  claim if context.is_in_blank_run {
    every each in result {
      if each.alert.is_about_weight { blames_only_scale(each.reason, context.rebuilt.sale) }
    }
  }

  sale = context.rebuilt.sale
  if sale.alerts.is_empty() { return [] }

  reasons = step_reasons(context)
  var found = List<Interruption>(), unaccounted = Unaccounted.new(context.rebuilt, reasons)
  all_waits = waits(sale)
  for index, wait in all_waits {
    invariant found.map(each => each.wait) == all_waits[..index]

    alert = sale.alerts[index]
    reason = reason_for(context, reasons, edit unaccounted, alert)
    found.push(Interruption { alert, reason, wait })
  }

  found
}
