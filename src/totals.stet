// Adds the alerts up by cause, by product and by lane.

import ./causes { Cause }
import ./interruptions { Interruption }
import ./review { Explained, Review }

pub type Waited = Duration where it >= 0s

// `unended` counts the alerts whose wait the log doesn't show, and which so add nothing to
// `waited`.
pub data Count {
  alerts: Int = 0,
  false_alarms: Int = 0,
  unended: Int = 0,
  waited: Waited = 0s,
  waited_on_false: Waited = 0s,
  by_cause: Map<Cause, Int> = Map(),
}

// A Duration stops growing at this many microseconds, which is 36,000 years.
const longest_total = 1 << 60

// These are in microseconds.
spec fn counted(interruption: Interruption) -> Int {
  claim result >= 0

  if interruption.wait is some(wait) { wait.counted.micros() } else { 0 }
}

spec fn counted_if_false(interruption: Interruption) -> Int {
  claim result >= 0

  if interruption.reason.cause.is_false_alarm { counted(interruption) } else { 0 }
}

spec fn time_waited(sales: [Explained]) -> Int {
  claim result >= 0

  sales.sum(sale => sale.interruptions.sum(each => counted(each)))
}

spec fn time_on_false(sales: [Explained]) -> Int {
  sales.sum(sale => sale.interruptions.sum(each => counted_if_false(each)))
}

fn Count.add(edit self, interruption: Interruption) {
  claim @alerts == old @alerts + 1
  claim @waited.micros() == min((old @waited).micros() + counted(interruption), longest_total)
  claim @waited_on_false.micros()
    == min((old @waited_on_false).micros() + counted_if_false(interruption), longest_total)

  cause = interruption.reason.cause
  @alerts += 1
  @by_cause.increment(cause)
  if cause.is_false_alarm { @false_alarms += 1 }
  if interruption.wait is some(wait) {
    @waited += wait.counted
    if cause.is_false_alarm { @waited_on_false += wait.counted }
  } else {
    @unended += 1
  }
}

pub fn Count.main_cause(self) -> Cause? {
  claim result != Cause.not_weight

  @by_cause.entry_list().filter(entry => entry.key != :not_weight).max_by(entry => entry.value)?.key
}

// `uses` is a product's scans, or a lane's sales.
pub data Source { id: Text, uses: Int = 0, count: Count = Count {} }

pub fn Source.false_per_hundred(self) -> F64 { F64(@count.false_alarms) * 100.0 / F64(@uses) }

// Each list has the worst first, which for lanes goes by rate, so that being busy isn't a fault. A
// product is listed only if an alert was put down to it.
pub data Totals {
  all: Count,
  causes: List<(Cause, Count)>,
  products: List<Source>,
  lanes: List<Source>,
}

spec fn time_of(sources: [Source]) -> Int { sources.sum(source => source.count.waited.micros()) }

fn worst_first(sources: [Source]) -> List<Source> {
  claim time_of(result) == time_of(sources)

  sources.sorted_by(
    each => (-each.count.false_alarms, -each.count.alerts, each.id.size, each.id[..])
  )
}

// The sales so far, before they are ranked.
type Counts {
  all: Count = Count {},
  causes: Map<Cause, Count> = Map(),
  products: Map<Text, Source> = Map(),
  lanes: Map<Text, Source> = Map(),
}
  // Each wait is under one cause, one lane and at most one product.
  claim if @all.waited.micros() < longest_total {
    @causes.values().sum(count => count.waited.micros()) == @all.waited.micros()
      and time_of(@lanes.values()) == @all.waited.micros()
      and time_of(@products.values()) <= @all.waited.micros()
  }

fn Counts.add_alert(edit self, lane_id: Str, interruption: Interruption) {
  @all.add(interruption)
  @causes.get_or_insert(interruption.reason.cause, Count {}).add(interruption)
  edit lane = @lanes.get(lane_id) else panic("a sale is counted before its alerts")
  lane.count.add(interruption)
  sku = interruption.reason.sku else return
  edit product = @products.get(sku) else panic("a product is blamed only where it was scanned")
  product.count.add(interruption)
}

fn Counts.add_sale(edit self, explained: Explained) {
  claim @all.alerts == old @all.alerts + explained.rebuilt.sale.alerts.size
  claim @all.waited.micros() == min(
    (old @all.waited).micros() + explained.interruptions.sum(each => counted(each)),
    longest_total,
  )
  claim @all.waited_on_false.micros() == min(
    (old @all.waited_on_false).micros()
      + explained.interruptions.sum(each => counted_if_false(each)),
    longest_total,
  )

  sale = explained.rebuilt.sale
  for scan in sale.scans {
    @products.get_or_insert(scan.sku, Source { id: scan.sku }).uses += 1
  }

  @lanes.get_or_insert(sale.lane, Source { id: sale.lane }).uses += 1
  for interruption in explained.interruptions { @add_alert(sale.lane, interruption) }
}

pub fn Totals.new(review: Review) -> Totals {
  // The whole has each alert and each counted wait once.
  claim result.all.alerts == review.sales.sum(each => each.rebuilt.sale.alerts.size)
  claim result.all.waited.micros() == min(time_waited(review.sales), longest_total)
  claim result.all.waited_on_false.micros() == min(time_on_false(review.sales), longest_total)

  // The causes share that time out, and so do the lanes. Some of it has no product to blame.
  claim if time_waited(review.sales) < longest_total {
    result.causes.sum(((_, count)) => count.waited.micros()) == time_waited(review.sales)
      and time_of(result.lanes) == time_waited(review.sales)
      and time_of(result.products) <= time_waited(review.sales)
  }

  var counts = Counts {}
  for explained in review.sales { counts.add_sale(explained) }

  Totals {
    all: counts.all,
    causes: counts.causes
      .map((cause, count) => (cause, count))
      .sorted_by(((cause, count)) => (-count.alerts, Int(cause))),
    products: worst_first(counts.products.values().filter(product => product.count.alerts > 0)),
    lanes: worst_first(counts.lanes.values()).sorted_by(lane => -lane.false_per_hundred()),
  }
}
