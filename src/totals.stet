// Adds the alerts up by cause, by product and by lane.

import ./causes { Cause }
import ./interruptions { Interruption }
import ./review { Review }

// `unended` counts the alerts whose wait the log doesn't show, and which so add nothing to
// `waited`.
pub data Count {
  alerts: Int = 0,
  false_alarms: Int = 0,
  unended: Int = 0,
  waited: Duration = 0s,
  waited_on_false: Duration = 0s,
  by_cause: Map<Cause, Int> = Map(),
}

fn Count.add(edit self, interruption: Interruption) {
  cause = interruption.reason.cause
  @alerts += 1
  @by_cause.increment(cause)
  if cause.is_false_alarm { @false_alarms += 1 }
  if interruption.wait is some(wait) {
    @waited += wait.counted
    if cause.is_false_alarm { @waited_on_false += wait.counted }
  } else {
    @unended += 1
  }
}

pub fn Count.main_cause(self) -> Cause? { @by_cause.entry_list().max_by(entry => entry.value)?.key }

// `uses` is a product's scans, or a lane's sales.
pub data Source { id: Text, uses: Int = 0, count: Count = Count {} }

pub fn Source.false_per_hundred(self) -> F64 { F64(@count.false_alarms) * 100.0 / F64(@uses) }

// Each list has the worst first, which for lanes goes by rate, so that being busy isn't a fault. A
// product is listed only if an alert was put down to it.
pub data Totals {
  all: Count,
  causes: List<(Cause, Count)>,
  products: List<Source>,
  lanes: List<Source>,
}

fn worst_first(sources: [Source]) -> List<Source> {
  sources.sorted_by(
    each => (-each.count.false_alarms, -each.count.alerts, each.id.size, each.id[..])
  )
}

pub fn Totals.new(review: Review) -> Totals {
  var all = Count {}, causes = Map<Cause, Count>()
  var products = Map<Text, Source>(), lanes = Map<Text, Source>()
  for explained in review.sales {
    sale = explained.rebuilt.sale
    for scan in sale.scans {
      products.get_or_insert(scan.sku, Source { id: scan.sku }).uses += 1
    }

    edit lane = lanes.get_or_insert(sale.lane, Source { id: sale.lane })
    lane.uses += 1
    for interruption in explained.interruptions {
      all.add(interruption)
      lane.count.add(interruption)
      causes.get_or_insert(interruption.reason.cause, Count {}).add(interruption)
      sku = interruption.reason.sku else continue
      edit product = products.get(sku) else panic("a product is blamed only where it was scanned")
      product.count.add(interruption)
    }
  }

  Totals {
    all,
    causes: causes
      .map((cause, count) => (cause, count))
      .sorted_by(((cause, count)) => (-count.alerts, Int(cause))),
    products: worst_first(products.values().filter(product => product.count.alerts > 0)),
    lanes: worst_first(lanes.values()).sorted_by(lane => -lane.false_per_hundred()),
  }
}
