// Finds the scales that look wrong.

import ./bagging { Move }
import ./rebuilt { Rebuilt }
import ./weighings { Weighing, median_by }

// A lane needs this many products, or this many sales, before its scale is blamed.
const least_products = 5
const least_sales = 5

// Jitter is too large a part of a lighter item's weight to judge a scale by.
const lightest_test_weight = 100

// This is in thousandths of the true weight, as every `error` is.
const least_error = 30

const slow_settling = 10s

pub type Fault =
  | misreads(error: Int, products_off: Int, products: Int)
  | drifts(sales_affected: Int, sales: Int)
  | slow_to_settle(sales_affected: Int, sales: Int)
  | not_responding(sales_affected: Int, sales: Int)

pub data ScaleDoubt { lane: Text, fault: Fault }

fn error_of(weighing: Weighing) -> Int {
  (weighing.grams - weighing.listed).mul_div(1000, weighing.listed, :half_even)
    else panic("a listed weight is at least a gram")
}

// Each product has one vote, so that a best seller with a wrong catalog weight can't sway it.
fn misreading(lane: [Weighing]) -> Fault? {
  errors = lane
    .filter(each => each.listed >= lightest_test_weight)
    .group_by(each => each.sku)
    .map((_, product) => error_of(median_by(product, each => error_of(each))))
  if errors.is_empty() { return none }

  error = median_by(errors, each => each)
  products_off = errors.count(each => each * error.sign() >= least_error)
  if products_off < least_products or products_off * 2 <= errors.size { return none }
  :misreads(error, products_off, errors.size)
}

// `judged` leaves out the sales that have nothing but named alerts.
type Behavior {
  sales: Int = 0,
  judged: Int = 0,
  drifting: Int = 0,
  slow: Int = 0,
  in_blank_runs: Size = 0,
}

fn Behavior.is_habit(self, sales_affected: Int) -> Bool {
  sales_affected >= least_sales and sales_affected * 4 >= @judged
}

// How each lane's scale has behaved in the sales so far.
pub type ScaleWatch { by_lane: Map<Text, Behavior> = Map() }

pub fn ScaleWatch.new() -> ScaleWatch { ScaleWatch {} }

pub spec fn ScaleWatch.has_run(self, lane: Str) -> Bool {
  @by_lane.get(lane) is some(seen) and seen.in_blank_runs > 0
}

pub spec fn is_called_unresponsive(lane: Str, doubts: [ScaleDoubt]) -> Bool {
  any doubt in doubts { doubt.lane == lane and doubt.fault is :not_responding(_, _) }
}

pub fn ScaleWatch.add(edit self, rebuilt: Rebuilt, is_in_blank_run: Bool) {
  claim every id: Text {
    @has_run(id) == ((old self).has_run(id) or (is_in_blank_run and id == rebuilt.sale.lane))
  }

  steps = rebuilt.books.steps[..]
  edit lane = @by_lane.get_or_insert(rebuilt.sale.lane, Behavior {})
  lane.sales += 1
  if not rebuilt.sale.has_only_named_alerts() { lane.judged += 1 }
  if steps.any(step => step.change.grams != 0 and step.move == Move {}) { lane.drifting += 1 }
  if steps.any(step => step.change.settled - step.change.began >= slow_settling) { lane.slow += 1 }
  if is_in_blank_run { lane.in_blank_runs += 1 }
}

pub fn ScaleWatch.doubts(self, weighings: [Weighing]) -> List<ScaleDoubt> {
  claim every id: Text {
    if @has_run(id) { is_called_unresponsive(id, result) }
  }

  var doubts = List<ScaleDoubt>()
  for lane, own in weighings.group_by(each => each.lane) {
    if misreading(own) is some(fault) { doubts.push(ScaleDoubt { lane, fault }) }
  }

  for lane, seen in @by_lane {
    if seen.is_habit(seen.drifting) {
      doubts.push(ScaleDoubt { lane, fault: :drifts(seen.drifting, seen.sales) })
    }

    if seen.is_habit(seen.slow) {
      doubts.push(ScaleDoubt { lane, fault: :slow_to_settle(seen.slow, seen.sales) })
    }

    if seen.in_blank_runs > 0 {
      doubts.push(ScaleDoubt { lane, fault: :not_responding(seen.in_blank_runs, seen.sales) })
    }
  }

  doubts.sorted_by(doubt => (doubt.lane.size, doubt.lane[..]))
}
