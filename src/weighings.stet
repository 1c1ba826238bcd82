// Picks out the placements that say what one item weighs. They are the evidence against catalog
// weights and scales.

import ./bagging { Step }
import ./expected { Expected }
import ./rebuilt { Rebuilt }
import ./receipt { Receipt }
import ./sales { Sale }
import ./scale { Change, in_time_order }

// The item was listed at `listed` grams, and the lane's scale gained `grams`.
pub data Weighing {
  lane: Text,
  sku: Text,
  listed: Int,
  tolerance: Int,
  grams: Int,
  is_sold_by_weight: Bool = false,
}

pub fn Weighing.is_off(self) -> Bool { (@grams - @listed).abs() > @tolerance }

// Returns the middle item, or the lower of the middle two.
pub fn median_by<T: Copy>(items: [T], key: fn(T) -> Int) -> T {
  require not items.is_empty()
  claim any item in items { identical(item, result) }

  items.sorted_by(key)[(items.size - 1) / 2]
}

// The change settled after the scan, and before the next.
spec fn follows_scan(change: Change, sale: Sale, scan: Int) -> Bool {
  (sale.scans.get(scan) is some(own) and own.at <= change.settled)
    and if sale.scans.get(scan + 1) is some(next) { change.settled < next.at }
}

// `changes` are those of the sale's scale.
pub spec fn gains_after(sale: Sale, changes: [Change], scan: Int, grams: Int) -> Bool {
  grams > 0 and any change in changes { change.grams == grams and follows_scan(change, sale, scan) }
}

// The product was scanned in that sale, on that lane, and the scale then gained that much. No void
// cancelled that scan, and it took nothing over.
pub spec fn Weighing.is_from(
  self,
  sale: Sale,
  expected: [Expected?],
  changes: [Change],
  receipt: Receipt,
) -> Bool {
  @lane == sale.lane and any index, scan in sale.scans {
    @sku == scan.sku
      and not receipt.void_of_scan.has(index)
      and not receipt.takeovers.has(index)
      and @is_sold_by_weight == (scan.weighed is not none)
      and (expected.get(index) is some(some(own))
        and @listed == own.listed
        and @tolerance == own.tolerance)
      and gains_after(sale, changes, index, @grams)
  }
}

// The steps from a scan up to the next one.
fn steps_after(rebuilt: Rebuilt, scan: Size) -> [Step] {
  from rebuilt
  proved require in_time_order(rebuilt.changes(), change => change.settled)
  claim every step in result {
    rebuilt.changes().has(step.change) and follows_scan(step.change, rebuilt.sale, scan)
  }

  steps = rebuilt.books.steps[..]
  scans = rebuilt.sale.scans[..]
  start = steps.partition_point(step => step.change.settled < scans[scan].at)
  next = scans.get(scan + 1) else return steps[start..]
  steps[start..steps.partition_point(step => step.change.settled < next.at)]
}

// Says for each scan whether an earlier item may still be in the shopper's hand, so that a weight
// could be either's. That's so from when an item isn't bagged, until one goes down that fits. A
// weight that is matched to no scan may be the item, if its listed weight is far off.
fn hands_full(rebuilt: Rebuilt) -> List<Bool> {
  proved require in_time_order(rebuilt.changes(), change => change.settled)

  var found = List<Bool>(), is_full = false
  for scan, expected in rebuilt.expected {
    found.push(is_full)
    if rebuilt.books.receipt.takeovers.has(scan) { continue }
    added = steps_after(rebuilt, scan)
      .filter(step => not step.move.is_repacking())
      .flat_map(step => step.move.added)
    if added.first_where(thing => thing.kind == :item(scan)) is some(item) {
      if expected is some(weight) and weight.fits(item.grams) { is_full = false }
    } else if not added.any(thing => thing.kind is :unscanned | :bag) {
      is_full = true
    }
  }

  found
}

// :unmatched is the only weight that was put down, which was too far off to be matched.
type Outcome = matched(grams: Int) | unmatched(grams: Int) | nothing_put_down | unclear

fn outcome_of(rebuilt: Rebuilt, scan: Size) -> Outcome {
  proved require in_time_order(rebuilt.changes(), change => change.settled)
  claim if result is :matched(grams) | :unmatched(grams) {
    gains_after(rebuilt.sale, rebuilt.changes(), scan, grams)
  }

  placements = steps_after(rebuilt, scan)
    .filter(step => { step.change.grams > 0 and not step.move.added.is_empty() })

  for step in placements {
    items = step.move.added.filter(thing => thing.kind is :item(_))
    is_alone = step.move.returned.is_empty() and not step.move.has_extra()
    if items.size == 1 and items[0].kind == :item(scan) and is_alone {
      return :matched(step.change.grams)
    }
  }

  if not rebuilt.books.is_waiting(scan) { return :unclear }
  match placements {
    [] => :nothing_put_down
    [only]
      if not only.move.is_repacking()
        and not only.move.added.any(thing => thing.kind is :item(_)) =>
          :unmatched(only.change.grams)
    else => :unclear
  }
}

// The weighings so far. `balance` has, for each sku, how many more of its scans were followed by an
// unmatched weight than by none.
pub type Evidence {
  matched: List<Weighing> = [],
  unmatched: List<Weighing> = [],
  balance: Map<Text, Int> = Map(),
}

pub fn Evidence.new() -> Evidence { Evidence {} }

pub spec fn Evidence.all(self) -> [Weighing] { @matched + @unmatched }

pub fn Evidence.add(edit self, rebuilt: Rebuilt) {
  proved require in_time_order(rebuilt.changes(), change => change.settled)

  // Each new weighing is from this sale, and there are no more of them than it has scans.
  claim every each in @all() {
    (old self).all().has(each)
      or each.is_from(rebuilt.sale, rebuilt.expected, rebuilt.changes(), rebuilt.books.receipt)
  }

  claim @all().size <= (old self).all().size + rebuilt.sale.scans.size

  receipt = rebuilt.books.receipt
  is_hand_full = hands_full(rebuilt)
  for index, scan in rebuilt.sale.scans {
    if is_hand_full[index] or receipt.is_cancelled(index) or receipt.takeovers.has(index) {
      continue
    }

    expected = rebuilt.expected[index] else continue
    weighing = Weighing {
      lane: rebuilt.sale.lane,
      sku: scan.sku,
      listed: expected.listed,
      tolerance: expected.tolerance,
      grams: 0,
      is_sold_by_weight: scan.weighed is not none,
    }

    match outcome_of(rebuilt, index) {
      :matched(grams) => @matched.push(Weighing { ..weighing, grams })
      :unmatched(grams) => {
        @unmatched.push(Weighing { ..weighing, grams })
        @balance.get_or_insert(scan.sku, 0) += 1
      }
      :nothing_put_down => @balance.get_or_insert(scan.sku, 0) -= 1
      :unclear => {}
    }
  }
}

// A weight that's far off may be a catalog's typo. But if the product mostly stays in the trolley,
// it's just whatever was put down next.
pub fn Evidence.weighings(self) -> List<Weighing> {
  claim every each in result { @all().has(each) }

  @matched + @unmatched.filter(each => @balance.get(each.sku) is some(balance) and balance > 0)
}
