// Finds the runs of sales in which a lane's scale showed no weight, though it should have.

import ./catalog { Catalog }
import ./receipt { Receipt }
import ./sales { Sale, Scan }
import ./scale { Noise }
import ./till { unbagged_receipt }

const least_sales = 5
const lightest_telling_item = 100

spec fn is_live(sale: Sale, noise: Int) -> Bool {
  any reading in sale.readings { reading.grams > noise or reading.grams < -noise }
}

// The till isn't proved to return, and a claim reads a call that doesn't as none.
fn known_receipt(sale: Sale) -> Receipt? { unbagged_receipt(sale) }

spec fn is_blank(sale: Sale, catalog: Catalog, noise: Int) -> Bool {
  not is_live(sale, noise) and any index, scan in sale.scans {
    known_receipt(sale) is some(receipt)
      and not receipt.is_cancelled(index)
      and max(scan.weighed else 0, catalog.by_sku.get(scan.sku)?.grams else 0) >= 100
  }
}

// How many blank sales the lane has before `end`, back as far as a live one.
spec fn blanks_before(sales: [Sale], lane: Str, end: Int, catalog: Catalog, noise: Int) -> Int {
  decreases end

  sale = sales.get(end - 1) else return 0
  if sale.lane == lane and is_live(sale, noise) { return 0 }
  own = if sale.lane == lane and is_blank(sale, catalog, noise) { 1 } else { 0 }
  own + blanks_before(sales, lane, end - 1, catalog, noise)
}

// How many it has from `first` on, up to a live one.
spec fn blanks_from(sales: [Sale], lane: Str, first: Int, catalog: Catalog, noise: Int) -> Int {
  decreases sales.size - first

  sale = sales.get(first) else return 0
  if sale.lane == lane and is_live(sale, noise) { return 0 }
  own = if sale.lane == lane and is_blank(sale, catalog, noise) { 1 } else { 0 }
  own + blanks_from(sales, lane, first + 1, catalog, noise)
}

// The sale is blank, and so are four more on its lane, with no live sale between them.
pub spec fn is_in_run(sales: [Sale], index: Int, catalog: Catalog, noise: Int) -> Bool {
  sales.get(index) is some(sale)
    and is_blank(sale, catalog, noise)
    and blanks_before(sales, sale.lane, index, catalog, noise)
        + blanks_from(sales, sale.lane, index + 1, catalog, noise)
      >= 4
}

// What a sale shows of its scale. One that's :unclear neither counts toward a run nor ends one.
type Response = live | blank | unclear

fn is_telling(scan: Scan, catalog: Catalog) -> Bool {
  (scan.weighed is some(grams) and grams >= lightest_telling_item)
    or (catalog.by_sku.get(scan.sku)?.grams is some(grams) and grams >= lightest_telling_item)
}

fn response_in(sale: Sale, catalog: Catalog, noise: Noise) -> Response {
  claim (result == :live) == is_live(sale, noise)
  claim (result == :blank) == is_blank(sale, catalog, noise)

  if sale.readings.any(reading => reading.grams.abs() > noise) { return :live }

  receipt = unbagged_receipt(sale)
  for index, scan in sale.scans {
    if is_telling(scan, catalog) and not receipt.is_cancelled(index) { return :blank }
  }

  :unclear
}

// Counts a sale, and returns how many blank ones its lane has had since a live one.
fn count(edit streaks: Map<Text, Int>, lane: Str, response: Response) -> Int {
  edit streak = streaks.get_or_insert(lane, 0)
  match response {
    :live => streak = 0
    :blank => streak += 1
    :unclear => {}
  }

  streak
}

// Says for each sale whether it's one of a run's blank sales. The sales are in the order that they
// started, named alerts apart.
pub fn in_blank_runs(sales: [Sale], catalog: Catalog, noise: Noise) -> List<Bool> {
  claim result.size == sales.size
  claim every index, is_in in result { is_in == is_in_run(sales, index, catalog, noise) }

  responses = sales.map(sale => response_in(sale, catalog, noise))
  var forward = Map<Text, Int>(), up_to = List<Int>()
  for index, sale in sales {
    invariant every lane: Text {
      (forward.get(lane) else 0) == blanks_before(sales, lane, index, catalog, noise)
    }

    invariant up_to.size == index and every done, blanks in up_to {
      blanks == blanks_before(sales, sales[done].lane, done + 1, catalog, noise)
    }

    up_to.push(count(edit forward, sale.lane, responses[index]))
  }

  var backward = Map<Text, Int>(), found = List.filled(sales.size, false)
  for index, sale in reverse sales {
    invariant every lane: Text {
      (backward.get(lane) else 0) == blanks_from(sales, lane, index, catalog, noise)
    }

    invariant every done in index..sales.size {
      found[done] == is_in_run(sales, done, catalog, noise)
    }

    onward = count(edit backward, sale.lane, responses[index])

    // Both counts have the sale itself.
    found[index] = responses[index] == :blank and up_to[index] + onward - 1 >= least_sales
  }

  found
}
