// Finds the runs of sales in which a lane's scale showed no weight, though it should have.

import ./catalog { Catalog }
import ./sales { Sale, Scan }
import ./scale { Noise }

const least_sales = 5
const lightest_telling_item = 100

// What a sale shows of its scale. One that's :unclear neither counts toward a run nor ends one.
type Response = live | blank | unclear

fn is_telling(scan: Scan, catalog: Catalog) -> Bool {
  (scan.weighed is some(grams) and grams >= lightest_telling_item)
    or (catalog.by_sku.get(scan.sku)?.grams is some(grams) and grams >= lightest_telling_item)
}

fn response_in(sale: Sale, catalog: Catalog, noise: Noise) -> Response {
  if sale.readings.any(reading => reading.grams.abs() > noise) { return :live }
  if sale.scans.any(scan => is_telling(scan, catalog)) { :blank } else { :unclear }
}

// Counts a sale, and returns how many blank ones its lane has had since a live one.
fn count(edit streaks: Map<Text, Int>, lane: Str, response: Response) -> Int {
  edit streak = streaks.get_or_insert(lane, 0)
  match response {
    :live => streak = 0
    :blank => streak += 1
    :unclear => {}
  }

  streak
}

// Says for each sale whether it's one of a run's blank sales. The sales are in the order that they
// started.
pub fn in_blank_runs(sales: [Sale], catalog: Catalog, noise: Noise) -> List<Bool> {
  responses = sales.map(sale => response_in(sale, catalog, noise))
  var forward = Map<Text, Int>(), up_to = List<Int>()
  for index, sale in sales { up_to.push(count(edit forward, sale.lane, responses[index])) }

  var backward = Map<Text, Int>(), found = List.filled(sales.size, false)
  for index, sale in reverse sales {
    onward = count(edit backward, sale.lane, responses[index])

    // Both counts have the sale itself.
    found[index] = responses[index] == :blank and up_to[index] + onward - 1 >= least_sales
  }

  found
}
