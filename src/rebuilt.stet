// One sale, with its scans matched to its scale's changes.

import ./bagging { Bagging, Tally }
import ./catalog { Catalog }
import ./expected { Expected }
import ./matching
import ./sales { Sale }
import ./scale { Change, Noise, Steadiness, final_reading, settled_changes }

// `expected` has an entry for each scan.
pub type Rebuilt {
  pub readonly sale: Sale,
  pub readonly expected: List<Expected?>,
  pub readonly noise: Noise,
  pub readonly books: Bagging,
  pub readonly tally: Tally,
}
  // Matched and unexplained grams add up to the final scale reading.
  claim @tally.items + @tally.bags + @tally.unexplained == final_reading(@sale.readings)

pub spec fn Rebuilt.changes(self) -> [Change] { @books.steps.map(step => step.change) }

pub fn Rebuilt.new(
  take sale: Sale,
  take expected: List<Expected?>,
  steadiness: Steadiness,
) -> Rebuilt {
  claim identical(result.sale, sale) and result.expected == expected
  claim result.changes() == settled_changes(sale.readings, steadiness)

  // The sum isn't forced: the tally is that of the books, give or take the scale's last jitter.
  claim result.tally.items == result.books.tally().items
  claim result.tally.bags == result.books.tally().bags
  claim (result.tally.unexplained - result.books.tally().unexplained).abs() <= steadiness.noise

  books = matching.rebuild(sale, expected, steadiness)
  var tally = books.tally()
  tally.unexplained += final_reading(sale.readings) - books.steps.sum(step => step.change.grams)
  Rebuilt { sale, expected, noise: steadiness.noise, books, tally }
}

// Whether the scan gets an item at any time, by a placement or by taking one over.
pub fn Rebuilt.is_bagged(self, scan: Size) -> Bool {
  @books.step_of_scan.has(@books.receipt.item_of(scan))
}

pub fn Rebuilt.voided_at(self, scan: Size) -> Moment? {
  @sale.voids[try @books.receipt.void_of_scan.get(scan)].at
}

pub fn as_listed(sale: Sale, catalog: Catalog) -> List<Expected?> {
  claim result.size == sale.scans.size
  claim every index, scan in sale.scans {
    if result[index] is some(expected) {
      catalog.listed(scan.sku, scan.weighed) is some(listed)
        and expected.listed == listed.grams
        and expected.tolerance == listed.tolerance
    }
  }

  sale.scans.map(scan => {
    catalog.listed(scan.sku, scan.weighed).map(listed => Expected.as_listed(listed))
  })
}
