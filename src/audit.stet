// Checks the catalog and the scales against all the sales, and corrects for what it finds.

import ./catalog { Catalog }
import ./catalog_audit { WeightDoubt, is_backed, weight_doubts }
import ./expected { Expected }
import ./rebuilt { Rebuilt, as_listed }
import ./sales { Sale, Scan }
import ./scale { Steadiness }
import ./scale_audit { ScaleDoubt, ScaleWatch }
import ./weighings { Evidence, Weighing }

pub type Audit {
  pub readonly scales: List<ScaleDoubt>,
  pub readonly weights: List<WeightDoubt>,
  likely_by_sku: Map<Text, Int>,
}

fn judge(weighings: [Weighing], watch: ScaleWatch) -> Audit {
  claim every doubt in result.weights { is_backed(doubt, weighings, result.scales) }

  scales = watch.doubts(weighings)
  weights = weight_doubts(weighings, scales)
  Audit { scales, weights, likely_by_sku: Map.of(weights, doubt => (doubt.sku, doubt.likely)) }
}

pub fn Audit.new(sales: [Sale], catalog: Catalog, steadiness: Steadiness) -> Audit {
  var evidence = Evidence.new(), watch = ScaleWatch.new()
  for sale in sales {
    rebuilt = Rebuilt.new(sale, as_listed(sale, catalog), steadiness)
    evidence.add(rebuilt)
    watch.add(rebuilt)
  }

  judge(evidence.weighings(), watch)
}

// What the scanned item really weighs, if its catalog weight is in question.
pub fn Audit.likely_weight(self, scan: Scan) -> Int? {
  if scan.weighed is none { @likely_by_sku.get(scan.sku) } else { none }
}

// How many thousandths too heavy the lane reads, which is 0 unless it was found to misread.
pub fn Audit.error_on(self, lane: Str) -> Int {
  for doubt in @scales {
    if doubt.lane == lane and doubt.fault is :misreads(error, _, _) { return error }
  }

  0
}

// Returns what each scan should weigh on the sale's lane. Matching again with these finds a wrongly
// listed product even when it's bagged with another.
pub fn Audit.expected(self, sale: Sale, catalog: Catalog) -> List<Expected?> {
  error = @error_on(sale.lane)
  sale.scans.map(scan => catalog.listed(scan.sku, scan.weighed).map(listed => {
    var expected = Expected.as_listed(listed)
    if @likely_weight(scan) is some(likely) {
      expected.likely = likely
      expected.tolerance = max(expected.tolerance, likely / 20)
    }

    // Items that are bagged together share their weight in proportion, so none may be zero.
    expected.likely = max(1, expected.likely * (1000 + error) / 1000)
    expected
  }))
}
