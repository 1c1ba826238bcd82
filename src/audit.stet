// Checks the catalog and the scales against all the sales, and corrects for what it finds.

import ./blank_runs { in_blank_runs, is_in_run }
import ./catalog { Catalog, Listed }
import ./catalog_audit { WeightDoubt, is_backed, weight_doubts }
import ./expected { Expected }
import ./rebuilt { Rebuilt, as_listed }
import ./sales { Sale, Scan }
import ./scale { Steadiness, settled_changes }
import ./scale_audit { ScaleDoubt, ScaleWatch, is_called_unresponsive }
import ./weighings { Evidence, Weighing, gains_after }

pub type Audit {
  pub readonly scales: List<ScaleDoubt>,
  pub readonly weights: List<WeightDoubt>,
  // This has an entry for each sale.
  pub readonly is_in_blank_run: List<Bool>,
  likely_by_sku: Map<Text, Int>,
}

fn judge(weighings: [Weighing], watch: ScaleWatch, take is_in_blank_run: List<Bool>) -> Audit {
  claim every doubt in result.weights { is_backed(doubt, weighings, result.scales) }
  claim every lane: Text {
    if watch.has_run(lane) { is_called_unresponsive(lane, result.scales) }
  }

  claim result.is_in_blank_run == old is_in_blank_run

  scales = watch.doubts(weighings)
  weights = weight_doubts(weighings, scales)
  Audit {
    scales,
    weights,
    is_in_blank_run,
    likely_by_sku: Map.of(weights, doubt => (doubt.sku, doubt.likely)),
  }
}

// The sale has a scan of the product, not sold by weight, after which its scale gained `grams`.
spec fn weighs(sale: Sale, sku: Str, grams: Int, steadiness: Steadiness) -> Bool {
  opaque
  any index, scan in sale.scans {
    scan.sku == sku
      and scan.weighed is none
      and gains_after(sale, settled_changes(sale.readings, steadiness), index, grams)
  }
}

// A sale on the lane weighed the product outside the tolerance of its catalog weight.
spec fn objects(
  lane: Str,
  sku: Str,
  listed: Listed,
  sales: [Sale],
  steadiness: Steadiness,
) -> Bool {
  any sale in sales {
    sale.lane == lane and any grams: Int {
      (grams - listed.grams).abs() > listed.tolerance and weighs(sale, sku, grams, steadiness)
    }
  }
}

// A doubt has to quote the catalog, and name at least three different lanes. Every one of those
// objects to the weight, and has a scale that looks right.
pub spec fn Audit.may_question(
  self,
  sku: Str,
  grams: Int,
  lanes: [Text],
  sales: [Sale],
  catalog: Catalog,
  steadiness: Steadiness,
) -> Bool {
  catalog.listed(sku, none) is some(listed)
    and grams == listed.grams
    and lanes.size >= 3
    and lanes.all_distinct(lane => lane)
    and every lane in lanes {
      objects(lane, sku, listed, sales, steadiness)
        and every scale in @scales { scale.lane != lane }
    }
}

pub spec fn Audit.rests_on(self, sales: [Sale], catalog: Catalog, steadiness: Steadiness) -> Bool {
  every doubt in @weights {
    @may_question(doubt.sku, doubt.listed, doubt.lanes.keys(), sales, catalog, steadiness)
  }
}

spec fn is_genuine(
  weighing: Weighing,
  sale: Sale,
  catalog: Catalog,
  steadiness: Steadiness,
) -> Bool {
  weighing.is_sold_by_weight
    or (catalog.listed(weighing.sku, none) is some(listed)
      and weighing.listed == listed.grams
      and weighing.tolerance == listed.tolerance
      and weighing.lane == sale.lane
      and weighs(sale, weighing.sku, weighing.grams, steadiness))
}

pub fn Audit.new(sales: [Sale], catalog: Catalog, steadiness: Steadiness) -> Audit {
  proved require every sale in sales { sale.is_in_order() }
  claim result.rests_on(sales, catalog, steadiness)
  claim every index in 0..sales.size {
    result.is_in_blank_run.get(index) == is_in_run(sales, index, catalog, steadiness.noise)
  }

  // A lane with a run is reported, and is never evidence against a catalog weight.
  claim every index, sale in sales {
    if is_in_run(sales, index, catalog, steadiness.noise) {
      is_called_unresponsive(sale.lane, result.scales)
        and every doubt in result.weights { not doubt.lanes.has(sale.lane) }
    }
  }

  is_in_blank_run = in_blank_runs(sales, catalog, steadiness.noise)
  var unresponsive = Set<Text>()
  for index, sale in sales {
    if is_in_blank_run[index] { unresponsive.add(sale.lane) }
  }

  // What those lanes weighed may show their other faults. It's set apart, so that it has no say in
  // which of the other lanes' weighings count.
  var evidence = Evidence.new(), set_apart = Evidence.new(), watch = ScaleWatch.new()
  for index, sale in sales {
    invariant every each in evidence.all() + set_apart.all() {
      any source in sales { is_genuine(each, source, catalog, steadiness) }
    }

    invariant every done in 0..index {
      if is_in_blank_run[done] { watch.has_run(sales[done].lane) }
    }

    rebuilt = Rebuilt.new(sale, as_listed(sale, catalog), steadiness)
    prove every each: Weighing {
      if each.is_from(rebuilt.sale, rebuilt.expected, rebuilt.changes(), rebuilt.books.receipt) {
        is_genuine(each, sale, catalog, steadiness)
      }
    }

    if unresponsive.has(sale.lane) { set_apart.add(rebuilt) } else { evidence.add(rebuilt) }
    watch.add(rebuilt, is_in_blank_run[index])
  }

  weighings = evidence.weighings() + set_apart.weighings()

  // So each lane behind a doubt weighed the product in one of its own sales.
  prove every each in weighings {
    any source in sales { is_genuine(each, source, catalog, steadiness) }
  }

  judge(weighings, watch, is_in_blank_run)
}

// What the scanned item really weighs, if its catalog weight is in question.
pub fn Audit.likely_weight(self, scan: Scan) -> Int? {
  if scan.weighed is none { @likely_by_sku.get(scan.sku) } else { none }
}

// How many thousandths too heavy the lane reads, which is 0 unless it was found to misread.
pub fn Audit.error_on(self, lane: Str) -> Int {
  for doubt in @scales {
    if doubt.lane == lane and doubt.fault is :misreads(error, _, _) { return error }
  }

  0
}

// Returns what each scan should weigh on the sale's lane. Matching again with these finds a wrongly
// listed product even when it's bagged with another.
pub fn Audit.expected(self, sale: Sale, catalog: Catalog) -> List<Expected?> {
  error = @error_on(sale.lane)
  sale.scans.map(scan => catalog.listed(scan.sku, scan.weighed).map(listed => {
    var expected = Expected.as_listed(listed)
    if @likely_weight(scan) is some(likely) {
      expected.likely = likely
      expected.likely_tolerance = catalog.tolerance(scan.sku, likely)
    }

    // Items that are bagged together share their weight in proportion, so none may be zero.
    expected.likely = max(1, expected.likely * (1000 + error) / 1000)
    expected
  }))
}
