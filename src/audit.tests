import ./helpers { catalog_of, groceries, sale_of, troubled_store }

const heavy_lane = "milk +2200 rice +1100 soup +572 bread +770 tea +132 beans +660"

fn audit_of(scripts: [(Str, Str)]) -> Audit {
  sales = scripts.map(((lane, script)) => sale_of(script, lane))
  Audit.new(sales, catalog_of(groceries), Steadiness {})
}

fn likely(audit: Audit, lane: Str) -> List<Int?> {
  audit.expected(sale_of("beans milk beans:300 mystery", lane), catalog_of(groceries))
    .map(expected => expected?.likely)
}

test "a wrong catalog weight and a wrong scale are told apart, and both are corrected for" {
  audit = Audit.new(troubled_store(), catalog_of(groceries), Steadiness {})
  expect audit.scales == [ScaleDoubt { lane: "4", fault: :misreads(100, 6, 6) }]
  expect audit.weights.map(doubt => (doubt.sku[..], doubt.likely)) == [("beans", 600)]

  expect likely(audit, "1") == [600, 2000, 300, none]
  expect likely(audit, "4") == [660, 2200, 330, none]
}

test "three lanes that all read heavy question no product" {
  audit = audit_of(["1", "1", "2", "2", "3", "3"].map(lane => (lane, heavy_lane)))
  expect audit.scales.map(doubt => doubt.lane) == ["1", "2", "3"]
  expect audit.weights == []
}

test "a scale that reads almost nothing still leaves each item a weight" {
  audit = audit_of([("1", "a:90000 +30 b:90000 +30 c:90000 +30 d:90000 +30 e:90000 +30")])
  expect audit.error_on("1") == -1000
  expect audit.expected(sale_of("card"), catalog_of(groceries))[0]?.likely == 1
}

test "a scale that doesn't respond keeps its other faults, which come first" {
  dead = List<(Str, Str)>.filled(5, ("1", "0 milk"))
  audit = audit_of(dead + [("1", heavy_lane)] + List<(Str, Str)>.filled(6, ("1", "+12")) + dead)
  expect audit.scales.map(doubt => doubt.fault)
    == [:misreads(100, 6, 6), :drifts(6, 17), :not_responding(10, 17)]
}
