import ./helpers { sale_of }
import ./sales { Sale }
import ./scale { Reading, Steadiness }

// Each weight is of a different product that's listed at 1,000 g.
fn weighed(weights: [Int], listed: Int = 1000) -> List<Weighing> {
  List.filled_by(weights.size, n => {
    Weighing { lane: "1", sku: "{n}", listed, tolerance: 50, grams: weights[n] }
  })
}

fn faults(weighings: [Weighing]) -> List<Fault> {
  ScaleWatch.new().doubts(weighings).map(doubt => doubt.fault)
}

test "a scale misreads if five products, and most of them, are 3% off the same way" {
  expect faults(weighed([1030, 1080, 1080, 1080, 1090, 1000])) == [:misreads(80, 5, 6)]
  expect faults(weighed([970, 940, 940, 940, 940])) == [:misreads(-60, 5, 5)]
  expect faults(weighed([1029, 1080, 1080, 1080, 1080])) == []
  expect faults(weighed([1080, 1080, 1080, 920, 920])) == []
  expect faults(weighed(List.filled(5, 940) + List.filled(5, 1000))) == []
  expect faults(weighed(List.filled(5, 1060) + List.filled(5, 1000))) == []
}

expect faults(weighed(List.filled(5, 1330), listed: 1232)) == [:misreads(80, 5, 5)]

test "neither a wrong best seller nor light goods condemn a scale" {
  best_seller = List.filled(50, weighed([1200])[0])
  expect faults(best_seller + weighed([1200, 1000, 1000])) == []
  expect faults(weighed([44, 44, 44, 44, 44], listed: 40)) == []
}

fn faults_in(affected: Sale, count: Size, quiet: Size, script: Str = "bump +80") -> List<Fault> {
  var watch = ScaleWatch.new()
  for sale in List.filled(count, affected) + List.filled(quiet, sale_of(script)) {
    watch.add(Rebuilt.new(sale, [], Steadiness {}), is_in_blank_run: false)
  }

  watch.doubts([]).map(doubt => doubt.fault)
}

test "a scale drifts if it does so in five sales, and a quarter of them" {
  expect faults_in(sale_of("+12"), 5, 15) == [:drifts(5, 20)]
  expect faults_in(sale_of("+12"), 5, 16) == []
  expect faults_in(sale_of("-12 -12"), 4, 0) == []
}

test "a sale of nothing but named alerts is counted, but doesn't clear a scale" {
  expect faults_in(sale_of("+12"), 5, 16, "!AGE !AGE") == [:drifts(5, 21)]
  expect faults_in(sale_of("+12"), 5, 16, "!AGE {each("!", "ok", "0", "void:milk")}") == []
}

test "a scale that shakes for ten seconds at a time is slow to settle" {
  readings =
    List.filled_by(101, n => Reading { at: Moment.from_ms(n * 100), grams: 80 + n % 2 * 30 })
  expect faults_in(Sale { ..sale_of(""), readings }, 5, 1) == [:slow_to_settle(5, 6)]
}
