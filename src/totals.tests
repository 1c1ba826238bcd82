import random { Rng }
import ./helpers { review_of, sale_of, sales_in }

fn sample() -> Totals {
  sales = [
    sale_of("+0 card . ! ok card . ! . ok milk +2000", "1"),
    sale_of("rice +1300 ! ! . ok card . !", "2"),
    sale_of("milk +2000", "10"),
    sale_of("milk +2000", "9"),
  ]

  Totals.new(review_of(copy sales[..]))
}

test "false alarms, and their waits, are counted apart from the rest" {
  expect sample().all == Count {
    alerts: 5,
    false_alarms: 3,
    unended: 1,
    waited: 12s,
    waited_on_false: 6s,
    by_cause: Map.of_pairs([(Cause.too_light, 3), (Cause.wrong_weight, 2)]),
  }
}

test "causes, products and lanes are ranked" {
  totals = sample()
  expect totals.causes.map(((cause, count)) => (cause.name, count.waited))
    == [("too_light", 6s), ("wrong_weight", 6s)]
  expect totals.products.map(each => (each.id[..], each.uses, each.count.alerts))
    == [("card", 3, 3), ("rice", 1, 2)]
  expect totals.lanes.map(each => (each.id[..], each.count.false_alarms, each.count.main_cause()))
    == [("1", 2, :too_light), ("2", 1, :wrong_weight), ("9", 0, none), ("10", 0, none)]
}

test "a busy lane doesn't outrank a quiet one that stops every shopper" {
  busy = ["+80 !", "+80 !", "milk +2000"].map(script => sale_of(script, "1"))
  review = review_of(busy + [sale_of("+80 !", "2")])
  expect Totals.new(review).lanes.map(lane => lane.id) == ["2", "1"]
}

test "of causes that tie, a scale that doesn't respond comes just after one that hasn't settled" {
  scripts: List<Str> = ["+80 !", "0 milk . !", "milk", "milk", "milk", "milk", "bump !"]
  review = review_of(scripts.map(script => sale_of(script)))
  expect Totals.new(review).causes.map(each => each.0) == [:unsettled, :not_responding, :own_bag]
}

test "of causes that tie, the two for voids come last, but for the named alerts" {
  scripts: List<Str> = ["!AGE milk +2000 void:milk ! -2000 !", "milk !"]
  review = review_of(scripts.map(script => sale_of(script)))
  expect Totals.new(review).causes.map(each => each.0)
    == [:no_readings, :voided, :not_removed, :not_weight]
}

test "an age check takes no waiting from the false alarm that follows it, nor from its product" {
  sale = sale_of("0 card !AGE ! . ok")
  totals = Totals.new(review_of([sale]))
  expect (totals.all.waited, totals.all.waited_on_false) == (6s, 4s)
  expect totals.causes.map(((cause, count)) => (cause.name, count.waited))
    == [("too_light", 4s), ("not_weight", 2s)]
  expect totals.products.map(each => (each.id[..], each.count.waited)) == [("card", 4s)]
}

fn any_event(edit rng: Rng, is_live: Bool) -> Text {
  sku = if rng.below(2) == 0 { "beans" } else { "rice" }
  match rng.below(12) {
    0..=2 => "scan,{sku},,"
    3..=4 => "reading,,{if is_live { rng.below(4) * 500 + rng.below(2) * 80 } else { 0 }},"
    5..=6 => "alert,,,WEIGHT"
    7..=9 => "alert,,,AGE"
    10 => "override,,,"
    else => "void,{sku},,"
  }
}

// Sales overlap, rows share their times, and some are most of an hour apart. Lane 2 is mostly dead.
fn any_log(seed: Int) -> List<Text> {
  var rng = random.new(seed), lines = List<Text>()
  for id in 0..40 {
    lane = 1 + id % 2
    is_live = lane == 1 or rng.below(4) == 0
    var at = Moment.from_seconds(rng.below(60))
    for _ in 0..rng.below(12) {
      at += if rng.below(6) == 0 { 40m } else { 2s * rng.below(3) }
      lines.push("{at},{lane},{id},{any_event(edit rng, is_live)}")
    }
  }

  lines
}

fn review_of_log(lines: [Text], named_codes: [Text] = []) -> Review {
  review_of(sales_in(lines.map(line => line[..]), named_codes))
}

fn about_weight(review: Review) -> List<Interruption> {
  review.sales.flat_map(sale => sale.interruptions.filter(each => each.reason.cause != :not_weight))
}

test "the figures for alerts about weight are what deleting the named alerts gives" (seed: Int) {
  lines = any_log(seed)
  kept = lines.filter(line => not line.ends_with("AGE"))
  named = review_of_log(lines, ["AGE"])
  deleted = review_of_log(kept)
  expect about_weight(named) == deleted.sales.flat_map(sale => sale.interruptions)

  found = Totals.new(named)
  wanted = Totals.new(deleted)
  expect found.all.alerts == wanted.all.alerts + lines.size - kept.size
  expect found.all.false_alarms == wanted.all.false_alarms
  expect found.all.waited_on_false == wanted.all.waited_on_false
  expect found.causes.filter(each => each.0 != :not_weight) == wanted.causes
  expect found.products == wanted.products
  expect found.products.map(each => each.count.main_cause())
    == wanted.products.map(each => each.count.main_cause())
  for lane in found.lanes {
    count = wanted.lanes.first_where(each => each.id == lane.id)?.count else Count {}
    expect lane.count.false_alarms == count.false_alarms
    expect lane.count.main_cause() == count.main_cause()
  }
}
