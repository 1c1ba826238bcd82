import ./helpers { catalog_of, groceries, sale_of }
import ./scale { Steadiness }

fn sample() -> Totals {
  sales = [
    sale_of("+0 card . ! ok card . ! . ok milk +2000", "1"),
    sale_of("rice +1300 ! ! . ok card . !", "2"),
    sale_of("milk +2000", "10"),
    sale_of("milk +2000", "9"),
  ]

  Totals.new(Review.new(copy sales[..], catalog_of(groceries), Steadiness {}))
}

test "false alarms, and their waits, are counted apart from the rest" {
  expect sample().all == Count {
    alerts: 5,
    false_alarms: 3,
    unended: 1,
    waited: 12s,
    waited_on_false: 6s,
    by_cause: Map.of_pairs([(Cause.too_light, 3), (Cause.wrong_weight, 2)]),
  }
}

test "causes, products and lanes are ranked" {
  totals = sample()
  expect totals.causes.map(((cause, count)) => (cause.name, count.waited))
    == [("too_light", 6s), ("wrong_weight", 6s)]
  expect totals.products.map(each => (each.id[..], each.uses, each.count.alerts))
    == [("card", 3, 3), ("rice", 1, 2)]
  expect totals.lanes.map(each => (each.id[..], each.count.false_alarms, each.count.main_cause()))
    == [("1", 2, :too_light), ("2", 1, :wrong_weight), ("9", 0, none), ("10", 0, none)]
}

test "a busy lane doesn't outrank a quiet one that stops every shopper" {
  busy = ["+80 !", "+80 !", "milk +2000"].map(script => sale_of(script, "1"))
  review = Review.new(busy + [sale_of("+80 !", "2")], catalog_of(groceries), Steadiness {})
  expect Totals.new(review).lanes.map(lane => lane.id) == ["2", "1"]
}

test "of causes that tie, a scale that doesn't respond comes just after one that hasn't settled" {
  scripts: List<Str> = ["+80 !", "0 milk . !", "milk", "milk", "milk", "milk", "bump !"]
  review = Review.new(scripts.map(script => sale_of(script)), catalog_of(groceries), Steadiness {})
  expect Totals.new(review).causes.map(each => each.0) == [:unsettled, :not_responding, :own_bag]
}

test "and the two for voids come last" {
  scripts: List<Str> = ["milk +2000 void:milk ! -2000 !", "milk !"]
  review = Review.new(scripts.map(script => sale_of(script)), catalog_of(groceries), Steadiness {})
  expect Totals.new(review).causes.map(each => each.0) == [:no_readings, :voided, :not_removed]
}

test "an age check takes no waiting from the false alarm that follows it, nor from its product" {
  sale = sale_of("0 card !AGE ! . ok")
  totals = Totals.new(Review.new([sale], catalog_of(groceries), Steadiness {}))
  expect (totals.all.waited, totals.all.waited_on_false) == (6s, 4s)
  expect totals.causes.map(((cause, count)) => (cause.name, count.waited))
    == [("too_light", 4s), ("not_weight", 2s)]
  expect totals.products.map(each => (each.id[..], each.count.waited)) == [("card", 4s)]
}
