import ./stretches { Ending, Stretches }

// Bags things of these weights, and returns what each change moved, as in "^0&2 v2 v0". A change
// that fits no things has a "?", drift is "~", and a new bag is "+" and its weight.
fn moved(weights: [Int], grams: [Int], is_near: Bool = false) -> Text {
  at = Moment.epoch()
  var books = Bagging.new()
  for weight in weights {
    thing = Thing { kind: :unscanned, grams: weight }
    books.apply(Change { began: at, settled: at, grams: weight }, Move { added: [thing] })
  }

  changes = (weights + grams).map(each => Change { began: at, settled: at, grams: each })
  ending: Ending = if is_near {
    :near
  } else if grams.sum() >= lightest_bag {
    :heavier
  } else {
    :exact
  }

  stretch = Stretch {
    first: weights.size,
    end: changes.size,
    start: weights.sum(),
    extra: grams.sum(),
    ending,
  }

  is_in_exact = Stretches.new(changes, changes.map(_ => 0), 5).is_in_exact
  var words = List<Text>()
  for index, move in regroup(books, stretch, changes, is_in_exact, 5) {
    things = (move.lifted + move.returned).map(thing => "{thing}").join("&")
    sign = if not move.is_repacking() { "~" } else if grams[index] < 0 { "^" } else { "v" }
    bags = move.added.map(thing => "+{thing.grams}").join("")
    words.push(sign + things + bags + if move.form == :nameless_repacking { "?" } else { "" })
  }

  words.join(" ")
}

test "any group can move, and the closest is taken" {
  expect moved([2000, 1000, 700, 200], [-2900, 201, 2703]) == "^0&2&3 v3 v0&2"
  expect moved([2000, 1000, 40], [-2040, 2040]) == "^0&2 v0&2"
  expect moved([500, 505], [-500, 500]) == "^0 v0"
  expect moved([500, 500], [-500, 500]) == "^1 v1"
}

test "the loads that go back tell what was lifted" {
  expect moved([500, 1000, 700, 200, 1200], [-1200, 500, 700]) == "^0&2 v0 v2"
  expect moved([500, 1000, 700, 200, 1200], [-1200, 200, 1000]) == "^1&3 v3 v1"
}

test "many things of one weight don't hide the others" {
  weights = List.filled(14, 2000) + [40, 350, 1300, 120]
  expect not moved(weights, [-15_340, 2000, -10_470, 10_350, 13_460]).contains("?")
}

test "weight that fits nothing is still repacking, and everything ends up back" {
  expect moved([2000], [-500, 200, 300]) == "^? v? v?"
  expect moved([2000, 1000], [-3000, 1500, 1500]) == "^0&1 v? v0&1?"
  expect moved([2000, 350], [-2200, 350, 1850]) == "^0&1? v1 v0?"
}

test "a light load may be out by as much as its near stretch is, and the same way" {
  expect moved([2000, 200], [-2200, 224, 2000], is_near: true) == "^0&1 v1 v0"
  expect moved([2000, 120], [-2120, 2000, 96], is_near: true) == "^0&1 v0 v1"
  expect moved([2000, 200], [-2200, 176, 2048], is_near: true) == "^0&1 v? v0&1?"
}

test "a small change is drift unless something is off the scale" {
  expect moved([1000], [-12, 12]) == "~ ~"
  expect moved([1000], [-12, -1000, 0, 12, 1000]) == "~ ^0 ~ v? v0"
  expect moved([1000], [-1000, 992, 12]) == "^0 v0 ~"
  expect moved([1000, 15], [-15, 15]) == "^1 v1"
}

test "a new bag goes down once, with whichever load it fits" {
  expect moved([500, 1000], [-1500, 583, 1000]) == "^0&1 v0+83 v1"
  expect moved([500, 1000], [-1500, 80, -80, 1580]) == "^0&1 v+80 ^2 v0&1&2"
  expect moved([500, 1000], [-700, 300, 480]) == "^? v? v+80?"
}

test "a bag that goes down by itself weighs what the scale says" {
  expect moved([500, 1000], [-1500, 80, 1503]) == "^0&1 v+80 v0&1"
  expect moved([2000, 1900], [-3900, 80, 3930]) == "^0&1 v+80 v0&1"
}

test "a new bag doesn't go down in plain repacking" {
  expect moved([500, 1000], [-1000, -80, 80, 1080]) == "^1 ^? v? v1+80"
}

test "a hundred things can go back one at a time" {
  weights = List.filled_by(100, thing => 200 + thing * 30)
  names = List.filled_by(100, thing => "{thing}")
  expect moved(weights, List.filled(1, -weights.sum()) + weights)
    == "^{names.join("&")} v{names.join(" v")}"
}
