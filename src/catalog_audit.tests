// Lane n weighed the beans, which are listed at 500 g, at each of `lanes[n]`.
fn beans(lanes: [List<Int>]) -> List<Weighing> {
  var weighings = List<Weighing>()
  for lane, weights in lanes {
    for grams in weights {
      weighings.push(Weighing { lane: "{lane}", sku: "beans", listed: 500, tolerance: 25, grams })
    }
  }

  weighings
}

fn likely(lanes: [List<Int>]) -> Int? { weight_doubts(beans(lanes), []).first()?.likely }

test "three lanes and five weighings that agree question a weight" {
  expect weight_doubts(beans([[560, 562], [558, 559, 500], [565], [501]]), []) == [
    WeightDoubt {
      sku: "beans",
      listed: 500,
      likely: 558,
      lanes: Set.of(["0", "1", "2"]),
      weighings: 5,
    },
  ]
  expect likely([[440, 440], [441, 441], [442]]) == 441
  expect likely([[3000, 3010], [3060, 3070], [2950]]) == 3000
}

test "too few lanes or weighings don't question a weight" {
  expect likely([]) is none
  expect likely([List.filled(100, 560), List.filled(100, 560)]) is none
  expect likely([[560, 560], [560], [560]]) is none
  expect likely([[525, 525], [525, 525], [525, 525]]) is none
}

test "lanes that disagree don't question a weight" {
  expect likely([[440, 440], [560, 560], [700, 700], [900, 900]]) is none
  expect likely([[440, 440], [440, 440], [440, 440], [500], [500], [500]]) is none
  expect likely([[560, 500, 500], [560, 500, 500], [560, 500, 500], [560, 560]]) is none
}

test "a scale that looks wrong has no say, and nor do goods sold by weight" {
  weighings = beans([[560, 560], [560, 560], [560, 560]])
  expect weight_doubts(weighings, [ScaleDoubt { lane: "2", fault: :drifts(5, 5) }]) == []
  expect weight_doubts(weighings, [ScaleDoubt { lane: "9", fault: :drifts(5, 5) }]).size == 1
  expect weight_doubts(weighings.map(each => Weighing { ..each, is_sold_by_weight: true }), [])
    == []
}
