fn at_ms(ms: Int) -> Moment { Moment.from_ms(ms) }

fn changes_in(samples: [(Int, Grams)]) -> List<Change> {
  readings = samples.map(((ms, grams)) => Reading { at: at_ms(ms), grams })
  settled_changes(readings, Steadiness {})
}

fn grams_in(samples: [(Int, Grams)]) -> List<Int> { changes_in(samples).map(each => each.grams) }

test "an item that bounces makes one change" {
  expect changes_in([(0, 0), (1000, 640), (1100, 470), (1200, 502), (1300, 500), (2000, 500)])
    == [Change { began: at_ms(1000), settled: at_ms(1200), grams: 500 }]
}

test "a bump is a change of no grams" {
  expect changes_in([(0, 0), (1000, 900), (1300, 2)])
    == [Change { began: at_ms(1000), settled: at_ms(1300), grams: 0 }]
}

test "a weight counts once it has held for exactly the settling time" {
  expect grams_in([(0, 300), (499, 800)]) == [800]
  expect grams_in([(0, 300), (500, 800)]) == [300, 500]
}

test "jitter is no change, but creep adds up to one" {
  expect grams_in([]) == []
  expect grams_in([(0, 0), (1000, 5), (2000, -5), (3000, 5)]) == []
  expect grams_in([(0, 0), (1000, 3), (2000, 6), (3000, 9)]) == [9]
}

type Jitter = Int where -2 <= it <= 2
type Hundreds = Int where 0 <= it <= 200

test "steady weights are found through any bounce and jitter" (
  rests: List<(Hundreds, Grams, Jitter)>,
) {
  var samples = List<(Int, Grams)>(), expected = List<Int>(), level = 0
  for index, (hundreds, bounce, jitter) in rests {
    start = index * 2000
    weight = hundreds * 100

    // A bounce within the noise of a resting weight is part of that rest.
    if (bounce - level).abs() > 10 and (bounce - weight).abs() > 10 {
      samples.push((start, bounce))
    }

    samples.extend([(start + 200, weight + jitter), (start + 1000, weight)])
    if weight != level { expected.push(weight - level) }
    level = weight
  }

  expect grams_in(samples).filter(grams => grams != 0) == expected
}
