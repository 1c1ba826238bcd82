import ./helpers { sale_of }
import ./scale { Steadiness, settled_changes }

fn stretches_of(script: Str, noise: Noise = 5) -> Stretches {
  sale = sale_of(script)
  changes = settled_changes(sale.readings, Steadiness { noise })
  scans = changes.map(change => sale.scans.count(scan => scan.at <= change.settled))
  Stretches.new(changes, scans, noise)
}

// Returns "r" for each change that is repacking, and "." for any other.
fn marks(script: Str, noise: Noise = 5) -> Text {
  stretches_of(script, noise).is_in_exact.map(is_in => if is_in { "r" } else { "." }).join("")
}

test "a stretch runs from a lift until the scale is back, to within twice the noise" {
  expect marks("+900 -900 +300 -100 bump +700 +80") == ".rrrrr."
  expect marks("+900 -900 +300 +610") == ".rrr" and marks("+900 -900 +300 +590") == ".rrr"
  expect marks("+900 -900 +300 +611") == "...." and marks("+900 -900 +300 +589") == "...."
  expect marks("+900 -900 +300 +640", noise: 20) == ".rrr"
  expect marks("") == ""
}

test "a scan or a higher weight in between breaks a stretch, but not one inside it" {
  expect marks("+900 -900 +300 tea +600") == "...."
  expect marks("+900 -900 +1200 -600 +300") == "....."
  expect marks("+900 -500 -400 +100 +300 tea +500") == "..rrr."
}

test "a stretch goes on only if the scale then comes closer" {
  expect marks("+908 -908 +900 +8") == ".rrr"
  expect marks("+900 -900 +900 +8") == ".rr."
}

test "a stretch may end up to a bag heavier" {
  expect stretches_of("+900 -900 +80 +970").heavier[1]
    == Stretch { first: 1, end: 4, start: 900, extra: 150, ending: :heavier }
  expect stretches_of("+900 -900 +80 +900 +70").may_be_packing == [false, true, true, true, false]
  script = each("+900 -900 +1051", "+900 -900 +910", "+900 -900 tea +980", "+900 -900 +1200 -220")
  expect stretches_of(script).heavier.all(found => found is none)
}

fn near_ends(script: Str, noise: Noise = 5) -> List<Size> {
  stretches_of(script, noise).near.map(stretch => stretch.end)
}

test "a near stretch ends within 24 g, and within 2% of the most that was off at once" {
  expect stretches_of("+3900 -3900 +2700 +1215").near
    == [Stretch { first: 1, end: 4, start: 3900, extra: 15, ending: :near }]
  expect near_ends("+3900 -3900 +2700 {each(1176, 1189, 1211, 1224)}") == [4]
  expect near_ends("+3900 -3900 +2700 {each(1175, 1190, 1210, 1225)}") == []
  expect near_ends("+3900 -400 -350 +300 {each(435, 465)}") == [5]
  expect near_ends("+3900 -749 +300 +464") == []
  expect near_ends("+3900 -700 +300 -300 +715") == []
  expect near_ends("+3900 -3900 +2700 +1224", noise: 12) == []
}

test "a scan or a higher weight in between breaks a near stretch" {
  expect near_ends("+3900 -3900 +2700 tea +1215") == []
  expect near_ends("+3900 -3900 +4200 -600 +315") == []
}

test "a near stretch may go on if the scale comes closer, or gains more than drift" {
  expect near_ends("+3900 -3900 +3880 {each("+8", "+40")}") == [4, 3]
  expect near_ends("+3900 -3900 +3888 {each("+24", "+37", "-700 +700")}") == [3]
  expect near_ends("+3900 -3900 +3880 +15") == []
}

type Level = Int where 0 <= it <= 12

test "the stretches are those that a plain search finds" (steps: List<(Level, Bool)>) {
  var levels: List<Int> = [0], scans = List<Int>(), changes = List<Change>()
  for index, (level, follows_scan) in steps {
    at = Moment.epoch()
    changes.push(Change { began: at, settled: at, grams: level - levels[index] })
    scans.push((scans.last() else 0) + if follows_scan and level % 4 == 0 { 1 } else { 0 })
    levels.push(level)
  }

  found = Stretches.new(changes, scans, 1).exact
  for first in 0..changes.size {
    var end: Size? = none, least_miss = 3
    for last in first + 1..changes.size {
      miss = (levels[last + 1] - levels[first]).abs()
      between = levels[first + 1..last + 1]
      if changes[last].grams > 0
          and scans[first] == scans[last]
          and between.all(level => level < levels[first] and level <= levels[last + 1])
          and miss < least_miss {
        end = last + 1
        least_miss = miss
      }
    }

    expect found[first]?.end == end
    if found[first] is some(outer) {
      expect found[first..outer.end].all(inner => (inner?.end else 0) <= outer.end)
    }
  }
}

type Rung = Int where 0 <= it < 9

test "the near stretches cover the changes that a plain search finds" (rungs: List<Rung>) {
  // No two of these are within twice the noise, and any two that straddle a third are 25 g apart.
  ladder = [0, 700, 1300, 1963, 1976, 1989, 2002, 2026, 2051]
  levels = List.filled(1, 0) + rungs.map(rung => ladder[rung])
  at = Moment.epoch()
  changes = List.filled_by(rungs.size, index => {
    Change { began: at, settled: at, grams: levels[index + 1] - levels[index] }
  })

  var expected = List.filled(changes.size, false)
  for first in 0..changes.size {
    for end in first + 2..levels.size {
      miss = (levels[end] - levels[first]).abs()
      between = levels[first + 1..end]
      if changes[end - 1].grams > 0
          and between.all(level => level < levels[first] and level <= levels[end])
          and miss <= 24
          and between.any(level => miss * 100 <= (levels[first] - level) * 2) {
        for index in first..end { expected[index] = true }
      }
    }
  }

  found = Stretches.new(changes, changes.map(_ => 0), 5)
  for index, change in changes {
    is_near = found.near.any(stretch => stretch.first <= index < stretch.end)
    if change.grams != 0 {
      expect (found.is_in_exact[index] or is_near) == expected[index]
    }
  }
}
