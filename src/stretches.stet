// Finds the stretches of a sale in which weight comes off and the scale comes back, with no scan in
// between. That takes only the weights, so it's known before any change is matched.

import ./bagging { heaviest_bag, lightest_bag }
import ./scale { Change, Noise, largest_drift }

// How a stretch ends, compared with the weight that it began with.
pub type Ending =
  // It's within twice the noise, so the stretch is repacking.
  | exact
  // It's further out, but within the leeway. Whether that's repacking depends on the matching.
  | near
  // It's up to a bag heavier. Whether it is a bag depends on the matching too.
  | heavier

// The changes from `first` up to `end`. The scale held `start` grams before them, and holds `extra`
// more after them, which may be negative.
pub data Stretch { first: Size, end: Size, start: Int, extra: Int, ending: Ending }

// `most_off` is the most that was off the scale at once.
fn is_within_leeway(difference: Int, most_off: Int) -> Bool {
  difference.abs() <= min(largest_drift, most_off / 50)
}

// `levels` has the scale's weight before each change, and then after the last. `scans` has how many
// scans there had been by each change.
type Course { levels: List<Int>, scans: [Int], noise: Noise }

// How much heavier the changes from `first` up to `end` leave the scale. Returns none unless they
// begin with a loss and end with a gain, with no scan in between.
fn Course.extra(self, first: Size, end: Size) -> Int? {
  is_stretch = @levels[first + 1] < @levels[first]
    and @levels[end] > @levels[end - 1]
    and @scans[first] == @scans[end - 1]
  if is_stretch { @levels[end] - @levels[first] } else { none }
}

// The scale is back at `end`, and closer than after any earlier gain.
spec fn Course.is_back(self, first: Int, end: Int) -> Bool {
  0 <= first
    and first + 1 < end < @levels.size
    and end <= @scans.size
    and @scans[first] == @scans[end - 1]
    and (@levels[end] - @levels[first]).abs() <= 2 * @noise
    and @levels[first + 1] < min(@levels[first], @levels[end])
    and every at in first + 2..end {
      @levels[at] < @levels[first] - (@levels[end] - @levels[first]).abs()
    }
}

// The scale stays lighter than it was at `from` until `until`, and no longer.
spec fn Course.stays_below(self, from: Int, until: Int) -> Bool {
  0 <= from < until <= @levels.size
    and (until == @levels.size or @levels[until] >= @levels[from])
    and every at in from + 1..until { @levels[at] < @levels[from] }
}

// Follows the scale from the change `first` until it's as heavy again, and returns where that is,
// and where it came closest. `regained` has the first answer for each later change, so the dips on
// the way are skipped, and a whole sale takes linear time.
fn Course.follow(self, first: Size, regained: [Size]) -> (Size, Size?) {
  proved require first + 1 < @levels.size and regained.size == @levels.size
  proved require every later in first + 1..regained.size { @stays_below(later, regained[later]) }
  claim @stays_below(first, result.0)
  claim if result.1 is some(end) {
    first < end < @levels.size and @extra(first, end) is some(extra) and extra.abs() <= 2 * @noise
  } else if result.0 < @levels.size and @extra(first, result.0) is some(extra) {
    extra > 2 * @noise
  } else {
    true
  }

  claim every end in 0..@levels.size {
    if @is_back(first, end) { result.1 is some(closest) and closest >= end }
  }

  var at = first + 1, closest: Size? = none, least_miss = 2 * @noise + 1
  while at < @levels.size {
    invariant if closest is some(end) {
      first + 1 < end < at
        and least_miss == @levels[first] - @levels[end]
        and 0 <= least_miss <= 2 * @noise
        and @extra(first, end) is not none
    } else {
      least_miss == 2 * @noise + 1
    }

    if @extra(first, at) is some(extra) and extra.abs() < least_miss {
      closest = at
      least_miss = extra.abs()
    }

    if @levels[at] >= @levels[first] { break }
    at = regained[at]
  }

  (at, closest)
}

spec fn Course.is_near(self, stretch: Stretch) -> Bool {
  Stretch { first, end, extra, ending, .. } = stretch
  first < end < @levels.size
    and end <= @scans.size
    and @scans[first] == @scans[end - 1]
    and @levels[end] > @levels[end - 1]
    and ending == :near
    and extra == @levels[end] - @levels[first]
    and 0 < extra.abs() <= 24
    and any at in first..end { 50 * extra.abs() <= @levels[first] - @levels[at] }
}

// Returns the near stretches in order, with the longest first of those that begin together. A
// longer one has to come closer, or else gain too much to be drift, which may be one more light
// thing.
fn Course.near_stretches(self, regained: [Size]) -> List<Stretch> {
  proved require regained.size == @levels.size and @levels.size == @scans.size + 1
  proved require every from, until in regained { @stays_below(from, until) }
  claim every stretch in result { @is_near(stretch) }

  // Where the scale is lightest between each change and its regaining.
  var lowest = List.filled_by(@levels.size, at => Size(at)), found = List<Stretch>()
  for first in reverse 0..@scans.size {
    invariant every from, low in lowest { from <= low < regained[from] }
    invariant every from in 0..first { lowest[from] == from }

    start = @levels[first]
    var at = first + 1, previous = -largest_drift - 1
    while at < @levels.size {
      invariant first <= lowest[first] < at <= regained[first]

      if @extra(first, at) is some(difference)
          and difference.abs() > 2 * @noise
          and is_within_leeway(difference, start - @levels[lowest[first]])
          and (difference.abs() < previous.abs() or difference - previous > largest_drift) {
        found.push(Stretch { first, end: at, start, extra: difference, ending: :near })
        previous = difference
      }

      if @levels[at] >= start { break }
      if @levels[lowest[at]] < @levels[lowest[first]] { lowest[first] = lowest[at] }
      at = regained[at]
    }
  }

  found.reversed()
}

// Each list but `near` has an entry for each change. One stretch may lie inside another, but they
// don't overlap otherwise.
pub type Stretches {
  // The exact stretches, under their first changes, and whether each change is in one.
  pub readonly exact: List<Stretch?>,
  pub readonly is_in_exact: List<Bool>,
  // The heavier ones, and whether each change is in one that has the look of a packing.
  pub readonly heavier: List<Stretch?>,
  pub readonly may_be_packing: List<Bool>,
  // The near ones are in order, and the longest comes first of those that begin together.
  pub readonly near: List<Stretch>,
}

// Weight comes off with the change `first`, and is back with `last`. That leaves the scale within
// twice the noise of where it began, and closer than at any time in between.
pub spec fn comes_back(changes: [Change], first: Int, last: Int, noise: Int) -> Bool {
  start = changes[..first].sum(change => change.grams)
  miss = (changes[..last + 1].sum(change => change.grams) - start).abs()
  miss <= 2 * noise and every count in first + 1..last + 1 {
    changes[..count].sum(change => change.grams) < start - miss
  }
}

pub spec fn gained(changes: [Change], first: Int, end: Int) -> Int {
  changes[..end].sum(change => change.grams) - changes[..first].sum(change => change.grams)
}

// The stretch ends with a gain, which leaves the scale as it began, or else out by at most 24 g and
// 2% of what was off at some point, or else up to a bag heavier.
pub spec fn Stretch.describes(self, changes: [Change], noise: Int) -> Bool {
  @first < @end <= changes.size
    and changes[@end - 1].grams > 0
    and @extra == gained(changes, @first, @end)
    and match @ending {
      :exact => @extra.abs() <= 2 * noise
      :near => @extra.abs() <= 24
        and any at in @first..@end { 100 * @extra.abs() <= -2 * gained(changes, @first, at) }
      :heavier => 2 * noise < @extra <= heaviest_bag
    }
}

// Each stretch is listed under its first change, and has no scan in it.
pub spec fn are_real(
  found: [Stretch?],
  ending: Ending,
  changes: [Change],
  scans: [Int],
  noise: Int,
) -> Bool {
  every first, entry in found {
    if entry is some(stretch) {
      stretch.first == first
        and stretch.ending == ending
        and stretch.describes(changes, noise)
        and scans.get(first) == scans.get(stretch.end - 1)
    }
  }
}

proof fn Course.near_describes(self, stretch: Stretch, changes: [Change]) {
  require @is_near(stretch) and @levels.size == changes.size + 1
  require every count, level in @levels { level == changes[..count].sum(change => change.grams) }
  claim stretch.describes(changes, @noise)
}

fn levels_of(changes: [Change]) -> List<Int> {
  claim result.size == changes.size + 1
  claim every count, level in result { level == changes[..count].sum(change => change.grams) }
  claim every index, change in changes { result[index + 1] == result[index] + change.grams }

  var levels: List<Int> = [0]
  for index, change in changes { levels.push(levels[index] + change.grams) }
  levels
}

// `scans` has how many scans there had been by each change.
pub fn Stretches.new(changes: [Change], scans: [Int], noise: Noise) -> Stretches {
  require scans.size == changes.size

  // No stretch is missed.
  claim every last in 0..changes.size {
    every first in 0..last {
      if scans[first] == scans[last] and comes_back(changes, first, last, noise) {
        every index in first..last + 1 { result.is_in_exact.get(index) == true }
      }
    }
  }

  // Nor is a weight that goes straight back, however light it is.
  claim every index in 1..changes.size {
    if scans[index - 1] == scans[index]
        and changes[index - 1].grams < 0 < changes[index].grams
        and (changes[index - 1].grams + changes[index].grams).abs() <= 2 * noise {
      result.is_in_exact.get(index) == true
    }
  }

  // And none is made up.
  claim are_real(result.exact, :exact, changes, scans, noise)
  claim are_real(result.heavier, :heavier, changes, scans, noise)
  claim every stretch in result.near {
    stretch.describes(changes, noise) and scans.get(stretch.first) == scans.get(stretch.end - 1)
  }

  levels = levels_of(changes)
  course = Course { levels, scans, noise }
  var regained = List.filled(levels.size, Size(levels.size))
  var exact = List<Stretch?>.filled(changes.size, none)
  var heavier = List<Stretch?>.filled(changes.size, none)
  for first in reverse 0..changes.size {
    invariant are_real(exact, :exact, changes, scans, noise)
    invariant are_real(heavier, :heavier, changes, scans, noise)
    invariant every later in first..levels.size { course.stays_below(later, regained[later]) }
    invariant every later in first..changes.size {
      every end in 0..levels.size {
        if course.is_back(later, end) { exact[later] is some(stretch) and stretch.end >= end }
      }
    }

    (at, closest) = course.follow(first, regained)
    regained[first] = at
    start = levels[first]
    if closest is some(end) {
      exact[first] = Stretch { first, end, start, extra: levels[end] - start, ending: :exact }
    } else if at < levels.size and course.extra(first, at) is some(bag) and bag <= heaviest_bag {
      heavier[first] = Stretch { first, end: at, start, extra: bag, ending: :heavier }
    }
  }

  is_in_exact = covered_by(exact, _ => true)
  near = course.near_stretches(regained).filter(stretch => not is_in_exact[stretch.first])
  prove every stretch in near { stretch.describes(changes, noise) } by {
    course.near_describes(stretch, changes)
  }

  Stretches {
    exact,
    is_in_exact,
    heavier,
    may_be_packing: covered_by(heavier, stretch => looks_like_packing(stretch, changes)),
    near,
  }
}

// Returns the next change after a stretch that has no bag, if that's one going down last. `scans`
// has how many scans there had been by each change.
fn Stretch.last_bag(self, changes: [Change], scans: [Int]) -> Int? {
  // A scale that only crept down wasn't being packed. One that ends light hasn't been heavier yet,
  // so a bag after that ends a heavier stretch, which is ruled on as a whole.
  may_have_one = if @ending == :near { @extra > 0 } else { changes[@first].grams < -largest_drift }
  if not may_have_one { return none }

  next = @end + try changes[@end..].find_where(change => change.grams != 0)
  is_bag = changes[next].grams > largest_drift
    and lightest_bag <= @extra + changes[next].grams <= heaviest_bag
    and scans[next] == scans[@first]
  if is_bag { next } else { none }
}

// Returns the changes that make the scale a bag heavier just after everything has gone back, in an
// exact stretch or in one of the `near` ones.
pub fn Stretches.last_bags(self, near: [Stretch], changes: [Change], scans: [Int]) -> Set<Int> {
  var found = Set.of(@exact.filter_map(each => (try each).last_bag(changes, scans)))
  found.extend(near.filter_map(stretch => stretch.last_bag(changes, scans)))
  found
}

// The bag may not show in full until one more light thing has gone back.
fn looks_like_packing(stretch: Stretch, changes: [Change]) -> Bool {
  bag = stretch.extra
  next = changes.get(stretch.end)?.grams else 0
  changes[stretch.first].grams < -largest_drift
    and (bag >= lightest_bag or lightest_bag <= bag + next <= heaviest_bag)
}

fn covered_by(starting: [Stretch?], counts: fn(Stretch) -> Bool) -> List<Bool> {
  claim result.size == starting.size
  claim every first, found in starting {
    if found is some(stretch) and counts(stretch) {
      every index in first..min(stretch.end, starting.size) { result[index] }
    }
  }

  var is_covered = List<Bool>(), until = 0
  for index, found in starting {
    invariant is_covered.size == index
    invariant every first, earlier in starting[..index] {
      if earlier is some(stretch) and counts(stretch) {
        stretch.end <= until and every inner in first..min(stretch.end, index) { is_covered[inner] }
      }
    }

    if found is some(stretch) and counts(stretch) { until = max(until, stretch.end) }
    is_covered.push(index < until)
  }

  is_covered
}
