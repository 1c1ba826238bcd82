// Finds the settled weight changes in a bagging scale's readings.

// No bagging scale reads a tonne, so a larger number is damage.
pub const max_grams = 1_000_000

// A change this small that fits nothing is the scale's own doing.
pub const largest_drift = 24

pub type Grams = Int where -max_grams <= it <= max_grams
pub type Noise = Int where 0 <= it <= 1000

pub data Reading { at: Moment, grams: Grams }

// The scale has settled once it has stayed within `noise` grams of one reading for `hold`.
pub data Steadiness { noise: Noise = 5, hold: Duration = 500ms }

// The scale left its settled weight at `began`, and came to rest at `settled`, heavier by `grams`.
// That is 0 if it was only bumped.
pub data Change { began: Moment, settled: Moment, grams: Int }

// Whether a change of `grams`, which leaves the scale at `level`, is a lift that empties it.
pub fn empties(grams: Int, level: Int, noise: Noise) -> Bool {
  grams < 0 and level.abs() <= 2 * noise
}

pub spec fn in_time_order<T: Exact>(events: [T], time: fn(T) -> Moment) -> Bool {
  every later, event in events {
    every earlier in 0..later { time(events[earlier]) <= time(event) }
  }
}

// The scale is zeroed as a sale starts, so that's what it reads until it says otherwise.
pub fn final_reading(readings: [Reading]) -> Grams {
  claim result == if readings.is_empty() { 0 } else { readings[readings.size - 1].grams }

  readings.last()?.grams else 0
}

// The readings are in time order. Each stands until the next, and the last stands for good, so a
// scale may report at a steady rate or only when its weight changes.
pub fn settled_changes(readings: [Reading], steadiness: Steadiness) -> List<Change> {
  // No weight is lost, and jitter is never taken for a change.
  claim (final_reading(readings) - result.sum(change => change.grams)).abs() <= steadiness.noise
  claim every change in result { change.grams == 0 or change.grams.abs() > steadiness.noise }

  // Nor is any made up: each change brings the total to what the scale really read.
  claim every index, change in result {
    change.grams == 0
      or any reading in readings { reading.grams == result[..index + 1].sum(each => each.grams) }
  }

  claim if in_time_order(readings, reading => reading.at) {
    in_time_order(result, change => change.settled)
  }

  var changes = List<Change>(), level: Grams = 0, moving_since: Moment? = none
  var run_start = readings.first() else return []
  for index, reading in readings {
    invariant changes.sum(change => change.grams) == level

    // The last reading always ends a steady run.
    invariant if index == readings.size {
      (readings[index - 1].grams - level).abs() <= steadiness.noise
    }

    invariant if in_time_order(readings, each => each.at) {
      in_time_order(changes, change => change.settled)
        and if readings.get(index) is some(next) {
          run_start.at <= next.at
            and (moving_since else next.at) <= next.at
            and every change in changes { change.settled <= run_start.at }
        }
    }

    is_off_level = (reading.grams - level).abs() > steadiness.noise
    if is_off_level and moving_since is none { moving_since = reading.at }

    steady_since = run_start.at
    if readings.get(index + 1) is some(next) {
      if (next.grams - run_start.grams).abs() <= steadiness.noise { continue }
      run_start = next
      if next.at - steady_since < steadiness.hold { continue }
    }

    // This reading ends a steady run that lasted long enough.
    began = moving_since else continue
    grams = if is_off_level { reading.grams - level } else { 0 }
    changes.push(Change { began, settled: max(began, steady_since), grams })
    if is_off_level { level = reading.grams }
    moving_since = none
  }

  changes
}
