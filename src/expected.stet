// What a scanned item, or a few together, should weigh on a lane's scale.

import ./catalog { Listed }
import ./scale { Noise }

// `listed` is the weight that the lane went by. `likely` differs from it if the catalog or the
// scale is known to be wrong. Either may turn up, since old stock can sit beside a new pack size.
// Each has its own tolerance.
pub data Expected { listed: Int, likely: Int, tolerance: Int, likely_tolerance: Int }

pub fn Expected.as_listed(listed: Listed) -> Expected {
  Listed { grams, tolerance } = listed
  Expected { listed: grams, likely: grams, tolerance, likely_tolerance: tolerance }
}

pub fn Expected.plus(self, other: Expected) -> Expected {
  Expected {
    listed: @listed + other.listed,
    likely: @likely + other.likely,
    tolerance: @tolerance + other.tolerance,
    likely_tolerance: @likely_tolerance + other.likely_tolerance,
  }
}

pub fn together(parts: [Expected]) -> Expected {
  claim result.likely == parts.sum(part => part.likely)

  var total = Expected { listed: 0, likely: 0, tolerance: 0, likely_tolerance: 0 }
  for part in parts { total = total.plus(part) }
  total
}

pub fn Expected.miss(self, grams: Int) -> Int {
  min((grams - @listed).abs(), (grams - @likely).abs())
}

pub fn Expected.fits(self, grams: Int) -> Bool {
  (grams - @listed).abs() <= @tolerance or (grams - @likely).abs() <= @likely_tolerance
}

// Whether the scale's jitter could hide it.
pub fn Expected.is_too_light(self, noise: Noise) -> Bool { @likely <= 2 * noise }

// Whether a weight that doesn't fit could still be this item.
pub fn Expected.resembles(self, grams: Int) -> Bool { @miss(grams) <= @likely / 2 }
