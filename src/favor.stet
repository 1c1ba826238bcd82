// Where a change fits either a voided item or a paid one, the voided one is taken to be off the
// scale afterward. So a loss favors voided items, and a gain favors paid ones.

import ./bagging { Standing, Thing }
import ./repacking { find_group }
import ./scale { Noise }

// Of the things that a change could move, these are the ones that it favors, and their rivals.
pub type Favor { pub readonly favored: List<Size>, rivals: List<Size> }

pub fn Favor.new(movable: [Size], is_loss: Bool, standing: fn(Size) -> Standing) -> Favor {
  voided = movable.filter(thing => standing(thing) == :voided)
  paid = movable.filter(thing => standing(thing) == :paid)
  if is_loss {
    Favor { favored: voided, rivals: paid }
  } else {
    Favor { favored: paid, rivals: voided }
  }
}

// Returns favored things that weigh `grams`, to name in place of a group that has a rival and none
// of them.
pub fn Favor.replacement(
  self,
  things: [Thing],
  group: [Size],
  grams: Int,
  noise: Noise,
) -> List<Size>? {
  if group.any(thing => @favored.has(thing)) or not group.any(thing => @rivals.has(thing)) {
    return none
  }

  find_group(things, @favored, grams, noise)
}

// Swaps rivals in the group for favored things, one for one, where its weight still fits. Looser
// trades aren't tried, since in a large pile one of them would nearly always fit by chance.
pub fn Favor.swapped(self, things: [Thing], group: [Size], fits: fn(Int) -> Bool) -> List<Size> {
  var named = copy group, total = group.sum(thing => things[thing].grams)
  var unused = @favored.filter(thing => not group.has(thing))
  for rival in reverse group {
    if unused.is_empty() or not @rivals.has(rival) { continue }
    grams = things[rival].grams
    substitute = unused
        .filter(thing => fits(total - grams + things[thing].grams))
        .min_by(thing => (things[thing].grams - grams).abs())
      else continue
    unused.retain(thing => thing != substitute)
    total += things[substitute].grams - grams
    named.retain(thing => thing != rival)
    named.insert(named.partition_point(thing => thing < substitute), substitute)
  }

  named
}
