// Where a change fits either a voided item or a paid one, the voided one is taken to be off the
// scale afterward. So a loss favors voided items, and a gain favors paid ones.

import ./bagging { Standing, Thing }

// Of the things that a change could move, these are the ones that it favors, and their rivals.
pub type Favor { things: [Thing], pub readonly favored: List<Size>, rivals: List<Size> }

pub fn Favor.new(
  things: [Thing],
  movable: [Size],
  is_loss: Bool,
  standing: fn(Size) -> Standing,
) -> Favor {
  from things

  voided = movable.filter(thing => standing(thing) == :voided)
  paid = movable.filter(thing => standing(thing) == :paid)
  if is_loss {
    Favor { things, favored: voided, rivals: paid }
  } else {
    Favor { things, favored: paid, rivals: voided }
  }
}

// Whether any favored things that fit the change are to be named in place of all of these.
pub fn Favor.is_against(self, group: [Size]) -> Bool {
  group.any(thing => @rivals.has(thing)) and not group.any(thing => @favored.has(thing))
}

// Swaps rivals in the group for favored things, one for one, where its weight still fits. Looser
// trades aren't tried, since in a large pile one of them would nearly always fit by chance.
pub fn Favor.swapped(self, group: [Size], fits: fn(Int) -> Bool) -> List<Size> {
  var named = copy group, total = group.sum(thing => @things[thing].grams)
  for rival in reverse group {
    if not @rivals.has(rival) { continue }
    grams = @things[rival].grams
    substitute = @favored
        .filter(thing => fits(total - grams + @things[thing].grams) and not named.has(thing))
        .min_by(thing => (@things[thing].grams - grams).abs())
      else continue
    total += @things[substitute].grams - grams
    named.retain(thing => thing != rival)
    named.insert(named.partition_point(thing => thing < substitute), substitute)
  }

  named
}
