// Where a change fits either a voided item or a paid one, the voided one is taken to be off the
// scale afterward. So a loss favors voided items, and a gain favors paid ones.

import ./bagging { Standing, Thing, is_ascending }
import ./scale { Noise }
import ./searches { find_group, is_group_from }

// Of the things that a change could move, these are the ones that it favors, and their rivals.
pub type Favor { pub readonly favored: List<Size>, rivals: List<Size> }
  claim is_ascending(@favored)

pub fn Favor.new(movable: [Size], is_loss: Bool, standing: fn(Size) -> Standing) -> Favor {
  proved require is_ascending(movable)
  claim every thing in result.favored { movable.has(thing) }

  voided = movable.filter(thing => standing(thing) == :voided)
  paid = movable.filter(thing => standing(thing) == :paid)
  if is_loss {
    Favor { favored: voided, rivals: paid }
  } else {
    Favor { favored: paid, rivals: voided }
  }
}

// Returns favored things that weigh `grams`, to name in place of a group that has a rival and none
// of them.
pub fn Favor.replacement(
  self,
  things: [Thing],
  group: [Size],
  grams: Int,
  noise: Noise,
) -> List<Size>? {
  claim is_group_from(result, @favored)

  if group.any(thing => @favored.has(thing)) or not group.any(thing => @rivals.has(thing)) {
    return none
  }

  find_group(things, @favored, grams, noise)
}

pub fn insert_in_order(edit group: List<Size>, thing: Size) {
  proved require is_ascending(group) and not group.has(thing)
  claim is_ascending(group) and every each in group { each == thing or (old group).has(each) }

  group.insert(group.partition_point(each => each < thing), thing)
}

// Swaps rivals in the group for favored things, one for one, where its weight still fits. Looser
// trades aren't tried, since in a large pile one of them would nearly always fit by chance.
pub fn Favor.swapped(self, things: [Thing], group: [Size], fits: fn(Int) -> Bool) -> List<Size> {
  proved require is_ascending(group)
  claim is_ascending(result) and every thing in result { group.has(thing) or @favored.has(thing) }
  claim group.is_empty() or not result.is_empty()

  var named = copy group, total = group.sum(thing => things[thing].grams)
  var unused = @favored.filter(thing => not group.has(thing))
  for rival in reverse group {
    invariant every thing in unused { @favored.has(thing) and not named.has(thing) }

    if unused.is_empty() or not @rivals.has(rival) { continue }
    grams = things[rival].grams
    substitute = unused
        .filter(thing => fits(total - grams + things[thing].grams))
        .min_by(thing => (things[thing].grams - grams).abs())
      else continue
    unused.retain(thing => thing != substitute)
    total += things[substitute].grams - grams
    named.retain(thing => thing != rival)
    insert_in_order(edit named, substitute)
  }

  named
}
