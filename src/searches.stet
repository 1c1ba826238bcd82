// Searches the latest things and lifts of a sale for those that make up a weight.

import ./bagging { Bagging, Move, Step, Thing, are_placed, is_ascending }
import ./scale { Noise }

// How many scans, things or changes a search goes through. It's more than a bagging area holds, and
// keeps a log whose sales have run together from taking quadratic time.
pub const reach = 100

// Whether two weighings on one scale could be of the same things. Each is a difference of two
// readings, and a load reads a little differently in another spot.
pub fn weighs_the_same(a: Int, b: Int, noise: Noise) -> Bool {
  (a - b).abs() <= 2 * noise + max(a, b) / 50
}

pub fn recent_things(books: Bagging, is_on_scale: Bool) -> List<Size> {
  claim are_placed(books.things, result, is_on_scale) and result.size <= reach

  var found = List<Size>()
  for index in max(books.things.size - reach, 0)..books.things.size {
    invariant are_placed(books.things, found, is_on_scale) and every each in found { each < index }

    if books.things[index].is_on_scale == is_on_scale { found.push(index) }
  }

  found
}

pub spec fn is_group_from(found: List<Size>?, among: [Size]) -> Bool {
  if found is some(group) {
    is_ascending(group) and every thing in group { among.has(thing) }
  }
}

// The closest of the groups that it is offered. The last wins a tie, since it's on top.
type Search { grams: Int, noise: Noise, best: List<Size>? = none, miss: Int = Int.max_value() }

fn Search.offer(edit self, group: [Size], grams: Int) {
  miss = (grams - @grams).abs()
  if miss <= @miss and weighs_the_same(grams, @grams, @noise) {
    @best = copy group
    @miss = miss
  }
}

pub fn find_one(things: [Thing], among: [Size], grams: Int, noise: Noise) -> List<Size>? {
  proved require is_ascending(among)
  claim is_group_from(result, among)

  var search = Search { grams, noise }
  for thing in among { search.offer([thing], things[thing].grams) }
  search.best
}

// Looks for one thing, then for a bagful that was packed in a row, and then for any two.
pub fn find_group(things: [Thing], among: [Size], grams: Int, noise: Noise) -> List<Size>? {
  proved require is_ascending(among)
  claim is_group_from(result, among)

  if find_one(things, among, grams, noise) is some(one) { return one }

  weights = among.map(thing => things[thing].grams)
  var search = Search { grams, noise }
  for first in 0..among.size {
    var total = weights[first]
    for last in first + 1..among.size {
      total += weights[last]
      search.offer(among[first..last + 1], total)
    }
  }

  if search.best is not none { return search.best }

  for second in 0..among.size {
    for first in 0..second {
      search.offer([among[first], among[second]], weights[first] + weights[second])
    }
  }

  search.best
}

// What one change lifted, and is still off the scale.
pub data Handful { things: List<Size>, grams: Int, lifted_at: Moment, is_bagful: Bool }

const most_held_loose = 3

pub spec fn are_off(handfuls: [Handful], things: [Thing]) -> Bool {
  every handful in handfuls { are_placed(things, handful.things, is_on_scale: false) }
}

// The latest comes first. They leave out voided items, unless `with_voided`.
pub fn recent_handfuls(books: Bagging, with_voided: Bool) -> List<Handful> {
  claim are_off(result, books.things)
  claim every handful in result { not handful.things.is_empty() }

  var found = List<Handful>()
  for step in reverse books.steps.last_items(reach) {
    if step.move.lifted.is_empty() { continue }
    lifted = step.move.lifted_load()
    things = lifted.filter(thing => {
      not books.things[thing].is_on_scale and (with_voided or books.standing(thing) != :voided)
    })

    if things.is_empty() { continue }
    found.push(Handful {
      things,
      grams: if things == lifted {
        -step.change.grams
      } else {
        things.sum(thing => books.things[thing].grams)
      },
      lifted_at: step.change.settled,
      is_bagful: lifted.size > most_held_loose
        or lifted.any(thing => books.things[thing].kind is :bag),
    })
  }

  found
}

pub fn find_handful(among: [Handful], grams: Int, noise: Noise) -> List<Size>? {
  claim if result is some(things) {
    any handful in among { handful.things == things }
  }

  among.first_where(handful => weighs_the_same(handful.grams, grams, noise))?.things
}

// Returns the things that the shopper could hold loose, and so put back in any order. That leaves
// out a bagful, which tends to go back whole or stay in the trolley.
pub fn loose_things(books: Bagging, among: [Handful]) -> List<Size> {
  claim are_placed(books.things, result, is_on_scale: false)

  recent_things(books, is_on_scale: false).filter(thing => {
    among.first_where(handful => handful.things.has(thing)) is some(handful)
      and not handful.is_bagful
  })
}
