// Takes voided items to be off the scale, where the weight of a change by itself allows.

part of matching

fn weight_of(books: Bagging, things: [Size]) -> Int {
  things.sum(thing => books.things[thing].grams)
}

fn has_voided(books: Bagging, things: [Size]) -> Bool {
  things.any(thing => books.standing(thing) == :voided)
}

fn favor_in(books: Bagging, is_loss: Bool) -> Favor {
  claim are_placed(books.things, result.favored, is_on_scale: is_loss)

  movable = recent_things(books, is_on_scale: is_loss)
  Favor.new(movable, is_loss, thing => books.standing(thing))
}

// `closest` is what a loss of `grams` fits best, of all that's on the scale. This returns a fit
// that takes more voided items off, if there is one.
fn Scene.favoring_voided(
  self,
  books: Bagging,
  grams: Int,
  take closest: List<Size>?,
) -> List<Size>? {
  proved require if closest is some(group) { are_placed(books.things, group, is_on_scale: true) }
  claim if result is some(lifted) { are_placed(books.things, lifted, is_on_scale: true) }

  favor = favor_in(books, is_loss: true)
  group = closest else return find_group(books.things, favor.favored, grams, @noise)
  if favor.replacement(books.things, group, grams, @noise) is some(voided) { return voided }

  // A heavy load fits with or without a light item, so the closer is taken.
  var lifted = favor.swapped(books.things, group, total => weighs_the_same(total, grams, @noise))
  rest = grams - weight_of(books, lifted)
  others = favor.favored.filter(thing => not lifted.has(thing))
  if others.min_by(thing => (books.things[thing].grams - rest).abs()) is some(light)
      and (books.things[light].grams - rest).abs() < rest {
    insert_in_order(edit lifted, light)
  }

  lifted
}

// How far the gain is from what the move's things should weigh.
fn Scene.miss_of(self, books: Bagging, move: Move, grams: Int) -> Int {
  together(move.scans().filter_map(scan => @expected[scan]))
    .miss(grams - weight_of(books, move.returned))
}

// Whether `other`, which puts no voided item back, is to be taken in place of `move`, which does.
fn Scene.displaces(self, books: Bagging, turn: Turn, other: Move, move: Move) -> Bool {
  // An item that comes back just before it's scanned again is no new one.
  if other.scans() == [turn.scans] {
    next = @sale.scans[turn.scans]
    return not books.items_among(move.returned).any(item => @sale.scans[item].is_like(next))
  }

  extra = other.returned.filter(thing => not move.returned.has(thing))
  other.scans().any(scan => not move.scans().has(scan))
    or extra.any(thing => books.standing(thing) == :paid)
    or (extra.is_empty()
      and @miss_of(books, other, turn.grams) <= @miss_of(books, move, turn.grams))
}

// A product that's scanned again fits what its voided item weighed, whatever the catalog says.
fn Scene.scanned_again(self, books: Bagging, turn: Turn, move: Move) -> Size? {
  claim if result is some(scan) { turn.waiting.has(scan) }

  [thing] = move.returned else return none
  :item(item) = books.things[thing].kind else return none
  if not move.added.is_empty() { return none }
  turn.waiting.first_where(scan => @sale.scans[scan].is_like(@sale.scans[item]))
}
