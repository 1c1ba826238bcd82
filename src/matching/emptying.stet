// An empty scale holds nothing, whatever the lifts that led to it were taken for.

part of matching

// `move` is what a lift of `grams` fits. This takes everything else off too.
fn Scene.emptying(self, books: Bagging, move: Move, grams: Int) -> Move {
  proved require move.is_possible(books.things) and move.returned.is_empty()
  proved require every thing in move.added { thing.is_on_scale }
  claim result.is_possible(books.things)
    and result.returned.is_empty()
    and not result.is_repacking()
  claim result.added.is_empty() or result.added == move.added
  claim holds_nothing(result.applied_to(books.things))

  var lifted = books.things_on_scale()
  if weighs_the_same(known_weight(books, lifted), grams, @noise) and not lifted.is_empty() {
    return Move { lifted, form: :emptying }
  }

  lifted.extend(bagging.positions(books.things.size, move.added.size))
  if lifted.is_empty() { return Move {} }
  form: Form = if lifted == move.lifted { :emptying } else { :emptying_the_rest(move.lifted) }
  Move { added: move.added, lifted, form }
}

// An unidentified load is made of other things, so it has no weight of its own.
fn known_weight(books: Bagging, things: [Size]) -> Int {
  things.sum(thing => if books.is_unidentified(thing) { 0 } else { books.things[thing].grams })
}

// Returns the things that were found to have left when the scale was first emptied after the
// thing's lift, and that are still off. They may have left with it.
fn missed_since_lift(books: Bagging, thing: Size) -> List<Size> {
  claim are_placed(books.things, result, is_on_scale: false)

  emptying = books.steps[books.last_lift(thing)..].first_where(step => step.move.is_emptying())
    else return []
  :emptying_the_rest(weighed) = emptying.move.form else return []
  emptying.move.lifted.filter(each => not books.things[each].is_on_scale and not weighed.has(each))
}

// Returns the things that must have been in a load that goes back after the scale was emptied. If
// it's unidentified and no group of them fits, it may have any of them, so it brings them all.
fn Scene.contents(self, books: Bagging, move: Move, grams: Int) -> List<Size> {
  claim are_placed(books.things, result, is_on_scale: false)
  claim every thing in result { not move.returned.has(thing) }

  first = move.returned.first() else return []
  unidentified = move.returned.first_where(thing => books.is_unidentified(thing))
  missed =
    missed_since_lift(books, unidentified else first).filter(thing => not move.returned.has(thing))
  if missed.is_empty() { return [] }

  // This goes by the whole scale, since the earlier loads may each have been a little out.
  rest = books.level
    + grams
    - move.added.sum(thing => thing.grams)
    - known_weight(books, books.things_on_scale() + move.returned)
  if unidentified is none and rest <= 2 * @noise { return [] }

  weight = known_weight(books, missed)
  if weight <= rest or weighs_the_same(weight, rest, @noise) { return missed }
  known = missed.filter(thing => not books.is_unidentified(thing))
  if closest_group(books, known, rest, @noise) is some(group) {
    return missed.filter(thing => group.has(thing))
  }

  if unidentified is none { [] } else { missed }
}

fn Scene.with_contents(self, books: Bagging, take move: Move, grams: Int) -> Move {
  proved require can_explain_gain(move, books, grams)
  claim can_explain_gain(result, books, grams) and result.added == move.added

  var returned = @contents(books, move, grams)
  if returned.is_empty() or move.returned.is_empty() { return move }
  for done, thing in move.returned {
    invariant are_placed(books.things, returned, is_on_scale: false) and not returned.is_empty()
    invariant every later in move.returned[done..] { not returned.has(later) }

    insert_in_order(edit returned, thing)
  }

  Move { added: move.added, returned, form: :with_contents(move.returned) }
}
