// Decides whether a stretch that ends a little heavier is goods being packed into an own bag.

part of matching

// A bag that goes down early makes the scale heavier before the lightest things are back. This
// takes in the gains that could be those things.
fn Scene.with_stragglers(self, books: Bagging, stretch: Stretch) -> Stretch {
  claim if stretch.ending == :heavier and is_real(stretch, @changes, @scan_times, @noise) {
    is_real(result, @changes, @scan_times, @noise)
  }

  on_scale = recent_things(books, is_on_scale: true)
  scans = @scans_by(@changes[stretch.first].settled)
  var end = stretch.end, bag = stretch.extra
  while @changes.get(end) is some(change)
      and 0 < change.grams <= heaviest_bag - bag
      and @scans_by(change.settled) == scans
      and find_group(books.things, on_scale, change.grams, @noise) is not none {
    end += 1
    bag += change.grams
  }

  Stretch { ..stretch, end, extra: bag }
}

// Whether the weight fits an item that isn't bagged yet, which may be the next to be scanned.
fn Scene.is_awaited(self, books: Bagging, turn: Turn) -> Bool {
  turn.waiting.any(scan => @fits(scan, turn.grams)) or @late_scan(books, turn) is not none
}

// Where the sale stands at one of the stretch's changes. An item that's too light to weigh is never
// seen to be bagged, so it would otherwise deny the leeway for the rest of its sale.
fn Scene.turn_in(self, books: Bagging, stretch: Stretch, index: Int) -> Turn {
  var turn = @turn(books, index)
  if stretch.ending == :near { turn.waiting.retain(scan => not @is_too_light(scan)) }
  turn
}

// Whether the extra weight may be goods that weren't on the scale before.
fn Scene.extra_may_be_goods(self, books: Bagging, stretch: Stretch) -> Bool {
  grams = stretch.extra
  if grams <= 0 { return false }

  unscanned =
    recent_things(books, is_on_scale: false).filter(thing => books.things[thing].kind is :unscanned)
  @is_awaited(books, Turn { ..@turn_in(books, stretch, stretch.end - 1), grams })
    or find_one(books.things, unscanned, grams, @noise) is not none
}

fn Scene.change_may_be_goods(self, books: Bagging, stretch: Stretch, index: Int) -> Bool {
  if @changes[index].grams <= 0 { return false }
  turn = @turn_in(books, stretch, index)
  @is_awaited(books, turn) or @fresh_items(books, turn) is not none
}

// Returns the first of the stretch's changes that may be such goods.
fn Scene.find_goods(self, books: Bagging, stretch: Stretch) -> Int? {
  for index in stretch.first..stretch.end {
    if @change_may_be_goods(books, stretch, index) { return index }
  }

  none
}

// Books the next change as it would be with no new bag, unless that adds something. A repacking
// that begins with it is booked whole, since it puts back only what it lifts.
fn Scene.try_putting_back(self, edit books: Bagging) -> Bool {
  proved require @has_real_stretches()
  claim (old books.steps).is_prefix_of(books.steps) and identical(books.receipt, old books.receipt)
  claim every step in books.steps[old books.steps.size..] { adds_no_item(step.move) }

  index = books.steps.size
  if @stretches.exact[index] is some(inner) and @stretches.is_in_exact[index] {
    moves = @regroup(books, inner).moves
    for offset, move in moves {
      invariant books.things == replayed(old books.things, moves[..offset])

      books.apply(@changes[index + offset], move)
    }

    return true
  }

  move = if @leeway.changes.has(index) { Move {} } else { @explain(books, index) }
  if not move.added.all(thing => thing.kind is :unidentified) { return false }
  books.apply(@changes[index], move)
  true
}

// Whether everything goes back and nothing is new if there's no bag, as when a heavy load reads a
// little more in another spot. It tries that on the books, and takes it back.
fn Scene.is_all_put_back(self, edit books: Bagging, stretch: Stretch) -> Bool {
  proved require @has_real_stretches()
  claim books.steps == old books.steps and books.things == old books.things
  claim identical(books.receipt, old books.receipt)

  first = books.steps.size
  on_scale = recent_things(books, is_on_scale: true)
  off_scale = recent_things(books, is_on_scale: false)
  has_voids = not @voids_in(books, stretch).is_empty()
  end = @with_stragglers(books, stretch).end
  while books.steps.size < end {
    if not @try_putting_back(edit books) { break }
  }

  // The trial can't see what a void does to the later loads. So with one, it's trusted only where
  // goods that were lifted earlier make up the weight.
  is_put_back = books.steps.size >= stretch.end
    and on_scale.all(thing => books.things[thing].is_on_scale)
    and (not has_voids or off_scale.any(thing => books.things[thing].is_on_scale))
  while books.steps.size > first {
    invariant books.steps.size >= first and books.steps[..first] == old books.steps
    invariant every step in books.steps[first..] { adds_no_item(step.move) }

    books.undo()
  }

  is_put_back
}

fn Scene.needs_bag(self, edit books: Bagging, stretch: Stretch) -> Bool {
  proved require @has_real_stretches()

  not @extra_may_be_goods(books, stretch)
    and @find_goods(books, stretch) is none
    and not @is_all_put_back(edit books, stretch)
}

// Whether a stretch begins with a real lift, and its extra weight could be a bag.
fn Scene.could_be_packing(self, books: Bagging, stretch: Stretch) -> Bool {
  @explain_loss(books, -@changes[stretch.first].grams) != Move {}
    and @with_stragglers(books, stretch).extra >= lightest_bag
}

// Returns the stretch and any stragglers with their moves, or none if there's no new bag.
fn Scene.packing(self, edit books: Bagging, stretch: Stretch) -> Regrouped? {
  proved require @has_real_stretches()
  proved require stretch.ending == :heavier and is_real(stretch, @changes, @scan_times, @noise)
  claim books.steps == old books.steps and books.things == old books.things
  claim identical(books.receipt, old books.receipt)
  claim if result is some(packed) { @can_book(books, packed) }

  if not @needs_bag(edit books, stretch) { return none }

  longer = @with_stragglers(books, stretch)
  if longer != stretch and @needs_bag(edit books, longer) {
    packed = @regroup(books, longer)
    stragglers = packed.moves[stretch.end - stretch.first..]
    if (@outranks_leeway(packed, stretch)
          or packed.moves.all(move => move.form != :nameless_repacking))
        and stragglers.all(move => move.added.is_empty() and not move.returned.is_empty()) {
      return packed
    }
  }

  if stretch.extra < lightest_bag { none } else { @regroup(books, stretch) }
}
