// Finds the extra weight that went down with an item, and was then taken off.

part of matching

// Whether a lift fits something that was on the scale before the turn. In a look ahead, that may
// not be in the books yet. Repacking may move any group of things.
fn Scene.lifts_other_things(self, books: Bagging, turn: Turn, lift: Int) -> Bool {
  grams = -@changes[lift].grams
  unbooked = @changes[books.steps.size..turn.index]
  if @fitting_lift(books, grams) is not none
      or unbooked.any(change => weighs_the_same(change.grams, grams, @noise)) {
    return true
  }

  if @is_lasting(lift) and not @stretches.may_be_packing[lift] { return false }

  on_scale = recent_things(books, is_on_scale: true)
  not unbooked.is_empty() or closest_group(books, on_scale, grams, @noise) is not none
}

// An item that was just scanned, and the extra weight that the next change lifts. A repacking that
// doesn't begin by lifting that is passed over.
fn Scene.item_with_extra(self, books: Bagging, turn: Turn) -> Move? {
  claim if result is some(move) { is_from(move, turn.waiting) and move.returned.is_empty() }
  claim if result is some(move) { move.added.sum(thing => thing.grams) == turn.grams }

  var is_next = true
  for index in @changes_from(turn.index + 1, turn.scans) {
    extra = -@changes[index].grams
    if extra == 0 { continue }
    grams = turn.grams - extra
    if (is_next or @is_lasting(index))
        and extra > 0
        and grams > @noise
        and @best_fit(turn.burst(), grams) is some(scan)
        and not @lifts_other_things(books, turn, index) {
      return Move {
        added: [Thing { kind: :item(scan), grams }, Thing { kind: :unscanned, grams: extra }],
      }
    }

    if @is_lasting(index) { break }
    is_next = false
  }

  none
}

// Returns an item with extra weight to take in place of the `guess`, which goes by the gain alone.
fn Scene.extra_instead_of(self, books: Bagging, turn: Turn, guess: Kind) -> Move? {
  claim if result is some(move) { is_from(move, turn.waiting) and move.returned.is_empty() }
  claim if result is some(move) { move.added.sum(thing => thing.grams) == turn.grams }

  var move = try @item_with_extra(books, turn)
  scan = move.scans()[0]
  unbagged = if guess is :unscanned and @is_last_chance(books, turn, scan) {
    some(scan)
  } else {
    none
  }

  move.form = :with_extra(guess, unbagged)
  move
}

// Whether it's the last scan, and no later placement could be its item.
fn Scene.is_last_chance(self, books: Bagging, turn: Turn, scan: Size) -> Bool {
  scan == turn.waiting[0]
    and not books.things.last_items(reach).any(thing => thing.kind is :item(later) and later > scan)
    and not turn.later.any(change => @fits(scan, change.grams))
}
