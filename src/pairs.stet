// Looks for two things bagged together among all the waiting scans, before a shopper is blamed.

part of matching

fn Scene.waiting_parts(self, turn: Turn, first: Int) -> List<Part> {
  claim every part in result { turn.waiting.has(part.scan) }
  claim result.all_distinct(part => part.scan)

  var parts = List<Part>()
  for scan in turn.waiting {
    if scan < first { break }
    parts.push(Part { scan, expected: @expected[scan] else continue })
  }

  parts
}

// Two of the scans from `first` on, unless both items go down by themselves later.
fn Scene.any_pair(self, books: Bagging, turn: Turn, first: Int = 0) -> Move? {
  claim if result is some(move) { is_from(move, turn.waiting) and move.returned.is_empty() }
  claim if result is some(move) { move.added.sum(thing => thing.grams) == turn.grams }

  // Looking ahead is slow, and most such weights fit no pair.
  parts = @waiting_parts(turn, first)
  if best_pair(parts, turn.grams, (_, _) => true) is none { return none }

  alone = Set.of(@look_ahead(books, turn, :any_order, _ => true).bagged)
  pair = try (best_pair(parts, turn.grams, (a, b) => not alone.has(a) and not alone.has(b))
    else best_pair(parts, turn.grams, (a, b) => not alone.has(a) or not alone.has(b)))
  placing_together(pair, turn.grams)
}

// Returns a pair to take in place of a move that calls the gain unscanned or misweighed. Unscanned
// weight that was lifted is still taken to go back, unless the pair was scanned since.
fn Scene.pair_instead(self, books: Bagging, turn: Turn, move: Move) -> Move? {
  claim if result is some(pair) { is_from(pair, turn.waiting) and pair.returned.is_empty() }
  claim if result is some(pair) { pair.added.sum(thing => thing.grams) == turn.grams }

  if move.returned.first_where(thing => books.things[thing].kind is :unscanned) is some(thing) {
    lift = books.steps[books.last_lift(thing)].change
    return @any_pair(books, turn, first: @scans_by(lift.settled))
  }

  [thing] = move.added else return none
  is_blamed = match thing.kind {
    :unscanned => true
    :item(scan) => @expected[scan] is some(expected) and not expected.fits(thing.grams)
    :bag | :unidentified => false
  }

  if is_blamed { @any_pair(books, turn) } else { none }
}
