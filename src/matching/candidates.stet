// Some of the things that a gain could be. gains.stet says which of them wins.

part of matching

fn placing(kind: Kind, grams: Int) -> Move { Move { added: [Thing { kind, grams }] } }

fn returning(take things: List<Size>) -> Move { Move { returned: things } }

// One item or several, from those that were just scanned.
fn Scene.fresh_items(self, books: Bagging, turn: Turn) -> Move? {
  claim if result is some(move) { is_from(move, turn.waiting) and move.returned.is_empty() }
  claim if result is some(move) { move.added.sum(thing => thing.grams) == turn.grams }

  if best_group(@spare_parts(turn), turn.grams) is some(group)
      and not @has_close_rival(books, turn, group) {
    return placing_together(group, turn.grams)
  }

  placing(:item(try @best_fit(turn.burst(), turn.grams)), turn.grams)
}

// Many shoppers put their first item in their bag, and then put the bag down.
fn Scene.item_in_bag(self, books: Bagging, turn: Turn) -> Move? {
  claim if result is some(move) { is_from(move, turn.waiting) and move.returned.is_empty() }
  claim if result is some(move) { move.added.sum(thing => thing.grams) == turn.grams }

  [scan] = turn.waiting else return none
  expected = try @expected[scan]
  bag = turn.grams - expected.likely
  if not (lightest_bag <= bag <= heaviest_bag) or turn.later_fits(scan, expected) > 0 {
    return none
  }

  if @is_bagged_in_turn(books, turn, scan) { return none }

  Move {
    added: [Thing { kind: :item(scan), grams: expected.likely }, Thing { kind: :bag, grams: bag }],
  }
}

// Returns the next scan, if the weight fits it and what's put down after it leaves it over.
fn Scene.late_scan(self, books: Bagging, turn: Turn) -> Size? {
  claim if result is some(scan) { books.is_waiting(scan) }

  scan = turn.scans
  scanned = try @scan_times.get(scan)
  if not books.is_waiting(scan) or @is_too_light(scan) or not @fits(scan, turn.grams) {
    return none
  }

  if @will_take_over(books, turn) { return none }

  next = @next_lasting(scanned) else return scan
  scans = @scans[next]
  coming = waiting_scans(books, min(scans, scan + reach))
  forecast = @forecast(books, coming, scans)

  // Each scan that fits can take one of the placements, and so can each such weight that's lifted.
  var takers = @lifts_that_fit(scan, next, scans)
  for other in scan..min(scans, scan + reach) {
    if @fits(other, turn.grams) and (other == scan or forecast.allows(other, @changes[next])) {
      takers += 1
    }
  }

  placements = @placements(next, scans)
    .count(index => @fits(scan, @changes[index].grams) and forecast.allows(scan, @changes[index]))
  is_left_over =
    placements < takers and (placements > 0 or not @is_bagged_in_turn(books, turn, scan))
  if is_left_over { scan } else { none }
}

fn weighs_like_a_bag(turn: Turn) -> Bool {
  lightest_bag <= turn.grams <= if turn.scans == 0 { heaviest_opening_bag } else { heaviest_bag }
}

// The last handful may go back on along with a new item.
fn Scene.item_with_handful(self, turn: Turn, handfuls: [Handful]) -> Move? {
  claim if result is some(move) { is_from(move, turn.waiting) }
  claim if result is some(move) {
    any handful in handfuls { handful.things == move.returned }
  }

  handful = try handfuls.first()
  grams = turn.grams - handful.grams
  if grams <= largest_drift { return none }
  scan = try @best_fit(turn.burst(), grams)
  if turn.later_fits(scan, try @expected[scan]) > 0 { return none }
  Move { added: [Thing { kind: :item(scan), grams }], returned: handful.things }
}
