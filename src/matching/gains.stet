// Decides what a gain was.

part of matching

fn Scene.explain_gain(self, books: Bagging, index: Int) -> Move {
  require @changes[index].grams > 0
  claim can_explain_gain(result, books, @changes[index].grams)

  turn = @turn(books, index)
  if @fitting_move(books, turn) is some(move) {
    if @scan_in_order(books, turn, move) is some(scan) { return placing(:item(scan), turn.grams) }
    return @pair_instead(books, turn, move) else move
  }

  guess = @guess(books, turn)
  @pair_instead(books, turn, guess) else @extra_instead(books, turn, guess) else guess
}

fn Scene.fitting_move(self, books: Bagging, turn: Turn) -> Move? {
  proved require every scan in turn.waiting { books.is_waiting(scan) }
  claim if result is some(move) and turn.grams > 0 { can_explain_gain(move, books, turn.grams) }

  handfuls = repacking.handfuls(books, has_voided: true)
  move = try (@move_from(books, turn, handfuls) else @move_after_split(books, turn))
  if has_voided(books, move.returned) { @keeping_voided_off(books, turn, move) } else { move }
}

// Tries the explanations whose weight fits, starting with what happened most recently.
fn Scene.move_from(self, books: Bagging, turn: Turn, handfuls: [Handful]) -> Move? {
  proved require repacking.are_off(handfuls, books.things)
  proved require every handful in handfuls { not handful.things.is_empty() }
  proved require every scan in turn.waiting { books.is_waiting(scan) }
  claim if result is some(move) and turn.grams > 0 { can_explain_gain(move, books, turn.grams) }

  grams = turn.grams
  in_hand = handfuls.filter(handful => @scans_by(handful.lifted_at) == turn.scans)
  loose = repacking.loose_things(books, in_hand)
  left_over = turn.waiting.filter(scan => not @could_be_drift(scan, grams))
  if find_handful(in_hand, grams, @noise) is some(things) { return returning(things) }
  if find_group(books.things, loose, grams, @noise) is some(things) { return returning(things) }
  if @fresh_items(books, turn) is some(move) { return move }
  if find_handful(@handfuls_first(books, turn, handfuls), grams, @noise) is some(things) {
    return returning(things)
  }

  if @best_fit(left_over, grams) is some(scan) { return placing(:item(scan), grams) }
  if @item_with_handful(turn, handfuls) is some(move) { return move }
  placing(:item(try @late_scan(books, turn)), grams)
}

// For a gain that fits nothing.
fn Scene.guess(self, books: Bagging, turn: Turn) -> Move {
  proved require turn.grams > 0 and every scan in turn.waiting { books.is_waiting(scan) }
  claim can_explain_gain(result, books, turn.grams)

  grams = turn.grams
  if books.things.is_empty() and @item_in_bag(books, turn) is some(move) { return move }
  is_last_bag = @stretches.last_bags.has(turn.index) or @leeway.last_bags.has(turn.index)
  if @misweighed_scan(books, turn) is some(scan) and (not is_last_bag or @expected[scan] is none) {
    return placing(:item(scan), grams)
  }

  if is_last_bag or weighs_like_a_bag(turn) { return placing(:bag, grams) }
  lifted = recent_things(books, is_on_scale: false)
  if find_one(books.things, lifted, grams, @noise) is some(things) { return returning(things) }
  if grams <= largest_drift { Move {} } else { placing(:unscanned, grams) }
}
