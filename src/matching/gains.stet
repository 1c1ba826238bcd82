// Decides what a gain was, outside a stretch of repacking. The other parts offer explanations, and
// this one says which wins. In each function here, the first line that has an answer gives it.
//
// 1. A weight that goes straight back is what was just lifted: `straight_back`.
// 2. Otherwise it's something that its weight fits. `first_that_fits` ranks those, and
//    `keeping_voided_off` thinks again if that would put a voided item back. `settle_fit` then lets
//    the later placements, or a pair of scans, overrule the answer.
// 3. If nothing fits, it's a `guess`. A pair of scans, or an item with extra weight, outranks some.
//
// Whichever wins, a load that goes back onto an emptied scale brings its contents with it.

part of matching

fn Scene.explain_gain(self, books: Bagging, index: Int) -> Move {
  proved require index == books.steps.size
  require @changes[index].grams > 0
  claim can_explain_gain(result, books, @changes[index].grams)
  claim if 0 < index < @changes.size
      and goes_straight_back(@scan_times, @changes[index - 1], @changes[index], @noise) {
    adds_no_goods(result)
  }

  move = if @is_put_straight_back(index) {
    @straight_back(books, index)
  } else {
    turn = @turn(books, index)
    if @fitting_move(books, turn) is some(fit) {
      @settle_fit(books, turn, fit)
    } else {
      @guess(books, turn)
    }
  }

  @with_contents(books, move, @changes[index].grams)
}

fn Scene.straight_back(self, books: Bagging, index: Int) -> Move {
  proved require 0 < index == books.steps.size
  require @changes[index].grams > 0
  claim can_explain_gain(result, books, @changes[index].grams)
  claim if (@changes[index].grams + @changes[index - 1].grams).abs() <= 2 * @noise {
    adds_no_goods(result)
  }

  // Repacking adds no new item, even where one would leave a voided item off the scale.
  move = returning(books.steps[index - 1].move.lifted_load())
  is_back = (@changes[index].grams + @changes[index - 1].grams).abs() <= 2 * @noise
  if is_back or not has_voided(books, move.returned) { return move }
  @keeping_voided_off(books, @turn(books, index), move)
}

// Starts with what happened most recently. `handfuls` are the loads that could be going back.
fn Scene.first_that_fits(self, books: Bagging, turn: Turn, handfuls: [Handful]) -> Move? {
  proved require are_off(handfuls, books.things)
  proved require every handful in handfuls { not handful.things.is_empty() }
  proved require every scan in turn.waiting { books.is_waiting(scan) }
  claim if result is some(move) and turn.grams > 0 { can_explain_gain(move, books, turn.grams) }
  claim if result is some(move) { bagging.is_ascending(move.returned) }

  grams = turn.grams
  in_hand = handfuls.filter(handful => @scans_by(handful.lifted_at) == turn.scans)
  loose = loose_things(books, in_hand)
  left_over = turn.waiting.filter(scan => not @could_be_drift(scan, grams))
  if find_handful(in_hand, grams, @noise) is some(things) { return returning(things) }
  if find_group(books.things, loose, grams, @noise) is some(things) { return returning(things) }
  if @fresh_items(books, turn) is some(move) { return move }
  if find_handful(@handfuls_first(books, turn, handfuls), grams, @noise) is some(things) {
    return returning(things)
  }

  if @best_fit(left_over, grams) is some(scan) { return placing(:item(scan), grams) }
  if @item_with_handful(turn, handfuls) is some(move) { return move }
  placing(:item(try @late_scan(books, turn)), grams)
}

// The same, as if the voided items had been taken out of what was lifted.
fn Scene.fit_without_voided(self, books: Bagging, turn: Turn) -> Move? {
  proved require every scan in turn.waiting { books.is_waiting(scan) }
  claim if result is some(move) and turn.grams > 0 { can_explain_gain(move, books, turn.grams) }
  claim if result is some(move) { bagging.is_ascending(move.returned) }

  @first_that_fits(books, turn, recent_handfuls(books, with_voided: false))
}

// What was lifted may have been split up, so as to take a voided item out. Either part can return.
fn Scene.fit_after_split(self, books: Bagging, turn: Turn) -> Move? {
  proved require every scan in turn.waiting { books.is_waiting(scan) }
  claim if result is some(move) and turn.grams > 0 { can_explain_gain(move, books, turn.grams) }
  claim if result is some(move) { bagging.is_ascending(move.returned) }

  if books.receipt.void_of_scan.is_empty() { return none }
  if @fit_without_voided(books, turn) is some(move) { return move }

  things = try find_one(books.things, recent_things(books, is_on_scale: false), turn.grams, @noise)
  if has_voided(books, things) { returning(things) } else { none }
}

// `move` fits the gain, and puts a voided item back. This returns one that leaves it off, if that
// fits too.
fn Scene.keeping_voided_off(self, books: Bagging, turn: Turn, move: Move) -> Move {
  proved require bagging.is_ascending(move.returned)
  proved require every scan in turn.waiting { books.is_waiting(scan) }
  claim if turn.grams > 0 and can_explain_gain(move, books, turn.grams) {
    can_explain_gain(result, books, turn.grams)
  }

  if @fit_without_voided(books, turn) is some(other) and @displaces(books, turn, other, move) {
    return other
  }

  if @scanned_again(books, turn, move) is some(scan) { return placing(:item(scan), turn.grams) }

  grams = turn.grams - move.added.sum(thing => thing.grams)
  favor = favor_in(books, is_loss: false)
  Move {
    ..move,
    returned: favor.swapped(
      books.things,
      move.returned,
      total => weighs_the_same(total, grams, @noise),
    ),
  }
}

fn Scene.fitting_move(self, books: Bagging, turn: Turn) -> Move? {
  proved require every scan in turn.waiting { books.is_waiting(scan) }
  claim if result is some(move) and turn.grams > 0 { can_explain_gain(move, books, turn.grams) }

  handfuls = recent_handfuls(books, with_voided: true)
  move = try (@first_that_fits(books, turn, handfuls) else @fit_after_split(books, turn))
  if has_voided(books, move.returned) { @keeping_voided_off(books, turn, move) } else { move }
}

// A fit stands unless the items are going down in order, or it blames a shopper whom a pair of
// scans would clear. It can be misweighed only if it's a voided product that was scanned again.
fn Scene.settle_fit(self, books: Bagging, turn: Turn, take fit: Move) -> Move {
  proved require turn.grams > 0 and every scan in turn.waiting { books.is_waiting(scan) }
  proved require can_explain_gain(fit, books, turn.grams)
  claim can_explain_gain(result, books, turn.grams)

  if @scan_in_order(books, turn, fit) is some(scan) { return placing(:item(scan), turn.grams) }
  if @is_misweighed(fit) { return @any_pair(books, turn) else fit }
  @pair_scanned_since(books, turn, fit.returned) else fit
}

// For a gain that fits nothing. Each guess has the rivals that outrank it beside it.
fn Scene.guess(self, books: Bagging, turn: Turn) -> Move {
  proved require turn.grams > 0 and every scan in turn.waiting { books.is_waiting(scan) }
  claim can_explain_gain(result, books, turn.grams)

  grams = turn.grams
  if books.things.is_empty() and @item_in_bag(books, turn) is some(in_bag) {
    // If the extra weighs what the bag does, then it's the bag that comes off.
    rival = @extra_instead_of(books, turn, :bag) else return in_bag
    is_bag = weighs_the_same(rival.added[1].grams, in_bag.added[1].grams, @noise)
    return if is_bag { in_bag } else { rival }
  }

  is_last_bag = @last_bags.has(turn.index)
  if @misweighed_scan(books, turn) is some(scan) {
    // An item with no listed weight can't be too heavy, so it has no rivals.
    if @expected[scan] is none { return placing(:item(scan), grams) }
    if not is_last_bag { return @unless_cleared(books, turn, :item(scan)) }
  }

  if is_last_bag or weighs_like_a_bag(turn) {
    return @extra_instead_of(books, turn, :bag) else placing(:bag, grams)
  }

  lifted = recent_things(books, is_on_scale: false)
  if find_one(books.things, lifted, grams, @noise) is some(things) {
    return @pair_scanned_since(books, turn, things) else returning(things)
  }

  if grams <= largest_drift { Move {} } else { @unless_cleared(books, turn, :unscanned) }
}

// For the two guesses that blame the shopper: a misweighed item, and unscanned weight.
fn Scene.unless_cleared(self, books: Bagging, turn: Turn, guess: Kind) -> Move {
  proved require turn.grams > 0 and every scan in turn.waiting { books.is_waiting(scan) }
  proved require if guess is :item(scan) { books.is_waiting(scan) }
  claim can_explain_gain(result, books, turn.grams)

  @any_pair(books, turn) else @extra_instead_of(books, turn, guess) else placing(guess, turn.grams)
}

// What a later gain will be, if it needs no guess. `guess` asks this as it looks ahead, so it can't
// guess in its turn. Nor does it go through `settle_fit`, which only trades one answer for another.
fn Scene.foreseen_move(self, books: Bagging, later: Turn) -> Move? {
  proved require every scan in later.waiting { books.is_waiting(scan) }

  @fitting_move(books, later) else @any_pair(books, later) else @item_with_extra(books, later)
}
