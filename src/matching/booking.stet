// Goes through a sale's changes in order, and enters each one, or each whole stretch, in the books.

part of matching

// What a matching has decided about the stretches so far.
type Rulings {
  // The near stretches that were repacking.
  taken: List<Stretch> = [],
  // The change that last ruled a near stretch out, which may well rule out those inside it.
  goods_at: Int? = none,
  // The end of the last heavier stretch that was ruled on. If that had no new bag, nor has any
  // that's inside it.
  bag_ruled_until: Int = 0,
}

// Returns the books of the whole sale, and the near stretches that were repacking.
fn Scene.match_all(self) -> (Bagging, List<Stretch>) {
  proved require @has_real_stretches()
  claim result.0.steps.size == @changes.size and @are_real(result.1)
  claim @accounts_for(result.0.steps) and @heeds_repacking_and_emptying(result.0.steps)
  claim if in_time_order(@sale.voids, void => void.at) { heeds_voids(result.0, @sale.voids) }

  var books = Bagging.new(), rulings = Rulings {}, till = Till.new(@sale)
  while books.steps.size < @changes.size {
    // A stretch is booked whole, so none is ever left open here.
    invariant @accounts_for(books.steps) and @heeds_repacking_and_emptying(books.steps)

    till.catch_up(edit books, @changes[books.steps.size].settled)
    @advance(edit books, edit rulings)
  }

  till.catch_up(edit books, none)
  (books, rulings.taken)
}

// Takes the next change, or all of a stretch that begins with it.
fn Scene.advance(self, edit books: Bagging, edit rulings: Rulings) {
  proved require @has_real_stretches()
  proved require @accounts_for(books.steps) and @heeds_repacking_and_emptying(books.steps)
  claim @accounts_for(books.steps)
  claim @heeds_repacking_and_emptying(books.steps)
  claim if @are_real(old rulings.taken) { @are_real(rulings.taken) }
  claim if heeds_voids(old books, @sale.voids)
      and is_caught_up(old books, @sale.voids, @changes[old books.steps.size].settled) {
    heeds_voids(books, @sale.voids)
  }

  index = books.steps.size
  if @stretches.is_in_exact[index] {
    stretch = @stretches.exact[index] else panic("stretches don't overlap")
    return @book(edit books, @regroup(books, stretch))
  }

  if @stretches.heavier[index] is some(stretch)
      and index >= rulings.bag_ruled_until
      and @could_be_packing(books, stretch) {
    rulings.bag_ruled_until = stretch.end
    if @packing(edit books, stretch) is some(packed) { return @book(edit books, packed) }
  }

  if @near_repacking(books, edit rulings.goods_at) is some(stretch) {
    rulings.taken.push(stretch)
    return @book(edit books, @regroup(books, stretch))
  }

  books.apply(@changes[index], @explain(books, index))
  proof stays_all_back(old books.steps, books.steps, @changes, @scan_times, @noise)
}

// A stretch, with a move for each of its changes.
type Regrouped { stretch: Stretch, moves: List<Move> }

fn Scene.regroup(self, books: Bagging, stretch: Stretch) -> Regrouped {
  proved require is_real(stretch, @changes, @scan_times, @noise)
  claim result.stretch == stretch and @can_book(books, result)

  voids = @voids_in(books, stretch)
  moves = regroup(books, stretch, @changes, @stretches.is_in_exact, @noise, voids)
  Regrouped { stretch, moves }
}

fn Scene.book(self, edit books: Bagging, regrouped: Regrouped) {
  proved require @can_book(books, regrouped)
  proved require @accounts_for(books.steps) and @heeds_repacking_and_emptying(books.steps)
  claim @accounts_for(books.steps)
  claim @heeds_repacking_and_emptying(books.steps)
  claim if heeds_voids(old books, @sale.voids) { heeds_voids(books, @sale.voids) }

  Regrouped { stretch, moves } = regrouped
  for offset, move in moves {
    invariant @accounts_for(books.steps) and books.steps.size == stretch.first + offset
    invariant books.things == replayed(old books.things, moves[..offset])

    books.apply(@changes[stretch.first + offset], move)
  }

  prove puts_all_back(books.steps, stretch)
  proof stays_all_back(old books.steps, books.steps, @changes, @scan_times, @noise)
}
