// Decides whether a weight that fits nothing is a scanned item all the same.

part of matching

// The scans of the burst that no later placement fits, and the later changes that fit nothing.
type Misfits { scans: List<Size>, changes: List<Change> }

fn Scene.misfits(self, books: Bagging, turn: Turn) -> Misfits {
  claim every scan in result.scans { turn.waiting.has(scan) }

  var placed = Set<Size>(), returned = Set<Size>(), changes = List<Change>()
  for index in @placements(turn.index + 1, turn.scans) {
    // This keeps the light gains just after a packing, which `is_surely_new` leaves out. A scan
    // that nothing has fitted yet should wait for any weight that may be its item.
    if @stretches.may_be_packing[index] { continue }
    var later = @turn(books, index)
    later.waiting.retain(scan => not placed.has(scan))
    if @foreseen_move(books, later) is some(move)
        and not move.scans().any(scan => placed.has(scan))
        and not move.returned.any(thing => returned.has(thing)) {
      placed.extend(move.scans())
      returned.extend(move.returned)
    } else {
      changes.push(@changes[index])
    }
  }

  Misfits { scans: turn.burst().filter(scan => not placed.has(scan)), changes }
}

// Whether the move adds just one item, whose listed weight it doesn't fit.
fn Scene.is_misweighed(self, move: Move) -> Bool {
  [thing] = move.added else return false
  thing.kind is :item(scan) and @expected[scan] is some(expected) and not expected.fits(thing.grams)
}

// A scan of no known weight could be any weight.
fn Scene.resembles(self, scan: Size, grams: Int) -> Bool {
  (@expected[scan] else return true).resembles(grams)
}

// Whether a better weight is still to come for the scan, even if the other scans have their share.
fn Scene.has_better_coming(self, scan: Size, turn: Turn, misfits: Misfits) -> Bool {
  grams = turn.grams
  weights =
    misfits.changes.filter(change => turn.forecast.allows(scan, change)).map(change => change.grams)
  var better = weights.filter(later => later > grams), takers = copy misfits.scans
  if @expected[scan] is some(expected) {
    better = weights.filter(later => expected.miss(later) < expected.miss(grams))
    takers.retain(taker => @expected[taker] is not none)
  }

  not better.is_empty()
    and better.size >= takers.count(taker => better.any(later => @resembles(taker, later)))
}

fn Scene.could_be(self, scan: Size, turn: Turn) -> Bool {
  expected = @expected[scan] else return true
  expected.resembles(turn.grams) and @is_spare(Part { scan, expected }, turn)
}

fn Scene.misweighed_scan(self, books: Bagging, turn: Turn) -> Size? {
  claim if result is some(scan) { turn.waiting.has(scan) }

  // Looking ahead is slow, and most such weights have no scan to go to.
  if not turn.burst().any(scan => @could_be(scan, turn)) { return none }

  misfits = @misfits(books, turn)
  closest = try misfits.scans
    .filter(scan => @could_be(scan, turn) and not @has_better_coming(scan, turn, misfits))
    .min_by(scan => @miss(scan, turn.grams))
  if @expected[closest] is not none and @is_bagged_in_turn(books, turn, closest) {
    none
  } else {
    closest
  }
}
