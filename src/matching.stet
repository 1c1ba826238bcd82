// Decides what each settled change in a sale was. It takes the changes in order, and tries the
// explanations from the likeliest down, looking ahead where a later change would fit a scan better.

import ./bagging { Bagging, Kind, Move, Thing }
import ./expected { Expected }
import ./sales { Sale }
import ./scale { Change, Steadiness, final_reading, settled_changes }

// How many scans, things or changes a search goes through. It's more than a bagging area holds, and
// keeps a log whose sales have run together from taking quadratic time.
const reach = 100

// A change this small that fits nothing is the scale's own doing.
const largest_drift = 20

// `expected` has an entry for each scan, which is none if its weight isn't known.
type Scene { scan_times: List<Moment>, expected: [Expected?], changes: [Change] }

// Where a sale stands as the scale gains `grams`.
type Turn {
  grams: Int,
  // The scans that aren't matched yet, latest first.
  waiting: List<Size>,
  // The first of the latest run of scans that had nothing put down between them.
  burst_start: Int,
  // What else is put down before the next scan.
  later: List<Int>,
}

fn Scene.scans_by(self, at: Moment) -> Int { @scan_times.partition_point(scanned => scanned <= at) }

// Returns the weights that are put down from the change `first` until the next scan after `scans`.
fn Scene.placements(self, first: Int, scans: Int) -> List<Int> {
  var weights = List<Int>()
  for index in first..min(first + reach, @changes.size) {
    change = @changes[index]
    if @scans_by(change.settled) > scans { break }
    if change.grams > 0 { weights.push(change.grams) }
  }

  weights
}

fn Scene.burst_start(self, index: Int, scans: Int) -> Int {
  for earlier in reverse max(index - reach, 0)..index {
    scans_then = @scans_by(@changes[earlier].settled)
    if @changes[earlier].grams > 0 and scans_then < scans { return scans_then }
  }

  0
}

fn waiting_scans(books: Bagging, scans: Int) -> List<Size> {
  claim every scan in result { books.is_waiting(scan) }

  var waiting = List<Size>()
  for scan in reverse max(scans - reach, 0)..scans {
    if books.is_waiting(scan) { waiting.push(scan) }
  }

  waiting
}

fn Scene.turn(self, books: Bagging, index: Int) -> Turn {
  claim every scan in result.waiting { books.is_waiting(scan) }

  scans = @scans_by(@changes[index].settled)
  Turn {
    grams: @changes[index].grams,
    waiting: waiting_scans(books, scans),
    burst_start: @burst_start(index, scans),
    later: @placements(index + 1, scans),
  }
}

fn Turn.burst(self) -> List<Size> { @waiting.filter(scan => scan >= @burst_start) }

fn Scene.fits(self, scan: Size, grams: Int) -> Bool {
  @expected[scan] is some(expected) and expected.fits(grams)
}

// A scan of no known weight is further from any weight than a scan that has one.
fn Scene.miss(self, scan: Size, grams: Int) -> Int {
  if @expected[scan] is some(expected) { expected.miss(grams) } else { Int.max_value() }
}

fn Scene.best_fit(self, scans: [Size], grams: Int) -> Size? {
  claim if result is some(scan) { scans.has(scan) }

  scans.filter(scan => @fits(scan, grams)).min_by(scan => @miss(scan, grams))
}

// Whether the weight could be a scan that it doesn't fit, with no better one still to come.
fn Scene.could_be(self, scan: Size, turn: Turn) -> Bool {
  expected = @expected[scan] else return turn.later.all(grams => grams <= turn.grams)
  expected.resembles(turn.grams)
    and turn.later.all(grams => expected.miss(grams) >= expected.miss(turn.grams))
}

fn Scene.misweighed_scan(self, turn: Turn) -> Size? {
  claim if result is some(scan) { turn.waiting.has(scan) }

  turn.burst().filter(scan => @could_be(scan, turn)).min_by(scan => @miss(scan, turn.grams))
}

fn placing(kind: Kind, grams: Int) -> Move { Move { added: [Thing { kind, grams }] } }

fn Scene.explain_gain(self, books: Bagging, index: Int) -> Move {
  claim books.can_add(result.added)

  turn = @turn(books, index)
  grams = turn.grams
  if @best_fit(turn.burst(), grams) is some(scan) { return placing(:item(scan), grams) }
  if @best_fit(turn.waiting, grams) is some(scan) { return placing(:item(scan), grams) }
  if @misweighed_scan(turn) is some(scan) { return placing(:item(scan), grams) }
  if grams <= largest_drift { Move {} } else { placing(:unscanned, grams) }
}

fn Scene.explain(self, books: Bagging, index: Int) -> Move {
  claim books.can_add(result.added)

  if @changes[index].grams > 0 { @explain_gain(books, index) } else { Move {} }
}

// `expected` has an entry for each of the sale's scans.
pub fn rebuild(sale: Sale, expected: [Expected?], steadiness: Steadiness) -> Bagging {
  require expected.size == sale.scans.size

  // Each settled change gets one step.
  claim result.steps.map(step => step.change) == settled_changes(sale.readings, steadiness)

  changes = settled_changes(sale.readings, steadiness)
  scene = Scene { scan_times: sale.scans.map(scan => scan.at), expected, changes }
  var books = Bagging.new()
  for index, change in changes {
    invariant books.steps.map(step => step.change) == changes[..index]

    books.apply(change, scene.explain(books, index))
  }

  books
}
