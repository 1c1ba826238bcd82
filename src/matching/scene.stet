// What is known of a sale before it's matched, and where it stands at each gain.

part of matching

type Times = List<Moment> where it.is_sorted()

type Scene {
  sale: read Sale,
  scan_times: Times,
  // This has an entry for each scan, which is none if its weight isn't known.
  expected: [Expected?],
  changes: [Change],
  // How many scans there had been by each change.
  scans: [Int],
  stretches: read Stretches,
  noise: Noise,
  leeway: Leeway = Leeway {},
  // The changes that are a bag going down last, after an exact stretch or one of the leeway's.
  last_bags: Set<Int>,
}

fn scans_by(scan_times: Times, at: Moment) -> Int {
  claim every scan, scanned in scan_times { (scan < result) == (scanned <= at) }

  scan_times.partition_point(scanned => scanned <= at)
}

fn Scene.scans_by(self, at: Moment) -> Int { scans_by(@scan_times, at) }

fn Scene.fits(self, scan: Size, grams: Int) -> Bool {
  @expected[scan] is some(expected) and expected.fits(grams)
}

fn Scene.is_too_light(self, scan: Size) -> Bool {
  @expected[scan] is some(expected) and expected.is_too_light(@noise)
}

// Such an item would fit any drift, so that is matched to it only straight after its scan.
fn Scene.could_be_drift(self, scan: Size, grams: Int) -> Bool {
  grams <= largest_drift and @is_too_light(scan)
}

// A scan of no known weight is further from any weight than a scan that has one.
fn Scene.miss(self, scan: Size, grams: Int) -> Int {
  if @expected[scan] is some(expected) { expected.miss(grams) } else { Int.max_value() }
}

fn Scene.best_fit(self, scans: [Size], grams: Int) -> Size? {
  claim if result is some(scan) { scans.has(scan) }

  scans.filter(scan => @fits(scan, grams)).min_by(scan => @miss(scan, grams))
}

// Whether the change puts down weight, other than in repacking.
fn Scene.is_placement(self, index: Int) -> Bool { @changes[index].grams > 0 and @is_lasting(index) }

// Bumps and repacking leave the scale as it was, so a look ahead or back passes over them.
fn Scene.is_lasting(self, index: Int) -> Bool {
  @changes[index].grams != 0
    and not @stretches.is_in_exact[index]
    and not @leeway.changes.has(index)
}

// Goes through the changes from `index` up to `end`, until one comes after more than `most_scans`.
type Walk { scans: [Int], index: Int, end: Int, most_scans: Int }

Walk is Iterator {
  fn next(edit self) -> Int? {
    if @index >= @end or @scans[@index] > @most_scans { return none }
    @index += 1
    @index - 1
  }
}

// The changes from `first` on, as far as a search reaches. They stop before the change `end`, or
// once there have been more than `scans` scans.
fn Scene.changes_from(
  self,
  first: Int,
  scans: Int = Int.max_value(),
  end: Int = Int.max_value(),
) -> Walk {
  Walk {
    scans: @scans,
    index: first,
    end: min(min(first + reach, @changes.size), end),
    most_scans: scans,
  }
}

// Returns the first lasting change from `at` on.
fn Scene.next_lasting(self, at: Moment) -> Int? {
  first = @changes.partition_point(change => change.settled < at)
  @changes_from(first).first_where(index => @is_lasting(index))
}

// Whether the change puts back the weight that the change `lift` took off.
fn Scene.undoes(self, index: Int, lift: Int) -> Bool {
  @changes[lift].grams < 0 and weighs_the_same(-@changes[lift].grams, @changes[index].grams, @noise)
}

fn Scene.undoes_last_lift(self, index: Int) -> Bool {
  for earlier in reverse max(index - reach, 0)..index {
    if @is_lasting(earlier) { return @undoes(index, earlier) }
  }

  false
}

fn Scene.is_put_straight_back(self, index: Int) -> Bool {
  claim if 0 < index < @changes.size
      and goes_straight_back(@scan_times, @changes[index - 1], @changes[index], @noise) {
    result
  }

  index > 0
    and @undoes(index, index - 1)
    and @scans_by(@changes[index - 1].settled) == @scans_by(@changes[index].settled)
}

// Returns the changes that put down new weight from the change `first` on, while there have been no
// more than `scans` scans.
fn Scene.placements(self, first: Int, scans: Int) -> List<Int> {
  @changes_from(first, scans).filter(index => @is_placement(index) and not @undoes_last_lift(index))
}

// Counts the lasting lifts that fit the scan, over the same changes as `placements`.
fn Scene.lifts_that_fit(self, scan: Size, first: Int, scans: Int) -> Int {
  @changes_from(first, scans)
    .filter(index => @is_lasting(index) and @fits(scan, -@changes[index].grams)).size
}

// Where a sale stands as the scale gains `grams`, with the change `index`.
type Turn {
  index: Int,
  grams: Int,
  // How many scans there have been.
  scans: Int,
  // The scans that aren't matched or voided yet, latest first.
  waiting: List<Size>,
  forecast: Forecast,
  // The first of the latest run of scans that had nothing put down between them.
  burst_start: Int,
  // What else is put down before the next scan.
  later: List<Change>,
}
  claim @waiting.all_distinct(scan => scan)

fn Scene.burst_start(self, index: Int, scans: Int) -> Int {
  for earlier in reverse max(index - reach, 0)..index {
    scans_then = @scans[earlier]
    if @is_placement(earlier) and scans_then < scans { return scans_then }
  }

  0
}

fn waiting_scans(books: Bagging, scans: Int) -> List<Size> {
  claim every scan in result { books.is_waiting(scan) }
  claim result.all_distinct(scan => scan)

  var waiting = List<Size>()
  for scan in reverse max(scans - reach, 0)..scans {
    invariant waiting.all_distinct(each => each) and every later in waiting { later >= scan }

    if books.is_waiting(scan) { waiting.push(scan) }
  }

  waiting
}

fn Scene.turn(self, books: Bagging, index: Int) -> Turn {
  claim every scan in result.waiting { books.is_waiting(scan) }

  scans = @scans[index]
  later = @placements(index + 1, scans)
  var waiting = waiting_scans(books, scans)
  forecast = @forecast(books, waiting, scans)
  if not forecast.deadlines.is_empty() {
    waiting.retain(scan => forecast.allows(scan, @changes[index]))
  }

  Turn {
    index,
    grams: @changes[index].grams,
    scans,
    waiting,
    forecast,
    burst_start: @burst_start(index, scans),
    later: later.map(each => @changes[each]),
  }
}

fn Turn.burst(self) -> List<Size> { @waiting.filter(scan => scan >= @burst_start) }

// Counts the later placements that fit the scan, and come before any void of it.
fn Turn.later_fits(self, scan: Size, expected: Expected) -> Int {
  @later.count(change => expected.fits(change.grams) and @forecast.allows(scan, change))
}
