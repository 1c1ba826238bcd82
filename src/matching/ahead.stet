// Looks past the next scan, since a shopper may scan several items before the first goes down.

part of matching

// How a look ahead takes scans to be bagged. In order, one that's passed over stays in the trolley.
// In any order, a placement goes to a scan that's still to come if it can, even the one just after
// it, and otherwise to the closest.
type Manner = in_order | any_order

// Items aren't going down in order once this many placements in a row fit none of them.
const most_strays = 3

// Whether the change puts down weight that wasn't just lifted. The lightest things may go back just
// after a packing has made the scale heavier. Those are left out too, since what a look ahead
// counts can overrule a weight that fits.
fn Scene.is_surely_new(self, index: Int) -> Bool {
  if not @is_placement(index) or @undoes_last_lift(index) { return false }

  scans = @scans[index]
  for earlier in reverse max(index - reach, 0)..index + 1 {
    if not @is_lasting(earlier) { continue }
    if @stretches.may_be_packing[earlier] { return @scans[earlier] != scans }
    if not (0 < @changes[earlier].grams <= heaviest_bag) { break }
  }

  true
}

// The scans that take a placement each, of those before the change `end`.
type Outlook { bagged: List<Size>, end: Int }

// Gives the later placements to the scans that are waiting or still to come, and that are `free`.
// In order, it stops once the bagging has caught up with the scans.
fn Scene.look_ahead(
  self,
  books: Bagging,
  turn: Turn,
  manner: Manner,
  free: fn(Size) -> Bool,
  end: Int = Int.max_value(),
) -> Outlook {
  scans_by_end = if end <= @changes.size { @scans[end - 1] } else { @scan_times.size }

  scans = min(turn.scans + reach, scans_by_end)
  coming = waiting_scans(books, scans).filter(scan => scan >= turn.scans)
  var left = (coming + turn.waiting).filter(free)
  forecast = @forecast(books, left, scans)
  var bagged = List<Size>(), strays = 0
  for index in @changes_from(turn.index + 1, end: end) {
    if not @is_surely_new(index) { continue }
    change = @changes[index]
    scanned = @scans[index] + if manner == :any_order { 1 } else { 0 }
    open = left[left.partition_point(scan => scan >= scanned)..]
    fitting = open.filter(scan => @fits(scan, change.grams) and forecast.allows(scan, change))
    found = match manner {
      :in_order => fitting.last()
      :any_order => fitting.min_by(scan => (scan < turn.scans, @miss(scan, change.grams)))
    }

    unlisted = open.last_where(scan => @expected[scan] is none and forecast.allows(scan, change))
    if (found else unlisted) is some(scan) {
      bagged.push(scan)
      left.retain(other => other > scan or (other < scan and manner == :any_order))
      strays = 0
    } else {
      strays += 1
    }

    is_caught_up = strays == 0 and left.all(scan => scan >= scanned)
    if manner == :in_order and (is_caught_up or strays == most_strays) {
      return Outlook { bagged, end: index + 1 }
    }
  }

  Outlook { bagged, end }
}

// Whether the scan is still waiting its turn: all that has gone down since is earlier scans' items,
// or items that weigh the same and so may have been swapped for it.
fn Scene.is_in_line(self, books: Bagging, scan: Size) -> Bool {
  for step in reverse books.steps.last_items(reach) {
    if step.change.settled < @scan_times[scan] { break }
    for thing in step.move.added {
      is_ahead = thing.kind is :item(other) and (other < scan or @fits(scan, thing.grams))
      if not is_ahead and step.change.grams > 0 and not step.move.is_repacking() { return false }
    }
  }

  true
}

// Returns the earliest scan that the weight fits, which is the one if items go down in order.
fn Scene.earliest_fit(self, turn: Turn) -> Size? {
  claim if result is some(scan) { turn.waiting.has(scan) }

  turn.waiting.last_where(scan => @fits(scan, turn.grams) and not @could_be_drift(scan, turn.grams))
}

// `move` fits the gain. This returns a scan to take in its place, if the later placements show that
// the items are going down singly and in order.
fn Scene.scan_in_order(self, books: Bagging, turn: Turn, move: Move) -> Size? {
  claim if result is some(scan) { turn.waiting.has(scan) }

  if not move.returned.is_empty() { return none }
  taken = move.scans()
  scan = try @earliest_fit(turn)
  if taken == [scan] { return none }

  // A scan that's swapped for one like it has to leave the rest in order. A group needn't.
  is_swap = taken.size == 1
  in_order = @look_ahead(books, turn, :in_order, other => other > scan)
  manner: Manner = if is_swap { :in_order } else { :any_order }
  otherwise = @look_ahead(books, turn, manner, other => not taken.has(other), in_order.end)
  lead = in_order.bagged.size - otherwise.bagged.size
  if lead != 0 {
    return if lead > 0 { scan } else { none }
  }

  // If the bagging never catches up, what's wrong with the move may show only beyond the search.
  if in_order.bagged.size == reach { return scan }

  // Within the burst, the closest fit has been taken already.
  if not is_swap or scan >= turn.burst_start or not @is_in_line(books, scan) { return none }
  if @miss(scan, turn.grams) < @miss(taken[0], turn.grams) { scan } else { none }
}

fn Scene.lifts_before(self, turn: Turn, end: Int) -> Bool {
  @changes_from(turn.index + 1, end: end)
    .any(index => @changes[index].grams < -largest_drift and @is_lasting(index))
}

// Whether the scan's item goes down later in its turn, in a placement that no other scan could
// have. The next scan's item has to follow it, or that placement could be anything. After a lift,
// it could be this same weight going back.
fn Scene.is_bagged_in_turn(self, books: Bagging, turn: Turn, scan: Size) -> Bool {
  Outlook { bagged, end } = @look_ahead(books, turn, :in_order, _ => true)
  bagged.has(scan)
    and not @lifts_before(turn, end)
    and bagged.any(next => next == max(scan + 1, turn.scans) and @expected[next] is not none)
    and bagged.size > @look_ahead(books, turn, :any_order, other => other != scan, end).bagged.size
}

// Leaves out the handfuls that were lifted before a scan that's in line for the weight.
fn Scene.handfuls_first(self, books: Bagging, turn: Turn, handfuls: [Handful]) -> List<Handful> {
  claim every handful in result { handfuls.has(handful) }

  if handfuls.is_empty() { return [] }
  scan = @earliest_fit(turn)
  handfuls.filter(handful => {
    not (scan is some(next) and handful.lifted_at < @scan_times[next] and @is_in_line(books, next))
  })
}
