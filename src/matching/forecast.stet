// Foresees the voids that aren't booked yet, so that a look ahead doesn't count on a voided scan.

part of matching

// What the next voids will do if nothing more is bagged.
type Forecast {
  // When each waiting scan is voided, if it is.
  deadlines: Map<Size, Moment> = Map(),
  // The voids that find no waiting scan, and so may be for bagged items.
  others: List<Size> = [],
}

fn Forecast.allows(self, scan: Size, change: Change) -> Bool {
  change.settled <= (@deadlines.get(scan) else return true)
}

// This goes on while there have been no more than `scans` scans. `waiting` has the latest first.
fn Scene.forecast(self, books: Bagging, waiting: [Size], scans: Int) -> Forecast {
  var forecast = Forecast {}
  first = books.receipt.cancelled.size
  for index in first..min(first + reach, @sale.voids.size) {
    void = @sale.voids[index]
    if @scans_by(void.at) > scans { break }
    found = waiting.first_where(
      scan => void.could_cancel(@sale.scans[scan]) and not forecast.deadlines.has(scan)
    )
    if found is some(scan) {
      forecast.deadlines[scan] = void.at
    } else {
      forecast.others.push(index)
    }
  }

  forecast
}

// Whether the next scan is set to find a voided item on the scale, and so to need no placement.
fn Scene.will_take_over(self, books: Bagging, turn: Turn) -> Bool {
  if @sale.voids.is_empty() { return false }

  twins = books.items_among(recent_things(books, is_on_scale: true))
    .filter(item => @sale.scans[item].is_like(@sale.scans[turn.scans]))
  twin = @sale.scans[twins.first() else return false]
  voids = twins.count(item => not books.receipt.is_paid(item))
    + turn.forecast.others.count(void => @sale.voids[void].could_cancel(twin))
  min(voids, twins.size) > @lifts_that_fit(turn.scans, turn.index, turn.scans)
}

// Returns the stretch's voids that may be for bagged items. Which ones depends on what is lifted.
fn Scene.voids_in(self, books: Bagging, stretch: Stretch) -> List<PendingVoid> {
  changes = @changes[stretch.first..stretch.end]
  end = changes[changes.size - 1].settled
  if not (@sale.voids.get(books.receipt.cancelled.size) is some(next) and next.at < end) {
    return []
  }

  var items = List<(Size, Size)>()
  for thing in max(books.things.size - reach, 0)..books.things.size {
    if books.things[thing].kind is :item(item) and books.receipt.is_paid(item) {
      items.push((books.receipt.latest_scan_of(item), thing))
    }
  }

  items.sort_by(((scan, _)) => -scan)
  @turn(books, stretch.first).forecast.others.map(index => {
    void = @sale.voids[index]
    PendingVoid {
      before: changes.partition_point(change => change.settled <= void.at),
      things: items
        .filter(((scan, _)) => void.could_cancel(@sale.scans[scan]))
        .map(((_, thing)) => thing),
    }
  })
}
