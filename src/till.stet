// Decides which scan each void cancels. That depends on where the items are just then, so the till
// follows the books as they grow.

import ./bagging { Bagging }
import ./catalog { Weight }
import ./receipt { Receipt }
import ./sales { Sale }

// A void takes the latest scan of the highest rank.
table Place | rank: Int {
  on_scale  | 0
  off_scale | 1
  unbagged  | 2
}

// A sale after its first `scans` scans and `steps` steps. An item is known by its scan.
pub type Till {
  sale: read Sale,
  scans: Size = 0,
  steps: Size = 0,
  bagged: Map<Size, Place> = Map(),
  // The ranks and scans that a void with that sku and those grams could take. A void may reach back
  // any distance, so a search would take quadratic time. Stale entries are dropped as they come up.
  cancellable: Map<(Text, Weight?), Heap<(Int, Size)>> = Map(),
}

pub fn Till.new(sale: Sale) -> Till { Till { sale } }

fn Till.place(self, item: Size) -> Place { @bagged.get(item) else :unbagged }

// This has to be called whenever the item is scanned or moves.
fn Till.enlist(edit self, item: Size) {
  if item >= @scans { return }
  scan = @sale.scans[item]
  entry = (@place(item).rank, item)
  @cancellable.get_or_insert((scan.sku, none), Heap()).push(entry, (a, b) => a > b)
  if scan.weighed is not none {
    @cancellable.get_or_insert((scan.sku, scan.weighed), Heap()).push(entry, (a, b) => a > b)
  }
}

fn Till.move(edit self, items: [Size], place: Place) {
  for item in items {
    @bagged[item] = place
    @enlist(item)
  }
}

fn Till.take_step(edit self, books: Bagging) {
  move = books.steps[@steps].move
  @steps += 1
  @move(books.items_among(move.lifted), :off_scale)
  @move(move.scans() + books.items_among(move.returned), :on_scale)
}

fn Till.take_scan(edit self) {
  @scans += 1
  @enlist(@scans - 1)
}

fn Till.scan_to_cancel(edit self, receipt: Receipt) -> Size? {
  void = @sale.voids[receipt.cancelled.size]
  key: (Text, Weight?) = (void.sku, void.weighed)
  if not @cancellable.has(key) { return none }
  while @cancellable[key].pop((a, b) => a > b) is some((rank, scan)) {
    if not receipt.is_cancelled(scan) and @place(scan).rank == rank { return scan }
  }

  none
}

fn Till.take_void(edit self, edit books: Bagging) { books.add_void(@scan_to_cancel(books.receipt)) }

// Whether there is such an event, and none of the others is earlier.
fn is_next(event: Moment?, others: [Moment?]) -> Bool {
  event is some(at) and others.all(other => at <= (other else at))
}

// Books the voids up to the next change, which settles at `next_change` if there is one. Of events
// with the same time, scans come first, and then changes.
pub fn Till.catch_up(edit self, edit books: Bagging, next_change: Moment?) {
  if @sale.voids.is_empty() { return }
  loop {
    scan = @sale.scans.get(@scans)?.at
    change = books.steps.get(@steps)?.change.settled else next_change
    void = @sale.voids.get(books.receipt.cancelled.size)?.at
    if is_next(scan, [change, void]) {
      @take_scan()
    } else if void is not none and not is_next(change, [void]) {
      @take_void(edit books)
    } else if @steps < books.steps.size {
      @take_step(books)
    } else {
      return
    }
  }
}
