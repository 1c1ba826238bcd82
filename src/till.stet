// Decides which scan each void cancels, and which voided item a scan takes over. That depends on
// where the items are just then, so the till follows the books as they grow.

import ./bagging { Bagging }
import ./catalog { Weight }
import ./receipt { Receipt }
import ./sales { Sale, Scan, Void }
import ./scale { in_time_order }

// A void takes the latest scan of the highest rank.
table Place | rank: Int {
  on_scale  | 0
  off_scale | 1
  unbagged  | 2
}

type Label = (Text, Weight?)
type Candidates = Heap<(Int, Size)>

fn is_greater(a: (Int, Size), b: (Int, Size)) -> Bool { a > b }

// A sale after its first `scans` scans and `steps` steps. An item is known by its first scan.
pub type Till {
  sale: read Sale,
  scans: Size = 0,
  steps: Size = 0,
  bagged: Map<Size, Place> = Map(),
  // For each sku and grams, the ranks and scans that a void could take, and the voids and items
  // that a scan could. Either may reach back any distance, so a search would take quadratic time.
  // Stale entries are dropped as they come up.
  cancellable: Map<Label, Candidates> = Map(),
  voided_on_scale: Map<Label, Candidates> = Map(),
}

pub fn Till.new(sale: Sale) -> Till { Till { sale } }

fn Till.place(self, item: Size) -> Place { @bagged.get(item) else :unbagged }

// This has to be called whenever the item is scanned, moved or voided.
fn Till.enlist(edit self, receipt: Receipt, item: Size) {
  if item >= @scans { return }
  Scan { sku, weighed, .. } = @sale.scans[item]
  scan = receipt.latest_scan_of(item)
  place = @place(item)
  if receipt.void_of_scan.get(scan) is some(void) {
    if place != :on_scale { return }
    return @voided_on_scale.get_or_insert((sku, weighed), Heap()).push((void, item), is_greater)
  }

  @cancellable.get_or_insert((sku, none), Heap()).push((place.rank, scan), is_greater)
  if weighed is not none {
    @cancellable.get_or_insert((sku, weighed), Heap()).push((place.rank, scan), is_greater)
  }
}

fn Till.move(edit self, receipt: Receipt, items: [Size], place: Place) {
  for item in items {
    @bagged[item] = place
    @enlist(receipt, item)
  }
}

fn Till.take_step(edit self, books: Bagging) {
  move = books.steps[@steps].move
  @steps += 1
  @move(books.receipt, books.items_among(move.lifted), :off_scale)
  @move(books.receipt, move.scans() + books.items_among(move.returned), :on_scale)
}

fn Till.item_to_take_over(edit self, receipt: Receipt, scan: Size) -> Size? {
  claim if result is some(item) { not receipt.is_paid(item) }

  label: Label = (@sale.scans[scan].sku, @sale.scans[scan].weighed)
  if not @voided_on_scale.has(label) { return none }
  while @voided_on_scale[label].pop(is_greater) is some((void, item)) {
    if receipt.cancelled[void] == receipt.latest_scan_of(item) and @place(item) == :on_scale {
      return item
    }
  }

  none
}

fn Till.take_scan(edit self, edit books: Bagging) {
  scan = @scans
  @scans += 1
  if books.is_waiting(scan) and @item_to_take_over(books.receipt, scan) is some(item) {
    books.take_over(scan, item)
  }

  @enlist(books.receipt, books.receipt.item_of(scan))
}

fn Till.scan_to_cancel(edit self, receipt: Receipt) -> Size? {
  claim if result is some(scan) { not receipt.is_cancelled(scan) }

  void = @sale.voids[receipt.cancelled.size]
  label: Label = (void.sku, void.weighed)
  if not @cancellable.has(label) { return none }
  while @cancellable[label].pop(is_greater) is some((rank, scan)) {
    if not receipt.is_cancelled(scan) and @place(receipt.item_of(scan)).rank == rank { return scan }
  }

  none
}

fn Till.take_void(edit self, edit books: Bagging) {
  found = @scan_to_cancel(books.receipt)
  books.add_void(found)
  if found is some(scan) { @enlist(books.receipt, books.receipt.item_of(scan)) }
}

// No item was put down after its scan's void, nor after one that isn't booked yet.
pub spec fn heeds_voids(books: Bagging, voids: [Void]) -> Bool {
  every step in books.steps {
    every thing in step.move.added {
      every index, void in voids {
        if thing.kind is :item(scan)
            and (index >= books.receipt.cancelled.size
              or books.receipt.cancelled[index] == some(scan)) {
          step.change.settled <= void.at
        }
      }
    }
  }
}

pub spec fn is_caught_up(books: Bagging, voids: [Void], at: Moment) -> Bool {
  every index, void in voids { index < books.receipt.cancelled.size or at <= void.at }
}

// Whether there is such an event, and none of the others is earlier.
fn is_next(event: Moment?, others: [Moment?]) -> Bool {
  event is some(at) and others.all(other => at <= (other else at))
}

// Books the voids and takeovers up to the next change, which settles at `next_change` if there is
// one. Of events with the same time, scans come first, and then changes.
pub fn Till.catch_up(edit self, edit books: Bagging, next_change: Moment?) {
  claim books.steps == old books.steps and identical(@sale, old @sale)
  claim if heeds_voids(old books, @sale.voids) { heeds_voids(books, @sale.voids) }
  claim if next_change is some(at) and in_time_order(@sale.voids, void => void.at) {
    is_caught_up(books, @sale.voids, at)
  }

  if @sale.voids.is_empty() { return }
  loop {
    scan = @sale.scans.get(@scans)?.at
    change = books.steps.get(@steps)?.change.settled else next_change
    void = @sale.voids.get(books.receipt.cancelled.size)?.at
    if is_next(scan, [change, void]) {
      @take_scan(edit books)
    } else if void is not none and not is_next(change, [void]) {
      @take_void(edit books)
    } else if @steps < books.steps.size {
      @take_step(books)
    } else {
      return
    }
  }
}

// What the sale's voids cancel if nothing is ever bagged.
pub fn unbagged_receipt(sale: Sale) -> Receipt {
  var books = Bagging.new(), till = Till.new(sale)
  till.catch_up(edit books, none)
  books.receipt
}
