// The record of what a sale's voids did. The till says which scan each one cancels, and this module
// sees that none is cancelled twice. Scans and voids are known by their positions in the sale, and
// an item by the scan that it was bagged for.

pub type Receipt {
  // The scan that each void so far cancelled, if it found one.
  pub readonly cancelled: List<Size?> = [],
  pub readonly void_of_scan: Map<Int, Int> = Map(),
  // The item that each scan took over, and the last scan to take over each item.
  pub readonly takeovers: Map<Int, Size> = Map(),
  heirs: Map<Int, Size> = Map(),
}

pub fn Receipt.new() -> Receipt { Receipt {} }

pub fn Receipt.is_cancelled(self, scan: Int) -> Bool { @void_of_scan.has(scan) }

pub fn Receipt.item_of(self, scan: Size) -> Size { @takeovers.get(scan) else scan }

pub fn Receipt.latest_scan_of(self, item: Size) -> Size { @heirs.get(item) else item }

pub fn Receipt.is_paid(self, item: Size) -> Bool { not @is_cancelled(@latest_scan_of(item)) }

pub fn Receipt.add_void(edit self, scan: Size?) {
  if scan is some(found) { @void_of_scan[found] = @cancelled.size }
  @cancelled.push(scan)
}

pub fn Receipt.take_over(edit self, scan: Size, item: Size) {
  @takeovers[scan] = item
  @heirs[item] = scan
}
