// The record of what a sale's voids did. The till says which scan each one cancels, and this module
// sees that none is cancelled twice. Scans and voids are known by their positions in the sale.

pub type Receipt {
  // The scan that each void so far cancelled, if it found one.
  pub readonly cancelled: List<Size?> = [],
  pub readonly void_of_scan: Map<Int, Int> = Map(),
}

pub fn Receipt.new() -> Receipt { Receipt {} }

pub fn Receipt.is_cancelled(self, scan: Int) -> Bool { @void_of_scan.has(scan) }

pub fn Receipt.add_void(edit self, scan: Size?) {
  if scan is some(found) { @void_of_scan[found] = @cancelled.size }
  @cancelled.push(scan)
}
