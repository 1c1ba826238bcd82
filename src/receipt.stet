// The record of what a sale's voids did. The till says which scan each one cancels, and this module
// sees that none is cancelled twice. Scans and voids are known by their positions in the sale, and
// an item by the scan that it was bagged for.

pub type Receipt {
  // The scan that each void so far cancelled, if it found one.
  pub readonly cancelled: List<Size?> = [],
  pub readonly void_of_scan: Map<Int, Int> = Map(),
  // The item that each scan took over, and the last scan to take over each item.
  pub readonly takeovers: Map<Int, Size> = Map(),
  heirs: Map<Int, Size> = Map(),
}
  // No scan is cancelled twice, and none but by a void that cancels no other.
  claim every void, found in @cancelled {
    if found is some(scan) { @void_of_scan.get(scan) == some(void) }
  }
  claim every scan: Int {
    if @void_of_scan.get(scan) is some(void) {
      @cancelled.get(void) is some(some(found)) and found == scan
    }
  }
  // Only a voided item is taken over, so no two scans pay for it at once.
  claim every item: Int {
    if @heirs.get(item) is some(scan) {
      @void_of_scan.has(item) and @takeovers.get(scan) is some(own) and own == item
    }
  }
  claim every scan: Int {
    if @takeovers.get(scan) is some(item) {
      @heirs.get(item) is some(heir) and (heir == scan or @void_of_scan.has(scan))
    }
  }

pub fn Receipt.new() -> Receipt { Receipt {} }

pub fn Receipt.is_cancelled(self, scan: Int) -> Bool { @void_of_scan.has(scan) }

pub fn Receipt.item_of(self, scan: Size) -> Size { @takeovers.get(scan) else scan }

pub fn Receipt.latest_scan_of(self, item: Size) -> Size { @heirs.get(item) else item }

pub fn Receipt.is_paid(self, item: Size) -> Bool {
  // A voided item is paid for only by a scan that took it over, and that isn't voided too.
  claim result
    == (not @cancelled.has(item) or any scan: Size {
      @takeovers.get(scan) == some(item) and not @cancelled.has(scan)
    })

  not @is_cancelled(@latest_scan_of(item))
}

pub fn Receipt.add_void(edit self, scan: Size?) {
  proved require if scan is some(found) { not @is_cancelled(found) }

  if scan is some(found) { @void_of_scan[found] = @cancelled.size }
  @cancelled.push(scan)
}

pub fn Receipt.take_over(edit self, scan: Size, item: Size) {
  proved require not @is_paid(item) and not @takeovers.has(scan)

  @takeovers[scan] = item
  @heirs[item] = scan
}
