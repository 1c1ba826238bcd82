import ./bagging { Tally }
import ./helpers { books_of, sale_of }

fn cancelled(script: Str) -> List<Size?> { books_of(sale_of(script)).receipt.cancelled }

test "a void takes a scan that isn't bagged, or else one that's off the scale, or else the latest" {
  expect cancelled("rice milk +2000 rice +1000 -1000 void:rice") == [0]
  expect cancelled("rice +990 rice +1010 -990 void:rice") == [0]
  expect cancelled("rice +990 rice +1010 -990 +990 void:rice") == [1]
  expect cancelled("rice rice void:rice void:rice void:rice") == [1, 0, none]
}

test "a void takes only an earlier scan of its sku, with the same grams if it gives any" {
  expect cancelled("figs:300 figs:450 figs void:figs:300 void:figs:301") == [0, none]
  expect cancelled("figs figs:450 void:figs void:figs:450") == [1, none]
  expect cancelled("milk +2000 +1000 void:rice rice") == [none]
  expect cancelled("rice +1000 {"gum +40 ".repeat(150)} void:rice") == [0]
}

test "a void in a repacking goes by what's off the scale just then" {
  expect cancelled("rice +990 rice +1010 -2000 +1010 void:rice +990") == [0]
}

test "a void comes after the scans and readings that have its time" {
  var sale = sale_of("rice +1000 void:rice")
  sale.scans[0].at = sale.voids[0].at
  sale.readings[0].at = sale.voids[0].at
  books = books_of(sale)
  expect books.receipt.cancelled == [0] and books.step_of_scan.has(0)
}

fn takeovers(script: Str) -> List<(Int, Size)> {
  books_of(sale_of(script)).receipt.takeovers.map((scan, item) => (scan, item))
}

test "a scan takes over the item that was voided last, of those on the scale" {
  both = "rice +990 rice +1010 -990 void:rice +990 void:rice"
  expect takeovers("{both} rice rice rice") == [(2, 1), (3, 0)]
  expect takeovers("{both} -1010 rice rice") == [(2, 0)]
  expect takeovers("rice +990 rice +1010 void:rice void:rice rice") == [(2, 0)]
  expect takeovers("rice void:rice +1000 rice") == []
}

test "a scan takes over only an item with the same sku and scanner grams" {
  expect takeovers("figs:300 +300 void:figs nuts:300 figs:301 figs figs:300") == [(4, 0)]
}

test "a scan that takes an item over pays for it, expects no placement, and can be voided too" {
  again = "rice +1000 void:rice rice"
  expect books_of(sale_of("{again} +990")).tally()
    == Tally { items: 1000, bags: 0, unexplained: 990 }
  expect books_of(sale_of("{again} void:rice")).tally().items == 0
  expect takeovers("{again} void:rice rice") == [(1, 0), (2, 0)]
  expect cancelled("{again} rice +1040 void:rice") == [0, 2]
}
