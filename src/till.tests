import ./helpers { catalog_of, groceries, sale_of }
import ./matching { rebuild }
import ./rebuilt { as_listed }
import ./scale { Steadiness }

fn books_of(sale: Sale) -> Bagging {
  rebuild(sale, as_listed(sale, catalog_of(groceries)), Steadiness {})
}

fn cancelled(script: Str) -> List<Size?> { books_of(sale_of(script)).receipt.cancelled }

test "a void takes a scan that isn't bagged, or else one that's off the scale, or else the latest" {
  expect cancelled("rice milk +2000 rice +1000 -1000 void:rice") == [0]
  expect cancelled("rice +990 rice +1010 -990 void:rice") == [0]
  expect cancelled("rice +990 rice +1010 -990 +990 void:rice") == [1]
  expect cancelled("rice rice void:rice void:rice void:rice") == [1, 0, none]
}

test "it takes only an earlier scan of its sku, with the same grams if it gives any" {
  expect cancelled("figs:300 figs:450 figs void:figs:300 void:figs:301") == [0, none]
  expect cancelled("figs figs:450 void:figs void:figs:450") == [1, none]
  expect cancelled("milk +2000 +1000 void:rice rice") == [none]
  expect cancelled("rice +1000 {"gum +40 ".repeat(150)} void:rice") == [0]
}

test "a void in a repacking goes by what's off the scale just then" {
  expect cancelled("rice +990 rice +1010 -2000 +1010 void:rice +990") == [0]
}

test "a void comes after the scans and readings that have its time" {
  var sale = sale_of("rice +1000 void:rice")
  sale.scans[0].at = sale.voids[0].at
  sale.readings[0].at = sale.voids[0].at
  books = books_of(sale)
  expect books.receipt.cancelled == [0] and books.step_of_scan.has(0)
}
