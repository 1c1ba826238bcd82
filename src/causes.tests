import ./helpers { catalog_of, groceries, sale_of, troubled_store }
import ./scale { Steadiness }

// Returns the reason for the script's last step.
fn reason(script: Str, lane: Str = "1", comes_back: Bool = false) -> Text {
  catalog = catalog_of(groceries)
  audit = Audit.new(troubled_store(), catalog, Steadiness {})
  sale = sale_of(script, lane)
  rebuilt = Rebuilt.new(sale, audit.expected(sale, catalog), Steadiness {})
  step = rebuilt.books.steps.last() else panic("the script moves the scale")
  context = Context { rebuilt, catalog, audit, is_in_blank_run: false }
  found = context.step_reason(step, comes_back) else return "none"
  "{found.cause.name} [{found.sku else ""}] {found.story}"
}

test "an item that fits its listed weight gives no reason, and nor does a bump" {
  expect reason("rice +1010") == "none"
  expect reason("beans +500") == "none"
  expect reason("rice +1000 bump") == "none"
}

test "a weight that's off is put down to the catalog, the scale or neither" {
  expect reason("beans +602")
    == "catalog_weight [beans] put down Beans (+602 g); listed at 500 g, but other sales show that Beans weighs 600 g"
  expect reason("rice beans +1600").starts_with("catalog_weight [beans] put down Rice and Beans")
  expect reason("rice +1100", "4")
    == "scale_error [] put down Rice (+1,100 g); listed at 1,000 g, but this scale reads 10.0% heavy"
  expect reason("rice +1300") == "wrong_weight [rice] put down Rice (+1,300 g); listed at 1,000 g"
  expect reason("tea +900")
    == "wrong_weight [tea] put down something unscanned (+900 g); the last scan was Tea, listed at 120 g"
  expect reason("figs +300").starts_with("no_listed_weight [figs]")
}

test "a bag, a pair, a late or early item, unscanned weight and drift each have a cause" {
  expect reason("+80").starts_with("own_bag []")
  expect reason("rice +1080").starts_with("own_bag [] put down Rice and the shopper's own bag")
  expect reason("rice tea +1120").starts_with("bagged_together []")
  expect reason("rice tea +120 +1000")
    == "bagged_late [] put down Rice (+1,000 g); Tea had been scanned since"
  expect reason("+1000 rice").starts_with("bagged_before_scan []")
  expect reason("rice +1000 card +900").starts_with("unscanned []")
  expect reason("rice +1000 +12") == "drift [] the scale drifted (+12 g)"
}

test "lifting is repacking only if the thing goes back, and was scanned" {
  expect reason("rice +1000 -1000", comes_back: true).starts_with("repacked []")
  expect reason("rice +1000 -1000 +1000") == "repacked [] put back Rice (+1,000 g)"
  expect reason("rice +1000 -1000") == "taken_off [] lifted Rice (-1,000 g); it stayed off"
  expect reason("rice +1000 -300").starts_with("unidentified []")
  expect reason("+900 -900").starts_with("unscanned []")
  expect reason("rice +1000 +900 -1900").starts_with("taken_off []")
  expect reason("+900 -900 +900").starts_with("unscanned []")
}

test "a voided scan is blamed for no placement after its void" {
  expect reason("tea void:tea +900").starts_with("unscanned []")
  expect reason("tea +900 void:tea").starts_with("wrong_weight [tea]")
  expect reason("rice rice void:rice +1000") == "none"
}

test "a lift that empties the scale is never unknown" {
  expect reason("rice +1000 -300 -700")
    == "taken_off [] lifted all that was left (-700 g); it stayed off"
  expect reason("water +15000 -14800 -200").starts_with("taken_off []")
  expect reason("rice +1000 void:rice -300 -700").starts_with("voided []")
  expect reason("+900 -300 -600").starts_with("unscanned []")
  expect reason("rice +1000 -300 -700 tea +120 +300")
    == "repacked [] put back something unidentified (+300 g)"
}
