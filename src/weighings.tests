import ./helpers { catalog_of, groceries, sale_of }
import ./rebuilt { as_listed }
import ./scale { Steadiness }

fn weighed(scripts: [Str]) -> Text {
  var evidence = Evidence.new()
  for script in scripts {
    sale = sale_of(script)
    evidence.add(Rebuilt.new(sale, as_listed(sale, catalog_of(groceries)), Steadiness {}))
  }

  evidence.weighings().map(each => "{each.sku}={each.grams}").join(" ")
}

test "an item that's scanned and bagged by itself is weighed once, whether or not it fits" {
  expect weighed(["milk +2010 -2010 +2012 +70 rice +1300"]) == "milk=2010 rice=1300"
  expect weighed(["beans +580"]) == "beans=580"
}

test "a placement that could be another item's is no evidence" {
  expect weighed(["beans bread +1200"]) == ""
  expect weighed(["beans bread +500 +700"]) == ""
  expect weighed(["bread +700 -700 beans +1200"]) == "bread=700"
  expect weighed(["mystery +300"]) == ""
  expect weighed(["rice +1000 beans -1000 +1080"]) == "rice=1000"
}

test "an item is still in the shopper's hand, whatever else goes down after its scan" {
  other = each("-2000 +2000", "+9")
  expect weighed(["milk +2000 choc {other} rice +1300"]) == "milk=2000"
  expect not weighed(["milk +2000 choc +80 rice +1300"]).contains("rice")
  expect weighed(["milk +2000 mystery -2000 +2000 rice +1300"]) == "milk=2000"
  expect weighed(["milk +2000 beans mystery +500 rice +1300"]) == "milk=2000"
  expect weighed(["milk +2000 choc +900 rice +1300"]) == "milk=2000 rice=1300 choc=900"
}

test "a weight that's far off counts, unless the product tends to stay in the trolley" {
  expect weighed(["beans +3000"]) == "beans=3000"
  expect weighed(["beans +3000 +4000"]) == ""
  expect weighed(["milk +70", "milk"]) == ""
  expect weighed(["milk +70", "milk +72", "milk"]) == "milk=70 milk=72"
}

expect median_by([9, 1, 5], n => n) == 5
expect median_by([9, 1, 5, 7], n => n) == 5
