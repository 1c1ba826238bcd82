import ./helpers { rebuilt_of, sale_of }

fn weighed(scripts: [Str]) -> Text {
  var evidence = Evidence.new()
  for script in scripts { evidence.add(rebuilt_of(sale_of(script))) }

  evidence.weighings().map(each => "{each.sku}={each.grams}").join(" ")
}

test "an item that's scanned and bagged by itself is weighed once, whether or not it fits" {
  expect weighed(["milk +2010 -2010 +2012 +70 rice +1300"]) == "milk=2010 rice=1300"
  expect weighed(["beans +580"]) == "beans=580"
}

test "a placement that could be another item's is no evidence" {
  expect weighed(["beans bread +1200"]) == ""
  expect weighed(["beans bread +500 +700"]) == ""
  expect weighed(["bread +700 -700 beans +1200"]) == "bread=700"
  expect weighed(["mystery +300"]) == ""
  expect weighed(["rice +1000 beans -1000 +1080"]) == "rice=1000"
}

test "an item is still in the shopper's hand, though the scale gains after its scan" {
  other = each("-2000 +2000", "+9")
  expect weighed(["milk +2000 choc {other} rice +1300"]) == "milk=2000"
  expect weighed(["milk +2000 mystery -2000 +2000 rice +1300"]) == "milk=2000"
  expect weighed(["milk +2000 beans mystery +500 rice +1300"]) == "milk=2000"
  expect weighed(["milk +2000 mystery bread +420 mystery +700 choc +620"]) == "milk=2000"
  expect weighed(["milk +2000 choc bread +700 rice +1300"]) == "milk=2000 rice=1300"
  expect weighed(["milk +2000 choc +900 rice +1300"]) == "milk=2000 rice=1300 choc=900"
}

test "a weight that's far off counts, unless the product tends to stay in the trolley" {
  expect weighed(["beans +3000"]) == "beans=3000"
  expect weighed(["beans +3000 +4000"]) == ""
  expect weighed(["milk +70", "milk"]) == ""
  expect weighed(["milk +70", "milk +72", "milk"]) == "milk=70 milk=72"
}

test "a voided scan is no weighing, and nor is one that takes an item over" {
  expect weighed(["milk +2000 rice {each("+1300", "+3000")} void:rice"]) == "milk=2000"
  expect weighed(["rice +990 rice +1010 void:rice rice +3000"]) == "rice=990"
  expect weighed(["rice +1000 void:rice rice beans +600"]) == "beans=600"
}

test "a voided item isn't weighed along with the next, nor said to stay in the trolley" {
  expect weighed(["milk +2000 gum void:gum beans +540"]) == "milk=2000"
  expect weighed(["beans +3000", "beans void:beans"]) == "beans=3000"
}

table Goods | grams: Int {
  rice      | 1000
  bread     | 700
  choc      | 200
  mystery   | 330
}

type Interlude = nothing | repacking | drift

// `is_held` says whether the item stays in the shopper's hand until after the next scan.
type Purchase { goods: Goods, is_held: Bool, interlude: Interlude }
type Purchases = List<Purchase> where it.size <= 8

// Weight can't tell an item that's held for longer from one in the trolley, nor which of two twins
// is held, nor drift from a light item that has no listed weight. So those aren't drawn.
test "if the catalog and the scale are right, so is every weighing" (purchases: Purchases) {
  var script = "milk +2000", held: Goods? = none
  for Purchase { goods, is_held, interlude } in purchases {
    earlier = held?.grams else 0
    held = if is_held and held != goods { goods } else { none }
    script.add(" {goods.name} +{earlier + if held is none { goods.grams } else { 0 }}")
    match interlude {
      :nothing => {}
      :repacking => script.add(" -2000 +2000")
      :drift => if held != :mystery { script.add(" +9") }
    }
  }

  for word in weighed([script]).words() {
    (sku, grams) = word.cut('=')
    if Goods.from_name(sku) is some(goods) { expect grams == "{goods.grams}" }
  }
}

expect median_by([9, 1, 5], n => n) == 5
expect median_by([9, 1, 5, 7], n => n) == 5
