// Draws shoppers whose true story is known, and checks that the honest ones aren't blamed.

import random { Rng }
import ../bagging { Tally }
import ../helpers { catalog_of, explained_script, sale_of }
import ../review { Review }
import ../scale { Steadiness }
import ../weighings { Evidence }

// These hold twins, near twins, sums of others, and items that a heavy one's tolerance can hide.
const shelf: List<Int> = [40, 120, 160, 200, 500, 520, 700, 1000, 1500, 2000, 15_000]

fn any_basket(edit rng: Rng, most: Int) -> List<Int> {
  List.filled_by(rng.between(1, most), _ => shelf[rng.below(shelf.size)])
}

// Scans the `listed` weights and puts down the `loads`, both in order, with the scans running
// ahead.
fn scanning_ahead(edit rng: Rng, listed: [Int], loads: [Int]) -> List<Text> {
  var words = List<Text>(), scanned = 0, most_ahead = rng.between(1, 6)
  for bagged, grams in loads {
    scans = min(bagged + rng.between(1, most_ahead), listed.size)
    while scanned < scans {
      words.push("figs:{listed[scanned]}")
      scanned += 1
    }

    words.push("+{grams}")
  }

  words
}

test "items that go down singly and in order each get a placement, however far the scans run ahead" (
  seed: Int,
  is_exact: Bool,
) {
  var rng = random.new(seed)
  listed = any_basket(edit rng, 30)
  loads = listed.map(grams => {
    tolerance = if is_exact { 0 } else { max(10, grams / 20) }
    grams + rng.between(-tolerance, tolerance)
  })

  found = explained_script(scanning_ahead(edit rng, listed, loads).join(" ! ") + " !")
  expect found.rebuilt.books.steps.all(step => step.move.scans().size == 1)
  expect found.rebuilt.tally == Tally { items: loads.sum(), bags: 0, unexplained: 0 }
  expect found.interruptions.all(each => each.reason.cause.is_false_alarm)
}

test "an own bag or unscanned weight takes no item's place when the scans run ahead" (
  seed: Int,
  is_bag: Bool,
) {
  // The stray weight is like the tea or the water, but fits no group of so few goods.
  var rng = random.new(seed)
  listed = any_basket(edit rng, 5).map(grams => max(grams, 120))
  var words = scanning_ahead(edit rng, listed, listed)
  words.insert(rng.between(1, words.size), if is_bag { "+90" } else { "+12000" })
  expect explained_script(words.join(" ")).rebuilt.tally.items == listed.sum()
}

fn bagging_each(weights: [Int]) -> Text { weights.map(grams => "figs:{grams} +{grams}").join(" ") }

test "once a lift empties the scale nothing is on it or in doubt, whatever the lifts weighed" (
  seed: Int,
  is_repacking: Bool,
) {
  var rng = random.new(seed)
  basket =
    any_basket(edit rng, if rng.chance(0.1) { 130 } else { 12 }).map(grams => min(grams, 3000))
  total = 350 + basket.sum()
  var script = "milk +2000 +350 {bagging_each(basket)} void:milk", level = 2000 + total
  while level > 300 and rng.chance(0.6) {
    lift = rng.between(30, level - 200)
    script.add(" -{lift}")
    level -= lift
  }

  left = rng.between(-10, 10)
  script.add(" {left - level} . . . bump ! ok")
  if is_repacking {
    found = explained_script("{script} +{2000 + total - left} . . . bump !")
    expect found.interruptions.map(each => each.reason.cause.is_false_alarm) == [true, false]
  } else {
    found = explained_script("{script} milk")
    expect found.interruptions[0].reason.cause.is_false_alarm
    expect found.rebuilt.tally == Tally { items: 0, bags: 0, unexplained: left }
    expect found.rebuilt.books.receipt.takeovers.is_empty()
  }
}

test "a load that goes back onto an emptied scale brings back just what was in it" (seed: Int) {
  // No two groups of these weigh anything like the same. The first isn't scanned.
  var rng = random.new(seed), weights = List.filled_by(5, n => 1000 << n)
  rng.shuffle(edit weights)
  unscanned = weights[0]
  script = "+{unscanned} {bagging_each(weights[1..])}"
  rng.shuffle(edit weights)
  var loads: List<List<Int>> = weights.chunks(rng.between(1, 4)).map(load => copy load)
  lifts = loads.map(load => "-{load.sum()}").join(" ")
  rng.shuffle(edit loads)
  back = loads[..rng.between(1, loads.size)]
  returns = back.map(load => "+{load.sum()}").join(" ")
  found = explained_script("{script} {lifts} ok choc +200 {returns} . . . bump !")
  unexplained = if back.any(load => load.has(unscanned)) { unscanned } else { 0 }
  expect found.rebuilt.tally
    == Tally { items: 200 + back.sum(load => load.sum()) - unexplained, bags: 0, unexplained }
  expect found.interruptions[0].reason.cause.is_false_alarm == (unexplained == 0)
}

table Interlude | script: Str {
  purchase      | "tea +120"
  pair          | "beans bread +1200"
  in_trolley    | "soup"
  scanned_ahead | "choc nuts +200 gum +160 +40"
  own_bag       | "+80"
  accepted      | "+350 ok"
  repacking     | "-2000 +2000"
  voided        | "rice void:rice"
  bump          | "bump"
}

type Interludes = List<Interlude> where it.size <= 8
type Error = Int where -2500 <= it <= 2500

// What follows two things that weigh 20 kg and 30 kg, and whether both go down by themselves in it.
table Sequel    | script: Str                           | has_both: Bool {
  nothing       | ""                                    | false
  one           | "tea +120 +20000"                     | false
  before_a_scan | "+20000 figs:20000"                   | false
  both_again    | "figs:20000 +20000 figs:30000 +30000" | false
  both          | "+30000 +20000"                       | true
  both_later    | "tea +120 +20000 choc +200 +30000"    | true
}

test "two scans that fit a placement are bagged together, unless both go down later" (
  between: Interludes,
  before_bagging: Interludes,
  error: Error,
  sequel: Sequel,
) {
  first = between.map(each => each.script).join(" ")
  second = before_bagging.map(each => each.script).join(" ")
  script = "milk +2000 figs:20000 {first} figs:30000 {second} +{50_000 + error} ! {sequel.script}"
  causes = explained_script("{script} . . . bump !").interruptions.map(each => each.reason.cause)

  // If both do go down later, there's 50 kg on the scale that nobody paid for.
  expect if sequel.has_both { not causes[1].is_false_alarm } else { causes[0] == :bagged_together }
}

type ItemWeight = Int where 30 <= it <= 3000
type ExtraWeight = Int where 25 <= it <= 5000

// What becomes of extra weight once it's lifted.
table Fate          | is_back: Bool | is_in_doubt: Bool {
  stays_off         | false         | false
  goes_back         | true          | true
  goes_back_at_once | true          | true
  is_accepted       | true          | false
}

test "extra weight that comes off an item leaves just that item, and is in doubt if it goes back" (
  grams: ItemWeight,
  extra: ExtraWeight,
  fate: Fate,
) {
  if extra <= max(10, grams / 20) { return }

  placed = "water +15000 figs:{grams} +{grams + extra} !"
  ending = match fate {
    :stays_off => "figs:9000 +9000"
    :goes_back => "figs:9000 +9000 +{extra}"
    :goes_back_at_once => "+{extra} figs:9000 +9000"
    :is_accepted => "figs:9000 +9000 +{extra} ok"
  }

  found = explained_script("{placed} -{extra} {ending} . . . bump !")
  unexplained = if fate.is_back { extra } else { 0 }
  expect found.rebuilt.tally == Tally { items: 24_000 + grams, bags: 0, unexplained }
  expect found.interruptions[1].reason.cause.is_false_alarm == not fate.is_in_doubt

  // The alert before the lift is as it would be with no lift, and the item isn't weighed.
  (first, alone) = (found.interruptions[0].reason, explained_script(placed).interruptions[0].reason)
  expect first.cause == alone.cause and first.sku == alone.sku
  var evidence = Evidence.new()
  evidence.add(found.rebuilt)
  expect evidence.weighings().map(each => each.grams) == [15_000, 9000]
}

type CatalogWeight = Int where 200 <= it <= 20_000
type GivenTolerance = Int where 0 <= it <= 60

test "a corrected product fits just the weights within tolerance of one figure or the other" (
  listed: CatalogWeight,
  actual: CatalogWeight,
  given: GivenTolerance?,
) {
  allowed = [listed, actual].map(grams => (grams, given else max(10, grams / 20)))
  if (actual - listed).abs() <= allowed[0].1 { return }

  // Each figure is tried at both ends of its own tolerance, and of the other's.
  var weights = List<Int>()
  for (grams, _) in allowed {
    for (_, miss) in allowed {
      weights.extend([grams - miss - 1, grams - miss, grams + miss, grams + miss + 1])
    }
  }

  weights.retain(grams => grams > 150)
  evidence = ["1", "1", "2", "2", "3", "3"].map(lane => sale_of("milk +2000 ham +{actual}", lane))
  trials = weights.map(grams => sale_of("milk +2000 ham +{grams} !", "4"))
  tolerance = given.map(grams => "{grams}") else ""
  catalog = catalog_of("sku,name,grams,tolerance\nmilk,Milk,2000,\nham,Ham,{listed},{tolerance}")
  review = Review.new(trials + evidence, catalog, Steadiness {})
  expect review.audit.weights.map(doubt => doubt.likely) == [actual]
  for index, grams in weights {
    expect review.sales[index].interruptions[0].reason.cause.is_false_alarm
      == allowed.any(((figure, miss)) => (grams - figure).abs() <= miss)
  }
}

// Returns the weights in any order, with some of them taken together.
fn any_loads(edit rng: Rng, take weights: List<Int>) -> List<Int> {
  rng.shuffle(edit weights)
  var loads = List<Int>()
  for grams in weights {
    loads.push(grams + if rng.chance(0.2) { loads.pop() else 0 } else { 0 })
  }

  loads
}

// It takes a coincidence of weights to go wrong, so each run tries many packings.
test "a packing brings every item back and adds nothing unscanned, whether or not its bag is seen" {
  var rng = random.new(each(0..10))
  for _ in 0..500 {
    basket = any_basket(edit rng, 7)
    bag = if rng.chance(0.5) { rng.between(36, 44) } else { rng.between(25, 150) }
    var returns = any_loads(edit rng, basket)
    if rng.chance(0.7) {
      returns[rng.below(returns.size)] += bag
    } else {
      returns.insert(rng.between(0, returns.size), bag)
    }

    var words =
      any_loads(edit rng, basket).map(grams => "-{grams}") + returns.map(grams => "+{grams}")
    if rng.chance(0.3) {
      words.insert(rng.between(0, words.size), "void:figs:{basket[0]}")
      words.push("figs:{basket[0]}")
    }

    books = explained_script("{bagging_each(basket)} {words.join(" ")}").rebuilt.books
    expect books.tally().items == basket.sum()
    expect books.things.all(thing => thing.kind is not :unscanned)
  }
}
