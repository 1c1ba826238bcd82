// Draws repackings of every shape, and checks what the whole program makes of them.

import random { Rng }
import ../bagging { Tally, Thing }
import ../causes { Cause }
import ../helpers { explained_script }

// Some things, by their place in the order that they were bagged, come off or go back.
type Load { things: List<Size>, is_lift: Bool }

// Moves `count` things off and on in any groups, until the first time that they are all back.
fn any_repacking(edit rng: Rng, count: Size) -> List<Load> {
  all = List.filled_by(count, thing => Size(thing))
  var loads = List<Load>(), is_off = List.filled(count, false)
  while loads.is_empty() or is_off.has(true) {
    is_lift = loads.is_empty() or (loads.size < 8 and rng.chance(0.3))
    share = if loads.is_empty() { rng.float() + 0.3 } else { rng.float() }
    things = all.filter(thing => is_off[thing] != is_lift and rng.chance(share))
    for thing in things { is_off[thing] = is_lift }
    if not things.is_empty() { loads.push(Load { things, is_lift }) }
  }

  loads
}

fn Load.grams(self, weights: [Int]) -> Int {
  @things.sum(thing => weights[thing]) * if @is_lift { -1 } else { 1 }
}

// Each change raises an alert, and each reading but the last is a gram or two out.
fn script_of(edit rng: Rng, changes: [Int]) -> Text {
  var script = "", error = 0
  for index, grams in changes {
    next_error = if index == changes.size - 1 { 0 } else { rng.between(-2, 2) }
    script.add(" {grams + next_error - error} ! ok")
    error = next_error
  }

  script
}

table Purchase | script: Str      | weights: List<Int> {
  milk         | "milk +2000"     | [2000]
  beans        | "beans +500"     | [500]
  tea          | "tea +120"       | [120]
  pair         | "milk gum +2040" | [2000, 40]
  misweighed   | "rice +1300"     | [1300]
  unlisted     | "mystery +300"   | [300]
  in_trolley   | "soup"           | []
  scanned_late | "+700 bread"     | [700]
  own_bag      | "+80"            | [80]
  unscanned    | "+350"           | [350]
}

type Purchases = List<Purchase> where it.size <= 24

fn Purchase.all_of(purchases: [Purchase]) -> (Text, List<Int>) {
  script = purchases.map(each => each.script).join(" ")
  ("bread +700 {script}", List.filled(1, 700) + purchases.flat_map(each => each.weights))
}

test "a sale has the same things after any repacking as it had without it" (
  purchases: Purchases,
  seed: Int,
) {
  var rng = random.new(seed)
  (shopping, weights) = Purchase.all_of(purchases)
  changes = any_repacking(edit rng, weights.size).map(load => load.grams(weights))
  plain = explained_script(shopping).rebuilt
  repacked = explained_script(shopping + script_of(edit rng, changes)).rebuilt
  expect repacked.books.things == plain.books.things
  expect repacked.tally == plain.tally
}

table Deed     | word: Str {
  scan_beans   | "beans"
  scan_bread   | "bread"
  scan_mystery | "mystery"
  put_80       | "+80"
  put_500      | "+500"
  put_700      | "+700"
  put_1200     | "+1200"
  lift_700     | "-700"
}

type Deeds = List<Deed> where it.size <= 8

// What the words of a script leave on the scale.
fn weights_after(words: [Text]) -> List<Int> {
  var weights = List<Int>()
  for grams in words.filter_map(word => word.to_int()) {
    if weights.find(-grams) is some(lifted) {
      _ = weights.remove(lifted)
    } else {
      weights.push(grams)
    }
  }

  weights
}

test "a repacking or a bump in the middle of a sale doesn't change its things" (
  deeds: Deeds,
  seed: Int,
) {
  var rng = random.new(seed)
  var words: List<Text> = ["milk", "+2000"]
  for deed in deeds {
    if deed != :lift_700 or weights_after(words).has(700) { words.push(deed.word) }
  }

  plain = explained_script(words.join(" ")).rebuilt
  for place in 2..words.size {
    weights = weights_after(words[..place])
    changes = any_repacking(edit rng, weights.size).map(load => load.grams(weights))
    for interlude in [script_of(edit rng, changes), " bump"] {
      script = "{words[..place].join(" ")}{interlude} {words[place..].join(" ")}"
      expect explained_script(script).rebuilt.books.things == plain.books.things
    }
  }
}

// No two groups of these weigh anything like the same, so the weights tell what each load was. One
// of them isn't scanned.
type TellingShop { script: Text, weights: List<Int>, unscanned: Size }

fn TellingShop.new(edit rng: Rng) -> TellingShop {
  var weights = List.filled_by(rng.between(2, 9), n => 200 << n)
  rng.shuffle(edit weights)
  unscanned = Size(rng.between(1, weights.size - 1))
  var script = ""
  for thing, grams in weights {
    script.add(if thing == unscanned { " +{grams} ok" } else { " figs:{grams} +{grams}" })
  }

  TellingShop { script, weights, unscanned }
}

fn TellingShop.cause(self, load: Load) -> Cause {
  if not load.is_lift and load.things.has(@unscanned) { :unscanned } else { :repacked }
}

test "where the weights tell, each change names what moved, and its alert has the true cause" (
  seed: Int,
) {
  var rng = random.new(seed)
  shop = TellingShop.new(edit rng)
  loads = any_repacking(edit rng, shop.weights.size)
  found =
    explained_script(shop.script + script_of(edit rng, loads.map(load => load.grams(shop.weights))))
  for index, load in loads {
    move = found.rebuilt.books.steps[shop.weights.size + index].move
    expect (move.lifted, move.returned)
      == if load.is_lift { (load.things, []) } else { ([], load.things) }

    reason = found.interruptions[index].reason
    expect reason.cause == shop.cause(load)
    expect reason.story.ends_with("; it went back later") == load.is_lift
  }
}

type Difference = Int where -24 <= it <= 24

fn most_off(changes: [Int]) -> Int {
  var most = 0
  for count in 1..changes.size { most = max(most, -changes[..count].sum()) }
  most
}

// Returns the changes with any one gain out by the difference, or by as much of it as is 2% of the
// most that's off at once.
fn with_difference(edit rng: Rng, take changes: List<Int>, difference: Difference) -> List<Int> {
  gains = List.filled_by(changes.size, index => index).filter(index => changes[index] > 0)
  gain = gains[rng.below(gains.size)]
  leeway = most_off(changes) / 50
  changes[gain] += difference.clamp(-leeway, leeway)

  // A gain that's heavier leaves less off the scale afterward, which can cost a gram of the leeway.
  if changes.sum() > most_off(changes) / 50 { changes[gain] -= 1 }
  changes
}

test "any repacking that ends within the leeway leaves the same things, and the rest unexplained" (
  purchases: Purchases,
  seed: Int,
  difference: Difference,
) {
  (shopping, weights) = Purchase.all_of(purchases.filter(each => each != :in_trolley))
  var rng = random.new(seed)
  exact = any_repacking(edit rng, weights.size).map(load => load.grams(weights))
  changes = with_difference(edit rng, exact, difference)
  plain = explained_script(shopping).rebuilt

  // A scanned item that isn't matched may be one of the loads.
  if plain.books.step_of_scan.size < plain.sale.scans.size { return }

  repacked = explained_script(shopping + changes.map(grams => " {grams}").join("")).rebuilt
  expect repacked.books.things == plain.books.things
  expect repacked.tally
    == Tally { ..plain.tally, unexplained: plain.tally.unexplained + changes.sum() }
}

test "whichever load is a few grams out, it names what moved, and its alert has the true cause" (
  seed: Int,
  difference: Difference,
) {
  var rng = random.new(seed)
  shop = TellingShop.new(edit rng)
  loads = any_repacking(edit rng, shop.weights.size)
  changes = with_difference(edit rng, loads.map(load => load.grams(shop.weights)), difference)
  found = explained_script(shop.script + changes.map(grams => " {grams} ! ok").join(""))
  moves = found.rebuilt.books.steps[shop.weights.size..].map(step => step.move)
  expect moves.map(move => move.lifted + move.returned) == loads.map(load => load.things)
  expect moves.all(move => move.form != :nameless_repacking)
  expect found.interruptions.map(each => each.reason.cause) == loads.map(load => shop.cause(load))
}

test "there is no limit on how many things are repacked, or in how many loads" {
  weights = List.filled_by(each(30, 250), thing => 160 + thing * 397 % 2300)
  load = each(1, 2, 20)
  shopping = weights.map(grams => "figs:{grams} +{grams}").join(" ")
  loads = weights.chunks(load).map(things => "+{things.sum()} ! ok").join(" ")
  found = explained_script("{shopping} -{weights.sum()} ! ok {loads}")
  expect found.rebuilt.tally == Tally { items: weights.sum(), bags: 0, unexplained: 0 }
  expect found.interruptions.all(each => each.reason.cause == :repacked)
}

test "weight that fits nothing is told as unidentified, and an unscanned thing in it isn't lost" {
  found = explained_script("milk +2000 +350 ok -2200 ! ok +1100 ! ok +1100 !")
  expect found.interruptions.map(each => "{each.reason.cause.name}: {each.reason.story}") == [
    "repacked: lifted something unidentified (-2,200 g); it went back later",
    "repacked: put back something unidentified (+1,100 g)",
    "unscanned: put back something unidentified (+1,100 g)",
  ]
}

// The bag goes down with the load at `with_load`, or else by itself before the load at `before`,
// which may be the end.
type Packing = with_load(Size) | before(Size)

fn any_packing(edit rng: Rng, loads: [Load]) -> Packing {
  gains = List.filled_by(loads.size, index => Size(index)).filter(index => not loads[index].is_lift)
  if rng.chance(0.5) {
    :with_load(gains[rng.below(gains.size)])
  } else {
    :before(rng.between(1, loads.size))
  }
}

type BagWeight = Int where 25 <= it <= 150

test "any repacking that ends a bag heavier is the same repacking, and one own bag" (
  seed: Int,
  bag: BagWeight,
) {
  var rng = random.new(seed)
  shop = TellingShop.new(edit rng)
  loads = any_repacking(edit rng, shop.weights.size)
  var changes = loads.map(load => load.grams(shop.weights))
  var causes = loads.map(load => shop.cause(load))
  match any_packing(edit rng, loads) {
    :with_load(index) => {
      // A heavy load hides a light bag: it counts as put back if it's close to what any group
      // weighs.
      if min(bag, 200 - bag) <= 10 + (changes[index] + 200) / 50 { return }
      changes[index] += bag
      if causes[index] == :repacked { causes[index] = :own_bag }
    }
    :before(index) => {
      changes.insert(index, bag)
      causes.insert(index, :own_bag)
    }
  }

  found = explained_script(shop.script + changes.map(grams => " {grams} ! ok").join(""))
  expect found.rebuilt.books.things
    == explained_script(shop.script).rebuilt.books.things + [Thing { kind: :bag, grams: bag }]
  expect found.interruptions.map(each => each.reason.cause) == causes
}

test "packing into a bag doesn't take its placement from the item before" (
  purchases: Purchases,
  seed: Int,
) {
  var rng = random.new(seed)
  bagged = purchases.filter(each => each != :in_trolley) + [each(Purchase.unlisted, :misweighed)]
  (shopping, weights) = Purchase.all_of(bagged)
  plain = explained_script(shopping).rebuilt
  var changes = any_repacking(edit rng, weights.size).map(load => load.grams(weights))
  changes.insert(1, 60)

  // A load may be a scanned item that fits it, and that isn't surely bagged yet.
  is_all_matched = plain.books.step_of_scan.size == plain.sale.scans.size
  if not is_all_matched or changes.any(grams => 950 <= grams <= 1050) { return }
  if bagged.get(bagged.size - 2) is some(:scanned_late)
      and changes.any(grams => 665 <= grams <= 735) {
    return
  }

  // The gum is lighter than the bag, and a higher weight before another lift ends the stretch.
  for index, grams in changes {
    if grams < 0 and changes[..index].sum() > 0 { return }
  }

  packed = explained_script(shopping + changes.map(grams => " {grams}").join("")).rebuilt
  expect packed.books.things == plain.books.things + [Thing { kind: :bag, grams: 60 }]
}

test "a bag that goes down first is found among too many things to search" {
  names = "own_bag pair unscanned pair milk pair own_bag own_bag pair pair pair own_bag milk milk"
    + " milk pair pair tea unscanned unscanned pair pair unlisted unlisted"
  (shopping, weights) = Purchase.all_of(names.words().filter_map(name => Purchase.from_name(name)))
  loads = "-29190 +60 +6470 +11540 +2350 +120 -8780 -2720 -10940 +9100 +6800 +10470 +2700 +2000"
  things = explained_script("{shopping} {loads} +40 +40").rebuilt.books.things
  expect things[weights.size..] == [Thing { kind: :bag, grams: 60 }]
}
