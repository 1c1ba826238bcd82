// The account of what is in one sale's bagging area. The matcher says what it thinks each change
// was, and this module keeps the books, so that no guess can lose a gram or use a scan twice.

import ./receipt { Receipt }
import ./scale { Change }

// An empty bag weighs this much. Before the first scan it may be a backpack, or a bag of bags.
pub const lightest_bag = 25
pub const heaviest_bag = 150
pub const heaviest_opening_bag = 500

// A scan is known by its position in the sale, and a thing by its position in `Bagging.things`.
// :unidentified is weight that came off the scale and fitted nothing that was on it.
pub type Kind = item(scan: Size) | bag | unscanned | unidentified

// `grams` is what the scale said that it weighs.
pub data Thing { kind: Kind, grams: Int, is_on_scale: Bool = true }

// What there is to say of a move, besides the things that it moved.
pub type Form =
  | plain
  // It is part of a stretch that ends with all that it lifted back on the scale.
  | repacking
  // The same, but it fits no group of things, so more may have moved than it names.
  | nameless_repacking
  // It is a lift that empties the scale, outside repacking, and its weight fits all that it takes.
  | emptying
  // The same, but its weight fits only `weighed`. The rest were still in the books, having left in
  // earlier loads.
  | emptying_the_rest(weighed: List<Size>)
  // It puts back `load`, and with that some things that were only found to have left when the scale
  // was emptied.
  | with_contents(load: List<Size>)
  // It is an item and some extra weight, which it took the next lift to tell apart. Until then, all
  // of it `looked_like` one thing. That would have left the last scan `unbagged`, if it's given.
  | with_extra(looked_like: Kind, unbagged: Size?)

// What one change did. If it's just `Move {}`, the scale was bumped or it drifted.
pub data Move {
  added: List<Thing> = [],
  lifted: List<Size> = [],
  returned: List<Size> = [],
  form: Form = :plain,
}

pub fn Move.is_repacking(self) -> Bool {
  // The claims about repacking go by this, so it mustn't change unnoticed.
  claim result == (@form == :repacking or @form == :nameless_repacking)

  @form is :repacking | :nameless_repacking
}

pub fn Move.is_emptying(self) -> Bool { @form is :emptying | :emptying_the_rest(_) }

pub fn Move.has_extra(self) -> Bool { @form is :with_extra(_, _) }

// What it lifts as one load, which may go back as one.
pub fn Move.lifted_load(self) -> List<Size> {
  claim if is_ascending(@lifted) { is_ascending(result) }
  claim every thing in result { @lifted.has(thing) }

  :emptying_the_rest(weighed) = @form else return @lifted
  @lifted.filter(thing => weighed.has(thing))
}

// The scans whose items it puts down.
pub fn Move.scans(self) -> List<Size> {
  @added.filter_map(thing => if thing.kind is :item(scan) { scan } else { none })
}

pub data Step { change: Change, move: Move }

pub fn Thing.load(self) -> Int {
  if @is_on_scale { @grams } else { 0 }
}

pub spec fn Thing.with_place(self, is_on_scale: Bool) -> Thing { Thing { ..self, is_on_scale } }

spec fn places(added: [Thing], scan: Int) -> Bool {
  any thing in added { thing.kind is :item(placed) and placed == scan }
}

// No two of the things are the same scan's item.
pub spec fn has_each_scan_once(things: [Thing]) -> Bool {
  every later, thing in things {
    every earlier in 0..later {
      thing.kind is not :item(_) or things[earlier].kind != thing.kind
    }
  }
}

pub spec fn names(which: [Size], index: Int) -> Bool {
  any each in which { each == index }
}

// No thing is named twice, and they're in the order that they were first put down.
pub spec fn is_ascending(things: [Size]) -> Bool {
  every later, thing in things {
    every earlier in 0..later { things[earlier] < thing }
  }
}

// `which` names some of the things, all on the scale or all off it.
pub spec fn are_placed(things: [Thing], which: [Size], is_on_scale: Bool) -> Bool {
  is_ascending(which) and every index in which {
    index < things.size and things[index].is_on_scale == is_on_scale
  }
}

pub spec fn holds_nothing(things: [Thing]) -> Bool {
  every thing in things { not thing.is_on_scale }
}

// Only things on the scale are lifted, and only things off it are put back.
pub spec fn Move.is_possible(self, things: [Thing]) -> Bool {
  are_placed(things + @added, @lifted, is_on_scale: true)
    and are_placed(things, @returned, is_on_scale: false)
}

// Only a loss lifts anything, and only a gain puts anything back.
pub spec fn Move.goes_with(self, grams: Int) -> Bool {
  (@lifted.is_empty() or grams < 0) and (@returned.is_empty() or grams > 0)
}

// New things that move by themselves weigh just what the scale changed by, so none of it is slack.
pub spec fn Move.is_weighed_as(self, grams: Int) -> Bool {
  if not @added.is_empty() and @returned.is_empty() and not @is_repacking() {
    @added.sum(thing => thing.grams) == grams.abs()
  }
}

// Where a thing is after the move, given its position and where it was.
pub spec fn Move.leaves(self, index: Int, thing: Thing) -> Thing {
  thing.with_place(names(@returned, index) or (thing.is_on_scale and not names(@lifted, index)))
}

pub spec fn Move.applied_to(self, things: [Thing]) -> [Thing] {
  claim result.size == things.size + @added.size
  claim every index, thing in result { thing == @leaves(index, (things + @added)[index]) }

  all = things + @added
  range_list(0, all.size).map(index => @leaves(index, all[index]))
}

// What the moves make of the things, one after another.
pub spec fn replayed(things: [Thing], moves: [Move]) -> [Thing] {
  last = moves.last() else return things
  last.applied_to(replayed(things, moves[..moves.size - 1]))
}

pub spec fn are_possible(things: [Thing], moves: [Move]) -> Bool {
  every index, move in moves { move.is_possible(replayed(things, moves[..index])) }
}

pub spec fn things_after(steps: [Step]) -> [Thing] {
  last = steps.last() else return []
  last.move.applied_to(things_after(steps[..steps.size - 1]))
}

// `slack` is the weight that belongs to no thing: drift, and the gram or two by which a thing
// differs each time it is weighed.
pub type Bagging {
  pub readonly steps: List<Step> = [],
  pub readonly things: List<Thing> = [],
  pub readonly step_of_scan: Map<Int, Int> = Map(),
  pub readonly slack: Int = 0,
  pub readonly receipt: Receipt = Receipt.new(),
  // What the scale reads, and what is on it. A long sale has too many things to search each time.
  pub readonly level: Int = 0,
  on_scale: Set<Size> = Set(),
}
  claim @level == @steps.sum(step => step.change.grams)
  claim every index: Size {
    @on_scale.has(index) == (index < @things.size and @things[index].is_on_scale)
  }
  // Every gram of every change is in the books.
  claim @things.sum(thing => thing.load()) + @slack == @steps.sum(step => step.change.grams)
  // The things are those that the steps put down, each of the kind and weight that it had then.
  claim @things.map(thing => thing.with_place(true)) == @steps.flat_map(step => step.move.added)
  // Each is where the steps left it, and each step could have happened.
  claim @things == things_after(@steps)
  claim every index, step in @steps {
    step.move.is_possible(things_after(@steps[..index])) and step.move.goes_with(step.change.grams)
  }
  claim every step in @steps { step.move.is_weighed_as(step.change.grams) }
  // The grams of a scan are counted once, and never while it's still waiting.
  claim has_each_scan_once(@things)
  claim every thing in @things {
    if thing.kind is :item(scan) { @step_of_scan.has(scan) }
  }
  // A scan has one step, and no other step places it.
  claim every index, step in @steps {
    every thing in step.move.added {
      if thing.kind is :item(scan) { @step_of_scan.get(scan) == some(index) }
    }
  }
  // Nor does a scan count as matched unless its step did place it.
  claim every scan: Int {
    if @step_of_scan.get(scan) is some(index) {
      0 <= index < @steps.size and places(@steps[index].move.added, scan)
    }
  }
  // A scan that takes an item over has no placement of its own.
  claim every scan: Int {
    not (@receipt.takeovers.has(scan) and @step_of_scan.has(scan))
  }

pub fn Bagging.new() -> Bagging { Bagging {} }

// Whether the scan can still be matched to a placement.
pub fn Bagging.is_waiting(self, scan: Size) -> Bool {
  not @step_of_scan.has(scan)
    and not @receipt.is_cancelled(scan)
    and not @receipt.takeovers.has(scan)
}

// Returns the scan of each of the things that is an item.
pub fn Bagging.items_among(self, things: [Size]) -> List<Size> {
  things.filter_map(thing => if @things[thing].kind is :item(scan) { scan } else { none })
}

pub fn Bagging.things_on_scale(self) -> List<Size> {
  claim are_placed(@things, result, is_on_scale: true)
  claim every index, thing in @things {
    if thing.is_on_scale { names(result, index) }
  }

  @on_scale.keys().sorted()
}

pub fn Bagging.is_unidentified(self, thing: Size) -> Bool { @things[thing].kind is :unidentified }

// Returns the step that lifted a thing that's off the scale.
pub fn Bagging.last_lift(self, thing: Size) -> Int {
  @steps.find_last_where(step => step.move.lifted.has(thing))
    else panic("it was put down, and is off")
}

// :other is anything that isn't a scanned item.
pub type Standing = paid | voided | other

pub fn Bagging.standing(self, thing: Size) -> Standing {
  :item(scan) = @things[thing].kind else return :other
  if @receipt.is_paid(scan) { :paid } else { :voided }
}

pub fn Bagging.add_void(edit self, scan: Size?) {
  proved require if scan is some(found) { not @receipt.is_cancelled(found) }

  @receipt.add_void(scan)
}

pub fn Bagging.take_over(edit self, scan: Size, item: Size) {
  proved require @is_waiting(scan) and not @receipt.is_paid(item)

  @receipt.take_over(scan, item)
}

pub spec fn Bagging.can_add(self, added: [Thing]) -> Bool {
  has_each_scan_once(added) and every thing in added {
    thing.is_on_scale and if thing.kind is :item(scan) { @is_waiting(scan) }
  }
}

fn record_scans(edit step_of_scan: Map<Int, Int>, added: [Thing], step: Int) {
  claim every thing in added {
    if thing.kind is :item(scan) { step_of_scan.get(scan) == some(step) }
  }

  claim every scan: Int {
    step_of_scan.get(scan) == (old step_of_scan).get(scan) or places(added, scan)
  }

  for thing in added {
    if thing.kind is :item(scan) { step_of_scan[scan] = step }
  }
}

// Returns how much heavier that makes the scale.
fn shift(edit things: List<Thing>, which: [Size], is_on_scale: Bool) -> Int {
  claim things.sum(thing => thing.load()) == (old things).sum(thing => thing.load()) + result
  claim things.size == old things.size
  claim every index, thing in old things {
    things[index] == if names(which, index) { thing.with_place(is_on_scale) } else { thing }
  }

  claim things.map(thing => thing.with_place(true))
    == (old things).map(thing => thing.with_place(true))

  var gained = 0
  for index in which {
    gained -= things[index].load()
    things[index].is_on_scale = is_on_scale
    gained += things[index].load()
  }

  gained
}

// The positions of `count` things that come after the first `before`.
pub fn positions(before: Size, count: Size) -> List<Size> {
  claim is_ascending(result)
  claim every index: Int { names(result, index) == (before <= index < before + count) }

  List.filled_by(count, offset => Size(before + offset))
}

fn record_places(edit on_scale: Set<Size>, which: [Size], is_on_scale: Bool) {
  claim every index: Size {
    on_scale.has(index) == if names(which, index) { is_on_scale } else { (old on_scale).has(index) }
  }

  for index in which {
    if is_on_scale { on_scale.add(index) } else { on_scale.swap_remove(index) }
  }
}

pub fn Bagging.apply(edit self, change: Change, take move: Move) {
  proved require @can_add(move.added) and move.is_weighed_as(change.grams)
  proved require move.is_possible(@things) and move.goes_with(change.grams)
  claim @things == move.applied_to(old @things)
  claim @steps == old @steps + [Step { change, move }]
  claim identical(@receipt, old @receipt)

  // Lifting and putting back make no new thing, and turn no thing into another.
  claim @things.size == old @things.size + move.added.size
  claim every index, thing in old @things { @things[index].kind == thing.kind }
  claim if move.added.is_empty() { @step_of_scan == old @step_of_scan }

  record_scans(edit @step_of_scan, move.added, @steps.size)
  record_places(edit @on_scale, positions(@things.size, move.added.size), true)
  record_places(edit @on_scale, move.lifted, false)
  record_places(edit @on_scale, move.returned, true)
  @level += change.grams
  @things.extend(move.added)
  lifted = shift(edit @things, move.lifted, false)
  returned = shift(edit @things, move.returned, true)
  @slack += change.grams - (move.added.sum(thing => thing.load()) + lifted + returned)
  prove @things == move.applied_to(old @things)
  @steps.push(Step { change, move })
  prove every index in 0..@steps.size { identical(@steps[..index], (old @steps)[..index]) }
}

// Takes back the last step, so that a few can be tried without a copy of the books.
pub fn Bagging.undo(edit self) {
  proved require @steps.last() is some(step)
    and every thing in step.move.added { thing.kind is not :item(_) }
  claim @steps == (old @steps)[..old @steps.size - 1] and identical(@receipt, old @receipt)
  claim every index, thing in @things { thing.kind == (old @things)[index].kind }

  step = @steps.pop() else panic("there is a step")
  returned = shift(edit @things, step.move.returned, false)
  lifted = shift(edit @things, step.move.lifted, true)
  added = @things.split_off(@things.size - step.move.added.size)
  record_places(edit @on_scale, step.move.returned, false)
  record_places(edit @on_scale, step.move.lifted, true)
  record_places(edit @on_scale, positions(@things.size, added.size), false)
  @level -= step.change.grams
  @slack += added.sum(thing => thing.load()) - (step.change.grams + returned + lifted)
}

// What is on the scale. Items and bags are the matched grams. A voided item is unexplained.
pub data Tally { items: Int, bags: Int, unexplained: Int }

pub fn Bagging.tally(self) -> Tally {
  claim result.items + result.bags + result.unexplained == @steps.sum(step => step.change.grams)
  claim result.items
    == @things.sum(thing => if thing.kind is :item(scan) and @receipt.is_paid(scan) {
      thing.load()
    } else {
      0
    })

  claim result.bags == @things.sum(thing => if thing.kind is :bag { thing.load() } else { 0 })

  var tally = Tally { items: 0, bags: 0, unexplained: @slack }
  for index, thing in @things {
    invariant tally.items + tally.bags + tally.unexplained
      == @slack + @things[..index].sum(done => done.load())

    match thing.kind {
      :item(scan) if @receipt.is_paid(scan) => tally.items += thing.load()
      :bag => tally.bags += thing.load()
      :item(_) | :unscanned | :unidentified => tally.unexplained += thing.load()
    }
  }

  tally
}
