// Decides what each settled change in a sale was. It takes the changes in order, and tries the
// explanations from the likeliest down, looking ahead where a later change would fit a scan better.
// A stretch of repacking is explained as a whole.

part ahead, emptying, extra, forecast, leeway, misfits, packing, pairs, voided, proofs/matching

import ./bagging {
  Bagging, Kind, Move, Step, Thing, are_placed, has_each_scan_once, heaviest_bag,
  heaviest_opening_bag, holds_nothing, lightest_bag, replayed, things_after,
}
import ./expected { Expected, together }
import ./favor { Favor, insert_in_order }
import ./regrouping {
  PendingVoid, adds_at_most_a_bag, can_be_booked, closest_group, is_all_back, regroup,
}
import ./repacking {
  Handful, find_group, find_handful, find_one, reach, recent_things, weighs_the_same,
}
import ./sales { Sale }
import ./scale {
  Change, Noise, Steadiness, empties, final_reading, in_time_order, largest_drift, settled_changes,
}
import ./stretches { Stretch, Stretches, comes_back, gained }
import ./till { Till, heeds_voids, is_caught_up }

type Times = List<Moment> where it.is_sorted()

// `expected` has an entry for each scan, which is none if its weight isn't known.
type Scene {
  sale: read Sale,
  scan_times: Times,
  expected: [Expected?],
  changes: [Change],
  stretches: read Stretches,
  noise: Noise,
  leeway: Leeway = Leeway {},
}

// Where a sale stands as the scale gains `grams`, with the change `index`.
type Turn {
  index: Int,
  grams: Int,
  // How many scans there have been.
  scans: Int,
  // The scans that aren't matched or voided yet, latest first.
  waiting: List<Size>,
  forecast: Forecast,
  // The first of the latest run of scans that had nothing put down between them.
  burst_start: Int,
  // What else is put down before the next scan.
  later: List<Change>,
  // Which changes those are, without what may be goods going back with an own bag.
  surely_new: List<Int>,
}
  claim @waiting.all_distinct(scan => scan)

fn scans_by(scan_times: Times, at: Moment) -> Int {
  claim every scan, scanned in scan_times { (scan < result) == (scanned <= at) }

  scan_times.partition_point(scanned => scanned <= at)
}

fn Scene.scans_by(self, at: Moment) -> Int { scans_by(@scan_times, at) }

// Whether the change puts down weight, other than in repacking.
fn Scene.is_placement(self, index: Int) -> Bool { @changes[index].grams > 0 and @is_lasting(index) }

// Bumps and repacking leave the scale as it was, so a look ahead or back passes over them.
fn Scene.is_lasting(self, index: Int) -> Bool {
  @changes[index].grams != 0
    and not @stretches.is_repacking[index]
    and not @leeway.changes.has(index)
}

// Returns the first lasting change from `at` on.
fn Scene.next_lasting(self, at: Moment) -> Int? {
  first = @changes.partition_point(change => change.settled < at)
  for index in first..min(first + reach, @changes.size) {
    if @is_lasting(index) { return index }
  }

  none
}

// Whether the change puts back the weight that the change `lift` took off.
fn Scene.undoes(self, index: Int, lift: Int) -> Bool {
  @changes[lift].grams < 0 and weighs_the_same(-@changes[lift].grams, @changes[index].grams, @noise)
}

fn Scene.undoes_last_lift(self, index: Int) -> Bool {
  for earlier in reverse max(index - reach, 0)..index {
    if @is_lasting(earlier) { return @undoes(index, earlier) }
  }

  false
}

// Returns the changes that put down new weight from the change `first` on, while there have been no
// more than `scans` scans.
fn Scene.placements(self, first: Int, scans: Int) -> List<Int> {
  var found = List<Int>()
  for index in first..min(first + reach, @changes.size) {
    if @scans_by(@changes[index].settled) > scans { break }
    if @is_placement(index) and not @undoes_last_lift(index) { found.push(index) }
  }

  found
}

// Counts the lasting lifts that fit the scan, over the same changes as `placements`.
fn Scene.lifts_that_fit(self, scan: Size, first: Int, scans: Int) -> Int {
  var count = 0
  for index in first..min(first + reach, @changes.size) {
    if @scans_by(@changes[index].settled) > scans { break }
    if @is_lasting(index) and @fits(scan, -@changes[index].grams) { count += 1 }
  }

  count
}

fn Scene.burst_start(self, index: Int, scans: Int) -> Int {
  for earlier in reverse max(index - reach, 0)..index {
    scans_then = @scans_by(@changes[earlier].settled)
    if @is_placement(earlier) and scans_then < scans { return scans_then }
  }

  0
}

fn waiting_scans(books: Bagging, scans: Int) -> List<Size> {
  claim every scan in result { books.is_waiting(scan) }
  claim result.all_distinct(scan => scan)

  var waiting = List<Size>()
  for scan in reverse max(scans - reach, 0)..scans {
    invariant waiting.all_distinct(each => each) and every later in waiting { later >= scan }

    if books.is_waiting(scan) { waiting.push(scan) }
  }

  waiting
}

fn Scene.turn(self, books: Bagging, index: Int) -> Turn {
  claim every scan in result.waiting { books.is_waiting(scan) }

  scans = @scans_by(@changes[index].settled)
  later = @placements(index + 1, scans)
  var waiting = waiting_scans(books, scans)
  forecast = @forecast(books, waiting, scans)
  if not forecast.deadlines.is_empty() {
    waiting.retain(scan => forecast.allows(scan, @changes[index]))
  }

  Turn {
    index,
    grams: @changes[index].grams,
    scans,
    waiting,
    forecast,
    burst_start: @burst_start(index, scans),
    later: later.map(each => @changes[each]),
    surely_new: later.filter(each => not @stretches.may_be_packing[each]),
  }
}

fn Turn.burst(self) -> List<Size> { @waiting.filter(scan => scan >= @burst_start) }

// Counts the later placements that fit the scan, and come before any void of it.
fn Turn.later_fits(self, scan: Size, expected: Expected) -> Int {
  @later.count(change => expected.fits(change.grams) and @forecast.allows(scan, change))
}

fn Scene.fits(self, scan: Size, grams: Int) -> Bool {
  @expected[scan] is some(expected) and expected.fits(grams)
}

fn Scene.is_too_light(self, scan: Size) -> Bool {
  @expected[scan] is some(expected) and expected.is_too_light(@noise)
}

// Such an item would fit any drift, so that is matched to it only straight after its scan.
fn Scene.could_be_drift(self, scan: Size, grams: Int) -> Bool {
  grams <= largest_drift and @is_too_light(scan)
}

// A scan of no known weight is further from any weight than a scan that has one.
fn Scene.miss(self, scan: Size, grams: Int) -> Int {
  if @expected[scan] is some(expected) { expected.miss(grams) } else { Int.max_value() }
}

fn Scene.best_fit(self, scans: [Size], grams: Int) -> Size? {
  claim if result is some(scan) { scans.has(scan) }

  scans.filter(scan => @fits(scan, grams)).min_by(scan => @miss(scan, grams))
}

spec fn is_from(move: Move, scans: [Size]) -> Bool {
  not move.is_repacking
    and move.lifted.is_empty()
    and has_each_scan_once(move.added)
    and every thing in move.added {
      thing.is_on_scale and if thing.kind is :item(scan) { scans.has(scan) }
    }
}

fn placing(kind: Kind, grams: Int) -> Move { Move { added: [Thing { kind, grams }] } }

// A scan that may have been put down along with another.
type Part { scan: Size, expected: Expected }

// Whether the scan will be left over once the later placements have taken the scans that they fit.
fn Scene.is_spare(self, part: Part, turn: Turn) -> Bool {
  turn.later_fits(part.scan, part.expected)
    < turn.waiting.count(scan => @fits(scan, part.expected.likely))
}

// These come from the burst or the last three scans. With any older, some pair would fit by chance,
// so those are left as a last resort.
fn Scene.spare_parts(self, turn: Turn) -> List<Part> {
  claim every part in result { turn.waiting.has(part.scan) }
  claim result.all_distinct(part => part.scan)

  var parts = List<Part>()
  for scan in turn.waiting {
    if scan < min(turn.burst_start, turn.scans - 3) { break }
    part = Part { scan, expected: @expected[scan] else continue }
    if not part.expected.is_too_light(@noise) and @is_spare(part, turn) { parts.push(part) }
  }

  parts
}

fn total_of(parts: [Part]) -> Expected { together(parts.map(part => part.expected)) }

// Returns the two parts that fit the weight best, of the scans that `may_pair`.
fn best_pair(parts: [Part], grams: Int, may_pair: fn(Size, Size) -> Bool) -> List<Part>? {
  proved require parts.all_distinct(part => part.scan)
  claim if result is some(group) { is_group_of(group, parts) }

  var best: List<Part>? = none, best_miss = Int.max_value()
  for second in 1..parts.size {
    for first in 0..second {
      pair = parts[first].expected.plus(parts[second].expected)
      if pair.fits(grams)
          and pair.miss(grams) < best_miss
          and may_pair(parts[first].scan, parts[second].scan) {
        best = [parts[second], parts[first]]
        best_miss = pair.miss(grams)
      }
    }
  }

  best
}

spec fn is_group_of(group: [Part], parts: [Part]) -> Bool {
  not group.is_empty()
    and group.all_distinct(part => part.scan)
    and every part in group { parts.has(part) }
}

// Returns the two parts that fit the weight best, or all of them if that's closer.
fn best_group(parts: [Part], grams: Int) -> List<Part>? {
  proved require parts.all_distinct(part => part.scan)
  claim if result is some(group) { is_group_of(group, parts) }

  best = best_pair(parts, grams, (_, _) => true)
  best_miss = if best is some(pair) { total_of(pair).miss(grams) } else { Int.max_value() }
  all = total_of(parts)
  if parts.size > 2 and all.fits(grams) and all.miss(grams) < best_miss { return parts.reversed() }
  best
}

// Shares the weight among the parts, in proportion to what they should weigh.
fn placing_together(parts: [Part], grams: Int) -> Move {
  claim result.added.size == parts.size
  claim parts.is_empty() or result.added.sum(thing => thing.grams) == grams
  claim every index, thing in result.added {
    thing.is_on_scale and thing.kind == :item(parts[index].scan)
  }

  var added = List<Thing>(), grams_left = grams, likely_left = total_of(parts).likely
  for index, part in parts {
    invariant likely_left == parts[index..].sum(each => each.expected.likely)
    invariant added.sum(thing => thing.grams) + grams_left == grams
    invariant if 0 < index and index == parts.size { grams_left == 0 }

    share = grams_left * part.expected.likely / likely_left
    added.push(Thing { kind: :item(part.scan), grams: share })
    grams_left -= share
    likely_left -= part.expected.likely
  }

  Move { added }
}

// Whether one scan fits as closely as the group, and is as likely to be going down just now.
fn Scene.has_close_rival(self, books: Bagging, turn: Turn, group: [Part]) -> Bool {
  miss = total_of(group).miss(turn.grams)
  turn.waiting.any(scan => {
    @fits(scan, turn.grams)
      and @miss(scan, turn.grams) <= miss
      and (scan >= turn.burst_start
        or group.any(part => part.scan == scan)
        or @is_in_line(books, scan))
  })
}

// One item or several, from those that were just scanned.
fn Scene.fresh_items(self, books: Bagging, turn: Turn) -> Move? {
  claim if result is some(move) { is_from(move, turn.waiting) and move.returned.is_empty() }
  claim if result is some(move) { move.added.sum(thing => thing.grams) == turn.grams }

  if best_group(@spare_parts(turn), turn.grams) is some(group)
      and not @has_close_rival(books, turn, group) {
    return placing_together(group, turn.grams)
  }

  placing(:item(try @best_fit(turn.burst(), turn.grams)), turn.grams)
}

// Many shoppers put their first item in their bag, and then put the bag down.
fn Scene.item_in_bag(self, books: Bagging, turn: Turn) -> Move? {
  claim if result is some(move) { is_from(move, turn.waiting) and move.returned.is_empty() }
  claim if result is some(move) { move.added.sum(thing => thing.grams) == turn.grams }

  [scan] = turn.waiting else return none
  expected = try @expected[scan]
  bag = turn.grams - expected.likely
  if not (lightest_bag <= bag <= heaviest_bag) or turn.later_fits(scan, expected) > 0 {
    return none
  }

  if @is_bagged_in_turn(books, turn, scan) { return none }

  Move {
    added: [Thing { kind: :item(scan), grams: expected.likely }, Thing { kind: :bag, grams: bag }],
  }
}

// Returns the next scan, if the weight fits it and what's put down after it leaves it over.
fn Scene.late_scan(self, books: Bagging, turn: Turn) -> Size? {
  claim if result is some(scan) { books.is_waiting(scan) }

  scan = turn.scans
  scanned = try @scan_times.get(scan)
  if not books.is_waiting(scan) or @is_too_light(scan) or not @fits(scan, turn.grams) {
    return none
  }

  if @will_take_over(books, turn) { return none }

  next = @next_lasting(scanned) else return scan
  scans = @scans_by(@changes[next].settled)
  coming = waiting_scans(books, min(scans, scan + reach))
  forecast = @forecast(books, coming, scans)

  // Each scan that fits can take one of the placements, and so can each such weight that's lifted.
  var takers = @lifts_that_fit(scan, next, scans)
  for other in scan..min(scans, scan + reach) {
    if @fits(other, turn.grams) and (other == scan or forecast.allows(other, @changes[next])) {
      takers += 1
    }
  }

  placements = @placements(next, scans)
    .count(index => @fits(scan, @changes[index].grams) and forecast.allows(scan, @changes[index]))
  is_left_over =
    placements < takers and (placements > 0 or not @is_bagged_in_turn(books, turn, scan))
  if is_left_over { scan } else { none }
}

fn weighs_like_a_bag(turn: Turn) -> Bool {
  lightest_bag <= turn.grams <= if turn.scans == 0 { heaviest_opening_bag } else { heaviest_bag }
}

// The last handful may go back on along with a new item.
fn Scene.item_with_handful(self, turn: Turn, handfuls: [Handful]) -> Move? {
  claim if result is some(move) { is_from(move, turn.waiting) }
  claim if result is some(move) {
    any handful in handfuls { handful.things == move.returned }
  }

  handful = try handfuls.first()
  grams = turn.grams - handful.grams
  if grams <= largest_drift { return none }
  scan = try @best_fit(turn.burst(), grams)
  if turn.later_fits(scan, try @expected[scan]) > 0 { return none }
  Move { added: [Thing { kind: :item(scan), grams }], returned: handful.things }
}

fn returning(take things: List<Size>) -> Move { Move { returned: things } }

// Tries the explanations whose weight fits, starting with what happened most recently.
fn Scene.move_from(self, books: Bagging, turn: Turn, handfuls: [Handful]) -> Move? {
  proved require repacking.are_off(handfuls, books.things)
  proved require every handful in handfuls { not handful.things.is_empty() }
  proved require every scan in turn.waiting { books.is_waiting(scan) }
  claim if result is some(move) and turn.grams > 0 { can_explain_gain(move, books, turn.grams) }

  grams = turn.grams
  in_hand = handfuls.filter(handful => @scans_by(handful.lifted_at) == turn.scans)
  loose = repacking.loose_things(books, in_hand)
  left_over = turn.waiting.filter(scan => not @could_be_drift(scan, grams))
  if find_handful(in_hand, grams, @noise) is some(things) { return returning(things) }
  if find_group(books.things, loose, grams, @noise) is some(things) { return returning(things) }
  if @fresh_items(books, turn) is some(move) { return move }
  if find_handful(@handfuls_first(books, turn, handfuls), grams, @noise) is some(things) {
    return returning(things)
  }

  if @best_fit(left_over, grams) is some(scan) { return placing(:item(scan), grams) }
  if @item_with_handful(turn, handfuls) is some(move) { return move }
  placing(:item(try @late_scan(books, turn)), grams)
}

fn Scene.fitting_move(self, books: Bagging, turn: Turn) -> Move? {
  proved require every scan in turn.waiting { books.is_waiting(scan) }
  claim if result is some(move) and turn.grams > 0 { can_explain_gain(move, books, turn.grams) }

  handfuls = repacking.handfuls(books, has_voided: true)
  move = try (@move_from(books, turn, handfuls) else @move_after_split(books, turn))
  if has_voided(books, move.returned) { @keeping_voided_off(books, turn, move) } else { move }
}

spec fn can_explain_gain(move: Move, books: Bagging, grams: Int) -> Bool {
  books.can_add(move.added)
    and move.is_weighed_as(grams)
    and move.is_possible(books.things)
    and move.lifted.is_empty()
    and not move.is_repacking
}

// For a gain that fits nothing.
fn Scene.guess(self, books: Bagging, turn: Turn) -> Move {
  proved require turn.grams > 0 and every scan in turn.waiting { books.is_waiting(scan) }
  claim can_explain_gain(result, books, turn.grams)

  grams = turn.grams
  if books.things.is_empty() and @item_in_bag(books, turn) is some(move) { return move }
  is_last_bag = @stretches.last_bags.has(turn.index) or @leeway.last_bags.has(turn.index)
  if @misweighed_scan(books, turn) is some(scan) and (not is_last_bag or @expected[scan] is none) {
    return placing(:item(scan), grams)
  }

  if is_last_bag or weighs_like_a_bag(turn) { return placing(:bag, grams) }
  lifted = recent_things(books, is_on_scale: false)
  if find_one(books.things, lifted, grams, @noise) is some(things) { return returning(things) }
  if grams <= largest_drift { Move {} } else { placing(:unscanned, grams) }
}

fn Scene.explain_gain(self, books: Bagging, index: Int) -> Move {
  require @changes[index].grams > 0
  claim can_explain_gain(result, books, @changes[index].grams)

  turn = @turn(books, index)
  if @fitting_move(books, turn) is some(move) {
    if @scan_in_order(books, turn, move) is some(scan) { return placing(:item(scan), turn.grams) }
    return @pair_instead(books, turn, move) else move
  }

  guess = @guess(books, turn)
  @pair_instead(books, turn, guess) else @extra_instead(books, turn, guess) else guess
}

fn Scene.explain_loss(self, books: Bagging, grams: Int) -> Move {
  claim every thing in result.added { thing.kind is :unidentified and thing.is_on_scale }
  claim result.is_possible(books.things) and result.returned.is_empty() and not result.is_repacking

  on_scale = recent_things(books, is_on_scale: true)
  closest = find_group(books.things, on_scale, grams, @noise)
  if @lifting_voided(books, grams, closest) is some(lifted) { return Move { lifted } }
  if grams <= largest_drift { Move {} } else { repacking.lifting_unidentified(books, grams) }
}

fn Scene.is_put_straight_back(self, index: Int) -> Bool {
  claim if 0 < index < @changes.size
      and is_repacking(@scan_times, @changes[index - 1], @changes[index], @noise) {
    result
  }

  index > 0
    and @undoes(index, index - 1)
    and @scans_by(@changes[index - 1].settled) == @scans_by(@changes[index].settled)
}

fn Scene.explain(self, books: Bagging, index: Int) -> Move {
  proved require index == books.steps.size
  claim books.can_add(result.added)
  claim result.is_possible(books.things) and result.goes_with(@changes[index].grams)
  claim not result.is_repacking and result.is_weighed_as(@changes[index].grams)
  claim if @changes[index].grams <= 0 { adds_no_goods(result) }
  claim if @changes[index].grams < 0 and (books.level + @changes[index].grams).abs() <= 2 * @noise {
    holds_nothing(result.applied_to(books.things))
  }

  claim if 0 < index < @changes.size
      and is_repacking(@scan_times, @changes[index - 1], @changes[index], @noise) {
    adds_no_goods(result)
  }

  grams = @changes[index].grams
  if grams == 0 { return Move {} }
  if grams < 0 {
    move = @explain_loss(books, -grams)
    return if empties(grams, books.level + grams, @noise) {
      @emptying(books, move, -grams)
    } else {
      move
    }
  }

  if not @is_put_straight_back(index) {
    return @with_contents(books, @explain_gain(books, index), grams)
  }

  // Repacking adds no new item, even where one would leave a voided item off the scale.
  move = returning(books.steps[index - 1].move.lifted_load())
  is_back = (grams + @changes[index - 1].grams).abs() <= 2 * @noise
  if is_back or not has_voided(books, move.returned) { return @with_contents(books, move, grams) }
  @with_contents(books, @keeping_voided_off(books, @turn(books, index), move), grams)
}

spec fn adds_no_goods(move: Move) -> Bool {
  every thing in move.added { thing.kind is :unidentified }
}

// A weight comes off and the same goes back on, to within the noise, with no scan in between.
spec fn is_repacking(scan_times: [Moment], off: Change, on: Change, noise: Int) -> Bool {
  off.grams < 0
    and (off.grams + on.grams).abs() <= 2 * noise
    and no_scan_between(scan_times, off, on)
}

spec fn no_scan_between(scan_times: [Moment], first: Change, last: Change) -> Bool {
  every at in scan_times { (at <= first.settled) == (at <= last.settled) }
}

spec fn is_real(stretch: Stretch, changes: [Change], scan_times: [Moment], noise: Int) -> Bool {
  stretch.describes(changes, noise)
    and no_scan_between(scan_times, changes[stretch.first], changes[stretch.end - 1])
}

// After the stretch every thing is just as it was before it, and only its bag is new.
spec fn puts_all_back(steps: [Step], stretch: Stretch) -> Bool {
  opaque
  stretch.first <= stretch.end <= steps.size
    and is_all_back(
      things_after(steps[..stretch.first]),
      things_after(steps[..stretch.end]),
      has_bag: stretch.bag is not none,
    )
}

// The step is part of a stretch that has no scan, and that ends with everything back.
spec fn ends_all_back(
  steps: [Step],
  index: Int,
  changes: [Change],
  scan_times: [Moment],
  noise: Int,
) -> Bool {
  opaque
  any stretch: Stretch {
    stretch.first <= index < stretch.end
      and is_real(stretch, changes, scan_times, noise)
      and puts_all_back(steps, stretch)
  }
}

spec fn Scene.are_real(self, found: [Stretch]) -> Bool {
  every stretch in found { is_real(stretch, @changes, @scan_times, @noise) }
}

spec fn Scene.has_real_stretches(self) -> Bool {
  (every found in @stretches.starting {
    if found is some(stretch) { is_real(stretch, @changes, @scan_times, @noise) }
  })
    and @are_real(@stretches.near)
    and @are_real(@leeway.stretches)
    and every found in @stretches.heavier {
      if found is some(stretch) {
        stretch.bag is not none and is_real(stretch, @changes, @scan_times, @noise)
      }
    }
}

// The last step is a lift that leaves the scale within twice the noise of 0, with something on it.
spec fn overlooks_empty_scale(steps: [Step], noise: Int) -> Bool {
  steps.last() is some(last)
    and last.change.grams < 0
    and steps.sum(step => step.change.grams).abs() <= 2 * noise
    and not holds_nothing(things_after(steps))
}

// Only a repacking, which names just the latest things, may overlook that the scale is empty.
spec fn Scene.is_repacking_finished(self, steps: [Step]) -> Bool {
  every index, step in steps {
    if step.move.is_repacking
        or @stretches.is_repacking.get(index) == true
        or overlooks_empty_scale(steps[..index + 1], @noise) {
      ends_all_back(steps, index, @changes, @scan_times, @noise)
    }
  }
}

// Takes the next change, or all of a stretch that begins with it. A stretch that turned out to have
// no new bag lasts until `bag_ruled_on`, and there's none inside it either.
fn Scene.advance(self, edit books: Bagging, edit bag_ruled_on: Int, edit rulings: Rulings) {
  proved require @has_real_stretches()
  proved require @accounts_for(books.steps) and @is_repacking_finished(books.steps)
  claim @accounts_for(books.steps)
  claim @is_repacking_finished(books.steps)
  claim if @are_real(old rulings.taken) { @are_real(rulings.taken) }
  claim if heeds_voids(old books, @sale.voids)
      and is_caught_up(old books, @sale.voids, @changes[old books.steps.size].settled) {
    heeds_voids(books, @sale.voids)
  }

  index = books.steps.size
  if @stretches.is_repacking[index] {
    stretch = @stretches.starting[index] else panic("stretches don't overlap")
    return @book(edit books, @regroup(books, stretch))
  }

  if @stretches.heavier[index] is some(stretch)
      and index >= bag_ruled_on
      and @could_be_packing(books, stretch) {
    bag_ruled_on = stretch.end
    if @packing(edit books, stretch) is some(packed) { return @book(edit books, packed) }
  }

  if @near_repacking(books, edit rulings.goods_at) is some(stretch) {
    rulings.taken.push(stretch)
    return @book(edit books, @regroup(books, stretch))
  }

  books.apply(@changes[index], @explain(books, index))
  proof stays_all_back(old books.steps, books.steps, @changes, @scan_times, @noise)
}

// Returns the books of the whole sale, and the near stretches that were repacking.
fn Scene.match_all(self) -> (Bagging, List<Stretch>) {
  proved require @has_real_stretches()
  claim result.0.steps.size == @changes.size and @are_real(result.1)
  claim @accounts_for(result.0.steps) and @is_repacking_finished(result.0.steps)
  claim if in_time_order(@sale.voids, void => void.at) { heeds_voids(result.0, @sale.voids) }

  var books = Bagging.new(), bag_ruled_on = 0, rulings = Rulings {}, till = Till.new(@sale)
  while books.steps.size < @changes.size {
    // A stretch is booked whole, so none is ever left open here.
    invariant @accounts_for(books.steps) and @is_repacking_finished(books.steps)

    till.catch_up(edit books, @changes[books.steps.size].settled)
    @advance(edit books, edit bag_ruled_on, edit rulings)
  }

  till.catch_up(edit books, none)
  (books, rulings.taken)
}

// A stretch, with a move for each of its changes.
type Regrouped { stretch: Stretch, moves: List<Move> }

spec fn Scene.can_book(self, books: Bagging, regrouped: Regrouped) -> Bool {
  Regrouped { stretch, moves } = regrouped
  is_real(stretch, @changes, @scan_times, @noise)
    and stretch.first == books.steps.size
    and stretch.end == books.steps.size + moves.size
    and can_be_booked(moves, books, @changes)
    and adds_at_most_a_bag(moves, books.steps.size, @changes, @stretches.is_repacking)
    and is_all_back(books.things, replayed(books.things, moves), has_bag: stretch.bag is not none)
}

fn Scene.regroup(self, books: Bagging, stretch: Stretch) -> Regrouped {
  proved require is_real(stretch, @changes, @scan_times, @noise)
  claim result.stretch == stretch and @can_book(books, result)

  voids = @voids_in(books, stretch)
  moves = regroup(books, stretch, @changes, @stretches.is_repacking, @noise, voids)
  Regrouped { stretch, moves }
}

fn Scene.book(self, edit books: Bagging, regrouped: Regrouped) {
  proved require @can_book(books, regrouped)
  proved require @accounts_for(books.steps) and @is_repacking_finished(books.steps)
  claim @accounts_for(books.steps)
  claim @is_repacking_finished(books.steps)
  claim if heeds_voids(old books, @sale.voids) { heeds_voids(books, @sale.voids) }

  Regrouped { stretch, moves } = regrouped
  for offset, move in moves {
    invariant @accounts_for(books.steps) and books.steps.size == stretch.first + offset
    invariant books.things == replayed(old books.things, moves[..offset])

    books.apply(@changes[stretch.first + offset], move)
  }

  prove puts_all_back(books.steps, stretch)
  proof stays_all_back(old books.steps, books.steps, @changes, @scan_times, @noise)
}

// The steps are those of the first changes, and no lift or repacking among them adds goods.
spec fn Scene.accounts_for(self, steps: [Step]) -> Bool {
  steps.size <= @changes.size and every index, step in steps {
    step.change == @changes[index]
      and (step.change.grams > 0 or adds_no_goods(step.move))
      and (@stretches.is_repacking.get(index) != true or step.move.added.is_empty())
  }
}

// `expected` has an entry for each of the sale's scans.
pub fn rebuild(sale: Sale, expected: [Expected?], steadiness: Steadiness) -> Bagging {
  require expected.size == sale.scans.size

  // Each settled change gets one step.
  claim result.steps.map(step => step.change) == settled_changes(sale.readings, steadiness)

  // A voided scan is matched to no placement after its void.
  claim if sale.is_in_order() { heeds_voids(result, sale.voids) }

  // Lifting adds no item, and nor does putting the same weight straight back.
  claim every step in result.steps {
    if step.change.grams <= 0 { adds_no_goods(step.move) }
  }

  claim every index in 1..result.steps.size {
    if is_repacking(
      sale.scans.map(scan => scan.at),
      result.steps[index - 1].change,
      result.steps[index].change,
      steadiness.noise,
    ) {
      adds_no_goods(result.steps[index].move)
    }
  }

  // Nothing is new while weight comes off and goes back with no scan, in however many loads, and
  // nothing is left off the scale.
  claim every last in 0..result.steps.size {
    every first in 0..last {
      settled = settled_changes(sale.readings, steadiness)
      if comes_back(settled, first, last, steadiness.noise) and every scan in sale.scans {
        (scan.at <= settled[first].settled) == (scan.at <= settled[last].settled)
      } {
        every index in first..last + 1 {
          result.steps[index].move.added.is_empty()
            and ends_all_back(
              result.steps,
              index,
              settled,
              sale.scans.map(scan => scan.at),
              steadiness.noise,
            )
        }
      }
    }
  }

  // The same goes for whatever is reported as repacking, which may be into one own bag.
  claim every index, step in result.steps {
    if step.move.is_repacking {
      settled = settled_changes(sale.readings, steadiness)
      ends_all_back(result.steps, index, settled, sale.scans.map(scan => scan.at), steadiness.noise)
    }
  }

  // An empty scale holds nothing, unless that's in the course of such a repacking.
  claim every index in 0..result.steps.size {
    if overlooks_empty_scale(result.steps[..index + 1], steadiness.noise) {
      settled = settled_changes(sale.readings, steadiness)
      ends_all_back(result.steps, index, settled, sale.scans.map(scan => scan.at), steadiness.noise)
    }
  }

  changes = settled_changes(sale.readings, steadiness)
  scan_times: Times = sale.scans.map(scan => scan.at)
  scans = changes.map(change => scans_by(scan_times, change.settled))
  noise = steadiness.noise
  stretches = Stretches.new(changes, scans, noise)
  prove every last in 0..changes.size {
    every first in 0..last {
      if every scan in sale.scans {
        (scan.at <= changes[first].settled) == (scan.at <= changes[last].settled)
      } {
        scans[first] == scans[last]
      }
    }
  }

  scene = Scene { sale, scan_times, expected, changes, stretches, noise }
  prove every last in 0..changes.size {
    every first in 0..=last {
      if scans[first] == scans[last] {
        no_scan_between(scene.scan_times, changes[first], changes[last])
      }
    }
  }

  prove scene.has_real_stretches()

  scene.match_with_leeway()
}
