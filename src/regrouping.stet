// Says which things each change of a stretch moved. It follows several guesses at once, since it
// may take the loads that go back to tell what a lift was.

part proofs/regrouping

import ./bagging {
  Bagging, Move, Standing, Thing, are_placed, are_possible, heaviest_bag, is_ascending,
  lightest_bag, names, replayed,
}
import ./favor { Favor }
import ./group { Group, capacity }
import ./scale { Change, Noise, empties, largest_drift }
import ./searches { find_group, reach, recent_things, weighs_the_same }
import ./stretches { Stretch }

// How many guesses are kept after each change, and how many groups are tried for it.
data Effort { guesses: Int, groups: Int }

const quick = Effort { guesses: 1, groups: 0 }
const thorough = Effort { guesses: 64, groups: 8000 }

// This outweighs any misses, so a guess that keeps a voided item on the scale in place of a paid
// one wins only if the later loads rule the other out.
const unfavored_cost = 1 << 40

// A void that comes before a stretch's load `before`, and is for one of `things`, which has the
// latest scan's first.
pub data PendingVoid { before: Int, things: List<Size> }

// One thing is likelier than two, and a bagful that was packed in a row is as likely as two.
fn untidiness(group: Group) -> Int { min(group.size(), group.runs() + 1) }

// The things that a search chooses from. `ids` has each one's position in the books. A group has
// room for them all, since `reach` limits the pile.
type Pile {
  things: List<Thing>,
  standings: List<Standing>,
  ids: List<Size>,
  noise: Noise,
  // The rest are only for a stretch, whose pile is what's on the scale as it begins, and then any
  // new bag. The scale holds `start` grams then, and a near stretch ends out by `difference`.
  bag: Group = Group.empty(),
  start: Int = 0,
  difference: Int = 0,
  voids: List<PendingVoid> = [],
}

fn Pile.of(books: Bagging, take ids: List<Size>, noise: Noise) -> Pile {
  Pile {
    things: ids.map(id => books.things[id]),
    standings: ids.map(id => books.standing(id)),
    ids,
    noise,
  }
}

// Each of the pile's things is one of these that's on the scale, or else the new bag.
spec fn Pile.is_from(self, things: [Thing]) -> Bool {
  @ids.size == @things.size <= capacity
    and is_ascending(@ids)
    and (every thing in 0..capacity {
      if @bag.has(thing) { thing == @ids.size - 1 }
    })
    and every thing, id in @ids {
      if @bag.has(thing) { id == things.size } else { id < things.size and things[id].is_on_scale }
    }
}

fn Pile.for_stretch(books: Bagging, stretch: Stretch, voids: [PendingVoid], noise: Noise) -> Pile {
  claim result.is_from(books.things)
  claim result.bag.is_empty() == (stretch.ending != :heavier)

  var pile = Pile.of(books, recent_things(books, is_on_scale: true), noise)
  pile.start = stretch.start
  pile.voids = voids
  if stretch.ending == :near { pile.difference = stretch.extra }
  if stretch.ending == :heavier {
    pile.bag = Group.only(pile.things.size)
    pile.things.push(Thing { kind: :bag, grams: stretch.extra })
    pile.standings.push(:other)
    pile.ids.push(books.things.size)
  }

  pile
}

fn Pile.members(self, group: Group) -> List<Size> {
  claim is_ascending(result)
  claim every thing in result { thing < min(@things.size, capacity) and group.has(thing) }
  claim every thing in 0..@things.size {
    if group.has(thing) { result.has(thing) }
  }

  var found = List<Size>()
  for thing in 0..@things.size {
    if group.contains(thing) { found.push(thing) }
  }

  found
}

fn Pile.weight(self, things: [Size]) -> Int { things.sum(thing => @things[thing].grams) }

// Adds the ids that the voids just before the load are for, were the till to find `off` off the
// scale.
fn Pile.voided_by(self, load: Int, off: Group, take voided: List<Size>) -> List<Size> {
  for void in @voids {
    if void.before != load { continue }
    paid = void.things.filter(id => not voided.has(id))
    lifted = paid.first_where(id => off.contains(@ids.find(id) else return true))
    voided.push((lifted else paid.first()) else continue)
  }

  voided
}

// One account of the changes so far. The last of them moved `moved`, which leaves `off` in the
// shopper's hands. `unseen` is a new bag that hasn't been put down yet. `parent` is the guess
// before this one, and `miss` is none if no things fitted.
type Guess {
  parent: Size = 0,
  moved: Group = Group.empty(),
  off: Group,
  unseen: Group,
  miss: Int? = none,
  cost: Int = 0,
}
  claim @unseen.is_within(@off)

fn Guess.then(self, parent: Size, moved: Group, miss: Int?, cost: Int) -> Guess {
  Guess { parent, moved, off: @off.toggled(moved), unseen: @unseen.without(moved), miss, cost }
}

// One of a stretch's changes. A new bag can't go down in a stretch of plain repacking, even one
// that's inside another.
type Load { grams: Int, may_add_bag: Bool }

// A loss moves only what's on the scale, and a gain only what's off it.
spec fn Guess.can_move(self, thing: Int, load: Load) -> Bool {
  if load.grams < 0 { return not @off.has(thing) }
  load.grams > 0 and @off.has(thing) and (load.may_add_bag or not @unseen.has(thing))
}

spec fn Guess.follows(self, before: Guess, load: Load) -> Bool {
  every thing in 0..capacity {
    (not @moved.has(thing) or before.can_move(thing, load))
      and @off.has(thing) == (before.off.has(thing) != @moved.has(thing))
      and @unseen.has(thing) == (before.unseen.has(thing) and not @moved.has(thing))
  }
}

spec fn all_follow(guesses: [Guess], before: [Guess], load: Load) -> Bool {
  every guess in guesses {
    before.get(guess.parent) is some(parent) and guess.follows(parent, load)
  }
}

// The search for the guesses that follow one change. `best` has the cheapest first. `voided` has
// the ids that the stretch's voids were for, by each guess before it.
type Round {
  pile: read Pile,
  before: [Guess],
  voided: [List<Size>],
  grams: Int,
  may_add_bag: Bool,
  effort: Effort,
  best: List<Guess> = [],
}
  claim all_follow(@best, @before, Load { grams: @grams, may_add_bag: @may_add_bag })

spec fn Round.can_move(self, parent: Size, thing: Int) -> Bool {
  @before.get(parent) is some(guess)
    and guess.can_move(thing, Load { grams: @grams, may_add_bag: @may_add_bag })
}

spec fn Round.can_move_all(self, parent: Size, group: Group) -> Bool {
  every thing in 0..capacity {
    if group.has(thing) { @can_move(parent, thing) }
  }
}

fn Round.cost(self, parent: Size, miss: Int, untidiness: Int) -> Int {
  @before[parent].cost + miss * miss + untidiness * (@pile.noise * @pile.noise + 1)
}

fn Round.has_room_for(self, cost: Int) -> Bool {
  @best.size < @effort.guesses or cost < @best[@best.size - 1].cost
}

// Keeps the guess that the change moved `moved`, which weighs `grams`, if it's among the best.
fn Round.offer(edit self, parent: Size, moved: Group, grams: Int, extra_cost: Int = 0) {
  proved require @can_move_all(parent, moved)
  claim every guess in @best {
    (old @best).has(guess) or (guess.parent == parent and guess.moved == moved)
  }

  miss = (grams - @grams.abs()).abs()
  cost = @cost(parent, miss, untidiness(moved)) + extra_cost
  if not @has_room_for(cost) { return }

  place = @best.partition_point(other => other.cost <= cost)
  guess = @before[parent].then(parent, moved, miss, cost)
  if @best.find_where(other => other.off == guess.off) is some(rival) {
    if rival < place { return }
    _ = @best.remove(rival)
  }

  @best.insert(place, guess)
  @best.truncate(@effort.guesses)
}

// Any load that goes back may be the one that leaves a near stretch out.
fn Round.fits(self, grams: Int) -> Bool {
  difference = if @grams > 0 { @pile.difference } else { 0 }
  share = (@grams - grams).clamp(min(difference, 0), max(difference, 0))
  weighs_the_same(grams + share, @grams.abs(), @pile.noise)
}

fn Round.favor(self, parent: Size, movable: [Size]) -> Favor {
  proved require is_ascending(movable)
  claim every thing in result.favored { movable.has(thing) }

  voided = @voided[parent]
  has_voids = not voided.is_empty() or @pile.standings.has(:voided)
  Favor.new(if has_voids { movable } else { [] }, @grams < 0, thing => {
    if voided.has(@pile.ids[thing]) { :voided } else { @pile.standings[thing] }
  })
}

// Offers a group that fits, and ahead of it any that fits too and leaves more voided items off.
fn Round.offer_fit(edit self, parent: Size, favor: Favor, moved: Group, grams: Int) {
  proved require every thing in favor.favored { @can_move(parent, thing) }
  proved require @can_move_all(parent, moved)
  claim @before == old @before and @grams == old @grams and @may_add_bag == old @may_add_bag

  if favor.favored.is_empty() { return @offer(parent, moved, grams) }
  if not @has_room_for(@cost(parent, grams - @grams.abs(), untidiness(moved))) { return }

  things = @pile.members(moved)
  named = favor.replacement(@pile.things, things, @grams.abs(), @pile.noise)
    else favor.swapped(@pile.things, things, total => @fits(total))
  @offer(parent, Group.of(named), @pile.weight(named))
  if named != things { @offer(parent, moved, grams, unfavored_cost) }
}

// Offers each group that fits, of `taken` and some of `rest`, which has the heaviest first. It
// gives up on a group that's already less likely than all that are kept.
fn Round.search(
  edit self,
  parent: Size,
  favor: Favor,
  taken: Group,
  grams: Int,
  rest: [Size],
  rest_grams: Int,
) {
  proved require every thing in favor.favored { @can_move(parent, thing) }
  proved require @can_move_all(parent, taken) and every thing in rest { @can_move(parent, thing) }
  claim @before == old @before and @grams == old @grams and @may_add_bag == old @may_add_bag

  if not @has_room_for(@cost(parent, 0, untidiness(taken) + 1)) { return }

  var left = rest_grams
  for index, thing in rest {
    is_too_light = grams + left < @grams.abs() and not @fits(grams + left)
    if is_too_light or @effort.groups == 0 { return }
    @effort.groups -= 1

    total = grams + @pile.things[thing].grams
    left -= @pile.things[thing].grams

    // Twins would only crowd out the other guesses with the same one.
    if index > 0 and @pile.things[rest[index - 1]].grams == @pile.things[thing].grams { continue }
    group = taken.union(Group.only(thing))
    fits = @fits(total)
    if fits { @offer_fit(parent, favor, group, total) }
    if fits or total < @grams.abs() {
      @search(parent, favor, group, total, rest[index + 1..], left)
    }
  }
}

fn Round.movable(self, parent: Size) -> List<Size> {
  proved require @grams != 0
  claim is_ascending(result) and every thing in result { @can_move(parent, thing) }

  guess = @before[parent]
  if @grams < 0 { return @pile.members(guess.off.others()) }
  @pile.members(if @may_add_bag { guess.off } else { guess.off.without(guess.unseen) })
}

// What the stretch gains is the bag's weight only roughly, since the goods may read differently
// once they're back. So a bag that goes down by itself may be out by as much as they may.
fn Round.try_bag_alone(edit self, parent: Size) {
  bag = @before[parent].unseen
  if bag.is_empty() or not @may_add_bag or not (lightest_bag <= @grams <= heaviest_bag) { return }
  grams = @pile.weight(@pile.members(bag))
  if weighs_the_same(@pile.start + grams, @pile.start + @grams, @pile.noise) {
    @offer(parent, bag, grams)
  }
}

// The likeliest groups are offered first, so they're found even if the effort runs out.
fn Round.try_groups(edit self) {
  proved require @grams != 0

  likeliest = @movable(0)
  if find_group(@pile.things, likeliest, @grams.abs(), @pile.noise) is some(things) {
    @offer_fit(0, @favor(0, likeliest), Group.of(things), @pile.weight(things))
  }

  for parent in 0..@before.size {
    if @grams.abs() <= largest_drift { @offer(parent, Group.empty(), 0) }
    @try_bag_alone(parent)
    if @effort.groups == 0 or not @has_room_for(@before[parent].cost) { continue }
    movable = @movable(parent)
    by_weight = movable.sorted_by(thing => (-@pile.things[thing].grams, -thing))
    @search(parent, @favor(parent, movable), Group.empty(), 0, by_weight, @pile.weight(movable))
  }
}

// The last change puts back whatever is still off, whether or not that fits.
fn Round.put_all_back(edit self) {
  proved require @best.is_empty() and @grams > 0
  proved require @may_add_bag or every guess in @before { guess.unseen.is_empty() }
  claim every guess in @best { guess.off.is_empty() }

  for parent, guess in @before {
    @offer(parent, guess.off, @pile.weight(@pile.members(guess.off)))
  }

  // Its weight was known only through the lift, so there are two weighings' errors to allow for.
  grams = @pile.weight(@pile.members(@best[0].moved))
  lift_error = (@grams - grams).clamp(-2 * @pile.noise, 2 * @pile.noise)
  if not @fits(grams + lift_error) { @best[0].miss = none }
}

// A lift that empties the scale takes all that's on it, whether or not that fits.
fn Round.take_all_off(edit self) {
  proved require @best.is_empty() and @grams < 0

  for parent in 0..@before.size {
    things = @movable(parent)
    @offer(parent, Group.of(things), @pile.weight(things))
  }

  if not @fits(@pile.weight(@pile.members(@best[0].moved))) { @best[0].miss = none }
}

// For a change that fits nothing, and leaves `level` grams on the scale. A lift is still known to
// have taken whatever is too heavy to have stayed.
fn Round.carry_on(edit self, level: Int) {
  for parent, guess in @before {
    moved = if @grams >= 0 {
      Group.empty()
    } else {
      Group.of(@movable(parent).filter(thing => {
        grams = @pile.things[thing].grams
        level < grams <= -@grams and not weighs_the_same(grams, level, @pile.noise)
      }))
    }

    @best.push(guess.then(parent, moved, none, guess.cost))
  }
}

// A stretch ends with a gain, which can take any new bag.
spec fn Pile.can_go_back(self, loads: [Load]) -> Bool {
  loads.last() is some(last) and last.grams > 0 and (last.may_add_bag or @bag.is_empty())
}

fn Pile.first_guess(self) -> Guess { Guess { off: @bag, unseen: @bag } }

// Each guess follows from the one before, and the last leaves nothing off the scale.
spec fn Pile.is_account(self, guesses: [Guess], loads: [Load]) -> Bool {
  guesses.size == loads.size
    and (guesses.last() is some(last) and last.off.is_empty())
    and every index, guess in guesses {
      guess.follows(if index == 0 { @first_guess() } else { guesses[index - 1] }, loads[index])
    }
}

// Returns the best guess for each change, of those that end with everything back.
fn Pile.best_account(self, loads: [Load], effort: Effort) -> List<Guess> {
  proved require @can_go_back(loads)
  claim @is_account(result, loads)

  var rounds: List<List<Guess>> = [[@first_guess()]], level = @start
  var voided: List<List<Size>> = [[]]
  for index, load in loads {
    invariant every done in 0..index { all_follow(rounds[done + 1], rounds[done], loads[done]) }
    invariant every guess in rounds[index] { guess.unseen.is_within(@bag) }
    invariant index < loads.size or every guess in rounds[index] { guess.off.is_empty() }

    Load { grams, may_add_bag } = load
    level += grams
    voided = rounds[index].map(guess => @voided_by(index, guess.off, voided[guess.parent]))
    var round = Round { pile: self, before: rounds[index], voided, grams, may_add_bag, effort }
    if index == loads.size - 1 {
      round.put_all_back()
    } else if empties(grams, level, @noise) {
      round.take_all_off()
    } else if grams != 0 {
      round.try_groups()
    }

    if round.best.is_empty() { round.carry_on(level) }
    rounds.push(round.best)
  }

  var account = List.filled(loads.size, @first_guess()), chosen: Size = 0
  for index in reverse 0..loads.size {
    invariant account.size == loads.size
    invariant if index < loads.size {
      account[loads.size - 1].off.is_empty()
        and rounds[index].get(chosen) is some(parent)
        and account[index].follows(parent, loads[index])
    }

    invariant every later in index + 1..loads.size {
      account[later].follows(account[later - 1], loads[later])
    }

    account[index] = rounds[index + 1][chosen]
    chosen = account[index].parent
  }

  account
}

// Most repacking is simple, and no weight can fault a first guess that fits to within the noise.
fn Pile.account(self, loads: [Load]) -> List<Guess> {
  proved require @can_go_back(loads)
  claim @is_account(result, loads)

  first = @best_account(loads, quick)
  for index, guess in first {
    is_close = loads[index].grams == 0 or (guess.miss is some(miss) and miss <= @noise)
    if not is_close and loads.size <= reach { return @best_account(loads, thorough) }
  }

  first
}

// The move is what the guess says that its change did, where `unseen` is any new bag.
spec fn Pile.tells(self, move: Move, guess: Guess, grams: Int, unseen: Group) -> Bool {
  named = if grams < 0 { move.lifted } else { move.returned }
  (if grams < 0 { move.returned } else { move.lifted }).is_empty()
    and is_ascending(named)
    and (every id in named { names(@ids, id) })
    and (every thing, id in @ids {
      names(named, id) == (guess.moved.has(thing) and not unseen.has(thing))
    })
    and move.added.size
      == (if any thing in 0..capacity { guess.moved.has(thing) and unseen.has(thing) } {
        1
      } else {
        0
      })
    and every thing in move.added { thing.kind is :bag and thing.is_on_scale }
}

// `unseen` is the new bag, if it may go down with this change.
fn Pile.move(self, guess: Guess, grams: Int, unseen: Group) -> Move {
  proved require grams != 0 and @ids.size == @things.size <= capacity and is_ascending(@ids)
  claim @tells(result, guess, grams, unseen)
  claim every thing in result.added {
    thing.kind is :bag and thing.is_on_scale and not unseen.is_empty()
  }

  known = guess.moved.without(unseen)
  things = @members(known).map(thing => @ids[thing])
  is_named = guess.miss is not none and not guess.moved.is_empty()
  var move = Move {
    lifted: if grams < 0 { things } else { [] },
    returned: if grams > 0 { things } else { [] },
    form: if is_named { :repacking } else { :nameless_repacking },
  }

  if not guess.moved.without(known).is_empty() {
    is_alone = guess.moved == unseen and is_named
    move.added.push(Thing {
      kind: :bag,
      grams: if is_alone { grams } else { @weight(@members(unseen)) },
    })
  }

  move
}

// The moves, which begin with the change `first`, add no item and nothing unscanned. They add a bag
// only in a gain that isn't plain repacking.
pub spec fn adds_at_most_a_bag(
  moves: [Move],
  first: Int,
  changes: [Change],
  is_in_exact: [Bool],
) -> Bool {
  every offset, move in moves {
    every thing in move.added {
      thing.kind is :bag
        and thing.is_on_scale
        and (changes.get(first + offset) is some(change) and change.grams > 0)
        and is_in_exact.get(first + offset) == false
    }
  }
}

// The moves could be the next steps in the books.
pub spec fn can_be_booked(moves: [Move], books: Bagging, changes: [Change]) -> Bool {
  are_possible(books.things, moves) and every offset, move in moves {
    changes.get(books.steps.size + offset) is some(change)
      and move.goes_with(change.grams)
      and move.is_weighed_as(change.grams)
  }
}

// Every thing is just as it was, and all that's new is an own bag on the scale, if `has_bag`.
pub spec fn is_all_back(before: [Thing], after: [Thing], has_bag: Bool) -> Bool {
  before.is_prefix_of(after)
    and after.size == before.size + (if has_bag { 1 } else { 0 })
    and every thing in after[before.size..] { thing.kind is :bag and thing.is_on_scale }
}

// Returns a move for each of the stretch's changes. `changes` and `is_in_exact` are those of the
// whole sale.
pub fn regroup(
  books: Bagging,
  stretch: Stretch,
  changes: [Change],
  is_in_exact: [Bool],
  noise: Noise,
  voids: [PendingVoid] = [],
) -> List<Move> {
  require stretch.first == books.steps.size
  require stretch.first < stretch.end <= changes.size and changes[stretch.end - 1].grams > 0
  require stretch.ending != :heavier or is_in_exact.get(stretch.end - 1) == false
  claim adds_at_most_a_bag(result, books.steps.size, changes, is_in_exact)
  claim result.size == stretch.end - stretch.first
  claim can_be_booked(result, books, changes)
  claim is_all_back(
    books.things,
    replayed(books.things, result),
    has_bag: stretch.ending == :heavier,
  )

  pile = Pile.for_stretch(books, stretch, voids, noise)
  loads = List.filled_by(stretch.end - stretch.first, index => Load {
    grams: changes[stretch.first + index].grams,
    may_add_bag: changes[stretch.first + index].grams > 0
      and not is_in_exact[stretch.first + index],
  })

  var moves = List<Move>(), level = stretch.start, is_anything_off = false, unseen = pile.bag
  account = pile.account(loads)
  spec var before = pile.first_guess()
  for index, guess in account {
    invariant moves.size == index and unseen == before.unseen
    invariant before == if index == 0 { pile.first_guess() } else { account[index - 1] }

    // The moves so far would leave the books just as the last guess has them.
    invariant pile.agrees(before, books.things, replayed(books.things, moves))

    Load { grams, may_add_bag } = loads[index]
    level += grams

    // Until something has come off, a small change that fits nothing is still just drift.
    is_drift = guess.moved.is_empty() and grams.abs() <= largest_drift and not is_anything_off
    var move = Move {}
    if grams != 0 and not is_drift {
      move = pile.move(guess, grams, if may_add_bag { unseen } else { Group.empty() })
      is_anything_off = grams < 0 or level < stretch.start - 2 * noise
    }

    proof pile.keeps_agreeing(
      before,
      guess,
      loads[index],
      move,
      books.things,
      replayed(books.things, moves),
    )
    moves.push(move)
    unseen = guess.unseen
    spec before = guess
  }

  proof pile.ends_all_back(before, books.things, replayed(books.things, moves))
  moves
}

// Returns the likeliest group of the things to make up a load of `grams` that goes back, if any
// fits.
pub fn closest_group(books: Bagging, among: [Size], grams: Int, noise: Noise) -> List<Size>? {
  if grams <= 0 { return none }
  pile = Pile.of(books, among.last_items(reach), noise)
  before = [Guess { off: Group.empty().others(), unseen: Group.empty() }]
  voided: List<List<Size>> = [[]]
  effort = Effort { ..thorough, guesses: 1 }
  var round = Round { pile, before, voided, grams, may_add_bag: false, effort }
  round.try_groups()
  pile.members(try round.best.first()?.moved).map(thing => pile.ids[thing])
}
