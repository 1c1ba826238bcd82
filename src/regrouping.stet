// Says which things each change of a stretch moved. It follows several guesses at once, since it
// may take the loads that go back to tell what a lift was.

import ./bagging { Bagging, Move, Thing }
import ./repacking { find_group, reach, recent_things, weighs_the_same }
import ./scale { Change, Noise, largest_drift }
import ./stretches { Stretch }

// How many guesses are kept after each change, and how many groups are tried for it.
data Effort { guesses: Int, groups: Int }

const quick = Effort { guesses: 1, groups: 0 }
const thorough = Effort { guesses: 64, groups: 20_000 }

// A set of the pile's things, with a bit for each. There is room, since `reach` limits the pile.
type Group = i128

fn only(thing: Size) -> Group { i128(1) << thing }

fn size_of(group: Group) -> Int {
  u64.wrap(group).count_ones() + u64.wrap(group >> 64).count_ones()
}

// One thing is likelier than two, and a bagful that was packed in a row is as likely as two.
fn untidiness(group: Group) -> Int { min(size_of(group), size_of(group & ~(group << 1)) + 1) }

// What is on the scale as a stretch begins. `ids` has each thing's position in the books.
type Pile { things: List<Thing>, ids: List<Size>, noise: Noise }

fn Pile.members(self, group: Group) -> List<Size> {
  var found = List<Size>()
  for thing in 0..@things.size {
    if (group & only(thing)) != 0 { found.push(thing) }
  }

  found
}

fn Pile.weight(self, things: [Size]) -> Int { things.sum(thing => @things[thing].grams) }

fn group_of(things: [Size]) -> Group { things.sum(thing => only(thing)) }

// One account of the changes so far. The last of them moved `moved`, which leaves `off` in the
// shopper's hands. `parent` is the guess before it, and `miss` is none if no things fitted.
type Guess { parent: Size = 0, moved: Group = 0, off: Group = 0, miss: Int? = none, cost: Int = 0 }

// The search for the guesses that follow one change. `best` has the cheapest first.
type Round { pile: read Pile, before: [Guess], grams: Int, effort: Effort, best: List<Guess> = [] }

// Keeps the guess that the change moved `moved`, which weighs `grams`, if it's among the best.
fn Round.offer(edit self, parent: Size, moved: Group, grams: Int) {
  miss = (grams - @grams.abs()).abs()
  cost = @before[parent].cost + miss * miss + untidiness(moved) * (@pile.noise * @pile.noise + 1)
  place = @best.partition_point(other => other.cost <= cost)
  if place == @effort.guesses { return }

  off = @before[parent].off ^ moved
  if @best.find_where(other => other.off == off) is some(rival) {
    if rival < place { return }
    _ = @best.remove(rival)
  }

  @best.insert(place, Guess { parent, moved, off, miss, cost })
  @best.truncate(@effort.guesses)
}

fn Round.fits(self, grams: Int) -> Bool { weighs_the_same(grams, @grams.abs(), @pile.noise) }

// Offers each group that fits, of `taken` and some of `rest`, which has the heaviest first.
fn Round.search(edit self, parent: Size, taken: Group, grams: Int, rest: [Size], rest_grams: Int) {
  var left = rest_grams
  for index, thing in rest {
    is_too_light = grams + left < @grams.abs() and not @fits(grams + left)
    if is_too_light or @effort.groups == 0 { return }
    @effort.groups -= 1

    total = grams + @pile.things[thing].grams
    left -= @pile.things[thing].grams
    fits = @fits(total)
    if fits { @offer(parent, taken | only(thing), total) }
    if fits or total < @grams.abs() {
      @search(parent, taken | only(thing), total, rest[index + 1..], left)
    }
  }
}

fn Round.movable(self, parent: Size) -> List<Size> {
  off = @before[parent].off
  @pile.members(if @grams < 0 { ~off } else { off })
}

// The likeliest groups are offered first, so they're found even if the effort runs out.
fn Round.try_groups(edit self) {
  if find_group(@pile.things, @movable(0), @grams.abs(), @pile.noise) is some(things) {
    @offer(0, group_of(things), @pile.weight(things))
  }

  for parent in 0..@before.size {
    if @grams.abs() <= largest_drift { @offer(parent, 0, 0) }
    if @effort.groups == 0 { continue }
    movable = @movable(parent).sorted_by(thing => -@pile.things[thing].grams)
    @search(parent, 0, 0, movable, @pile.weight(movable))
  }
}

// The last change puts back whatever is still off, whether or not that fits.
fn Round.put_all_back(edit self) {
  for parent, guess in @before {
    @offer(parent, guess.off, @pile.weight(@pile.members(guess.off)))
  }

  // Its weight was known only through the lift, so there are two weighings' errors to allow for.
  grams = @pile.weight(@pile.members(@best[0].moved))
  leeway = (@grams - grams).clamp(-2 * @pile.noise, 2 * @pile.noise)
  if not @fits(grams + leeway) { @best[0].miss = none }
}

// For a change that fits nothing, and leaves `level` grams on the scale. A lift is still known to
// have taken whatever is too heavy to have stayed.
fn Round.carry_on(edit self, level: Int) {
  for parent, guess in @before {
    moved = if @grams >= 0 {
      Group(0)
    } else {
      group_of(@movable(parent).filter(thing => {
        grams = @pile.things[thing].grams
        level < grams <= -@grams and not weighs_the_same(grams, level, @pile.noise)
      }))
    }

    @best.push(Guess { parent, moved, off: guess.off ^ moved, cost: guess.cost })
  }
}

// Returns the best guess for each change, of those that end with everything back.
fn Pile.best_account(self, changes: [Change], start: Int, effort: Effort) -> List<Guess> {
  var rounds: List<List<Guess>> = [[Guess {}]], level = start
  for index, change in changes {
    level += change.grams
    var round = Round { pile: self, before: rounds[index], grams: change.grams, effort }
    if index == changes.size - 1 {
      round.put_all_back()
    } else if change.grams != 0 {
      round.try_groups()
    }

    if round.best.is_empty() { round.carry_on(level) }
    rounds.push(round.best)
  }

  var account = List<Guess>(), chosen = 0
  for guesses in reverse rounds[1..] {
    account.push(guesses[chosen])
    chosen = guesses[chosen].parent
  }

  account.reversed()
}

// Most repacking is simple, and if the first guess fits to within the noise, no weight can fault
// it.
fn Pile.account(self, changes: [Change], start: Int) -> List<Guess> {
  first = @best_account(changes, start, quick)
  for index, guess in first {
    is_close = changes[index].grams == 0 or (guess.miss is some(miss) and miss <= @noise)
    if not is_close and changes.size <= reach { return @best_account(changes, start, thorough) }
  }

  first
}

// Returns a move for each of the stretch's changes. `changes` are those of the whole sale.
pub fn regroup(books: Bagging, changes: [Change], stretch: Stretch, noise: Noise) -> List<Move> {
  ids = recent_things(books, is_on_scale: true)
  pile = Pile { things: ids.map(id => books.things[id]), ids, noise }
  own = changes[stretch.first..stretch.end]
  var moves = List<Move>(), level = stretch.start, is_anything_off = false
  for index, guess in pile.account(own, stretch.start) {
    grams = own[index].grams
    level += grams

    // Until something has come off, a small change that fits nothing is still just drift.
    if grams == 0 or (guess.moved == 0 and grams.abs() <= largest_drift and not is_anything_off) {
      moves.push(Move {})
      continue
    }

    is_anything_off = grams < 0 or level < stretch.start - 2 * noise
    things = pile.members(guess.moved).map(thing => pile.ids[thing])
    moves.push(Move {
      lifted: if grams < 0 { things } else { [] },
      returned: if grams > 0 { things } else { [] },
      is_repacking: true,
      is_unidentified: guess.miss is none or things.is_empty(),
    })
  }

  moves
}
