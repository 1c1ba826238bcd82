// Why the moves of an account are possible, and leave everything as it was.

part of regrouping

// The books, which had `start` as the stretch began, agree with the guess if they have `now`.
spec fn Pile.agrees(self, guess: Guess, start: [Thing], now: [Thing]) -> Bool {
  guess.unseen.is_within(@bag)
    and now.size == start.size + (if @bag.is_within(guess.unseen) { 0 } else { 1 })
    and (every thing, id in @ids {
      if id < now.size { now[id].is_on_scale != guess.off.has(thing) }
    })
    and every id, thing in now {
      if id >= start.size {
        thing.kind is :bag
      } else {
        thing == start[id] or (names(@ids, id) and thing == start[id].with_place(false))
      }
    }
}

proof fn Pile.keeps_agreeing(
  self,
  before: Guess,
  guess: Guess,
  load: Load,
  move: Move,
  start: [Thing],
  now: [Thing],
) {
  require @is_from(start) and @agrees(before, start, now)
  require guess.follows(before, load) and @tells(move, guess, load.grams, before.unseen)
  claim move.is_possible(now)
  claim @agrees(guess, start, move.applied_to(now))
}

proof fn Pile.ends_all_back(self, guess: Guess, start: [Thing], now: [Thing]) {
  require @is_from(start) and @agrees(guess, start, now) and guess.off.is_empty()
  claim is_all_back(start, now, has_bag: not @bag.is_empty())
}
