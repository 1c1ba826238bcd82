// Fits a gain to two or more scanned items that were bagged together.

part of matching

// A scan that may have been put down along with another.
type Part { scan: Size, expected: Expected }

// Whether the scan will be left over once the later placements have taken the scans that they fit.
fn Scene.is_spare(self, part: Part, turn: Turn) -> Bool {
  turn.later_fits(part.scan, part.expected)
    < turn.waiting.count(scan => @fits(scan, part.expected.likely))
}

// The waiting scans from `first` on that have a known weight, latest first.
fn Scene.waiting_parts(self, turn: Turn, first: Int) -> List<Part> {
  claim every part in result { turn.waiting.has(part.scan) }
  claim result.all_distinct(part => part.scan)

  var parts = List<Part>()
  for scan in turn.waiting {
    if scan < first { break }
    parts.push(Part { scan, expected: @expected[scan] else continue })
  }

  parts
}

// These come from the burst or the last three scans. With any older, some pair would fit by chance,
// so those are left as a last resort.
fn Scene.spare_parts(self, turn: Turn) -> List<Part> {
  claim every part in result { turn.waiting.has(part.scan) }
  claim result.all_distinct(part => part.scan)

  var parts = @waiting_parts(turn, min(turn.burst_start, turn.scans - 3))
  parts.retain(part => not part.expected.is_too_light(@noise) and @is_spare(part, turn))
  parts
}

fn total_of(parts: [Part]) -> Expected { together(parts.map(part => part.expected)) }

// Returns the two parts that fit the weight best, of the scans that `may_pair`.
fn best_pair(parts: [Part], grams: Int, may_pair: fn(Size, Size) -> Bool) -> List<Part>? {
  proved require parts.all_distinct(part => part.scan)
  claim if result is some(group) { is_group_of(group, parts) }

  var best: List<Part>? = none, best_miss = Int.max_value()
  for second in 1..parts.size {
    for first in 0..second {
      pair = parts[first].expected.plus(parts[second].expected)
      if pair.fits(grams)
          and pair.miss(grams) < best_miss
          and may_pair(parts[first].scan, parts[second].scan) {
        best = [parts[second], parts[first]]
        best_miss = pair.miss(grams)
      }
    }
  }

  best
}

// Returns the two parts that fit the weight best, or all of them if that's closer.
fn best_group(parts: [Part], grams: Int) -> List<Part>? {
  proved require parts.all_distinct(part => part.scan)
  claim if result is some(group) { is_group_of(group, parts) }

  best = best_pair(parts, grams, (_, _) => true)
  best_miss = if best is some(pair) { total_of(pair).miss(grams) } else { Int.max_value() }
  all = total_of(parts)
  if parts.size > 2 and all.fits(grams) and all.miss(grams) < best_miss { return parts.reversed() }
  best
}

// Shares the weight among the parts, in proportion to what they should weigh.
fn placing_together(parts: [Part], grams: Int) -> Move {
  claim result.added.size == parts.size
  claim parts.is_empty() or result.added.sum(thing => thing.grams) == grams
  claim every index, thing in result.added {
    thing.is_on_scale and thing.kind == :item(parts[index].scan)
  }

  var added = List<Thing>(), grams_left = grams, likely_left = total_of(parts).likely
  for index, part in parts {
    invariant likely_left == parts[index..].sum(each => each.expected.likely)
    invariant added.sum(thing => thing.grams) + grams_left == grams
    invariant if 0 < index and index == parts.size { grams_left == 0 }

    share = grams_left * part.expected.likely / likely_left
    added.push(Thing { kind: :item(part.scan), grams: share })
    grams_left -= share
    likely_left -= part.expected.likely
  }

  Move { added }
}

// Whether one scan fits as closely as the group, and is as likely to be going down just now.
fn Scene.has_close_rival(self, books: Bagging, turn: Turn, group: [Part]) -> Bool {
  miss = total_of(group).miss(turn.grams)
  turn.waiting.any(scan => {
    @fits(scan, turn.grams)
      and @miss(scan, turn.grams) <= miss
      and (scan >= turn.burst_start
        or group.any(part => part.scan == scan)
        or @is_in_line(books, scan))
  })
}

// Two of the scans from `first` on, unless both items go down by themselves later.
fn Scene.any_pair(self, books: Bagging, turn: Turn, first: Int = 0) -> Move? {
  claim if result is some(move) { is_from(move, turn.waiting) and move.returned.is_empty() }
  claim if result is some(move) { move.added.sum(thing => thing.grams) == turn.grams }

  // Looking ahead is slow, and most such weights fit no pair.
  parts = @waiting_parts(turn, first)
  if best_pair(parts, turn.grams, (_, _) => true) is none { return none }

  alone = Set.of(@look_ahead(books, turn, :any_order, _ => true).bagged)
  pair = try (best_pair(parts, turn.grams, (a, b) => not alone.has(a) and not alone.has(b))
    else best_pair(parts, turn.grams, (a, b) => not alone.has(a) or not alone.has(b)))
  placing_together(pair, turn.grams)
}

// If the things going back include unscanned weight, this returns a pair to take in their place. It
// has to have been scanned since that weight was lifted.
fn Scene.pair_scanned_since(self, books: Bagging, turn: Turn, returned: [Size]) -> Move? {
  claim if result is some(pair) { is_from(pair, turn.waiting) and pair.returned.is_empty() }
  claim if result is some(pair) { pair.added.sum(thing => thing.grams) == turn.grams }

  unscanned = try returned.first_where(thing => books.things[thing].kind is :unscanned)
  lift = books.steps[books.last_lift(unscanned)].change
  @any_pair(books, turn, first: @scans_by(lift.settled))
}
