// The terms that the matcher's claims use. None of this runs.

part of matching

spec fn is_from(move: Move, scans: [Size]) -> Bool {
  not move.is_repacking()
    and move.lifted.is_empty()
    and has_each_scan_once(move.added)
    and every thing in move.added {
      thing.is_on_scale and if thing.kind is :item(scan) { scans.has(scan) }
    }
}

spec fn is_group_of(group: [Part], parts: [Part]) -> Bool {
  not group.is_empty()
    and group.all_distinct(part => part.scan)
    and every part in group { parts.has(part) }
}

spec fn can_explain_gain(move: Move, books: Bagging, grams: Int) -> Bool {
  books.can_add(move.added)
    and move.is_weighed_as(grams)
    and move.is_possible(books.things)
    and move.lifted.is_empty()
    and not move.is_repacking()
}

spec fn adds_no_goods(move: Move) -> Bool {
  every thing in move.added { thing.kind is :unidentified }
}

// A weight comes off and the same goes back on, to within the noise, with no scan in between.
spec fn goes_straight_back(scan_times: [Moment], off: Change, on: Change, noise: Int) -> Bool {
  off.grams < 0
    and (off.grams + on.grams).abs() <= 2 * noise
    and no_scan_between(scan_times, off, on)
}

spec fn no_scan_between(scan_times: [Moment], first: Change, last: Change) -> Bool {
  every at in scan_times { (at <= first.settled) == (at <= last.settled) }
}

spec fn is_real(stretch: Stretch, changes: [Change], scan_times: [Moment], noise: Int) -> Bool {
  stretch.describes(changes, noise)
    and no_scan_between(scan_times, changes[stretch.first], changes[stretch.end - 1])
}

spec fn Scene.are_real(self, found: [Stretch]) -> Bool {
  every stretch in found { is_real(stretch, @changes, @scan_times, @noise) }
}

spec fn Scene.has_real_stretches(self) -> Bool {
  (every found in @stretches.exact {
    if found is some(stretch) { is_real(stretch, @changes, @scan_times, @noise) }
  })
    and @are_real(@stretches.near)
    and @are_real(@leeway.stretches)
    and every found in @stretches.heavier {
      if found is some(stretch) {
        stretch.ending == :heavier and is_real(stretch, @changes, @scan_times, @noise)
      }
    }
}

// After the stretch every thing is just as it was before it, and only its bag is new.
spec fn puts_all_back(steps: [Step], stretch: Stretch) -> Bool {
  opaque
  stretch.first <= stretch.end <= steps.size
    and is_all_back(
      things_after(steps[..stretch.first]),
      things_after(steps[..stretch.end]),
      has_bag: stretch.ending == :heavier,
    )
}

// The step is part of a stretch that has no scan, and that ends with everything back.
spec fn ends_all_back(
  steps: [Step],
  index: Int,
  changes: [Change],
  scan_times: [Moment],
  noise: Int,
) -> Bool {
  opaque
  any stretch: Stretch {
    stretch.first <= index < stretch.end
      and is_real(stretch, changes, scan_times, noise)
      and puts_all_back(steps, stretch)
  }
}

// The last step is a lift that leaves the scale within twice the noise of 0, with something on it.
spec fn overlooks_empty_scale(steps: [Step], noise: Int) -> Bool {
  steps.last() is some(last)
    and last.change.grams < 0
    and steps.sum(step => step.change.grams).abs() <= 2 * noise
    and not holds_nothing(things_after(steps))
}

// Whatever is repacking ends with everything back. Only a repacking, which names just the latest
// things, may overlook that the scale is empty.
spec fn Scene.heeds_repacking_and_emptying(self, steps: [Step]) -> Bool {
  every index, step in steps {
    if step.move.is_repacking()
        or @stretches.is_in_exact.get(index) == true
        or overlooks_empty_scale(steps[..index + 1], @noise) {
      ends_all_back(steps, index, @changes, @scan_times, @noise)
    }
  }
}

// The steps are those of the first changes, and no lift or repacking among them adds goods.
spec fn Scene.accounts_for(self, steps: [Step]) -> Bool {
  steps.size <= @changes.size and every index, step in steps {
    step.change == @changes[index]
      and (step.change.grams > 0 or adds_no_goods(step.move))
      and (@stretches.is_in_exact.get(index) != true or step.move.added.is_empty())
  }
}

spec fn Scene.can_book(self, books: Bagging, regrouped: Regrouped) -> Bool {
  Regrouped { stretch, moves } = regrouped
  is_real(stretch, @changes, @scan_times, @noise)
    and stretch.first == books.steps.size
    and stretch.end == books.steps.size + moves.size
    and can_be_booked(moves, books, @changes)
    and adds_at_most_a_bag(moves, books.steps.size, @changes, @stretches.is_in_exact)
    and is_all_back(
      books.things,
      replayed(books.things, moves),
      has_bag: stretch.ending == :heavier,
    )
}

spec fn adds_no_item(move: Move) -> Bool {
  every thing in move.added { thing.kind is not :item(_) }
}
