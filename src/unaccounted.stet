// Follows the goods that no scan accounts for, as they go on and off the scale. They are in doubt
// until they're scanned, or an override finds them on the scale. So is a voided item, from its
// void.

import ./bagging { Kind, Move, Step }
import ./causes { Context, Reason }
import ./rebuilt { Rebuilt }
import ./sales { Alert }
import ./scale { empties }

// An item may be in doubt both for its weight and for its void, and each ends in its own way.
type Doubt = thing(Size) | voided(item: Size)

// A sale after that many of its steps, scans, voids and overrides. `reasons` has an entry for each
// step. The maps have each thing that's in doubt, with the step whose reason says why.
pub type Unaccounted {
  rebuilt: read Rebuilt,
  reasons: [Reason?],
  steps: Size = 0,
  scans: Size = 0,
  voids: Size = 0,
  overrides: Size = 0,
  things: Size = 0,
  level: Int = 0,
  // A repacking names only the latest things, so older ones may seem to be on an empty scale.
  is_empty: Bool = false,
  on_scale: Map<Size, Size> = Map(),
  off_scale: Map<Size, Size> = Map(),
  // The items that are in doubt for a void, and all the items that are off the scale.
  voided_on_scale: Set<Size> = Set(),
  voided_off_scale: Set<Size> = Set(),
  lifted: Set<Size> = Set(),
  // The order in which they went down or were voided. Some may have come off since.
  arrivals: List<Doubt> = [],
}

pub fn Unaccounted.new(rebuilt: Rebuilt, reasons: [Reason?]) -> Unaccounted {
  Unaccounted { rebuilt, reasons }
}

// Of an item and the extra weight that went down with it, only the extra is.
fn is_in_doubt(kind: Kind, move: Move, reason: Reason?) -> Bool {
  match kind {
    :unscanned => true
    :item(_) => not move.has_extra() and reason?.cause is some(:wrong_weight | :bagged_before_scan)
    :bag | :unidentified => false
  }
}

fn Unaccounted.put_down(edit self, thing: Size, step: Size) {
  @on_scale[thing] = step
  @arrivals.push(:thing(thing))
}

fn Unaccounted.put_down_voided(edit self, item: Size) {
  @voided_on_scale.add(item)
  @arrivals.push(:voided(item))
}

fn Unaccounted.take_step(edit self) {
  Step { change, move } = @rebuilt.books.steps[@steps]
  @level += change.grams
  if change.grams != 0 { @is_empty = empties(change.grams, @level, @rebuilt.noise) }
  for added in move.added {
    if is_in_doubt(added.kind, move, @reasons[@steps]) { @put_down(@things, @steps) }
    @things += 1
  }

  for thing in move.lifted {
    if @on_scale.swap_remove(thing) is some(step) { @off_scale[thing] = step }
    if @rebuilt.books.things[thing].kind is :item(item) {
      @lifted.add(item)
      if @voided_on_scale.swap_remove(item) { @voided_off_scale.add(item) }
    }
  }

  // The reason for a return speaks of an unscanned thing, but not of what's wrong with an item.
  for thing in move.returned {
    if @rebuilt.books.things[thing].kind is :item(item) {
      @lifted.swap_remove(item)
      if @voided_off_scale.swap_remove(item) { @put_down_voided(item) }
    }

    step = @off_scale.swap_remove(thing) else continue
    @put_down(thing, if @rebuilt.books.things[thing].kind is :unscanned { @steps } else { step })
  }

  @steps += 1
}

fn Unaccounted.take_steps_until(edit self, at: Moment) {
  while @rebuilt.books.steps.get(@steps) is some(step) and step.change.began <= at { @take_step() }
}

fn Unaccounted.take_scans_until(edit self, at: Moment) {
  while @rebuilt.sale.scans.get(@scans) is some(scan) and scan.at <= at {
    if @rebuilt.books.receipt.takeovers.get(@scans) is some(item) {
      // A lift that hasn't settled by the scan doesn't stop it, so the item may be off already.
      @voided_on_scale.swap_remove(item)
      @voided_off_scale.swap_remove(item)
    }

    @scans += 1
  }
}

fn Unaccounted.take_void(edit self) {
  receipt = @rebuilt.books.receipt
  if receipt.cancelled[@voids] is some(scan) and @rebuilt.is_bagged(scan) {
    item = receipt.item_of(scan)
    if @lifted.has(item) { @voided_off_scale.add(item) } else { @put_down_voided(item) }
  }

  @voids += 1
}

fn Unaccounted.take_all_until(edit self, at: Moment) {
  while @rebuilt.sale.voids.get(@voids) is some(void) and void.at <= at {
    @take_scans_until(void.at)
    @take_steps_until(void.at)
    @take_void()
  }

  @take_scans_until(at)
  @take_steps_until(at)
}

pub fn Unaccounted.advance_to(edit self, alert: Alert) {
  while @overrides < alert.overrides_before {
    @take_all_until(@rebuilt.sale.overrides[@overrides])
    if not @is_empty {
      @on_scale = Map()
      @voided_on_scale = Set()
    }

    @overrides += 1
  }

  @take_all_until(alert.at)
}

// Says what's wrong with the latest arrival that's still in doubt.
pub fn Unaccounted.latest(edit self, context: Context) -> Reason? {
  if @is_empty { return none }
  while @arrivals.last() is some(doubt) {
    match doubt {
      :voided(item) => if @voided_on_scale.has(item) { return context.not_removed_reason(item) }
      :thing(thing) => if @on_scale.get(thing) is some(step) {
        is_scanned_now = @reasons[step]?.cause is some(:bagged_before_scan)
          and @rebuilt.books.things[thing].kind is :item(scan)
          and scan < @scans
        passes_for_a_bag = @reasons[step]?.cause is some(:own_bag)
        if not is_scanned_now and not passes_for_a_bag { return @reasons[step] }
      }
    }

    _ = @arrivals.pop()
  }

  none
}
