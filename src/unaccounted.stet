// Follows the goods that no scan accounts for, as they go on and off the scale. They are in doubt
// until they're scanned, or an override finds them on the scale.

import ./bagging { Kind }
import ./causes { Reason }
import ./rebuilt { Rebuilt }
import ./sales { Alert }

// A sale after its first `steps` steps and `overrides` overrides. `reasons` has an entry for each
// step. The maps have each thing that's in doubt, with the step whose reason says why.
pub type Unaccounted {
  rebuilt: read Rebuilt,
  reasons: [Reason?],
  steps: Size = 0,
  overrides: Size = 0,
  things: Size = 0,
  on_scale: Map<Size, Size> = Map(),
  off_scale: Map<Size, Size> = Map(),
  // The order in which they went down. Some may have come off since.
  arrivals: List<Size> = [],
}

pub fn Unaccounted.new(rebuilt: Rebuilt, reasons: [Reason?]) -> Unaccounted {
  Unaccounted { rebuilt, reasons }
}

fn is_in_doubt(kind: Kind, reason: Reason?) -> Bool {
  match kind {
    :unscanned => true
    :item(_) => reason?.cause is some(:wrong_weight | :bagged_before_scan)
    :bag | :unidentified => false
  }
}

fn Unaccounted.put_down(edit self, thing: Size, step: Size) {
  @on_scale[thing] = step
  @arrivals.push(thing)
}

fn Unaccounted.take_step(edit self) {
  move = @rebuilt.books.steps[@steps].move
  for added in move.added {
    if is_in_doubt(added.kind, @reasons[@steps]) { @put_down(@things, @steps) }
    @things += 1
  }

  for thing in move.lifted {
    if @on_scale.swap_remove(thing) is some(step) { @off_scale[thing] = step }
  }

  // The reason for a return speaks of an unscanned thing, but not of what's wrong with an item.
  for thing in move.returned {
    step = @off_scale.swap_remove(thing) else continue
    @put_down(thing, if @rebuilt.books.things[thing].kind is :unscanned { @steps } else { step })
  }

  @steps += 1
}

fn Unaccounted.take_steps_until(edit self, at: Moment) {
  while @rebuilt.books.steps.get(@steps) is some(step) and step.change.began <= at { @take_step() }
}

pub fn Unaccounted.advance_to(edit self, alert: Alert) {
  while @overrides < alert.overrides_before {
    @take_steps_until(@rebuilt.sale.overrides[@overrides])
    @on_scale = Map()
    @overrides += 1
  }

  @take_steps_until(alert.at)
}

// Says what's wrong with the last thing to go down that's still in doubt after `scans` scans.
pub fn Unaccounted.latest(edit self, scans: Int) -> Reason? {
  while @arrivals.last() is some(thing) {
    if @on_scale.get(thing) is some(step) {
      is_scanned_now = @reasons[step]?.cause is some(:bagged_before_scan)
        and @rebuilt.books.things[thing].kind is :item(scan)
        and scan < scans
      if not is_scanned_now { return @reasons[step] }
    }

    _ = @arrivals.pop()
  }

  none
}
