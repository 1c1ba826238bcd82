// Decides what each settled change in a sale was. booking.stet takes the changes in order, and
// explains a stretch of repacking as a whole. Any other change comes to `Scene.explain`, below, and
// gains.stet has the order in which the rules for a gain are tried.

part matching/scene, matching/forecast, matching/booking, matching/packing, matching/leeway
part matching/gains, matching/candidates, matching/together, matching/ahead, matching/misfits
part matching/extra, matching/voided, matching/emptying, matching/specs, proofs/matching

import ./bagging {
  Bagging, Form, Kind, Move, Step, Thing, are_placed, has_each_scan_once, heaviest_bag,
  heaviest_opening_bag, holds_nothing, lightest_bag, replayed, things_after,
}
import ./expected { Expected, together }
import ./favor { Favor, insert_in_order }
import ./regrouping {
  PendingVoid, adds_at_most_a_bag, can_be_booked, closest_group, is_all_back, regroup,
}
import ./sales { Sale }
import ./scale {
  Change, Noise, Steadiness, empties, final_reading, in_time_order, largest_drift, settled_changes,
}
import ./searches {
  Handful, are_off, find_group, find_handful, find_one, loose_things, reach, recent_handfuls,
  recent_things, weighs_the_same,
}
import ./stretches { Stretch, Stretches, comes_back, gained }
import ./till { Till, heeds_voids, is_caught_up }

fn Scene.explain_loss(self, books: Bagging, grams: Int) -> Move {
  claim every thing in result.added { thing.kind is :unidentified and thing.is_on_scale }
  claim result.is_possible(books.things)
    and result.returned.is_empty()
    and not result.is_repacking()

  if @fitting_lift(books, grams) is some(lifted) { return Move { lifted } }
  if grams <= largest_drift { return Move {} }

  // Weight that fits nothing becomes a thing of its own, so that it's known if it returns.
  Move { added: [Thing { kind: :unidentified, grams }], lifted: [books.things.size] }
}

// Returns the things on the scale that a loss of `grams` fits.
fn Scene.fitting_lift(self, books: Bagging, grams: Int) -> List<Size>? {
  claim if result is some(lifted) { are_placed(books.things, lifted, is_on_scale: true) }

  closest = find_group(books.things, recent_things(books, is_on_scale: true), grams, @noise)
  if books.receipt.void_of_scan.is_empty() { return closest }
  @favoring_voided(books, grams, closest)
}

fn Scene.explain(self, books: Bagging, index: Int) -> Move {
  proved require index == books.steps.size
  claim books.can_add(result.added)
  claim result.is_possible(books.things) and result.goes_with(@changes[index].grams)
  claim not result.is_repacking() and result.is_weighed_as(@changes[index].grams)
  claim if @changes[index].grams <= 0 { adds_no_goods(result) }
  claim if @changes[index].grams < 0 and (books.level + @changes[index].grams).abs() <= 2 * @noise {
    holds_nothing(result.applied_to(books.things))
  }

  claim if 0 < index < @changes.size
      and goes_straight_back(@scan_times, @changes[index - 1], @changes[index], @noise) {
    adds_no_goods(result)
  }

  grams = @changes[index].grams
  if grams == 0 { return Move {} }
  if grams > 0 { return @explain_gain(books, index) }

  move = @explain_loss(books, -grams)
  if empties(grams, books.level + grams, @noise) { @emptying(books, move, -grams) } else { move }
}

// `expected` has an entry for each of the sale's scans.
pub fn rebuild(sale: Sale, expected: [Expected?], steadiness: Steadiness) -> Bagging {
  require expected.size == sale.scans.size

  // Each settled change gets one step.
  claim result.steps.map(step => step.change) == settled_changes(sale.readings, steadiness)

  // A voided scan is matched to no placement after its void.
  claim if sale.is_in_order() { heeds_voids(result, sale.voids) }

  // Lifting adds no item, and nor does putting the same weight straight back.
  claim every step in result.steps {
    if step.change.grams <= 0 { adds_no_goods(step.move) }
  }

  claim every index in 1..result.steps.size {
    if goes_straight_back(
      sale.scans.map(scan => scan.at),
      result.steps[index - 1].change,
      result.steps[index].change,
      steadiness.noise,
    ) {
      adds_no_goods(result.steps[index].move)
    }
  }

  // Nothing is new while weight comes off and goes back with no scan, in however many loads, and
  // nothing is left off the scale.
  claim every last in 0..result.steps.size {
    every first in 0..last {
      settled = settled_changes(sale.readings, steadiness)
      if comes_back(settled, first, last, steadiness.noise) and every scan in sale.scans {
        (scan.at <= settled[first].settled) == (scan.at <= settled[last].settled)
      } {
        every index in first..last + 1 {
          result.steps[index].move.added.is_empty()
            and ends_all_back(
              result.steps,
              index,
              settled,
              sale.scans.map(scan => scan.at),
              steadiness.noise,
            )
        }
      }
    }
  }

  // The same goes for whatever is reported as repacking, which may be into one own bag.
  claim every index, step in result.steps {
    if step.move.is_repacking() {
      settled = settled_changes(sale.readings, steadiness)
      ends_all_back(result.steps, index, settled, sale.scans.map(scan => scan.at), steadiness.noise)
    }
  }

  // An empty scale holds nothing, unless that's in the course of such a repacking.
  claim every index in 0..result.steps.size {
    if overlooks_empty_scale(result.steps[..index + 1], steadiness.noise) {
      settled = settled_changes(sale.readings, steadiness)
      ends_all_back(result.steps, index, settled, sale.scans.map(scan => scan.at), steadiness.noise)
    }
  }

  changes = settled_changes(sale.readings, steadiness)
  scan_times: Times = sale.scans.map(scan => scan.at)
  scans = changes.map(change => scans_by(scan_times, change.settled))
  noise = steadiness.noise
  stretches = Stretches.new(changes, scans, noise)
  prove every last in 0..changes.size {
    every first in 0..last {
      if every scan in sale.scans {
        (scan.at <= changes[first].settled) == (scan.at <= changes[last].settled)
      } {
        scans[first] == scans[last]
      }
    }
  }

  last_bags = stretches.last_bags([], changes, scans)
  scene = Scene { sale, scan_times, expected, changes, scans, stretches, noise, last_bags }
  prove every last in 0..changes.size {
    every first in 0..=last {
      if scans[first] == scans[last] {
        no_scan_between(scene.scan_times, changes[first], changes[last])
      }
    }
  }

  prove scene.has_real_stretches()

  scene.match_with_leeway()
}
