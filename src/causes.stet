// Says why a lane might object to a step or a scan.

import ./audit { Audit }
import ./bagging { Step }
import ./catalog { Catalog }
import ./expected { together }
import ./rebuilt { Rebuilt }
import ./searches { reach }
import ./timeline { step_story }
import ./wording { grams_text, in_a_list, percent_off, signed_grams }

// An alert is a false alarm if all the goods on the scale had been scanned, as far as weight can
// tell.
pub table Cause      | is_false_alarm: Bool | title: Str {
  catalog_weight     | true                 | "wrong catalog weight"
  no_listed_weight   | true                 | "no catalog weight"
  too_light          | true                 | "too light to weigh"
  scale_error        | true                 | "scale misreads"
  drift              | true                 | "scale drifted"
  unsettled          | true                 | "scale not settled"
  not_responding     | true                 | "scale not responding"
  own_bag            | true                 | "own bag"
  bagged_together    | true                 | "bagged together"
  bagged_late        | true                 | "bagged out of order"
  not_bagged         | true                 | "scanned, not bagged"
  repacked           | true                 | "lifted and put back"
  taken_off          | true                 | "taken off the scale"
  nothing_wrong      | true                 | "weights agreed"
  bagged_before_scan | false                | "bagged before its scan"
  wrong_weight       | false                | "weight doesn't fit scan"
  unscanned          | false                | "unscanned weight"
  unidentified       | false                | "unknown weight lifted"
  no_readings        | false                | "no scale readings"
  voided             | true                 | "item voided"
  not_removed        | false                | "voided, not removed"
  not_weight         | false                | "not about weight"
}

// `sku` is the product that's to blame, if one is.
pub data Reason { cause: Cause, story: Text, sku: Text? = none }

// A sale, and what's needed to explain it.
pub data Context {
  rebuilt: read Rebuilt,
  catalog: read Catalog,
  audit: read Audit,
  is_in_blank_run: Bool,
}

fn Context.sku(self, scan: Size) -> Text { @rebuilt.sale.scans[scan].sku }

fn Context.name(self, scan: Size) -> Text { @catalog.name(@sku(scan)) }

fn Context.because(self, cause: Cause, step: Step, remark: Str = "") -> Reason {
  story = "{step_story(step, @rebuilt, @catalog)} ({signed_grams(step.change.grams)})"
  Reason { cause, story: if remark.is_empty() { story } else { "{story}; {remark}" } }
}

fn Context.blaming(self, scan: Size, cause: Cause, step: Step, remark: Str) -> Reason {
  Reason { ..@because(cause, step, remark), sku: @sku(scan) }
}

// Passes over the scans that had been voided by then with nothing bagged.
fn Context.latest_scan(self, step: Step) -> Size? {
  at = step.change.settled
  scans = @rebuilt.sale.scans.partition_point(scan => scan.at <= at)
  for scan in reverse max(scans - reach, 0)..scans {
    is_voided = @rebuilt.voided_at(scan) is some(voided) and voided < at
    if not is_voided or @rebuilt.is_bagged(scan) { return scan }
  }

  none
}

// Compares what the step's items weighed with what was expected of them.
fn Context.weight_reason(self, step: Step, scans: [Size]) -> Reason? {
  if scans.first_where(scan => @rebuilt.expected[scan] is none) is some(scan) {
    return @blaming(scan, :no_listed_weight, step, "the catalog has no weight for it")
  }

  expected = together(scans.filter_map(scan => @rebuilt.expected[scan]))
  grams = step.move.added.sum(thing => thing.grams)
  listed = "listed at {grams_text(expected.listed)}"
  if not expected.fits(grams) { return @blaming(scans[0], :wrong_weight, step, listed) }
  if (grams - expected.listed).abs() <= (grams - expected.likely).abs() { return none }

  for scan in scans {
    likely = @audit.likely_weight(@rebuilt.sale.scans[scan]) else continue
    remark = "{listed}, but other sales show that {@name(scan)} weighs {grams_text(likely)}"
    return @blaming(scan, :catalog_weight, step, remark)
  }

  error = @audit.error_on(@rebuilt.sale.lane)
  @because(:scale_error, step, "{listed}, but this scale reads {percent_off(error)}")
}

fn Context.items_reason(self, step: Step, scans: [Size]) -> Reason? {
  latest = @latest_scan(step) else -1
  if scans[0] > latest {
    return @because(:bagged_before_scan, step, "it was scanned afterward")
  }

  if @weight_reason(step, scans) is some(reason) { return reason }
  if scans.size > 1 or not step.move.returned.is_empty() {
    return @because(:bagged_together, step, "the weight is right for them together")
  }

  if scans[0] == latest { return none }
  @because(:bagged_late, step, "{@name(latest)} had been scanned since")
}

fn Context.bag_reason(self, step: Step) -> Reason {
  @because(:own_bag, step, "it weighs what a bag does")
}

// Returns the last scan, if its item is never bagged, or wouldn't have been but for the next lift.
fn Context.unbagged_last_scan(self, step: Step) -> Size? {
  if step.move.form is :with_extra(_, some(scan)) { return scan }

  scan = try @latest_scan(step)
  if @rebuilt.is_bagged(scan) { none } else { scan }
}

// A weight that's far off is put down to that scan, if the scale could have seen its item.
fn Context.unscanned_reason(self, step: Step) -> Reason {
  if @unbagged_last_scan(step) is some(scan)
      and @rebuilt.expected[scan] is some(expected)
      and not expected.is_too_light(@rebuilt.noise) {
    listed = "listed at {grams_text(expected.listed)}"
    is_in_story = step.move.scans().has(scan)
    remark = if is_in_story { listed } else { "the last scan was {@name(scan)}, {listed}" }
    return @blaming(scan, :wrong_weight, step, remark)
  }

  @because(:unscanned, step, "no scan accounts for it")
}

// `comes_back` says whether any of what the step lifts is put back later.
fn Context.repacking_reason(self, step: Step, comes_back: Bool) -> Reason {
  if step.change.grams > 0 { return @because(:repacked, step) }
  if step.move.is_repacking() { return @because(:repacked, step, "it went back later") }

  // Once the scale is empty, there's no doubt about what has left it.
  books = @rebuilt.books
  lifted =
    step.move.lifted.filter(thing => not (step.move.is_emptying() and books.is_unidentified(thing)))
  kinds = lifted.map(thing => books.things[thing].kind)
  if not kinds.is_empty() and kinds.all(kind => kind is :unscanned) {
    return @because(:unscanned, step)
  }

  if comes_back { return @because(:repacked, step, "it went back later") }
  if not lifted.is_empty() and lifted.all(thing => books.standing(thing) == :voided) {
    return @because(:voided, step, "it stayed off")
  }

  @because(if kinds.has(:unidentified) { :unidentified } else { :taken_off }, step, "it stayed off")
}

// Returns none for a bump, and for an item that was bagged just as a lane expects.
pub fn Context.step_reason(self, step: Step, comes_back: Bool) -> Reason? {
  if step.move.returned.any(thing => @rebuilt.books.things[thing].kind is :unscanned) {
    return @because(:unscanned, step)
  }

  // The lane can't know what a later lift will show.
  if step.move.form is :with_extra(looked_like, _) {
    return match looked_like {
      :item(scan) => @items_reason(step, [scan])
      :bag => @bag_reason(step)
      :unscanned | :unidentified => @unscanned_reason(step)
    }
  }

  kinds = step.move.added.map(thing => thing.kind)
  scans = step.move.scans()
  if kinds.has(:bag) { return @bag_reason(step) }
  if kinds.has(:unscanned) { return @unscanned_reason(step) }
  if not scans.is_empty() { return @items_reason(step, scans) }
  if step.move.is_repacking()
      or not step.move.lifted.is_empty()
      or not step.move.returned.is_empty() {
    return @repacking_reason(step, comes_back)
  }

  if step.change.grams == 0 { none } else { @because(:drift, step) }
}

pub fn Context.unsettled_reason(self, step: Step) -> Reason {
  if step.change.grams == 0 {
    return Reason {
      cause: :unsettled,
      story: "the scale was bumped, and went back to the same weight",
    }
  }

  @because(:unsettled, step, "the weight was right once the scale had settled")
}

fn Context.missing_item_reason(self, scan: Size) -> Reason {
  story = "scanned {@name(scan)}"
  sku = @sku(scan)
  if @rebuilt.is_bagged(scan) {
    return Reason { cause: :not_bagged, story: "{story}, and bagged it only after the alert", sku }
  }

  if @rebuilt.expected[scan] is some(expected) and expected.is_too_light(@rebuilt.noise) {
    weight = grams_text(expected.likely)
    return Reason { cause: :too_light, story: "{story}, whose {weight} the scale can't see", sku }
  }

  Reason { cause: :not_bagged, story: "{story}, and never bagged it", sku }
}

// For a scan whose item isn't on the scale yet.
pub fn Context.unbagged_reason(self, scan: Size) -> Reason {
  reason = @missing_item_reason(scan)
  if @rebuilt.voided_at(scan) is none {
    reason
  } else {
    Reason { cause: :voided, story: reason.story }
  }
}

pub fn Context.not_removed_reason(self, item: Size) -> Reason {
  Reason { cause: :not_removed, story: "voided {@name(item)}, but it is on the scale" }
}
