// Tells the story of one sale.

import printf
import unicode
import ./bagging { Step }
import ./catalog { Catalog }
import ./rebuilt { Rebuilt }
import ./scale { final_reading }
import ./wording { grams_text, in_a_list, local_time, signed_grams, thing_name }

type Line { at: Moment, grams: Text = "", story: Text }

fn names_of(things: [Size], rebuilt: Rebuilt, catalog: Catalog) -> Text {
  in_a_list(
    things.map(thing => thing_name(rebuilt.books.things[thing].kind, rebuilt.sale, catalog))
  )
}

// Says which things came off or went back, if any did.
fn shift_story(step: Step, rebuilt: Rebuilt, catalog: Catalog) -> Text? {
  move = step.move
  verb = if step.change.grams < 0 { "lifted" } else { "put back" }
  match move.form {
    :nameless_repacking => "{verb} something unidentified"
    :emptying_the_rest(_) => "{verb} all that was left"
    :with_contents(load) => "{verb} {names_of(load, rebuilt, catalog)}"
    :plain | :repacking | :emptying | :with_extra(_, _) => {
      things = if step.change.grams < 0 { move.lifted } else { move.returned }
      if things.is_empty() { none } else { "{verb} {names_of(things, rebuilt, catalog)}" }
    }
  }
}

pub fn step_story(step: Step, rebuilt: Rebuilt, catalog: Catalog) -> Text {
  var parts = List<Text>()
  if step.change.grams > 0 and not step.move.added.is_empty() {
    names = step.move.added.map(thing => thing_name(thing.kind, rebuilt.sale, catalog))
    parts.push("put down {in_a_list(names)}")
  }

  if shift_story(step, rebuilt, catalog) is some(story) { parts.push(story) }
  if not parts.is_empty() { return parts.join(", and ") }
  if step.change.grams == 0 { "the scale was bumped" } else { "the scale drifted" }
}

fn scan_story(scan: Size, rebuilt: Rebuilt, catalog: Catalog) -> Text {
  name = catalog.name(rebuilt.sale.scans[scan].sku)
  weight = if rebuilt.expected[scan] is some(expected) {
    grams_text(expected.listed)
  } else {
    "no listed weight"
  }

  story = "scanned {name} ({weight})"
  if rebuilt.books.receipt.takeovers.has(scan) { return "{story}, already on the scale" }
  if rebuilt.is_bagged(scan) { story } else { "{story}, never matched" }
}

fn void_story(void: Size, rebuilt: Rebuilt, catalog: Catalog) -> Text {
  story = "voided {catalog.name(rebuilt.sale.voids[void].sku)}"
  if rebuilt.books.receipt.cancelled[void] is none {
    "{story}, with no scan to cancel"
  } else {
    story
  }
}

pub fn timeline(rebuilt: Rebuilt, catalog: Catalog) -> Text {
  sale = rebuilt.sale
  var lines = List<Line>()
  for index, scan in sale.scans {
    lines.push(Line { at: scan.at, story: scan_story(index, rebuilt, catalog) })
  }

  for step in rebuilt.books.steps {
    story = step_story(step, rebuilt, catalog)
    lines.push(Line { at: step.change.began, grams: signed_grams(step.change.grams), story })
  }

  for index, void in sale.voids {
    lines.push(Line { at: void.at, story: void_story(index, rebuilt, catalog) })
  }

  // The sort is stable, so this keeps the order of an alert and an override with the same time.
  overrides = sale.overrides.map(at => Line { at, story: "attendant's override" })
  var told = 0
  for alert in sale.alerts {
    lines.extend(overrides[told..alert.overrides_before])
    lines.push(Line { at: alert.at, story: "ALERT" })
    told = alert.overrides_before
  }

  lines.extend(overrides[told..])
  lines.sort_by(line => line.at)
  rows: List<List<Text>> = lines.map(line => {
    ["{(line.at - sale.started).float_seconds().to_fixed(1)} s", line.grams, line.story]
  })

  tally = rebuilt.tally
  title = "Sale {sale.id} on lane {sale.lane}, {local_time(sale, sale.started)}"
  "{printf.replace_control_chars(title)}\n"
    + unicode.format_table(rows, [:right, :right])
    + "Items {grams_text(tally.items)} + own bags {grams_text(tally.bags)}"
    + " + unexplained {grams_text(tally.unexplained)}"
    + " = final reading {grams_text(final_reading(sale.readings))}\n"
}
