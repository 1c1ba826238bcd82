// Draws sales that are full of voids, and checks the whole program against plain searches.

import random
import ../bagging { Step }
import ../helpers { explained, sale_of }
import ../rebuilt { Rebuilt }
import ../sales { Sale, Void }
import ../scale { Reading }

table Goods | word: Str   | grams: Int {
  beans     | "beans"     | 500
  soup      | "soup"      | 508
  tea       | "tea"       | 120
  figs      | "figs"      | 300
  few_figs  | "figs:300"  | 300
  many_figs | "figs:1000" | 1000
}

// The shopper scans, voids, puts down and lifts in any order. Some rows have the same time, and
// some changes take a while to settle.
fn any_sale(seed: Int) -> Sale {
  var rng = random.new(seed), script = "0", on_scale = List<Int>(), held = List<Int>()
  for _ in 0..rng.below(80) {
    goods = Goods.all[rng.below(Goods.all.size)]
    match rng.below(12) {
      0 => script.add(" {goods.word}")
      1..=3 => {
        script.add(" {if rng.chance(0.8) { goods.word } else { "" }} +{goods.grams}")
        on_scale.push(goods.grams)
      }
      4 | 5 => script.add(" void:{goods.word}")
      6 | 7 => {
        is_lift = rng.chance(0.5)
        edit pile = if is_lift { on_scale } else { held }
        rng.shuffle(edit pile)
        load = pile.split_off(rng.between(0, pile.size))
        script.add(" {if is_lift { -load.sum() } else { load.sum() }}")
        if is_lift { held.extend(load) } else { on_scale.extend(load) }
      }
      8 => script.add(" ok")
      else => script.add(" !")
    }
  }

  var sale = sale_of(script)
  for edit scan in sale.scans { scan.at += 2s * rng.below(2) }
  for edit void in sale.voids { void.at -= 2s * rng.below(2) }
  for edit alert in sale.alerts { alert.at -= 2s * rng.below(2) }
  sale.readings = sale.readings.flat_map(reading => {
    wobble = List.filled_by(rng.below(2) * 4, tick => {
      Reading { at: reading.at - 1400ms + 400ms * tick, grams: 90_000 + 99 * tick }
    })

    wobble + [reading]
  })

  for edit void in sale.voids { void.at += 1s * seed.floor_mod(2) }
  sale
}

fn is_on_scale(rebuilt: Rebuilt, item: Size, steps: [Step]) -> Bool {
  var is_on = false
  for Step { move, .. } in steps {
    if (move.scans() + rebuilt.books.items_among(move.returned)).has(item) { is_on = true }
    if rebuilt.books.items_among(move.lifted).has(item) { is_on = false }
  }

  is_on
}

// A scan so far, with the item that it's for.
type Line { scan: Size, item: Size, void: Size? = none, taken_over_at: Moment? = none }

fn cancel(edit lines: List<Line>, rebuilt: Rebuilt, index: Size) {
  void = rebuilt.sale.voids[index]
  steps = rebuilt.books.steps.filter(step => step.change.settled <= void.at)
  open = lines.filter(line => {
    scan = rebuilt.sale.scans[line.scan]
    line.void is none and scan.sku == void.sku and (void.weighed else scan.weighed) == scan.weighed
  })

  found = open.last_where(line => not steps.any(step => step.move.scans().has(line.item)))
    else open.last_where(line => not is_on_scale(rebuilt, line.item, steps))
    else open.last()
  if found is some(line) { lines[line.scan].void = index }
}

fn ring_up(edit lines: List<Line>, rebuilt: Rebuilt, index: Size) {
  scan = rebuilt.sale.scans[index]
  steps = rebuilt.books.steps.filter(step => step.change.settled < scan.at)
  voided = lines.filter(line => {
    other = rebuilt.sale.scans[line.scan]
    line.void is not none
      and line.taken_over_at is none
      and other.sku == scan.sku
      and other.weighed == scan.weighed
      and is_on_scale(rebuilt, line.item, steps)
  })

  var item = index
  if voided.max_by(line => line.void else -1) is some(line)
      and not steps.any(step => step.move.scans().has(index)) {
    lines[line.scan].taken_over_at = scan.at
    item = line.item
  }

  lines.push(Line { scan: index, item })
}

fn plain_lines(rebuilt: Rebuilt) -> List<Line> {
  var lines = List<Line>(), voids = 0
  for index, scan in rebuilt.sale.scans {
    while rebuilt.sale.voids.get(voids) is some(void) and void.at < scan.at {
      cancel(edit lines, rebuilt, voids)
      voids += 1
    }

    ring_up(edit lines, rebuilt, index)
  }

  for void in voids..rebuilt.sale.voids.size { cancel(edit lines, rebuilt, void) }
  lines
}

test "each void and scan takes what a plain search does, and only paid items are counted" (
  seed: Int,
) {
  rebuilt = explained(any_sale(seed)).rebuilt
  books = rebuilt.books
  lines = plain_lines(rebuilt)
  expect books.receipt.cancelled == List.filled_by(
    rebuilt.sale.voids.size,
    void => lines.first_where(line => line.void == void)?.scan,
  )

  var paid = 0
  for line in lines {
    expect books.receipt.item_of(line.scan) == line.item
    if line.void is none {
      paid += books.things
        .filter(thing => thing.kind == :item(line.item))
        .sum(thing => thing.load())
    }

    if line.void is some(void) and books.step_of_scan.get(line.scan) is some(step) {
      expect books.steps[step].change.settled <= rebuilt.sale.voids[void].at
    }
  }

  expect rebuilt.tally.items == paid
}

fn is_voided_on_scale(rebuilt: Rebuilt, line: Line, at: Moment) -> Bool {
  rebuilt.sale.voids[line.void else return false].at <= at
    and not (line.taken_over_at is some(scanned) and scanned <= at)
    and is_on_scale(rebuilt, line.item, rebuilt.books.steps.filter(step => step.change.began <= at))
}

test "no alert is false while a voided item is on the scale unaccepted, and no other blames one" (
  seed: Int,
) {
  sale = any_sale(seed)
  found = explained(sale)
  lines = plain_lines(found.rebuilt)
  for interruption in found.interruptions {
    overrides = sale.overrides[..interruption.alert.overrides_before]
    is_in_doubt = lines.any(line => {
      is_voided_on_scale(found.rebuilt, line, interruption.alert.at)
        and not overrides.any(at => is_voided_on_scale(found.rebuilt, line, at))
    })

    cause = interruption.reason.cause
    expect if is_in_doubt { not cause.is_false_alarm } else { cause != :not_removed }
    if cause is :voided | :not_removed { expect interruption.reason.sku is none }
  }
}

test "voids that cancel nothing change nothing" (seed: Int) {
  sale = any_sale(seed)
  idle = List.filled_by(40, n => Void { at: Moment.epoch() + 5s * n, sku: "milk" })
  plain = explained(sale)
  found = explained(Sale { ..sale, voids: (sale.voids + idle).sorted_by(void => void.at) })
  expect found.rebuilt.books.steps == plain.rebuilt.books.steps
  expect found.interruptions == plain.interruptions
}
