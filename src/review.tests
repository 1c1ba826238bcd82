// Simulates a day's shoppers, whose lanes know why each alert was raised, and checks what the
// review makes of the log alone.

import random { Rng }
import ./catalog { Product, Weight }
import ./causes { Cause }
import ./export
import ./helpers { catalog_of, review_of, sale_of }
import ./report
import ./sales { Alert, Scan, Void }
import ./scale { Grams, Noise, Reading }
import ./timeline { timeline }

const product_count = 80

// Product 0 is a gift card. In a faulty store, product 1 is in a bigger pack than is listed,
// product 2 is a six-pack that's listed as one can, lane 3 reads 7% heavy and lane 6 drifts.
fn listed_weight(product: Int) -> Int {
  if product == 0 { 3 } else { 160 + product * 397 % 2300 }
}

fn true_weight(product: Int, is_faulty: Bool) -> Int {
  listed = listed_weight(product)
  match product {
    1 if is_faulty => listed * 115 / 100
    2 if is_faulty => listed * 6
    else => listed
  }
}

fn store_catalog() -> Catalog {
  var catalog = Catalog {}
  for product in 0..product_count {
    catalog.by_sku["{product}"] = Product { name: "{product}", grams: listed_weight(product) }
  }

  catalog
}

// `truth` has the cause of each alert, and `on_scale` the true weight of each item.
type Shopper {
  rng: Rng,
  is_faulty: Bool,
  sale: Sale,
  now: Moment = Moment.epoch(),
  load: Int = 0,
  on_scale: List<Int> = [],
  truth: List<Cause> = [],
}

fn Shopper.reads(self, grams: Int) -> Int {
  if @is_faulty and @sale.lane == "3" { grams * 107 / 100 } else { grams }
}

// The scale rings, and then jitters, at ten readings a second.
fn Shopper.shift(edit self, grams: Int) {
  @load += grams
  @now += 1ms * @rng.between(300, 1500)
  for tick in 0..14 {
    ring = if tick < 4 {
      (grams.abs() / 4 + 40) / (if tick % 2 == 0 { tick + 1 } else { -tick - 1 })
    } else {
      0
    }

    @sale.readings.push(Reading { at: @now, grams: @reads(@load) + ring + @rng.between(-2, 2) })
    @now += 100ms
  }
}

fn Shopper.is_stopped(edit self, cause: Cause) {
  @sale.alerts.push(Alert { at: @now, overrides_before: @sale.overrides.size })
  @truth.push(cause)
  @now += 1s * @rng.between(5, 60)
  @sale.overrides.push(@now)
}

// Returns what the item really weighs.
fn Shopper.scan(edit self, product: Int) -> Int {
  @now += 1ms * @rng.between(500, 4000)
  @sale.scans.push(Scan { at: @now, sku: "{product}" })
  true_weight(product, @is_faulty) * @rng.between(985, 1015) / 1000
}

fn Shopper.buy(edit self, product: Int) {
  grams = @scan(product)
  if product == 0 {
    @now += 5s
    return @is_stopped(:too_light)
  }

  @shift(grams)
  @on_scale.push(grams)
  if (@reads(grams) - listed_weight(product)).abs() > listed_weight(product) / 20 {
    @is_stopped(if product <= 2 { :catalog_weight } else { :scale_error })
  }
}

fn Shopper.cause(edit self, cause: Cause, grams: Int) {
  @shift(grams)
  @is_stopped(cause)
}

fn Shopper.take_turn(edit self) {
  ordinary = @rng.between(3, product_count - 1)
  match @rng.below(40) {
    0 | 1 => {
      pair = [@scan(ordinary), @scan(@rng.between(3, product_count - 1))]
      @cause(:bagged_together, pair.sum())
      @on_scale.extend(pair)
    }
    2 | 3 => if @rng.choice(@on_scale) is some(grams) {
      @cause(:repacked, -grams)
      if @rng.chance(0.3) { @buy(ordinary) }
      @shift(grams)
    }
    4 => @cause(:own_bag, @rng.between(40, 120))
    5 => @cause(:unscanned, @rng.between(200, 2000))
    6 => @cause(:unsettled, 0)
    7 => {
      _ = @scan(ordinary)
      @now += 6s
      @is_stopped(:not_bagged)
    }
    8 => if @on_scale.size > 3 {
      @cause(:taken_off, -@load)
      @on_scale.clear()
    }
    9..=12 if @is_faulty and @sale.lane == "6" => @cause(:drift, @rng.between(12, 18))
    else => @buy(@rng.below(product_count))
  }
}

fn day(seed: Int, is_faulty: Bool) -> (Review, List<Cause>) {
  var sales = List<Sale>(), truth = List<Cause>()
  for number in 0..400 {
    sale = Sale { lane: "{number % 8 + 1}", id: "{number}", started: Moment.epoch() }
    var shopper = Shopper { rng: random.stream(seed, number), is_faulty, sale }
    shopper.shift(0)
    if shopper.rng.chance(0.2) { shopper.cause(:own_bag, shopper.rng.between(40, 300)) }
    for _ in 0..shopper.rng.between(1, 20) { shopper.take_turn() }
    sales.push(shopper.sale)
    truth.extend(shopper.truth)
  }

  (Review.new(sales, store_catalog(), Steadiness {}), truth)
}

test "the planted faults are found, and no others" {
  (review, _) = day(each(1..4), is_faulty: true)
  expect review.audit.weights.map(doubt => doubt.sku).sorted() == ["1", "2"]
  for doubt in review.audit.weights {
    actual = true_weight(doubt.sku.to_int() else panic("a sku is a number"), true)
    expect (doubt.likely - actual).abs() * 50 <= actual
  }

  expect review.audit.scales.map(doubt => doubt.lane) == ["3", "6"]
  expect 65 <= review.audit.error_on("3") <= 75
  expect review.audit.scales[1].fault is :drifts(_, _)
}

test "a sound store gets no findings" {
  (review, _) = day(each(1..4), is_faulty: false)
  expect review.audit.weights == [] and review.audit.scales == []
}

test "nineteen alerts in twenty get their true cause" {
  (review, truth) = day(each(1..4), is_faulty: each(true, false))
  found = review.sales.flat_map(sale => sale.interruptions.map(each => each.reason.cause))
  expect found.size == truth.size and truth.size > 800

  var mistakes = 0
  for index, cause in truth {
    if found[index] != cause { mistakes += 1 }
  }

  expect mistakes * 20 <= truth.size
}

table Sku  | listing: Str {
  light    | "3,"
  can      | "400,"
  exact    | "400,0"
  anything | "1,1000000"
  tonne    | "1000000,"
  loose    | ","
}

type Lane = Int where 1 <= it <= 4
type Cans = Int where -1 <= it <= 4
type Tenths = Int where 0 <= it <= 40

type Happening =
  | scan(Sku, Weight?)
  | void(Sku, Weight?)
  | reading(Grams)
  | cans(Cans)
  | alert
  | override

test "any log at all is reported in full, ties and absurd weights included" (
  lanes: List<(Lane, List<(Tenths, Happening)>)>,
  noise: Noise,
) {
  var sales = List<Sale>()
  for (lane, happenings) in lanes {
    var sale = Sale { lane: "{lane}", id: "s", started: Moment.epoch() }, at = Moment.epoch()
    for (gap, happening) in happenings {
      at += 100ms * gap
      match happening {
        :scan(sku, weighed) => sale.scans.push(Scan { at, sku: sku.name, weighed })
        :void(sku, weighed) => sale.voids.push(Void { at, sku: sku.name, weighed })
        :reading(grams) => sale.readings.push(Reading { at, grams })
        :cans(count) => sale.readings.push(Reading { at, grams: count * 400 })
        :alert => sale.alerts.push(Alert { at, overrides_before: sale.overrides.size })
        :override => sale.overrides.push(at)
      }
    }

    sales.push(sale)
  }

  listings = Sku.all.map(sku => "{sku.name},{sku.name},{sku.listing}\n").join("")
  review =
    Review.new(sales, catalog_of("sku,name,grams,tolerance\n{listings}"), Steadiness { noise })
  alerts = sales.sum(sale => sale.alerts.size)
  expect report.alert_list(review).count("  sale s  ") == alerts
  expect report.summary(review).contains(" raised {alerts.with_noun("alert")},")
  expect export.to_json(review).count(`"cause":`) == alerts
  for explained in review.sales {
    last = explained.rebuilt.sale.readings.last()?.grams else 0
    expect timeline(explained.rebuilt, review.catalog).ends_with("reading {last.with_commas()} g\n")
  }
}

table Visit  | script: Str                      | is_live: Bool | is_blank: Bool {
  still      | "0 milk . !"                     | false         | true
  jittering  | "+5 tea . ! ok -10 !"            | false         | true
  weighed    | "0 figs:100 card . !"            | false         | true
  listed     | "0 milk:99 . !"                  | false         | true
  unlogged   | "milk . !"                       | false         | true
  light      | "0 figs:99 gum . !"              | false         | false
  unlisted   | "0 mystery . !"                  | false         | false
  voided     | "0 milk . ! void:milk"           | false         | false
  doubled    | "0 milk milk void:milk !"        | false         | true
  light_left | "0 figs:99 figs:100 void:figs !" | false         | false
  bumped     | "milk . ! bump"                  | true          | false
  below_zero | "-6 . . . milk . !"              | true          | false
}

// Draws a day on two lanes, with few enough live sales for there to be runs.
fn any_visits(seed: Int) -> List<(Text, Visit)> {
  var rng = random.new(seed)
  List.filled_by(rng.below(40), _ => ("{rng.between(1, 2)}", Visit.all[rng.below(Visit.all.size)]))
}

fn is_among_five_blanks(visits: [(Text, Visit)], index: Int) -> Bool {
  (lane, own) = visits[index]
  first = (visits[..index].find_last_where(each => each.0 == lane and each.1.is_live) else -1) + 1
  rest = visits[first..]
  between = rest[..rest.find_where(each => each.0 == lane and each.1.is_live) else rest.size]
  own.is_blank and between.count(each => each.0 == lane and each.1.is_blank) >= 5
}

test "the scale is blamed for just the blank sales of its runs, and no product is" (seed: Int) {
  visits = any_visits(seed)
  review = review_of(visits.map(((lane, visit)) => sale_of(visit.script, lane)))
  var in_runs = Map<Text, Int>()
  for index, (lane, visit) in visits {
    reasons = review.sales[index].interruptions.map(each => each.reason)
    if is_among_five_blanks(visits, index) { in_runs.increment(lane) }
    if is_among_five_blanks(visits, index) and visit != :unlogged {
      for reason in reasons {
        expect reason.cause.title == "scale not responding" and reason.cause.is_false_alarm
        expect reason.sku is none
      }
    } else {
      alone = review_of([sale_of(visit.script)]).sales[0]
      expect reasons == alone.interruptions.map(each => each.reason)
    }
  }

  expect review.audit.scales
      .map(doubt => "{doubt.lane} {report.fault_text(doubt.fault)}")
      .filter(line => not line.contains("drifts"))
    == in_runs
      .map((lane, count) => {
        "{lane} does not respond, in {count} of {visits.count(each => each.0 == lane)} sales"
      })
      .sorted()
}

table BeanSale | script: Str {
  in_trolley   | "+80 beans"
  six_pack     | "beans +3000"
  two_packs    | "beans +3000 beans +3000"
  heavy        | "beans +600 beans +600"
}

type BeanSales = List<BeanSale> where it.size <= 8

test "a lane that doesn't respond makes no difference to which weights are questioned" (
  sound: BeanSales,
  before_failing: BeanSales,
) {
  others = ["1", "2", "3"].flat_map(lane => sound.map(each => sale_of(each.script, lane)))
  failing = before_failing.map(each => sale_of(each.script, "4"))
    + List.filled(5, sale_of(each("0 beans", "0 milk"), "4"))
  expect review_of(others + failing).audit.weights == review_of(others).audit.weights
}
