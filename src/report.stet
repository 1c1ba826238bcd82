// The report for people.

import printf
import unicode { Align }
import ./catalog_audit { WeightDoubt }
import ./interruptions { Interruption }
import ./review { Explained, Review }
import ./sales { Sale }
import ./scale_audit { Fault }
import ./totals { Count, Totals }
import ./wording { grams_text, in_a_list, lanes_in_order, local_time, percent_off, wait_text }

// Names come from the input files, so they may hold anything.
fn line(text: Str) -> Text { "{printf.replace_control_chars(text)}\n" }

fn section(title: Str, body: Str) -> Text {
  "\n{title}\n{if body.is_empty() { "None.\n" } else { body }}"
}

fn table_of(take header: List<Text>, rows: [List<Text>], alignments: [Align]) -> Text {
  if rows.is_empty() { "" } else { unicode.format_table([header] + rows, alignments) }
}

fn overview(review: Review, totals: Totals) -> Text {
  all = totals.all
  var text = "{review.sales.size.with_noun("sale")} on {totals.lanes.size.with_noun("lane")}"
    + " raised {all.alerts.with_noun("alert")}, with {all.false_alarms.with_noun("false alarm")}.\n"
    + "Shoppers waited {wait_text(all.waited)} in all, and {wait_text(all.waited_on_false)} of that"
    + " on false alarms.\n"
  if all.unended > 0 {
    text.add("That leaves out {all.unended.with_noun("alert")} whose end isn't in the log.\n")
  }

  text
}

fn weight_line(doubt: WeightDoubt, lanes: [Text], review: Review) -> Text {
  proved require review.may_question(doubt.sku, doubt.listed, lanes)

  product = "{review.catalog.name(doubt.sku)} (sku {doubt.sku})"
  listed = grams_text(doubt.listed)
  line("{product} is listed at {listed}, but weighs about {grams_text(doubt.likely)}.")
    + line("  From {doubt.weighings.with_noun("weighing")} on lanes {in_a_list(lanes)}.")
}

fn share(count: Int, total: Int) -> Text { "{count.with_commas()} of {total.with_commas()}" }

pub fn fault_text(fault: Fault) -> Text {
  match fault {
    :misreads(error, off, products) =>
      "reads {percent_off(error)}, and is off on {share(off, products)} products"
    :drifts(affected, sales) => "drifts, in {share(affected, sales)} sales"
    :slow_to_settle(affected, sales) => "is slow to settle, in {share(affected, sales)} sales"
    :not_responding(affected, sales) => "does not respond, in {share(affected, sales)} sales"
  }
}

// The columns that products and lanes share.
const count_header: List<Text> = ["alerts", "false", "waited", "main cause"]

fn count_cells(count: Count) -> List<Text> {
  [
    count.alerts.with_commas(),
    count.false_alarms.with_commas(),
    wait_text(count.waited),
    count.main_cause()?.title else "",
  ]
}

fn cause_table(totals: Totals) -> Text {
  rows: List<List<Text>> = totals.causes.map(((cause, count)) => {
    [
      cause.title,
      count.alerts.with_commas(),
      wait_text(count.waited),
      if cause.is_false_alarm { "yes" } else { "no" },
    ]
  })

  table_of(["cause", "alerts", "waited", "false alarm"], rows, [:left, :right, :right])
}

fn product_table(totals: Totals, review: Review) -> Text {
  rows = totals.products.map(product => {
    [review.catalog.name(product.id), product.id, product.uses.with_commas()]
      + count_cells(product.count)
  })

  table_of(["product", "sku", "scans"] + count_header, rows, [
    :left,
    :left,
    :right,
    :right,
    :right,
    :right,
  ])
}

fn lane_table(totals: Totals) -> Text {
  rows = totals.lanes.map(lane => {
    [lane.id, lane.uses.with_commas(), lane.false_per_hundred().to_fixed(1)]
      + count_cells(lane.count)
  })

  header: List<Text> = ["lane", "sales", "false per 100"]
  table_of(header + count_header, rows, [:left, :right, :right, :right, :right, :right])
}

pub fn summary(review: Review) -> Text {
  totals = Totals.new(review)
  weights =
    review.audit.weights.map(doubt => weight_line(doubt, lanes_in_order(doubt.lanes), review))
  scales = review.audit.scales.map(doubt => line("Lane {doubt.lane} {fault_text(doubt.fault)}."))
  overview(review, totals)
    + section("CATALOG WEIGHTS THAT LOOK WRONG", weights.join(""))
    + section("SCALES THAT LOOK WRONG", scales.join(""))
    + section("CAUSES", cause_table(totals))
    + section("PRODUCTS", product_table(totals, review))
    + section("LANES", lane_table(totals))
}

fn wait_story(interruption: Interruption) -> Text {
  wait = interruption.wait else return "wait unknown"
  match wait.ended_by {
    :override => "waited {wait_text(wait.length)} for an attendant"
    :next_scan => "carried on after {wait_text(wait.length)}"
  }
}

fn alert_entry(sale: Sale, interruption: Interruption) -> Text {
  alert = interruption.alert
  code = if alert.code.is_empty() { "" } else { "  {alert.code}" }
  place = "lane {sale.lane}  sale {sale.id}"
  line("{local_time(sale, alert.at)}  {place}{code}  {wait_story(interruption)}")
    + line("  {interruption.reason.cause.title}: {interruption.reason.story}")
}

pub fn alerts_of(explained: Explained) -> Text {
  entries = explained.interruptions.map(each => alert_entry(explained.rebuilt.sale, each))
  section("ALERTS", entries.join(""))
}

// Lists every alert, in time order.
pub fn alert_list(review: Review) -> Text {
  var entries = List<(Moment, Text)>()
  for index in review.listing_order() {
    explained = review.sales[index]
    for each in explained.interruptions {
      entries.push((each.alert.at, alert_entry(explained.rebuilt.sale, each)))
    }
  }

  entries.sort_by(entry => entry.0)
  section("ALERTS", entries.map(entry => entry.1).join(""))
}
