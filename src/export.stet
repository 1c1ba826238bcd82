// The report for other programs, as JSON.

import json { Json }
import time
import ./interruptions { Interruption }
import ./report
import ./review { Explained, Review }
import ./sales { Sale }
import ./scale { final_reading }
import ./scale_audit { ScaleDoubt }
import ./totals { Source, Totals }
import ./wording { lanes_in_order }

data Document {
  catalog_weights: List<WeightEntry>,
  scales: List<ScaleEntry>,
  products: List<SourceEntry>,
  lanes: List<SourceEntry>,
  sales: List<SaleEntry>,
}

Document is Json

data WeightEntry {
  sku: Text,
  listed_grams: Int,
  likely_grams: Int,
  lanes: List<Text>,
  weighings: Int,
}

data ScaleEntry { lane: Text, fault: Text, explanation: Text }
data SourceEntry { id: Text, uses: Int, alerts: Int, false_alarms: Int, waited_ms: Int }

data SaleEntry {
  lane: Text,
  sale: Text,
  started: Text,
  item_grams: Int,
  bag_grams: Int,
  unexplained_grams: Int,
  final_grams: Int,
  alerts: List<AlertEntry>,
}

data AlertEntry {
  time: Text,
  code: Text,
  cause: Text,
  is_false_alarm: Bool,
  explanation: Text,
  sku: Text?,
  waited_ms: Int?,
  ended_by: Text?,
}

fn timestamp(sale: Sale, at: Moment) -> Text {
  time.Timestamp.of(at).format_with_offset(sale.offset)
}

fn alert_entry(sale: Sale, interruption: Interruption) -> AlertEntry {
  reason = interruption.reason
  AlertEntry {
    time: timestamp(sale, interruption.alert.at),
    code: interruption.alert.code,
    cause: reason.cause.name,
    is_false_alarm: reason.cause.is_false_alarm,
    explanation: reason.story,
    sku: reason.sku,
    waited_ms: interruption.wait?.length.ms(),
    ended_by: interruption.wait?.ended_by.name,
  }
}

fn sale_entry(explained: Explained) -> SaleEntry {
  claim result.item_grams + result.bag_grams + result.unexplained_grams == result.final_grams
  claim result.final_grams == final_reading(explained.rebuilt.sale.readings)
  claim result.item_grams == explained.rebuilt.tally.items
  claim result.bag_grams == explained.rebuilt.tally.bags
  claim result.alerts.size == explained.rebuilt.sale.alerts.size

  sale = explained.rebuilt.sale
  tally = explained.rebuilt.tally
  SaleEntry {
    lane: sale.lane,
    sale: sale.id,
    started: timestamp(sale, sale.started),
    item_grams: tally.items,
    bag_grams: tally.bags,
    unexplained_grams: tally.unexplained,
    final_grams: final_reading(sale.readings),
    alerts: explained.interruptions.map(each => alert_entry(sale, each)),
  }
}

fn scale_entry(doubt: ScaleDoubt) -> ScaleEntry {
  fault = match doubt.fault {
    :misreads(_, _, _) => "misreads"
    :drifts(_, _) => "drifts"
    :slow_to_settle(_, _) => "slow_to_settle"
    :not_responding(_, _) => "not_responding"
  }

  ScaleEntry { lane: doubt.lane, fault, explanation: report.fault_text(doubt.fault) }
}

fn source_entry(source: Source) -> SourceEntry {
  SourceEntry {
    id: source.id,
    uses: source.uses,
    alerts: source.count.alerts,
    false_alarms: source.count.false_alarms,
    waited_ms: source.count.waited.ms(),
  }
}

fn document_of(review: Review) -> Document {
  claim every entry in result.catalog_weights {
    review.may_question(entry.sku, entry.listed_grams, entry.lanes)
      and every scale in result.scales { not entry.lanes.has(scale.lane) }
  }

  claim result.sales == review.listing_order().map(index => sale_entry(review.sales[index]))

  totals = Totals.new(review)
  Document {
    catalog_weights: review.audit.weights.map(doubt => WeightEntry {
      sku: doubt.sku,
      listed_grams: doubt.listed,
      likely_grams: doubt.likely,
      lanes: lanes_in_order(doubt.lanes),
      weighings: doubt.weighings,
    }),
    scales: review.audit.scales.map(doubt => scale_entry(doubt)),
    products: totals.products.map(product => source_entry(product)),
    lanes: totals.lanes.map(lane => source_entry(lane)),
    sales: review.listing_order().map(index => sale_entry(review.sales[index])),
  }
}

pub fn to_json(review: Review) -> Text { "{json.encode(document_of(review))}\n" }
