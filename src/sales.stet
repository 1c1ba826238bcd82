// Gathers the rows of the checkouts' log into sales.

import time
import ./catalog { Weight }
import ./rows { Rows }
import ./scale { Grams, Reading, in_time_order, max_grams }

// Lanes reuse their receipt numbers, so after this much silence the same one is a new sale.
const longest_silence = 1h

// `weighed` is what the scanner's own scale read, for an item that is sold by weight.
pub data Scan { at: Moment, sku: Text, weighed: Weight? = none }

pub fn Scan.is_like(self, other: Scan) -> Bool { @sku == other.sku and @weighed == other.weighed }

// With `weighed`, it is only for a scan that has those grams.
pub data Void { at: Moment, sku: Text, weighed: Weight? = none }

pub fn Void.could_cancel(self, scan: Scan) -> Bool {
  scan.at <= @at and scan.sku == @sku and (@weighed is none or scan.weighed == @weighed)
}

// `code` is the lane's own name for the alert, and may be empty. An override may have the same
// time, so `overrides_before` says how many of the sale's came first. An alert is about weight
// unless the user has named its code, which makes it a "named alert".
pub data Alert { at: Moment, overrides_before: Size, code: Text = "", is_about_weight: Bool = true }

// Each list is in time order. Times are shown at `offset`, which is that of the sale's first row.
// If it opens with named alerts, `lead_in` is the time from then to its first other row.
pub data Sale {
  lane: Text,
  id: Text,
  started: Moment,
  lead_in: Duration = 0s,
  offset: time.Offset = 0,
  scans: List<Scan> = [],
  readings: List<Reading> = [],
  voids: List<Void> = [],
  alerts: List<Alert> = [],
  overrides: List<Moment> = [],
}

pub fn Sale.has_only_named_alerts(self) -> Bool {
  @scans.is_empty()
    and @readings.is_empty()
    and @voids.is_empty()
    and @overrides.is_empty()
    and @alerts.all(alert => not alert.is_about_weight)
}

pub spec fn Sale.is_in_order(self) -> Bool {
  in_time_order(@scans, scan => scan.at)
    and in_time_order(@readings, reading => reading.at)
    and in_time_order(@voids, void => void.at)
    and in_time_order(@alerts, alert => alert.at)
    and in_time_order(@overrides, at => at)
    and every later, alert in @alerts {
      alert.is_placed_among(@overrides) and every earlier in 0..later {
        @alerts[earlier].overrides_before <= alert.overrides_before
      }
    }
}

pub spec fn Alert.is_placed_among(self, overrides: [Moment]) -> Bool {
  @overrides_before <= overrides.size and every index, at in overrides {
    if index < @overrides_before { at <= @at } else { at >= @at }
  }
}

spec fn Sale.is_over_by(self, end: Moment) -> Bool {
  (every scan in @scans { scan.at <= end })
    and (every reading in @readings { reading.at <= end })
    and (every void in @voids { void.at <= end })
    and (every alert in @alerts { alert.at <= end })
    and every at in @overrides { at <= end }
}

spec fn Sale.rows(self) -> Int {
  @scans.size + @readings.size + @voids.size + @alerts.size + @overrides.size
}

type Event =
  | scan(sku: Text, weighed: Weight?)
  | reading(Grams)
  | void(sku: Text, weighed: Weight?)
  | alert(code: Text, is_about_weight: Bool)
  | override

type Entry { at: Moment, offset: time.Offset, event: Event }

fn Entry.is_named_alert(self) -> Bool { @event is :alert(_, false) }

// The codes of the alerts that aren't about weight, and the rows so far, by lane and sale.
pub type EventLog { named_codes: Set<Text>, entries: Map<(Text, Text), List<Entry>> = Map() }

pub fn EventLog.new(take named_codes: Set<Text>) -> EventLog { EventLog { named_codes } }

spec fn EventLog.rows(self) -> Int { @entries.entry_list().sum(entry => entry.value.size) }

pub fn new_rows() -> Rows {
  Rows.new(["time", "lane", "sale", "event", "sku", "grams"], optional: ["code"])
}

fn weighed_in(row: Rows) -> Weight? {
  row.number("grams", 1, max_grams).map(grams => Weight(grams))
}

fn event_in(row: Rows, named_codes: Set<Text>) -> Event {
  match row.text("event") {
    "scan" => {
      weighed = weighed_in(row)
      :scan(row.required_text("sku"), weighed)
    }
    "void" => {
      weighed = weighed_in(row)
      :void(row.required_text("sku"), weighed)
    }
    "reading" => {
      grams = row.number("grams", -max_grams, max_grams) else fail row.bad("grams is blank")
      :reading(grams)
    }
    "alert" => {
      code = row.text("code")
      :alert(code, not named_codes.has(code))
    }
    "override" => :override
    else => fail row.bad("event isn't scan, void, reading, alert or override")
  }
}

pub fn EventLog.add_row(edit self, row: Rows) {
  // A row is either kept or refused, and never skipped.
  claim if succeeds { @rows() == (old self).rows() + 1 }

  (stamp, offset) = time.Timestamp.parse_zoned(row.text("time")) catch _ {
    fail row.bad("time isn't like 2027-01-08T09:30:00.250+11:00")
  }

  key: (Text, Text) = (row.required_text("lane"), row.required_text("sale"))
  entry = Entry { at: stamp.moment(), offset, event: event_in(row, @named_codes) }
  @entries.get_or_insert(key, []).push(entry)
}

fn Sale.add(edit self, take entry: Entry) {
  claim @rows() == (old self).rows() + 1
  claim if (old self).is_in_order() and (old self).is_over_by(entry.at) {
    @is_in_order() and @is_over_by(entry.at)
  }

  at = entry.at
  match take entry.event {
    :scan(sku, weighed) => @scans.push(Scan { at, sku, weighed })
    :reading(grams) => @readings.push(Reading { at, grams })
    :void(sku, weighed) => @voids.push(Void { at, sku, weighed })
    :alert(code, is_about_weight) =>
      @alerts.push(Alert { at, overrides_before: @overrides.size, code, is_about_weight })
    :override => @overrides.push(at)
  }
}

fn is_long_silence(before: Entry, after: Entry) -> Bool { after.at - before.at > longest_silence }

// Named alerts don't join what would be two sales without them. They go with the later one, which
// has whatever ends their waits.
fn starts_sale(entries: [Entry], index: Size) -> Bool {
  before = entries.get(index - 1) else return true
  if is_long_silence(before, entries[index]) { return true }
  if before.is_named_alert() or not entries[index].is_named_alert() { return false }

  for next in index + 1..entries.size {
    if is_long_silence(entries[next - 1], entries[next]) { return false }
    if not entries[next].is_named_alert() { return is_long_silence(before, entries[next]) }
  }

  false
}

// Returns the sales that used one lane's receipt number.
fn sales_of(lane: Str, id: Str, take entries: List<Entry>) -> List<Sale> {
  proved require in_time_order(entries, entry => entry.at)
  claim every sale in result { sale.lane == lane and sale.id == id and sale.is_in_order() }
  claim result.sum(sale => sale.rows()) == entries.size

  is_start = List.filled_by(entries.size, index => starts_sale(entries, index))
  var sales = List<Sale>(), is_leading_in = true
  for index, entry in take entries {
    invariant every sale in sales { sale.lane == lane and sale.id == id and sale.is_in_order() }
    invariant sales.sum(sale => sale.rows()) == index
    invariant if index > 0 {
      sales.last() is some(sale) and sale.is_over_by((old entries)[index - 1].at)
    }

    if is_start[index] {
      sales.push(Sale { lane, id, started: entry.at, offset: entry.offset })
      is_leading_in = true
    }

    edit current = sales[sales.size - 1]
    if is_leading_in and not entry.is_named_alert() {
      current.lead_in = entry.at - current.started
      is_leading_in = false
    }

    current.add(entry)
  }

  sales
}

// Returns the sales in the order that they'd have started without the named alerts, since runs and
// ties depend on that. Rows with the same time keep the log's order.
pub fn EventLog.into_sales(take self) -> List<Sale> {
  claim every sale in result { sale.is_in_order() }
  claim result.sum(sale => sale.rows()) == (old self).rows()

  var sales = List<Sale>()
  for (lane, id), edit entries in @entries {
    entries.sort_by(entry => entry.at)
    sales.append(sales_of(lane, id, replace(edit entries, [])))
  }

  sales.sort_by(sale => (sale.started + sale.lead_in, sale.lane[..], sale.id[..]))
  sales
}
