// How the reports write weights, times and things.

import time
import ./bagging { Kind }
import ./catalog { Catalog }
import ./sales { Sale }

pub fn grams_text(grams: Int) -> Text { "{grams.with_commas()} g" }

pub fn signed_grams(grams: Int) -> Text {
  (if grams > 0 { "+" } else { "" }) + grams_text(grams)
}

// The time on the store's own clock, to the second.
pub fn local_time(sale: Sale, at: Moment) -> Text {
  wall = at + 1m * sale.offset
  clock = time.time_of_day(wall)
  "{time.date(wall)} {clock.hour.zero_pad(2)}:{clock.minute.zero_pad(2)}:{clock.second.zero_pad(2)}"
}

pub fn thing_name(kind: Kind, sale: Sale, catalog: Catalog) -> Text {
  match kind {
    :item(scan) => catalog.name(sale.scans[scan].sku)
    :bag => "the shopper's own bag"
    :unscanned => "something unscanned"
    :unidentified => "something unidentified"
  }
}

// Returns "a", "a and b" or "a, b and c".
pub fn in_a_list(names: [Text]) -> Text {
  last = names.last() else return ""
  if names.size == 1 { last } else { "{names[..names.size - 1].join(", ")} and {last}" }
}

// `error` is in thousandths.
pub fn percent_off(error: Int) -> Text {
  "{error.abs() / 10}.{error.abs() % 10}% {if error > 0 { "heavy" } else { "light" }}"
}

// To the nearest second, as in 0:07, 12:30 or 3:05:00.
pub fn wait_text(length: Duration) -> Text {
  seconds = (length + 500ms).seconds()
  if seconds < 3600 { return "{seconds / 60}:{(seconds % 60).zero_pad(2)}" }
  "{seconds / 3600}:{(seconds / 60 % 60).zero_pad(2)}:{(seconds % 60).zero_pad(2)}"
}

// Lane 2 comes before lane 10.
pub fn lanes_in_order(lanes: Set<Text>) -> List<Text> {
  claim is_permutation(result, lanes.keys())

  lanes.keys().sorted_by(lane => (lane.size, lane[..]))
}
