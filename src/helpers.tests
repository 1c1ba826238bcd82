import ./bagging { Bagging }
import ./catalog { Catalog, Weight }
import ./rebuilt { Rebuilt, as_listed }
import ./review { Explained, Review }
import ./sales { Alert, EventLog, Sale, Scan, Void }
import ./scale { Reading, Steadiness }

pub fn catalog_of(text: Str) -> Catalog {
  var products = Catalog {}, rows = catalog.new_rows()
  for line in text.lines() {
    if rows.add_line(line) { products.add_row(rows) }
  }

  rows.finish()
  products
}

pub fn sales_in(lines: [Str], named_codes: [Text] = []) -> List<Sale> {
  var log = EventLog.new(Set.of(named_codes)), rows = sales.new_rows()
  _ = rows.add_line("time,lane,sale,event,sku,grams,code")
  for line in lines {
    if rows.add_line(line) { log.add_row(rows) }
  }

  log.into_sales()
}

pub const groceries = """
  sku,name,grams
  milk,Milk,2000
  rice,Rice,1000
  beans,Beans,500
  soup,Soup,520
  bread,Bread,700
  choc,Choc,200
  nuts,Nuts,160
  tea,Tea,120
  gum,Gum,40
  water,Water,15000
  ham,Ham,5000
  flour,Flour,100
  oil,Oil,1500
  card,Gift card,4
  figs,Figs,
  """

// Builds a sale from words that are two seconds apart, starting at 2 s. "+500" and "-500" change
// the scale's weight, "bump" jolts it, "!" is an alert, "ok" an override and "." a pause. Any other
// word is the sku of a scan, with its weight after a colon if it's sold by weight. A void is
// written as a scan is, after "void:". "!AGE" is an alert with that code, which isn't about weight.
pub fn sale_of(script: Str, lane: Str = "1") -> Sale {
  var sale = Sale { lane, id: "s", started: Moment.epoch() }, at = Moment.epoch(), level = 0
  for word in script.words() {
    at += 2s
    if word.to_int() is some(grams) {
      level += grams
      sale.readings.push(Reading { at, grams: level })
      continue
    }

    match word {
      "bump" => {
        sale.readings.push(Reading { at, grams: level + 900 })
        sale.readings.push(Reading { at: at + 300ms, grams: level })
      }
      "!" => sale.alerts.push(Alert { at, overrides_before: sale.overrides.size })
      _ if word.starts_with("!") => sale.alerts.push(Alert {
        at,
        overrides_before: sale.overrides.size,
        code: word[1..],
        is_about_weight: false,
      })
      "ok" => sale.overrides.push(at)
      "." => {}
      else => {
        (sku, grams) = word.trim_prefix("void:").cut(':')
        weighed = Weight.of((grams else "0").to_int() else 0)
        if word.starts_with("void:") {
          sale.voids.push(Void { at, sku, weighed })
        } else {
          sale.scans.push(Scan { at, sku, weighed })
        }
      }
    }
  }

  sale
}

// Sales which show that the beans weigh 600 g, and that lane 4 reads 10% heavy.
pub fn troubled_store() -> List<Sale> {
  ["1", "2", "3"].map(lane => sale_of("milk +2000 beans +600 rice +1000 beans +601", lane))
    + [sale_of("milk +2200 rice +1100 soup +572 bread +770 tea +132 beans +660", "4")]
}

// Matches the sale to the groceries as they're listed, with no audit.
pub fn rebuilt_of(sale: Sale, steadiness: Steadiness = Steadiness {}) -> Rebuilt {
  Rebuilt.new(sale, as_listed(sale, catalog_of(groceries)), steadiness)
}

pub fn books_of(sale: Sale) -> Bagging { rebuilt_of(sale).books }

// Reviews the sales as the program does, so with the audit's corrections.
pub fn review_of(take sales: List<Sale>) -> Review {
  Review.new(sales, catalog_of(groceries), Steadiness {})
}

pub fn explained(sale: Sale) -> Explained { review_of([sale]).sales[0] }

pub fn explained_script(script: Str) -> Explained { explained(sale_of(script)) }
