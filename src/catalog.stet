// What each product should weigh.

import ./rows { Rows }
import ./scale { max_grams }

pub type Weight = Int where 1 <= it <= max_grams
pub type Tolerance = Int where 0 <= it <= max_grams

// Loose produce has no weight here, since it is weighed as it is scanned.
pub data Product { name: Text, grams: Weight? = none, tolerance: Tolerance? = none }

pub data Catalog { by_sku: Map<Text, Product> = Map() }

pub fn new_rows() -> Rows { Rows.new(["sku", "name", "grams"], optional: ["tolerance"]) }

pub fn Catalog.add_row(edit self, row: Rows) {
  sku = row.required_text("sku")
  if @by_sku.has(sku) { fail row.bad("this sku is listed twice") }
  @by_sku[sku] = Product {
    name: row.required_text("name"),
    grams: row.number("grams", 1, max_grams).map(grams => Weight(grams)),
    tolerance: row.number("tolerance", 0, max_grams).map(grams => Tolerance(grams)),
  }
}

pub fn Catalog.name(self, sku: Str) -> Text {
  if @by_sku.get(sku) is some(product) { product.name } else { "sku {sku}" }
}

// An item fits its listed weight if it is within `tolerance` grams of it.
pub data Listed { grams: Weight, tolerance: Tolerance }

// How far from `grams` an item of the product may be, if that's what it should weigh.
pub fn Catalog.tolerance(self, sku: Str, grams: Int) -> Int {
  @by_sku.get(sku)?.tolerance else max(10, grams / 20)
}

// `weighed` is what the scanner's own scale read, if the item was sold by weight. Returns none if
// neither that nor the catalog gives a weight.
pub fn Catalog.listed(self, sku: Str, weighed: Weight?) -> Listed? {
  claim if weighed is none and result is some(listed) {
    @by_sku.get(sku) is some(product)
      and product.grams == listed.grams
      and listed.tolerance == (product.tolerance else max(listed.grams * 5 / 100, 10))
  }

  grams = try (weighed else @by_sku.get(sku)?.grams)
  Listed { grams, tolerance: @tolerance(sku, grams) }
}
