import ./catalog { Catalog }

pub fn catalog_of(text: Str) -> Catalog {
  var products = Catalog {}, rows = catalog.new_rows()
  for line in text.lines() {
    if rows.add_line(line) { products.add_row(rows) }
  }

  rows.finish()
  products
}
