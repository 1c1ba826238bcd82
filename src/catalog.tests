import ./helpers { catalog_of }
import ./rows { BadRow }

const sample =
  "sku,name,grams,tolerance\n1,\"Milk, 2L\",2100,\n2,Gum,30,\n3,Chicken,1200,300\n4,Bananas,,"

test "the tolerance is 5%, and at least 10 g, unless the catalog gives one" {
  catalog = catalog_of(sample)
  expect catalog.listed("1", none) == Listed { grams: 2100, tolerance: 105 }
  expect catalog.listed("2", none) == Listed { grams: 30, tolerance: 10 }
  expect catalog.listed("3", none) == Listed { grams: 1200, tolerance: 300 }
}

test "an item that is sold by weight should weigh what the scanner said" {
  catalog = catalog_of(sample)
  expect catalog.listed("4", 800) == Listed { grams: 800, tolerance: 40 }
  expect catalog.listed("1", 800) == Listed { grams: 800, tolerance: 40 }
  expect catalog.listed("4", none) is none
}

test "a product that isn't listed goes by its sku" {
  catalog = catalog_of(sample)
  expect catalog.name("1") == "Milk, 2L" and catalog.name("9") == "sku 9"
  expect catalog.listed("9", none) is none
}

test "a damaged catalog is refused at the line that's wrong" {
  expect catalog_of("") fails BadRow { line: 1, problem: "there is no header" }
  expect catalog_of("sku,name") fails BadRow {
    line: 1,
    problem: "the header has no column called grams",
  }

  expect catalog_of("sku,name,grams\n1,a,5\n\n1,b,6") fails BadRow {
    line: 4,
    problem: "this sku is listed twice",
  }

  expect catalog_of("sku,name,grams\n1,a,{each("0", "1.5", "5g", "1000001")}") fails BadRow {
    line: 2,
    problem: "grams isn't a whole number from 1 to 1,000,000",
  }

  expect catalog_of("sku,name,grams\n ,a,5") fails BadRow { line: 2, problem: "sku is blank" }
  expect catalog_of("sku,name,grams\n1,a") fails BadRow { line: 2, .. }
  expect catalog_of("sku,name,grams\n1,\"a,5\n2,b,6") fails BadRow { line: 2, .. }
}

test "a name may have a line break, but no cell may hold another row" {
  expect catalog_of("sku,name,grams\n1,\"Milk,\n2L\",5").name("1") == "Milk,\n2L"
  expect catalog_of("sku,name,grams\n1,\"a, b, c\",5").name("1") == "a, b, c"
  expect catalog_of("sku,name,grams\n1,\"Sub,300\n2,Pizza 12\",500") fails BadRow { line: 2, .. }
  expect catalog_of("sku,name,grams,\"size\n1,Pizza,500,12\"") fails BadRow { line: 1, .. }
}

test "a tolerance isn't lost to a capital or a space in its heading" {
  heading = each("Tolerance", " tolerance")
  expect catalog_of("sku,name,grams,{heading}\n1,Chicken,1200,300") fails BadRow {
    line: 1,
    problem: "the column tolerance has to be in lower case, with no spaces around it",
  }
}
