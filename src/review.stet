// Goes from the sales to everything that the reports say about them.

import ./audit { Audit }
import ./blank_runs { is_in_run }
import ./catalog { Catalog }
import ./causes { Context }
import ./interruptions { Interruption, blames_only_scale, interruptions, is_set_apart }
import ./rebuilt { Rebuilt }
import ./sales { Sale }
import ./scale { Steadiness, settled_changes }
import ./waits { are_waits_of }

pub type Explained { pub readonly rebuilt: Rebuilt, pub readonly interruptions: List<Interruption> }
  claim @interruptions.map(each => each.alert) == @rebuilt.sale.alerts
  claim are_waits_of(@rebuilt.sale, @interruptions.map(each => each.wait))
  // A named alert is never a false alarm, and never blames a product.
  claim every each in @interruptions { each.alert.is_about_weight or is_set_apart(each.reason) }

pub type Review {
  pub readonly catalog: Catalog,
  pub readonly steadiness: Steadiness,
  pub readonly audit: Audit,
  pub readonly sales: List<Explained>,
}
  claim @audit.rests_on(@sales.map(each => each.rebuilt.sale), @catalog, @steadiness)

// What a report has to show before it says that the product isn't the `grams` that it's listed at.
pub spec fn Review.may_question(self, sku: Str, grams: Int, lanes: [Text]) -> Bool {
  sales = @sales.map(each => each.rebuilt.sale)
  @audit.may_question(sku, grams, lanes, sales, @catalog, @steadiness)
}

pub fn Review.new(take sales: List<Sale>, take catalog: Catalog, steadiness: Steadiness) -> Review {
  proved require every sale in sales { sale.is_in_order() }

  // Each sale is reviewed once, as it was logged.
  claim result.sales.map(each => each.rebuilt.sale) == sales
  claim identical(result.catalog, catalog) and result.steadiness == steadiness
  claim every each in result.sales {
    each.rebuilt.changes() == settled_changes(each.rebuilt.sale.readings, steadiness)
  }

  // No product is blamed for a run's blank sales.
  claim every index, each in result.sales {
    if is_in_run(sales, index, catalog, steadiness.noise) {
      every found in each.interruptions {
        found.reason.sku is none
          and if found.alert.is_about_weight { blames_only_scale(found.reason, each.rebuilt.sale) }
      }
    }
  }

  audit = Audit.new(sales, catalog, steadiness)
  var explained = List<Explained>()
  for index, sale in take sales {
    expected = audit.expected(sale, catalog)
    rebuilt = Rebuilt.new(sale, expected, steadiness)
    is_in_blank_run = audit.is_in_blank_run[index]
    found = interruptions(Context { rebuilt, catalog, audit, is_in_blank_run })
    explained.push(Explained { rebuilt, interruptions: found })
  }

  Review { catalog, steadiness, audit, sales: explained }
}

// Returns the positions of the sales, in the order that they started. A report lists them that way.
pub fn Review.listing_order(self) -> List<Size> {
  claim is_permutation(result, range_list(0, @sales.size))

  List<Size>.filled_by(@sales.size, index => index).sorted_by(index => {
    sale = @sales[index].rebuilt.sale
    (sale.started, sale.lane[..], sale.id[..])
  })
}
