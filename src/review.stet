// Goes from the sales to everything that the reports say about them.

import ./audit { Audit }
import ./catalog { Catalog }
import ./causes { Context }
import ./interruptions { Interruption, interruptions }
import ./rebuilt { Rebuilt }
import ./sales { Sale }
import ./scale { Steadiness }
import ./waits { are_waits_of }

pub type Explained { pub readonly rebuilt: Rebuilt, pub readonly interruptions: List<Interruption> }
  claim @interruptions.map(each => each.alert) == @rebuilt.sale.alerts
  claim are_waits_of(@rebuilt.sale, @interruptions.map(each => each.wait))

pub data Review { catalog: Catalog, audit: Audit, sales: List<Explained> }

pub fn Review.new(take sales: List<Sale>, take catalog: Catalog, steadiness: Steadiness) -> Review {
  proved require every sale in sales { sale.is_in_order() }

  // Each sale is reviewed once, as it was logged.
  claim result.sales.map(each => each.rebuilt.sale) == sales

  audit = Audit.new(sales, catalog, steadiness)
  var explained = List<Explained>()
  for sale in take sales {
    expected = audit.expected(sale, catalog)
    rebuilt = Rebuilt.new(sale, expected, steadiness)
    found = interruptions(Context { rebuilt, catalog, audit })
    explained.push(Explained { rebuilt, interruptions: found })
  }

  Review { catalog, audit, sales: explained }
}
