// Goes from the sales to everything that the reports say about them.

import ./audit { Audit }
import ./catalog { Catalog }
import ./causes { Context }
import ./interruptions { Interruption, interruptions }
import ./rebuilt { Rebuilt }
import ./sales { Sale }
import ./scale { Steadiness }

pub data Explained { rebuilt: Rebuilt, interruptions: List<Interruption> }

pub data Review { catalog: Catalog, audit: Audit, sales: List<Explained> }

pub fn Review.new(take sales: List<Sale>, take catalog: Catalog, steadiness: Steadiness) -> Review {
  audit = Audit.new(sales, catalog, steadiness)
  var explained = List<Explained>()
  for sale in take sales {
    expected = audit.expected(sale, catalog)
    rebuilt = Rebuilt.new(sale, expected, steadiness)
    found = interruptions(Context { rebuilt, catalog, audit })
    explained.push(Explained { rebuilt, interruptions: found })
  }

  Review { catalog, audit, sales: explained }
}
