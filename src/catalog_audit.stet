// Finds the catalog weights that look wrong.

import ./scale_audit { ScaleDoubt }
import ./weighings { Weighing, median_by }

const least_lanes = 3
const least_weighings = 5

// The product is listed at `listed` grams, but `weighings` of them on `lanes` came to about
// `likely`.
pub data WeightDoubt { sku: Text, listed: Int, likely: Int, lanes: Set<Text>, weighings: Int }

// The lane weighed the product, and found it outside its tolerance.
spec fn is_witness(lane: Str, sku: Str, weighings: [Weighing]) -> Bool {
  any each in weighings {
    each.lane == lane
      and each.sku == sku
      and not each.is_sold_by_weight
      and (each.grams > each.listed + each.tolerance or each.grams < each.listed - each.tolerance)
  }
}

pub spec fn is_backed(doubt: WeightDoubt, weighings: [Weighing], scales: [ScaleDoubt]) -> Bool {
  doubt.lanes.size >= 3
    and (any each in weighings {
      each.sku == doubt.sku and each.listed == doubt.listed and not each.is_sold_by_weight
    })
    and every lane in doubt.lanes {
      is_witness(lane, doubt.sku, weighings) and every scale in scales { scale.lane != lane }
    }
}

// Returns each lane's middle weighing.
fn votes_of(product: [Weighing]) -> List<Weighing> {
  claim every vote in result { product.has(vote) }

  var votes = List<Weighing>()
  for _, own in product.group_by(each => each.lane) {
    votes.push(median_by(own, each => each.grams))
  }

  votes
}

// The lanes have to agree on what it does weigh. A product that varies, or whose label gets put on
// other goods, has no better weight to offer.
fn doubt_about(sku: Str, product: [Weighing]) -> WeightDoubt? {
  claim if result is some(doubt) {
    doubt.sku == sku and doubt.lanes.size >= 3 and every lane in doubt.lanes {
      any each in product { each.lane == lane and each.is_off() }
    }
  }

  claim if result is some(doubt) {
    any each in product { each.listed == doubt.listed }
  }

  votes = votes_of(product)
  if votes.size < least_lanes { return none }

  middle = median_by(votes, vote => vote.grams)
  var lanes = Set<Text>()
  for vote in votes {
    if agrees(vote, middle) { lanes.add(vote.lane) }
  }

  weighings = product.count(each => lanes.has(each.lane) and agrees(each, middle))
  if not middle.is_off()
      or lanes.size < least_lanes
      or lanes.size * 2 <= votes.size
      or weighings < least_weighings {
    return none
  }

  WeightDoubt { sku, listed: middle.listed, likely: middle.grams, lanes, weighings }
}

// A product that's far heavier than listed also varies by more than its listed tolerance.
fn agrees(weighing: Weighing, middle: Weighing) -> Bool {
  weighing.is_off()
    and (weighing.grams - middle.grams).abs() <= max(middle.tolerance, middle.grams / 20)
}

pub fn weight_doubts(weighings: [Weighing], scales: [ScaleDoubt]) -> List<WeightDoubt> {
  // A catalog weight is questioned only on evidence from several lanes whose scales look right.
  claim every doubt in result { is_backed(doubt, weighings, scales) }

  trusted = weighings.filter(each => {
    not each.is_sold_by_weight and scales.all(scale => scale.lane != each.lane)
  })

  var doubts = List<WeightDoubt>()
  for sku, product in trusted.group_by(each => each.sku) {
    prove every each in product { trusted.has(each) and each.sku == sku }
    doubt = doubt_about(sku, product) else continue
    doubts.push(doubt)
  }

  doubts.sorted_by(doubt => -doubt.weighings)
}
