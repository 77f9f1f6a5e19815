// Finds the baskets that expose a clash: one for each offer, which is overcharged if that offer
// gives way to the other.

import ./advantage
import ./advertised { price_alone }
import ./checkout { Line }
import ./deals { Mix, Product, Reais }
import ./plan { OfferIndex, Plan }
import ./set_pricing { is_cheaper, own_total, rivals_total }
import ./settle { Day }

// A basket that a customer would be overcharged for without this offer.
pub data Sample { offer: OfferIndex, lines: List<Line>, advertised: Reais, without_offer: Reais }

pub data Conflict { shared: List<Product>, first: Sample, second: Sample }

pub fn explain(plan: Plan, day: Day) -> List<Conflict> {
  // A search can take seconds, so an offer gets one at most, however many conflicts it has.
  claim before advantage.find(_, offer, _, _) { advantage.find(at: offer) never returned _ }

  kept = Set.of(day.needed.map(needed => needed.offer))
  var searched: Searched = Map(), conflicts = List<Conflict>()
  for clash in day.clashes {
    invariant every offer: OfferIndex {
      if advantage.find(at: offer) returned _ { searched.has(offer) }
    }

    first = sample(plan, kept, clash.first, clash.shared[0], edit searched)
    second = sample(plan, kept, clash.second, clash.shared[0], edit searched)
    conflicts.push(Conflict { shared: clash.shared, first, second })
  }

  conflicts
}

// The set that was found for each offer that needed a search.
type Searched = Map<OfferIndex, List<Line>>

fn sample(
  plan: Plan,
  kept: Set<OfferIndex>,
  offer: OfferIndex,
  shared: Product,
  edit searched: Searched,
) -> Sample {
  :mix(mix) =
    plan.offers[offer].deal else return unit_sample(plan, offer, shared, at => kept.has(at))

  lines = telling_set(plan, offer, mix, shared, at => at != offer and kept.has(at), edit searched)

  // The basket is one set, and is cheaper with the offer than in any other way.
  Sample {
    offer,
    advertised: own_total(mix, lines),
    without_offer: rivals_total(plan, offer, mix, lines, at => at != offer and kept.has(at)),
    lines,
  }
}

// A discount's basket. One unit in a mix-and-match group rings up at its shelf price.
pub fn unit_sample(
  plan: Plan,
  offer: OfferIndex,
  shared: Product,
  may_use: fn(OfferIndex) -> Bool,
) -> Sample {
  Sample {
    offer,
    lines: [plan.line(shared, 1)],
    advertised: price_alone(plan, shared, may_use),
    without_offer: plan.price_of(shared),
  }
}

// An offer may have thousands of products and thousands of conflicts, and no set that needs it may
// have the shared product. So the sets that are tried for one conflict add up to about this.
const most_units_tried = 300

// A set with the shared product in it also shows why that product can't just be left out.
fn telling_set(
  plan: Plan,
  offer: OfferIndex,
  mix: Mix,
  shared: Product,
  is_rival: fn(OfferIndex) -> Bool,
  edit searched: Searched,
) -> List<Line> {
  var units_tried = 0
  for other in plan.offers[offer].products {
    if units_tried >= most_units_tried { break }
    if other == shared { continue }
    units_tried += mix.size
    lines: List<Line> = [plan.line(other, mix.size - 1), plan.line(shared, 1)]
    if is_cheaper(plan, offer, mix, lines, is_rival) { return lines }
  }

  if searched.get(offer) is some(lines) { return lines }
  lines =
    advantage.find(plan, offer, mix, is_rival) else panic("an offer is kept only if a set needs it")
  searched[offer] = lines
  lines
}
