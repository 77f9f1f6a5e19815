// Prices one set of a mix-and-match, with the offer and with its rivals. This is part of judging
// the offer, so the rivals' price counts toward the store's limit on work.

import ./advertised
import ./candidates
import ./checkout { Line }
import ./deals { Mix, Reais }
import ./effort { Effort }
import ./plan { OfferIndex, Plan }
import ./ways { is_lowest, units_of }

// Whether these lines, which make up one set, cost less with the offer than with its rivals.
pub fn is_cheaper(
  plan: Plan,
  at: OfferIndex,
  mix: Mix,
  lines: [Line],
  is_rival: fn(OfferIndex) -> Bool,
) -> Bool {
  own_total(mix, lines) < rivals_total(plan, at, mix, lines, is_rival)
}

// What a deal charges for lines that make up one of its sets.
pub fn own_total(mix: Mix, lines: [Line]) -> Reais {
  var total: Reais = 0.00, place = 0
  for line in lines.sorted_by(line => -line.shelf.units) {
    for _ in 0..line.count {
      total += mix.share(place, line.shelf)
      place += 1
    }
  }

  total
}

// The lowest total that the rivals allow for those lines. The pricer's time multiplies with each
// mix-and-match in a basket, and a large set may reach dozens, so it gets one family at a time.
pub fn rivals_total(
  plan: Plan,
  at: OfferIndex,
  mix: Mix,
  lines: [Line],
  is_rival: fn(OfferIndex) -> Bool,
) -> Reais {
  // One or two products are two families at most, so finding those would cost more than it saves.
  // Such sets are priced for each of an offer's products, and for each of its conflicts.
  if lines.size <= 2 { return counted_total(plan, at, lines, is_rival) }

  products = lines.map(line => candidates.candidate_for(plan, line.product, mix, other => {
    is_smaller(plan, other, mix) and is_rival(other)
  }))

  var lowest: Reais = 0.00
  for family in candidates.families(products) {
    own = lines.filter(line => family.any(member => member.product == line.product))
    lowest += counted_total(
      plan,
      at,
      own,
      other => is_smaller(plan, other, mix) and is_rival(other),
    )
  }

  // A rival with as large a set takes all of the units or none, so it needn't join the families.
  for other in plan.offers_of(lines[0].product) {
    :mix(rival) = plan.offers[other].deal else continue
    has_all = lines.all(line => plan.offers[other].products.has(line.product))
    if rival.size == mix.size and has_all and is_rival(other) {
      lowest = min(lowest, own_total(rival, lines))
    }
  }

  lowest
}

// The total that advertised.lowest_total gives, but with its steps counted, so this can fail.
pub fn counted_total(
  plan: Plan,
  judged: OfferIndex,
  lines: [Line],
  may_use: fn(OfferIndex) -> Bool,
) -> Reais {
  claim if succeeds { is_lowest(plan, units_of(lines), may_use, result) }

  priced = advertised.priced(plan, lines, may_use)
  Effort.spend(judged, priced.steps)
  priced.total
}

// Whether an offer is a discount, or has a smaller set than this.
pub fn is_smaller(plan: Plan, at: OfferIndex, than: Mix) -> Bool {
  match plan.offers.get(at)?.deal {
    some(:mix(mix)) => mix.size < than.size
    some(:discount(_)) => true
    none => false
  }
}
