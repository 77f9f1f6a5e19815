// Narrows down the products that could show a mix-and-match offer at its best.
//
// There are far too many sets to try them all: 12 of 40 beers can be picked in 10^11 ways. But call
// the price of a set's cheapest paid unit its cutoff. Among sets with one cutoff, the offer's price
// rises with the sum of max(shelf price, cutoff) over the units. So each unit can be judged alone,
// and most products can be swapped for another that shows the offer at least as well.

import graph
import ./advertised { price_alone }
import ./deals { Mix, Price, Product, Reais }
import ./plan { OfferIndex, Plan }

// All that matters about a product when a set is priced.
pub type Candidate { product: Product, shelf: Price, alone: Reais, rival_mixes: List<OfferIndex> }

pub fn of(
  plan: Plan,
  at: OfferIndex,
  mix: Mix,
  is_rival: fn(OfferIndex) -> Bool,
) -> List<Candidate> {
  plan.offers[at].products.keys().map(product => Candidate {
    product,
    shelf: plan.price_of(product),
    alone: price_alone(plan, product, is_rival),
    rival_mixes: plan.offers_of(product).filter(other => {
      plan.offers[other].deal is :mix(rival) and rival.size <= mix.size and is_rival(other)
    }),
  })
}

// A bundle's price never rises, which is the same as having the highest price for a cutoff.
pub fn cutoffs(mix: Mix, candidates: [Candidate]) -> List<Price> {
  var prices = candidates.map(candidate => candidate.shelf).sorted()
  prices.dedup()
  match mix.charge {
    :pay_for(_) => prices
    :bundle(_) => copy prices.last_items(1)
  }
}

// Splits the candidates so that no rival's set can have units from two families. The rivals' price
// for a basket is then the sum of their prices for each family's part of it.
pub fn families(candidates: [Candidate]) -> List<List<Candidate>> {
  var linked = graph.UnionFind.new()
  for candidate in candidates {
    for rival in candidate.rival_mixes { _ = linked.union(candidate.rival_mixes[0], rival) }
  }

  candidates
    .group_by(candidate => candidate.rival_mixes.first().map(rival => linked.find(rival)))
    .values()
}

// The products that no other can replace.
pub fn shortlist(family: [Candidate], cutoff: Price) -> List<Product> {
  var best = List<Size>()
  for at, candidate in family {
    if best.any(kept => family[kept].can_replace(candidate, cutoff)) { continue }
    best.retain(kept => not candidate.can_replace(family[kept], cutoff))
    best.push(at)
  }

  best.map(kept => family[kept].product)
}

// Whether swapping a unit of `other` for one of this product never shrinks the offer's lead. The
// rivals' price has to rise by as much as the offer's does, however they use the unit: alone, in a
// set that charges its shelf price, or in a set that doesn't.
fn Candidate.can_replace(self, other: Candidate, cutoff: Price) -> Bool {
  rise = max(@shelf, cutoff) - max(other.shelf, cutoff)
  if @alone - other.alone < rise { return false }
  if @rival_mixes.is_empty() { return true }

  @shelf - other.shelf >= rise
    and 0.00 >= rise
    and @rival_mixes.all(rival => other.rival_mixes.has(rival))
}
