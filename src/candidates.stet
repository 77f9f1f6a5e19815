// Narrows down the products that could show a mix-and-match offer at its best.
//
// There are far too many sets to try them all: 12 of 40 beers can be picked in 10^11 ways. But call
// the price of a set's cheapest paid unit its cutoff. Among sets with one cutoff, the offer's price
// rises with the sum of max(shelf price, cutoff) over the units. So each unit can be judged alone,
// and most products can be swapped for another that shows the offer at least as well.

part proofs/candidates

import graph
import ./advertised { is_alone, is_lowest_alone, price_alone }
import ./deals { Mix, Price, Product, Reais }
import ./plan { OfferIndex, Plan }
import ./proofs/buying { buy_again, buy_both, buy_item, buy_items }
import ./proofs/cutoffs {
  allowance_of, one_unit_changes_little, some_cutoff_is_exact, weight_bounds, weight_of,
}
import ./receipts {
  Item, Receipt, can_buy, is_item, is_stocked, is_valid, price_of, set_price, total_of, units_on,
}
import ./ways { Bought, Unit, Use, charge }

// All that matters about a product when a set is priced.
pub type Candidate {
  pub readonly product: Product,
  shelf: Price,
  alone: Reais,
  rival_mixes: List<OfferIndex>,
}

pub fn of(
  plan: Plan,
  at: OfferIndex,
  mix: Mix,
  is_rival: fn(OfferIndex) -> Bool,
) -> List<Candidate> {
  claim are_accurate(plan, mix, is_rival, result)
  claim every product in plan.offers[at].products { has_product(result, product) }

  var found = List<Candidate>()
  products = plan.offers[at].products.keys()
  for turn, product in products {
    invariant are_accurate(plan, mix, is_rival, found)
    invariant found.size == turn and every done in 0..turn { found[done].product == products[done] }

    found.push(candidate_for(plan, product, mix, is_rival))
  }

  found
}

pub fn candidate_for(
  plan: Plan,
  product: Product,
  mix: Mix,
  is_rival: fn(OfferIndex) -> Bool,
) -> Candidate {
  claim result.product == product and is_accurate(plan, mix, is_rival, result)

  Candidate {
    product,
    shelf: plan.price_of(product),
    alone: price_alone(plan, product, is_rival),
    rival_mixes: plan.offers_of(product).filter(other => {
      plan.offers[other].deal is :mix(rival) and rival.size <= mix.size and is_rival(other)
    }),
  }
}

// A bundle's price never rises, which is the same as having the highest price for a cutoff.
pub fn cutoffs(mix: Mix, candidates: [Candidate]) -> List<Price> {
  claim has_cutoffs(mix, candidates, result)

  var prices = candidates.map(candidate => candidate.shelf).sorted()
  prices.dedup()
  match mix.charge {
    :pay_for(_) => prices
    :bundle(_) => copy prices.last_items(1)
  }
}

// Splits the candidates so that no rival's set can have units from two families. The rivals' price
// for a basket is then the sum of their prices for each family's part of it.
pub fn families(candidates: [Candidate]) -> List<List<Candidate>> {
  claim every candidate in candidates {
    any family in result { family.has(candidate) }
  }

  claim every family in result {
    every member in family { candidates.has(member) }
  }

  var linked = graph.UnionFind.new()
  for candidate in candidates {
    for rival in candidate.rival_mixes { _ = linked.union(candidate.rival_mixes[0], rival) }
  }

  var by_root = Map<OfferIndex?, List<Candidate>>()
  for at, candidate in candidates {
    invariant every done in candidates[..at] {
      any _, family in by_root { family.has(done) }
    }

    invariant every _, family in by_root {
      every member in family { candidates.has(member) }
    }

    root = candidate.rival_mixes.first().map(rival => linked.find(rival))
    by_root.get_or_insert(root, []).push(candidate)
  }

  by_root.values()
}

// The products that no other can replace.
pub fn shortlist(family: [Candidate], cutoff: Price) -> List<Product> {
  claim every candidate in family { is_replaced(candidate, family, result, cutoff) }

  var best = List<Size>()
  for at, candidate in family {
    invariant every kept in best { kept < at }
    invariant every done in 0..at {
      any kept in best { replaces(family[kept], family[done], cutoff) }
    }

    prove every kept in best {
      every done in 0..at {
        if replaces(candidate, family[kept], cutoff)
            and replaces(family[kept], family[done], cutoff) {
          replaces(candidate, family[done], cutoff)
        }
      }
    }

    if best.any(kept => family[kept].can_replace(candidate, cutoff)) { continue }
    best.retain(kept => not candidate.can_replace(family[kept], cutoff))
    best.push(at)
  }

  best.map(kept => family[kept].product)
}

// Whether swapping a unit of `other` for one of this product never shrinks the offer's lead. The
// rivals' price has to rise by as much as the offer's does, however they use the unit: alone, in a
// set that charges its shelf price, or in a set that doesn't.
fn Candidate.can_replace(self, other: Candidate, cutoff: Price) -> Bool {
  claim result == replaces(self, other, cutoff)

  rise = max(@shelf, cutoff) - max(other.shelf, cutoff)
  if @alone - other.alone < rise { return false }
  if @rival_mixes.is_empty() { return true }

  @shelf - other.shelf >= rise
    and 0.00 >= rise
    and @rival_mixes.all(rival => other.rival_mixes.has(rival))
}
