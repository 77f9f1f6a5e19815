// Decides whether a mix-and-match offer ever does better for a customer than its rivals.
//
// If the rivals can match the price of every single set of the offer, they can match any basket, by
// replacing its sets one at a time. So only baskets of exactly one set have to be searched.

import ./advertised { lowest_total, price_alone }
import ./checkout { Line }
import ./deals { Mix, Price, Product, Reais }
import ./plan { OfferIndex, Plan }

// Returns a set that's cheaper with the offer than with any use of its rivals, or none if there's
// no such set. It prefers sets of few different products.
pub fn find(plan: Plan, at: OfferIndex, mix: Mix, is_rival: fn(OfferIndex) -> Bool) -> List<Line>? {
  for product in plan.offers[at].products {
    lines: List<Line> = [plan.line(product, mix.size)]
    if is_cheaper(plan, mix, lines, is_rival) { return lines }
  }

  // The search grows quickly with the number of rival mix-and-match offers. An offer that's beaten
  // is nearly always beaten by the discounts or by one other offer, so those are tried first.
  if search(plan, at, mix, other => not plan.is_mix(other) and is_rival(other)) is none {
    return none
  }

  for rival in plan.overlapping(at) {
    if is_rival(rival) and search(plan, at, mix, other => other == rival) is none { return none }
  }

  search(plan, at, mix, is_rival)
}

// Whether these lines, which make up one set, cost less with the offer than with its rivals.
pub fn is_cheaper(plan: Plan, mix: Mix, lines: [Line], is_rival: fn(OfferIndex) -> Bool) -> Bool {
  var total: Reais = 0.00, place = 0
  for line in lines.sorted_by(line => -line.shelf.units) {
    for _ in 0..line.count {
      total += mix.share(place, line.shelf)
      place += 1
    }
  }

  total < lowest_total(plan, lines, is_rival)
}

// All that matters about a product when a set is priced.
type Candidate { product: Product, shelf: Price, alone: Reais, rival_mixes: List<OfferIndex> }

// There are far too many sets to try: 12 of 40 beers can be picked in 10^11 ways. But once the
// price of a set's cheapest paid unit is fixed, most products can be swapped for another that shows
// the offer at least as well. So for each such price, this tries only the products that remain.
fn search(plan: Plan, at: OfferIndex, mix: Mix, is_rival: fn(OfferIndex) -> Bool) -> List<Line>? {
  var candidates = List<Candidate>()
  for product in plan.offers[at].products {
    candidates.push(Candidate {
      product,
      shelf: plan.price_of(product),
      alone: price_alone(plan, product, is_rival),
      rival_mixes: plan.offers_of(product).filter(other => plan.is_mix(other) and is_rival(other)),
    })
  }

  var shortlists = Set<List<Product>>()
  for cutoff in cutoffs(mix, candidates) { shortlists.add(shortlist(candidates, cutoff)) }

  var lines = List<Line>()
  for variety in 1..=mix.size {
    for products in shortlists {
      is_found = complete(plan, edit lines, products, variety, mix.size, set => {
        is_cheaper(plan, mix, set, is_rival)
      })

      if is_found { return lines }
    }
  }

  none
}

// A cutoff is a price above which a dearer unit makes the offer's set dearer. A bundle's set never
// gets dearer, so it only needs the highest.
fn cutoffs(mix: Mix, candidates: [Candidate]) -> List<Price> {
  var prices = candidates.map(candidate => candidate.shelf).sorted()
  prices.dedup()
  match mix.charge {
    :pay_for(_) => prices
    :bundle(_) => copy prices.last_items(1)
  }
}

fn shortlist(candidates: [Candidate], cutoff: Price) -> List<Product> {
  var best = List<Size>()
  for at, candidate in candidates {
    if best.any(kept => candidates[kept].can_replace(candidate, cutoff)) { continue }
    best.retain(kept => not candidate.can_replace(candidates[kept], cutoff))
    best.push(at)
  }

  best.map(kept => candidates[kept].product)
}

// Whether swapping a unit of `other` for one of this product never shrinks the offer's lead. The
// rivals' price has to rise by as much as the offer's does, however they use the unit: alone, in a
// set that charges its shelf price, or in a set that doesn't.
fn Candidate.can_replace(self, other: Candidate, cutoff: Price) -> Bool {
  rise = max(@shelf, cutoff) - max(other.shelf, cutoff)
  if @alone - other.alone < rise { return false }
  if @rival_mixes.is_empty() { return true }

  @shelf - other.shelf >= rise
    and 0.00 >= rise
    and @rival_mixes.all(rival => other.rival_mixes.has(rival))
}

// Tries each way to add `units` units of exactly `variety` of the products, until one is accepted.
// If none is, the lines are left as they were.
fn complete(
  plan: Plan,
  edit lines: List<Line>,
  products: [Product],
  variety: Int,
  units: Int,
  accepts: fn([Line]) -> Bool,
) -> Bool {
  if variety == 0 { return accepts(lines) }

  fewest = if variety == 1 { units } else { 1 }
  for at in 0..=products.size - variety {
    for count in reverse fewest..units - variety + 2 {
      lines.push(plan.line(products[at], count))
      if complete(plan, edit lines, products[at + 1..], variety - 1, units - count, accepts) {
        return true
      }

      _ = lines.pop()
    }
  }

  false
}
