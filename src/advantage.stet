// Decides whether a mix-and-match offer ever does better for a customer than its rivals.
//
// If the rivals can match the price of every single set of the offer, they can match any basket, by
// replacing its sets one at a time. So only baskets of exactly one set have to be searched.

import ./advertised { lowest_total }
import ./candidates
import ./checkout { Line }
import ./deals { Mix, Price, Product, Reais }
import ./plan { OfferIndex, Plan }

// Where a large set's rivals also overlap each other, the search is exponential. It then gives up
// after this many picks of three or more products, which takes some seconds, and never guesses.
const most_tangled_picks = 100_000

pub data TooTangled { offer: OfferIndex }

// Returns a set that's cheaper with the offer than with any use of its rivals, or none if there's
// no such set. It prefers sets of few different products.
pub fn find(plan: Plan, at: OfferIndex, mix: Mix, is_rival: fn(OfferIndex) -> Bool) -> List<Line>? {
  if plain_set(plan, at, mix, is_rival) is some(lines) { return lines }

  // An offer that's beaten is nearly always beaten by the discounts or by one other offer, which is
  // much quicker to show.
  if mixed_set(plan, at, mix, other => not plan.is_mix(other) and is_rival(other)) is none {
    return none
  }

  for rival in plan.overlapping(at) {
    if not is_rival(rival) or plain_set(plan, at, mix, other => other == rival) is not none {
      continue
    }

    if mixed_set(plan, at, mix, other => other == rival) is none { return none }
  }

  mixed_set(plan, at, mix, is_rival)
}

// Whether these lines, which make up one set, cost less with the offer than with its rivals.
pub fn is_cheaper(plan: Plan, mix: Mix, lines: [Line], is_rival: fn(OfferIndex) -> Bool) -> Bool {
  var total: Reais = 0.00, place = 0
  for line in lines.sorted_by(line => -line.shelf.units) {
    for _ in 0..line.count {
      total += mix.share(place, line.shelf)
      place += 1
    }
  }

  total < lowest_total(plan, lines, is_rival)
}

// Tries just the sets that are all of one product.
fn plain_set(
  plan: Plan,
  at: OfferIndex,
  mix: Mix,
  is_rival: fn(OfferIndex) -> Bool,
) -> List<Line>? {
  for product in plan.offers[at].products {
    lines: List<Line> = [plan.line(product, mix.size)]
    if is_cheaper(plan, mix, lines, is_rival) { return lines }
  }

  none
}

// Part of a set. The higher its score, the further the offer is ahead of its rivals.
type Pick { lines: List<Line>, score: Reais }

// The best pick that's been found for each number of units.
type Picks = Map<Int, Pick>

// For each cutoff, finds each family's best picks and joins them into the best set. It starts with
// one product from each family, and allows more until the shortlists are used up.
fn mixed_set(
  plan: Plan,
  at: OfferIndex,
  mix: Mix,
  is_rival: fn(OfferIndex) -> Bool,
) -> List<Line>? {
  products = candidates.of(plan, at, mix, is_rival)
  families = candidates.families(products)
  fewest_units = if families.size == 1 { mix.size } else { 1 }

  var tangled_picks = 0
  for variety in 1..=mix.size {
    var has_more = false
    for cutoff in candidates.cutoffs(mix, products) {
      var best: Picks = Map.of_pairs([(0, Pick { lines: [], score: 0.00 })])
      for family in families {
        shortlist = candidates.shortlist(family, cutoff)
        if shortlist.size > variety { has_more = true }

        var picks: Picks = Map()
        for units in fewest_units..=mix.size {
          each_pick(plan, shortlist, variety, units, [], lines => {
            if lines.size >= 3 { tangled_picks += 1 }
            if tangled_picks > most_tangled_picks { fail TooTangled { offer: at } }

            score = lowest_total(plan, lines, is_rival) - weight(lines, cutoff)
            keep_better(edit picks, units, Pick { lines: copy lines, score })
          })
        }

        best = joined(best, picks, mix.size)
      }

      set = best.get(mix.size) else panic("any one product can fill a set")
      if is_cheaper(plan, mix, set.lines, is_rival) { return set.lines }
    }

    if not has_more { break }
  }

  none
}

// The offer's price for a set with this cutoff, give or take a constant.
fn weight(lines: [Line], cutoff: Price) -> Reais {
  lines.sum(line => max(line.shelf, cutoff) * line.count)
}

fn joined(earlier: Picks, family: Picks, most_units: Int) -> Picks {
  var best = copy earlier
  for units, pick in earlier {
    for more_units, more in family {
      if units + more_units > most_units { continue }
      both = Pick { lines: pick.lines + more.lines, score: pick.score + more.score }
      keep_better(edit best, units + more_units, both)
    }
  }

  best
}

fn keep_better(edit picks: Picks, units: Int, take pick: Pick) {
  if picks.get(units) is some(kept) and kept.score >= pick.score { return }
  picks[units] = pick
}

// Visits each way to add `units` units of at most `variety` of the products to the lines.
fn each_pick<E>(
  plan: Plan,
  products: [Product],
  variety: Int,
  units: Int,
  lines: [Line],
  visit: fn([Line]) fails E,
) {
  for at, product in products {
    visit(lines + [plan.line(product, units)])
    if variety == 1 { continue }
    for count in reverse 1..units {
      each_pick(
        plan,
        products[at + 1..],
        variety - 1,
        units - count,
        lines + [plan.line(product, count)],
        visit,
      )
    }
  }
}
