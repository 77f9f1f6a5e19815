// Decides whether a mix-and-match offer ever does better for a customer than its rivals.
//
// If the rivals can match the price of every single set of the offer, they can match any basket, by
// replacing its sets one at a time. So only baskets of exactly one set have to be searched.

part proofs/advantage

import ./candidates {
  Candidate, are_accurate, are_from, every_set_has_a_cutoff, has_cutoffs, is_replaced, is_set_of,
  is_within, shortlists_are_enough,
}
import ./checkout { Line }
import ./deals { Mix, Price, Product, Reais }
import ./effort { Effort }
import ./plan { OfferIndex, Plan }
import ./proofs/buying {
  buy_again, buy_at_lowest, buy_both, buy_nothing, buy_with_match, more_offers_match,
}
import ./proofs/cutoffs { allowance_of, weight_of }
import ./receipts { can_buy, is_stocked, set_price }
import ./set_pricing { counted_total, is_cheaper, is_smaller }
import ./ways { Unit, is_lowest, units_like, units_of }

// Returns a set that's cheaper with the offer than with any use of its rivals, or none if there's
// no such set. It prefers sets of few different products.
pub fn find(plan: Plan, at: OfferIndex, mix: Mix, is_rival: fn(OfferIndex) -> Bool) -> List<Line>? {
  claim if succeeds and result is none { matches_every_set(plan, at, mix, is_rival) }

  if single_product_set(plan, at, mix, is_rival) is some(lines) { return lines }

  // An offer that's beaten is nearly always beaten by the discounts or by one other offer, which is
  // much quicker to show.
  if mixed_set(plan, at, mix, other => not plan.is_mix(other) and is_rival(other)) is none {
    proof more_rivals_match(
      plan,
      at,
      mix,
      other => not plan.is_mix(other) and is_rival(other),
      is_rival,
    )
    return none
  }

  for rival in plan.overlapping(at) {
    if not is_rival(rival)
        or single_product_set(plan, at, mix, other => other == rival) is not none {
      continue
    }

    if mixed_set(plan, at, mix, other => other == rival) is none {
      proof more_rivals_match(plan, at, mix, other => other == rival, is_rival)
      return none
    }
  }

  // A rival with as large a set may be beaten too, and until it's dropped it joins families that
  // could be searched apart. So the smaller ones are tried without it.
  lines = mixed_set(plan, at, mix, other => is_smaller(plan, other, mix) and is_rival(other)) else {
    proof more_rivals_match(
      plan,
      at,
      mix,
      other => is_smaller(plan, other, mix) and is_rival(other),
      is_rival,
    )
    return none
  }

  if is_cheaper(plan, at, mix, lines, is_rival) {
    lines
  } else {
    mixed_set(plan, at, mix, is_rival)
  }
}

// The rivals can sell any one set of the offer's products for no more than the offer would.
pub spec fn matches_every_set(
  plan: Plan,
  at: OfferIndex,
  mix: Mix,
  is_rival: fn(OfferIndex) -> Bool,
) -> Bool {
  at < plan.offers.size and every set: List<Unit> {
    if set.size == mix.size and every unit in set {
      is_stocked(plan, unit) and plan.offers[at].products.has(unit.product)
    } {
      can_buy(plan, is_rival, set, set_price(mix, set))
    }
  }
}

// Tries just the sets that are all of one product.
fn single_product_set(
  plan: Plan,
  at: OfferIndex,
  mix: Mix,
  is_rival: fn(OfferIndex) -> Bool,
) -> List<Line>? {
  for product in plan.offers[at].products {
    lines: List<Line> = [plan.line(product, mix.size)]
    if is_cheaper(plan, at, mix, lines, is_rival) { return lines }
  }

  none
}

// Part of a set. The higher its score, the further the offer is ahead of its rivals.
type Pick { lines: List<Line>, score: Reais }

// The best pick that's been found for each number of units.
type Picks = Map<Int, Pick>

// One round of the search, which picks at most `variety` different products from each shortlist.
type Round { plan: read Plan, offer: OfferIndex, mix: Mix, cutoff: Price, variety: Int }

// For each cutoff, finds each family's best picks and joins them into the best set. It starts with
// one product from each family, and allows more until the shortlists are used up.
fn mixed_set(
  plan: Plan,
  at: OfferIndex,
  mix: Mix,
  is_rival: fn(OfferIndex) -> Bool,
) -> List<Line>? {
  claim if succeeds and result is none { matches_every_set(plan, at, mix, is_rival) }

  products = candidates.of(plan, at, mix, is_rival)
  families = candidates.families(products)
  cutoffs = candidates.cutoffs(mix, products)

  Effort.start_picking()
  var variety = 1
  loop {
    invariant variety >= 1

    var has_more = false
    for turn, cutoff in cutoffs {
      invariant if not has_more {
        every done in 0..turn { has_no_lead(plan, mix, is_rival, products, cutoffs[done]) }
      }

      shortlists = families.map(family => candidates.shortlist(family, cutoff))
      Effort.spend(at, effort.steps_to_shortlist(products.size))
      round = Round { plan, offer: at, mix, cutoff, variety }
      set = round.best_set(shortlists, is_rival)
      if set.score + allowance(mix, cutoff) > 0.00 { return set.lines }

      if variety < mix.size and shortlists.any(shortlist => shortlist.size > variety) {
        has_more = true
      } else {
        proof round_shows_no_lead(round, is_rival, products, families, shortlists, set.score.units)
      }
    }

    if not has_more {
      proof no_lead_at_any_cutoff(plan, at, mix, is_rival, products, cutoffs)
      return none
    }

    variety += 1
  }
}

// The offer's price for a set with this cutoff is the set's weight, less the allowance.
fn weight(lines: [Line], cutoff: Price) -> Reais {
  claim result.units == weight_of(spelled_out(lines), cutoff)

  var total: Reais = 0.00
  for at, line in lines {
    invariant total.units == weight_of(spelled_out(lines[..at]), cutoff)

    proof one_more_line(lines[..at], line, cutoff)
    prove lines[..at] + [line] == lines[..at + 1]
    total += max(line.shelf, cutoff) * line.count
  }

  total
}

fn allowance(mix: Mix, cutoff: Price) -> Reais {
  claim result.units == allowance_of(mix, cutoff)

  match mix.charge {
    :pay_for(paid) => cutoff * (mix.size - paid)
    :bundle(price) => cutoff * mix.size - price
  }
}

fn Round.best_set(self, shortlists: [List<Product>], is_rival: fn(OfferIndex) -> Bool) -> Pick {
  claim if succeeds and @is_complete(shortlists) {
    @bounds(is_rival, all_of(shortlists), @mix.size, result.score.units)
  }

  fewest_units = if shortlists.size == 1 { @mix.size } else { 1 }
  var best: Picks = Map()
  best[0] = Pick { lines: [], score: 0.00 }
  proof nothing_picked(self, is_rival, best, fewest_units)

  for at, shortlist in shortlists {
    invariant if @is_complete(shortlists) {
      @has_picks(is_rival, all_of(shortlists[..at]), best, fewest_units) and has_empty_pick(best)
    }

    picks = @best_picks(shortlist, fewest_units, is_rival)
    Effort.spend(@offer, effort.steps_to_join(best.size * picks.size))
    next = joined(best, picks, @mix.size)
    proof if @is_complete(shortlists) {
      one_more_family(
        self,
        is_rival,
        all_of(shortlists[..at]),
        shortlist,
        best,
        picks,
        next,
        fewest_units,
      )
    }

    prove all_of(shortlists[..at + 1]) == all_of(shortlists[..at]) + shortlist
    best = next
  }

  prove shortlists[..shortlists.size] == shortlists
  best.get(@mix.size) else panic("any one product can fill a set")
}

fn Round.best_picks(
  self,
  shortlist: [Product],
  fewest_units: Int,
  is_rival: fn(OfferIndex) -> Bool,
) -> Picks {
  require fewest_units >= 1
  claim if succeeds and @variety >= min(shortlist.size, @mix.size) {
    @has_picks(is_rival, shortlist, result, fewest_units)
  }

  var picks: Picks = Map()
  for units in fewest_units..@mix.size + 1 {
    invariant if @variety >= min(shortlist.size, @mix.size) {
      every part: List<Unit> {
        if fewest_units <= part.size < units and are_from(@plan, part, shortlist) {
          @covers(is_rival, picks.get(part.size), part)
        }
      }
    }

    var best: Pick? = none
    @try_each(shortlist, @variety, units, [], is_rival, edit best)
    if best is some(pick) { picks[units] = pick }
  }

  picks
}

fn joined(earlier: Picks, family: Picks, most_units: Int) -> Picks {
  claim is_no_worse(result, earlier) and has_all_pairs(result, earlier, family, most_units)

  var best = copy earlier
  for units, pick in earlier { add_pairs(edit best, units, pick, family, most_units) }

  best
}

fn add_pairs(edit best: Picks, units: Int, pick: Pick, family: Picks, most_units: Int) {
  claim is_no_worse(best, old best) and has_pairs(best, units, pick, family, most_units)

  for more_units, more in family {
    invariant every done, its in family {
      if not _rest.has(done) and units + done <= most_units {
        scores(best, units + done, pick.score.units + its.score.units)
      }
    }

    if units + more_units > most_units { continue }
    both = Pick { lines: pick.lines + more.lines, score: pick.score + more.score }
    keep_better(edit best, units + more_units, both)
  }
}

fn keep_better(edit picks: Picks, units: Int, take pick: Pick) {
  claim is_no_worse(picks, old picks) and scores(picks, units, (old pick).score.units)

  if picks.get(units) is some(kept) and kept.score >= pick.score { return }
  picks[units] = pick
}

// Tries each way to add `units` units of at most `variety` of the products to the lines.
fn Round.try_each(
  self,
  products: [Product],
  variety: Int,
  units: Int,
  lines: [Line],
  is_rival: fn(OfferIndex) -> Bool,
  edit best: Pick?,
) {
  require units >= 1
  proved require are_stocked(@plan, lines)
  claim is_as_good(best, old best)
  claim if succeeds and variety >= min(products.size, units) {
    every more: List<Unit> {
      if more.size == units and are_from(@plan, more, products) {
        @covers(is_rival, best, spelled_out(lines) + more)
      }
    }
  }

  spec is_complete = variety >= min(products.size, units)
  for at, product in products {
    invariant is_as_good(best, old best)
    invariant if is_complete {
      every more: List<Unit> {
        if more.size == units
            and are_from(@plan, more, products)
            and not are_from(@plan, more, products[at..]) {
          @covers(is_rival, best, spelled_out(lines) + more)
        }
      }
    }

    spec before = best
    @try_first(product, products[at + 1..], variety, units, lines, is_rival, edit best)
    prove products[at..] == [product] + products[at + 1..]
    proof still_covers(self, is_rival, before, best)
  }

  prove every more: List<Unit> {
    if more.size == units { not are_from(@plan, more, products[products.size..]) }
  } by {
    prove more.has(more[0])
  }
}

// Tries the ways that have at least one unit of `first`, from all of them down to one.
fn Round.try_first(
  self,
  first: Product,
  others: [Product],
  variety: Int,
  units: Int,
  lines: [Line],
  is_rival: fn(OfferIndex) -> Bool,
  edit best: Pick?,
) {
  require units >= 1
  proved require are_stocked(@plan, lines)
  claim is_as_good(best, old best)
  claim if succeeds and variety >= min(others.size + 1, units) {
    every more: List<Unit> {
      if more.size == units
          and are_from(@plan, more, [first] + others)
          and not are_from(@plan, more, others) {
        @covers(is_rival, best, spelled_out(lines) + more)
      }
    }
  }

  alone = @plan.line(first, units)
  @try_pick(lines + [alone], is_rival, edit best)
  spec unit = unit_of(alone)
  proof all_of_first(self, is_rival, best, lines, alone)
  if variety == 1 {
    proof one_product_only(@plan, unit, others, units)
    return
  }

  for count in reverse 1..units {
    invariant is_as_good(best, old best)
    invariant if variety >= min(others.size + 1, units) {
      every more: List<Unit> {
        if more.size == units
            and are_from(@plan, more, [first] + others)
            and more.count_of(unit) >= count {
          @covers(is_rival, best, spelled_out(lines) + more)
        }
      }
    }

    spec before = best
    line = @plan.line(first, count)
    @try_each(others, variety - 1, units - count, lines + [line], is_rival, edit best)
    proof still_covers(self, is_rival, before, best)
    proof if variety >= min(others.size + 1, units) {
      some_of_first(self, is_rival, best, lines, line, others, units)
    }
  }

  proof first_is_there(@plan, unit, others)
}

fn Round.try_pick(self, lines: [Line], is_rival: fn(OfferIndex) -> Bool, edit best: Pick?) {
  proved require are_stocked(@plan, lines)
  claim is_as_good(best, old best)
  claim if succeeds { @covers(is_rival, best, spelled_out(lines)) }

  if lines.size >= 3 { Effort.count_tangled_pick(@offer) }

  lowest = counted_total(@plan, @offer, lines, is_rival)
  score = lowest - weight(lines, @cutoff)
  if best is none or (best is some(kept) and kept.score < score) {
    best = Pick { lines: copy lines, score }
  }

  proof pick_is_covered(self, is_rival, best, lines, units_of(lines), lowest)
}
