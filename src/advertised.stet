// The price that customers are promised: the lowest total that the offers allow, with each unit in
// one offer at most. This knows nothing of groups or files.

part proofs/advertised

import time
import ./checkout { Basket, Line }
import ./deals { Price, Product, Reais }
import ./effort
import ./plan { OfferIndex, Plan }
import ./proofs/in_order {
  cost_in_order, count_up, in_order_is_no_dearer, is_in, units_in, whole_sets_leave_none_over,
}
import ./ways {
  Bought, MixOffer, Unit, Use, buys, charge, cost, has_whole_sets, is_allowed, is_lowest, units_of,
  users,
}

pub fn price(plan: Plan, basket: Basket) -> Reais {
  // It's the lowest total of all the ways to use the offers that run on the basket's day.
  claim is_lowest(plan, units_of(basket.lines), at => runs(plan, at, basket.day), result)

  lowest_total(plan, basket.lines, at => plan.offers[at].runs_on(basket.day))
}

pub spec fn runs(plan: Plan, at: OfferIndex, day: time.Date) -> Bool {
  plan.offers.get(at) is some(offer) and offer.first <= day <= offer.last
}

// What one unit costs outside any set.
pub fn price_alone(plan: Plan, product: Product, may_use: fn(OfferIndex) -> Bool) -> Reais {
  claim plan.shelf.get(product) is some(shelf)
    and is_lowest_alone(plan, Unit { product, shelf }, may_use, result)

  lowest_alone(plan, Unit { product, shelf: plan.price_of(product) }, may_use)
}

fn lowest_alone(plan: Plan, unit: Unit, may_use: fn(OfferIndex) -> Bool) -> Reais {
  claim is_lowest_alone(plan, unit, may_use, result)

  var lowest: Reais = unit.shelf
  spec var best: Use = :full_price
  named = plan.offers_of(unit.product)
  for turn, at in named {
    invariant is_alone(plan, Bought { unit, use: best }, may_use)
      and charge(Bought { unit, use: best }, 0) == lowest.units
    invariant lowest <= unit.shelf
    invariant every done in 0..turn {
      if plan.offers[named[done]].deal is :discount(discount) and may_use(named[done]) {
        lowest <= discount.unit_price(unit.shelf)
      }
    }

    if plan.offers[at].deal is :discount(discount) and may_use(at) {
      spec best = if discount.unit_price(unit.shelf) < lowest {
        :discounted(at, discount)
      } else {
        best
      }

      lowest = min(lowest, discount.unit_price(unit.shelf))
    }
  }

  lowest
}

// How many units are in the unfinished set of each mix-and-match offer.
type Filled = List<Int>
type Totals = Map<Filled, Reais>

pub fn lowest_total(plan: Plan, lines: [Line], may_use: fn(OfferIndex) -> Bool) -> Reais {
  claim is_lowest(plan, units_of(lines), may_use, result)

  priced(plan, lines, may_use).total
}

// `steps` is the work that it took to find the total, as src/effort.stet measures it.
pub data Priced { total: Reais, steps: Int }

// An offer does best by making sets from its dearest units down. So this takes the units in that
// order, and keeps the lowest total so far for each way that sets can be left unfinished.
pub fn priced(plan: Plan, lines: [Line], may_use: fn(OfferIndex) -> Bool) -> Priced {
  claim is_lowest(plan, units_of(lines), may_use, result.total)

  units = units_of(lines)
  mixes = mixes_for(plan, lines, may_use)
  if mixes.size == 1 and mixes[0].mix.size <= largest_listed_set {
    total = with_one_mix(plan, units, mixes, may_use)
    return Priced { total, steps: effort.steps_to_price_by_list(units.size) }
  }

  none_filled: Filled = List.filled(mixes.size, 0)
  var totals: Totals = Map(), steps = 0
  totals[none_filled] = 0.00
  proof at_the_start(plan, units, may_use, mixes, totals, none_filled)

  for at, unit in units {
    invariant misses_no_way(plan, units, may_use, mixes, totals, at)
    invariant has_only_ways(plan, units, may_use, mixes, totals, at)

    step = step_for(plan, unit, mixes, units.size - at - 1, may_use)
    next = step.advance(totals)
    proof step_misses_no_way(plan, units, may_use, step, totals, next, at)
    proof step_has_only_ways(plan, units, may_use, step, totals, next, at)
    steps += 1 + next.size
    totals = next
  }

  lowest = totals.get(none_filled) else panic("a basket can always be bought without any sets")
  proof at_the_end(plan, units, may_use, mixes, totals, none_filled, lowest)
  Priced { total: lowest, steps }
}

// The list keeps even the sets that can't be finished, so it can be slower for a larger set.
const largest_listed_set = 16

// The same, but with a list for its table, which is several times quicker. A search prices millions
// of baskets of one brand.
fn with_one_mix(
  plan: Plan,
  units: [Unit],
  mixes: [MixOffer],
  may_use: fn(OfferIndex) -> Bool,
) -> Reais {
  require mixes.size == 1
  claim if suits_list(plan, units, may_use, mixes) { is_lowest(plan, units, may_use, result) }

  var totals: List<Reais> = [0.00]
  proof list_at_the_start(plan, units, may_use, mixes, totals)

  for at, unit in units {
    invariant 1 <= totals.size <= mixes[0].mix.size
    invariant if suits_list(plan, units, may_use, mixes) {
      list_misses_no_way(plan, units, may_use, mixes, totals, at)
        and list_has_only_ways(plan, units, may_use, mixes, totals, at)
    }

    step = step_for(plan, unit, mixes, units.size - at - 1, may_use)
    next = step.advance_list(totals)
    proof if suits_list(plan, units, may_use, mixes) {
      list_step_misses_no_way(plan, units, may_use, step, totals, next, at)
      list_step_has_only_ways(plan, units, may_use, step, totals, next, at)
    }

    totals = next
  }

  prove units[..units.size] == units
  proof if suits_list(plan, units, may_use, mixes) {
    finished_entry_is_lowest(plan, units, may_use, mixes, [0], totals[0])
  }

  totals[0]
}

fn mixes_for(plan: Plan, lines: [Line], may_use: fn(OfferIndex) -> Bool) -> List<MixOffer> {
  claim are_usable(plan, result, may_use)
  claim every line in lines { has_mixes_of(plan, result, may_use, line.product) }

  var mixes = List<MixOffer>()
  for turn, line in lines {
    invariant are_usable(plan, mixes, may_use)
    invariant every done in 0..turn { has_mixes_of(plan, mixes, may_use, lines[done].product) }

    named = plan.offers_of(line.product)
    for place, at in named {
      invariant are_usable(plan, mixes, may_use)
      invariant every done in 0..turn { has_mixes_of(plan, mixes, may_use, lines[done].product) }
      invariant every done in 0..place {
        if plan.offers[named[done]].deal is :mix(mix) and may_use(named[done]) {
          mixes.has(MixOffer { at: named[done], mix })
        }
      }

      if plan.offers[at].deal is :mix(mix) and may_use(at) {
        mixes.push_unique(MixOffer { at, mix })
      }
    }
  }

  mixes
}

// The choices for one unit. `offers` are those that name its product.
type Step { mixes: [MixOffer], offers: [OfferIndex], shelf: Price, alone: Reais, units_left: Int }

fn step_for(
  plan: Plan,
  unit: Unit,
  mixes: [MixOffer],
  units_left: Int,
  may_use: fn(OfferIndex) -> Bool,
) -> Step {
  Step {
    mixes,
    offers: plan.offers_of(unit.product),
    shelf: unit.shelf,
    alone: lowest_alone(plan, unit, may_use),
    units_left,
  }
}

// With one offer, `totals` has the lowest total for each number of units in its unfinished set.
fn Step.advance_list(self, totals: [Reais]) -> List<Reais> {
  require @mixes.size == 1, 1 <= totals.size <= @mixes[0].mix.size
  claim totals.size <= result.size <= @mixes[0].mix.size
  claim @is_list_step(totals, result, totals.size)

  offer = @mixes[0]
  var next = totals.map(total => total + @alone)
  if not @offers.has(offer.at) { return next }

  for filled, total in totals {
    invariant totals.size <= next.size <= offer.mix.size

    // The unit has joined a set in each of the entries so far.
    invariant @is_list_step(totals, next, filled)

    joined = (filled + 1) % offer.mix.size
    more = total + offer.mix.share(filled, @shelf)
    if joined == next.size { next.push(more) } else { next[joined] = min(next[joined], more) }
  }

  next
}

fn Step.advance(self, totals: Totals) -> Totals {
  claim @tries_all(totals, result) and @invents_none(totals, result)

  var next: Totals = Map()
  for filled, total in totals {
    invariant every done, its_total in totals {
      if not _rest.has(done) { @tries_all_from(done, its_total, next) }
    }

    @branch(edit next, filled, total)
  }

  next
}

// Adds each choice that leaves enough units to finish the sets.
fn Step.branch(self, edit next: Totals, filled: Filled, total: Reais) {
  claim @tries_all_from(filled, total, next)
  claim is_no_worse(next, old next)
  claim every key, value in next {
    (old next).get(key) == value or @leads_to(filled, total, key, value)
  }

  if @can_finish(filled) { keep_lower(edit next, filled, total + @alone) }

  for slot, offer in @mixes {
    invariant @tries(filled, total, none, next)
    invariant every done in 0..slot { @tries(filled, total, some(done), next) }

    if not @offers.has(offer.at) { continue }
    var joined = copy filled
    joined[slot] = (filled[slot] + 1) % offer.mix.size
    prove joined == after(@mixes, filled, some(slot))
    if not @can_finish(joined) { continue }
    more = total + offer.mix.share(filled[slot], @shelf)
    keep_lower(edit next, joined, more)
  }
}

fn Step.can_finish(self, filled: [Int]) -> Bool {
  claim result == (units_missing(@mixes, filled) <= @units_left)

  var missing = 0
  for slot, offer in @mixes {
    if filled[slot] > 0 { missing += offer.mix.size - filled[slot] }
  }

  missing <= @units_left
}

fn keep_lower(edit totals: Totals, take filled: Filled, total: Reais) {
  claim has_at_most(totals, old filled, total.units) and is_no_worse(totals, old totals)
  claim every key, value in totals {
    (old totals).get(key) == value or (key == old filled and value == total)
  }

  edit lowest = totals.get_or_insert(filled, total)
  lowest = min(lowest, total)
}
