// Selects the mix-and-match offers to keep on one day. With the day's discounts, they charge what
// all the offers would for every basket, and none of them could be left out.

part proofs/selection

import time
import ./advantage { matches_every_set }
import ./advertised { price_alone, runs }
import ./deals { Product, SetSize }
import ./effort { Effort }
import ./plan { OfferIndex, Plan }
import ./proofs/buying { buy_item, buy_with_match, match_in_turn, match_items, more_offers_match }
import ./receipts { Item, are_matched, can_buy, is_item, price_of }

pub type Kept = Set<OfferIndex>

// Whatever the day's offers let a customer buy, its discounts and the kept offers do for no more.
pub spec fn is_enough(plan: Plan, date: time.Date, kept: Kept) -> Bool {
  are_matched(plan, at => runs(plan, at, date), at => is_selected(plan, date, kept, at))
}

// One of the day's discounts, or a mix-and-match that hasn't been dropped.
pub spec fn is_selected(plan: Plan, date: time.Date, kept: Kept, at: OfferIndex) -> Bool {
  runs(plan, at, date) and (plan.offers[at].deal is :discount(_) or kept.has(at))
}

// Small sets go first, since they're quick to judge and leave the large ones fewer rivals. Later
// offers go before earlier ones, so that the earlier of two equals is kept.
pub fn of(plan: Plan, date: time.Date) -> Kept {
  claim if succeeds { is_enough(plan, date, result) }

  var mixes = List<(Int, OfferIndex)>(), kept: Kept = Set()
  for at, offer in plan.offers {
    invariant every done in 0..at {
      if runs(plan, done, date) { is_selected(plan, date, kept, done) }
    }

    if offer.deal is :mix(mix) and offer.runs_on(date) {
      mixes.push((mix.size, at))
      kept.add(at)
    }
  }

  // Nothing has been dropped yet.
  proof more_offers_match(plan, at => runs(plan, at, date), at => is_selected(plan, date, kept, at))

  in_turn = mixes.sorted_by(((size, at)) => (size, -at)).map(((_, at)) => at)
  drop_beaten(plan, date, edit kept, in_turn)
  kept
}

// Offers are dropped one at a time, so that two equal ones can't each excuse the other.
fn drop_beaten(plan: Plan, date: time.Date, edit kept: Kept, in_turn: [OfferIndex]) {
  proved require is_enough(plan, date, kept)
  claim if succeeds { is_enough(plan, date, kept) }

  for at in in_turn {
    if kept.has(at) and is_beaten(plan, date, kept, at) {
      spec before = kept
      kept.swap_remove(at)
      proof dropping_costs_nothing(plan, date, before, at, kept)
    }
  }
}

// Whether the discounts and the other kept offers match this one on every basket.
fn is_beaten(plan: Plan, date: time.Date, kept: Kept, at: OfferIndex) -> Bool {
  claim if succeeds and result { is_matched(plan, date, kept, at) }

  :mix(mix) = plan.offers[at].deal else return false
  found = advantage.find(plan, at, mix, other => {
    other != at and plan.offers[other].runs_on(date) and (not plan.is_mix(other) or kept.has(other))
  })

  found is none
}

// An offer in a clash may only be needed because its equal was dropped in its place. This swaps
// such offers until no contested product can be in fewer groups, unless another is in more.
pub fn eased(plan: Plan, date: time.Date, take kept: Kept, contested: [Product]) -> Kept {
  proved require is_enough(plan, date, kept)
  claim if succeeds { is_enough(plan, date, result) }

  involved =
    Set.of(contested.flat_map(product => plan.offers_of(product).filter(at => kept.has(at))))
  fixed = involved.filter(at => swapped_out(plan, date, kept, Set(), at) is none)

  // What can't be done for a product can't be done for another that has the same offers.
  var stuck = Set<List<OfferIndex>>()
  for product in contested {
    offers = plan.offers_of(product)
    while not stuck.has(offers) and groups_for(plan, date, kept, product) > 1 {
      search = Search { plan, date, fixed, start: kept, target: product }
      Effort.start_swapping()
      match search.relieve(kept, Set(), [], product) {
        some(better) => kept = better
        none => stuck.add(offers)
      }
    }
  }

  kept
}

// A search for a selection that has the target in fewer groups than `start` has, and that makes no
// clash worse. Every selection needs the offers that are `fixed`.
type Search {
  plan: read Plan,
  date: time.Date,
  fixed: read Kept,
  start: read Kept,
  target: Product,
}

// Any answer has to do without one of the crowded product's offers, so this tries each in turn. The
// ones that are `gone` may not come back. Doing without the `tried` ones has led to no answer.
fn Search.relieve(self, kept: Kept, gone: Kept, tried: [OfferIndex], crowded: Product) -> Kept? {
  proved require is_enough(@plan, @date, kept)
  claim if succeeds and result is some(found) { is_enough(@plan, @date, found) }

  // Every swap is counted towards the limit, and none is made beyond it, so one store can't hold up
  // the whole run.
  claim swapped_out.calls.size == Effort.count_swap.calls.count(call => call.result is not none)
  claim Effort.start_swapping never called

  choices =
    @plan.offers_of(crowded).filter(at => kept.has(at) and not @fixed.has(at) and not tried.has(at))
  for turn, at in choices {
    Effort.count_swap(at)
    next = swapped_out(@plan, @date, kept, gone, at) else continue
    still_crowded = @crowded_product(next) else return next
    found = @relieve(next, Set.of(gone.keys() + [at]), tried + choices[..turn], still_crowded)
    if found is not none { return found }
  }

  none
}

fn Search.crowded_product(self, kept: Kept) -> Product? {
  if groups_for(@plan, @date, kept, @target) >= groups_for(@plan, @date, @start, @target) {
    return @target
  }

  for at in kept.difference(@start) {
    for product in @plan.offers[at].products {
      room = max(groups_for(@plan, @date, @start, product), 1)
      if groups_for(@plan, @date, kept, product) > room { return product }
    }
  }

  none
}

// Drops a kept offer by bringing back others, if any can stand in for it. A copy of it would be no
// better.
fn swapped_out(plan: Plan, date: time.Date, kept: Kept, gone: Kept, at: OfferIndex) -> Kept? {
  proved require is_enough(plan, date, kept)
  claim if succeeds and result is some(found) { is_enough(plan, date, found) }

  stand_ins = peers(plan, date, at).filter(other => {
    not kept.has(other) and not gone.has(other) and not is_copy(plan, at, other)
  })

  if stand_ins.is_empty() { return none }

  var next = Set.of(kept.keys() + stand_ins)
  proof keeping_more_costs_nothing(plan, date, kept, next)
  drop_beaten(plan, date, edit next, [at])
  if next.has(at) { return none }

  drop_beaten(plan, date, edit next, stand_ins)
  for back in stand_ins.filter(other => next.has(other)) {
    drop_beaten(plan, date, edit next, peers(plan, date, back))
  }

  next
}

// The day's overlapping offers with the same size of set, latest first. No others can stand in for
// an offer: a larger set doesn't fit in its own, and a smaller one was dropped without its help.
fn peers(plan: Plan, date: time.Date, at: OfferIndex) -> List<OfferIndex> {
  plan.overlapping(at).reversed().filter(other => {
    set_size(plan, other) == set_size(plan, at) and plan.offers[other].runs_on(date)
  })
}

fn set_size(plan: Plan, at: OfferIndex) -> SetSize? {
  if plan.offers[at].deal is :mix(mix) { mix.size } else { none }
}

fn is_copy(plan: Plan, at: OfferIndex, other: OfferIndex) -> Bool {
  plan.offers[at].deal == plan.offers[other].deal
    and plan.offers[at].products == plan.offers[other].products
}

// How many groups want this product. Its discounts need one between them, if any saves something.
fn groups_for(plan: Plan, date: time.Date, kept: Kept, product: Product) -> Int {
  alone = price_alone(plan, product, at => plan.offers[at].runs_on(date))
  plan.offers_of(product).count(at => kept.has(at)) + Int(alone < plan.price_of(product))
}
