// Selects the mix-and-match offers to keep on one day. With the day's discounts, they charge what
// all the offers would for every basket, and none of them could be left out.

import time
import ./advantage
import ./advertised { price_alone }
import ./deals { Product, SetSize }
import ./plan { OfferIndex, Plan }

pub type Kept = Set<OfferIndex>

// Small sets go first, since they're quick to judge and leave the large ones fewer rivals. Later
// offers go before earlier ones, so that the earlier of two equals is kept.
pub fn of(plan: Plan, date: time.Date) -> Kept {
  var mixes = List<(Int, OfferIndex)>()
  for at, offer in plan.offers {
    if offer.deal is :mix(mix) and offer.runs_on(date) { mixes.push((mix.size, at)) }
  }

  in_turn = mixes.sorted_by(((size, at)) => (size, -at)).map(((_, at)) => at)
  var kept = Set.of(in_turn)
  drop_beaten(plan, date, edit kept, in_turn)
  kept
}

// Offers are dropped one at a time, so that two equal ones can't each excuse the other.
fn drop_beaten(plan: Plan, date: time.Date, edit kept: Kept, in_turn: [OfferIndex]) {
  for at in in_turn {
    if kept.has(at) and is_beaten(plan, date, kept, at) { kept.swap_remove(at) }
  }
}

// Whether the discounts and the other kept offers match this one on every basket.
fn is_beaten(plan: Plan, date: time.Date, kept: Kept, at: OfferIndex) -> Bool {
  :mix(mix) = plan.offers[at].deal else return false
  found = advantage.find(plan, at, mix, other => {
    if plan.is_mix(other) {
      other != at and kept.has(other)
    } else {
      plan.offers[other].runs_on(date)
    }
  })

  found is none
}

// An offer in a clash may only be needed because its equal was dropped in its place. This swaps
// such offers until no contested product can be in fewer groups, unless another is in more.
pub fn eased(plan: Plan, date: time.Date, take kept: Kept, contested: [Product]) -> Kept {
  involved =
    Set.of(contested.flat_map(product => plan.offers_of(product).filter(at => kept.has(at))))
  fixed = involved.filter(at => swapped_out(plan, date, kept, Set(), at) is none)

  // What can't be done for a product can't be done for another that has the same offers.
  var stuck = Set<List<OfferIndex>>()
  for product in contested {
    offers = plan.offers_of(product)
    while not stuck.has(offers) and groups_for(plan, date, kept, product) > 1 {
      search = Search { plan, date, fixed, start: kept, target: product }
      match search.relieve(kept, Set(), product) {
        some(better) => kept = better
        none => stuck.add(offers)
      }
    }
  }

  kept
}

// A search for a selection that has the target in fewer groups than `start` has, and that makes no
// clash worse. Every selection needs the offers that are `fixed`.
type Search {
  plan: read Plan,
  date: time.Date,
  fixed: read Kept,
  start: read Kept,
  target: Product,
}

// Any answer has to do without one of the crowded product's offers, so this tries each in turn. The
// ones that are `gone` may not come back.
fn Search.relieve(self, kept: Kept, gone: Kept, crowded: Product) -> Kept? {
  for at in @plan.offers_of(crowded) {
    if not kept.has(at) or @fixed.has(at) { continue }
    next = swapped_out(@plan, @date, kept, gone, at) else continue
    still_crowded = @crowded_product(next) else return next
    if @relieve(next, Set.of(gone.keys() + [at]), still_crowded) is some(found) { return found }
  }

  none
}

fn Search.crowded_product(self, kept: Kept) -> Product? {
  if groups_for(@plan, @date, kept, @target) >= groups_for(@plan, @date, @start, @target) {
    return @target
  }

  for at in kept.difference(@start) {
    for product in @plan.offers[at].products {
      room = max(groups_for(@plan, @date, @start, product), 1)
      if groups_for(@plan, @date, kept, product) > room { return product }
    }
  }

  none
}

// Drops a kept offer by bringing back others, if any can stand in for it. A copy of it would be no
// better.
fn swapped_out(plan: Plan, date: time.Date, kept: Kept, gone: Kept, at: OfferIndex) -> Kept? {
  stand_ins = peers(plan, date, at).filter(other => {
    not kept.has(other) and not gone.has(other) and not is_copy(plan, at, other)
  })

  if stand_ins.is_empty() { return none }

  var next = Set.of(kept.keys() + stand_ins)
  drop_beaten(plan, date, edit next, [at])
  if next.has(at) { return none }

  drop_beaten(plan, date, edit next, stand_ins)
  for back in stand_ins.filter(other => next.has(other)) {
    drop_beaten(plan, date, edit next, peers(plan, date, back))
  }

  next
}

// The day's overlapping offers with the same size of set, latest first. No others can stand in for
// an offer: a larger set doesn't fit in its own, and a smaller one was dropped without its help.
fn peers(plan: Plan, date: time.Date, at: OfferIndex) -> List<OfferIndex> {
  plan.overlapping(at).reversed().filter(other => {
    set_size(plan, other) == set_size(plan, at) and plan.offers[other].runs_on(date)
  })
}

fn set_size(plan: Plan, at: OfferIndex) -> SetSize? {
  if plan.offers[at].deal is :mix(mix) { mix.size } else { none }
}

fn is_copy(plan: Plan, at: OfferIndex, other: OfferIndex) -> Bool {
  plan.offers[at].deal == plan.offers[other].deal
    and plan.offers[at].products == plan.offers[other].products
}

// How many groups want this product. Its discounts need one between them, if any saves something.
fn groups_for(plan: Plan, date: time.Date, kept: Kept, product: Product) -> Int {
  alone = price_alone(plan, product, at => plan.offers[at].runs_on(date))
  plan.offers_of(product).count(at => kept.has(at)) + Int(alone < plan.price_of(product))
}
