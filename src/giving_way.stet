// Applies head office's decisions to one store's conflicts on one day, in rounds.

part proofs/giving_way

import time
import ./advertised { runs }
import ./decisions { Decided }
import ./deals { Product }
import ./plan { OfferIndex, Plan }
import ./settle { Clash, Day, Needed }
import ./withdrawals { Withdrawal, is_left }

// `day` is how what's left was settled. `left` is none if nothing was withdrawn, to save a copy.
pub data Judged { withdrawn: List<Withdrawal>, left: Plan?, day: Day }

pub spec fn Judged.plan_left(self, plan: Plan) -> Plan {
  if @left is some(left) { left } else { plan }
}

pub fn judge(plan: Plan, date: time.Date, decided: Decided) -> Judged {
  // What's left is the plan less just these withdrawals, and nobody pays more than it promises.
  claim if succeeds { is_left(result.plan_left(plan), plan, result.withdrawn) }
  claim if succeeds {
    keeps_prices(result.plan_left(plan), date, result.day.needed)
  }

  // An offer only gives way by a decision, to a winner that wants the same products that day.
  claim if succeeds {
    every one in result.withdrawn { is_called_for(plan, date, decided, one) }
  }

  // The two were in conflict in one of the day's rounds.
  claim if succeeds {
    every one in result.withdrawn {
      any settle.day(_, settled) returned round {
        settled == date and have_clashed(round.clashes, one.offer, one.winner)
      }
    }
  }

  var day = settle.day(plan, date), left: Plan? = none, withdrawn = List<Withdrawal>()
  loop {
    invariant every one in withdrawn { is_called_for(plan, date, decided, one) }
    invariant any settle.day(_, settled) returned round {
      settled == date and round.clashes == day.clashes
    }

    due = due_now(plan, day.clashes, decided)
    if due.is_empty() { break }

    prove every one in due { is_called_for(plan, date, decided, one) } by {
      settling_is_called_for(plan, date, decided, day.clashes, one)
    }

    prove every one in withdrawn + due { is_called_for(plan, date, decided, one) }
    withdrawn = merged(withdrawn + due)
    prove every one in withdrawn { is_called_for(plan, date, decided, one) }
    smaller = withdrawals.subtract(plan, withdrawn)
    day = settle.day(smaller, date)
    prove every clash in day.clashes { is_real(smaller, date, clash) } by {
      overlap_is_real(smaller, date, day.needed, clash)
    }

    prove every clash in day.clashes { is_real(plan, date, clash) }
    left = smaller
  }

  // An offer that's wholly withdrawn hasn't been dropped.
  if left is some(smaller) {
    day.dropped.retain(dropped => {
      plan.offers[dropped.offer].products.is_empty()
        or not smaller.offers[dropped.offer].products.is_empty()
    })
  }

  Judged { withdrawn, left, day }
}

pub spec fn keeps_prices(plan: Plan, date: time.Date, needed: [Needed]) -> Bool {
  settle.keeps_mixes(plan, date, needed) and every product, shelf in plan.shelf {
    settle.has_best_discount(plan, date, needed, product, shelf)
  }
}

// Head office decided it, and both offers run that day. A mix-and-match goes whole, and shares a
// product with its winner. A discount loses only products that it shares.
pub spec fn is_called_for(plan: Plan, date: time.Date, decided: Decided, one: Withdrawal) -> Bool {
  runs(plan, one.offer, date)
    and runs(plan, one.winner, date)
    and decided.has((plan.offers[one.offer].id, plan.offers[one.winner].id))
    and (one.part is :whole) == (plan.offers[one.offer].deal is :mix(_))
    and match one.part {
      :whole => any product in plan.offers[one.offer].products {
        plan.offers[one.winner].products.has(product)
      }
      :products(lost) => every product in lost {
        plan.offers[one.offer].products.has(product)
          and plan.offers[one.winner].products.has(product)
      }
    }
}

spec fn have_clashed(clashes: [Clash], one: OfferIndex, other: OfferIndex) -> Bool {
  any clash in clashes {
    (clash.first == one and clash.second == other) or (clash.first == other and clash.second == one)
  }
}

// One round's withdrawals. A conflict waits if its winner has to give way in another. The decisions
// have no circle, so they can't all wait.
fn due_now(plan: Plan, clashes: [Clash], decided: Decided) -> List<Withdrawal> {
  claim every one in result {
    any clash in clashes { settles(plan, decided, clash, one) }
  }

  // Nothing gives way to an offer that loses something in the same round.
  claim every one in result {
    every other in result { one.winner != other.offer }
  }

  called_for = clashes.filter_map(clash => withdrawal_for(plan, clash, decided))
  losers = Set.of(called_for.map(one => one.offer))
  called_for.filter(one => not losers.has(one.winner))
}

fn withdrawal_for(plan: Plan, clash: Clash, decided: Decided) -> Withdrawal? {
  claim if result is some(one) { settles(plan, decided, clash, one) }

  for (offer, winner) in [(clash.first, clash.second), (clash.second, clash.first)] {
    if decided.has((plan.offers[offer].id, plan.offers[winner].id)) {
      part: withdrawals.Part = if plan.is_mix(offer) { :whole } else { :products(clash.shared) }
      return Withdrawal { offer, winner, part }
    }
  }

  none
}

// A discount may lose more products to the same winner in a later round.
fn merged(withdrawn: [Withdrawal]) -> List<Withdrawal> {
  claim every one in result { is_from(withdrawn, one.offer, one.winner, one.part) }

  var whole = List<Withdrawal>(), lost = Map<(OfferIndex, OfferIndex), List<Product>>()
  for one in withdrawn {
    invariant every kept in whole { kept.part is :whole and withdrawn.has(kept) }
    invariant every pair, products in lost { are_from(withdrawn, pair.0, pair.1, products) }

    match one.part {
      :whole => whole.push(one)
      :products(products) => lost.get_or_insert((one.offer, one.winner), []).extend(products)
    }
  }

  whole + lost.map(((offer, winner), products) => {
    Withdrawal { offer, winner, part: :products(products.sorted()) }
  })
}
