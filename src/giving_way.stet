// Applies head office's decisions to one store's conflicts on one day, in rounds.

import time
import ./decisions { Decided }
import ./deals { Product }
import ./plan { OfferIndex, Plan }
import ./settle { Clash, Day }
import ./withdrawals { Withdrawal }

// `day` is how what's left was settled. `left` is none if nothing was withdrawn, to save a copy.
pub data Judged { withdrawn: List<Withdrawal>, left: Plan?, day: Day }

pub fn judge(plan: Plan, date: time.Date, decided: Decided) -> Judged {
  var day = settle.day(plan, date), left: Plan? = none, withdrawn = List<Withdrawal>()
  loop {
    due = due_now(plan, day.clashes, decided)
    if due.is_empty() { break }

    withdrawn = merged(withdrawn + due)
    smaller = withdrawals.subtract(plan, withdrawn)
    day = settle.day(smaller, date)
    left = smaller
  }

  // An offer that's wholly withdrawn hasn't been dropped.
  if left is some(smaller) {
    day.dropped.retain(dropped => {
      plan.offers[dropped.offer].products.is_empty()
        or not smaller.offers[dropped.offer].products.is_empty()
    })
  }

  Judged { withdrawn, left, day }
}

// One round's withdrawals. A conflict waits if its winner has to give way in another. The decisions
// have no circle, so they can't all wait.
fn due_now(plan: Plan, clashes: [Clash], decided: Decided) -> List<Withdrawal> {
  called_for = clashes.filter_map(clash => withdrawal_for(plan, clash, decided))
  losers = Set.of(called_for.map(one => one.offer))
  called_for.filter(one => not losers.has(one.winner))
}

fn withdrawal_for(plan: Plan, clash: Clash, decided: Decided) -> Withdrawal? {
  for (offer, winner) in [(clash.first, clash.second), (clash.second, clash.first)] {
    if decided.has((plan.offers[offer].id, plan.offers[winner].id)) {
      part: withdrawals.Part = if plan.is_mix(offer) { :whole } else { :products(clash.shared) }
      return Withdrawal { offer, winner, part }
    }
  }

  none
}

// A discount may lose more products to the same winner in a later round.
fn merged(withdrawn: [Withdrawal]) -> List<Withdrawal> {
  var whole = List<Withdrawal>(), lost = Map<(OfferIndex, OfferIndex), List<Product>>()
  for one in withdrawn {
    match one.part {
      :whole => whole.push(one)
      :products(products) => lost.get_or_insert((one.offer, one.winner), []).extend(products)
    }
  }

  whole + lost.map(((offer, winner), products) => {
    Withdrawal { offer, winner, part: :products(products.sorted()) }
  })
}
