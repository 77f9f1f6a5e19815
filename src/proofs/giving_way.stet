// Proves that each withdrawal comes from a decided conflict.

part of giving_way

spec fn is_real(plan: Plan, date: time.Date, clash: Clash) -> Bool {
  runs(plan, clash.first, date)
    and runs(plan, clash.second, date)
    and clash.shared.size > 0
    and every product in clash.shared {
      plan.offers[clash.first].products.has(product)
        and plan.offers[clash.second].products.has(product)
    }
}

// What a decision asks for in one conflict.
spec fn settles(plan: Plan, decided: Decided, clash: Clash, one: Withdrawal) -> Bool {
  ((one.offer == clash.first and one.winner == clash.second)
      or (one.offer == clash.second and one.winner == clash.first))
    and plan.offers.get(one.offer) is some(loser)
    and plan.offers.get(one.winner) is some(winner)
    and decided.has((loser.id, winner.id))
    and match one.part {
      :whole => loser.deal is :mix(_)
      :products(lost) => loser.deal is :discount(_) and lost == clash.shared
    }
}

spec fn is_from(
  withdrawn: [Withdrawal],
  offer: OfferIndex,
  winner: OfferIndex,
  part: withdrawals.Part,
) -> Bool {
  match part {
    :whole => any one in withdrawn {
      one.offer == offer and one.winner == winner and one.part is :whole
    }
    :products(lost) => are_from(withdrawn, offer, winner, lost)
  }
}

spec fn are_from(
  withdrawn: [Withdrawal],
  offer: OfferIndex,
  winner: OfferIndex,
  products: [Product],
) -> Bool {
  (any one in withdrawn {
    one.offer == offer and one.winner == winner and one.part is :products(_)
  })
    and every product in products {
      any one in withdrawn {
        one.offer == offer
          and one.winner == winner
          and one.part is :products(lost)
          and lost.has(product)
      }
    }
}

proof fn settling_is_called_for(
  plan: Plan,
  date: time.Date,
  decided: Decided,
  clashes: [Clash],
  one: Withdrawal,
) {
  require every clash in clashes { is_real(plan, date, clash) }
  require any clash in clashes { settles(plan, decided, clash, one) }
  claim is_called_for(plan, date, decided, one)

  if clashes.first_where(clash => settles(plan, decided, clash, one)) is some(clash) {
    prove plan.offers[one.offer].products.has(clash.shared[0])
      and plan.offers[one.winner].products.has(clash.shared[0])
  }
}

proof fn overlap_is_real(plan: Plan, date: time.Date, needed: [Needed], clash: Clash) {
  require every wanted in needed { settle.is_offered(plan, date, wanted) }
  require settle.is_overlap(needed, clash.first, clash.second, clash.shared)
  claim is_real(plan, date, clash)
}
