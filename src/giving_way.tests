import ./deals { OfferId }
import ./model { crowded_plan, model_rounds, random_decisions, random_plan }
import ./plan { Offer }
import ./samples {
  grape, juice_plan, lime, mango, march, offer, orange, pay_for, percent_off, special,
}
import ./settle { Dropped }

// Each decision has the offer that gives way, and then the winner.
fn judged(offers: [Offer], decided: [(OfferId, OfferId)]) -> Judged {
  judge(juice_plan(copy offers), march(1), Set.of(decided))
}

fn loses(offer: OfferIndex, winner: OfferIndex, products: [Product]) -> Withdrawal {
  Withdrawal { offer, winner, part: :products(copy products) }
}

fn goes(offer: OfferIndex, winner: OfferIndex) -> Withdrawal {
  Withdrawal { offer, winner, part: :whole }
}

test "a discount loses just the shared products, and a mix-and-match goes whole" {
  offers = [offer(1, pay_for(3, 2), [orange, grape]), offer(2, percent_off(10), [grape, lime])]
  discount = judged(offers, [(2, 1)])
  expect discount.withdrawn == [loses(1, 0, [grape])]
  expect discount.day.needed
    == [Needed { offer: 0, products: [orange, grape] }, Needed { offer: 1, products: [lime] }]

  mix = judged(offers, [(1, 2)])
  expect mix.withdrawn == [goes(0, 1)]
  expect mix.day
    == Day { needed: [Needed { offer: 1, products: [grape, lime] }], dropped: [], clashes: [] }
}

test "an offer doesn't give way to one that it only overlaps" {
  offers = [offer(1, pay_for(3, 2), [grape]), offer(2, percent_off(50), [grape])]
  result = judged(offers, [(2, 1)])
  expect result.withdrawn == [] and result.day.dropped == [Dropped { offer: 0, beaten_by: [1] }]
}

test "a conflict waits if its winner has to give way, even in one that's waiting too" {
  chain = [
    offer(1, percent_off(10), [orange]),
    offer(2, pay_for(3, 2), [orange, grape]),
    offer(3, pay_for(3, 2), [grape, mango]),
    offer(4, percent_off(10), [mango]),
  ]
  expect judged(chain, [(1, 2), (2, 3)]).withdrawn == [goes(1, 2)]
  expect judged(chain, [(1, 2), (2, 3), (3, 4)]).withdrawn == [goes(2, 3), loses(0, 1, [orange])]

  // Once 3 has gone, 2 gives way to 5, which 3 had beaten. So 1 was right to wait.
  longer = [
    offer(1, percent_off(10), [orange]),
    offer(2, pay_for(3, 2), [orange, grape]),
    offer(3, pay_for(2, 1), [grape, mango]),
    offer(4, percent_off(10), [mango]),
    offer(5, pay_for(2, 1), [grape]),
  ]
  expect judged(longer, [(1, 2), (2, 3), (3, 4), (2, 5)]).withdrawn == [goes(2, 3), goes(1, 4)]
}

test "a beaten offer comes back, and may lose more to the same winner" {
  offers = [
    offer(1, pay_for(3, 2), [orange, grape]),
    offer(2, percent_off(10), [orange, grape]),
    offer(3, special(5.00), [orange]),
  ]
  expect judged(offers, [(3, 1), (2, 1)]).withdrawn
    == [loses(1, 0, [orange, grape]), loses(2, 0, [orange])]
  expect judged(offers, [(3, 1)]).day.clashes
    == [Clash { first: 0, second: 1, shared: [orange, grape] }]
}

test "a withdrawal stands though its winner goes in a later round" {
  offers = [
    offer(1, pay_for(3, 2), [orange, grape]),
    offer(2, percent_off(20), [grape]),
    offer(3, percent_off(10), [grape]),
  ]
  result = judged(offers, [(2, 1), (1, 3)])
  expect result.withdrawn == [goes(0, 2), loses(1, 0, [grape])]
  expect result.day.needed == [Needed { offer: 2, products: [grape] }]
}

test "an offer gives way to all of a round's winners" {
  offers = [
    offer(1, pay_for(3, 2), [orange, grape]),
    offer(2, percent_off(10), [orange]),
    offer(3, percent_off(10), [grape]),
  ]
  expect judged(offers, [(1, 2), (1, 3)]).withdrawn == [goes(0, 1), goes(0, 2)]
}

test "what's left of a discount can be dropped, as can an offer that the store never had" {
  offers = [
    offer(1, pay_for(3, 2), [orange, grape]),
    offer(2, percent_off(10), [grape, lime]),
    offer(3, percent_off(20), [lime]),
    offer(4, percent_off(20), [999]),
  ]
  expect judged(offers, [(2, 1)]).day.dropped
    == [Dropped { offer: 1, beaten_by: [2] }, Dropped { offer: 3, beaten_by: [] }]
}

test "a day's withdrawals are the model's" (seed: u64) {
  plan = each(random_plan(seed, days: 2), crowded_plan(seed, days: 2))
  decided = random_decisions(plan, seed)
  found = judge(plan, march(1), decided).withdrawn.flat_map(one => {
    loser = plan.offers[one.offer]
    products = if one.part is :products(lost) { lost } else { loser.products.keys() }
    products.map(product => (loser.id, plan.offers[one.winner].id, product))
  })

  expect found.sorted() == model_rounds(plan, march(1), decided).lost.sorted()
}
