// Proves that each change to the kept offers leaves every basket's price as it was.

part of selection

spec fn is_matched(plan: Plan, date: time.Date, kept: Kept, at: OfferIndex) -> Bool {
  plan.offers.get(at)?.deal is some(:mix(mix))
    and matches_every_set(
      plan,
      at,
      mix,
      other => other != at and is_selected(plan, date, kept, other),
    )
}

proof fn dropping_costs_nothing(
  plan: Plan,
  date: time.Date,
  kept: Kept,
  dropped: OfferIndex,
  rest: Kept,
) {
  require is_enough(plan, date, kept), is_matched(plan, date, kept, dropped)
  require every at: OfferIndex { rest.has(at) == (kept.has(at) and at != dropped) }
  claim is_enough(plan, date, rest)

  more_offers_match(
    plan,
    at => at != dropped and is_selected(plan, date, kept, at),
    at => is_selected(plan, date, rest, at),
  )
  prove every item: Item {
    if is_item(plan, at => is_selected(plan, date, kept, at), item) {
      can_buy(plan, at => is_selected(plan, date, rest, at), item.units, price_of(item))
    }
  } by {
    prove item.units.has(item.units[0])
    if item.use is :in_set(offer, _) and offer.at == dropped {
      buy_with_match(
        plan,
        at => at != dropped and is_selected(plan, date, kept, at),
        at => is_selected(plan, date, rest, at),
        item.units,
        price_of(item),
      )
    } else {
      buy_item(plan, at => is_selected(plan, date, rest, at), item)
    }
  }

  match_items(
    plan,
    at => is_selected(plan, date, kept, at),
    at => is_selected(plan, date, rest, at),
  )
  match_in_turn(
    plan,
    at => runs(plan, at, date),
    at => is_selected(plan, date, kept, at),
    at => is_selected(plan, date, rest, at),
  )
}

proof fn keeping_more_costs_nothing(plan: Plan, date: time.Date, kept: Kept, more: Kept) {
  require is_enough(plan, date, kept), every at in kept { more.has(at) }
  claim is_enough(plan, date, more)

  more_offers_match(
    plan,
    at => is_selected(plan, date, kept, at),
    at => is_selected(plan, date, more, at),
  )
  match_in_turn(
    plan,
    at => runs(plan, at, date),
    at => is_selected(plan, date, kept, at),
    at => is_selected(plan, date, more, at),
  )
}
