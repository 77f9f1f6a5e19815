import ./checkout { Checkout }
import ./file_format
import ./model {
  all_baskets, crowded_plan, largest_crowded_set, largest_set, model_price, model_rounds,
  random_decisions, random_plan,
}
import ./samples {
  during, grape, group, lime, juice_plan, mango, march, offer, orange, pay_for, percent_off,
  special,
}

fn days(first: Int, last: Int) -> Period { Period { first: march(first), last: march(last) } }

test "an offer makes way for a better one, and then comes back" {
  schedule = of(juice_plan([
    offer(1, percent_off(10), [orange, grape], 1, 31),
    offer(2, special(5.00), [grape], 10, 12),
    offer(3, pay_for(3, 2), [mango], 5, 20),
    offer(4, percent_off(50), [mango], 11, 11),
  ]))
  expect schedule.groups == [
    group(1, percent_off(10), [orange, grape], 1, 9),
    group(3, pay_for(3, 2), [mango], 5, 10),
    group(1, percent_off(10), [orange], 10, 12),
    group(2, special(5.00), [grape], 10, 12),
    group(4, percent_off(50), [mango], 11, 11),
    group(3, pay_for(3, 2), [mango], 12, 20),
    group(1, percent_off(10), [orange, grape], 13, 31),
  ]
  expect schedule.dropped
    == [Dated { period: days(11, 11), value: Dropped { offer: 2, beaten_by: [3] } }]
  expect schedule.conflicts == []
}

test "offers conflict on just the days that they share" {
  juice = offer(1, pay_for(3, 2), [orange, grape], 1, 7)
  conflict_days = List.filled_by(3, at => {
    flavor = offer(2, percent_off(10), [grape], 6 + at, 14)
    of(juice_plan([juice, flavor])).conflicts.map(conflict => conflict.period)
  })

  expect conflict_days == [[days(6, 7)], [days(7, 7)], []]
}

test "an offer can run from the first date to the last" {
  first = time.Date.of(0, 1, 1) else panic("that's a date")
  last = time.Date.of(9999, 12, 31) else panic("that's a date")
  forever = Offer { ..offer(1, special(1.00), [grape]), first, last }
  expect of(juice_plan([forever, offer(2, special(2.00), [grape])])).groups
    == [Group { ..group(1, special(1.00), [grape]), first, last }]
}

test "a store with no offers has no groups" {
  expect of(juice_plan([])) == Schedule { groups: [], dropped: [], conflicts: [] }
}

test "with no conflict, the checkout charges the advertised price for any basket on any day" (
  seed: u64,
) {
  plan = random_plan(seed, days: 4)
  schedule = of(plan)
  if not schedule.conflicts.is_empty() { return }

  file = file_format.encode(plan.store, schedule.groups)
  for day in 0..=5 {
    baskets = all_baskets(plan, march(day), most_units: largest_set + 1)
    expect Checkout.ring_up(file, plan.store, baskets)
      == baskets.map(basket => model_price(plan.offers, basket))
  }
}

fn on_day<T: Copy + Owned>(entries: [Dated<T>], day: Int) -> List<T> {
  entries
    .filter(entry => entry.period.first <= march(day) <= entry.period.last)
    .map(entry => entry.value)
}

test "each conflict and dropped offer is reported for just the days that have it" (seed: u64) {
  plan = crowded_plan(seed, days: 5)
  schedule = of(plan)
  for day in 0..=6 {
    settled = settle.day(plan, march(day))
    expect on_day(schedule.dropped, day).sorted_by(dropped => dropped.offer) == settled.dropped
    expect on_day(schedule.conflicts, day)
        .sorted_by(found => (found.first.offer, found.second.offer))
      == conflicts.explain(plan, settled)
        .sorted_by(found => (found.first.offer, found.second.offer))
  }
}

// Head office would take out an offer of each conflict until there were none, and so does this.
test "once a crowded plan's conflicts are gone, the checkout charges the advertised prices" (
  seed: u64,
) {
  var plan = crowded_plan(seed, days: 3)
  while of(plan).conflicts.first() is some(found) {
    given_up = plan.offers[found.value.second.offer].id
    plan = Plan.new(plan.store, plan.shelf, plan.offers.filter(each => each.id != given_up))
  }

  file = file_format.encode(plan.store, of(plan).groups)
  for day in 0..=4 {
    baskets = all_baskets(plan, march(day), most_units: largest_crowded_set)
    expect Checkout.ring_up(file, plan.store, baskets)
      == baskets.map(basket => model_price(plan.offers, basket))
  }
}

test "days are joined across a withdrawal wherever they come out the same" {
  plan = juice_plan([
    offer(1, percent_off(10), [grape, lime], 1, 20),
    offer(2, pay_for(3, 2), [orange, grape], 5, 9),
    offer(3, special(1.00), [grape], 10, 12),
    offer(4, percent_off(5), [lime], 1, 20),
    offer(5, percent_off(5), [mango], 7, 7),
  ])
  schedule = of(plan, Set.of([(1, 2)]))
  expect schedule.groups.filter(each => each.offer == 1) == [
    group(1, percent_off(10), [grape, lime], 1, 4),
    group(1, percent_off(10), [lime], 5, 12),
    group(1, percent_off(10), [grape, lime], 13, 20),
  ]
  expect schedule.withdrawn
    == [during(5, 9, Withdrawal { offer: 0, winner: 1, part: :products([grape]) })]
  expect schedule.dropped == [during(1, 20, Dropped { offer: 3, beaten_by: [0] })]
}

test "with decisions, the checkout charges the prices of what's left, or an undecided conflict remains" (
  seed: u64,
) {
  plan = crowded_plan(seed, days: 3)
  decided = random_decisions(plan, seed)
  schedule = of(plan, decided)
  for found in schedule.conflicts {
    (one, other) =
      (plan.offers[found.value.first.offer].id, plan.offers[found.value.second.offer].id)
    expect not decided.has((one, other)) and not decided.has((other, one))
  }

  if not schedule.conflicts.is_empty() { return }

  file = file_format.encode(plan.store, schedule.groups)
  for day in 0..=4 {
    left = model_rounds(plan, march(day), decided).left
    baskets = all_baskets(plan, march(day), most_units: largest_crowded_set)
    expect Checkout.ring_up(file, plan.store, baskets)
      == baskets.map(basket => model_price(left, basket))
  }
}

test "decisions about offers that never conflict change nothing" (seed: u64) {
  plan = crowded_plan(seed, days: 3)
  as_planned = of(plan)
  met = as_planned.conflicts.map(found => {
    decisions.pair(
      plan.offers[found.value.first.offer].id,
      plan.offers[found.value.second.offer].id,
    )
  })

  idle = random_decisions(plan, seed)
    .keys()
    .filter(((loser, winner)) => not met.has(decisions.pair(loser, winner)))
  expect of(plan, Set.of(idle)) == as_planned
}
