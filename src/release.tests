import ./model { random_plan }
import ./samples {
  basket, during, grape, group, juice_plan, lime, mango, offer, orange, pay_for, percent_off,
}
import ./schedule

fn two_offers() -> Plan {
  juice_plan([offer(1, pay_for(3, 2), [orange, grape]), offer(2, percent_off(10), [grape, lime])])
}

fn juice(first: Int = 1, last: Int = 7) -> Group {
  group(1, pay_for(3, 2), [orange, grape], first, last)
}

test "a product can move to another group on the next day, but not on the same day" {
  in_turn = juice_plan([
    offer(1, pay_for(3, 2), [orange, grape], 1, 3),
    offer(2, percent_off(10), [grape], 4, 7),
  ])
  _ = approve(in_turn, [juice(1, 3), group(2, percent_off(10), [grape], 4, 7)], [])
  expect approve(
    two_offers(),
    [juice(1, 4), group(2, percent_off(10), [grape], 4, 7)],
    [],
  ) fails Refusal.product_in_two_groups
}

test "a split mix-and-match is refused, as is anything that wasn't offered" {
  wrong = each(
    group(1, pay_for(3, 2), [orange]),
    group(1, pay_for(3, 2), [orange, grape, mango]),
    group(1, pay_for(2, 1), [orange, grape]),
    group(3, pay_for(3, 2), [orange, grape]),
    juice(0, 7),
    juice(1, 8),
  )
  expect approve(two_offers(), [wrong], []) fails Refusal.not_as_offered
}

test "a group can't have what's withdrawn, on any of its days" {
  plan = two_offers()
  limes = group(2, percent_off(10), [lime])
  no_grape = [during(1, 7, Withdrawal { offer: 1, winner: 0, part: :products([grape]) })]
  _ = approve(plan, [juice(), limes], [], no_grape)
  expect approve(plan, [juice()], [], no_grape) fails Refusal.mispriced(_)

  day = each(1, 4, 7)
  expect approve(
    plan,
    [limes, group(2, percent_off(10), [grape], day, day)],
    [],
    no_grape,
  ) fails Refusal.not_as_offered

  no_juice = [during(1, 7, Withdrawal { offer: 0, winner: 1, part: :whole })]
  _ = approve(plan, [group(2, percent_off(10), [grape, lime])], [], no_juice)
  expect approve(plan, [limes, juice(day, day)], [], no_juice) fails Refusal.not_as_offered
}

test "a group over the limit is refused, and so is a mix-and-match that was cut to fit" {
  plan =
    juice_plan([offer(1, pay_for(3, 2), [orange, grape]), offer(2, percent_off(10), [mango, lime])])
  whole = [juice(), group(2, percent_off(10), [mango, lime])]
  _ = approve(plan, whole, [], max_products: 2)
  expect approve(plan, whole, [], max_products: 1) fails Refusal.too_long(_)

  pieces = [
    group(1, pay_for(3, 2), [orange]),
    group(1, pay_for(3, 2), [grape]),
    group(2, percent_off(10), [mango]),
    group(2, percent_off(10), [lime]),
  ]
  expect approve(plan, pieces, [], max_products: 1) fails Refusal.not_as_offered
}

test "one centavo either way holds the file back" {
  plan = juice_plan([offer(1, pay_for(3, 2), [orange, grape])])
  three = basket(plan, [(2, orange), (1, grape)])
  right = TestBasket { basket: three, advertised: 14.00 }
  expect approve(plan, [juice()], [right]).file == file_format.encode(7, [juice()])

  wrong = TestBasket { basket: three, advertised: if each(true, false) { 13.99 } else { 14.01 } }
  _ = approve(plan, [juice()], [right, wrong]) catch e {
    expect e == :mispriced([Mismatch { expected: wrong, charged: 14.00 }])
    return
  }

  expect false
}

test "a file that leaves out a day or an offer is refused, even if head office gives no baskets" {
  plan = juice_plan([offer(1, pay_for(3, 2), [orange, grape])])
  groups: List<Group> = each([], [juice(2, 7)], [juice(1, 6)])
  expect approve(plan, groups, []) fails Refusal.mispriced(_)
}

test "a file that the checkout can't read is refused" {
  expect approve(two_offers(), [group(2, percent_off(10), [])], []) fails Refusal.unreadable(_)
}

test "every schedule that has no conflict is approved" (seed: u64) {
  plan = random_plan(seed, days: 6)
  planned = schedule.of(plan)
  if planned.conflicts.is_empty() {
    _ = approve(plan, planned.groups, [])
  } else {
    expect approve(plan, planned.groups, []) fails Refusal.product_in_two_groups
  }
}
