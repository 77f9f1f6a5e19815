import ./checkout { Checkout }
import ./outcome
import ./samples {
  basket, grape, juice_plan, lime, mango, offer, orange, pay_for, percent_off, special,
}
import ./test_baskets { TestBasket }

fn rows_of(report: Report, plan: Plan, result: Outcome) -> List<Text> {
  names: Names =
    Map.of_pairs([(orange, "Laranja"), (grape, "Uva"), (mango, "Manga"), (lime, "Limão")])
  csv.rows(report.rows(plan, names, result), ';').map(cells => cells.join(";"))
}

test "a conflict is reported with a basket for each offer" {
  plan =
    juice_plan([offer(1, pay_for(3, 2), [orange, grape]), offer(2, percent_off(10), [grape], 5, 9)])
  result = outcome.of(plan, [])
  expect summary(plan, result.verdict) == "HELD for 1 conflict, see conflicts.csv"
  expect rows_of(:conflicts, plan, result) == [
    "7;2027-03-05;2027-03-07;1 (offer 1);2 (offer 2);Uva;2x11 1x12;2 Laranja + 1 Uva;14,00;19,20",
    "7;2027-03-05;2027-03-07;2 (offer 2);1 (offer 1);Uva;1x12;1 Uva;7,20;8,00",
  ]
}

test "each dropped offer is reported with its reason" {
  plan = juice_plan([
    offer(1, pay_for(3, 2), [orange, grape]),
    offer(2, percent_off(50), [orange]),
    offer(3, special(3.00), [grape]),
    offer(4, special(2.00), [lime]),
    offer(5, special(2.00), [999]),
  ])
  result = outcome.of(plan, [])
  expect summary(plan, result.verdict) == "released, with 2 groups and 36 test baskets"
  expect rows_of(:dropped, plan, result) == [
    "7;2027-03-01;2027-03-07;1 (offer 1);never better than 2 (offer 2) with 3 (offer 3)",
    "7;2027-03-01;2027-03-07;4 (offer 4);saves nothing on the shelf prices",
    "7;2027-03-01;2027-03-07;5 (offer 5);the store sells none of its products",
  ]
}

test "a leaflet that rounds the other way holds the store" {
  plan = juice_plan([offer(1, percent_off(15), [orange])], [7.97])
  result = outcome.of(plan, [TestBasket { basket: basket(plan, [(2, orange)]), advertised: 13.55 }])
  expect summary(plan, result.verdict) == "HELD for 1 mispriced basket, see mismatches.csv"
  expect rows_of(:mismatches, plan, result) == ["7;2027-03-01;2x11;2 Laranja;13,55;13,54"]
}

test "a checkout that's a centavo out on a generated basket holds the store" {
  plan = juice_plan([offer(1, special(5.00), [orange])])
  Checkout.ring_up.answer_next([6.00, 5.00, 5.01, 6.00])
  expect rows_of(:mismatches, plan, outcome.of(plan, []))
    == ["7;2027-03-07;1x11;1 Laranja;5,00;5,01"]
}
