import csv
import ./checkout { Basket, Checkout }
import ./deals { OfferId, Price, Reais }
import ./effort { TooTangled }
import ./model {
  crowded_plan, model_price, model_rounds, plain_overlaps, random_decisions, random_plan,
}
import ./outcome
import ./plan { Offer }
import ./samples {
  basket, beer_offers, beer_prices, bundle, grape, juice_plan, lime, mango, march, offer, orange,
  pay_for, percent_off, special,
}
import ./test_baskets { TestBasket }

pub fn text_of(report: Report, run: Run) -> Text {
  var text = ""
  report.write(run, piece => text.add(piece))
  text
}

// The cells under a report's headings, for a run of one store.
pub fn cells_of(report: Report, plan: Plan, names: Names, result: Outcome) -> List<Row> {
  found = findings(plan, names, result)
  offer_names = Map.of(plan.offers, each => (each.id, each.name))
  run = Run { stores: [found], given: [], product_names: names, offer_names }
  csv.rows(text_of(report, run), ';')[1..].map(cells => copy cells)
}

fn rows_of(report: Report, plan: Plan, result: Outcome) -> List<Text> {
  names: Names =
    Map.of_pairs([(orange, "Laranja"), (grape, "Uva"), (mango, "Manga"), (lime, "Limão")])
  cells_of(report, plan, names, result).map(cells => cells.join(";"))
}

test "a conflict is reported with a basket for each offer" {
  plan =
    juice_plan([offer(1, pay_for(3, 2), [orange, grape]), offer(2, percent_off(10), [grape], 5, 9)])
  result = outcome.of(plan, [])
  expect summary(plan, result.verdict) == "HELD for 1 conflict, see conflicts.csv"
  expect rows_of(:conflicts, plan, result) == [
    "7;2027-03-05;2027-03-07;1 (offer 1);2 (offer 2);Uva;2x11 1x12;2 Laranja + 1 Uva;14,00;19,20",
    "7;2027-03-05;2027-03-07;2 (offer 2);1 (offer 1);Uva;1x12;1 Uva;7,20;8,00",
  ]
}

test "a released store's summary counts its withdrawals" {
  plan =
    juice_plan([offer(1, pay_for(3, 2), [orange, grape]), offer(2, percent_off(10), [grape], 5, 9)])
  expect summary(plan, outcome.of(plan, [], Set.of([(2, 1)])).verdict)
    == "released, with 2 groups and 1 withdrawal, see withdrawn.csv"
}

test "a mix-and-match that's too long holds its store, and is named once" {
  plan = juice_plan([
    offer(1, pay_for(3, 2), [orange, grape, mango, 999]),
    offer(2, percent_off(50), [orange, grape, mango, lime], 3, 4),
    offer(3, bundle(2, 7.00), [orange, lime], 8, 9),
  ])
  uncut = "that can't be cut to --max-products: 1 (offer 1) has 3 products"
  expect summary(plan, outcome.of(plan, [], max_products: 1).verdict)
    == "HELD for 2 mix-and-match offers {uncut}, 3 (offer 3) has 2 products"
  expect summary(plan, outcome.of(plan, [], max_products: 2).verdict)
    == "HELD for 1 mix-and-match offer {uncut}"
  expect summary(plan, outcome.of(plan, [], max_products: 3).verdict)
    .starts_with("released, with 5 groups and")
}

test "a long mix-and-match that's dropped or withdrawn holds nothing back" {
  juice = offer(1, pay_for(3, 2), [orange, grape])
  beaten = juice_plan([juice, offer(2, percent_off(50), [orange, grape])])
  expect outcome.of(beaten, [], max_products: 1).verdict is :released(_, 2)

  clashing = juice_plan([juice, offer(2, percent_off(10), [grape])])
  expect outcome.of(clashing, [], Set.of([(1, 2)]), max_products: 1).verdict is :released(_, 1)
}

test "a tangled store's summary has no count if it has no plain conflict" {
  plan = juice_plan([offer(1, pay_for(3, 2), [orange, grape])])
  expect summary(plan, :too_tangled(TooTangled { offer: 0 }, []))
    == "HELD: too many overlapping mix-and-match offers to judge offer 1 (offer 1)"
}

test "each dropped offer is reported with its reason" {
  plan = juice_plan([
    offer(1, pay_for(3, 2), [orange, grape]),
    offer(2, percent_off(50), [orange]),
    offer(3, special(3.00), [grape]),
    offer(4, special(2.00), [lime]),
    offer(5, special(2.00), [999]),
  ])
  result = outcome.of(plan, [])
  expect summary(plan, result.verdict) == "released, with 2 groups and 36 test baskets"
  expect rows_of(:dropped, plan, result) == [
    "7;2027-03-01;2027-03-07;1 (offer 1);never better than 2 (offer 2) with 3 (offer 3)",
    "7;2027-03-01;2027-03-07;4 (offer 4);saves nothing on the shelf prices",
    "7;2027-03-01;2027-03-07;5 (offer 5);the store sells none of its products",
  ]
}

test "a leaflet that rounds the other way holds the store" {
  plan = juice_plan([offer(1, percent_off(15), [orange])], [7.97])
  result = outcome.of(plan, [TestBasket { basket: basket(plan, [(2, orange)]), advertised: 13.55 }])
  expect summary(plan, result.verdict) == "HELD for 1 mispriced basket, see mismatches.csv"
  expect rows_of(:mismatches, plan, result) == ["7;2027-03-01;2x11;2 Laranja;13,55;13,54"]
}

test "a checkout that's a centavo out on a generated basket holds the store" {
  plan = juice_plan([offer(1, special(5.00), [orange])])
  Checkout.ring_up.answer_next([6.00, 5.00, 5.01, 6.00])
  expect rows_of(:mismatches, plan, outcome.of(plan, []))
    == ["7;2027-03-07;1x11;1 Laranja;5,00;5,01"]
}

// Two offers on all beer and one on each of ten brands, which are too tangled to judge on March 3.
fn tangled_plan() -> Plan {
  on_all = [pay_for(12, 10), bundle(5, 16.00)]
  offers = beer_offers(on_all, pay_for(3, 2), brands: 10, per_brand: 2, first: 3, last: 3)
  juice_plan(offers, beer_prices(20, at => 349 + 10 * at))
}

test "a store that's tangled in a later round has its plain conflicts as planned, and no withdrawals" {
  set_time_limit(120s)
  beers = tangled_plan()

  // Offer 20 beats all the others, until it gives way on March 3.
  plan = Plan.new(
    7,
    beers.shelf,
    beers.offers + [
      offer(20, bundle(2, 2.00), beers.shelf.keys(), 1, 3),
      offer(21, percent_off(10), [orange], 3, 3),
      offer(22, percent_off(10), [grape], 1, 1),
    ],
  )
  as_planned = outcome.of(plan, [])
  expect as_planned.verdict is :in_conflict(_)

  result = outcome.of(plan, [], Set.of([(20, 21), (22, 20)]))
  expect result.withdrawn == [] and result.dropped == []
  expect summary(plan, result.verdict)
    == "HELD: too many overlapping mix-and-match offers to judge offer 1 (offer 1), "
      + "and at least 2 conflicts, see conflicts.csv"
  expect rows_of(:conflicts, plan, result) == rows_of(:conflicts, plan, as_planned)
}

// The rows of a report that cover a day, without their days.
fn rows_on(report: Report, plan: Plan, result: Outcome, day: Int) -> List<Text> {
  names: Names = Map.of(plan.shelf.keys(), product => (product, "{product}"))
  cells_of(report, plan, names, result)
    .filter(cells => cells[1] <= "{march(day)}" <= cells[2])
    .map(cells => cells[3..].join(";"))
    .sorted()
}

test "each day's reports are those of a plan that has just what's left" (seed: u64) {
  plan = crowded_plan(seed, days: 3)
  decided = random_decisions(plan, seed)
  result = outcome.of(plan, [], decided)
  expect result.verdict is :released(..) | :in_conflict(_)

  for day in 1..=3 {
    left = Plan.new(plan.store, plan.shelf, model_rounds(plan, march(day), decided).left)
    by_hand = outcome.of(left, [])
    for report in [Report.conflicts, Report.dropped] {
      expect rows_on(report, plan, result, day) == rows_on(report, left, by_hand, day)
    }
  }
}

// The same plan, with its offers and products numbered from a hundred times `aisle`.
fn in_aisle(plan: Plan, aisle: Int) -> Plan {
  var shelf = Map<Product, Price>()
  for product, price in plan.shelf { shelf[100 * aisle + product] = price }
  Plan.new(plan.store, shelf, plan.offers.map(each => {
    var products = Set<Product>()
    for product in each.products { products.add(100 * aisle + product) }
    Offer { ..each, id: 100 * aisle + each.id, products }
  }))
}

// A row of conflicts.csv, for products that are named by their barcodes.
type Shown { period: Period, overlap: (OfferId, OfferId, List<Product>), sample: Sample }
type Sample { lines: List<Line>, advertised: Reais, without_offer: Reais }

fn read_back(plan: Plan, cells: [Text]) -> Shown? {
  [_, first, last, one, other, shared, items, _, advertised, without] = cells else return none
  Shown {
    period: Period { first: try notation.date(first), last: try notation.date(last) },
    overlap: (
      try notation.offer_id(one.cut(' ').0),
      try notation.offer_id(other.cut(' ').0),
      shared.split_text(", ").filter_map(name => notation.product(name)).sorted(),
    ),
    sample: Sample {
      lines: items.words()
        .filter_map(word => notation.item(word))
        .map(((count, product)) => plan.line(product, count)),
      advertised: try notation.amount(advertised),
      without_offer: try notation.amount(without),
    },
  }
}

// Giving up takes seconds, so one store has an aisle for each of the random plans.
test "a tangled store reports just its plain conflicts, on all its days, with baskets that show them" {
  set_time_limit(120s)
  aisles = List.filled_by(400, at => {
    drawn = if at % 2 == 0 { random_plan(u64(at), days: 5) } else { crowded_plan(u64(at), days: 5) }
    in_aisle(drawn, 1 + at)
  })

  whole = aisles + [tangled_plan()]
  shelf = Map.of_pairs(whole.flat_map(one => one.shelf.map((product, price) => (product, price))))
  plan = Plan.new(7, shelf, whole.flat_map(one => one.offers))
  names: Names = Map.of(shelf.keys(), product => (product, "{product}"))
  result = outcome.of(plan, [])
  expect result.verdict is :too_tangled(..)
  expect cells_of(:dropped, plan, names, result) == []

  rows = cells_of(:conflicts, plan, names, result)
    .map(cells => read_back(plan, cells) else panic("a row has the usual form"))
  for at, aisle in aisles {
    own = rows.filter(row => row.overlap.0 / 100 == 1 + at)
    for day in 0..=6 {
      shown = own.filter(row => row.period.first <= march(day) <= row.period.last)
      expect shown.map(row => row.overlap).sorted() == plain_overlaps(aisle, march(day)).sorted()

      // No other offer can stand in for a mix-and-match, and one unit in its group has no discount.
      for row in shown {
        exposed = Basket { day: march(day), lines: row.sample.lines }
        others = aisle.offers.filter(each => each.id != row.overlap.0)
        mixes = others.filter(each => each.deal is :mix(_))
        is_mix = aisle.offers.any(each => each.id == row.overlap.0 and each.deal is :mix(_))
        expect is_mix or exposed.lines.all(line => row.overlap.2.has(line.product))
        expect row.sample.advertised == model_price(aisle.offers, exposed)
        expect row.sample.without_offer == model_price(if is_mix { others } else { mixes }, exposed)
        expect row.sample.advertised < row.sample.without_offer
      }
    }

    // Neighboring days that came out the same are joined.
    pairs = own.chunks(2).list()
    for one in pairs {
      for next in pairs.filter(next => one[0].period.last.plus_days(1) == next[0].period.first) {
        expect one.map(row => (row.overlap, row.sample))
          != next.map(row => (row.overlap, row.sample))
      }
    }
  }

  expect rows.size > 1000
}
