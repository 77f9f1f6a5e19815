import random
import ./model { all_baskets, close_contest, model_price, random_plan }
import ./plan { Offer }
import ./samples {
  beer_offers, beer_plan, beer_prices, beers, bundle, grape, juice_plan, lime, mango, march, offer,
  orange, pay_for, percent_off, special,
}

// Sets the plan's first offer against all the others.
fn advantage(plan: Plan) -> List<(Int, Product)>? {
  :mix(mix) = plan.offers[0].deal else panic("the first offer is a mix-and-match")
  lines = try find(plan, 0, mix, other => other != 0)
  lines.map(line => (Int(line.count), line.product))
}

fn three_for_two_against(rivals: [Offer]) -> List<(Int, Product)>? {
  advantage(juice_plan([offer(1, pay_for(3, 2), [orange, grape])] + rivals))
}

test "an offer is beaten by one that's at least as good on all its products" {
  rival = each(pay_for(3, 2), pay_for(2, 1), percent_off(34), special(4.00), bundle(3, 12.00))
  expect three_for_two_against([offer(2, rival, [orange, grape, mango])]) is none
}

test "an offer isn't beaten if one set is a centavo cheaper with it" {
  rival = each(percent_off(33), special(4.01), bundle(3, 12.01), pay_for(4, 1))
  expect three_for_two_against([offer(2, rival, [orange, grape])]) == [(3, orange)]
}

test "an advantage may only show when flavors are mixed" {
  rivals = [offer(2, pay_for(3, 2), [orange]), offer(3, pay_for(3, 2), [grape])]
  expect three_for_two_against(rivals) == [(1, orange), (2, grape)]
}

test "an advantage may need three flavors" {
  var offers: List<Offer> = [offer(1, pay_for(3, 2), [orange, grape, mango])]
  for product in [orange, grape, mango] { offers.push(offer(product, pay_for(2, 1), [product])) }
  expect advantage(juice_plan(offers)) == [(1, orange), (1, grape), (1, mango)]
}

test "several offers together can beat one that none of them beats alone" {
  rivals = [offer(2, pay_for(2, 1), [orange]), offer(3, pay_for(2, 1), [grape])]
  expect three_for_two_against(rivals) is none
  expect three_for_two_against(rivals[..1]) == [(3, grape)]
}

test "a bundle that saves nothing has no advantage" {
  expect advantage(juice_plan([offer(1, bundle(2, 12.00), [orange, lime])])) is none
}

test "twelve of forty beers are settled without trying every set" {
  prices = beer_prices(40, at => 300 + 7 * at)
  var offers = beer_offers([pay_for(12, 10)], pay_for(6, 5), brands: 40, per_brand: 1)
  expect advantage(juice_plan(offers, prices)) is not none

  offers.push(offer(100, each(pay_for(6, 5), percent_off(17)), beers(40)))
  expect advantage(juice_plan(offers, prices)) is none
}

test "an offer for each brand is searched one brand at a time" {
  expect advantage(beer_plan([pay_for(12, 10)], pay_for(3, 2), brands: 10)) is not none

  // Twelve beers of nine brands always have two pairs, but those of ten may have just one.
  expect advantage(beer_plan([pay_for(12, 10)], pay_for(2, 1), brands: 9)) is none
  expect advantage(beer_plan([pay_for(12, 10)], pay_for(2, 1), brands: 10)) is not none
}

test "the search agrees with trying every basket" (seed: u64) {
  for turn in 0..10 {
    plan = random_plan(seed +% u64(turn))
    for at, tried in plan.offers {
      :mix(mix) = tried.deal else continue
      rivals = plan.offers.filter(other => other.id != tried.id)
      better = all_baskets(plan, march(1), most_units: mix.size)
        .filter(basket => model_price(plan.offers, basket) < model_price(rivals, basket))
      match find(plan, at, mix, other => other != at) {
        some(lines) =>
          expect better.any(basket => basket.lines == lines.sorted_by(line => line.product))
        none => expect better.is_empty()
      }
    }
  }
}

// Few of the model's plans get as far as the shortlists, and these often do.
test "the shortlists never hide a set that has an advantage" {
  set_time_limit(120s)
  var rng = random.new(1), mixed_only = 0
  for _ in 0..20_000 {
    plan = close_contest(edit rng)
    :mix(mix) = plan.offers[0].deal else panic("the first offer is a mix-and-match")
    if single_product_set(plan, 0, mix, other => other != 0) is not none { continue }

    has_advantage = all_baskets(plan, march(1), most_units: mix.size)
      .filter(basket => basket.lines.sum(line => Int(line.count)) == mix.size)
      .any(basket => is_cheaper(plan, 0, mix, basket.lines, other => other != 0))
    found = find(plan, 0, mix, other => other != 0)
    expect (found is not none) == has_advantage
    if found is some(lines) { expect is_cheaper(plan, 0, mix, lines, other => other != 0) }
    if has_advantage { mixed_only += 1 }
  }

  expect mixed_only > 500
}
