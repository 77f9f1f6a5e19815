import random
import ./advertised
import ./deals { Deal }
import ./plan { Offer }
import ./samples { bundle, grape, juice_plan, offer, orange, pay_for, percent_off }

test "a large set is priced at once against hundreds of offers" {
  var offers = List<Offer>()
  for size in 2..=98 {
    offers.push(offer(size, pay_for(size, size - 1), [orange, grape]))
    offers.push(offer(100 + size, bundle(size, Reais.units(500 * size)), [orange]))
  }

  // Two for one is the best of them, and grape is paid for in any case.
  set = SimpleSet { mix: Mix { size: 99, charge: :pay_for(40) }, bulk: orange, last: grape }
  expect set.lowest_total(juice_plan(offers), _ => true) == 302.00
  expect set.price(juice_plan(offers)) == 242.00
}

fn any_mix(edit rng: random.Rng, largest: Int) -> Deal {
  size = 2 + rng.below(largest - 1)
  if rng.below(2) == 0 { return pay_for(size, max(1, size - 1 - rng.below(4))) }
  bundle(size, Reais.units(size * (200 + rng.below(500))))
}

test "a simple set costs what the proved pricer says" (seed: u64) {
  var rng = random.new(seed), offers = List<Offer>()
  flavors: List<Product> = [orange, grape]
  for id in 1..=1 + rng.below(5) {
    deal = if rng.below(4) == 0 { percent_off(1 + rng.below(40)) } else { any_mix(edit rng, 7) }
    offers.push(offer(id, deal, flavors.filter(_ => rng.below(4) > 0)))
  }

  plan = juice_plan(offers, [6.00, each(2.00, 6.00, 8.01)])
  :mix(mix) = any_mix(edit rng, 24) else panic("it's a mix-and-match")
  set = SimpleSet { mix, bulk: orange, last: each(orange, grape) }
  lines = set.lines(plan)
  expect set.lowest_total(plan, at => at != 1)
    == advertised.lowest_total(plan, lines, at => at != 1)

  own = juice_plan([offer(1, :mix(mix), flavors)], plan.shelf.values())
  expect min(set.price(own), set.lowest_total(own, _ => false))
    == advertised.lowest_total(own, lines, _ => true)
}
