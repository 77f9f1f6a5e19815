import random
import ./model { all_baskets, close_contest, crowded_plan }
import ./samples { beer_plan, march, pay_for }

test "a set costs the same by families as it does all at once" (seed: u64) {
  var rng = random.new(seed)
  plan = each(close_contest(edit rng), crowded_plan(seed))
  for size in 3..=5 {
    mix = Mix { size, charge: :pay_for(1) }
    for basket in all_baskets(plan, march(1), most_units: size) {
      if basket.lines.sum(line => Int(line.count)) < size { continue }
      expect rivals_total(plan, 1, mix, basket.lines, other => other != 1)
        == advertised.lowest_total(plan, basket.lines, other => other != 1)
    }
  }
}

test "a set is priced at once, though its brands' dear and cheap beers are far apart" {
  plan = beer_plan([pay_for(12, 10)], pay_for(3, 2), brands: 24)
  lines = plan.shelf.keys().map(beer => plan.line(beer, 1))
  free = lines.chunks(4).map(brand => brand.map(line => line.shelf.units).sorted()[1])
  mix = Mix { size: 96, charge: :pay_for(80) }
  expect rivals_total(plan, 0, mix, lines, other => other != 0).units
    == lines.sum(line => line.shelf.units) - free.sum()
}
