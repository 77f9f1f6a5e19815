// Makes the baskets that a file is tested with. They come from the plan and not from the groups, so
// that they can catch a group that's missing or has the wrong days.

import time
import ./advertised
import ./checkout { Basket }
import ./deals { Product, Reais, SetSize }
import ./plan { Offer, OfferIndex, Plan }
import ./schedule { Dated }
import ./withdrawals { Part, Withdrawal, is_left_on, left_on }

pub data TestBasket { basket: Basket, advertised: Reais }

// Every product on offer is bought alone, on both sides of each day that its offers change. In a
// mix-and-match it's also bought with the next product, which links them all in a ring. The same
// goes for what's withdrawn, and each basket expects the price of what's left on its day.
pub fn generate(plan: Plan, withdrawn: [Dated<Withdrawal>] = []) -> List<TestBasket> {
  claim every tested in result {
    any left: Plan {
      is_left_on(left, plan, withdrawn, tested.basket.day)
        and tested.advertised == advertised.price(left, tested.basket)
    }
  }

  claim every tested in result { has_shelf_prices(plan, tested.basket) }
  claim every offer in plan.offers { tries_units(result.map(tested => tested.basket), offer) }
  claim every offer in plan.offers { tries_sets(result.map(tested => tested.basket), offer) }
  claim every one in withdrawn {
    tries_withdrawal(result.map(tested => tested.basket), plan, one)
  }

  var baskets = single_units(plan)
  for at, offer in plan.offers {
    invariant every earlier in 0..at { tries_sets(baskets, plan.offers[earlier]) }

    baskets.append(ring_of_sets(plan, at))
  }

  if withdrawn.is_empty() { return priced(plan, baskets) }

  baskets.append(around_withdrawals(plan, withdrawn))
  priced_by_day(plan, withdrawn, baskets)
}

fn priced_by_day(
  plan: Plan,
  withdrawn: [Dated<Withdrawal>],
  baskets: [Basket],
) -> List<TestBasket> {
  claim every tested in result {
    any left: Plan {
      is_left_on(left, plan, withdrawn, tested.basket.day)
        and tested.advertised == advertised.price(left, tested.basket)
    }
  }

  claim every tested in result { baskets.has(tested.basket) }
  claim every basket in baskets {
    any tested in result { tested.basket == basket }
  }

  var tests = List<TestBasket>()
  by_day = baskets.group_by(basket => basket.day)
  for day, same_day in by_day {
    invariant every basket in baskets {
      if not _rest.has(basket.day) {
        any tested in tests { tested.basket == basket }
      }
    }

    prove every basket in baskets {
      if basket.day == day { same_day.has(basket) }
    }

    tests.append(priced(left_on(plan, withdrawn, day), same_day))
  }

  tests
}

fn priced(plan: Plan, baskets: [Basket]) -> List<TestBasket> {
  claim result.size == baskets.size
  claim every at, tested in result {
    tested.basket == baskets[at] and tested.advertised == advertised.price(plan, tested.basket)
  }

  baskets.map(basket => TestBasket { basket, advertised: advertised.price(plan, basket) })
}

spec fn has_shelf_prices(plan: Plan, basket: Basket) -> Bool {
  every line in basket.lines { plan.shelf.get(line.product) == line.shelf }
}

// The offer's first or last day, or the one just outside either.
spec fn is_edge(offer: Offer, day: time.Date) -> Bool { is_edge_of(offer.first, offer.last, day) }

spec fn is_edge_of(first: time.Date, last: time.Date, day: time.Date) -> Bool {
  day == first or day == last or first.plus_days(-1) == day or last.plus_days(1) == day
}

// Each of the offer's products is bought alone, on each of those days.
spec fn tries_units(baskets: [Basket], offer: Offer) -> Bool {
  every product in offer.products {
    every day: time.Date {
      if is_edge(offer, day) { has_unit(baskets, day, product) }
    }
  }
}

spec fn has_unit(baskets: [Basket], day: time.Date, product: Product) -> Bool {
  any basket in baskets {
    basket.day == day and basket.lines is [line] and line.product == product and line.count == 1
  }
}

// Each product of a mix-and-match makes up a set with the next one, on each of those days.
spec fn tries_sets(baskets: [Basket], offer: Offer) -> Bool {
  :mix(mix) = offer.deal else return true
  products = offer.products.keys()
  every at in 0..products.size {
    every day: time.Date {
      if is_edge(offer, day) {
        has_set(baskets, day, mix.size, products[at], products[(at + 1) % products.size])
      }
    }
  }
}

// Each product that's withdrawn is bought alone on each of those days, and in a set too if its
// offer is a mix-and-match.
spec fn tries_withdrawal(baskets: [Basket], plan: Plan, one: Dated<Withdrawal>) -> Bool {
  plan.offers.get(one.value.offer) is some(offer) and every day: time.Date {
    if is_edge_of(one.period.first, one.period.last, day) {
      tries_part(baskets, offer, one.value.part, day)
    }
  }
}

spec fn tries_part(baskets: [Basket], offer: Offer, part: Part, day: time.Date) -> Bool {
  products = if part is :products(lost) { lost } else { offer.products.keys() }
  every at in 0..products.size {
    has_unit(baskets, day, products[at])
      and if offer.deal is :mix(mix) {
        has_set(baskets, day, mix.size, products[at], products[(at + 1) % products.size])
      }
  }
}

spec fn has_set(
  baskets: [Basket],
  day: time.Date,
  size: Int,
  product: Product,
  partner: Product,
) -> Bool {
  any basket in baskets {
    basket.day == day
      and basket.lines is [one, other]
      and one.product == product
      and other.product == partner
      and one.count + other.count == size
  }
}

fn single_units(plan: Plan) -> List<Basket> {
  claim every basket in result { has_shelf_prices(plan, basket) }
  claim every offer in plan.offers { tries_units(result, offer) }

  var baskets = List<Basket>()
  products = plan.offers_by_product.keys()
  for at, product in products {
    invariant every done in 0..at {
      every offer in plan.offers {
        every day: time.Date {
          if offer.products.has(products[done]) and is_edge(offer, day) {
            has_unit(baskets, day, products[done])
          }
        }
      }
    }

    baskets.append(units_of(plan, product))
  }

  prove every offer in plan.offers {
    every product in offer.products { products.has(product) }
  }

  baskets
}

fn units_of(plan: Plan, product: Product) -> List<Basket> {
  claim every basket in result { has_shelf_prices(plan, basket) }
  claim every offer in plan.offers {
    every day: time.Date {
      if offer.products.has(product) and is_edge(offer, day) { has_unit(result, day, product) }
    }
  }

  days_of_change(plan, product).keys().map(day => Basket { day, lines: [plan.line(product, 1)] })
}

fn ring_of_sets(plan: Plan, index: OfferIndex) -> List<Basket> {
  claim every basket in result { has_shelf_prices(plan, basket) }
  claim tries_sets(result, plan.offers[index])

  offer = plan.offers[index]
  :mix(mix) = offer.deal else return []
  var baskets = List<Basket>()
  products = offer.products.keys()
  edges = edge_days(offer.first, offer.last)
  for at, product in products {
    invariant every done in 0..at {
      every day: time.Date {
        if is_edge(offer, day) {
          has_set(baskets, day, mix.size, products[done], products[(done + 1) % products.size])
        }
      }
    }

    partner = products[(at + 1) % products.size]
    days = days_of_change(plan, product).keys().filter(day => offer.runs_on(day) or edges.has(day))
    prove every day: time.Date {
      if is_edge(offer, day) { days.has(day) }
    }

    baskets.append(sets(plan, days, mix.size, product, partner))
  }

  baskets
}

// On each day, a set of one product, a mixed set, and two sets with a unit left over.
fn sets(
  plan: Plan,
  days: [time.Date],
  size: SetSize,
  product: Product,
  partner: Product,
) -> List<Basket> {
  claim every basket in result { has_shelf_prices(plan, basket) }
  claim every day in days { has_set(result, day, size, product, partner) }

  var baskets = List<Basket>()
  for day in days {
    baskets.push(Basket { day, lines: [plan.line(product, size)] })
    baskets.push(Basket { day, lines: [plan.line(product, size - 1), plan.line(partner, 1)] })
    baskets.push(Basket { day, lines: [plan.line(product, size + 1), plan.line(partner, size)] })
  }

  baskets
}

// A wide offer may give way to hundreds of winners at once, so it's tried just once for each day.
fn around_withdrawals(plan: Plan, withdrawn: [Dated<Withdrawal>]) -> List<Basket> {
  claim every basket in result { has_shelf_prices(plan, basket) }
  claim every one in withdrawn { tries_withdrawal(result, plan, one) }

  tries = Set.of(withdrawn.flat_map(one => {
    edge_days(one.period.first, one.period.last).map(day => (one.value.offer, one.value.part, day))
  })).keys()

  prove every one in withdrawn {
    every day: time.Date {
      if is_edge_of(one.period.first, one.period.last, day) {
        tries.has((one.value.offer, one.value.part, day))
      }
    }
  }

  var baskets = List<Basket>()
  for turn, (at, part, day) in tries {
    invariant every basket in baskets { has_shelf_prices(plan, basket) }
    invariant every done in tries[..turn] {
      plan.offers.get(done.0) is some(offer) and tries_part(baskets, offer, done.1, done.2)
    }

    baskets.append(baskets_of_part(plan, plan.offers[at], part, day))
  }

  prove every one in withdrawn {
    tries.has((one.value.offer, one.value.part, one.period.first))
  }

  baskets
}

fn baskets_of_part(plan: Plan, offer: Offer, part: Part, day: time.Date) -> List<Basket> {
  claim every basket in result { has_shelf_prices(plan, basket) }
  claim tries_part(result, offer, part, day)

  products = if part is :products(lost) { lost } else { offer.products.keys() }
  units = products.map(product => Basket { day, lines: [plan.line(product, 1)] })
  :mix(mix) = offer.deal else return units
  units + List.filled_by(products.size, at => {
    partner = products[(at + 1) % products.size]
    Basket { day, lines: [plan.line(products[at], mix.size - 1), plan.line(partner, 1)] }
  })
}

fn days_of_change(plan: Plan, product: Product) -> Set<time.Date> {
  claim every offer in plan.offers {
    every day: time.Date {
      if offer.products.has(product) and is_edge(offer, day) { result.has(day) }
    }
  }

  var days = Set<time.Date>()
  offers = plan.offers_of(product)
  for turn, at in offers {
    invariant every done in 0..turn {
      every day: time.Date {
        if is_edge(plan.offers[offers[done]], day) { days.has(day) }
      }
    }

    days.extend(edge_days(plan.offers[at].first, plan.offers[at].last))
  }

  days
}

// The first and last days, and those just outside them, if the calendar has any.
fn edge_days(first: time.Date, last: time.Date) -> List<time.Date> {
  claim every day: time.Date { result.has(day) == is_edge_of(first, last, day) }

  [first.plus_days(-1), some(first), some(last), last.plus_days(1)].filter_map(day => day)
}
