// Short ways to write the values that tests need.

import time
import ./checkout { Basket, Group }
import ./deals { Count, Deal, Mix, OfferId, Percent, Price, Product, Reais, SetSize }
import ./plan { Offer, Plan }
import ./schedule { Dated, Period }

pub const orange: Product = 11
pub const grape: Product = 12
pub const mango: Product = 13
pub const lime: Product = 14

// Day 0 is the last of February, and day 32 the first of April.
pub fn march(day: Int) -> time.Date {
  time.Date.of(2027, 3, 1)?.plus_days(day - 1) else panic("that's not a date")
}

pub fn during<T: Owned>(first: Int, last: Int, take value: T) -> Dated<T> {
  Dated { period: Period { first: march(first), last: march(last) }, value }
}

pub fn percent_off(percent: Percent) -> Deal { :discount(:percent_off(percent)) }
pub fn special(price: Price) -> Deal { :discount(:special(price)) }
pub fn pay_for(size: SetSize, paid: Int) -> Deal { :mix(Mix { size, charge: :pay_for(paid) }) }
pub fn bundle(size: SetSize, price: Price) -> Deal { :mix(Mix { size, charge: :bundle(price) }) }

pub fn group(
  offer: OfferId,
  deal: Deal,
  products: [Product],
  first: Int = 1,
  last: Int = 7,
) -> Group {
  Group { offer, first: march(first), last: march(last), deal, products: copy products }
}

pub fn offer(id: OfferId, deal: Deal, products: [Product], first: Int = 1, last: Int = 7) -> Offer {
  Offer {
    id,
    name: "offer {id}",
    deal,
    products: Set.of(products),
    first: march(first),
    last: march(last),
  }
}

// A plan for store 7. The prices are those of orange, grape, mango and so on.
pub fn juice_plan(take offers: List<Offer>, prices: [Price] = [6.00, 8.00, 7.00, 2.00]) -> Plan {
  var shelf = Map<Product, Price>()
  for at, price in prices { shelf[orange + at] = price }
  Plan.new(7, shelf, offers)
}

pub fn basket(plan: Plan, items: [(Count, Product)], day: Int = 1) -> Basket {
  Basket { day: march(day), lines: items.map(((count, product)) => plan.line(product, count)) }
}

// The beers take the barcodes from orange's on, so `juice_plan` can price them.
pub fn beers(count: Int) -> List<Product> {
  List.filled_by(count, at => Product.of(orange + at) else panic("fits"))
}

// An offer on all beer for each of `on_all`, and then one on each brand. They're numbered from 1.
pub fn beer_offers(
  on_all: [Deal],
  on_each_brand: Deal,
  brands: Int,
  per_brand: Int = 4,
  first: Int = 1,
  last: Int = 7,
) -> List<Offer> {
  products = beers(brands * per_brand)
  var offers = List<Offer>()
  for deal in on_all {
    offers.push(offer(offers.size + 1, deal, products, first, last))
  }

  for brand in products.chunks(per_brand) {
    offers.push(offer(offers.size + 1, on_each_brand, brand, first, last))
  }

  offers
}

pub fn beer_prices(count: Int, centavos: fn(Int) -> Int) -> List<Price> {
  List.filled_by(count, at => Price.of(Reais.units(centavos(at))) else panic("fits"))
}

// Those offers on brands of four, with prices from R$ 3,00 to 4,99 that are in no order.
pub fn beer_plan(on_all: [Deal], on_each_brand: Deal, brands: Int) -> Plan {
  prices = beer_prices(4 * brands, at => 300 + at * 37 % 200)
  juice_plan(beer_offers(on_all, on_each_brand, brands), prices)
}
