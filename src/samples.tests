// Short ways to write the values that tests need.

import time
import ./checkout { Basket, Group }
import ./deals { Count, Deal, Mix, OfferId, Percent, Price, Product, SetSize }
import ./plan { Offer, Plan }
import ./schedule { Dated, Period }

pub const orange: Product = 11
pub const grape: Product = 12
pub const mango: Product = 13
pub const lime: Product = 14

// Day 0 is the last of February, and day 32 the first of April.
pub fn march(day: Int) -> time.Date {
  time.Date.of(2027, 3, 1)?.plus_days(day - 1) else panic("that's not a date")
}

pub fn during<T: Owned>(first: Int, last: Int, take value: T) -> Dated<T> {
  Dated { period: Period { first: march(first), last: march(last) }, value }
}

pub fn percent_off(percent: Percent) -> Deal { :discount(:percent_off(percent)) }
pub fn special(price: Price) -> Deal { :discount(:special(price)) }
pub fn pay_for(size: SetSize, paid: Int) -> Deal { :mix(Mix { size, charge: :pay_for(paid) }) }
pub fn bundle(size: SetSize, price: Price) -> Deal { :mix(Mix { size, charge: :bundle(price) }) }

pub fn group(
  offer: OfferId,
  deal: Deal,
  products: [Product],
  first: Int = 1,
  last: Int = 7,
) -> Group {
  Group { offer, first: march(first), last: march(last), deal, products: copy products }
}

pub fn offer(id: OfferId, deal: Deal, products: [Product], first: Int = 1, last: Int = 7) -> Offer {
  Offer {
    id,
    name: "offer {id}",
    deal,
    products: Set.of(products),
    first: march(first),
    last: march(last),
  }
}

// A plan for store 7. The prices are those of orange, grape, mango and so on.
pub fn juice_plan(take offers: List<Offer>, prices: [Price] = [6.00, 8.00, 7.00, 2.00]) -> Plan {
  var shelf = Map<Product, Price>()
  for at, price in prices { shelf[orange + at] = price }
  Plan.new(7, shelf, offers)
}

pub fn basket(plan: Plan, items: [(Count, Product)], day: Int = 1) -> Basket {
  Basket { day: march(day), lines: items.map(((count, product)) => plan.line(product, count)) }
}
