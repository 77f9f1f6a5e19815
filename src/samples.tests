// Short ways to write the values that tests need.

import time
import ./checkout { Group }
import ./deals { Deal, Mix, OfferId, Percent, Price, Product, SetSize }

pub const orange: Product = 11
pub const grape: Product = 12
pub const mango: Product = 13

// Day 0 is the last of February, and day 32 the first of April.
pub fn march(day: Int) -> time.Date {
  time.Date.of(2027, 3, 1)?.plus_days(day - 1) else panic("that's not a date")
}

pub fn percent_off(percent: Percent) -> Deal { :discount(:percent_off(percent)) }
pub fn special(price: Price) -> Deal { :discount(:special(price)) }
pub fn pay_for(size: SetSize, paid: Int) -> Deal { :mix(Mix { size, charge: :pay_for(paid) }) }
pub fn bundle(size: SetSize, price: Price) -> Deal { :mix(Mix { size, charge: :bundle(price) }) }

pub fn group(
  offer: OfferId,
  deal: Deal,
  products: [Product],
  first: Int = 1,
  last: Int = 7,
) -> Group {
  Group { offer, first: march(first), last: march(last), deal, products: copy products }
}
