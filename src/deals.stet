// Amounts, codes and the kinds of deal. The ranges are the widths of the checkout's fields.

pub type Store = Int where 1 <= it <= 9999
pub type OfferId = Int where 1 <= it <= 999_999
pub type Product = Int where 1 <= it <= 9_999_999_999_999  // A barcode, such as an EAN-13.

pub type Reais = Decimal(2)
pub type Price = Reais where 0.01 <= it <= 999_999.99
pub type Percent = Int where 1 <= it <= 99
pub type SetSize = Int where 2 <= it <= 99
pub type Count = Int where 1 <= it <= 9999

pub type Deal = discount(Discount) | mix(Mix)

// A deal on each unit by itself. It can be split by product without changing any price.
pub type Discount = percent_off(Percent) | special(Price)

// A mix-and-match deal, on any `size` units of its products.
pub data Mix { size: SetSize, charge: SetCharge } where charge.suits(size)

// What a set costs: the shelf prices of its dearest few units, or a fixed price.
pub type SetCharge = pay_for(Int) | bundle(Price)

pub fn SetCharge.suits(self, size: Int) -> Bool {
  match self {
    :pay_for(paid) => 1 <= paid < size
    :bundle(_) => true
  }
}

// What one unit costs with this discount. A fraction of a centavo goes to the customer.
pub fn Discount.unit_price(self, shelf: Price) -> Reais {
  claim 0.00 <= result <= shelf
  claim if self is :special(price) { result <= price and (result == price or result == shelf) }

  // The customer gets at least the advertised percentage, and less than a centavo more.
  claim if self is :percent_off(percent) {
    0 <= (shelf - result).units * 100 - shelf.units * percent < 100
  }

  match self {
    :percent_off(percent) => Reais.units(shelf.units * (100 - percent) / 100)
    :special(price) => min(price, shelf)
  }
}

// What a unit adds to the price of a set, where place 0 is the set's dearest unit. The first unit
// carries all of a bundle's price.
pub fn Mix.share(self, place: Int, shelf: Price) -> Reais {
  match @charge {
    :pay_for(paid) => if place < paid { shelf } else { 0.00 }
    :bundle(price) => if place == 0 { price } else { 0.00 }
  }
}
