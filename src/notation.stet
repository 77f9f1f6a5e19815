// How head office writes amounts, days, deals and baskets. Each reader returns none for anything
// that's malformed or out of range.

import time
import ./checkout { Line }
import ./deals {
  Count, Deal, Mix, OfferId, Percent, Price, Product, Reais, SetCharge, SetSize, Store,
}

fn number(text: Str) -> Int? { Int.of(try text.parse_digits(10)) }

pub fn store(text: Str) -> Store? { Store.of(try number(text)) }
pub fn offer_id(text: Str) -> OfferId? { OfferId.of(try number(text)) }
pub fn product(text: Str) -> Product? { Product.of(try number(text)) }

// Reads 7,99 or 7.99 or R$ 8. There's no mark for thousands, so 1.500 is refused and not guessed.
pub fn amount(text: Str) -> Reais? {
  plain = text.trim_prefix("R$").trim_start().replace(",", ".")
  (whole, fraction) = plain.cut('.')
  _ = try number(whole)
  if fraction is some(digits) and (digits.size > 2 or number(digits) is none) { return none }
  Reais.read(plain)
}

pub fn price(text: Str) -> Price? { Price.of(try amount(text)) }

pub fn amount_text(reais: Reais) -> Text { reais.text().replace(".", ",") }

// An earlier year than 2000 is taken for a slip, such as 0027, which would start an offer at once.
pub fn date(text: Str) -> time.Date? {
  claim if result is some(found) { found.year >= 2000 }

  found = try any_date(text)
  if found.year >= 2000 { found } else { none }
}

// Reads 31/03/2027 or 2027-03-31. A year needs all four digits.
fn any_date(text: Str) -> time.Date? {
  [day, month, year] = text.split('/').list() else return time.Date.parse(text)
  if year.size != 4 { return none }
  time.Date.of(try number(year), try number(month), try number(day))
}

// Reads "10% off", "R$ 5,99", "3 for 2" or "3 for R$ 10,00".
pub fn deal(text: Str) -> Deal? {
  if text.strip_suffix("% off") is some(percent) {
    return :discount(:percent_off(try Percent.of(try number(percent))))
  }

  if text.starts_with("R$") { return :discount(:special(try price(text))) }

  (units, some(cost)) = text.cut_text(" for ") else return none
  size = try SetSize.of(try number(units))
  charge: SetCharge = if cost.starts_with("R$") {
    :bundle(try price(cost))
  } else {
    :pay_for(try number(cost))
  }

  if charge.suits(size) { :mix(Mix { size, charge }) } else { none }
}

// Reads "2x7891000000011", or a barcode alone for one unit.
pub fn item(text: Str) -> (Count, Product)? {
  (count, some(code)) = text.cut('x') else return (1, try product(text))
  (try Count.of(try number(count)), try product(code))
}

pub fn items_text(lines: [Line]) -> Text {
  lines.map(line => "{line.count}x{line.product}").join(" ")
}
