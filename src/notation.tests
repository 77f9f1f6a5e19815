import ./samples { bundle, march, pay_for, percent_off, special }

test "amounts" {
  expect amount(each("7,90", "7.90", "7,9", "R$ 7,90", "R$7,9", "007,90")) == 7.90
  expect amount("8") == 8.00 and amount("0") == 0.00
  expect amount(each("", "R$", "-1", "+1", "1.500", "1.299,90", "7,", ",5", "1e3", "7,-1")) is none
  expect amount("99999999999999999999") is none
  expect price("999999,99") == 999_999.99 and price(each("0,00", "1000000")) is none
}

test "a price reads back as it's written" (written: Price) {
  expect price(amount_text(written)) == written
}

test "the day comes before the month" {
  expect date(each("02/03/2027", "2/3/2027", "2027-03-02")) == march(2)
  expect date(each("", "03/13/2027", "29/02/2027", "02/03/27", "2/3", "2027/03/02")) is none
}

test "deals" {
  expect deal("10% off") == percent_off(10)
  expect deal("R$ 5,99") == special(5.99)
  expect deal("3 for 2") == pay_for(3, 2)
  expect deal("3 for R$ 2") == bundle(3, 2.00)
  expect deal(each("", "5,99", "0% off", "100% off", "12,5% off", "R$ 0")) is none
  expect deal(each("3 for 3", "3 for 10", "3 for 0", "3 for 2,00", "1 for R$ 2", "100 for 2"))
    is none
}

test "items" {
  expect item("2x7891000000011") == (2, 7891000000011) and item("0011") == (1, 11)
  expect item(each("", "x11", "2x", "0x11", "10000x11", "7,891E+12", "12345678901234")) is none
}

test "no text makes a reader panic" (text: Text) {
  _ = (amount(text), date(text), deal(text), item(text))
}
