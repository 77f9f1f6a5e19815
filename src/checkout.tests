import ./deals { Count, Price, Product, Reais }
import ./samples { bundle, grape, group, mango, march, orange, pay_for, percent_off, special }

fn old_lines(groups: [Group]) -> List<Text> {
  Checkout.old_write(7, groups).utf8_lossy().split_text("\r\n").map(line => copy line)
}

test "the old writer writes each kind of deal" {
  expect old_lines([
    group(101, pay_for(3, 2), [orange, grape]),
    group(102, bundle(2, 9.90), [mango]),
    group(103, percent_off(15), [7891000000011]),
    group(104, special(4.99), [orange], first: 8, last: 32),
  ])
    == [
      "H PROMO1 0007",
      "G 000101 20270301 20270307 M 03 00000002",
      "I 0000000000011",
      "I 0000000000012",
      "G 000102 20270301 20270307 B 02 00000990",
      "I 0000000000013",
      "G 000103 20270301 20270307 P 01 00000015",
      "I 7891000000011",
      "G 000104 20270308 20270401 S 01 00000499",
      "I 0000000000011",
      "T 0000000010",
      "",
    ]
}

test "the old writer gives a shared product to the last offer, which splits a mix-and-match" {
  expect old_lines([
    group(100, special(1.00), [grape]),
    group(101, pay_for(3, 2), [orange, grape]),
    group(102, percent_off(10), [grape], first: 7),
  ])
    == [
      "H PROMO1 0007",
      "G 000101 20270301 20270307 M 03 00000002",
      "I 0000000000011",
      "G 000102 20270307 20270307 P 01 00000010",
      "I 0000000000012",
      "T 0000000005",
      "",
    ]
}

fn charge(groups: [Group], items: [(Product, Count, Price)], day: Int = 1) -> Reais {
  lines = items.map(((product, count, shelf)) => Line { product, count, shelf })
  Checkout.ring_up(Checkout.old_write(7, groups), 7, [Basket { day: march(day), lines }])[0]
}

test "a discount is taken off each unit, and never raises a price" {
  expect charge([group(1, percent_off(15), [grape])], [(grape, 3, 7.99)]) == 20.37
  expect charge([group(1, special(5.00), [grape])], [(grape, 2, 7.99), (mango, 1, 9.00)]) == 19.00
  expect charge([group(1, special(9.00), [grape])], [(grape, 1, 7.99)]) == 7.99
  expect charge([], []) == 0.00
}

test "the cheapest of each set is free, and sets are made from the dearest down" {
  juice = [group(1, pay_for(3, 2), [orange, grape, mango])]
  expect charge(juice, [(orange, 1, 6.00), (grape, 1, 8.00)]) == 14.00
  expect charge(juice, [(orange, 1, 6.00), (grape, 1, 8.00), (mango, 1, 7.00)]) == 15.00
  expect charge(juice, [(orange, 4, 6.00), (grape, 3, 8.00)]) == 34.00
}

test "a bundle applies to the sets that it makes cheaper" {
  juice = [group(1, bundle(2, 13.00), [orange, grape])]
  expect charge(juice, [(orange, 2, 6.00), (grape, 2, 8.00)]) == 25.00
  expect charge(juice, [(orange, 1, 6.00), (grape, 2, 8.00)]) == 19.00
}

test "the largest prices and counts don't overflow" {
  most: [(Product, Count, Price)] = [(grape, 9999, 999_999.99)]
  expect charge([], most) == 9_998_999_900.01
  expect charge([group(1, percent_off(1), [grape])], most) == 9_899_009_900.01
  expect charge([group(1, pay_for(99, 98), [grape])], most) == 9_897_999_901.02
  expect charge([group(1, bundle(99, 999_999.99), [grape])], most) == 100_999_998.99
}

test "different groups don't count together" {
  groups = [group(1, pay_for(2, 1), [orange]), group(2, pay_for(2, 1), [grape])]
  expect charge(groups, [(orange, 1, 6.00), (grape, 1, 8.00)]) == 14.00
}

test "a group applies from its first day to its last" {
  groups = [group(1, special(2.00), [grape], 4, 5), group(2, special(1.00), [grape], 1, 2)]
  expect List.filled_by(7, day => charge(groups, [(grape, 1, 3.00)], day))
    == [3.00, 1.00, 1.00, 3.00, 2.00, 2.00, 3.00]
}

fn good_file() -> Text {
  groups = [group(1, pay_for(3, 2), [orange, grape]), group(2, special(1.00), [grape], 8, 9)]
  Checkout.old_write(7, groups).utf8_lossy()
}

// Returns why the checkout refuses the file after this edit.
fn refusal(from: Str, to: Str) -> Text {
  _ = Checkout.ring_up(good_file().replace(from, to), 7, []) catch e {
    return "{e.line}: {e.reason}"
  }

  "accepted"
}

test "the checkout refuses a bad file, and says where" {
  expect refusal("20270309", "20280229") == "accepted"
  expect refusal("PROMO1", "PROMO2") == "1: it isn't a promotion file"
  expect refusal("PROMO1 0007", "PROMO1 0008") == "1: the file is for another store"
  expect refusal("20270308", "20270307") == "6: the product is in two groups on one day"
  expect refusal("0011", "0012") == "4: the product is in two groups on one day"
  expect refusal("20270301", "20270229") == "2: the group's days aren't valid"
  expect refusal("20270308", "20270310") == "5: the group's days aren't valid"
  expect refusal("M 03", "M 02") == "2: the group's deal isn't valid"
  expect refusal("M 03", "X 03") == "2: the group's deal isn't valid"
  expect refusal("I 0000000000012\r\n", "") == "4: the group has no products"
  expect refusal("I 0000000000011\r\n", "") == "6: the count of records is wrong"
  expect refusal("T 0000000006\r\n", "") == "7: the record is damaged or missing"
  expect refusal("T 0000000006\r\n", "T 0000000006\r\n\n") == "8: there's more after the trailer"
}

test "a file that's cut short anywhere is refused" {
  file = good_file()
  for size in 0..file.size {
    expect Checkout.ring_up(file.bytes[..size], 7, []) fails BadFile { .. }
  }
}

test "a damaged byte never crashes the checkout" (position: u8, byte: u8) {
  var file = good_file().into_bytes()
  file[Int(position) % file.size] = byte
  basket = Basket { day: march(1), lines: [Line { product: grape, count: 4, shelf: 5.00 }] }
  totals = Checkout.ring_up(file, 7, [basket]) catch _ { return }
  expect 0.00 <= totals[0] <= 20.00
}
