import ./samples { bundle, grape, group, mango, march, orange, pay_for, percent_off, special }

fn old_lines(groups: [Group]) -> List<Text> {
  Checkout.old_write(7, groups).utf8_lossy().split_text("\r\n").map(line => copy line)
}

test "the old writer writes each kind of deal" {
  expect old_lines([
    group(101, pay_for(3, 2), [orange, grape]),
    group(102, bundle(2, 9.90), [mango]),
    group(103, percent_off(15), [7891000000011]),
    group(104, special(4.99), [orange], first: 8, last: 32),
  ])
    == [
      "H PROMO1 0007",
      "G 000101 20270301 20270307 M 03 00000002",
      "I 0000000000011",
      "I 0000000000012",
      "G 000102 20270301 20270307 B 02 00000990",
      "I 0000000000013",
      "G 000103 20270301 20270307 P 01 00000015",
      "I 7891000000011",
      "G 000104 20270308 20270401 S 01 00000499",
      "I 0000000000011",
      "T 0000000010",
      "",
    ]
}

test "the old writer gives a shared product to the last offer, which splits a mix-and-match" {
  expect old_lines([
    group(100, special(1.00), [grape]),
    group(101, pay_for(3, 2), [orange, grape]),
    group(102, percent_off(10), [grape], first: 7),
  ])
    == [
      "H PROMO1 0007",
      "G 000101 20270301 20270307 M 03 00000002",
      "I 0000000000011",
      "G 000102 20270307 20270307 P 01 00000010",
      "I 0000000000012",
      "T 0000000005",
      "",
    ]
}
