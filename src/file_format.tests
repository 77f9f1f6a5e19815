import ./checkout { Checkout }
import ./deals { OfferId }
import ./samples { bundle, group, orange, pay_for, percent_off, special }

test "where nothing overlaps, the new writer's bytes are the old one's" (
  store: Store,
  offers: List<(OfferId, Deal, time.Date, time.Date, u8)>,
) {
  var groups = List<Group>()
  for at, (offer, deal, one_end, other_end, more) in offers {
    products = List.filled_by(1 + more % 4, n => 9_999_999_999_999 - 4 * at - n)
    (first, last) = (min(one_end, other_end), max(one_end, other_end))
    groups.push(Group { offer, first, last, deal, products: products.map(product => product) })
  }

  file = encode(store, groups)
  expect file == Checkout.old_write(store, groups)
  expect Checkout.ring_up(file, store, []) == []
}

test "the largest values fit their fields" {
  deal = each(percent_off(99), special(999_999.99), pay_for(99, 98), bundle(99, 999_999.99))
  file = encode(9999, [group(999_999, deal, [orange, 9_999_999_999_999])])
  expect Checkout.ring_up(file, 9999, []) == []
}
