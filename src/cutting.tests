import ./deals { Product }
import ./model { crowded_plan }
import ./samples { bundle, grape, group, lime, mango, orange, pay_for, percent_off, special }
import ./schedule

fn sizes(count: Size, limit: MaxProducts?) -> List<Int> {
  products = List.filled_by(count, at => Product.of(1 + at) else panic("fits"))
  cut([group(1, percent_off(50), products)], limit).map(piece => piece.products.size)
}

expect sizes(450, 200) == [200, 200, 50]
expect sizes(400, 200) == [200, 200]
expect sizes(201, 200) == [200, 1]
expect sizes(200, 200) == [200]
expect sizes(3, 1) == [1, 1, 1]
expect sizes(450, 999_999) == [450]
expect sizes(1_000_000, none) == [1_000_000]

test "the pieces stand in their group's place, with its terms and its order of products" {
  before = group(9, percent_off(10), [21], 1, 2)
  after = group(1, percent_off(10), [23, 22], 3, 9)
  expect cut([before, group(5, special(1.00), [lime, orange, grape], 2, 4), after], 2) == [
    before,
    group(5, special(1.00), [lime, orange], 2, 4),
    group(5, special(1.00), [grape], 2, 4),
    after,
  ]
}

test "a mix-and-match is never cut" {
  juice = group(1, each(pay_for(3, 2), bundle(2, 10.00)), [orange, grape, mango, lime])
  expect cut([juice], each(1, 2, 3, 4)) == [juice]
}

// Deals the products out one at a time, and begins a new group when a discount's is full.
fn model_cut(groups: [Group], limit: Int) -> List<Group> {
  var written = List<Group>()
  for whole in groups {
    written.push(Group { ..whole, products: [] })
    for product in whole.products {
      if whole.deal is :discount(_) and written[written.size - 1].products.size == limit {
        written.push(Group { ..whole, products: [] })
      }

      written[written.size - 1].products.push(product)
    }
  }

  written
}

test "a schedule is cut as the model cuts it" (seed: u64) {
  groups = schedule.of(crowded_plan(seed, days: 3)).groups
  for limit in 1..=5 { expect cut(groups, limit) == model_cut(groups, limit) }
}
