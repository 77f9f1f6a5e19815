// Proves what src/candidates.stet says of a set's price: that it's the sum of max(shelf price,
// cutoff) less a constant, at the set's own cutoff, and that any other cutoff gives no less.

import ../deals { Mix, Price }
import ../receipts { dearest_first, set_price }
import ../ways { Unit }

pub spec fn weight_of(units: [Unit], cutoff: Price) -> Int {
  units.sum(unit => max(unit.shelf.units, cutoff.units))
}

pub spec fn allowance_of(mix: Mix, cutoff: Price) -> Int {
  match mix.charge {
    :pay_for(paid) => (mix.size - paid) * cutoff.units
    :bundle(price) => mix.size * cutoff.units - price.units
  }
}

pub proof fn any_cutoff_is_enough(mix: Mix, units: [Unit], cutoff: Price) {
  require units.size == mix.size
  claim set_price(mix, units) <= weight_of(units, cutoff) - allowance_of(mix, cutoff)

  sorted = dearest_first(units)
  permutation_sum(sorted, units, unit => max(unit.shelf.units, cutoff.units))
  if mix.charge is :pay_for(paid) {
    prove weight_of(sorted, cutoff)
      == weight_of(sorted[..paid], cutoff) + weight_of(sorted[paid..], cutoff)
    weight_bounds(sorted[..paid], cutoff)
  }
}

pub proof fn some_cutoff_is_exact(mix: Mix, units: [Unit]) {
  require units.size == mix.size, mix.charge is :pay_for(_)
  claim any unit in units {
    set_price(mix, units) == weight_of(units, unit.shelf) - allowance_of(mix, unit.shelf)
  }

  if mix.charge is :pay_for(paid) {
    sorted = dearest_first(units)
    cutoff_of_sorted(sorted, paid)
  }
}

pub proof fn cutoff_of_sorted(sorted: [Unit], paid: Int) {
  require 0 <= paid < sorted.size,
    every j in 0..sorted.size {
      every i in 0..j { sorted[i].shelf >= sorted[j].shelf }
    }

  claim weight_of(sorted, sorted[paid].shelf)
    == sorted[..paid].sum(unit => unit.shelf.units)
      + (sorted.size - paid) * sorted[paid].shelf.units
}

pub proof fn weight_bounds(units: [Unit], cutoff: Price) {
  claim weight_of(units, cutoff) >= units.size * cutoff.units
  claim weight_of(units, cutoff) >= units.sum(unit => unit.shelf.units)
  claim if every unit in units { unit.shelf <= cutoff } {
    weight_of(units, cutoff) == units.size * cutoff.units
  }

  claim if every unit in units { unit.shelf >= cutoff } {
    weight_of(units, cutoff) == units.sum(unit => unit.shelf.units)
  }
}

// Replacing one unit raises a set's price by no more than it raises the shelf price.
pub proof fn one_unit_changes_little(mix: Mix, units: [Unit], at: Int, other: Unit) {
  require units.size == mix.size, 0 <= at < units.size
  claim set_price(mix, units.with_item_at(at, other))
    <= set_price(mix, units) + max(other.shelf.units - units[at].shelf.units, 0)

  if mix.charge is :pay_for(_) {
    some_cutoff_is_exact(mix, units)
    prove every unit in units {
      set_price(mix, units.with_item_at(at, other))
        <= weight_of(units, unit.shelf)
          - allowance_of(mix, unit.shelf)
          + max(other.shelf.units - units[at].shelf.units, 0)
    } by {
      any_cutoff_is_enough(mix, units.with_item_at(at, other), unit.shelf)
    }
  }
}
