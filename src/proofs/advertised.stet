// Proves that `lowest_total` finds the lowest total. After each unit, its table misses no way to
// buy the units so far that could still be finished, and each of its entries is such a way's cost.

part of advertised

pub spec fn is_alone(plan: Plan, bought: Bought, may_use: fn(OfferIndex) -> Bool) -> Bool {
  bought.use is not :in_set(_, _) and is_allowed(plan, bought, may_use)
}

pub spec fn is_lowest_alone(
  plan: Plan,
  unit: Unit,
  may_use: fn(OfferIndex) -> Bool,
  lowest: Reais,
) -> Bool {
  (any use: Use {
    is_alone(plan, Bought { unit, use }, may_use)
      and charge(Bought { unit, use }, 0) == lowest.units
  })
    and every use: Use {
      if is_alone(plan, Bought { unit, use }, may_use) {
        lowest.units <= charge(Bought { unit, use }, 0)
      }
    }
}

spec fn are_usable(plan: Plan, mixes: [MixOffer], may_use: fn(OfferIndex) -> Bool) -> Bool {
  are_distinct(mixes) and every offer in mixes {
    plan.offers.get(offer.at) is some(found) and found.deal == :mix(offer.mix) and may_use(offer.at)
  }
}

spec fn are_distinct(mixes: [MixOffer]) -> Bool {
  every j in 0..mixes.size {
    every i in 0..j { mixes[i] != mixes[j] }
  }
}

spec fn has_mixes_of(
  plan: Plan,
  mixes: [MixOffer],
  may_use: fn(OfferIndex) -> Bool,
  product: Product,
) -> Bool {
  every at, offer in plan.offers {
    if offer.deal is :mix(mix) and offer.products.has(product) and may_use(at) {
      mixes.has(MixOffer { at, mix })
    }
  }
}

// What one step does to the table. A choice is the slot of the offer that takes the unit, or none.

spec fn after(mixes: [MixOffer], filled: [Int], choice: Size?) -> [Int] {
  slot = choice else return filled
  if slot >= mixes.size or slot >= filled.size { return filled }
  filled.with_item_at(slot, (filled[slot] + 1) % mixes[slot].mix.size)
}

spec fn missing_at(mixes: [MixOffer], filled: [Int], slot: Int) -> Int {
  if mixes.get(slot) is some(offer) and filled.get(slot) is some(units) and units > 0 {
    offer.mix.size - units
  } else {
    0
  }
}

spec fn units_missing(mixes: [MixOffer], filled: [Int]) -> Int {
  range_list(0, mixes.size).sum(slot => missing_at(mixes, filled, slot))
}

spec fn Step.may_choose(self, choice: Size?) -> Bool {
  slot = choice else return true
  slot < @mixes.size and @offers.has(@mixes[slot].at)
}

spec fn Step.adds(self, filled: [Int], choice: Size?) -> Int {
  slot = choice else return @alone.units
  if slot >= @mixes.size or slot >= filled.size { return 0 }
  match @mixes[slot].mix.charge {
    :pay_for(paid) => if filled[slot] < paid { @shelf.units } else { 0 }
    :bundle(price) => if filled[slot] == 0 { price.units } else { 0 }
  }
}

spec fn has_at_most(totals: Totals, filled: [Int], most: Int) -> Bool {
  any key, total in totals { key == filled and total.units <= most }
}

spec fn is_no_worse(now: Totals, was: Totals) -> Bool {
  every key, total in was { now.get(key) is some(kept) and kept <= total }
}

spec fn Step.tries(self, filled: [Int], total: Reais, choice: Size?, next: Totals) -> Bool {
  if @may_choose(choice) and units_missing(@mixes, after(@mixes, filled, choice)) <= @units_left {
    has_at_most(next, after(@mixes, filled, choice), total.units + @adds(filled, choice))
  }
}

spec fn Step.tries_all_from(self, filled: [Int], total: Reais, next: Totals) -> Bool {
  every choice: Size? { @tries(filled, total, choice, next) }
}

spec fn Step.tries_all(self, totals: Totals, next: Totals) -> Bool {
  every filled, total in totals { @tries_all_from(filled, total, next) }
}

spec fn Step.leads_by(
  self,
  filled: [Int],
  total: Reais,
  choice: Size?,
  key: [Int],
  value: Int,
) -> Bool {
  @may_choose(choice)
    and key == after(@mixes, filled, choice)
    and value == total.units + @adds(filled, choice)
}

spec fn Step.leads_to(self, filled: [Int], total: Reais, key: [Int], value: Reais) -> Bool {
  any choice: Size? { @leads_by(filled, total, choice, key, value.units) }
}

spec fn Step.invents_none(self, totals: Totals, next: Totals) -> Bool {
  every key, value in next {
    any filled, total in totals { @leads_to(filled, total, key, value) }
  }
}

// What the table has to do with ways.

spec fn filled_by(mixes: [MixOffer], way: [Bought]) -> [Int] {
  mixes.map(offer => units_in(way, offer) % offer.mix.size)
}

spec fn misses_no_way(
  plan: Plan,
  units: [Unit],
  may_use: fn(OfferIndex) -> Bool,
  mixes: [MixOffer],
  totals: Totals,
  done: Int,
) -> Bool {
  0 <= done <= units.size and every way: List<Bought> {
    if buys(plan, units[..done], may_use, way)
        and units_missing(mixes, filled_by(mixes, way)) <= units.size - done {
      has_at_most(totals, filled_by(mixes, way), cost_in_order(way, mixes))
    }
  }
}

spec fn has_only_ways(
  plan: Plan,
  units: [Unit],
  may_use: fn(OfferIndex) -> Bool,
  mixes: [MixOffer],
  totals: Totals,
  done: Int,
) -> Bool {
  0 <= done <= units.size and every filled, total in totals {
    has_way(plan, units[..done], may_use, mixes, filled, total)
  }
}

spec fn has_way(
  plan: Plan,
  units: [Unit],
  may_use: fn(OfferIndex) -> Bool,
  mixes: [MixOffer],
  filled: [Int],
  total: Reais,
) -> Bool {
  any way: List<Bought> {
    buys(plan, units, may_use, way) and is_entry(mixes, way, filled, total)
  }
}

spec fn is_entry(mixes: [MixOffer], way: [Bought], filled: [Int], total: Reais) -> Bool {
  is_numbered(mixes, way)
    and filled == filled_by(mixes, way)
    and total.units == cost_in_order(way, mixes)
}

// Each offer fills its set 0, then its set 1, and so on.
spec fn is_numbered(mixes: [MixOffer], way: [Bought]) -> Bool {
  last = way.last() else return true
  dearer = way[..way.size - 1]
  is_numbered(mixes, dearer)
    and if last.use is :in_set(offer, number) {
      mixes.has(offer) and number == units_in(dearer, offer) / offer.mix.size
    }
}

spec fn is_choice(mixes: [MixOffer], bought: Bought, choice: Size?) -> Bool {
  match choice {
    some(slot) => slot < mixes.size and is_in(bought, mixes[slot])
    none => bought.use is not :in_set(_, _)
  }
}

spec fn is_step(
  plan: Plan,
  units: [Unit],
  may_use: fn(OfferIndex) -> Bool,
  step: Step,
  at: Int,
) -> Bool {
  0 <= at < units.size
    and are_usable(plan, step.mixes, may_use)
    and has_mixes_of(plan, step.mixes, may_use, units[at].product)
    and step.offers == plan.offers_of(units[at].product)
    and step.shelf == units[at].shelf
    and is_lowest_alone(plan, units[at], may_use, step.alone)
    and step.units_left == units.size - at - 1
}

proof fn one_more(step: Step, way: [Bought], bought: Bought, choice: Size?) {
  require are_distinct(step.mixes),
    is_choice(step.mixes, bought, choice),
    step.shelf == bought.unit.shelf
  claim filled_by(step.mixes, way + [bought])
    == after(step.mixes, filled_by(step.mixes, way), choice)
  claim cost_in_order(way + [bought], step.mixes)
    == cost_in_order(way, step.mixes)
      + if choice is none {
        charge(bought, 0)
      } else {
        step.adds(filled_by(step.mixes, way), choice)
      }
}

// One unit fills one place at most, so a way that can be finished could be before it too.
proof fn one_place_at_most(mixes: [MixOffer], filled: [Int], choice: Size?) {
  require filled.size == mixes.size,
    every slot, units in filled { 0 <= units < mixes[slot].mix.size }
  claim units_missing(mixes, filled) <= units_missing(mixes, after(mixes, filled, choice)) + 1

  if choice is some(slot) and slot < mixes.size {
    sum_differs_at(
      range_list(0, mixes.size),
      slot,
      at => missing_at(mixes, filled, at),
      at => missing_at(mixes, after(mixes, filled, choice), at),
    )
  }
}

proof fn at_the_start(
  plan: Plan,
  units: [Unit],
  may_use: fn(OfferIndex) -> Bool,
  mixes: [MixOffer],
  totals: Totals,
  none_filled: Filled,
) {
  require none_filled.size == mixes.size, every units_in_set in none_filled { units_in_set == 0 }
  require totals.get(none_filled) == 0.00, every key, _ in totals { key == none_filled }
  claim misses_no_way(plan, units, may_use, mixes, totals, 0)
  claim has_only_ways(plan, units, may_use, mixes, totals, 0)

  prove filled_by(mixes, []) == none_filled
}

proof fn step_misses_no_way(
  plan: Plan,
  units: [Unit],
  may_use: fn(OfferIndex) -> Bool,
  step: Step,
  totals: Totals,
  next: Totals,
  at: Int,
) {
  require is_step(plan, units, may_use, step, at), step.tries_all(totals, next)
  require misses_no_way(plan, units, may_use, step.mixes, totals, at)
  claim misses_no_way(plan, units, may_use, step.mixes, next, at + 1)

  prove every way: List<Bought> {
    if buys(plan, units[..at + 1], may_use, way)
        and units_missing(step.mixes, filled_by(step.mixes, way)) <= step.units_left {
      has_at_most(next, filled_by(step.mixes, way), cost_in_order(way, step.mixes))
    }
  } by {
    dearer = way[..at]
    last = way[at]
    prove dearer + [last] == way
    choice = choice_of(step.mixes, last)
    prove is_choice(step.mixes, last, choice) and step.may_choose(choice)
    one_more(step, dearer, last, choice)
    one_place_at_most(step.mixes, filled_by(step.mixes, dearer), choice)
    prove buys(plan, units[..at], may_use, dearer)
    prove has_at_most(totals, filled_by(step.mixes, dearer), cost_in_order(dearer, step.mixes))
    prove if choice is none {
      is_alone(plan, Bought { unit: units[at], use: last.use }, may_use)
        and step.alone.units <= charge(last, 0)
    }

    prove every filled, total in totals { step.tries(filled, total, choice, next) }
  }
}

spec fn choice_of(mixes: [MixOffer], bought: Bought) -> Size? {
  :in_set(offer, _) = bought.use else return none
  Size.of(try mixes.find(offer))
}

proof fn step_has_only_ways(
  plan: Plan,
  units: [Unit],
  may_use: fn(OfferIndex) -> Bool,
  step: Step,
  totals: Totals,
  next: Totals,
  at: Int,
) {
  require is_step(plan, units, may_use, step, at),
    step.invents_none(totals, next),
    units.size <= 1 << 48
  require has_only_ways(plan, units, may_use, step.mixes, totals, at)
  claim has_only_ways(plan, units, may_use, step.mixes, next, at + 1)

  prove every key, value in next {
    has_way(plan, units[..at + 1], may_use, step.mixes, key, value)
  } by {
    prove every filled, total in totals {
      every choice: Size? {
        every way: List<Bought> {
          if step.leads_by(filled, total, choice, key, value.units)
              and buys(plan, units[..at], may_use, way)
              and is_entry(step.mixes, way, filled, total) {
            has_way(plan, units[..at + 1], may_use, step.mixes, key, value)
          }
        }
      }
    } by {
      choice_has_way(plan, units, may_use, step, at, way, total, choice, value)
    }
  }
}

proof fn choice_has_way(
  plan: Plan,
  units: [Unit],
  may_use: fn(OfferIndex) -> Bool,
  step: Step,
  at: Int,
  way: [Bought],
  total: Reais,
  choice: Size?,
  value: Reais,
) {
  require is_step(plan, units, may_use, step, at), units.size <= 1 << 48, step.may_choose(choice)
  require buys(plan, units[..at], may_use, way),
    is_entry(step.mixes, way, filled_by(step.mixes, way), total)
  require value.units == total.units + step.adds(filled_by(step.mixes, way), choice)
  claim has_way(
    plan,
    units[..at + 1],
    may_use,
    step.mixes,
    after(step.mixes, filled_by(step.mixes, way), choice),
    value,
  )

  key = after(step.mixes, filled_by(step.mixes, way), choice)
  if choice is some(slot) {
    offer = step.mixes[slot]
    bought = Bought { unit: units[at], use: :in_set(offer, units_in(way, offer) / offer.mix.size) }
    one_more(step, way, bought, choice)
    prove (way + [bought])[..way.size] == way
    prove buys(plan, units[..at + 1], may_use, way + [bought])
      and is_entry(step.mixes, way + [bought], key, value)
  } else {
    prove every use: Use {
      if is_alone(plan, Bought { unit: units[at], use }, may_use)
          and charge(Bought { unit: units[at], use }, 0) == step.alone.units {
        has_way(plan, units[..at + 1], may_use, step.mixes, key, value)
      }
    } by {
      bought = Bought { unit: units[at], use }
      one_more(step, way, bought, choice)
    }
  }
}

proof fn at_the_end(
  plan: Plan,
  units: [Unit],
  may_use: fn(OfferIndex) -> Bool,
  mixes: [MixOffer],
  totals: Totals,
  none_filled: Filled,
  lowest: Reais,
) {
  require none_filled.size == mixes.size, every units_in_set in none_filled { units_in_set == 0 }
  require every j in 0..units.size {
    every i in 0..j { units[i].shelf >= units[j].shelf }
  }

  require misses_no_way(plan, units, may_use, mixes, totals, units.size)
  require has_only_ways(plan, units, may_use, mixes, totals, units.size)
  require totals.get(none_filled) == lowest
  claim is_lowest(plan, units, may_use, lowest)

  prove units_missing(mixes, none_filled) == 0

  finished_entry_is_lowest(plan, units, may_use, mixes, none_filled, lowest)
}

proof fn finished_entry_is_lowest(
  plan: Plan,
  units: [Unit],
  may_use: fn(OfferIndex) -> Bool,
  mixes: [MixOffer],
  none_filled: [Int],
  lowest: Reais,
) {
  require none_filled.size == mixes.size, every units_in_set in none_filled { units_in_set == 0 }
  require every j in 0..units.size {
    every i in 0..j { units[i].shelf >= units[j].shelf }
  }

  require has_way(plan, units, may_use, mixes, none_filled, lowest)
  require every way: List<Bought> {
    if buys(plan, units, may_use, way) and filled_by(mixes, way) == none_filled {
      lowest.units <= cost_in_order(way, mixes)
    }
  }

  claim is_lowest(plan, units, may_use, lowest)

  prove every way: List<Bought> {
    if buys(plan, units, may_use, way) and has_whole_sets(way) { lowest.units <= cost(way) }
  } by {
    in_order_is_no_dearer(way, mixes)
    prove every offer in mixes { units_in(way, offer) % offer.mix.size == 0 } by {
      whole_sets_leave_none_over(way, offer)
    }
  }

  prove every way: List<Bought> {
    if is_entry(mixes, way, none_filled, lowest) {
      has_whole_sets(way) and cost(way) == lowest.units
    }
  } by {
    numbered_way_is_in_order(mixes, way)
    numbered_way_has_whole_sets(mixes, way)
  }
}

proof fn numbered_sets(mixes: [MixOffer], way: [Bought], offer: MixOffer, number: Size) {
  require is_numbered(mixes, way)
  claim users(way, :in_set(offer, number))
    == if number < units_in(way, offer) / offer.mix.size {
      offer.mix.size
    } else if number == units_in(way, offer) / offer.mix.size {
      units_in(way, offer) % offer.mix.size
    } else {
      0
    }

  claim if not mixes.has(offer) { units_in(way, offer) == 0 }
  decreases way.size

  if way.size > 0 { numbered_sets(mixes, way[..way.size - 1], offer, number) }
}

proof fn numbered_way_is_in_order(mixes: [MixOffer], way: [Bought]) {
  require is_numbered(mixes, way)
  claim cost(way) == cost_in_order(way, mixes)
  decreases way.size

  if way.last() is some(last) {
    numbered_way_is_in_order(mixes, way[..way.size - 1])
    if last.use is :in_set(offer, number) {
      numbered_sets(mixes, way[..way.size - 1], offer, number)
    }
  }
}

proof fn numbered_way_has_whole_sets(mixes: [MixOffer], way: [Bought]) {
  require is_numbered(mixes, way), every units_in_set in filled_by(mixes, way) { units_in_set == 0 }
  claim has_whole_sets(way)

  prove every bought in way {
    if bought.use is :in_set(offer, _) { users(way, bought.use) == offer.mix.size }
  } by {
    if bought.use is :in_set(its, number) { numbered_sets(mixes, way, its, number) }
  }
}

// The same again for one offer, whose table is a list that misses no way at all.

// The units are dearest first, and the offers are just the ones that they can use.
spec fn suits_list(
  plan: Plan,
  units: [Unit],
  may_use: fn(OfferIndex) -> Bool,
  mixes: [MixOffer],
) -> Bool {
  are_usable(plan, mixes, may_use)
    and every unit in units { has_mixes_of(plan, mixes, may_use, unit.product) }
    and every j in 0..units.size {
      every i in 0..j { units[i].shelf >= units[j].shelf }
    }
}

// Each entry has been bought alone, the first `done` have joined a set, and nothing is invented.
spec fn Step.is_list_step(self, totals: [Reais], next: [Reais], done: Int) -> Bool {
  @mixes.size == 1
    and every filled, total in totals {
      next.get(filled) is some(kept) and kept.units <= total.units + @alone.units
    }
    and every filled, total in totals {
      if filled < done and @may_choose(0) {
        next.get((filled + 1) % @mixes[0].mix.size) is some(kept)
          and kept.units <= total.units + @adds([filled], 0)
      }
    }
    and every joined, value in next {
      any filled, total in totals {
        @leads_by([filled], total, none, [joined], value.units)
          or @leads_by([filled], total, 0, [joined], value.units)
      }
    }
}

spec fn list_misses_no_way(
  plan: Plan,
  units: [Unit],
  may_use: fn(OfferIndex) -> Bool,
  mixes: [MixOffer],
  totals: [Reais],
  done: Int,
) -> Bool {
  mixes.size == 1 and 0 <= done <= units.size and every way: List<Bought> {
    if buys(plan, units[..done], may_use, way) {
      totals.get(filled_by(mixes, way)[0]) is some(total)
        and total.units <= cost_in_order(way, mixes)
    }
  }
}

spec fn list_has_only_ways(
  plan: Plan,
  units: [Unit],
  may_use: fn(OfferIndex) -> Bool,
  mixes: [MixOffer],
  totals: [Reais],
  done: Int,
) -> Bool {
  0 <= done <= units.size and every filled, total in totals {
    has_way(plan, units[..done], may_use, mixes, [filled], total)
  }
}

proof fn list_at_the_start(
  plan: Plan,
  units: [Unit],
  may_use: fn(OfferIndex) -> Bool,
  mixes: [MixOffer],
  totals: [Reais],
) {
  require mixes.size == 1, totals.size == 1, totals[0] == 0.00
  claim list_misses_no_way(plan, units, may_use, mixes, totals, 0)
  claim list_has_only_ways(plan, units, may_use, mixes, totals, 0)

  prove filled_by(mixes, []) == [0]
}

proof fn list_step_misses_no_way(
  plan: Plan,
  units: [Unit],
  may_use: fn(OfferIndex) -> Bool,
  step: Step,
  totals: [Reais],
  next: [Reais],
  at: Int,
) {
  require is_step(plan, units, may_use, step, at), step.is_list_step(totals, next, totals.size)
  require list_misses_no_way(plan, units, may_use, step.mixes, totals, at)
  claim list_misses_no_way(plan, units, may_use, step.mixes, next, at + 1)

  prove every way: List<Bought> {
    if buys(plan, units[..at + 1], may_use, way) {
      next.get(filled_by(step.mixes, way)[0]) is some(total)
        and total.units <= cost_in_order(way, step.mixes)
    }
  } by {
    dearer = way[..at]
    last = way[at]
    prove dearer + [last] == way
    choice = choice_of(step.mixes, last)
    prove is_choice(step.mixes, last, choice) and step.may_choose(choice)
    one_more(step, dearer, last, choice)
    prove buys(plan, units[..at], may_use, dearer)
    filled = filled_by(step.mixes, dearer)[0]
    prove filled_by(step.mixes, dearer) == [filled]
    prove totals.get(filled) is some(total) and total.units <= cost_in_order(dearer, step.mixes)
    prove if choice is none {
      is_alone(plan, Bought { unit: units[at], use: last.use }, may_use)
        and step.alone.units <= charge(last, 0)
    }
  }
}

proof fn list_step_has_only_ways(
  plan: Plan,
  units: [Unit],
  may_use: fn(OfferIndex) -> Bool,
  step: Step,
  totals: [Reais],
  next: [Reais],
  at: Int,
) {
  require is_step(plan, units, may_use, step, at), units.size <= 1 << 48
  require step.is_list_step(totals, next, totals.size)
  require list_has_only_ways(plan, units, may_use, step.mixes, totals, at)
  claim list_has_only_ways(plan, units, may_use, step.mixes, next, at + 1)

  prove every joined, value in next {
    has_way(plan, units[..at + 1], may_use, step.mixes, [joined], value)
  } by {
    prove every filled, total in totals {
      every choice: Size? {
        if step.leads_by([filled], total, choice, [joined], value.units) {
          has_way(plan, units[..at + 1], may_use, step.mixes, [joined], value)
        }
      }
    } by {
      prove has_way(plan, units[..at], may_use, step.mixes, [filled], total)
      prove every way: List<Bought> {
        if buys(plan, units[..at], may_use, way) and is_entry(step.mixes, way, [filled], total) {
          has_way(plan, units[..at + 1], may_use, step.mixes, [joined], value)
        }
      } by {
        choice_has_way(plan, units, may_use, step, at, way, total, choice, value)
      }
    }
  }
}
