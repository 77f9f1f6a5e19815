// Proves that the search misses no set. Each pick's score is at least that of every pick that it
// was chosen over, so the best set's score bounds how far the offer can be ahead of its rivals.

part of advantage

spec fn unit_of(line: Line) -> Unit { Unit { product: line.product, shelf: line.shelf } }

spec fn are_stocked(plan: Plan, lines: [Line]) -> Bool {
  every line in lines { is_stocked(plan, unit_of(line)) }
}

spec fn copies(unit: Unit, count: Int) -> [Unit] {
  claim result.size == max(count, 0) and every each in result { each == unit }
  claim every other: Unit {
    result.count_of(other) == if other == unit { max(count, 0) } else { 0 }
  }

  if count <= 0 { [] } else { copies(unit, count - 1) + [unit] }
}

spec fn spelled_out(lines: [Line]) -> [Unit] {
  claim every unit: Unit {
    result.count_of(unit) == lines.sum(line => units_like(line, unit))
  }

  last = lines.last() else return []
  spelled_out(lines[..lines.size - 1]) + copies(unit_of(last), last.count)
}

spec fn all_of(shortlists: [List<Product>]) -> [Product] {
  shortlists.flat_map(shortlist => shortlist)
}

spec fn Round.is_complete(self, shortlists: [List<Product>]) -> Bool {
  every shortlist in shortlists { @variety >= min(shortlist.size, @mix.size) }
}

// The pick's score is at least what these units would score.
spec fn Round.covers(self, is_rival: fn(OfferIndex) -> Bool, best: Pick?, units: [Unit]) -> Bool {
  best is some(pick) and is_within(@plan, is_rival, units, @cutoff, pick.score.units)
}

spec fn Round.bounds(
  self,
  is_rival: fn(OfferIndex) -> Bool,
  products: [Product],
  size: Int,
  score: Int,
) -> Bool {
  every set: List<Unit> {
    if set.size == size and are_from(@plan, set, products) {
      is_within(@plan, is_rival, set, @cutoff, score)
    }
  }
}

spec fn Round.has_picks(
  self,
  is_rival: fn(OfferIndex) -> Bool,
  products: [Product],
  picks: Picks,
  fewest_units: Int,
) -> Bool {
  every part: List<Unit> {
    if fewest_units <= part.size <= @mix.size and are_from(@plan, part, products) {
      @covers(is_rival, picks.get(part.size), part)
    }
  }
}

spec fn has_empty_pick(picks: Picks) -> Bool { scores(picks, 0, 0) }

spec fn scores(picks: Picks, units: Int, least: Int) -> Bool {
  any size, pick in picks { size == units and pick.score.units >= least }
}

spec fn is_as_good(now: Pick?, was: Pick?) -> Bool {
  if was is some(earlier) { now is some(pick) and pick.score >= earlier.score }
}

spec fn is_no_worse(now: Picks, was: Picks) -> Bool {
  every units, pick in was { now.get(units) is some(kept) and kept.score >= pick.score }
}

spec fn has_pairs(best: Picks, units: Int, pick: Pick, family: Picks, most_units: Int) -> Bool {
  every more_units, more in family {
    if units + more_units <= most_units {
      scores(best, units + more_units, pick.score.units + more.score.units)
    }
  }
}

spec fn has_all_pairs(best: Picks, earlier: Picks, family: Picks, most_units: Int) -> Bool {
  every units, pick in earlier { has_pairs(best, units, pick, family, most_units) }
}

spec fn has_no_lead(
  plan: Plan,
  mix: Mix,
  is_rival: fn(OfferIndex) -> Bool,
  products: [Candidate],
  cutoff: Price,
) -> Bool {
  every set: List<Unit> {
    if is_set_of(plan, mix, products, set) {
      can_buy(plan, is_rival, set, weight_of(set, cutoff) - allowance_of(mix, cutoff))
    }
  }
}

proof fn one_more_line(lines: [Line], line: Line, cutoff: Price) {
  claim spelled_out(lines + [line]) == spelled_out(lines) + copies(unit_of(line), line.count)
  claim weight_of(spelled_out(lines + [line]), cutoff)
    == weight_of(spelled_out(lines), cutoff) + max(line.shelf.units, cutoff.units) * line.count
}

proof fn covers_again(
  round: Round,
  is_rival: fn(OfferIndex) -> Bool,
  units: [Unit],
  score: Int,
  same: [Unit],
  best: Pick?,
) {
  require is_within(round.plan, is_rival, units, round.cutoff, score), is_permutation(units, same)
  require best is some(pick) and pick.score.units >= score
  claim round.covers(is_rival, best, same)
}

proof fn pick_is_covered(
  round: Round,
  is_rival: fn(OfferIndex) -> Bool,
  best: Pick?,
  lines: [Line],
  units: [Unit],
  lowest: Reais,
) {
  require are_stocked(round.plan, lines), is_lowest(round.plan, units, is_rival, lowest)
  require every j in 0..units.size {
    every i in 0..j { units[i].shelf >= units[j].shelf }
  }

  require every unit: Unit {
    units.count_of(unit) == lines.sum(line => units_like(line, unit))
  }

  require best is some(pick)
    and pick.score.units >= lowest.units - weight_of(spelled_out(lines), round.cutoff)
  claim round.covers(is_rival, best, spelled_out(lines))

  prove is_permutation(units, spelled_out(lines))

  lines_are_stocked(round.plan, lines)
  buy_at_lowest(round.plan, is_rival, units, lowest)
}

proof fn lines_are_stocked(plan: Plan, lines: [Line]) {
  require are_stocked(plan, lines)
  claim every unit in spelled_out(lines) { is_stocked(plan, unit) }
}

proof fn still_covers(round: Round, is_rival: fn(OfferIndex) -> Bool, was: Pick?, now: Pick?) {
  require is_as_good(now, was)
  claim every units: List<Unit> {
    if round.covers(is_rival, was, units) { round.covers(is_rival, now, units) }
  }
}

// A pick is so many units of one product, and the rest.
proof fn split_off(lines: [Line], line: Line, more: [Unit]) {
  require more.count_of(unit_of(line)) == line.count
  claim is_permutation(
    spelled_out(lines + [line]) + more.filter(unit => unit != unit_of(line)),
    spelled_out(lines) + more,
  )
  claim more.filter(unit => unit != unit_of(line)).size == more.size - line.count
}

proof fn all_of_first(
  round: Round,
  is_rival: fn(OfferIndex) -> Bool,
  best: Pick?,
  lines: [Line],
  line: Line,
) {
  require round.covers(is_rival, best, spelled_out(lines + [line]))
  claim every more: List<Unit> {
    if more.size == line.count and more.count_of(unit_of(line)) >= line.count {
      round.covers(is_rival, best, spelled_out(lines) + more)
    }
  }

  if best is some(pick) {
    prove every more: List<Unit> {
      if more.size == line.count and more.count_of(unit_of(line)) >= line.count {
        round.covers(is_rival, best, spelled_out(lines) + more)
      }
    } by {
      split_off(lines, line, more)
      covers_again(
        round,
        is_rival,
        spelled_out(lines + [line]),
        pick.score.units,
        spelled_out(lines) + more,
        best,
      )
    }
  }
}

proof fn some_of_first(
  round: Round,
  is_rival: fn(OfferIndex) -> Bool,
  best: Pick?,
  lines: [Line],
  line: Line,
  others: [Product],
  units: Int,
) {
  require is_stocked(round.plan, unit_of(line))
  require every rest: List<Unit> {
    if rest.size == units - line.count and are_from(round.plan, rest, others) {
      round.covers(is_rival, best, spelled_out(lines + [line]) + rest)
    }
  }

  claim every more: List<Unit> {
    if more.size == units
        and are_from(round.plan, more, [line.product] + others)
        and more.count_of(unit_of(line)) == line.count {
      round.covers(is_rival, best, spelled_out(lines) + more)
    }
  }

  prove every more: List<Unit> {
    if more.size == units
        and are_from(round.plan, more, [line.product] + others)
        and more.count_of(unit_of(line)) == line.count {
      round.covers(is_rival, best, spelled_out(lines) + more)
    }
  } by {
    rest = more.filter(unit => unit != unit_of(line))
    split_off(lines, line, more)
    prove are_from(round.plan, rest, others)
    prove round.covers(is_rival, best, spelled_out(lines + [line]) + rest)
    if best is some(pick) {
      covers_again(
        round,
        is_rival,
        spelled_out(lines + [line]) + rest,
        pick.score.units,
        spelled_out(lines) + more,
        best,
      )
    }
  }
}

proof fn first_is_there(plan: Plan, first: Unit, others: [Product]) {
  require is_stocked(plan, first)
  claim every more: List<Unit> {
    if are_from(plan, more, [first.product] + others) and not are_from(plan, more, others) {
      more.count_of(first) >= 1
    }
  }
}

proof fn one_product_only(plan: Plan, first: Unit, others: [Product], units: Int) {
  require is_stocked(plan, first)
  claim every more: List<Unit> {
    if min(others.size + 1, units) <= 1
        and more.size == units
        and are_from(plan, more, [first.product] + others)
        and not are_from(plan, more, others) {
      more.count_of(first) >= units
    }
  }
}

proof fn nothing_picked(
  round: Round,
  is_rival: fn(OfferIndex) -> Bool,
  best: Picks,
  fewest_units: Int,
) {
  require fewest_units >= 1
  claim round.has_picks(is_rival, [], best, fewest_units)
}

proof fn one_more_family(
  round: Round,
  is_rival: fn(OfferIndex) -> Bool,
  earlier: [Product],
  family: [Product],
  best: Picks,
  picks: Picks,
  next: Picks,
  fewest_units: Int,
) {
  require fewest_units == 1 or (fewest_units > 1 and earlier.size == 0)
  require round.has_picks(is_rival, earlier, best, fewest_units), has_empty_pick(best)
  require round.has_picks(is_rival, family, picks, fewest_units)
  require is_no_worse(next, best), has_all_pairs(next, best, picks, round.mix.size)
  claim round.has_picks(is_rival, earlier + family, next, fewest_units) and has_empty_pick(next)

  prove every part: List<Unit> {
    if fewest_units <= part.size <= round.mix.size
        and are_from(round.plan, part, earlier + family) {
      round.covers(is_rival, next.get(part.size), part)
    }
  } by {
    rest = part.filter(unit => not family.has(unit.product))
    own = part.filter(unit => family.has(unit.product))
    permutation_partition(
      part,
      unit => not family.has(unit.product),
      unit => family.has(unit.product),
    )
    permutation_size(rest + own, part)
    prove are_from(round.plan, rest, earlier) and are_from(round.plan, own, family)
    prove if rest.size > 0 { earlier.has(rest[0].product) and fewest_units == 1 }
    if rest.size == 0 {
      buy_nothing(round.plan, is_rival)
      covers_again(round, is_rival, [], 0, rest, best.get(0))
    }

    prove round.covers(is_rival, best.get(rest.size), rest)
    if own.size == 0 {
      prove rest + own == rest
      if best.get(rest.size) is some(pick) {
        covers_again(round, is_rival, rest, pick.score.units, part, next.get(part.size))
      }
    } else {
      prove round.covers(is_rival, picks.get(own.size), own)
      if best.get(rest.size) is some(pick) and picks.get(own.size) is some(more) {
        buy_both(
          round.plan,
          is_rival,
          rest,
          weight_of(rest, round.cutoff) + pick.score.units,
          own,
          weight_of(own, round.cutoff) + more.score.units,
        )
        prove has_pairs(next, rest.size, pick, picks, round.mix.size)
        prove scores(next, part.size, pick.score.units + more.score.units)
        covers_again(
          round,
          is_rival,
          rest + own,
          pick.score.units + more.score.units,
          part,
          next.get(part.size),
        )
      }
    }
  }
}

proof fn round_shows_no_lead(
  round: Round,
  is_rival: fn(OfferIndex) -> Bool,
  products: [Candidate],
  families: [List<Candidate>],
  shortlists: [List<Product>],
  score: Int,
) {
  require are_accurate(round.plan, round.mix, is_rival, products)
  require every candidate in products {
    any family in families { family.has(candidate) }
  }

  require every family in families {
    every member in family { products.has(member) }
  }

  require shortlists.size == families.size
  require every at, family in families {
    every member in family { is_replaced(member, family, shortlists[at], round.cutoff) }
  }

  require round.bounds(is_rival, all_of(shortlists), round.mix.size, score),
    score + allowance_of(round.mix, round.cutoff) <= 0
  claim has_no_lead(round.plan, round.mix, is_rival, products, round.cutoff)

  shortlists_are_enough(
    round.plan,
    round.mix,
    is_rival,
    products,
    all_of(shortlists),
    round.cutoff,
    score,
  )
}

proof fn no_lead_at_any_cutoff(
  plan: Plan,
  at: OfferIndex,
  mix: Mix,
  is_rival: fn(OfferIndex) -> Bool,
  products: [Candidate],
  cutoffs: [Price],
) {
  require at < plan.offers.size,
    every product in plan.offers[at].products { candidates.has_product(products, product) }
  require are_accurate(plan, mix, is_rival, products), has_cutoffs(mix, products, cutoffs)
  require every cutoff in cutoffs { has_no_lead(plan, mix, is_rival, products, cutoff) }
  claim matches_every_set(plan, at, mix, is_rival)

  prove every set: List<Unit> {
    if is_set_of(plan, mix, products, set) { can_buy(plan, is_rival, set, set_price(mix, set)) }
  } by {
    every_set_has_a_cutoff(plan, mix, is_rival, products, cutoffs, set)
  }
}

proof fn more_rivals_match(
  plan: Plan,
  at: OfferIndex,
  mix: Mix,
  fewer: fn(OfferIndex) -> Bool,
  more: fn(OfferIndex) -> Bool,
) {
  require matches_every_set(plan, at, mix, fewer),
    every other in 0..plan.offers.size {
      if fewer(other) { more(other) }
    }

  claim matches_every_set(plan, at, mix, more)

  more_offers_match(plan, fewer, more)
  prove every set: List<Unit> {
    if can_buy(plan, fewer, set, set_price(mix, set)) {
      can_buy(plan, more, set, set_price(mix, set))
    }
  } by {
    buy_with_match(plan, fewer, more, set, set_price(mix, set))
  }
}
