import ./checkout { Checkout }
import ./model { all_baskets, crowded_plan, largest_crowded_set, random_decisions, random_plan }
import ./samples { beer_offers, beers, juice_plan, march, offer, orange, pay_for, percent_off }

// A group as its file has it: its own record, and then its products'.
type Written { head: Text, items: List<Text> }

fn read_back(file: [u8]) -> List<Written> {
  var groups = List<Written>()
  text = file.utf8() else panic("a file is ASCII")
  for record in text.lines() {
    if record.starts_with("G") { groups.push(Written { head: record, items: [] }) }
    if record.starts_with("I") { groups[groups.size - 1].items.push(record) }
  }

  groups
}

fn Written.is_mix(self) -> Bool { @head.contains(" M ") or @head.contains(" B ") }

fn members(groups: [Written]) -> List<Text> {
  groups.flat_map(group => group.items.map(item => "{group.head} {item}"))
}

test "a limit changes no price or report, and only holds a store for a long mix-and-match" (
  seed: u64,
) {
  plan = if seed % 2 == 0 { random_plan(seed, days: 3) } else { crowded_plan(seed, days: 3) }
  decided = random_decisions(plan, seed)
  uncut = of(plan, [], decided)
  baskets = List
    .filled_by(3, at => march(1 + at))
    .flat_map(day => all_baskets(plan, day, most_units: largest_crowded_set))
  for limit in 1..=3 {
    limited = of(plan, [], decided, limit)
    expect limited.dropped == uncut.dropped and limited.withdrawn == uncut.withdrawn
    expect limited.verdict.conflicts() == uncut.verdict.conflicts()

    :released(whole, _) = uncut.verdict else {
      expect limited.verdict is :in_conflict(_)
      continue
    }

    groups = read_back(whole.file)
    long = groups.filter(group => group.is_mix() and group.items.size > limit)
    :released(cut, count) = limited.verdict else {
      expect not long.is_empty()
      expect limited.verdict is :refused(:too_long(ids))
        and Set.of(ids.map(id => id.zero_pad(6)))
          == Set.of(long.map(group => copy group.head[2..8]))
      continue
    }

    pieces = read_back(cut.file)
    expect long.is_empty() and pieces.all(piece => piece.items.size <= limit)
    expect count == pieces.size and count == groups.sum(group => group.items.size.ceil_div(limit))
    expect members(pieces) == members(groups)
    expect cut.basket_count == whole.basket_count
    expect Checkout.ring_up(cut.file, plan.store, baskets)
      == Checkout.ring_up(whole.file, plan.store, baskets)
  }
}

// 24 for 20 on 24 beers that each have 2 for 1, and a new discount on bread each day.
fn beer_and_bread(days: Int) -> Plan {
  var offers = beer_offers([], pay_for(2, 1), brands: 24, per_brand: 1, last: days)
  offers.push(offer(100, pay_for(24, 20), beers(24), 1, days))
  for day in 1..=days {
    offers.push(offer(100 + day, percent_off(10), [orange + 24], day, day))
  }

  juice_plan(offers, [4.00; 25])
}

test "a store is too tangled once the work of all its days is over the limit" {
  expect of(beer_and_bread(1), [], most_steps: 500_000).verdict is :in_conflict(found)
    and found.size == 24
  expect of(beer_and_bread(30), [], most_steps: 500_000).verdict is :too_tangled(tangled, [])
    and tangled.offer == 24
}

test "the limit on work holds a store or changes nothing, wherever it's reached" (seed: u64) {
  plan = crowded_plan(seed, days: 3)
  decided = random_decisions(plan, seed)
  var most_steps = 1
  while of(plan, [], decided, most_steps: most_steps)
      is Outcome { verdict: :too_tangled(_, plain), dropped, withdrawn } {
    expect plain == schedule.plain_conflicts_of(plan) and dropped == [] and withdrawn == []
    most_steps *= 2
  }

  expect of(plan, [], decided, most_steps: most_steps) == of(plan, [], decided)
}
