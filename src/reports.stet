// The reports that a run saves for head office, and the line that it prints for each store.

import ./checkout { Line }
import ./conflicts { Conflict }
import ./deals { OfferId, Product, Store }
import ./decisions { Decision, Pair, pair }
import ./notation { amount_text, items_text }
import ./outcome { Outcome, Verdict }
import ./plan { OfferIndex, Plan }
import ./release { Mismatch }
import ./schedule { Dated, Period }
import ./settle { Dropped }
import ./sheet { csv_text }
import ./withdrawals { Part, Withdrawal }

// Each is saved under its name, as conflicts.csv is.
pub table Report | columns: Str {
  conflicts      | "store from to offer conflicts_with shared items contents advertised without_offer"
  dropped        | "store from to offer reason"
  mismatches     | "store date items contents advertised charged"
  decisions      | "first first_name second second_name held gives_way"
  withdrawn      | "offer gives_way_to stores from to products"
}

// Passes on a piece at a time, since a chain's conflicts can be too large to copy.
pub fn Report.write<E>(self, run: Run, add: fn(Str) fails E) {
  // Excel needs the byte-order mark to read accents.
  add("\u{feff}" + csv_text([@columns.words().map(word => copy word)]))

  match self {
    :conflicts => for found in run.stores { add(found.conflicts) }
    :dropped => for found in run.stores { add(found.dropped) }
    :mismatches => for found in run.stores { add(found.mismatches) }
    :decisions => add(csv_text(decision_rows(run)))
    :withdrawn => add(csv_text(withdrawn_rows(run)))
  }
}

// All that the reports are made from. The stores have to be in ascending order.
pub data Run {
  stores: [read Findings],
  given: [Decision],
  product_names: read Names,
  offer_names: read Map<OfferId, Text>,
}

pub type Names = Map<Product, Text>

// What one store adds to the reports, which is kept once its plan is gone.
pub data Findings {
  store: Store,

  // The rows that are its own, as CSV.
  conflicts: Text,
  dropped: Text,
  mismatches: Text,

  // For the rows that span stores. These have offers' numbers, since their positions differ from
  // store to store.
  held_by: Set<Pair>,
  corrections: List<Correction>,
}

pub data Correction { offer: OfferId, winner: OfferId, period: Period, part: Part }

pub fn findings(plan: Plan, names: Names, ended: Outcome) -> Findings {
  claim result.store == plan.store and are_corrections(result.corrections, plan, ended.withdrawn)

  conflicts = ended.verdict.conflicts()
  Findings {
    store: plan.store,
    conflicts: csv_text(conflicts.flat_map(one => conflict_rows(plan, names, one))),
    dropped: csv_text(ended.dropped.map(one => dropped_row(plan, one))),
    mismatches: csv_text(ended.verdict.mismatches().map(one => mismatch_row(plan, names, one))),
    held_by: Set.of(conflicts.map(found => {
      pair(plan.offers[found.value.first.offer].id, plan.offers[found.value.second.offer].id)
    })),
    corrections: ended.withdrawn.map(one => Correction {
      offer: plan.offers[one.value.offer].id,
      winner: plan.offers[one.value.winner].id,
      period: one.period,
      part: one.value.part,
    }),
  }
}

pub spec fn are_corrections(
  corrections: [Correction],
  plan: Plan,
  withdrawn: [Dated<Withdrawal>],
) -> Bool {
  corrections.size == withdrawn.size and every at, one in withdrawn {
    plan.offers.get(one.value.offer)?.id == corrections[at].offer
      and plan.offers.get(one.value.winner)?.id == corrections[at].winner
      and (one.period, one.value.part) == (corrections[at].period, corrections[at].part)
  }
}

type Row = List<Text>

// A conflict has a row for each of its offers, with the basket that needs that offer.
fn conflict_rows(plan: Plan, names: Names, dated: Dated<Conflict>) -> List<Row> {
  conflict = dated.value
  shared = conflict.shared.map(product => name_of(names, product)).join(", ")
  var rows = List<Row>()
  for (sample, other) in [(conflict.first, conflict.second), (conflict.second, conflict.first)] {
    rows.push(
      when_and_where(plan, dated.period) + [
        label(plan, sample.offer),
        label(plan, other.offer),
        shared,
        items_text(sample.lines),
        contents(names, sample.lines),
        amount_text(sample.advertised),
        amount_text(sample.without_offer),
      ]
    )
  }

  rows
}

fn dropped_row(plan: Plan, dated: Dated<Dropped>) -> Row {
  Dropped { offer, beaten_by } = dated.value
  reason = if plan.offers[offer].products.is_empty() {
    "the store sells none of its products"
  } else if beaten_by.is_empty() {
    "saves nothing on the shelf prices"
  } else {
    "never better than {beaten_by.map(other => label(plan, other)).join(" with ")}"
  }

  when_and_where(plan, dated.period) + [label(plan, offer), reason]
}

fn mismatch_row(plan: Plan, names: Names, mismatch: Mismatch) -> Row {
  basket = mismatch.expected.basket
  [
    "{plan.store}",
    "{basket.day}",
    items_text(basket.lines),
    contents(names, basket.lines),
    amount_text(mismatch.expected.advertised),
    amount_text(mismatch.charged),
  ]
}

// The given decisions come first, and then each other pair that holds a store.
fn decision_rows(run: Run) -> List<Row> {
  var held = Map<Pair, List<Store>>()
  for found in run.stores {
    for offers in found.held_by { held.get_or_insert(offers, []).push(found.store) }
  }

  known = Set.of(run.given.map(row => pair(row.first, row.second)))
  open = held.keys()
    .filter(offers => not known.has(offers))
    .sorted()
    .map(((first, second)) => Decision { first, second, gives_way: none })

  (run.given + open).map(row => [
    "{row.first}",
    run.offer_name(row.first),
    "{row.second}",
    run.offer_name(row.second),
    stores_text(held.get(pair(row.first, row.second)) else []),
    if row.gives_way is some(loser) { "{loser}" } else { "" },
  ])
}

// Stores that have the same correction share a row.
fn withdrawn_rows(run: Run) -> List<Row> {
  var stores_of = Map<Correction, List<Store>>()
  for found in run.stores {
    for one in found.corrections { stores_of.get_or_insert(one, []).push(found.store) }
  }

  var listed = stores_of.map((one, in_stores) => (one, in_stores))
  listed.sort_by(((one, in_stores)) => (one.offer, one.winner, one.period.first, in_stores[0]))

  listed.map(((one, in_stores)) => [
    offer_label(one.offer, run.offer_name(one.offer)),
    offer_label(one.winner, run.offer_name(one.winner)),
    stores_text(in_stores),
    "{one.period.first}",
    "{one.period.last}",
    part_text(one.part, run.product_names),
  ])
}

fn when_and_where(plan: Plan, period: Period) -> Row {
  ["{plan.store}", "{period.first}", "{period.last}"]
}

fn label(plan: Plan, at: OfferIndex) -> Text {
  offer_label(plan.offers[at].id, plan.offers[at].name)
}

fn offer_label(id: OfferId, name: Str) -> Text { "{id} ({name})" }

fn contents(names: Names, lines: [Line]) -> Text {
  lines.map(line => "{line.count} {name_of(names, line.product)}").join(" + ")
}

fn name_of(names: Names, product: Product) -> Text {
  names.get(product) else panic("every product with a price has a name")
}

fn part_text(part: Part, names: Names) -> Text {
  match part {
    :whole => "all"
    :products(lost) => lost.map(product => "{product} ({name_of(names, product)})").join(", ")
  }
}

fn stores_text(stores: [Store]) -> Text { stores.map(store => "{store}").join(" ") }

fn Run.offer_name(self, id: OfferId) -> Text {
  @offer_names.get(id) else panic("only listed offers are decided or planned")
}

pub fn summary(plan: Plan, verdict: Verdict) -> Text {
  match verdict {
    :released(approved, groups) => {
      rest = match approved.withdrawal_count {
        0 => approved.basket_count.with_noun("test basket", "test baskets")
        else =>
          "{approved.withdrawal_count.with_noun("withdrawal", "withdrawals")}, see withdrawn.csv"
      }

      "released, with {groups.with_noun("group", "groups")} and {rest}"
    }
    :in_conflict(found) => "HELD for {conflict_count(found)}"
    :refused(:mispriced(found)) => {
      "HELD for {found.size.with_noun("mispriced basket", "mispriced baskets")}, see mismatches.csv"
    }
    :refused(:too_long(ids)) => {
      long = plan.offers
        .filter(offer => ids.has(offer.id))
        .map(offer => "{offer_label(offer.id, offer.name)} has {offer.products.size} products")
      count = long.size.with_noun("mix-and-match offer", "mix-and-match offers")
      "HELD for {count} that can't be cut to --max-products: {long.join(", ")}"
    }
    :too_tangled(tangled, plain) => {
      offer = label(plan, tangled.offer)
      held = "HELD: too many overlapping mix-and-match offers to judge offer {offer}"
      if plain.is_empty() { held } else { "{held}, and at least {conflict_count(plain)}" }
    }
    :refused(:product_in_two_groups) => "HELD by a bug: a product is in two groups"
    :refused(:not_as_offered) => "HELD by a bug: a group doesn't match its offer"
    :refused(:unreadable(bad)) =>
      "HELD by a bug: the checkout refuses line {bad.line}: {bad.reason}"
  }
}

fn conflict_count(found: [Dated<Conflict>]) -> Text {
  "{found.size.with_noun("conflict", "conflicts")}, see conflicts.csv"
}
