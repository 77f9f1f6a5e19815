// Words a store's outcome for head office, as a summary line and as rows for three spreadsheets.

import ./checkout { Line }
import ./conflicts { Conflict }
import ./deals { OfferId, Product }
import ./notation { amount_text, items_text }
import ./outcome { Outcome, Verdict }
import ./plan { OfferIndex, Plan }
import ./release { Mismatch }
import ./schedule { Dated, Period }
import ./settle { Dropped }
import ./sheet { csv_text }

pub table Report | columns: Str {
  conflicts      | "store from to offer conflicts_with shared items contents advertised without_offer"
  dropped        | "store from to offer reason"
  mismatches     | "store date items contents advertised charged"
}

pub type Names = Map<Product, Text>
pub type Row = List<Text>

// Excel needs the byte-order mark to read accents.
pub fn header(columns: Str) -> Text {
  "\u{feff}" + csv_text([columns.words().map(word => copy word)])
}

pub fn Report.rows(self, plan: Plan, names: Names, outcome: Outcome) -> Text {
  rows: List<Row> = match (self, outcome.verdict) {
    (:dropped, _) => outcome.dropped.map(dropped => dropped_row(plan, dropped))
    (:conflicts, _) => outcome.verdict.conflicts().flat_map(one => conflict_rows(plan, names, one))
    (:mismatches, :refused(:mispriced(found))) => found.map(one => mismatch_row(plan, names, one))
    (:mismatches, _) => []
  }

  csv_text(rows)
}

pub fn summary(plan: Plan, verdict: Verdict) -> Text {
  match verdict {
    :released(approved, groups) => {
      rest = match approved.withdrawal_count {
        0 => approved.basket_count.with_noun("test basket", "test baskets")
        else =>
          "{approved.withdrawal_count.with_noun("withdrawal", "withdrawals")}, see withdrawn.csv"
      }

      "released, with {groups.with_noun("group", "groups")} and {rest}"
    }
    :in_conflict(found) => "HELD for {conflict_count(found)}"
    :refused(:mispriced(found)) => {
      "HELD for {found.size.with_noun("mispriced basket", "mispriced baskets")}, see mismatches.csv"
    }
    :refused(:too_long(ids)) => {
      long = plan.offers
        .filter(offer => ids.has(offer.id))
        .map(offer => "{offer_label(offer.id, offer.name)} has {offer.products.size} products")
      count = long.size.with_noun("mix-and-match offer", "mix-and-match offers")
      "HELD for {count} that can't be cut to --max-products: {long.join(", ")}"
    }
    :too_tangled(tangled, plain) => {
      offer = label(plan, tangled.offer)
      held = "HELD: too many overlapping mix-and-match offers to judge offer {offer}"
      if plain.is_empty() { held } else { "{held}, and at least {conflict_count(plain)}" }
    }
    :refused(:product_in_two_groups) => "HELD by a bug: a product is in two groups"
    :refused(:not_as_offered) => "HELD by a bug: a group doesn't match its offer"
    :refused(:unreadable(bad)) =>
      "HELD by a bug: the checkout refuses line {bad.line}: {bad.reason}"
  }
}

fn conflict_count(found: [Dated<Conflict>]) -> Text {
  "{found.size.with_noun("conflict", "conflicts")}, see conflicts.csv"
}

// A conflict has a row for each of its offers, with the basket that needs that offer.
fn conflict_rows(plan: Plan, names: Names, dated: Dated<Conflict>) -> List<Row> {
  conflict = dated.value
  shared = conflict.shared.map(product => name_of(names, product)).join(", ")
  var rows = List<Row>()
  for (sample, other) in [(conflict.first, conflict.second), (conflict.second, conflict.first)] {
    rows.push(
      when_and_where(plan, dated.period) + [
        label(plan, sample.offer),
        label(plan, other.offer),
        shared,
        items_text(sample.lines),
        contents(names, sample.lines),
        amount_text(sample.advertised),
        amount_text(sample.without_offer),
      ]
    )
  }

  rows
}

fn dropped_row(plan: Plan, dated: Dated<Dropped>) -> Row {
  Dropped { offer, beaten_by } = dated.value
  reason = if plan.offers[offer].products.is_empty() {
    "the store sells none of its products"
  } else if beaten_by.is_empty() {
    "saves nothing on the shelf prices"
  } else {
    "never better than {beaten_by.map(other => label(plan, other)).join(" with ")}"
  }

  when_and_where(plan, dated.period) + [label(plan, offer), reason]
}

fn mismatch_row(plan: Plan, names: Names, mismatch: Mismatch) -> Row {
  basket = mismatch.expected.basket
  [
    "{plan.store}",
    "{basket.day}",
    items_text(basket.lines),
    contents(names, basket.lines),
    amount_text(mismatch.expected.advertised),
    amount_text(mismatch.charged),
  ]
}

fn when_and_where(plan: Plan, period: Period) -> Row {
  ["{plan.store}", "{period.first}", "{period.last}"]
}

fn label(plan: Plan, at: OfferIndex) -> Text {
  offer_label(plan.offers[at].id, plan.offers[at].name)
}

pub fn offer_label(id: OfferId, name: Str) -> Text { "{id} ({name})" }

fn contents(names: Names, lines: [Line]) -> Text {
  lines.map(line => "{line.count} {name_of(names, line.product)}").join(" + ")
}

pub fn name_of(names: Names, product: Product) -> Text {
  names.get(product) else panic("every product with a price has a name")
}
