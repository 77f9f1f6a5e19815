// The two reports whose rows span stores: the pairs to decide, and what the leaflets have to say.

import ./deals { OfferId, Store }
import ./decisions { Decision, Pair, pair }
import ./input { Listing }
import ./outcome { Outcome }
import ./plan { Plan }
import ./reports { Names, Row, name_of, offer_label }
import ./schedule { Dated, Period }
import ./sheet { csv_text }
import ./withdrawals { Part, Withdrawal }

// What one store adds to these reports. It has offers' numbers, since their positions differ from
// store to store.
pub data Findings { store: Store, held_by: Set<Pair>, corrections: List<Correction> }
pub data Correction { offer: OfferId, winner: OfferId, period: Period, part: Part }

pub fn findings(plan: Plan, ended: Outcome) -> Findings {
  claim result.store == plan.store and are_corrections(result.corrections, plan, ended.withdrawn)

  Findings {
    store: plan.store,
    held_by: Set.of(ended.verdict.conflicts().map(found => {
      pair(plan.offers[found.value.first.offer].id, plan.offers[found.value.second.offer].id)
    })),
    corrections: ended.withdrawn.map(one => Correction {
      offer: plan.offers[one.value.offer].id,
      winner: plan.offers[one.value.winner].id,
      period: one.period,
      part: one.value.part,
    }),
  }
}

pub spec fn are_corrections(
  corrections: [Correction],
  plan: Plan,
  withdrawn: [Dated<Withdrawal>],
) -> Bool {
  corrections.size == withdrawn.size and every at, one in withdrawn {
    plan.offers.get(one.value.offer)?.id == corrections[at].offer
      and plan.offers.get(one.value.winner)?.id == corrections[at].winner
      and (one.period, one.value.part) == (corrections[at].period, corrections[at].part)
  }
}

// The text of decisions.csv. The stores have to be in ascending order.
pub fn decisions_text(given: [Decision], stores: [Findings], listings: [Listing]) -> Text {
  var held = Map<Pair, List<Store>>()
  for found in stores {
    for offers in found.held_by { held.get_or_insert(offers, []).push(found.store) }
  }

  known = Set.of(given.map(row => pair(row.first, row.second)))
  open = held.keys()
    .filter(offers => not known.has(offers))
    .sorted()
    .map(((first, second)) => Decision { first, second, gives_way: none })

  offer_names = names_in(listings)
  rows: List<Row> = (given + open).map(row => [
    "{row.first}",
    offer_names.of(row.first),
    "{row.second}",
    offer_names.of(row.second),
    stores_text(held.get(pair(row.first, row.second)) else []),
    if row.gives_way is some(loser) { "{loser}" } else { "" },
  ])

  reports.header("first first_name second second_name held gives_way") + csv_text(rows)
}

// The text of withdrawn.csv. The stores have to be in ascending order.
pub fn withdrawn_text(stores: [Findings], listings: [Listing], names: Names) -> Text {
  var stores_of = Map<Correction, List<Store>>()
  for found in stores {
    for one in found.corrections { stores_of.get_or_insert(one, []).push(found.store) }
  }

  var listed = stores_of.map((one, in_stores) => (one, in_stores))
  listed.sort_by(((one, in_stores)) => (one.offer, one.winner, one.period.first, in_stores[0]))

  offer_names = names_in(listings)
  rows: List<Row> = listed.map(((one, in_stores)) => [
    offer_label(one.offer, offer_names.of(one.offer)),
    offer_label(one.winner, offer_names.of(one.winner)),
    stores_text(in_stores),
    "{one.period.first}",
    "{one.period.last}",
    part_text(one.part, names),
  ])

  reports.header("offer gives_way_to stores from to products") + csv_text(rows)
}

fn part_text(part: Part, names: Names) -> Text {
  match part {
    :whole => "all"
    :products(lost) => lost.map(product => "{product} ({name_of(names, product)})").join(", ")
  }
}

fn stores_text(stores: [Store]) -> Text { stores.map(store => "{store}").join(" ") }

type OfferNames { by_id: Map<OfferId, Text> }

fn names_in(listings: [Listing]) -> OfferNames { OfferNames { by_id: input.offer_names(listings) } }

fn OfferNames.of(self, id: OfferId) -> Text {
  @by_id.get(id) else panic("only listed offers are decided or planned")
}
