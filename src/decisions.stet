// What head office has decided about pairs of offers, for wherever and whenever they conflict.

import graph
import ./deals { OfferId }

// A row of head office's table. Nothing is decided if `gives_way` is none.
pub data Decision { first: OfferId, second: OfferId, gives_way: OfferId? }
  where first != second and (gives_way is none or gives_way == first or gives_way == second)

// Each has the offer that gives way, and then the winner.
pub type Decided = Set<(OfferId, OfferId)>

pub fn decided(rows: [Decision]) -> Decided {
  claim every loser: OfferId {
    every winner: OfferId {
      result.has((loser, winner)) == any row in rows {
        row.gives_way == loser
          and ((row.first, row.second) == (loser, winner)
            or (row.second, row.first) == (loser, winner))
      }
    }
  }

  Set.of(rows.filter_map(row => {
    loser = try row.gives_way
    (loser, if loser == row.first { row.second } else { row.first })
  }))
}

// Two offers in no particular order, so the lower number is always first.
pub type Pair = (OfferId, OfferId)

pub fn pair(one: OfferId, other: OfferId) -> Pair { (min(one, other), max(one, other)) }

// Offers that each give way to the next, and the last to the first.
pub fn find_circle(rows: [Decision]) -> List<OfferId>? {
  edges = decided(rows).keys()
  offers = Set.of(edges.flat_map(((loser, winner)) => [loser, winner])).keys()
  if graph.dependency_order(offers, edges) is :cycle(circle) { circle } else { none }
}
