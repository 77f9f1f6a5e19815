// The three limits at which a store is given up on, so that it can't hold up the whole run. They
// count work and not seconds, so that the same tables always give the same files. A search that
// reaches one fails, and never guesses.

import ./plan { OfferIndex }

// For a whole store, over all its days and rounds. A step is about as long as the pricer takes for
// one entry of its table. This many take half a minute to two, by the plan and the machine. A store
// is worth waiting that long for, and with fewer, some that are released in time would be held.
pub const most_steps = 1_500_000_000

// For one search for a set, which is exponential where a large set's rivals also overlap each
// other. A pick is tangled if it has three or more products.
const most_tangled_picks = 100_000

// For one search among equal offers for a choice that avoids a clash. The choices grow
// exponentially where many of them overlap, and this many swaps take some seconds.
const most_swaps = 5_000

// Other work is counted in steps by the three estimates below. Changing one moves the point at
// which a store is held, as changing `most_steps` does.

// Shortlisting a product only compares a few numbers, where a step hashes and stores a list.
pub fn steps_to_shortlist(products: Int) -> Int { products / 16 }

// Joining a pair of picks copies their lines but prices nothing, and a pair that has too many units
// is skipped.
pub fn steps_to_join(pairs: Int) -> Int { pairs / 2 }

// The pricer's full table takes a step for each unit and one for each entry, so at least two a
// unit. Its list is quicker than that table, so it counts as that least.
pub fn steps_to_price_by_list(units: Int) -> Int { 2 * units }

// `offer` was being judged when a limit was reached.
pub data TooTangled { offer: OfferIndex }

// Counts work toward the limits. A search starts its own count from nothing.
pub port Effort {
  spend(offer: OfferIndex, steps: Int) fails TooTangled

  start_picking()
  count_tangled_pick(offer: OfferIndex) fails TooTangled

  start_swapping()
  count_swap(offer: OfferIndex) fails TooTangled
}

// How much of each kind of work may still be done.
pub data Quota { steps: Int, tangled_picks: Int = most_tangled_picks, swaps: Int = most_swaps }
  where swaps <= most_swaps

pub Quota is Effort {
  fn spend(edit self, offer: OfferIndex, steps: Int) { use_up(edit @steps, steps, offer) }

  fn start_picking(edit self) { @tangled_picks = most_tangled_picks }
  fn count_tangled_pick(edit self, offer: OfferIndex) { use_up(edit @tangled_picks, 1, offer) }

  fn start_swapping(edit self) { @swaps = most_swaps }

  fn count_swap(edit self, offer: OfferIndex) {
    // With the claims of selection's search, this keeps it to `most_swaps`.
    claim if old @swaps > 0 { succeeds and @swaps == old @swaps - 1 } else { fails and @swaps <= 0 }

    use_up(edit @swaps, 1, offer)
  }
}

fn use_up(edit left: Int, amount: Int, offer: OfferIndex) {
  if amount > left { fail TooTangled { offer } }
  left -= amount
}

// This is for tests that judge an offer or a day by itself. outcome.of gives each store its own.
default Effort = Quota { steps: most_steps }
