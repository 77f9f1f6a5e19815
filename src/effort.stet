// Limits the work of judging one store, so that one store can't hold up the whole run. It counts
// steps and not seconds, so that the same tables always give the same files.

import ./advantage { TooTangled }
import ./plan { OfferIndex }

// A step is about as long as the pricer takes for one entry of its table, and callers scale their
// other work to that. This many take a minute where they run quickest, so with fewer, a store that
// can be judged within a minute could be held.
pub const most_steps = 1_500_000_000

pub port Effort {
  // Records some work that was done to judge an offer, and fails once there has been too much.
  spend(offer: OfferIndex, steps: Int) fails TooTangled
}

pub data Quota { steps: Int }

pub Quota is Effort {
  fn spend(edit self, offer: OfferIndex, steps: Int) {
    if steps > @steps { fail TooTangled { offer } }
    @steps -= steps
  }
}

// This is for tests that judge an offer or a day by itself. outcome.of gives each store its own.
default Effort = Quota { steps: most_steps }
