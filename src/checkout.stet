// The checkout's own C code, which is in c/. checkout.c answers the port.

import time
import ./deals { Deal, OfferId, Product, Store }

// Products that the checkout gives one deal, from the first day to the last.
pub data Group {
  offer: OfferId,
  first: time.Date,
  last: time.Date,
  deal: Deal,
  products: List<Product>,
}

pub port Checkout {
  // The writer that this program replaces. Only tests call it, to compare the two.
  old_write(store: Store, groups: [Group]) readonly -> List<u8>
}
