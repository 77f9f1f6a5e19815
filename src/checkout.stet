// The checkout's own C code, which is in c/. checkout.c answers the port.

import time
import ./deals { Count, Deal, OfferId, Price, Product, Reais, Store }

// Products that the checkout gives one deal, from the first day to the last.
pub data Group {
  offer: OfferId,
  first: time.Date,
  last: time.Date,
  deal: Deal,
  products: List<Product>,
} where first <= last

// Some units of one product, with the shelf price of each.
pub data Line { product: Product, count: Count, shelf: Price }
pub data Basket { day: time.Date, lines: List<Line> }

pub data BadFile { line: Int, reason: Text }

pub port Checkout {
  // Reads a store's file as a checkout would, and returns what it charges for each basket.
  ring_up(file: [u8], store: Store, baskets: [Basket]) readonly -> List<Reais> fails BadFile
    guarded claim if succeeds { result.size == baskets.size }

  // The writer that this program replaces. Only tests call it, to compare the two.
  old_write(store: Store, groups: [Group]) readonly -> List<u8>
}
