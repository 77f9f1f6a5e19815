// The new writer of the checkout's format, which c/promo.h describes.

import time
import ./checkout { Group }
import ./deals { Deal, Store }

// Writes the groups just as they are. Unlike the old writer, it never takes a product out of one.
pub fn encode(store: Store, groups: [Group]) -> List<u8> {
  var file = "H PROMO1 {store.zero_pad(4)}\r\n", records = 1
  for group in groups {
    days = "{day_field(group.first)} {day_field(group.last)}"
    file.add("G {group.offer.zero_pad(6)} {days} {deal_fields(group.deal)}\r\n")
    for product in group.products { file.add("I {product.zero_pad(13)}\r\n") }
    records += 1 + group.products.size
  }

  file.add("T {records.zero_pad(10)}\r\n")
  file.into_bytes()
}

fn day_field(day: time.Date) -> Text {
  "{day.year.zero_pad(4)}{day.month.zero_pad(2)}{day.day.zero_pad(2)}"
}

fn deal_fields(deal: Deal) -> Text {
  match deal {
    :discount(:percent_off(percent)) => fields("P", 1, percent)
    :discount(:special(price)) => fields("S", 1, price.units)
    :mix(mix) => match mix.charge {
      :pay_for(paid) => fields("M", mix.size, paid)
      :bundle(price) => fields("B", mix.size, price.units)
    }
  }
}

fn fields(kind: Str, size: Int, value: Int) -> Text {
  "{kind} {size.zero_pad(2)} {value.zero_pad(8)}"
}
