// Reads head office's four tables. README.md describes their columns.

import time
import ./characters { with_ordinary_spaces }
import ./checkout { Basket, Line }
import ./deals { OfferId, Price, Product, Store }
import ./decisions { Decision, Pair, find_circle, pair }
import ./notation
import ./plan { Offer, Plan, is_local }
import ./sheet { Mistake, Row }
import ./test_baskets { TestBasket }

pub data Prices { shelves: Map<Store, Map<Product, Price>>, names: Map<Product, Text> }
pub data Listing { offer: Offer, stores: Set<Store> }

const a_store = "a store from 1 to 9999"
const an_offer = "a number from 1 to 999999"
const a_product = "a barcode of up to 13 digits"
const a_price = "a price from 0,01 to 999999,99"
const a_deal = "a deal such as 10% off, R$ 5,99, 3 for 2 or 3 for R$ 10,00"
pub const a_date = "a date such as 31/03/2027, in 2000 or later"
pub const an_item = "an item such as 2x7891000000011"

pub fn prices(text: Str) -> Prices {
  var shelves = Map<Store, Map<Product, Price>>(), names = Map<Product, Text>()
  sheet.each_row(text, ["store", "product", "name", "price"], row => {
    name = row.one_line("name")
    store = row.value("store", a_store, notation.store)
    product = row.value("product", a_product, notation.product)
    edit shelf = shelves.get_or_insert(store, Map())
    if shelf.has(product) {
      fail row.mistake("store {store} already has a price for {product}")
    }

    shelf[product] = row.value("price", a_price, notation.price)
    if not names.has(product) { names[product] = name }
  })

  if shelves.is_empty() { fail sheet.no_rows() }
  Prices { shelves, names }
}

pub fn offers(text: Str, known: Prices) -> List<Listing> {
  var listings = List<Listing>(), ids = Set<OfferId>()
  sheet.each_row(text, ["offer", "name", "deal", "products", "stores", "from", "to"], row => {
    offer = offer_in(row, known)
    if ids.has(offer.id) { fail row.mistake("there's already an offer {offer.id}") }
    ids.add(offer.id)
    listings.push(Listing { offer, stores: stores_in(row, known) })
  })

  if listings.is_empty() { fail sheet.no_rows() }
  listings
}

fn offer_in(row: Row, known: Prices) -> Offer {
  name = row.one_line("name")
  id = row.value("offer", an_offer, notation.offer_id)
  deal = row.value("deal", a_deal, notation.deal)
  (first, last) = (day_in(row, "from"), day_in(row, "to"))
  if last < first { fail row.mistake("the offer ends before it begins") }

  // A mistyped barcode would quietly leave a product out of its offer.
  products = row.values("products", a_product, notation.product)
  for product in products {
    if not known.names.has(product) { fail row.mistake("no store has a price for {product}") }
  }

  Offer { id, name, deal, products: Set.of(products), first, last }
}

fn stores_in(row: Row, known: Prices) -> Set<Store> {
  if row.text("stores") == "all" { return Set.of(known.shelves.keys()) }

  stores = row.values("stores", "all, or {a_store}", notation.store)
  for store in stores {
    if not known.shelves.has(store) { fail row.mistake("store {store} has no prices") }
  }

  Set.of(stores)
}

fn day_in(row: Row, column: Str) -> time.Date { row.value(column, a_date, notation.date) }

pub fn offer_names(listings: [Listing]) -> Map<OfferId, Text> {
  Map.of(listings, listing => (listing.offer.id, listing.offer.name))
}

pub fn baskets(text: Str, known: Prices) -> Map<Store, List<TestBasket>> {
  var by_store = Map<Store, List<TestBasket>>()
  sheet.each_row(text, ["store", "date", "items", "advertised"], row => {
    store = row.value("store", a_store, notation.store)
    shelf = known.shelves.get(store) else fail row.mistake("store {store} has no prices")
    lines = row.values("items", an_item, notation.item).map(((count, product)) => Line {
      product,
      count,
      shelf: shelf.get(product) else fail row.mistake("store {store} has no price for {product}"),
    })

    by_store.get_or_insert(store, []).push(TestBasket {
      basket: Basket { day: day_in(row, "date"), lines },
      advertised: row.value("advertised", "an amount such as 14,00", notation.amount),
    })
  })

  by_store
}

pub fn decision_rows(text: Str, listings: [Listing]) -> List<Decision> {
  names = offer_names(listings)
  var rows = List<Decision>(), pairs = Set<Pair>()
  sheet.each_row(
    text,
    ["first", "second", "gives_way"],
    row => {
      (first, second) = (known_offer_in(row, "first", names), known_offer_in(row, "second", names))
      if first == second { fail row.mistake("offer {first} is paired with itself") }
      if pairs.has(pair(first, second)) {
        fail row.mistake("there's already a row for offers {first} and {second}")
      }

      pairs.add(pair(first, second))
      rows.push(Decision { first, second, gives_way: loser_in(row, first, second) })
    },
    optional: ["first_name", "second_name"],
  )

  if find_circle(rows) is some(circle) { fail circle_mistake(circle) }
  rows
}

fn known_offer_in(row: Row, column: Str, names: Map<OfferId, Text>) -> OfferId {
  id = row.value(column, an_offer, notation.offer_id)
  name = names.get(id) else fail row.mistake("there's no offer {id}")

  // Numbers are reused, so only the name can show that the row was about another offer.
  given = row.text_or_blank("{column}_name")
  if not given.is_empty() and not is_name(given, name) {
    fail row.mistake("{column}_name: offer {id} is named \"{name}\", not \"{given}\"")
  }

  id
}

// csv.unescape_formula won't do here, since it also removes marks that are part of another name.
fn is_name(cell: Str, name: Str) -> Bool {
  given = with_ordinary_spaces(cell)
  given == with_ordinary_spaces(name) or given == with_ordinary_spaces(sheet.as_written(name))
}

fn loser_in(row: Row, first: OfferId, second: OfferId) -> OfferId? {
  if row.text("gives_way").is_empty() { return none }
  row.value("gives_way", "{first}, {second} or a blank", text => {
    id = try notation.offer_id(text)
    if id == first or id == second { id } else { none }
  })
}

fn circle_mistake(circle: [OfferId]) -> Mistake {
  winners = (circle[1..] + circle[..1]).map(id => "{id}").join(", which gives way to ")
  Mistake { line: none, message: "the decisions form a circle: {circle[0]} gives way to {winners}" }
}

pub fn plan_for(store: Store, known: Prices, listings: [Listing]) -> Plan {
  // A store's plan has its own shelf prices.
  claim result.store == store and known.shelves.get(store) == result.shelf

  // It has all of its own offers, and nobody else's. Each keeps its terms, and just those of its
  // products that the store sells.
  spec listed = listings.filter(listing => listing.stores.has(store))
  claim result.offers.size == listed.size
  claim every at, listing in listed { is_local(result.offers[at], listing.offer, result.shelf) }

  shelf = known.shelves.get(store) else panic("the store came from the price list")
  own = listings.filter(listing => listing.stores.has(store))
  Plan.new(store, shelf, own.map(listing => listing.offer))
}
