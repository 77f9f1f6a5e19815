import random
import ./samples { basket, grape, offer, orange, pay_for, special }

const price_list = """
  store;product;name;price
  7;11;Suco de laranja;6,00
  7;12;Suco de uva;8,00
  8;11;Suco de laranja;6,50
  """

const offer_columns = "offer;name;deal;products;stores;from;to\n"
const basket_columns = "store;date;items;advertised\n"

test "a store gets its own offers, with the products that it sells" {
  known = prices(price_list)
  listings = offers(
    offer_columns + """
      1;offer 1;3 for 2;11 12 11;all;01/03/2027;07/03/2027
      2;offer 2;R$ 5,99;11;8;2027-03-02;2027-03-02
      """,
    known,
  )
  expect plan_for(7, known, listings).offers == [offer(1, pay_for(3, 2), [orange, grape])]
  expect plan_for(8, known, listings).offers
    == [offer(1, pay_for(3, 2), [orange]), offer(2, special(5.99), [orange], 2, 2)]
  expect plan_for(8, known, listings).price_of(orange) == 6.50
}

test "a table may have commas, a byte-order mark, empty rows and other columns" {
  known = prices("\u{feff}Price ,aisle,Name,Product,Store\r\n,,,,\r\n\"6,00\",3,Açaí, 11,7\r\n")
  expect known.shelves.get(7)?.get(orange) == 6.00 and known.names.get(orange) == "Açaí"
}

test "head office's baskets are read with their store's prices" {
  known = prices(price_list)
  expect baskets(basket_columns + "7;02/03/2027;2x11 12;14,00", known).get(7) == [
    TestBasket {
      basket: basket(plan_for(7, known, []), [(2, orange), (1, grape)], day: 2),
      advertised: 14.00,
    },
  ]
}

fn mistake(read: fn() fails sheet.Mistake) -> Text {
  read() catch e {
    return if e.line is some(line) { "{line}: {e.message}" } else { e.message }
  }

  "accepted"
}

fn price_mistake(text: Str) -> Text {
  mistake(() => { _ = prices(text) })
}

fn offer_mistake(rows: Str) -> Text {
  mistake(() => { _ = offers(offer_columns + rows, prices(price_list)) })
}

fn basket_mistake(rows: Str) -> Text {
  mistake(() => { _ = baskets(basket_columns + rows, prices(price_list)) })
}

test "a mistake in the prices is reported with its line" {
  expect price_mistake("") == "1: there's no column named store"
  expect price_mistake("store;product;name") == "1: there's no column named price"
  expect price_mistake(`"loja","produto"`) == "1: there's no column named store"
  expect price_mistake(price_list + "\n7;11;x;1,00") == "5: store 7 already has a price for 11"
  expect price_mistake(price_list + "\n7;13;x;1.500")
    == "5: price: expected a price from 0,01 to 999999,99, but got \"1.500\""
  expect price_mistake(price_list + "\n7;13;x").starts_with("5: ")
}

test "blank rows don't count as rows" {
  no_rows = "there are no rows under the headings"
  blank = each("", "\n\n", "_;;;\r\n", " ;\u{a0};\"\";\u{202f}_\n;;;_")
  expect price_mistake("store;product;name;price\n" + blank.replace("_", "")) == no_rows
  expect offer_mistake(blank.replace("_", ";;;")) == no_rows
  expect basket_mistake(blank.replace("_", "")) == "accepted"
}

test "an unclosed quote isn't blamed on the heading row" {
  expect price_mistake(price_list.replace("Suco de uva", "\"Suco de uva")).starts_with("3: ")
}

// Some products are in both stores, so not every row's name is kept.
const plain_prices = "store;product;name;price\n7;11;a;6\n7;12;b;8\n8;11;c;6\n8;12;d;8\n8;13;e;7"
const plain_offers = offer_columns + """
  1;a;3 for 2;11 12;7;1/3/2027;7/3/2027
  2;b;10% off;12;7 8;1/3/2027;7/3/2027
  3;c;R$ 5;11;all;1/3/2027;7/3/2027
  """

test "no row is lost to two stray quotes, wherever they are" {
  is_prices = each(true, false)
  plain = (if is_prices { plain_prices } else { plain_offers }).replace(";", each(";", ","))
  for opening in 0..plain.size {
    for closing in opening..=plain.size {
      spoiled = "{plain[..opening]}\"{plain[opening..closing]}\"{plain[closing..]}"
      rows = {
        if is_prices {
          prices(spoiled).shelves.values().sum(shelf => shelf.size)
        } else {
          offers(spoiled, prices(plain_prices)).size
        }
      } catch _ {
        continue
      }

      expect (spoiled, rows) == (spoiled, plain.count("\n"))
    }
  }
}

test "a line break anywhere in a name is refused, at the line where its row begins" {
  name = each("_Suco de uva", " _ Suco", "Suco_de uva", "Suco_", "Suco_ ", "_")
  cell = ";\"{name.replace("_", each("\n", "\r\n", "\r"))}\";"
  problem = "name: the cell has a line break, which a stray quote can cause"
  for at, plain in [";a;", ";b;", ";c;"] {
    expect price_mistake(plain_prices.replace(plain, cell)) == "{2 + at}: {problem}"
    expect mistake(() => {
      _ = offers(plain_offers.replace(plain, cell), prices(plain_prices))
    }) == "{2 + at}: {problem}"
  }
}

test "other cells may have line breaks, which count as lines" {
  listed = "1;x;3 for 2;\"11\n12\";\"7\r\n8\";\"1/3/2027\n\";7/3/2027\n"
  expect offer_mistake(listed) == "accepted"
  expect offer_mistake(listed + listed.replace("1;x", "2;\"x\n\"")).starts_with("6: name: ")
  expect price_mistake("store;product;name;price;note\n7;11;x;6;\"a\nb\"") == "accepted"
}

test "commas in another column's heading don't hide the semicolons" {
  heading = "store;date;items;advertised;onde (folheto, site, app, TV, rádio, loja)"
  known = prices(price_list)
  expect baskets("{heading}\n7;02/03/2027;11;6,00;site", known).get(7)?.size == 1
}

table Mark  | text: Str {
  semicolon | ";"
  comma     | ","
  tab       | "\t"
  bar       | "|"
  quote     | "\""
  new_line  | "\n"
  word      | "a"
}

fn written(marks: [Mark]) -> Text { marks.map(mark => mark.text).join("") }

test "a heading row that has the columns is accepted, whatever else is in the table" (
  other: List<Mark>,
  rows: List<Mark>,
) {
  separator = each(Mark.semicolon, Mark.comma, Mark.tab, Mark.bar)
  extra = written(other.filter(mark => mark != separator and mark is not :quote | :new_line))
  heading = ["store", "product", "name", "price", extra].join(separator.text)
  expect price_mistake("{heading}\n{["7", "11", "x", "6.00", ""].join(separator.text)}")
    == "accepted"
  expect not price_mistake("{heading}\n{written(rows)}").starts_with("1: ")
}

test "a mistake in an offer is reported with its line" {
  good = "1;x;3 for 2;11;7;1/3/2027;7/3/2027\n"
  expect offer_mistake(good) == "accepted"
  expect offer_mistake(good + good) == "3: there's already an offer 1"
  expect offer_mistake(good.replace(";11;", ";11 99;")) == "2: no store has a price for 99"
  expect offer_mistake(good.replace(";7;", ";7 9;")) == "2: store 9 has no prices"
  expect offer_mistake(good.replace(";7;", ";;"))
    == "2: stores: expected all, or a store from 1 to 9999, but the cell is empty"
  expect offer_mistake(good.replace("1/3", "8/3")) == "2: the offer ends before it begins"
  expect offer_mistake(good.replace("3 for 2", "2 for 3")).starts_with("2: deal: expected a deal")
}

test "a mistake in a basket is reported with its line" {
  expect basket_mistake("9;1/3/2027;11;6,00") == "2: store 9 has no prices"
  expect basket_mistake("8;1/3/2027;12;6,00") == "2: store 8 has no price for 12"
}

fn read_decisions(rows: Str, columns: Str = "first;second;gives_way") -> List<Decision> {
  four = List.filled_by(4, at => "{at + 1};x;3 for 2;11;7;1/3/2027;7/3/2027").join("\n")
  decision_rows("{columns}\n{rows}", offers(offer_columns + four, prices(price_list)))
}

fn decision_mistake(rows: Str) -> Text {
  mistake(() => { _ = read_decisions(rows) })
}

test "decisions are read as they're given, and may be blank or missing" {
  expect read_decisions("") == []
  expect read_decisions("3;1;1\n;;\n1;2;{each("", " ", "\u{a0}")}\n2\u{a0};4;\u{202f}2") == [
    Decision { first: 3, second: 1, gives_way: 1 },
    Decision { first: 1, second: 2, gives_way: none },
    Decision { first: 2, second: 4, gives_way: 2 },
  ]
}

test "a mistake in a decision is reported with its line" {
  expect decision_mistake(each("1;5;1", "5;1;")) == "2: there's no offer 5"
  expect decision_mistake(";1;1") == "2: first: expected a number from 1 to 999999, but got \"\""
  expect decision_mistake("1;1;") == "2: offer 1 is paired with itself"
  expect decision_mistake("1;2;\n1;2;") == "3: there's already a row for offers 1 and 2"
  expect decision_mistake("1;2;1\n2;1;1") == "3: there's already a row for offers 2 and 1"

  expected = "2: gives_way: expected 1, 2 or a blank, but got"
  expect decision_mistake("1;2;3") == "{expected} \"3\""
  expect decision_mistake("1;2;first") == "{expected} \"first\""
  expect decision_mistake("1;2;\u{200b}")
    == "{expected} \"\u{200b}\". The value has the character U+200B"
}

test "a ' that decisions.csv wouldn't have written makes another name" {
  listings = offers(
    offer_columns
      + `1;"5""";3 for 2;11;7;1/3/2027;7/3/2027`
      + "\n2;x;3 for 2;11;7;1/3/2027;7/3/2027",
    prices(price_list),
  )
  table = "first;first_name;second;gives_way\n" + `1;"'5""";2;1`
  expect mistake(() => { _ = decision_rows(table, listings) })
    == `2: first_name: offer 1 is named "5"", not "'5""`
}

test "a character that can't be seen doesn't hide a column of names" {
  column = each("first_name", "second_name")
  expect mistake(() => {
    _ = read_decisions("1;2;1;y", "first;second;gives_way;{column}\u{200b}")
  })
    == "1: there's no column named {column}, only \"{column}\u{200b}\". "
      + "The value has the character U+200B"
}

test "a circle is refused, and just its own offers are named" {
  expect decision_mistake("4;1;4\n1;2;1\n3;2;2\n1;3;3")
    == "the decisions form a circle: 1 gives way to 2, which gives way to 3, which gives way to 1"
  expect decision_mistake("4;1;4\n1;2;1\n3;2;2\n1;3;{each("", "1")}") == "accepted"
}

test "a damaged table never causes a panic" (position: u8, byte: u8) {
  var damaged = (offer_columns + "1;x;3 for R$ 2,00;11 12;7 8;1/3/2027;2027-03-07").into_bytes()
  damaged[Int(position) % damaged.size] = byte
  _ = mistake(() => { _ = offers(damaged.utf8_lossy(), prices(price_list)) })
}

// A space is allowed at each underscore, and at the start and end of each line.
const spaced_tables = [
  "store_;_product_;_name_;_price\n7_;_11_;_S_;_R$_6,00\n_;_;_;_\n7_;_12_;_U_;_8,00",
  """
    offer_;_name_;_deal_;_products_;_stores_;_from_;_to
    1_;_A_;_3 for R$_15,00_;_11 _12_;_all_;_1/3/2027_;_2027-03-07
    2_;_B_;_10% off_;_12_;_7 _7_;_1/3/2027_;_7/3/2027
    3_;_C_;_R$_5,99_;_12_;_7_;_1/3/2027_;_7/3/2027
    4_;_D_;_3 for 2_;_12_;_7_;_1/3/2027_;_7/3/2027
    """,
  "store_;_date_;_items_;_advertised\n7_;_2/3/2027_;_2x11 _12_;_R$_14,00",
]

// All that's read from the three tables, or the first mistake.
fn read_all(tables: [Text]) -> Text {
  known = prices(tables[0]) catch e { return e.message }
  listings = offers(tables[1], known) catch e { return e.message }
  given = baskets(tables[2], known) catch e { return e.message }
  "{known} {listings} {given}"
}

fn with_spaces(text: Str, spaces: [Str], edit rng: random.Rng) -> Text {
  var spaced = ""
  for c in text.chars {
    if c == ' ' { spaced.add(spaces[rng.below(spaces.size)]) } else { spaced.push_char(c) }
  }

  spaced
}

test "tables are read or refused alike with no-break spaces and with ordinary ones" (seed: u64) {
  var rng = random.new(seed)
  var ordinary = spaced_tables.map(table => {
    padded = "_{table.replace("\n", "_\n_")}_"
    padded.split_text("_").map(part => "{part}{" ".repeat(rng.below(3))}").join("")
  })

  expect read_all(ordinary) == read_all(spaced_tables.map(table => table.replace("_", "")))

  // One more space may fall where none is allowed.
  edit stray = ordinary[rng.below(3)]
  stray.insert(rng.below(stray.size), " ")
  no_break = ordinary.map(table => with_spaces(table, [" ", "\u{a0}", "\u{202f}"], edit rng))
  expect read_all(no_break) == read_all(ordinary)
}

test "a name keeps the no-break spaces inside it, and loses those around it" {
  name = "Suco\u{a0}1\u{202f}L"
  cell = "\u{a0} \u{202f}{name} \u{a0}\u{202f} "
  known = prices("store;product;name;price\n7;11;{cell};6,00")
  expect known.names.get(orange) == name
  expect offers("{offer_columns}1;{cell};3 for 2;11;7;1/3/2027;7/3/2027", known)[0].offer.name
    == name
}

table Odd     | text: Str   | code: Str {
  zero_width  | "\u{200b}"  | "U+200B"
  thin_space  | "\u{2009}"  | "U+2009"
  soft_hyphen | "\u{ad}"    | "U+00AD"
  order_mark  | "\u{feff}"  | "U+FEFF"
  control     | "\u{1}"     | "U+0001"
  delete      | "\u{7f}"    | "U+007F"
  accent      | "ã"         | "U+00E3"
  emoji       | "\u{1f34a}" | "U+1F34A"
}

test "any other odd character in a value or a heading is refused, and the first is named" (
  seed: u64,
  first: Odd,
  second: Odd,
) {
  var rng = random.new(seed)
  var tables = spaced_tables.map(table => table.replace("_", "").replace(" ", "\u{a0}"))
  edit spoiled = tables[rng.below(3)]
  at = 1 + rng.below(spoiled.size - 1)

  // A name may have anything in it, and these names are the capitals.
  is_value = spoiled[at - 1] is '0'..='9' | 'a'..='z' | '%' | ',' | '/'
  if not is_value { return }
  spoiled.insert(at, first.text + second.text)
  expect read_all(tables).ends_with("The value has the character {first.code}")
}
