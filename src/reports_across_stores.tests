// Tests of the two reports whose rows span stores: decisions.csv and withdrawn.csv.

import csv
import ./decisions { Decision }
import ./input { Listing }
import ./model { crowded_plan, model_rounds, random_decisions }
import ./outcome
import ./reports { Findings, Names, Report, Run, cells_of, findings, text_of }
import ./samples { march }

// Store 3 sells no grape. Store 10 comes after store 2, and offer 10 after offer 9.
const price_list = """
  store;product;name;price
  10;11;Laranja;6,00
  10;12;Uva;8,00
  10;9;Manga;7,00
  2;12;Uva;8,00
  2;11;Laranja;6,00
  2;9;Manga;7,00
  3;11;Laranja;6,00
  3;9;Manga;7,00
  """

fn report_text(report: Report, given: [Decision], stores: [Findings], listings: [Listing]) -> Text {
  (product_names, offer_names) = (input.prices(price_list).names, input.offer_names(listings))
  var lent = List<read Findings>()
  for found in stores { lent.push(found) }
  text_of(report, Run { stores: lent, given, product_names, offer_names })
}

// The rows of decisions.csv and withdrawn.csv.
fn rows_for(offers: Str, decided: Str) -> (List<Text>, List<Text>) {
  prices = input.prices(price_list)
  listings = input.offers("offer;name;deal;products;stores;from;to\n{offers}", prices)
  given = input.decision_rows("first;second;gives_way\n{decided}", listings)
  stores = prices.shelves.keys().sorted().map(store => {
    plan = input.plan_for(store, prices, listings)
    findings(plan, prices.names, outcome.of(plan, [], decisions.decided(given)))
  })

  table = report_text(:decisions, given, stores, listings)
  expect input.decision_rows(table, listings).first_items(given.size) == given
  (rows_in(table), rows_in(report_text(:withdrawn, given, stores, listings)))
}

fn rows_in(text: Str) -> List<Text> { csv.rows(text, ';')[1..].map(cells => cells.join(";")) }

const juices = """
  30;Sucos;3 for 2;12 11 9;all;1/3/2027;20/3/2027
  10;Uva;10% off;12;all;1/3/2027;2/3/2027
  9;"Laranja; ""doce""!";10% off;11;10 3;3/3/2027;4/3/2027
  40;Tudo;10% off;12 11 9;all;5/3/2027;9/3/2027
  """

test "the given pairs come first as they were, and the other conflicts follow in order" {
  expect rows_for(juices, "").0
    == [`9;Laranja; "doce"!;30;Sucos;3 10;`, "10;Uva;30;Sucos;2 10;", "30;Sucos;40;Tudo;2 3 10;"]
  expect rows_for(juices, "40;30;\n30;10;10\n40;10;40").0 == [
    "40;Tudo;30;Sucos;2 3 10;",
    "30;Sucos;10;Uva;;10",
    "40;Tudo;10;Uva;;40",
    `9;Laranja; "doce"!;30;Sucos;3 10;`,
  ]
}

test "stores share a row if they lose the same products, even if they're held" {
  expect rows_for(juices, "30;40;40\n10;30;10").1 == [
    "10 (Uva);30 (Sucos);2 10;2027-03-01;2027-03-02;12 (Uva)",
    "40 (Tudo);30 (Sucos);2 10;2027-03-05;2027-03-09;9 (Manga), 11 (Laranja), 12 (Uva)",
    "40 (Tudo);30 (Sucos);3;2027-03-05;2027-03-09;9 (Manga), 11 (Laranja)",
  ]
}

test "a mix-and-match has one row for all stores, whichever of its products they sell" {
  expect rows_for(juices, "30;40;30\n10;30;30\n9;30;30").1 == [
    `30 (Sucos);9 (Laranja; "doce"!);3 10;2027-03-03;2027-03-04;all`,
    "30 (Sucos);10 (Uva);2 10;2027-03-01;2027-03-02;all",
    "30 (Sucos);40 (Tudo);2 3 10;2027-03-05;2027-03-09;all",
  ]
}

test "days are joined within a store before stores are, and not over a gap" {
  offers = """
    1;Sucos;3 for 2;11 9;all;1/3/2027;9/3/2027
    2;Laranja;10% off;11;all;1/3/2027;9/3/2027
    3;Metade;50% off;11 9;2;4/3/2027;5/3/2027
    4;Uva;10% off;12;10;4/3/2027;5/3/2027
    """
  expect rows_for(offers, "1;2;2").1 == [
    "2 (Laranja);1 (Sucos);2;2027-03-01;2027-03-03;11 (Laranja)",
    "2 (Laranja);1 (Sucos);3 10;2027-03-01;2027-03-09;11 (Laranja)",
    "2 (Laranja);1 (Sucos);2;2027-03-06;2027-03-09;11 (Laranja)",
  ]
}

test "withdrawn.csv has just what the model withdraws, on just those days" (seed: u64) {
  plan = crowded_plan(seed, days: 4)
  decided = random_decisions(plan, seed)
  names: Names = Map.of(plan.shelf.keys(), product => (product, "x"))
  rows = cells_of(:withdrawn, plan, names, outcome.of(plan, [], decided))
  for day in 0..=5 {
    lost = model_rounds(plan, march(day), decided).lost
    expected = lost.group_by(one => (one.0, one.1)).map(((loser, winner), own) => {
      is_mix = plan.offers.any(each => each.id == loser and each.deal is :mix(_))
      products = own.map(one => one.2).sorted().map(product => "{product} (x)").join(", ")
      "{loser} (offer {loser});{winner} (offer {winner});{if is_mix { "all" } else { products }}"
    })

    shown = rows.filter(cells => cells[3] <= "{march(day)}" <= cells[4])
    expect shown.map(cells => "{cells[0]};{cells[1]};{cells[5]}").sorted() == expected.sorted()
  }
}

// What a spreadsheet or a CSV reader treats specially, and a few letters.
table Piece | text: Str {
  letter    | "a"
  capital   | "A"
  accent    | "á"
  digit     | "5"
  space     | " "
  no_break  | "\u{a0}"
  narrow    | "\u{202f}"
  tab       | "\t"
  plus      | "+"
  minus     | "-"
  equals    | "="
  at_sign   | "@"
  mark      | "'"
  quote     | "\""
  comma     | ","
  semicolon | ";"
}

fn spelled(pieces: [Piece]) -> Text { pieces.map(piece => piece.text).join("") }
fn quoted(cell: Str) -> Text { "\"{cell.replace("\"", "\"\"")}\"" }
fn as_seen(name: Str) -> Text { name.replace("\u{a0}", " ").replace("\u{202f}", " ").trim() }

// Offers 1 and 2, which both have this name.
fn offers_named(name: Str) -> List<Listing> {
  rows = ["1", "2"].map(id => "{id};{quoted(name)};3 for 2;11;all;1/3/2027;2/3/2027\n").join("")
  input.offers("offer;name;deal;products;stores;from;to\n{rows}", input.prices(price_list))
}

test "decisions.csv can be passed back, whatever the offers are named" (
  pieces: List<Piece>,
  other: Text,
) {
  listings = offers_named(each(spelled(pieces), other.replace("\n", "").replace("\r", "")))
  given = [Decision { first: 2, second: 1, gives_way: each(none, 1) }]
  expect input.decision_rows(report_text(:decisions, given, [], listings), listings) == given
}

// Each short name is set against all that are one piece longer or shorter, or have one changed.
test "a row is only taken if its name is blank, the offer's, or as decisions.csv writes that" (
  drawn: List<Piece>,
  extra: Piece,
) {
  pieces = drawn.first_items(4)
  listings = offers_named(spelled(pieces))
  table = report_text(:decisions, [Decision { first: 1, second: 2, gives_way: none }], [], listings)
  written = csv.rows(table, ';')[1][1]
  allowed = ["", as_seen(spelled(pieces)), as_seen(written)]

  var cells: List<Text> = ["", spelled(pieces), written, "'{written}"]
  for at in 0..=pieces.size {
    (before, rest) = (spelled(pieces[..at]), spelled(pieces[min(at + 1, pieces.size)..]))
    cells.extend([before + rest, before + extra.text + rest])
    cells.push(before + extra.text + spelled(pieces[at..]))
  }

  heading = "first;second;gives_way;{each("first_name", "second_name")}"
  gives_way = each("", "1", "2")
  for cell in cells {
    taken = input.decision_rows("{heading}\n1;2;{gives_way};{quoted(cell)}", listings) catch _ {
      []
    }

    expect (cell, taken.size == 1) == (cell, allowed.has(as_seen(cell)))
  }
}
