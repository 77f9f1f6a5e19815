// These tests run the real main, and the real C code, on a simulated machine. This file has an
// ordinary run's, and the helpers for the other main_*.tests, which each have one subject.
import server/scenarios {
  CommandResult, check_all_or_nothing, check_concurrent, read_file, run_command, write_file,
}

pub const price_columns = "store;product;name;price\n"
pub const offer_columns = "offer;name;deal;products;stores;from;to\n"
pub const basket_columns = "store;date;items;advertised\n"

pub const store_1 = """
  1;11;Laranja;6,00
  1;12;Uva;8,00
  1;14;Limão;2,00
  1;21;Café;18,90
  1;22;Chá;5,00
  1;23;Açúcar;4,59
  1;24;Leite;5,49
  1;25;Biscoito;3,99
  1;31;Pizza;20,00
  """

const store_2 = """
  2;11;Laranja;6,00
  2;12;Uva;8,00
  2;21;Café;18,90
  2;22;Chá;5,00
  2;23;Açúcar;4,59
  """

// They're out of order, since the output has to be in order whatever the price list's is.
pub const both_stores = store_2 + "\n" + store_1

pub const juice = offer_columns + "1;Sucos;3 for 2;11 12;all;01/03/2027;07/03/2027"
const with_conflict = juice + "\n2;Uva;10% off;12;2;05/03/2027;09/03/2027"

pub const this_month = """
  101;Sucos;3 for 2;11 12;all;01/03/2027;14/03/2027
  102;Semana da uva;10% off;12;all;08/03/2027;21/03/2027
  103;Café do mês;15% off;21;all;01/03/2027;31/03/2027
  """

// The machine starts with both stores' prices, and the offers of `juice` and `with_conflict`.
pub fn with_tool(scene: fn()) {
  prices = price_columns + both_stores
  files: [(Str, [u8])] = [("prices", prices), ("juice", juice), ("clashing", with_conflict)]
  scenarios.run(main, autostart: false, files: files, scene)
}

// Saves the tables, which are given without their headings, and runs `write` on them.
pub fn run_write(
  prices: Str,
  offers: Str,
  decided: Str? = none,
  baskets: Str? = none,
  options: Str = "",
) -> CommandResult {
  write_file("prices", price_columns + prices)
  write_file("offers", offer_columns + offers)
  var command = "write prices offers out"
  if decided is some(rows) {
    write_file("decided", "first;second;gives_way\n{rows}")
    command.add(" --decisions decided")
  }

  if baskets is some(rows) {
    write_file("leaflet", basket_columns + rows)
    command.add(" --baskets leaflet")
  }

  run_command("{command} {options}")
}

// Runs `price` on store 1's file.
pub fn run_price(store: Int, date: Str, items: Str, options: Str = "") -> CommandResult {
  basket = "--store {store} --date {date} --items '{items}'"
  run_command("price prices out/store-0001.prm {basket} {options}")
}

pub fn refused(message: Str) -> CommandResult {
  CommandResult { exit_code: 2, stderr: "promo: {message}\n" }
}

pub fn lines_of(path: Str) -> List<Text> {
  text = read_file(path) else panic("{path} is missing")
  text.replace("\"", "").lines().map(line => copy line)
}

test "every store gets a file" with scenarios {
  with_tool(() => {
    expect run_command("write prices juice out") == CommandResult {
      stdout: "store 1: released, with 1 group and 32 test baskets\n"
        + "store 2: released, with 1 group and 32 test baskets\n",
    }

    expect lines_of("out/store-0002.prm") == [
      "H PROMO1 0002",
      "G 000001 20270301 20270307 M 03 00000002",
      "I 0000000000011",
      "I 0000000000012",
      "T 0000000004",
    ]
    expect lines_of("out/dropped.csv") == ["store;from;to;offer;reason"]
    expect read_file("out/dropped.csv")?.starts_with("\u{feff}") == true
    expect read_file("out/decisions.csv")
      == "\u{feff}first;first_name;second;second_name;held;gives_way\r\n"
    expect read_file("out/withdrawn.csv")
      == "\u{feff}offer;gives_way_to;stores;from;to;products\r\n"
  })
}

test "the baskets may be empty, and a store that no offer names still gets a file" with scenarios {
  with_tool(() => {
    write_file("one_store", juice.replace("all", "1"))
    write_file("leaflet", basket_columns)
    expect run_command("write prices one_store out --baskets leaflet") == CommandResult {
      stdout: "store 1: released, with 1 group and 32 test baskets\n"
        + "store 2: released, with 0 groups and 0 test baskets\n",
    }

    expect lines_of("out/store-0002.prm").size == 2
  })
}

test "an offer that others beat or equal is dropped, and holds nothing back" with scenarios {
  equaled = """
    1;Uva e limão;2 for R$ 11,00;12 14;all;01/03/2027;07/03/2027
    2;Uva;2 for R$ 11,00;12;all;01/03/2027;07/03/2027
    3;Limão;10% off;14;all;01/03/2027;07/03/2027
    """
  beaten = """
    1;Sucos;3 for 2;11 12;all;01/03/2027;07/03/2027
    2;Laranja;2 for 1;11;all;01/03/2027;07/03/2027
    3;Uva;2 for 1;12;all;01/03/2027;07/03/2027
    """
  (offers, baskets) = each((equaled, 44), (beaten, 56))
  with_tool(() => {
    expect run_write(store_1, offers)
      == CommandResult { stdout: "store 1: released, with 2 groups and {baskets} test baskets\n" }
  })
}

test "a conflict holds its own store, and no other" with scenarios {
  with_tool(() => {
    expect run_command("write prices clashing out") == CommandResult {
      exit_code: 1,
      stdout: "store 1: released, with 1 group and 32 test baskets\n"
        + "store 2: HELD for 1 conflict, see conflicts.csv\n",
    }

    expect read_file("out/store-0001.prm") is not none and read_file("out/store-0002.prm") is none
    expect lines_of("out/conflicts.csv")[1..] == [
      "2;2027-03-05;2027-03-07;1 (Sucos);2 (Uva);Uva;2x11 1x12;2 Laranja + 1 Uva;14,00;19,20",
      "2;2027-03-05;2027-03-07;2 (Uva);1 (Sucos);Uva;1x12;1 Uva;7,20;8,00",
    ]
  })
}

fn barcodes(first: Int, count: Int) -> Text {
  List.filled_by(count, at => "{first + at}").join(" ")
}

// Store 1's prices for the barcodes from 1 to `count`.
fn numbered_prices(count: Int, centavos: fn(Int) -> Int) -> Text {
  rows = List.filled_by(count, at => "1;{at + 1};P{at + 1};{Reais.units(centavos(at + 1))}\n")
  rows.join("")
}

test "a large set over many brands holds its own store, and no other" with scenarios {
  quarter = "2027-01-01;2027-03-31\n"
  prices = numbered_prices(100, beer => 399 + 10 * (beer % 7)) + "2;9000;Pão;8,00\n"
  var offers = "1;Oferta;48 for 40;{barcodes(1, 100)};1;{quarter}22;Pão;10% off;9000;2;{quarter}"
  for at in 0..20 {
    offers.add("{2 + at};Oferta;3 for 2;{barcodes(1 + 5 * at, 5)};1;{quarter}")
  }

  with_tool(() => {
    expect run_write(prices, offers) == CommandResult {
      exit_code: 1,
      stdout: "store 1: HELD for 20 conflicts, see conflicts.csv\n"
        + "store 2: released, with 1 group and 4 test baskets\n",
    }
  })
}

test "a store-wide set conflicts with a store-wide discount and each half-price offer"
    with scenarios {
  days = "all;2027-01-01;2027-01-14\n"
  everything = barcodes(1, 600)
  var offers = "1;Oferta;12 for 11;{everything};{days}2;Oferta;5% off;{everything};{days}"
  for at in 0..40 {
    offers.add("{3 + at};Oferta;50% off;{barcodes(1 + 10 * at, 10)};{days}")
  }

  with_tool(() => {
    expect run_write(numbered_prices(600, product => 400 + product * 137 % 400), offers)
      == CommandResult {
        exit_code: 1,
        stdout: "store 1: HELD for 41 conflicts, see conflicts.csv\n",
      }
  })
}

test "a test basket that's a centavo out holds its store" with scenarios {
  with_tool(() => {
    write_file("leaflet", basket_columns + "1;1/3/2027;3x11;11,99\n2;1/3/2027;3x11;12,00")
    expect run_command("write prices juice out --baskets leaflet") == CommandResult {
      exit_code: 1,
      stdout: "store 1: HELD for 1 mispriced basket, see mismatches.csv\n"
        + "store 2: released, with 1 group and 33 test baskets\n",
    }

    expect read_file("out/store-0001.prm") is none
    expect lines_of("out/mismatches.csv")[1..] == ["1;2027-03-01;3x11;3 Laranja;11,99;12,00"]
  })
}

test "each of a store's baskets is rung up, wherever its row is" with scenarios {
  var rows: List<Text> = ["1;1/3/2027;3x11;12,00", "2;1/3/2027;3x12;16,00", "1;8/3/2027;3x11;18,00"]
  rows.insert(each(0..=3), "1;1/3/2027;11 12;13,00")
  with_tool(() => {
    write_file("leaflet", basket_columns + rows.join("\n"))
    expect run_command("write prices juice out --baskets leaflet") == CommandResult {
      exit_code: 1,
      stdout: "store 1: HELD for 1 mispriced basket, see mismatches.csv\n"
        + "store 2: released, with 1 group and 33 test baskets\n",
    }
  })
}

test "an earlier run's folder is never mixed with a new one" with scenarios {
  with_tool(() => {
    expect run_command("write prices juice out").exit_code == 0
    expect run_command("write prices clashing out")
      == CommandResult { exit_code: 3, stderr: "promo: can't create out: it already exists\n" }
    expect lines_of("out/conflicts.csv").size == 1
  })
}

test "whatever fails, the folder is whole or absent" with scenarios {
  with_tool(() => check_all_or_nothing("write prices juice out"))
}

test "two runs at once never mix their files" with scenarios {
  with_tool(() => check_concurrent("write prices juice out", "write prices clashing out", busy: [
    "in progress",
  ]))
}
