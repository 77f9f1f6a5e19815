// These tests run the real main, and the real C code, on a simulated machine.
import server/scenarios {
  CommandResult, check_all_or_nothing, check_concurrent, read_file, run_command, write_file,
}

const price_columns = "store;product;name;price\n"
const offer_columns = "offer;name;deal;products;stores;from;to\n"
const basket_columns = "store;date;items;advertised\n"

const store_1 = """
  1;11;Laranja;6,00
  1;12;Uva;8,00
  1;14;Limão;2,00
  1;21;Café;18,90
  1;22;Chá;5,00
  1;23;Açúcar;4,59
  1;24;Leite;5,49
  1;25;Biscoito;3,99
  1;31;Pizza;20,00
  """

const store_2 = """
  2;11;Laranja;6,00
  2;12;Uva;8,00
  2;21;Café;18,90
  2;22;Chá;5,00
  2;23;Açúcar;4,59
  """

// They're out of order, since the output has to be in order whatever the price list's is.
const both_stores = store_2 + "\n" + store_1

const juice = offer_columns + "1;Sucos;3 for 2;11 12;all;01/03/2027;07/03/2027"
const with_conflict = juice + "\n2;Uva;10% off;12;2;05/03/2027;09/03/2027"

// The machine starts with both stores' prices, and with those two tables of offers.
fn with_tool(scene: fn()) {
  prices = price_columns + both_stores
  files: [(Str, [u8])] = [("prices", prices), ("juice", juice), ("clashing", with_conflict)]
  scenarios.run(main, autostart: false, files: files, scene)
}

// Saves the tables, which are given without their headings, and runs `write` on them.
fn run_write(
  prices: Str,
  offers: Str,
  decided: Str? = none,
  baskets: Str? = none,
  options: Str = "",
) -> CommandResult {
  write_file("prices", price_columns + prices)
  write_file("offers", offer_columns + offers)
  var command = "write prices offers out"
  if decided is some(rows) {
    write_file("decided", "first;second;gives_way\n{rows}")
    command.add(" --decisions decided")
  }

  if baskets is some(rows) {
    write_file("leaflet", basket_columns + rows)
    command.add(" --baskets leaflet")
  }

  run_command("{command} {options}")
}

// Runs `price` on store 1's file.
fn run_price(store: Int, date: Str, items: Str, options: Str = "") -> CommandResult {
  basket = "--store {store} --date {date} --items '{items}'"
  run_command("price prices out/store-0001.prm {basket} {options}")
}

fn refused(message: Str) -> CommandResult {
  CommandResult { exit_code: 2, stderr: "promo: {message}\n" }
}

fn lines_of(path: Str) -> List<Text> {
  text = read_file(path) else panic("{path} is missing")
  text.replace("\"", "").lines().map(line => copy line)
}

test "every store gets a file" with scenarios {
  with_tool(() => {
    expect run_command("write prices juice out") == CommandResult {
      stdout: "store 1: released, with 1 group and 32 test baskets\n"
        + "store 2: released, with 1 group and 32 test baskets\n",
    }

    expect lines_of("out/store-0002.prm") == [
      "H PROMO1 0002",
      "G 000001 20270301 20270307 M 03 00000002",
      "I 0000000000011",
      "I 0000000000012",
      "T 0000000004",
    ]
    expect lines_of("out/dropped.csv") == ["store;from;to;offer;reason"]
    expect read_file("out/dropped.csv")?.starts_with("\u{feff}") == true
    expect read_file("out/decisions.csv")
      == "\u{feff}first;first_name;second;second_name;held;gives_way\r\n"
    expect read_file("out/withdrawn.csv")
      == "\u{feff}offer;gives_way_to;stores;from;to;products\r\n"
  })
}

test "a conflict holds its own store, and no other" with scenarios {
  with_tool(() => {
    expect run_command("write prices clashing out") == CommandResult {
      exit_code: 1,
      stdout: "store 1: released, with 1 group and 32 test baskets\n"
        + "store 2: HELD for 1 conflict, see conflicts.csv\n",
    }

    expect read_file("out/store-0001.prm") is not none and read_file("out/store-0002.prm") is none
    expect lines_of("out/conflicts.csv")[1..] == [
      "2;2027-03-05;2027-03-07;1 (Sucos);2 (Uva);Uva;2x11 1x12;2 Laranja + 1 Uva;14,00;19,20",
      "2;2027-03-05;2027-03-07;2 (Uva);1 (Sucos);Uva;1x12;1 Uva;7,20;8,00",
    ]
  })
}

test "a test basket that's a centavo out holds its store" with scenarios {
  with_tool(() => {
    write_file("leaflet", basket_columns + "1;1/3/2027;3x11;11,99\n2;1/3/2027;3x11;12,00")
    expect run_command("write prices juice out --baskets leaflet") == CommandResult {
      exit_code: 1,
      stdout: "store 1: HELD for 1 mispriced basket, see mismatches.csv\n"
        + "store 2: released, with 1 group and 33 test baskets\n",
    }

    expect read_file("out/store-0001.prm") is none
    expect lines_of("out/mismatches.csv")[1..] == ["1;2027-03-01;3x11;3 Laranja;11,99;12,00"]
  })
}

test "each of a store's baskets is rung up, wherever its row is" with scenarios {
  var rows: List<Text> = ["1;1/3/2027;3x11;12,00", "2;1/3/2027;3x12;16,00", "1;8/3/2027;3x11;18,00"]
  rows.insert(each(0..=3), "1;1/3/2027;11 12;13,00")
  with_tool(() => {
    write_file("leaflet", basket_columns + rows.join("\n"))
    expect run_command("write prices juice out --baskets leaflet") == CommandResult {
      exit_code: 1,
      stdout: "store 1: HELD for 1 mispriced basket, see mismatches.csv\n"
        + "store 2: released, with 1 group and 33 test baskets\n",
    }
  })
}

test "a second file of baskets can't take the place of the first" with scenarios {
  with_tool(() => {
    write_file("leaflet", basket_columns + "1;1/3/2027;3x11;11,99")
    write_file("site", basket_columns + "1;1/3/2027;3x11;12,00")
    result = run_command("write prices juice out --baskets leaflet --baskets site")
    expect read_file("out/store-0001.prm") is none
    expect result.exit_code == 2 and result.stderr.contains("--baskets was given twice")
  })
}

test "bad input writes nothing" with scenarios {
  with_tool(() => {
    expect run_command("write prices x out")
      == CommandResult { exit_code: 2, stderr: "promo: x: no such file or folder\n" }
    write_file("typo", juice.replace("11 12", "11 13"))
    expect run_command("write prices typo out") == CommandResult {
      exit_code: 2,
      stderr: "promo: typo: line 2: no store has a price for 13\n",
    }

    expect read_file("out/conflicts.csv") is none
  })
}

test "an export with only headings is bad input" with scenarios {
  no_rows = "there are no rows under the headings"
  with_tool(() => {
    write_file("no_prices", price_columns)
    write_file("no_offers", offer_columns + each("", ";;;;;;\n"))
    expect run_command("write no_prices no_offers out") == refused("no_prices: {no_rows}")
    expect run_command("write prices no_offers out") == refused("no_offers: {no_rows}")
    expect read_file("out/conflicts.csv") is none and read_file("out/store-0001.prm") is none
  })
}

test "the baskets may be empty, and a store that no offer names still gets a file" with scenarios {
  with_tool(() => {
    write_file("one_store", juice.replace("all", "1"))
    write_file("leaflet", basket_columns)
    expect run_command("write prices one_store out --baskets leaflet") == CommandResult {
      stdout: "store 1: released, with 1 group and 32 test baskets\n"
        + "store 2: released, with 0 groups and 0 test baskets\n",
    }

    expect lines_of("out/store-0002.prm").size == 2
  })
}

test "an earlier run's folder is never mixed with a new one" with scenarios {
  with_tool(() => {
    expect run_command("write prices juice out").exit_code == 0
    expect run_command("write prices clashing out")
      == CommandResult { exit_code: 3, stderr: "promo: can't create out: it already exists\n" }
    expect lines_of("out/conflicts.csv").size == 1
  })
}

test "whatever fails, the folder is whole or absent" with scenarios {
  with_tool(() => check_all_or_nothing("write prices juice out"))
}

test "two runs at once never mix their files" with scenarios {
  with_tool(() => check_concurrent("write prices juice out", "write prices clashing out", busy: [
    "in progress",
  ]))
}

test "a basket is rung up against a released file" with scenarios {
  with_tool(() => {
    _ = run_command("write prices juice out")
    expect run_price(1, "7/3/2027", "3x12") == CommandResult { stdout: "R$ 16,00\n" }
    expect run_price(1, "8/3/2027", "3x12") == CommandResult { stdout: "R$ 24,00\n" }

    expect run_price(2, "7/3/2027", "3x12")
      == refused("out/store-0001.prm: line 1: the file is for another store")
    expect run_price(3, "7/3/2027", "3x12") == refused("store 3 has no prices")
    expect run_price(1, "7/13/2027", "3x12")
      == refused("--date: expected a date such as 31/03/2027, in 2000 or later")
    expect run_price(1, "7/3/2027", "3x13") == refused("store 1 has no price for 13")
    expect run_price(1, "7/3/2027", "3x").exit_code == 2
  })
}

test "no-break spaces are read as ordinary ones" with scenarios {
  formatted = """
    store;product;name;price\u{a0}
    1;11;Laranja;R$\u{a0}6,00
    1;12;Uva;R$\u{202f}8,00\u{a0}
    1;21;Café;\u{a0}R$\u{a0}18,90
    """
  offers = """
    offer;name;deal;products;stores;from;to
    1;Sucos;3\u{a0}for R$\u{a0}15,00;11\u{a0}12;all\u{a0};01/03/2027;07/03/2027
    2;Café;10%\u{a0}off;21;1;01/03/2027;07/03/2027
    """
  leaflet = basket_columns + "1;02/03/2027;2x11\u{a0}12\u{202f}21;R$\u{a0}32,01"
  with_tool(() => {
    write_file("prices", formatted)
    write_file("offers", offers)
    write_file("leaflet", leaflet)
    expect run_command("write prices offers out --baskets leaflet")
      == CommandResult { stdout: "store 1: released, with 2 groups and 37 test baskets\n" }
    expect run_price(1, "02/03/2027", "3x11\u{a0}12\u{a0}21")
      == CommandResult { stdout: "R$ 38,01\n" }
  })
}

test "a character that can't be seen is named" with scenarios {
  named = "The value has the character U+200B"
  with_tool(() => {
    write_file("pasted", juice.replace("11 12", "11\u{200b} 12"))
    expected = "products: expected a barcode of up to 13 digits, but got \"11\u{200b}\""
    expect run_command("write prices pasted out") == refused("pasted: line 2: {expected}. {named}")
    expect read_file("out/conflicts.csv") is none

    _ = run_command("write prices juice out")
    item = "an item such as 2x7891000000011"

    // The no-break spaces come first, and aren't what's named.
    expect run_price(1, "7/3/2027", "11\u{a0}12\u{200b}")
      == refused("--items: expected {item}, but got \"12\u{200b}\". {named}")
    expect run_price(1, "\u{a0}7/3/2027\u{200b}", "11")
      == refused("--date: expected a date such as 31/03/2027, in 2000 or later. {named}")

    store = each("--store 1\u{200b}", "--store=1\u{200b}")
    expect run_command("price prices out/store-0001.prm {store} --date 7/3/2027 --items 11")
      == refused("--store has to be an integer. {named} (see --help)")
  })
}

test "a basket isn't priced from just the last of a repeated option" with scenarios {
  (option, value) = each(("--items", "11"), ("--date", "8/3/2027"), ("--store", "1"))
  with_tool(() => {
    _ = run_command("write prices juice out")
    result = run_price(1, "7/3/2027", "2x12", "{option} {value}")
    expect result.stdout == ""
    expect result.exit_code == 2 and result.stderr.contains("{option} was given twice")
  })
}

const juice_and_week = """
  101;Sucos;3 for 2;11 12;1 2;01/03/2027;14/03/2027
  102;Semana;10% off;12 21;2;08/03/2027;21/03/2027
  """

test "a discount gives way on the shared product and days, in the store where it conflicts"
    with scenarios {
  with_tool(() => {
    baskets = "2;08/03/2027;2x11 12;14,00\n2;15/03/2027;12;7,20"
    expect run_write(both_stores, juice_and_week, "101;102;102", baskets) == CommandResult {
      stdout: "store 1: released, with 1 group and 32 test baskets\n"
        + "store 2: released, with 3 groups and 1 withdrawal, see withdrawn.csv\n",
    }

    expect lines_of("out/withdrawn.csv")[1..]
      == ["102 (Semana);101 (Sucos);2;2027-03-08;2027-03-14;12 (Uva)"]
    expect run_command(
      "price prices out/store-0002.prm --store 2 --date 14/03/2027 --items '12 21'"
    ) == CommandResult { stdout: "R$ 25,01\n" }
  })
}

test "a leaflet that still promises what's withdrawn holds its store" with scenarios {
  with_tool(() => {
    expect run_write(both_stores, juice_and_week, "101;102;102", "2;08/03/2027;12;7,20")
      == CommandResult {
        exit_code: 1,
        stdout: "store 1: released, with 1 group and 32 test baskets\n"
          + "store 2: HELD for 1 mispriced basket, see mismatches.csv\n",
      }

    expect lines_of("out/withdrawn.csv").size == 2
  })
}

const three_offers = """
  101;Sucos;3 for 2;11 12;1;01/03/2027;21/03/2027
  102;Uva;10% off;12;1;08/03/2027;14/03/2027
  103;Laranja;R$ 5,00;11;1;08/03/2027;17/03/2027
  """

test "an offer doesn't give way to one that's withdrawn itself" with scenarios {
  with_tool(() => {
    decided = each("101;103;103\n102;101;101", "101;102;101\n103;101;103")
    baskets = "1;07/03/2027;2x11 12;14,00\n1;15/03/2027;4x11;18,00"
    expect run_write(store_1, three_offers, decided, baskets) == CommandResult {
      stdout: "store 1: released, with 4 groups and 2 withdrawals, see withdrawn.csv\n",
    }

    expect lines_of("out/withdrawn.csv")[1..] == [
      "101 (Sucos);102 (Uva);1;2027-03-08;2027-03-14;all",
      "103 (Laranja);101 (Sucos);1;2027-03-15;2027-03-17;11 (Laranja)",
    ]
    expect run_price(1, "10/03/2027", "3x11 12") == CommandResult { stdout: "R$ 22,20\n" }
  })
}

test "a circle of decisions writes nothing" with scenarios {
  with_tool(() => {
    circle = "101 gives way to 102, which gives way to 103, which gives way to 101"
    expect run_write(store_1, three_offers, "101;102;101\n102;103;102\n101;103;103")
      == refused("decided: the decisions form a circle: {circle}")
    expect read_file("out/decisions.csv") is none
  })
}

test "a new conflict holds its store, until decisions.csv is filled in and passed back"
    with scenarios {
  offers = """
    101;Sucos;3 for 2;11 12;1 2;01/03/2027;14/03/2027
    102;Uva pela metade;50% off;12;1 2;08/03/2027;14/03/2027
    103;Uva;10% off;12;1;10/03/2027;12/03/2027
    104;Laranja pela metade;50% off;11;2;08/03/2027;14/03/2027
    """
  released = "store 2: released, with 3 groups and 48 test baskets\n"
  held = CommandResult {
    exit_code: 1,
    stdout: "store 1: HELD for 1 conflict, see conflicts.csv\n{released}",
  }

  with_tool(() => {
    expect run_write(both_stores, offers, "101;102;102") == held
    expect lines_of("out/decisions.csv")[1..]
      == ["101;Sucos;102;Uva pela metade;;102", "101;Sucos;103;Uva;1;"]

    expect run_command("write prices offers again --decisions out/decisions.csv") == held
    expect read_file("again/decisions.csv") == read_file("out/decisions.csv")

    write_file("filled", lines_of("out/decisions.csv").join("\n") + "103")
    expect run_command("write prices offers done --decisions filled") == CommandResult {
      stdout: "store 1: released, with 1 group and 2 withdrawals, see withdrawn.csv\n{released}",
    }
  })
}

const morning = "102;Manhã;10% off;21 22 23 24 25;all;01/03/2027;21/03/2027"
const two_juices = "101;Sucos;3 for 2;11 12;all;01/03/2027;14/03/2027"
const clashing_week = two_juices + "\n103;Semana;10% off;12 21 22 23 24;all;08/03/2027;21/03/2027"

test "a long group is written in pieces, which ring up as it would have" with scenarios {
  with_tool(() => {
    expect run_write(both_stores, morning, options: "--max-products 2") == CommandResult {
      stdout: "store 1: released, with 3 groups and 20 test baskets\n"
        + "store 2: released, with 2 groups and 12 test baskets\n",
    }

    expect lines_of("out/store-0001.prm") == [
      "H PROMO1 0001",
      "G 000102 20270301 20270321 P 01 00000010",
      "I 0000000000021",
      "I 0000000000022",
      "G 000102 20270301 20270321 P 01 00000010",
      "I 0000000000023",
      "I 0000000000024",
      "G 000102 20270301 20270321 P 01 00000010",
      "I 0000000000025",
      "T 0000000009",
    ]
    expect run_price(1, "21/03/2027", "21 2x23 25") == CommandResult { stdout: "R$ 28,86\n" }
  })
}

test "only the products that a store sells count toward the limit" with scenarios {
  with_tool(() => {
    expect run_write(both_stores, morning, options: "--max-products 3") == CommandResult {
      stdout: "store 1: released, with 2 groups and 20 test baskets\n"
        + "store 2: released, with 1 group and 12 test baskets\n",
    }
  })
}

test "with a limit of one, each product has a group, in the order that it had" with scenarios {
  with_tool(() => {
    special = "104;Tudo por 2,99;R$ 2,99;25 23 22 24;1;01/03/2027;07/03/2027"
    expect run_write(store_1, special, options: "--max-products 1")
      == CommandResult { stdout: "store 1: released, with 4 groups and 16 test baskets\n" }

    _ = run_command("write prices offers uncut")
    expect lines_of("out/store-0001.prm").filter(line => line.starts_with("I"))
      == lines_of("uncut/store-0001.prm").filter(line => line.starts_with("I"))
  })
}

test "groups are cut after their days are joined" with scenarios {
  with_tool(() => {
    offers = "{two_juices}\n{morning}\n105;Café;R$ 14,90;21;1;08/03/2027;14/03/2027"
    expect run_write(store_1, offers, options: "--max-products 2")
      == CommandResult { stdout: "store 1: released, with 10 groups and 56 test baskets\n" }
  })
}

test "groups are cut after withdrawals" with scenarios {
  with_tool(() => {
    baskets = "1;14/03/2027;2x11 12 24;18,94\n1;15/03/2027;12 24;12,14"
    expect run_write(store_1, clashing_week, "101;103;103", baskets, "--max-products 2")
      == CommandResult {
        stdout: "store 1: released, with 6 groups and 1 withdrawal, see withdrawn.csv\n",
      }
  })
}

test "a store that has a conflict is held for that alone, whatever the limit" with scenarios {
  with_tool(() => {
    expect run_write(store_1, clashing_week, options: "--max-products {each(1, 2)}")
      == CommandResult { exit_code: 1, stdout: "store 1: HELD for 1 conflict, see conflicts.csv\n" }
  })
}

test "a mix-and-match holds just the stores where it's too long" with scenarios {
  with_tool(() => {
    expect run_write(
      both_stores,
      morning.replace("10% off", "3 for 2"),
      options: "--max-products 3",
    )
      == CommandResult {
        exit_code: 1,
        stdout: "store 1: HELD for 1 mix-and-match offer that can't be cut to --max-products: "
          + "102 (Manhã) has 5 products\n"
          + "store 2: released, with 1 group and 48 test baskets\n",
      }

    expect read_file("out/store-0001.prm") is none and read_file("out/store-0002.prm") is not none
  })
}

test "a limit is a whole number from 1 to 999999" with scenarios {
  with_tool(() => {
    wrong = each(
      "0",
      "-1",
      "1000000",
      "99999999999999999999",
      "2.5",
      "2,0",
      "1e3",
      "two",
      "2\u{200b}",
      "",
      "2 --max-products 2",
    )
    result = run_write(both_stores, morning, options: "--max-products {wrong}")
    expect result.exit_code == 2
      and result.stdout == ""
      and result.stderr.contains("--max-products")
    expect read_file("out/conflicts.csv") is none

    expect run_command("write --max-products 999999 prices offers out").exit_code == 0
  })
}

const named_columns = "first;first_name;second;second_name;held;gives_way\n"
const this_month = """
  101;Sucos;3 for 2;11 12;all;01/03/2027;14/03/2027
  102;Semana da uva;10% off;12;all;08/03/2027;21/03/2027
  103;Café do mês;15% off;21;all;01/03/2027;31/03/2027
  """

test "last month's decision doesn't withdraw the offer that has its number now" with scenarios {
  with_tool(() => {
    write_file("decided", named_columns + "101;Cerveja;102;Vinho;1;101\n")
    expect run_write(store_1, this_month, options: "--decisions decided")
      == refused(`decided: line 2: first_name: offer 101 is named "Sucos", not "Cerveja"`)
    expect read_file("out/decisions.csv") is none
  })
}

test "a decision's names may be blank, spaced or as decisions.csv writes them" with scenarios {
  with_tool(() => {
    rows = "101;'+Sucos;102; Semana\u{a0}da uva ;1;102\n103;;101;+Sucos;;\n"
    write_file("decided", named_columns + rows)
    expect run_write(store_1, this_month.replace("Sucos", "+Sucos"), options: "--decisions decided")
      == CommandResult {
        stdout: "store 1: released, with 3 groups and 1 withdrawal, see withdrawn.csv\n",
      }
  })
}

test "a stray quote doesn't make an offer or a price vanish" with scenarios {
  offers = `1;"Leve 3;3 for 2;11 12;all;01/03/2027;07/03/2027`
    + "\n"
    + `2;Pizza 12";10% off;31;all;01/03/2027;07/03/2027`
  prices = store_1.replace("Uva", `"Uva`).replace("Café", `Café"`)
  problem = "name: the cell has a line break, which a stray quote can cause"
  with_tool(() => {
    expect run_write(store_1, offers) == refused("offers: line 2: {problem}")
    expect run_write(prices, this_month) == refused("prices: line 3: {problem}")
    expect read_file("out/conflicts.csv") is none
  })
}

test "a mistyped year doesn't start an offer early" with scenarios {
  with_tool(() => {
    result = run_write(store_1, "1;Metade;50% off;21;all;01/03/0027;07/03/2027")
    expect result.exit_code == 2 and result.stdout == "" and result.stderr.contains("2000")
    expect read_file("out/store-0001.prm") is none
  })
}

test "an offer may run from 2000 to 9999, and its products over two lines" with scenarios {
  with_tool(() => {
    offers = `1;"Pizza 12"" e café";10% off;"21` + "\n" + `31";all;01/01/2000;31/12/9999`
    expect run_write(store_1, offers)
      == CommandResult { stdout: "store 1: released, with 1 group and 6 test baskets\n" }
  })
}

test "a store's file may have a year before 2000, though a table may not" with scenarios {
  with_tool(() => {
    records = ["H PROMO1 0001", "G 000001 00270301 20270307 P 01 00000050", "I 0000000000021"]
    write_file("old", records.join("\r\n") + "\r\nT 0000000003\r\n")
    expect run_command("price prices old --store 1 --date 09/01/2027 --items 21")
      == CommandResult { stdout: "R$ 9,45\n" }
  })
}

test "a date is taken just if it's in 2000 or later, in either form, wherever it's given"
    with scenarios {
  with_tool(() => {
    _ = run_command("write prices juice out")
    for year in [0, 27, 202, 1027, 1999, 2000, 2027, 9999] {
      digits = year.zero_pad(4)
      for form, day in ["01/01/{digits}", "31/12/{digits}", "{digits}-01-01", "{digits}-12-31"] {
        write_file("begins", juice.replace("01/03/2027;07/03/2027", "{day};31/12/9999"))
        write_file("ends", juice.replace("01/03/2027;07/03/2027", "01/01/2000;{day}"))
        write_file("leaflet", basket_columns + "1;{day};11;6,00")
        for result in [
          run_command("write prices begins begins-{year}-{form}"),
          run_command("write prices ends ends-{year}-{form}"),
          run_command("write prices juice leaflet-{year}-{form} --baskets leaflet"),
          run_price(1, day, "11"),
        ] {
          expect (result.exit_code, result.stderr.contains("2000"))
            == if year >= 2000 { (0, false) } else { (2, true) }
        }
      }
    }
  })
}

fn barcodes(first: Int, count: Int) -> Text {
  List.filled_by(count, at => "{first + at}").join(" ")
}

// Store 1's prices for the barcodes from 1 to `count`.
fn numbered_prices(count: Int, centavos: fn(Int) -> Int) -> Text {
  rows = List.filled_by(count, at => "1;{at + 1};P{at + 1};{Reais.units(centavos(at + 1))}\n")
  rows.join("")
}

test "a large set over many brands holds its own store, and no other" with scenarios {
  quarter = "2027-01-01;2027-03-31\n"
  prices = numbered_prices(100, beer => 399 + 10 * (beer % 7)) + "2;9000;Pão;8,00\n"
  var offers = "1;Oferta;48 for 40;{barcodes(1, 100)};1;{quarter}22;Pão;10% off;9000;2;{quarter}"
  for at in 0..20 {
    offers.add("{2 + at};Oferta;3 for 2;{barcodes(1 + 5 * at, 5)};1;{quarter}")
  }

  with_tool(() => {
    expect run_write(prices, offers) == CommandResult {
      exit_code: 1,
      stdout: "store 1: HELD for 20 conflicts, see conflicts.csv\n"
        + "store 2: released, with 1 group and 4 test baskets\n",
    }
  })
}

test "a store-wide set conflicts with a store-wide discount and each half-price offer"
    with scenarios {
  days = "all;2027-01-01;2027-01-14\n"
  everything = barcodes(1, 600)
  var offers = "1;Oferta;12 for 11;{everything};{days}2;Oferta;5% off;{everything};{days}"
  for at in 0..40 {
    offers.add("{3 + at};Oferta;50% off;{barcodes(1 + 10 * at, 10)};{days}")
  }

  with_tool(() => {
    expect run_write(numbered_prices(600, product => 400 + product * 137 % 400), offers)
      == CommandResult {
        exit_code: 1,
        stdout: "store 1: HELD for 41 conflicts, see conflicts.csv\n",
      }
  })
}

test "a long mix-and-match holds its store, while another store's discount is cut" with scenarios {
  offers = """
    101;Lanche;3 for 2;11 12 31;1;01/03/2027;14/03/2027
    102;Sucos;10% off;11 12;2;01/03/2027;14/03/2027
    """
  with_tool(() => {
    expect run_write(both_stores, offers, options: "--max-products 1") == CommandResult {
      exit_code: 1,
      stdout: "store 1: HELD for 1 mix-and-match offer that can't be cut to --max-products: "
        + "101 (Lanche) has 3 products\n"
        + "store 2: released, with 2 groups and 8 test baskets\n",
    }
  })
}
