// These tests run the real main, and the real C code, on a simulated machine.
import server/scenarios {
  CommandResult, check_all_or_nothing, check_concurrent, read_file, run_command, write_file,
}

const price_list = """
  store;product;name;price
  2;11;Suco de laranja;6,00
  2;12;Suco de uva;8,00
  1;11;Suco de laranja;6,00
  1;12;Suco de uva;8,00
  """

const juice = """
  offer;name;deal;products;stores;from;to
  1;Sucos;3 for 2;11 12;all;01/03/2027;07/03/2027
  """

const with_conflict = juice + "\n2;Uva;10% off;12;2;05/03/2027;09/03/2027"

fn with_tool(scene: fn()) {
  files: [(Str, [u8])] = [("prices", price_list), ("juice", juice), ("clashing", with_conflict)]
  scenarios.run(main, autostart: false, files: files, scene)
}

fn lines_of(path: Str) -> List<Text> {
  text = read_file(path) else panic("{path} is missing")
  text.replace("\"", "").lines().map(line => copy line)
}

test "every store gets a file" with scenarios {
  with_tool(() => {
    expect run_command("write prices juice out") == CommandResult {
      stdout: "store 1: released, with 1 group and 32 test baskets\n"
        + "store 2: released, with 1 group and 32 test baskets\n",
    }

    expect lines_of("out/store-0002.prm") == [
      "H PROMO1 0002",
      "G 000001 20270301 20270307 M 03 00000002",
      "I 0000000000011",
      "I 0000000000012",
      "T 0000000004",
    ]
    expect lines_of("out/dropped.csv") == ["store;from;to;offer;reason"]
    expect read_file("out/dropped.csv")?.starts_with("\u{feff}") == true
  })
}

test "a conflict holds its own store, and no other" with scenarios {
  with_tool(() => {
    expect run_command("write prices clashing out") == CommandResult {
      exit_code: 1,
      stdout: "store 1: released, with 1 group and 32 test baskets\n"
        + "store 2: HELD for 1 conflict, see conflicts.csv\n",
    }

    expect read_file("out/store-0001.prm") is not none and read_file("out/store-0002.prm") is none
    expect lines_of("out/conflicts.csv")[1..] == [
      "2;2027-03-05;2027-03-07;1 (Sucos);2 (Uva);Suco de uva;2x11 1x12;2 Suco de laranja + 1 Suco de uva;14,00;19,20",
      "2;2027-03-05;2027-03-07;2 (Uva);1 (Sucos);Suco de uva;1x12;1 Suco de uva;7,20;8,00",
    ]
  })
}

test "a test basket that's a centavo out holds its store" with scenarios {
  with_tool(() => {
    write_file(
      "leaflet",
      "store;date;items;advertised\n1;1/3/2027;3x11;11,99\n2;1/3/2027;3x11;12,00",
    )
    expect run_command("write prices juice out --baskets leaflet") == CommandResult {
      exit_code: 1,
      stdout: "store 1: HELD for 1 mispriced basket, see mismatches.csv\n"
        + "store 2: released, with 1 group and 33 test baskets\n",
    }

    expect read_file("out/store-0001.prm") is none
    expect lines_of("out/mismatches.csv")[1..]
      == ["1;2027-03-01;3x11;3 Suco de laranja;11,99;12,00"]
  })
}

test "each of a store's baskets is rung up, wherever its row is" with scenarios {
  var rows: List<Text> = ["1;1/3/2027;3x11;12,00", "2;1/3/2027;3x12;16,00", "1;8/3/2027;3x11;18,00"]
  rows.insert(each(0..=3), "1;1/3/2027;11 12;13,00")
  with_tool(() => {
    write_file("leaflet", "store;date;items;advertised\n" + rows.join("\n"))
    expect run_command("write prices juice out --baskets leaflet") == CommandResult {
      exit_code: 1,
      stdout: "store 1: HELD for 1 mispriced basket, see mismatches.csv\n"
        + "store 2: released, with 1 group and 33 test baskets\n",
    }
  })
}

test "a second file of baskets can't take the place of the first" with scenarios {
  with_tool(() => {
    write_file("leaflet", "store;date;items;advertised\n1;1/3/2027;3x11;11,99")
    write_file("site", "store;date;items;advertised\n1;1/3/2027;3x11;12,00")
    result = run_command("write prices juice out --baskets leaflet --baskets site")
    expect read_file("out/store-0001.prm") is none
    expect result.exit_code == 2 and result.stderr.contains("--baskets was given twice")
  })
}

test "bad input writes nothing" with scenarios {
  with_tool(() => {
    expect run_command("write prices x out")
      == CommandResult { exit_code: 2, stderr: "promo: x: no such file or folder\n" }
    write_file("typo", juice.replace("11 12", "11 21"))
    expect run_command("write prices typo out") == CommandResult {
      exit_code: 2,
      stderr: "promo: typo: line 2: no store has a price for 21\n",
    }

    expect read_file("out/conflicts.csv") is none
  })
}

test "an export with only headings is bad input" with scenarios {
  no_rows = "there are no rows under the headings"
  with_tool(() => {
    write_file("no_prices", "store;product;name;price\n")
    write_file("no_offers", "offer;name;deal;products;stores;from;to\n{each("", ";;;;;;\n")}")
    expect run_command("write no_prices no_offers out") == refused("no_prices: {no_rows}")
    expect run_command("write prices no_offers out") == refused("no_offers: {no_rows}")
    expect read_file("out/conflicts.csv") is none and read_file("out/store-0001.prm") is none
  })
}

test "the baskets may be empty, and a store that no offer names still gets a file" with scenarios {
  with_tool(() => {
    write_file("one_store", juice.replace("all", "1"))
    write_file("leaflet", "store;date;items;advertised\n")
    expect run_command("write prices one_store out --baskets leaflet") == CommandResult {
      stdout: "store 1: released, with 1 group and 32 test baskets\n"
        + "store 2: released, with 0 groups and 0 test baskets\n",
    }

    expect lines_of("out/store-0002.prm").size == 2
  })
}

test "an earlier run's folder is never mixed with a new one" with scenarios {
  with_tool(() => {
    expect run_command("write prices juice out").exit_code == 0
    expect run_command("write prices clashing out")
      == CommandResult { exit_code: 3, stderr: "promo: can't create out: it already exists\n" }
    expect lines_of("out/conflicts.csv").size == 1
  })
}

test "whatever fails, the folder is whole or absent" with scenarios {
  with_tool(() => check_all_or_nothing("write prices juice out"))
}

test "two runs at once never mix their files" with scenarios {
  with_tool(() => check_concurrent("write prices juice out", "write prices clashing out", busy: [
    "in progress",
  ]))
}

fn price(store: Int, date: Str, items: Str) -> CommandResult {
  run_command("price prices out/store-0001.prm --store {store} --date {date} --items {items}")
}

fn refused(message: Str) -> CommandResult {
  CommandResult { exit_code: 2, stderr: "promo: {message}\n" }
}

test "a basket is rung up against a released file" with scenarios {
  with_tool(() => {
    _ = run_command("write prices juice out")
    expect price(1, "7/3/2027", "3x12") == CommandResult { stdout: "R$ 16,00\n" }
    expect price(1, "8/3/2027", "3x12") == CommandResult { stdout: "R$ 24,00\n" }

    expect price(2, "7/3/2027", "3x12")
      == refused("out/store-0001.prm: line 1: the file is for another store")
    expect price(3, "7/3/2027", "3x12") == refused("store 3 has no prices")
    expect price(1, "7/13/2027", "3x12") == refused("--date: expected a date such as 31/03/2027")
    expect price(1, "7/3/2027", "3x13") == refused("store 1 has no price for 13")
    expect price(1, "7/3/2027", "3x").exit_code == 2
  })
}

test "no-break spaces are read as ordinary ones" with scenarios {
  formatted = """
    store;product;name;price\u{a0}
    1;11;Laranja;R$\u{a0}6,00
    1;12;Uva;R$\u{202f}8,00\u{a0}
    1;21;Café;\u{a0}R$\u{a0}18,90
    """
  offers = """
    offer;name;deal;products;stores;from;to
    1;Sucos;3\u{a0}for R$\u{a0}15,00;11\u{a0}12;all\u{a0};01/03/2027;07/03/2027
    2;Café;10%\u{a0}off;21;1;01/03/2027;07/03/2027
    """
  leaflet = "store;date;items;advertised\n1;02/03/2027;2x11\u{a0}12\u{202f}21;R$\u{a0}32,01"
  with_tool(() => {
    write_file("prices", formatted)
    write_file("offers", offers)
    write_file("leaflet", leaflet)
    expect run_command("write prices offers out --baskets leaflet")
      == CommandResult { stdout: "store 1: released, with 2 groups and 37 test baskets\n" }
    expect price(1, "02/03/2027", "3x11\u{a0}12\u{a0}21") == CommandResult { stdout: "R$ 38,01\n" }
  })
}

test "a character that can't be seen is named" with scenarios {
  named = "The value has the character U+200B"
  with_tool(() => {
    write_file("pasted", juice.replace("11 12", "11\u{200b} 12"))
    expected = "products: expected a barcode of up to 13 digits, but got \"11\u{200b}\""
    expect run_command("write prices pasted out") == refused("pasted: line 2: {expected}. {named}")
    expect read_file("out/conflicts.csv") is none

    _ = run_command("write prices juice out")
    item = "an item such as 2x7891000000011"
    expect price(1, "7/3/2027", "11\u{a0}12\u{200b}")
      == refused("--items: expected {item}, but got \"12\u{200b}\". {named}")
    expect price(1, "\u{a0}7/3/2027\u{200b}", "11")
      == refused("--date: expected a date such as 31/03/2027. {named}")

    store = each("--store 1\u{200b}", "--store=1\u{200b}")
    expect run_command("price prices out/store-0001.prm {store} --date 7/3/2027 --items 11")
      == refused("--store has to be an integer. {named} (see --help)")
  })
}

test "a basket isn't priced from just the last of a repeated option" with scenarios {
  (option, value) = each(("--items", "11"), ("--date", "8/3/2027"), ("--store", "1"))
  with_tool(() => {
    _ = run_command("write prices juice out")
    result = price(1, "7/3/2027", "2x12 {option} {value}")
    expect result.stdout == ""
    expect result.exit_code == 2 and result.stderr.contains("{option} was given twice")
  })
}
