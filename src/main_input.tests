// What the command takes as input, and how it refuses the rest.

import server/scenarios { CommandResult, read_file, run_command, write_file }
import ./main {
  basket_columns, juice, offer_columns, price_columns, refused, run_price, run_write, store_1,
  this_month, with_tool,
}

test "tabs and bars separate cells too" with scenarios {
  prices = """
    \u{feff}Price\tAisle\tName\tProduct\tStore
    6,00\t3\tLaranja\t11\t1
    8,00\t3\tUva\t12\t1
    7,97\t5\tCafé\t21\t1
    6,00\t3\tLaranja\t11\t2
    7,97\t5\tCafé\t21\t2
    """
  offers = """
    offer|name|deal|products|stores|from|to
    101|Dois sucos|2 for R$ 13,00|11 12|all|01/03/2027|07/03/2027
    102|Café|15% off|21|all|2027-03-01|2027-03-07
    """
  with_tool(() => {
    write_file("prices", prices)
    write_file("offers", offers)
    expect run_command("write prices offers out") == CommandResult {
      stdout: "store 1: released, with 2 groups and 36 test baskets\n"
        + "store 2: released, with 1 group and 20 test baskets\n",
    }

    expect run_price(1, "2027-03-07", "2x11 2x12 2x21") == CommandResult { stdout: "R$ 38,54\n" }
  })
}

test "bad input writes nothing" with scenarios {
  with_tool(() => {
    expect run_command("write prices x out")
      == CommandResult { exit_code: 2, stderr: "promo: x: no such file or folder\n" }
    write_file("typo", juice.replace("11 12", "11 13"))
    expect run_command("write prices typo out") == CommandResult {
      exit_code: 2,
      stderr: "promo: typo: line 2: no store has a price for 13\n",
    }

    expect read_file("out/conflicts.csv") is none
  })
}

test "an export with only headings is bad input" with scenarios {
  no_rows = "there are no rows under the headings"
  with_tool(() => {
    write_file("no_prices", price_columns)
    write_file("no_offers", offer_columns + each("", ";;;;;;\n"))
    expect run_command("write no_prices no_offers out") == refused("no_prices: {no_rows}")
    expect run_command("write prices no_offers out") == refused("no_offers: {no_rows}")
    expect read_file("out/conflicts.csv") is none and read_file("out/store-0001.prm") is none
  })
}

test "a second file of baskets can't take the place of the first" with scenarios {
  with_tool(() => {
    write_file("leaflet", basket_columns + "1;1/3/2027;3x11;11,99")
    write_file("site", basket_columns + "1;1/3/2027;3x11;12,00")
    result = run_command("write prices juice out --baskets leaflet --baskets site")
    expect read_file("out/store-0001.prm") is none
    expect result.exit_code == 2 and result.stderr.contains("--baskets was given twice")
  })
}

test "a stray quote doesn't make an offer or a price vanish" with scenarios {
  offers = `1;"Leve 3;3 for 2;11 12;all;01/03/2027;07/03/2027`
    + "\n"
    + `2;Pizza 12";10% off;31;all;01/03/2027;07/03/2027`
  prices = store_1.replace("Uva", `"Uva`).replace("Café", `Café"`)
  problem = "name: the cell has a line break, which a stray quote can cause"
  with_tool(() => {
    expect run_write(store_1, offers) == refused("offers: line 2: {problem}")
    expect run_write(prices, this_month) == refused("prices: line 3: {problem}")
    expect read_file("out/conflicts.csv") is none
  })
}

test "an offer may run from 2000 to 9999, and its products over two lines" with scenarios {
  with_tool(() => {
    offers = `1;"Pizza 12"" e café";10% off;"21` + "\n" + `31";all;01/01/2000;31/12/9999`
    expect run_write(store_1, offers)
      == CommandResult { stdout: "store 1: released, with 1 group and 6 test baskets\n" }
  })
}

test "a mistyped year doesn't start an offer early" with scenarios {
  with_tool(() => {
    result = run_write(store_1, "1;Metade;50% off;21;all;01/03/0027;07/03/2027")
    expect result.exit_code == 2 and result.stdout == "" and result.stderr.contains("2000")
    expect read_file("out/store-0001.prm") is none
  })
}

test "a date is taken just if it's in 2000 or later, in either form, wherever it's given"
    with scenarios {
  with_tool(() => {
    _ = run_command("write prices juice out")
    for year in [0, 27, 202, 1027, 1999, 2000, 2027, 9999] {
      digits = year.zero_pad(4)
      for form, day in ["01/01/{digits}", "31/12/{digits}", "{digits}-01-01", "{digits}-12-31"] {
        write_file("begins", juice.replace("01/03/2027;07/03/2027", "{day};31/12/9999"))
        write_file("ends", juice.replace("01/03/2027;07/03/2027", "01/01/2000;{day}"))
        write_file("leaflet", basket_columns + "1;{day};11;6,00")
        for result in [
          run_command("write prices begins begins-{year}-{form}"),
          run_command("write prices ends ends-{year}-{form}"),
          run_command("write prices juice leaflet-{year}-{form} --baskets leaflet"),
          run_price(1, day, "11"),
        ] {
          expect (result.exit_code, result.stderr.contains("2000"))
            == if year >= 2000 { (0, false) } else { (2, true) }
        }
      }
    }
  })
}

test "no-break spaces are read as ordinary ones" with scenarios {
  formatted = """
    store;product;name;price\u{a0}
    1;11;Laranja;R$\u{a0}6,00
    1;12;Uva;R$\u{202f}8,00\u{a0}
    1;21;Café;\u{a0}R$\u{a0}18,90
    """
  offers = """
    offer;name;deal;products;stores;from;to
    1;Sucos;3\u{a0}for R$\u{a0}15,00;11\u{a0}12;all\u{a0};01/03/2027;07/03/2027
    2;Café;10%\u{a0}off;21;1;01/03/2027;07/03/2027
    """
  leaflet = basket_columns + "1;02/03/2027;2x11\u{a0}12\u{202f}21;R$\u{a0}32,01"
  with_tool(() => {
    write_file("prices", formatted)
    write_file("offers", offers)
    write_file("leaflet", leaflet)
    expect run_command("write prices offers out --baskets leaflet")
      == CommandResult { stdout: "store 1: released, with 2 groups and 37 test baskets\n" }
    expect run_price(1, "02/03/2027", "3x11\u{a0}12\u{a0}21")
      == CommandResult { stdout: "R$ 38,01\n" }
  })
}

test "a character that can't be seen is named" with scenarios {
  named = "The value has the character U+200B"
  with_tool(() => {
    write_file("pasted", juice.replace("11 12", "11\u{200b} 12"))
    expected = "products: expected a barcode of up to 13 digits, but got \"11\u{200b}\""
    expect run_command("write prices pasted out") == refused("pasted: line 2: {expected}. {named}")
    expect read_file("out/conflicts.csv") is none

    _ = run_command("write prices juice out")
    item = "an item such as 2x7891000000011"

    // The no-break spaces come first, and aren't what's named.
    expect run_price(1, "7/3/2027", "11\u{a0}12\u{200b}")
      == refused("--items: expected {item}, but got \"12\u{200b}\". {named}")
    expect run_price(1, "\u{a0}7/3/2027\u{200b}", "11")
      == refused("--date: expected a date such as 31/03/2027, in 2000 or later. {named}")

    store = each("--store 1\u{200b}", "--store=1\u{200b}")
    expect run_command("price prices out/store-0001.prm {store} --date 7/3/2027 --items 11")
      == refused("--store has to be an integer. {named} (see --help)")
  })
}
