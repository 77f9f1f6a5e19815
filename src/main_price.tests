// The `price` command, which rings up a basket with a store's file.

import server/scenarios { CommandResult, run_command, write_file }
import ./main { refused, run_price, with_tool }

test "a basket is rung up against a released file" with scenarios {
  with_tool(() => {
    _ = run_command("write prices juice out")
    expect run_price(1, "7/3/2027", "3x12") == CommandResult { stdout: "R$ 16,00\n" }
    expect run_price(1, "8/3/2027", "3x12") == CommandResult { stdout: "R$ 24,00\n" }

    expect run_price(2, "7/3/2027", "3x12")
      == refused("out/store-0001.prm: line 1: the file is for another store")
    expect run_price(3, "7/3/2027", "3x12") == refused("store 3 has no prices")
    expect run_price(1, "7/13/2027", "3x12")
      == refused("--date: expected a date such as 31/03/2027, in 2000 or later")
    expect run_price(1, "7/3/2027", "3x13") == refused("store 1 has no price for 13")
    expect run_price(1, "7/3/2027", "3x").exit_code == 2
  })
}

test "a basket isn't priced from just the last of a repeated option" with scenarios {
  (option, value) = each(("--items", "11"), ("--date", "8/3/2027"), ("--store", "1"))
  with_tool(() => {
    _ = run_command("write prices juice out")
    result = run_price(1, "7/3/2027", "2x12", "{option} {value}")
    expect result.stdout == ""
    expect result.exit_code == 2 and result.stderr.contains("{option} was given twice")
  })
}

test "a store's file may have a year before 2000, though a table may not" with scenarios {
  with_tool(() => {
    records = ["H PROMO1 0001", "G 000001 00270301 20270307 P 01 00000050", "I 0000000000021"]
    write_file("old", records.join("\r\n") + "\r\nT 0000000003\r\n")
    expect run_command("price prices old --store 1 --date 09/01/2027 --items 21")
      == CommandResult { stdout: "R$ 9,45\n" }
  })
}
