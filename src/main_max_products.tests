// `write --max-products`, which cuts long groups.

import server/scenarios { CommandResult, read_file, run_command }
import ./main { both_stores, lines_of, run_price, run_write, store_1, with_tool }

const morning = "102;Manhã;10% off;21 22 23 24 25;all;01/03/2027;21/03/2027"
const two_juices = "101;Sucos;3 for 2;11 12;all;01/03/2027;14/03/2027"
const clashing_week = two_juices + "\n103;Semana;10% off;12 21 22 23 24;all;08/03/2027;21/03/2027"

test "a long group is written in pieces, which ring up as it would have" with scenarios {
  with_tool(() => {
    expect run_write(both_stores, morning, options: "--max-products 2") == CommandResult {
      stdout: "store 1: released, with 3 groups and 20 test baskets\n"
        + "store 2: released, with 2 groups and 12 test baskets\n",
    }

    expect lines_of("out/store-0001.prm") == [
      "H PROMO1 0001",
      "G 000102 20270301 20270321 P 01 00000010",
      "I 0000000000021",
      "I 0000000000022",
      "G 000102 20270301 20270321 P 01 00000010",
      "I 0000000000023",
      "I 0000000000024",
      "G 000102 20270301 20270321 P 01 00000010",
      "I 0000000000025",
      "T 0000000009",
    ]
    expect run_price(1, "21/03/2027", "21 2x23 25") == CommandResult { stdout: "R$ 28,86\n" }
  })
}

test "only the products that a store sells count toward the limit" with scenarios {
  with_tool(() => {
    expect run_write(both_stores, morning, options: "--max-products 3") == CommandResult {
      stdout: "store 1: released, with 2 groups and 20 test baskets\n"
        + "store 2: released, with 1 group and 12 test baskets\n",
    }
  })
}

test "with a limit of one, each product has a group, in the order that it had" with scenarios {
  with_tool(() => {
    special = "104;Tudo por 2,99;R$ 2,99;25 23 22 24;1;01/03/2027;07/03/2027"
    expect run_write(store_1, special, options: "--max-products 1")
      == CommandResult { stdout: "store 1: released, with 4 groups and 16 test baskets\n" }

    _ = run_command("write prices offers uncut")
    expect lines_of("out/store-0001.prm").filter(line => line.starts_with("I"))
      == lines_of("uncut/store-0001.prm").filter(line => line.starts_with("I"))
  })
}

test "groups are cut after their days are joined" with scenarios {
  with_tool(() => {
    offers = "{two_juices}\n{morning}\n105;Café;R$ 14,90;21;1;08/03/2027;14/03/2027"
    expect run_write(store_1, offers, options: "--max-products 2")
      == CommandResult { stdout: "store 1: released, with 10 groups and 56 test baskets\n" }
  })
}

test "groups are cut after withdrawals" with scenarios {
  with_tool(() => {
    baskets = "1;14/03/2027;2x11 12 24;18,94\n1;15/03/2027;12 24;12,14"
    expect run_write(store_1, clashing_week, "101;103;103", baskets, "--max-products 2")
      == CommandResult {
        stdout: "store 1: released, with 6 groups and 1 withdrawal, see withdrawn.csv\n",
      }
  })
}

test "a store that has a conflict is held for that alone, whatever the limit" with scenarios {
  with_tool(() => {
    expect run_write(store_1, clashing_week, options: "--max-products {each(1, 2)}")
      == CommandResult { exit_code: 1, stdout: "store 1: HELD for 1 conflict, see conflicts.csv\n" }
  })
}

test "a mix-and-match holds just the stores where it's too long" with scenarios {
  with_tool(() => {
    expect run_write(
      both_stores,
      morning.replace("10% off", "3 for 2"),
      options: "--max-products 3",
    )
      == CommandResult {
        exit_code: 1,
        stdout: "store 1: HELD for 1 mix-and-match offer that can't be cut to --max-products: "
          + "102 (Manhã) has 5 products\n"
          + "store 2: released, with 1 group and 48 test baskets\n",
      }

    expect read_file("out/store-0001.prm") is none and read_file("out/store-0002.prm") is not none
  })
}

test "a long mix-and-match holds its store, while another store's discount is cut" with scenarios {
  offers = """
    101;Lanche;3 for 2;11 12 31;1;01/03/2027;14/03/2027
    102;Sucos;10% off;11 12;2;01/03/2027;14/03/2027
    """
  with_tool(() => {
    expect run_write(both_stores, offers, options: "--max-products 1") == CommandResult {
      exit_code: 1,
      stdout: "store 1: HELD for 1 mix-and-match offer that can't be cut to --max-products: "
        + "101 (Lanche) has 3 products\n"
        + "store 2: released, with 2 groups and 8 test baskets\n",
    }
  })
}

test "a limit is a whole number from 1 to 999999" with scenarios {
  with_tool(() => {
    wrong = each(
      "0",
      "-1",
      "1000000",
      "99999999999999999999",
      "2.5",
      "2,0",
      "1e3",
      "two",
      "2\u{200b}",
      "",
      "2 --max-products 2",
    )
    result = run_write(both_stores, morning, options: "--max-products {wrong}")
    expect result.exit_code == 2
      and result.stdout == ""
      and result.stderr.contains("--max-products")
    expect read_file("out/conflicts.csv") is none

    expect run_command("write --max-products 999999 prices offers out").exit_code == 0
  })
}
