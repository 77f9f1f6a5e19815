// `write --decisions`, which has one offer of a conflict give way to the other.

import server/scenarios { CommandResult, read_file, run_command, write_file }
import ./main {
  both_stores, lines_of, refused, run_price, run_write, store_1, this_month, with_tool,
}

const juice_and_week = """
  101;Sucos;3 for 2;11 12;1 2;01/03/2027;14/03/2027
  102;Semana;10% off;12 21;2;08/03/2027;21/03/2027
  """

test "a discount gives way on the shared product and days, in the store where it conflicts"
    with scenarios {
  with_tool(() => {
    baskets = "2;08/03/2027;2x11 12;14,00\n2;15/03/2027;12;7,20"
    expect run_write(both_stores, juice_and_week, "101;102;102", baskets) == CommandResult {
      stdout: "store 1: released, with 1 group and 32 test baskets\n"
        + "store 2: released, with 3 groups and 1 withdrawal, see withdrawn.csv\n",
    }

    expect lines_of("out/withdrawn.csv")[1..]
      == ["102 (Semana);101 (Sucos);2;2027-03-08;2027-03-14;12 (Uva)"]
    expect run_command(
      "price prices out/store-0002.prm --store 2 --date 14/03/2027 --items '12 21'"
    ) == CommandResult { stdout: "R$ 25,01\n" }
  })
}

test "a leaflet that still promises what's withdrawn holds its store" with scenarios {
  with_tool(() => {
    expect run_write(both_stores, juice_and_week, "101;102;102", "2;08/03/2027;12;7,20")
      == CommandResult {
        exit_code: 1,
        stdout: "store 1: released, with 1 group and 32 test baskets\n"
          + "store 2: HELD for 1 mispriced basket, see mismatches.csv\n",
      }

    expect lines_of("out/withdrawn.csv").size == 2
  })
}

const three_offers = """
  101;Sucos;3 for 2;11 12;1;01/03/2027;21/03/2027
  102;Uva;10% off;12;1;08/03/2027;14/03/2027
  103;Laranja;R$ 5,00;11;1;08/03/2027;17/03/2027
  """

test "an offer doesn't give way to one that's withdrawn itself" with scenarios {
  with_tool(() => {
    decided = each("101;103;103\n102;101;101", "101;102;101\n103;101;103")
    baskets = "1;07/03/2027;2x11 12;14,00\n1;15/03/2027;4x11;18,00"
    expect run_write(store_1, three_offers, decided, baskets) == CommandResult {
      stdout: "store 1: released, with 4 groups and 2 withdrawals, see withdrawn.csv\n",
    }

    expect lines_of("out/withdrawn.csv")[1..] == [
      "101 (Sucos);102 (Uva);1;2027-03-08;2027-03-14;all",
      "103 (Laranja);101 (Sucos);1;2027-03-15;2027-03-17;11 (Laranja)",
    ]
    expect run_price(1, "10/03/2027", "3x11 12") == CommandResult { stdout: "R$ 22,20\n" }
  })
}

test "a withdrawal stands though its winner gives way later" with scenarios {
  offers = """
    1;Laranja;10% off;11;all;01/03/2027;07/03/2027
    2;Sucos;3 for 2;11 12;all;01/03/2027;07/03/2027
    3;Uva forte;20% off;12;all;01/03/2027;07/03/2027
    4;Uva;10% off;12;all;01/03/2027;07/03/2027
    """
  with_tool(() => {
    expect run_write(store_1.replace("Uva;8,00", "Uva;6,00"), offers, "1;2;1\n2;3;3\n2;4;2")
      == CommandResult {
        stdout: "store 1: released, with 1 group and 3 withdrawals, see withdrawn.csv\n",
      }

    expect run_price(1, "2027-03-07", "3x11 12") == CommandResult { stdout: "R$ 23,40\n" }
  })
}

test "a circle of decisions writes nothing" with scenarios {
  with_tool(() => {
    circle = "101 gives way to 102, which gives way to 103, which gives way to 101"
    expect run_write(store_1, three_offers, "101;102;101\n102;103;102\n101;103;103")
      == refused("decided: the decisions form a circle: {circle}")
    expect read_file("out/decisions.csv") is none
  })
}

test "a new conflict holds its store, until decisions.csv is filled in and passed back"
    with scenarios {
  offers = """
    101;Sucos;3 for 2;11 12;1 2;01/03/2027;14/03/2027
    102;Uva pela metade;50% off;12;1 2;08/03/2027;14/03/2027
    103;Uva;10% off;12;1;10/03/2027;12/03/2027
    104;Laranja pela metade;50% off;11;2;08/03/2027;14/03/2027
    """
  released = "store 2: released, with 3 groups and 48 test baskets\n"
  held = CommandResult {
    exit_code: 1,
    stdout: "store 1: HELD for 1 conflict, see conflicts.csv\n{released}",
  }

  with_tool(() => {
    expect run_write(both_stores, offers, "101;102;102") == held
    expect lines_of("out/decisions.csv")[1..]
      == ["101;Sucos;102;Uva pela metade;;102", "101;Sucos;103;Uva;1;"]

    expect run_command("write prices offers again --decisions out/decisions.csv") == held
    expect read_file("again/decisions.csv") == read_file("out/decisions.csv")

    write_file("filled", lines_of("out/decisions.csv").join("\n") + "103")
    expect run_command("write prices offers done --decisions filled") == CommandResult {
      stdout: "store 1: released, with 1 group and 2 withdrawals, see withdrawn.csv\n{released}",
    }
  })
}

const named_columns = "first;first_name;second;second_name;held;gives_way\n"

test "last month's decision doesn't withdraw the offer that has its number now" with scenarios {
  with_tool(() => {
    write_file("decided", named_columns + "101;Cerveja;102;Vinho;1;101\n")
    expect run_write(store_1, this_month, options: "--decisions decided")
      == refused(`decided: line 2: first_name: offer 101 is named "Sucos", not "Cerveja"`)
    expect read_file("out/decisions.csv") is none
  })
}

test "a decision's names may be blank, spaced or as decisions.csv writes them" with scenarios {
  with_tool(() => {
    rows = "101;'+Sucos;102; Semana\u{a0}da uva ;1;102\n103;;101;+Sucos;;\n"
    write_file("decided", named_columns + rows)
    expect run_write(store_1, this_month.replace("Sucos", "+Sucos"), options: "--decisions decided")
      == CommandResult {
        stdout: "store 1: released, with 3 groups and 1 withdrawal, see withdrawn.csv\n",
      }
  })
}
