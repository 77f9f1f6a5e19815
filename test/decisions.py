#!/usr/bin/env python3
# Runs the built program, $PROGRAM, with thousands of decisions on a store of 20,000 products.
import csv
import os
import subprocess

products = range(1, 20001)
with open("prices.csv", "w") as out:
    out.write("store;product;name;price\n")
    out.writelines(f"1;{product};Produto;{4 + product % 400 / 100:.2f}\n" for product in products)


# Each offer has its number, deal, products, and first and last days in March. Each decision has the
# offer that gives way, and then the winner. Returns the numbers of those two in withdrawn.csv.
def withdrawn(folder, offers, decisions, groups):
    with open("offers.csv", "w") as out:
        out.write("offer;name;deal;products;stores;from;to\n")
        for number, deal, listed, first, last in offers:
            out.write(f"{number};Oferta;{deal};{' '.join(map(str, listed))};all;{first}/3/2027;{last}/3/2027\n")
    with open("decisions.csv", "w") as out:
        out.write("first;second;gives_way\n")
        out.writelines(f"{winner};{loser};{loser}\n" for loser, winner in decisions)

    command = [os.environ["PROGRAM"], "write", "prices.csv", "offers.csv", folder, "--decisions", "decisions.csv"]
    run = subprocess.run(command, capture_output=True, text=True, timeout=120)
    print(run.stdout, run.stderr)
    assert run.returncode == 0
    with open(f"{folder}/withdrawn.csv", encoding="utf-8") as report:
        rows = list(csv.reader(report, delimiter=";"))[1:]
    assert run.stdout == f"store 1: released, with {groups:,} groups and {len(rows):,} withdrawals, see withdrawn.csv\n"
    return [(int(row[0].split()[0]), int(row[1].split()[0])) for row in rows]


# One offer on the whole store gives way to 2,000 others, and is tested once for each day, not for each.
small = [(at + 1, "10% off", products[10 * at:10 * at + 10], 5 + at % 3, 8 + at % 3) for at in range(2000)]
decisions = [(9000, offer[0]) for offer in small]
assert withdrawn("wide", small + [(9000, "3 for 2", products, 1, 31)], decisions, groups=2002) == decisions

# Each offer gives way to the next, so every other one goes, and each takes a round of its own.
chain = [(at + 1, "3 for 2", products[8 * at:8 * at + 9], 1, 7) for at in range(2400)]
decisions = [(number, number + 1) for number in range(1, 2400)]
assert withdrawn("chain", chain, decisions, groups=1200) == decisions[::2]
