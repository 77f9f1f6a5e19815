#!/usr/bin/env python3
# Runs the built program, $PROGRAM, with --max-products on a store of 20,000 products.
import os
import subprocess

products = range(1, 20001)
with open("prices.csv", "w") as out:
    out.write("store;product;name;price\n")
    out.writelines(f"1;{product};Produto;{4 + product % 400 / 100:.2f}\n" for product in products)


# Each offer has its number, deal, products, and first and last days in March. Each decision has the
# offer that gives way, and then the winner.
def save_plan(offers, decisions=()):
    with open("offers.csv", "w") as out:
        out.write("offer;name;deal;products;stores;from;to\n")
        for number, deal, listed, first, last in offers:
            out.write(f"{number};Oferta;{deal};{' '.join(map(str, listed))};all;{first}/3/2027;{last}/3/2027\n")
    with open("decisions.csv", "w") as out:
        out.write("first;second;gives_way\n")
        out.writelines(f"{winner};{loser};{loser}\n" for loser, winner in decisions)


def write(folder, *options):
    command = [os.environ["PROGRAM"], "write", "prices.csv", "offers.csv", folder, "--decisions", "decisions.csv"]
    run = subprocess.run(command + list(options), capture_output=True, text=True, timeout=120)
    print(run.stdout, run.stderr)
    return run


# Each group of the store's file, as its own record and its products' records.
def groups_in(folder):
    groups = []
    with open(f"{folder}/store-0001.prm") as file:
        for record in file:
            if record[0] == "G":
                groups.append((record, []))
            elif record[0] == "I":
                groups[-1][1].append(record)
    return groups


def reports_in(folder):
    return {name: open(f"{folder}/{name}", "rb").read() for name in os.listdir(folder) if name.endswith(".csv")}


def expect_cut(name, limits):
    uncut = write(name)
    assert uncut.returncode == 0
    whole = groups_in(name)
    for limit in limits:
        folder = f"{name}-{limit}"
        run = write(folder, "--max-products", str(limit))
        pieces = [(head, items[at:at + limit]) for head, items in whole for at in range(0, len(items), limit)]
        assert run.returncode == 0 and groups_in(folder) == pieces
        assert run.stdout.startswith(f"store 1: released, with {len(pieces):,} group")
        assert run.stdout.split(" and ")[1] == uncut.stdout.split(" and ")[1]
        assert reports_in(folder) == reports_in(name)


save_plan([(1, "50% off", products, 1, 1)])
expect_cut("anniversary", [1, 200, 19999, 20000, 999999])

# The whole store's discount gives way to 2,400 offers, so it has other products on each day.
small = [(at + 1, "3 for 2", [products[8 * at]], 1 + at % 18, 14 + at % 18) for at in range(2400)]
save_plan(small + [(9000, "10% off", products, 1, 31)], [(9000, offer[0]) for offer in small])
expect_cut("withdrawn", [1, 200])

save_plan([(1, "3 for 2", products, 1, 7)])
expect_cut("mix", [20000])
held = write("held", "--max-products", "19999")
assert held.returncode == 1 and "HELD" in held.stdout and "1 (Oferta) has 20000 products" in held.stdout
assert not os.path.exists("held/store-0001.prm")
