#!/usr/bin/env python3
# Two offers on all beer and one on each of ten brands are too tangled to judge. The built program,
# $PROGRAM, has to hold the store, and still list the conflicts that are plain.
import csv
import os
import subprocess

beers = [100 + 10 * brand + kind for brand in range(10) for kind in (0, 1)]
prices = [(beer, f"Cerveja {beer}", f"{3.49 + at / 10:.2f}") for at, beer in enumerate(beers)]
prices += [(11, "Laranja", "6,00"), (12, "Uva", "8,00"), (21, "Café", "18,90"), (22, "Chá", "5,00")]
groceries = range(1000, 21000)
prices += [(product, "Mercearia", "50,00" if product == groceries[-1] else "5,00") for product in groceries]
with open("prices.csv", "w", encoding="utf-8") as out:
    out.write("store;product;name;price\n")
    out.writelines(f"1;{product};{name};{price}\n" for product, name, price in prices)

tangle = [(101, "Caixa", "12 for 10", beers, 1), (102, "Cinco cervejas", "5 for R$ 16,00", beers, 1)]
tangle += [(110 + at, f"Marca {at + 1}", "3 for 2", beers[2 * at:2 * at + 2], 1) for at in range(10)]


# Each offer runs for a week, from a day in March. Returns the rows of conflicts.csv.
def conflicts(folder, offers, count):
    with open("offers.csv", "w", encoding="utf-8") as out:
        out.write("offer;name;deal;products;stores;from;to\n")
        for number, name, deal, products, day in offers:
            listed = " ".join(map(str, products))
            out.write(f"{number};{name};{deal};{listed};1;{day}/3/2027;{day + 6}/3/2027\n")

    command = [os.environ["PROGRAM"], "write", "prices.csv", "offers.csv", folder]
    run = subprocess.run(command, capture_output=True, text=True, timeout=60)
    print(run.stdout, run.stderr)
    assert run.returncode == 1
    assert run.stdout == (
        "store 1: HELD: too many overlapping mix-and-match offers to judge offer 101 (Caixa), "
        f"and at least {count:,} conflicts, see conflicts.csv\n"
    )

    rows = {}
    for name in os.listdir(folder):
        with open(f"{folder}/{name}", encoding="utf-8") as report:
            rows[name] = [";".join(row) for row in csv.reader(report, delimiter=";")][1:]
    found = rows.pop("conflicts.csv")
    pairs = {tuple(sorted(int(offer.split()[0]) for offer in row.split(";")[3:5])) for row in found}
    to_decide = [row.split(";") for row in rows.pop("decisions.csv")]
    assert [(int(row[0]), int(row[2]), row[4:]) for row in to_decide] == [(*pair, ["1", ""]) for pair in sorted(pairs)]
    assert rows == {"dropped.csv": [], "mismatches.csv": [], "withdrawn.csv": []} and len(found) == 2 * count
    return found


juice = [(201, "Sucos", "3 for 2", [11, 12], 15), (202, "Uva", "10% off", [12], 15)]
assert conflicts("later", tangle + juice, 11)[20:] == [
    "1;2027-03-15;2027-03-21;201 (Sucos);202 (Uva);Uva;2x11 1x12;2 Laranja + 1 Uva;14,00;19,20",
    "1;2027-03-15;2027-03-21;202 (Uva);201 (Sucos);Uva;1x12;1 Uva;7,20;8,00",
]

# One offer of each pair isn't needed, so only the beers are in conflict.
overlaps = [
    (201, "Sucos", "3 for 2", [11, 12], 1),
    (202, "Sucos pela metade", "50% off", [11, 12], 1),
    (203, "Quentes", "2 for 1", [21, 22], 1),
    (204, "Chá sem desconto", "R$ 5,00", [22], 1),
]
assert all("102 (Cinco cervejas)" in row for row in conflicts("beaten", tangle + overlaps, 10))

# Neither a long ladder of beaten offers nor one on the whole store makes giving up slow. Only the
# last product needs the wide offer, which has 2,000 conflicts.
ladder = [(200 + size, "Escada", f"{size} for {size - 1}", [11, 12], 15) for size in range(2, 100)]
wide = [(300, "Tudo", "2 for R$ 60,00", groceries, 15)]
wide += [(product, "Item", "10% off", [product], 15) for product in groceries[:2000]]
conflicts("large", tangle + ladder + wide, 2010)
