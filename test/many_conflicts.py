#!/usr/bin/env python3
# Two offers on all beer conflict with each other, and with one on each of a hundred brands. It takes
# about a second to find a basket that needs the first. The built program, $PROGRAM, has to report
# all 201 conflicts without taking that long for each.
import os
import subprocess

beers = range(1, 301)
with open("prices.csv", "w") as out:
    out.write("store;product;name;price\n")
    out.writelines(f"1;{beer};Cerveja;{(300 + beer * 137 % 600) / 100:.2f}\n" for beer in beers)

offers = [("12 for 10", beers), ("6 for R$ 26,00", beers)]
offers += [("5 for 4", beers[at:at + 3]) for at in range(0, 300, 3)]
with open("offers.csv", "w") as out:
    out.write("offer;name;deal;products;stores;from;to\n")
    for at, (deal, products) in enumerate(offers):
        out.write(f"{at + 1};{deal};{deal};{' '.join(map(str, products))};all;1/3/2027;7/3/2027\n")

command = [os.environ["PROGRAM"], "write", "prices.csv", "offers.csv", "out"]
run = subprocess.run(command, capture_output=True, text=True, timeout=30)
print(run.stdout, run.stderr)
assert run.returncode == 1
assert run.stdout == "store 1: HELD for 201 conflicts, see conflicts.csv\n"
