#!/usr/bin/env python3
# Two offers on all beer and one on each brand are too many to search. The built program, $PROGRAM,
# has to hold that store and say why, and still release the other.
import os
import subprocess

beers = range(1, 41)
with open("prices.csv", "w") as out:
    out.write("store;product;name;price\n")
    out.writelines(f"{store};{beer};Cerveja;3,{beer * 37 % 100:02}\n" for store in (1, 2) for beer in beers)

offers = [("12 for 10", beers, "all"), ("5 for R$ 16,00", beers, "2")]
offers += [("3 for 2", beers[at:at + 4], "2") for at in range(0, 40, 4)]
with open("offers.csv", "w") as out:
    out.write("offer;name;deal;products;stores;from;to\n")
    for at, (deal, products, stores) in enumerate(offers):
        out.write(f"{at + 1};{deal};{deal};{' '.join(map(str, products))};{stores};1/3/2027;7/3/2027\n")

command = [os.environ["PROGRAM"], "write", "prices.csv", "offers.csv", "out"]
run = subprocess.run(command, capture_output=True, text=True)
print(run.stdout, run.stderr)
assert run.returncode == 1
assert "store 2: HELD: too many overlapping mix-and-match offers to judge offer 1 (12 for 10)" in run.stdout
assert [name for name in os.listdir("out") if name.endswith(".prm")] == ["store-0001.prm"]
