#!/usr/bin/env python3
# With 2 for 1 on every three of some flavors, there are a great many equal choices of offers, and
# each has conflicts. The built program, $PROGRAM, has to report those of seven flavors, give up on
# nine, and still release the store that sells three. The nine also have a plain conflict, a week later.
import itertools
import os
import re
import subprocess

flavors = {1: range(1, 4), 2: range(11, 18), 3: range(21, 30)}
with open("prices.csv", "w") as out:
    out.write("store;product;name;price\n")
    out.writelines(f"{store};{flavor};Suco;8,00\n" for store in flavors for flavor in flavors[store])

offers = [(store, three) for store in flavors for three in itertools.combinations(flavors[store], 3)]
with open("offers.csv", "w") as out:
    out.write("offer;name;deal;products;stores;from;to\n")
    for at, (store, products) in enumerate(offers):
        out.write(f"{at + 1};Sucos;2 for 1;{' '.join(map(str, products))};{store};1/3/2027;7/3/2027\n")
    out.write("901;Sucos;3 for 2;21 22;3;8/3/2027;14/3/2027\n902;Uva;10% off;22;3;8/3/2027;14/3/2027\n")

command = [os.environ["PROGRAM"], "write", "prices.csv", "offers.csv", "out"]
run = subprocess.run(command, capture_output=True, text=True, timeout=60)
print(run.stdout, run.stderr)
assert run.returncode == 1
assert "store 2: HELD for 21 conflicts" in run.stdout
given_up = r"HELD: too many overlapping mix-and-match offers to judge offer \d+ \(Sucos\)"
assert re.search(f"store 3: {given_up}, and at least 1 conflict, see conflicts.csv\n", run.stdout)
assert [name for name in os.listdir("out") if name.endswith(".prm")] == ["store-0001.prm"]
