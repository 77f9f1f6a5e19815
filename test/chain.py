#!/usr/bin/env python3
# Runs the built program, $PROGRAM, on a quarter's plan for a whole chain. Each store has 20,000
# products and 2,400 offers. The argument is the number of stores.
import datetime
import os
import random
import subprocess
import sys

stores = int(sys.argv[1]) if len(sys.argv) > 1 else 8
rng = random.Random(1)
aisles = [[7891000000000 + 100 * aisle + n for n in range(50)] for aisle in range(400)]

with open("prices.csv", "w") as out:
    out.write("store;product;name;price\n")
    for store in range(1, stores + 1):
        for product in sum(aisles, []):
            out.write(f"{store};{product};Produto {product};{rng.randrange(400, 800) / 100:.2f}\n")

offers = []


def offer(deal, products, first, days, where="all"):
    day = datetime.date(2027, 1, 1) + datetime.timedelta(first)
    cells = [len(offers) + 1, "Oferta", deal, " ".join(map(str, products)), where, day]
    offers.append(";".join(map(str, cells + [day + datetime.timedelta(days - 1)])))


for aisle in aisles:
    start = rng.randrange(30)
    offer(rng.choice(["3 for 2", "12 for 10", "4 for R$ 18,00"]), aisle, start, 14)
    offer("2 for 1", aisle, start + 5, 3)
    offer("6 for 5", aisle[:20], start + 5, 2)
    offer("10% off", aisle, start + 20, 40)
    offer("R$ 4,99", rng.sample(aisle, 10), start + 25, 7)
    offer("20% off", rng.sample(aisle, 10), start + 28, 14)
offer("50% off", sum(aisles, []), 20, 1)  # The chain's anniversary beats nearly everything.
offer("3 for 2", sum(aisles, []), 60, 7, where="2")  # This conflicts with hundreds of discounts.

with open("offers.csv", "w") as out:
    out.write("offer;name;deal;products;stores;from;to\n" + "\n".join(offers))

command = [os.environ["PROGRAM"], "write", "prices.csv", "offers.csv", "out"]
run = subprocess.run(command, capture_output=True, text=True)
print(run.stdout, run.stderr)
assert run.returncode == 1
assert [line.split(":")[0] for line in run.stdout.splitlines() if "HELD" in line] == ["store 2"]
files = {name for name in os.listdir("out") if name.endswith(".prm")}
assert files == {f"store-{store:04}.prm" for store in range(1, stores + 1) if store != 2}
