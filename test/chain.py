#!/usr/bin/env python3
# Runs the built program, $PROGRAM, on a quarter's plan for a whole chain. Each store has 20,000
# products and 2,400 offers. The argument is the number of stores.
import random
import sys

from harness import Offer, write

stores = range(1, 1 + (int(sys.argv[1]) if len(sys.argv) > 1 else 8))
rng = random.Random(1)
aisles = [[7891000000000 + 100 * aisle + n for n in range(50)] for aisle in range(400)]
everything = sum(aisles, [])
prices = [(store, product, f"Produto {product}", rng.randrange(400, 800)) for store in stores for product in everything]


def days(first, count):
    return range(first, first + count)


offers = []
for aisle in aisles:
    start = rng.randrange(30)
    offers += [
        Offer(rng.choice(["3 for 2", "12 for 10", "4 for R$ 18,00"]), aisle, days(start, 14)),
        Offer("2 for 1", aisle, days(start + 5, 3)),
        Offer("6 for 5", aisle[:20], days(start + 5, 2)),
        Offer("10% off", aisle, days(start + 20, 40)),
        Offer("R$ 4,99", rng.sample(aisle, 10), days(start + 25, 7)),
        Offer("20% off", rng.sample(aisle, 10), days(start + 28, 14)),
    ]
offers.append(Offer("50% off", everything, days(20, 1)))  # The chain's anniversary beats nearly everything.
offers.append(Offer("3 for 2", everything, days(60, 7), stores="2"))  # This conflicts with hundreds of discounts.

run = write(prices, offers)
assert run.exit_code == 1
assert [line.split(":")[0] for line in run.stdout.splitlines() if "HELD" in line] == ["store 2"]
assert run.store_files() == [f"store-{store:04}.prm" for store in stores if store != 2]
