#!/usr/bin/env python3
# With 2 for 1 on every three of some flavors, there are a great many equal choices of offers, and
# each has conflicts. The built program, $PROGRAM, has to report those of seven flavors, give up on
# nine, and still release the store that sells three. The nine also have a plain conflict, a week later.
import itertools
import re

from harness import Offer, march, write

flavors = {1: range(1, 4), 2: range(11, 18), 3: range(21, 30)}
prices = [(store, flavor, "Suco", 800) for store in flavors for flavor in flavors[store]]
offers = [
    Offer("2 for 1", three, march(1, 7), "Sucos", stores=str(store))
    for store in flavors
    for three in itertools.combinations(flavors[store], 3)
]
offers.append(Offer("3 for 2", [21, 22], march(8, 14), "Sucos", stores="3", number=901))
offers.append(Offer("10% off", [22], march(8, 14), "Uva", stores="3", number=902))

run = write(prices, offers, timeout=60)
assert run.exit_code == 1
assert "store 2: HELD for 21 conflicts" in run.stdout
given_up = r"HELD: too many overlapping mix-and-match offers to judge offer \d+ \(Sucos\)"
assert re.search(f"store 3: {given_up}, and at least 1 conflict, see conflicts.csv\n", run.stdout)
assert run.store_files() == ["store-0001.prm"]
