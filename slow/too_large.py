#!/usr/bin/env python3
# Tries the built program, $PROGRAM, on both sides of its limit on a store's work. This takes a few
# minutes, so run it by hand, from an empty folder.
import os
import sys

sys.path.insert(0, os.path.join(os.path.dirname(os.path.abspath(__file__)), "..", "test"))
from harness import Offer, write_in_time

BREAD = 900000
YEAR = range(365)


# A large set on all beer, an offer on each brand of five, and a new discount on bread for some days.
def summary(large, small, brands, days=0):
    beers = range(1, 5 * brands + 1)
    offers = [Offer(large, beers, YEAR)] + [Offer(small, beers[at:at + 5], YEAR) for at in range(0, len(beers), 5)]
    offers += [Offer("10% off", [BREAD], range(day, day + 1)) for day in range(days)]
    return write_in_time({beer: 400 + beer * 137 % 400 for beer in beers} | {BREAD: 800}, offers, seconds=120)[0]


# This is slow, but within the limit.
assert summary("99 for 98", "2 for 1", 20).startswith("released, with 20 groups")

# One search is too long in the first, and a year of short ones in the second.
given_up = "HELD: too many overlapping mix-and-match offers to judge offer 1 (Oferta)"
assert summary("99 for 98", "2 for 1", 90) == given_up
assert summary("99 for 80", "3 for 2", 4000, days=365) == given_up

# What's plain is still reported, for each of those days, without taking as long again.
assert summary("99 for 50", "3 for 2", 4000, days=365) == f"{given_up}, and at least 4,000 conflicts, see conflicts.csv"
