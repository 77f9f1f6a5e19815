#!/usr/bin/env python3
# Runs the built program, $PROGRAM, with --max-products on a store of 20,000 products.
from harness import Offer, march, write

products = range(1, 20001)
prices = [(1, product, "Produto", 400 + product % 400) for product in products]


def write_cut(offers, decisions, limit):
    return write(prices, offers, decisions, ["--max-products", str(limit)], timeout=120)


# Each group of the store's file, as its own record and its products' records.
def groups_in(run):
    groups = []
    for record in run.read("store-0001.prm").decode().splitlines():
        if record[0] == "G":
            groups.append((record, []))
        elif record[0] == "I":
            groups[-1][1].append(record)
    return groups


def reports_in(run):
    return {name: run.read(f"{name}.csv") for name in run.report_names()}


def expect_cut(offers, decisions, limits):
    uncut = write(prices, offers, decisions, folder="uncut", timeout=120)
    assert uncut.exit_code == 0
    whole = groups_in(uncut)
    for limit in limits:
        run = write_cut(offers, decisions, limit)
        pieces = [(head, items[at:at + limit]) for head, items in whole for at in range(0, len(items), limit)]
        assert run.exit_code == 0 and groups_in(run) == pieces
        assert run.stdout.startswith(f"store 1: released, with {len(pieces):,} group")
        assert run.stdout.split(" and ")[1] == uncut.stdout.split(" and ")[1]
        assert reports_in(run) == reports_in(uncut)


expect_cut([Offer("50% off", products, march(1, 1))], [], limits=[1, 200, 19999, 20000, 999999])

# The whole store's discount gives way to 2,400 offers, so it has other products on each day.
small = [Offer("3 for 2", [products[8 * at]], march(1 + at % 18, 14 + at % 18)) for at in range(2400)]
wide = Offer("10% off", products, march(1, 31), number=9000)
expect_cut(small + [wide], [(9000, number) for number in range(1, 2401)], limits=[1, 200])

mix = [Offer("3 for 2", products, march(1, 7))]
expect_cut(mix, [], limits=[20000])
held = write_cut(mix, [], 19999)
assert held.exit_code == 1 and "HELD" in held.stdout and "1 (Oferta) has 20000 products" in held.stdout
assert held.store_files() == []
