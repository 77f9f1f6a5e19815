#!/usr/bin/env python3
# Two offers on all beer and one on each of ten brands are too tangled to judge. The built program,
# $PROGRAM, has to hold the store, and still list the conflicts that are plain.
from harness import Offer, march, offer_number, write

beers = [100 + 10 * brand + kind for brand in range(10) for kind in (0, 1)]
prices = [(1, beer, f"Cerveja {beer}", 349 + 10 * at) for at, beer in enumerate(beers)]
prices += [(1, 11, "Laranja", 600), (1, 12, "Uva", 800), (1, 21, "Café", 1890), (1, 22, "Chá", 500)]
groceries = range(1000, 21000)
prices += [(1, product, "Mercearia", 5000 if product == groceries[-1] else 500) for product in groceries]


# It runs for a week, from a day in March.
def offer(number, name, deal, products, day):
    return Offer(deal, products, march(day, day + 6), name, stores="1", number=number)


tangle = [offer(101, "Caixa", "12 for 10", beers, 1), offer(102, "Cinco cervejas", "5 for R$ 16,00", beers, 1)]
tangle += [offer(110 + at, f"Marca {at + 1}", "3 for 2", beers[2 * at:2 * at + 2], 1) for at in range(10)]


# Returns the rows of conflicts.csv.
def conflicts(offers, count):
    run = write(prices, offers, timeout=60)
    assert run.exit_code == 1 and run.store_files() == []
    assert run.stdout == (
        "store 1: HELD: too many overlapping mix-and-match offers to judge offer 101 (Caixa), "
        f"and at least {count:,} conflicts, see conflicts.csv\n"
    )

    rows = {name: run.report(name) for name in run.report_names()}
    found = rows.pop("conflicts")
    pairs = {tuple(sorted([offer_number(row["offer"]), offer_number(row["conflicts_with"])])) for row in found}
    assert run.pairs_to_decide() == sorted(pairs)
    assert all((row["held"], row["gives_way"]) == ("1", "") for row in rows.pop("decisions"))
    assert rows == {"dropped": [], "mismatches": [], "withdrawn": []} and len(found) == 2 * count
    return [";".join(row.values()) for row in found]


juice = [offer(201, "Sucos", "3 for 2", [11, 12], 15), offer(202, "Uva", "10% off", [12], 15)]
assert conflicts(tangle + juice, 11)[20:] == [
    "1;2027-03-15;2027-03-21;201 (Sucos);202 (Uva);Uva;2x11 1x12;2 Laranja + 1 Uva;14,00;19,20",
    "1;2027-03-15;2027-03-21;202 (Uva);201 (Sucos);Uva;1x12;1 Uva;7,20;8,00",
]

# One offer of each pair isn't needed, so only the beers are in conflict.
overlaps = [
    offer(201, "Sucos", "3 for 2", [11, 12], 1),
    offer(202, "Sucos pela metade", "50% off", [11, 12], 1),
    offer(203, "Quentes", "2 for 1", [21, 22], 1),
    offer(204, "Chá sem desconto", "R$ 5,00", [22], 1),
]
assert all("102 (Cinco cervejas)" in row for row in conflicts(tangle + overlaps, 10))

# Neither a long ladder of beaten offers nor one on the whole store makes giving up slow. Only the
# last product needs the wide offer, which has 2,000 conflicts.
ladder = [offer(200 + size, "Escada", f"{size} for {size - 1}", [11, 12], 15) for size in range(2, 100)]
wide = [offer(300, "Tudo", "2 for R$ 60,00", groceries, 15)]
wide += [offer(product, "Item", "10% off", [product], 15) for product in groceries[:2000]]
conflicts(tangle + ladder + wide, 2010)
