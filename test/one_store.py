# Helps the scripts that run the built program, $PROGRAM, on one store's plan and time it.
import csv
import datetime
import os
import resource
import shutil
import subprocess


def processor_seconds():
    used = resource.getrusage(resource.RUSAGE_CHILDREN)
    return used.ru_utime + used.ru_stime


# Prices are in centavos, by barcode. Each offer has its deal, its products, and its first and last
# days, counted from 0. The offers are numbered from 1. Store 2 only sells bread, and has to be
# released whatever store 1 does. Returns store 1's summary.
def write(prices, offers, seconds=10):
    with open("prices.csv", "w") as out:
        out.write("store;product;name;price\n2;999999;Bread;8,00\n")
        out.writelines(f"1;{product};{product};{price / 100:.2f}\n" for product, price in prices.items())
    with open("offers.csv", "w") as out:
        out.write("offer;name;deal;products;stores;from;to\n")
        for number, (deal, products, *days) in enumerate(offers, 1):
            first, last = (datetime.date(2027, 1, 1) + datetime.timedelta(day) for day in days)
            out.write(f"{number};Oferta;{deal};{' '.join(map(str, products))};1;{first};{last}\n")

    # Scripts run side by side, so the limit is on the processor's time, and the clock's is looser.
    shutil.rmtree("out", ignore_errors=True)
    before = processor_seconds()
    command = [os.environ["PROGRAM"], "write", "prices.csv", "offers.csv", "out"]
    run = subprocess.run(command, capture_output=True, text=True, timeout=3 * seconds)
    took = processor_seconds() - before
    print(f"{offers[0][0]} and {len(offers) - 1} other offers took {took:.1f} s:", run.stdout, run.stderr)
    assert took < seconds and resource.getrusage(resource.RUSAGE_CHILDREN).ru_maxrss < 1 << 20
    assert run.returncode == int("HELD" in run.stdout) and os.path.exists("out/store-0002.prm")
    return run.stdout.splitlines()[0].removeprefix("store 1: ")


def report(name):
    with open(f"out/{name}.csv", encoding="utf-8-sig") as file:
        return list(csv.DictReader(file, delimiter=";"))


def pairs_to_decide():
    return [(int(row["first"]), int(row["second"])) for row in report("decisions")]


# Each row of conflicts.csv as its offer, its day, its units, and their two prices in centavos.
def samples():
    for row in report("conflicts"):
        items = [map(int, item.split("x")) for item in row["items"].split()]
        yield (
            int(row["offer"].split()[0]),
            (datetime.date.fromisoformat(row["from"]) - datetime.date(2027, 1, 1)).days,
            [product for count, product in items for _ in range(count)],
            int(row["advertised"].replace(",", "")),
            int(row["without_offer"].replace(",", "")),
        )


# What a deal such as 3 for 2, by itself, charges for units with these prices.
def total(deal, prices):
    size, paid = map(int, deal.split(" for "))
    in_sets = len(prices) // size * size
    return sum(price for at, price in enumerate(sorted(prices, reverse=True)) if at % size < paid or at >= in_sets)
