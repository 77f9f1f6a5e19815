# Helps the scripts save a plan's tables, run the built program, $PROGRAM, on them, and read its answer.
import csv
import dataclasses
import datetime
import os
import resource
import shutil
import subprocess
import typing

DAY_0 = datetime.date(2027, 1, 1)
QUARTER = range(90)


def day_number(date):
    return (date - DAY_0).days


# Those days of March, both included.
def march(first, last):
    before = day_number(datetime.date(2027, 2, 28))
    return range(before + first, before + last + 1)


class Offer(typing.NamedTuple):
    deal: str
    products: typing.Sequence
    days: range  # These are counted from DAY_0.
    name: str = "Oferta"
    stores: str = "all"
    number: int = 0  # If it has none, it gets its row's, from 1.


@dataclasses.dataclass
class Run:
    exit_code: int
    stdout: str
    folder: str

    def store_files(self):
        return sorted(name for name in os.listdir(self.folder) if name.endswith(".prm"))

    def report_names(self):
        return sorted(name.removesuffix(".csv") for name in os.listdir(self.folder) if name.endswith(".csv"))

    def read(self, name):
        with open(f"{self.folder}/{name}", "rb") as file:
            return file.read()

    def report(self, name):
        with open(f"{self.folder}/{name}.csv", encoding="utf-8-sig") as file:
            return list(csv.DictReader(file, delimiter=";"))

    def pairs_to_decide(self):
        return [(int(row["first"]), int(row["second"])) for row in self.report("decisions")]

    # Each row of conflicts.csv as its offer, its day, its units, and their two prices in centavos.
    def samples(self):
        for row in self.report("conflicts"):
            items = [map(int, item.split("x")) for item in row["items"].split()]
            yield (
                offer_number(row["offer"]),
                day_number(datetime.date.fromisoformat(row["from"])),
                [product for count, product in items for _ in range(count)],
                int(row["advertised"].replace(",", "")),
                int(row["without_offer"].replace(",", "")),
            )


# Reads a cell such as "101 (Sucos)".
def offer_number(label):
    return int(label.split()[0])


def save_table(name, columns, rows):
    with open(name, "w", encoding="utf-8") as out:
        out.write(f"{columns}\n")
        out.writelines(";".join(map(str, row)) + "\n" for row in rows)


def offer_rows(offers):
    for row, offer in enumerate(offers, 1):
        first, last = (DAY_0 + datetime.timedelta(day) for day in (offer.days[0], offer.days[-1]))
        yield offer.number or row, offer.name, offer.deal, " ".join(map(str, offer.products)), offer.stores, first, last


# Each price has its store, barcode, name and centavos. Each decision has the offer that gives way, and
# then the winner. `timeout` is in seconds.
def write(prices, offers, decisions=None, options=(), folder="out", timeout=None):
    save_table("prices.csv", "store;product;name;price", ((*row, f"{price / 100:.2f}") for *row, price in prices))
    save_table("offers.csv", "offer;name;deal;products;stores;from;to", offer_rows(offers))
    command = [os.environ["PROGRAM"], "write", "prices.csv", "offers.csv", folder]
    if decisions is not None:
        save_table("decisions.csv", "first;second;gives_way", ((winner, loser, loser) for loser, winner in decisions))
        command += ["--decisions", "decisions.csv"]

    shutil.rmtree(folder, ignore_errors=True)
    done = subprocess.run(command + list(options), capture_output=True, text=True, timeout=timeout)
    print(done.stdout, done.stderr)
    return Run(done.returncode, done.stdout, folder)


def processor_seconds():
    used = resource.getrusage(resource.RUSAGE_CHILDREN)
    return used.ru_utime + used.ru_stime


# Holds store 1's plan to this time and 1 GB. Its prices are in centavos, by barcode. Store 2 only sells
# bread, and has to be released whatever store 1 does. Returns store 1's summary, and the run.
def write_in_time(prices, offers, seconds=10):
    rows = [(2, 999999, "Bread", 800)] + [(1, product, product, price) for product, price in prices.items()]

    # Scripts run side by side, so the limit is on the processor's time, and the clock's is looser.
    before = processor_seconds()
    run = write(rows, [offer._replace(stores="1") for offer in offers], timeout=3 * seconds)
    took = processor_seconds() - before
    print(f"{offers[0].deal} and {len(offers) - 1} other offers took {took:.1f} s")
    assert took < seconds and resource.getrusage(resource.RUSAGE_CHILDREN).ru_maxrss < 1 << 20
    assert run.exit_code == int("HELD" in run.stdout) and "store-0002.prm" in run.store_files()
    return run.stdout.splitlines()[0].removeprefix("store 1: "), run


# What a deal such as 3 for 2, by itself, charges for units with these prices.
def total(deal, prices):
    size, paid = map(int, deal.split(" for "))
    in_sets = len(prices) // size * size
    return sum(price for at, price in enumerate(sorted(prices, reverse=True)) if at % size < paid or at >= in_sets)
