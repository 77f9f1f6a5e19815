# Reviews

## 2027-01-09, of 96e80be
One bug was found. No released file charged a wrong price for the tables as they were read, and
nothing panicked.

### What was tried
- 8,400 random plans of two stores, up to five products and eight offers, against a new model that
  tries every basket of up to five units. Each plan's decisions.csv was filled in and passed back
  until both stores were released, and then it was run with `--max-products`. The files' prices, the
  pieces, the dropped offers' reasons and the conflicts' baskets all agreed, and no choice of whole
  offers would have freed a day that was in conflict.
- Quotes, line breaks and formulas in names, ragged and blank rows, other encodings, a table twice
  over, the years 0000 and 9999, the edges of each deal, and 16 values of `--max-products`.
- Input through links and pipes, an output folder that exists, four runs at once, a run's own
  decisions.csv as input, and `price` on a file that's cut short or is another store's.
- Time, with offers on 20,000 products, tiers of large sets, and one large set over many brands.

### Bug: a large set over many brands takes minutes, or gigabytes
**Input.** One store sells 5 beers of each of B brands, with barcodes 1 to 5B. Beer i costs R$ 3,99
plus 0,10 × (i mod 7). Offer 1 is a large set on all of them. Each brand has an offer of its own, on
barcodes 1 to 5, 6 to 10 and so on, so the brands' offers don't overlap each other. All run from
2027-01-01 to 2027-03-31. For the table's first row:

    python3 - <<'END'
    big, small, brands = "48 for 40", "3 for 2", 20
    beers = [str(i) for i in range(1, 5 * brands + 1)]
    offers = [(big, beers)] + [(small, beers[at:at + 5]) for at in range(0, len(beers), 5)]
    with open("prices.csv", "w") as out:
        print("store;product;name;price", file=out)
        for i in beers: print(f"1;{i};Cerveja;{3.99 + int(i) % 7 / 10:.2f}", file=out)
    with open("offers.csv", "w") as out:
        print("offer;name;deal;products;stores;from;to", file=out)
        for n, (deal, on) in enumerate(offers, 1):
            print(f"{n};Oferta;{deal};{' '.join(on)};all;2027-01-01;2027-03-31", file=out)
    END
    timeout 15 tmp/main write prices.csv offers.csv out  # Keep the timeout: memory grows fast.

**Right answer.** `store 1: HELD for B conflicts`, within seconds, as with `24 for 20` over the same
20 brands, which takes 0.2 s. A set that's spread over the brands needs offer 1, and a set of one
brand needs that brand's offer. At worst the store should be held as too tangled, and others released.

**What it did.**

| Offer 1 | Each brand | B | Result |
|-|-|-|-|
| `48 for 40` | `3 for 2` | 20 | No answer. Stopped at 6 GB, after 21 s. |
| `48 for 40` | `3 for 2` | 16 | No answer. Stopped after 100 s, at 4.2 GB. |
| `24 for 20` | `2 for 1` | 24 | With 90 one-day discounts on bread as well, the right answer after 226 s. Without them, 2.5 s. |
| `30 for 25` | `2 for 1` | 30 | The right answer after 79 s. |
| `36 for 30` | `3 for 2` | 20 | The right answer after 18 s. |

While one store is stuck, the run writes no store's file. README.md and NOTES.md only warn of a large
set whose rivals overlap each other, and neither of the limits in NOTES.md stops this plan.

### For the owner to decide
Each of these was seen, and may be as you want it. README.md or NOTES.md covers all but the last two.
1. **Should a mix-and-match that's over `--max-products` hold its store?** 3 for 2 on three juices,
   with a limit of 2, leaves the store with no file. The ticket cuts every long group, and SPEC.md
   forbids splitting this one. Holding looks like the safe choice.
2. **Should a cut-off export be released?** If the last price is cut from `18,90` to `1`, a special
   price of R$ 13,99 on that product is dropped as saving nothing. The run exits with 0, and the
   checkout has no such offer.
3. **Should a withdrawal stand once its winner is gone?** Offer 2 is 3 for 2 on A and B, at R$ 6,00
   each. Offer 1 is 10% off A, 3 is 20% off B, and 4 is 10% off B. If 1 and 3 give way to 2, and 2 to
   4, the file has only offer 4. A loses its discount to an offer that doesn't run.
4. **Should decisions free a store that's too tangled?** With 12 for 10 and 5 for R$ 16,00 on 100
   beers, and 3 for 2 on each of ten brands, the store stays held even if both wide offers give way to
   every brand. Its decisions are ignored, so head office has to edit the offers.
5. **Should a conflict that's over hold a store?** One in March 2026 holds back March 2027's offers.
6. **Can a file be changed on its way to a store?** With 15 changed to 95 in a released file, `price`
   rings up R$ 18,90 of coffee at R$ 0,94, since the format has no checksum.
7. **Should a name be allowed to run over lines?** If one row's name is `"Leve 3` and the next one's
   is `Pizza 12"`, CSV makes them one row. The first offer vanishes, the second is written under its
   number, and the run exits with 0. A spreadsheet wouldn't save that, but a hand edit could.
8. **Should an unlikely year be refused?** 50% off from `01/03/0027` is released, and so applies on
   every day before the one that was meant.
