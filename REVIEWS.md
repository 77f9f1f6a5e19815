# Reviews
Both bugs below have been fixed, and test/many_brands.py and test/store_wide.py run their plans. The
owner has answered the questions: see NOTES.md and README.md for what holds today.

## 2027-01-09, of 96e80be
One bug was found. No released file charged a wrong price for the tables as they were read, and
nothing panicked.

### What was tried
- 8,400 random plans of two stores, up to five products and eight offers, against a new model that
  tries every basket of up to five units. Each plan's decisions.csv was filled in and passed back
  until both stores were released, and then it was run with `--max-products`. The files' prices, the
  pieces, the dropped offers' reasons and the conflicts' baskets all agreed, and no choice of whole
  offers would have freed a day that was in conflict.
- Quotes, line breaks and formulas in names, ragged and blank rows, other encodings, a table twice
  over, the years 0000 and 9999, the edges of each deal, and 16 values of `--max-products`.
- Input through links and pipes, an output folder that exists, four runs at once, a run's own
  decisions.csv as input, and `price` on a file that's cut short or is another store's.
- Time, with offers on 20,000 products, tiers of large sets, and one large set over many brands.

### Bug: a large set over many brands takes minutes, or gigabytes
**Input.** One store sells 5 beers of each of B brands, with barcodes 1 to 5B. Beer i costs R$ 3,99
plus 0,10 × (i mod 7). Offer 1 is a large set on all of them. Each brand has an offer of its own, on
barcodes 1 to 5, 6 to 10 and so on, so the brands' offers don't overlap each other. All run from
2027-01-01 to 2027-03-31. For the table's first row:

    python3 - <<'END'
    big, small, brands = "48 for 40", "3 for 2", 20
    beers = [str(i) for i in range(1, 5 * brands + 1)]
    offers = [(big, beers)] + [(small, beers[at:at + 5]) for at in range(0, len(beers), 5)]
    with open("prices.csv", "w") as out:
        print("store;product;name;price", file=out)
        for i in beers: print(f"1;{i};Cerveja;{3.99 + int(i) % 7 / 10:.2f}", file=out)
    with open("offers.csv", "w") as out:
        print("offer;name;deal;products;stores;from;to", file=out)
        for n, (deal, on) in enumerate(offers, 1):
            print(f"{n};Oferta;{deal};{' '.join(on)};all;2027-01-01;2027-03-31", file=out)
    END
    timeout 15 tmp/main write prices.csv offers.csv out  # Keep the timeout: memory grows fast.

**Right answer.** `store 1: HELD for B conflicts`, within seconds, as with `24 for 20` over the same
20 brands, which takes 0.2 s. A set that's spread over the brands needs offer 1, and a set of one
brand needs that brand's offer. At worst the store should be held as too tangled, and others released.

**What it did.**

| Offer 1 | Each brand | B | Result |
|-|-|-|-|
| `48 for 40` | `3 for 2` | 20 | No answer. Stopped at 6 GB, after 21 s. |
| `48 for 40` | `3 for 2` | 16 | No answer. Stopped after 100 s, at 4.2 GB. |
| `24 for 20` | `2 for 1` | 24 | With 90 one-day discounts on bread as well, the right answer after 226 s. Without them, 2.5 s. |
| `30 for 25` | `2 for 1` | 30 | The right answer after 79 s. |
| `36 for 30` | `3 for 2` | 20 | The right answer after 18 s. |

While one store is stuck, the run writes no store's file. README.md and NOTES.md only warn of a large
set whose rivals overlap each other, and neither of the limits in NOTES.md stops this plan.

### For the owner to decide
Each of these was seen, and may be as you want it. README.md or NOTES.md covers all but the last two.
1. **Should a mix-and-match that's over `--max-products` hold its store?** 3 for 2 on three juices,
   with a limit of 2, leaves the store with no file. The ticket cuts every long group, and SPEC.md
   forbids splitting this one. Holding looks like the safe choice.
2. **Should a cut-off export be released?** If the last price is cut from `18,90` to `1`, a special
   price of R$ 13,99 on that product is dropped as saving nothing. The run exits with 0, and the
   checkout has no such offer.
3. **Should a withdrawal stand once its winner is gone?** Offer 2 is 3 for 2 on A and B, at R$ 6,00
   each. Offer 1 is 10% off A, 3 is 20% off B, and 4 is 10% off B. If 1 and 3 give way to 2, and 2 to
   4, the file has only offer 4. A loses its discount to an offer that doesn't run.
4. **Should decisions free a store that's too tangled?** With 12 for 10 and 5 for R$ 16,00 on 100
   beers, and 3 for 2 on each of ten brands, the store stays held even if both wide offers give way to
   every brand. Its decisions are ignored, so head office has to edit the offers.
5. **Should a conflict that's over hold a store?** One in March 2026 holds back March 2027's offers.
6. **Can a file be changed on its way to a store?** With 15 changed to 95 in a released file, `price`
   rings up R$ 18,90 of coffee at R$ 0,94, since the format has no checksum.
7. **Should a name be allowed to run over lines?** If one row's name is `"Leve 3` and the next one's
   is `Pizza 12"`, CSV makes them one row. The first offer vanishes, the second is written under its
   number, and the run exits with 0. A spreadsheet wouldn't save that, but a hand edit could.
8. **Should an unlikely year be refused?** 50% off from `01/03/0027` is released, and so applies on
   every day before the one that was meant.

## 2027-01-09, of 0056806
A second review of the same code, which looked where the first didn't. One more bug was found, also
of time. No released file charged a wrong price for the tables that it was written from.

### What was tried
- 4,000 random plans with sets of up to 12 units, up to four products and many ties, against a new
  model that tries every choice of offers. Decisions were passed back until the store was released.
  The days in conflict, the conflicts' baskets, the dropped offers and their reasons all agreed, and
  so did `price` on baskets of up to 42 units in any order.
- Time and memory, with store-wide offers that meet each other and thousands of small ones, that
  recur weekly, or that run for a year.
- 9,999 stores, stopped 22 times by SIGKILL, SIGINT or SIGTERM. The folder was always whole or absent,
  and the next run cleared what was left.
- Odd names for the output folder, a full or closed standard output, an empty environment, a linked
  program, and one without main.foreign. The only panic came from forbidding all writes by `ulimit -f 0`.
- Tables with CR line ends, trailing NULs, repeated headings or Excel's `7,891E+12`, all refused. So
  is a blank line that has only spaces, or a row of separators above the headings.
- Gaps that NOTES.md names: old decisions, changed shelf prices, and rows missing from the price list.

### Bug: a store-wide set, a store-wide discount and half-price items take minutes to report
**Input.** One store sells 20,000 products, at R$ 4,00 to 7,99. For a quarter, offer 1 is `6 for 5`
and offer 2 is `10% off`, both on everything. Each of 2,000 other offers is `50% off` ten products of
its own, for a fortnight. Unlike in the first review's bug, there's just one mix-and-match, its set is
small, and memory stays at 133 MB.

    python3 - <<'END'
    from datetime import date, timedelta
    mix, wide, deep = "6 for 5", "10% off", "50% off"
    codes = [str(i) for i in range(1, 20001)]
    offers = [(mix, codes, 0, 89), (wide, codes, 0, 89)]
    offers += [(deep, codes[10 * n:10 * n + 10], n % 77, n % 77 + 13) for n in range(2000)]
    with open("prices.csv", "w") as out:
        print("store;product;name;price", file=out)
        for i in codes: print(f"1;{i};Produto {i};{4 + int(i) * 137 % 400 / 100:.2f}", file=out)
    with open("offers.csv", "w") as out:
        print("offer;name;deal;products;stores;from;to", file=out)
        for n, (deal, on, *days) in enumerate(offers, 1):
            first, last = (date(2027, 1, 1) + timedelta(day) for day in days)
            print(f"{n};Oferta;{deal};{' '.join(on)};all;{first};{last}", file=out)
    END
    time tmp/main write prices.csv offers.csv out

**Right answer.** The store is held, with offer 1 in conflict with each of the 2,001 discounts, within
seconds. Six of one product need offer 1, and a single unit needs its discount. README.md gives about
100 seconds for a hundred stores of this size, and none of its slow plans is like this one.

**What it did.** It gave that answer, but after minutes for the one store.

| Offer 1 | Offer 2 | The others | Time |
|-|-|-|-|
| `12 for 11` | `5% off` | `50% off` | 320 s |
| `6 for 5` | `10% off` | `50% off` | 198 s |
| `12 for 11` | `5% off` | `40% off` | 0.9 s |
| `6 for 5` | `10% off` | `40% off` | 0.8 s |
| `6 for 5` | none | `50% off` | 0.3 s |

The second row's plan is released in 6 s if it's given decisions that offer 1 gives way to all the
others. A plan with no discounts is slow too: `6 for 5` on 20,000 products, with `3 for 2` on each of
400 aisles, takes 11 s even when all of its offers have the same days.

### For the owner to decide
Each of these was seen. None is in the first review's list.
1. **Should a decision apply once its offers' numbers have been reused?** A row of decisions.csv that
   names 101 `Cerveja` and 102 `Vinho` withdrew the example's 101, which is juice, with exit 0. The
   names aren't compared, and the new decisions.csv has the juice's name in that row.
2. **Should a file outlive a change of shelf price?** With the example's coffee at R$ 15,00, its
   special price of R$ 13,99 is dropped as beaten by 15% off. Once the shelf says R$ 18,90, that file
   charges R$ 16,06 on the special's days. NOTES.md says to write the files again, and README.md doesn't.
3. **Should gaps in the price list be reported?** Without store 1's row for mango juice, its 3 for 2
   is released without mango, and no report says so. A store with no rows gets no file and no summary
   line, if no offer names it by number. Both runs exit with 0.
4. **Is a year of weekly store-wide offers a plan that you'd have?** With 3 for 2 on 20,000 products
   each weekend, one store takes 25 s and 4.3 GB, and with 40,000 products 10.6 GB. Stores run side by
   side, so four stores took 9.5 GB for half of that year. README.md's slow plans don't have this.
5. **Should the summary count pairs of offers?** The bug's plan says `HELD for 4,794 conflicts`, and has
   2,001 pairs to decide. A pair is counted again whenever its products or sample baskets change.
6. **Do the reports have to open in Excel?** Where two store-wide offers conflict, one `shared` cell
   of conflicts.csv had 285,000 characters, and an Excel cell holds 32,767. Excel itself wasn't tried.
7. **Should the summary print a name as it's written?** If a mix-and-match that's over
   `--max-products` has a line break in its name, its store's summary takes two lines. A name can thus
   add a line that begins `store 2: released` while store 2 is held.
