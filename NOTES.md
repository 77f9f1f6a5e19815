# Notes

## Open questions
SPEC.md is a short brief. Each of these is decided for now, and the owner may want it otherwise.

1. **Do overlapping offers stack?** No. Each unit takes part in one offer at most, and the
   advertised price of a basket is the lowest total that the day's offers allow.
2. **What is the checkout's format?** None was given, so c/promo.h defines one. It has to be matched
   to the real checkouts before a file is sent to them.
3. **What does a conflict hold back?** The whole file of that store, for all dates. Other stores are
   released. Nothing picks a winner, since either choice would overcharge somebody.
4. **May a product leave a mix-and-match group if that changes no price?** No. "Never split" is taken
   literally, so that overlap is a conflict too.
5. **Who gets a fraction of a centavo?** The customer. A percentage is taken off each unit, and the
   unit's price is rounded down.

## Rules that must always hold
1. No product belongs to two groups in one store on one day.
2. A mix-and-match offer is never split: all the qualifying products that a store sells count
   together.
3. A file is released only if every test basket rings up at its advertised price, to the centavo.
4. An offer is dropped only if no customer could ever pay more for that.
5. A store is held for a conflict only if its offers really can't be expressed, and each conflict
   comes with baskets that show it.
6. An offer applies only in its own stores and on its own days.
7. The output folder is complete or absent, and never mixes the files of two runs.
