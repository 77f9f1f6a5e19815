# Notes

## Open questions
None.

## Rules that must always hold
The advertised plan is what's left of the planned offers after the withdrawals. Rules 1 to 6 are
about that plan.

1. No product belongs to two groups in one store on one day.
2. A mix-and-match offer is never split: all the qualifying products that a store sells count
   together.
3. A file is released only if every test basket rings up at its advertised price, to the centavo.
4. An offer is dropped only if no customer could ever pay more for that.
5. A conflict is reported only if no choice of whole offers would charge the advertised prices, and
   it comes with baskets that show it. That goes for each conflict of a day: no choice avoids it
   without putting some other product in more groups. It holds in a store that's too tangled too.
6. An offer applies only in its own stores and on its own days.
7. The output folder is complete or absent, and never mixes the files of two runs.
8. A table gives the same prices and store files with no-break spaces as with ordinary ones.
9. Bad input writes nothing.
10. An offer is withdrawn only by a decision, and only in a store and on a day where it conflicted
    with that winner.
11. A released file charges exactly what the planned offers promise, less what withdrawn.csv lists.
12. Where no decision applies, a store's file and report rows are what they'd be with no decisions.
13. With `--max-products N`, no released file has a group of more than N products.
14. Without `--max-products`, no group is cut. Cutting changes no price, test basket, conflict,
    dropped offer or withdrawal.
15. A decision never applies to an offer whose name differs from the one in its row.
16. A run's own decisions.csv can always be passed back with the same offers.
17. The limit on a store's work changes no file that's released, and holds no store that was released
    within a minute before there was a limit.

## Other rules
- Overlapping offers don't stack. Each unit takes part in one offer at most.
- c/promo.h defines the checkout's format, and has to be matched to the real checkouts before a file
  is sent to them. The format belongs to the checkouts, so it gets no checksum, although one changed
  digit can turn 15% off into 95% off.
- An undecided conflict holds back the whole file of its store, for all dates. Other stores are
  released. Only head office picks a winner, since either choice changes what was promised.
- Each store and day is judged in rounds, until no decided conflict remains. A round settles all its
  decided conflicts together, except that one waits if its winner has to give way in another of
  them, even in one that's waiting too.
- A discount that gives way loses just that conflict's shared products, and a mix-and-match is
  withdrawn whole. An offer that gives way to two winners in one round is listed for both.
- What's left is judged afresh, so a beaten offer may come back and conflict in turn. A withdrawal is
  never undone, even if its winner is withdrawn or beaten in a later round.
- A decision is about its own two offers. If 1 gives way to 2 and 2 to 3, a conflict between 1 and 3
  is still undecided.
- A circle of decisions is bad input even if its offers never meet. The message names one circle.
- An offer that's wholly withdrawn isn't in conflicts.csv or dropped.csv for those days.
- Head office's baskets have to match as written, even if a withdrawal has changed their price.
- A product may not leave a mix-and-match group even if that changes no price, so that overlap is a
  conflict too.
- A fraction of a centavo goes to the customer. A percentage is taken off each unit, and the unit's
  price is rounded down.
- A group is always one of head office's offers. Offers are never merged, even if their deals match.
- A discount on single units is split by product, and each product gets its best one.
- `--max-products` counts the products that a group would have in its store's file, after any
  withdrawals and after neighboring days are joined. So a long offer that's dropped, or of which the
  store sells few products, holds nothing back.
- A mix-and-match group that's over `--max-products` is never cut. It holds back the whole file of its
  store, for all dates, and the summary names each such offer once. The store keeps its rows in
  dropped.csv and withdrawn.csv. A store that has a conflict or is too tangled is only reported for
  that, since it has no groups yet.
- A mix-and-match's basket in a conflict has the shared product if one of the offer's first products
  can fill the rest of the set: the first 100 for a set of 3, 25 for a set of 12, and so on. Otherwise
  it may be any set that needs the offer.
- An offer is also dropped if several others beat it together, or if it saves nothing.
- Of two equal offers the earlier row is kept, unless keeping the later one avoids a conflict. If
  that would only trade one conflict for another, the earlier row's is reported.
- A large set whose rivals also overlap each other can take too long to judge, as with 12 for 10 and
  5 for R$ 16,00 on all beer, and 3 for 2 on each of ten brands. After 100,000 tries of three or more
  products the store is held, and the summary names the offer.
- A store is held in the same way if 5,000 swaps among equal offers don't show whether a conflict can
  be avoided. That takes dozens of offers on the same few products.
- So is a store whose mix-and-match offers take about a minute to judge, over all its days and rounds,
  as with 99 for 98 on all beer and 2 for 1 on each of 90 brands. The work is counted and not timed,
  so the same tables give the same answer on any machine. Ringing up the test baskets doesn't count.
- At any of these limits, in any round, the store has no withdrawals. conflicts.csv lists its plain
  conflicts as planned, decided or not, on all of its days, and no others, and decisions.csv has their
  pairs. The summary adds "and at least N conflicts" if there are any, and the other reports have no
  rows for it. A conflict is plain on a day if two offers share a product and both are plainly needed:
  - A mix-and-match is, if one set of it, all of any one product, would cost more without it, even
    using all the day's other offers.
  - A discount is for a product, if it lowers the price and is that product's best. A tie goes to the
    earlier row.
- A product that a store doesn't sell is left out of that store's groups. One that no store sells is
  a mistake in the input, as is an unknown store, or a repeated offer number or price.
- A line break in a name is a CR or an LF, even at its start or end, and in any of a product's rows.
- One mistake in the input stops the whole run. A price list or offers table with no rows is one,
  but a baskets or decisions table may be empty.
- If a refused value has a character that isn't printable ASCII, the message names the first, as in
  U+200B. So it does for a heading that would be a column's name without such characters. A no-break
  space is never named, since an ordinary one would have been refused in the same place.
- Such a heading is refused even for `first_name` or `second_name`, which may be left out, since its
  names would otherwise go unchecked.
- An option that's given twice is refused, so all of head office's baskets go in one file.
- Shelf prices are taken to hold for all of the plan's dates, so write the files again if they change.
- Every store in the price list is handled. One with no offers gets a file with no groups.
- Today's date plays no part, so offers that have ended are written and checked like any others.
- Head office's baskets aren't rung up for a store that has a conflict or a mix-and-match that's too
  long, since it has no file.
- Only whole units are sold, and nothing by weight.
- Reports use semicolons, decimal commas and dates such as 2027-03-31. They call a product by its
  first name in the price list.
