# Notes

## Rules that must always hold
The advertised plan is what's left of the planned offers after the withdrawals. Rules 1 to 6 are
about that plan.

1. No product belongs to two groups in one store on one day.
2. A mix-and-match offer is never split: all the qualifying products that a store sells count
   together.
3. A file is released only if every test basket rings up at its advertised price, to the centavo.
4. An offer is dropped only if no customer could ever pay more for that.
5. A conflict is reported only if no choice of whole offers would charge the advertised prices, and
   it comes with baskets that show it. That goes for each conflict of a day: no choice avoids it
   without putting some other product in more groups. It holds in a store that's too tangled too.
6. An offer applies only in its own stores and on its own days.
7. A released file charges exactly what the planned offers promise, less what withdrawn.csv lists.
8. An offer is withdrawn only by a decision, and only in a store and on a day where it conflicted
   with that winner. Decisions change nothing in the file or report rows of a store where none applies.
9. A decision never applies to an offer whose name differs from the one in its row.
10. A run's own decisions.csv can always be passed back with the same offers.
11. With `--max-products N`, no released file has a group of more than N products. A group is cut for
    no other reason, and cutting changes no price, test basket, conflict, dropped offer or withdrawal.
12. The limit on a store's work changes no file that's released.
13. A table gives the same prices and store files with no-break spaces as with ordinary ones.
14. Bad input writes nothing.
15. The output folder is complete or absent, and never mixes the files of two runs.

## Other rules
### Input
- One mistake in the input stops the whole run. A product that no store sells is a mistake, as is an
  unknown store, or a repeated offer number or price. A baskets or decisions table may be empty.
- A line break in a name is a CR or an LF, even at its start or end, and in any of a product's rows.
- If a refused value has a character that isn't printable ASCII, the message names the first, as in
  U+200B. A no-break space is never named, since an ordinary one would have been refused in the same
  place. A heading that would be a column's name without such characters is refused in the same way,
  even for `first_name` or `second_name`, whose names would otherwise go unchecked.
- An option that's given twice is refused, so all of head office's baskets go in one file.
- Today's date plays no part, so offers that have ended are written and checked like any others.
- Only whole units are sold, and nothing by weight.

### Groups and files
- c/promo.h has to be matched to the real checkouts before a file is sent to them. The format belongs
  to the checkouts, so it gets no checksum, although one changed digit can turn 15% off into 95% off.
- Every store in the price list is handled. One with no offers gets a file with no groups.
- A group is always one of head office's offers. Offers are never merged, even if their deals match.
- A discount on single units is split by product, and each product gets its best one.
- An offer is also dropped if several others beat it together, or if it saves nothing.
- Of two equal offers the earlier row is kept, unless keeping the later one avoids a conflict. If
  that would only trade one conflict for another, the earlier row's is reported.
- `--max-products` counts the products that a group would have in its store's file, after any
  withdrawals and after neighboring days are joined. So a long offer that's dropped, or of which the
  store sells few products, holds nothing back. A store that's held for long mix-and-match offers has
  each named once in its summary, and keeps its rows in dropped.csv and withdrawn.csv. A store that
  has a conflict or is too tangled is only reported for that, since it has no groups yet.
- Head office's baskets have to match as written, even if a withdrawal has changed their price. They
  aren't rung up for a store that has a conflict or a mix-and-match that's too long, since it has no
  file.

### Conflicts and decisions
- A product may not leave a mix-and-match group even if that changes no price, so that overlap is a
  conflict too.
- A mix-and-match's basket in a conflict has the shared product if one of the offer's first products
  can fill the rest of the set: the first 100 for a set of 3, 25 for a set of 12, and so on. Otherwise
  it may be any set that needs the offer.
- Each store and day is judged in rounds, until no decided conflict remains. A round settles all its
  decided conflicts together, except that one waits if its winner has to give way in another of
  them, even in one that's waiting too. A withdrawal is never undone, even if its winner is withdrawn
  or beaten in a later round.
- A decision is about its own two offers. If 1 gives way to 2 and 2 to 3, a conflict between 1 and 3
  is still undecided.
- A circle of decisions is bad input even if its offers never meet. The message names one circle.
- A store is too tangled if it reaches one of three limits, in any round, and its summary names the
  offer that was being judged. The work is counted and not timed, so the same tables give the same
  answer on any machine. The limits are:
  - About a minute's work on its mix-and-match offers, over all its days and rounds. Ringing up the
    test baskets doesn't count.
  - 100,000 tries of three or more products in one search for a set. That takes a large set whose
    rivals also overlap each other, as with 12 for 10 and 5 for R$ 16,00 on all beer, and 3 for 2 on
    each of ten brands.
  - 5,000 swaps among equal offers that don't show whether a conflict can be avoided. That takes
    dozens of offers on the same few products.

### Reports
- Reports use semicolons, decimal commas and dates such as 2027-03-31. They call a product by its
  first name in the price list.
- An offer that gives way to two winners in one round is listed for both in withdrawn.csv. One that's
  wholly withdrawn isn't in conflicts.csv or dropped.csv for those days.
- For a store that's too tangled, conflicts.csv lists its plain conflicts as planned, decided or not,
  on all of its days, and decisions.csv has their pairs. The summary only counts them if there are
  any, and the other reports have no rows for it. A conflict is plain on a day if two offers share a
  product and both are plainly needed:
  - A mix-and-match is, if one set of it, all of any one product, would cost more without it, even
    using all the day's other offers.
  - A discount is for a product, if it lowers the price and is that product's best. A tie goes to the
    earlier row.
