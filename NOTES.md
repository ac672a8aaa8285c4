# Notes

## Open questions about the spec
- **Should a shortfall's note also warn of a fresh item that's in the way?** Its first reason goes
  by kept items alone, as the owner worded it. So a front-loaded spiral can read "the fresh stock
  ran out" when one more in front would make an item that was just added expire. It then has the
  "must sell in time" note, and we print nothing more.

## Rules that must always hold
1. However unevenly sales come, nothing expires in a spiral before the next visit, so long as each
   day's running total is at least the slow rate's. That includes an older item that now has fresh
   ones in front of it. The slow rate is `daily_sales` unless `slow_sales` is given.
2. With any rates, a spiral never holds more than its capacity.
3. Every item that was in the spiral is either kept or pulled, and the kept ones stay in order.
   Fresh ones go in only at the end that the driver loads.
4. Every fresh item is either added or left over. The plan never adds one that the driver lacks.
5. A fresh item is added only if it's expected to sell by its date, at `daily_sales`.
6. Nothing is thrown away or left unfilled for no reason. An old item is pulled only if it isn't
   safe at the slow rate. No other plan that's safe at that rate costs less in pulled items and
   missed sales, which are counted at `daily_sales`.
7. A plan that adds anything leaves no more items than the cover, which is `busy_sales` times the
   days until the next visit, rounded up. Only a top-up to `min_items` may go above it.
8. Giving a busy rate never changes which items are pulled, and never adds an expected missed sale.
9. A spiral whose usual plan already reaches `min_items` gets exactly that plan. The usual plan is
   the one with no minimum.
10. Giving `min_items` never leaves a spiral with fewer items, never tops it up past that number,
    and never changes which items are pulled. A top-up gets as near as rules 1 to 6 allow. So it
    never pushes out an old item, even if a pull costs nothing, and never adds an item that isn't
    expected to sell by its date.
11. The note on the minimum is printed just when the spiral is left below it. Its reason is
    the first that's true.
12. If a spiral has no "must sell in time" note, nothing in it expires before the next visit, even
    if nothing sells.
13. A spiral that's left empty always has a note that says it's empty or will run empty.

## Other rules that a user would notice
- The driver may pull from the middle of a spiral. The other items close up, and keep their order.
- Each spiral in a file has its own fresh stock.
- A spiral is left empty if no fresh item would safely sell in time, as when `daily_sales` is 0.
- A rate that isn't wanted is left out of the file. A `null` is a mistake, as for any other field.
- A pull's reason goes by the whole refill, its top-up included.
- An item that won't sell by its date, but lasts until the next visit, stays until then. The sheet
  has a note of how many there are.
- Missed sales are counted through the whole day of the next visit.
- One mistake anywhere in the file, even an unknown field, means that no plan is printed.
- Control characters in a spiral's name are printed as U+FFFD.
- Two names read the same if they differ only in case, in how wide a space is, in spaces at the
  ends, in invisible characters, in how an accent was typed, or in which control character they
  have. Different letters that look alike, such as a Latin and a Cyrillic A, count as different.
