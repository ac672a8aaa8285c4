# Notes

## Rules that must always hold
1. However unevenly sales come, nothing expires in a spiral before the next visit, so long as each
   day's running total is at least the slow rate's. That includes an older item that now has fresh
   ones in front of it. The slow rate is `daily_sales` unless `slow_sales` is given. If the spiral
   has no "must sell in time" note, nothing expires even if nothing sells.
2. A spiral never holds more than its capacity.
3. Every item is accounted for. An old one is either kept or pulled, and the kept ones stay in
   order. A fresh one is either added, at the end that the driver loads, or left over. The plan
   never adds one that the driver lacks.
4. A fresh item is added only if it's expected to sell by its date, at `daily_sales`.
5. Nothing is thrown away or left unfilled for no reason. An old item is pulled only if it isn't
   safe at the slow rate. No other plan that's safe at that rate costs less in pulled items and
   missed sales, which are counted at `daily_sales`.
6. A busy rate takes away only spare items. It never changes which items are pulled, and never adds
   an expected missed sale. A plan that adds anything leaves no more items than the cover, which is
   `busy_sales` times the days until the next visit, rounded up. Only a top-up may go above it.
7. `min_items` only tops up the usual plan, which is the one with no minimum. If that plan reaches
   the minimum, the spiral gets exactly that plan. Otherwise the same items are pulled, even if a
   pull costs nothing, and it's left with at least as many items as before. The top-up gets as near
   to `min_items` as rules 1 to 5 allow, and never goes past it.
8. The note on the minimum is printed just when the spiral is left below it. Its reason is the first
   that's true, and the first reason goes by kept items alone.
9. A spiral that's left empty always has a note that says it's empty or will run empty.

## Other rules that a user would notice
- The driver may pull from the middle of a spiral. The other items close up, and keep their order.
- A `null` in the file is a mistake, even for an optional field.
- A pull's reason goes by the whole refill, its top-up included.
- Missed sales are counted through the whole day of the next visit.
- One mistake anywhere in the file, even an unknown field, means that no plan is printed.
- Control characters in a spiral's name are printed as U+FFFD.
- Two names read the same if they differ only in case, in how wide a space is, in spaces at the
  ends, in invisible characters, in how an accent was typed, or in which control character they
  have. Different letters that look alike, such as a Latin and a Cyrillic A, count as different.
