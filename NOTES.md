# Notes

## Open questions about the spec
- **Is an item good on the date that's printed on it?** We take it to be good through that day. So
  an item that's dated the day of the next visit may wait for that visit.
- **At what hour does the driver come?** The spec doesn't say, so we count on no sales for the rest
  of the day of the visit. An item that's dated today is always pulled.
- **Can the driver pull an item from the middle of a spiral?** We assume so, and that the others
  close up and keep their order. The driver never rearranges them.
- **Do spirals share fresh stock?** The spec gives it for one spiral, so each has its own.
- **Should a front-loaded spiral get spare items?** It does, as cover for a busy week, but they can
  be in the way later. Take a spiral of 20 that sells exactly 1 a day, with weekly visits and stock
  that lasts 30 days. In 52 visits, the plans throw away 24 items. Loading just 7 a week would waste
  none and miss no sale, but would leave no cover if sales ran above the forecast.
- **How large can a spiral be?** The spec gives no limit, so we set none. If its capacity, sales and
  stock are all absurdly large, the command runs out of memory or seems to hang. A limit on capacity
  would make that a mistake in the file.

## Rules that must always hold
1. At the expected sales rate, nothing expires in a spiral before the next visit. That includes an
   older item that now has fresh ones in front of it.
2. A spiral never holds more than its capacity.
3. Every item that was in the spiral is either kept or pulled, and the kept ones stay in order.
   Fresh ones go in only at the end that the driver loads.
4. Every fresh item is either added or left over. The plan never adds one that the driver lacks.
5. A fresh item is added only if it's expected to sell before it expires.
6. Nothing is thrown away or left unfilled for no reason: no other safe plan costs less in pulled
   items and missed sales.

## Other rules that a user would notice
- A spiral is left empty if no fresh item would sell in time, as when `daily_sales` is 0.
- An item that won't sell by its date, but lasts until the next visit, stays until then. The sheet
  has a note of how many there are.
- Missed sales are counted through the whole day of the next visit.
- One mistake anywhere in the file, even an unknown field, means that no plan is printed.
- Control characters in a spiral's name are printed as U+FFFD.
- Two names read the same if they differ only in case, in how wide a space is, in spaces at the
  ends, in invisible characters, in how an accent was typed, or in which control character they
  have. Different letters that look alike, such as a Latin and a Cyrillic A, count as different.
