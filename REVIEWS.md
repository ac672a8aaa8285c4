# Reviews

## 2027-01-06, at 7370f41 (after `min_items`)

**No bug found.**

### What was tried
- 60,000 random spirals of up to 30 items, at both ends, with and without each rate, costs and a
  minimum. Every line of their sheets matched a separate model that tries every size of refill.
- About 100 odd files: each edge of `min_items`, extreme rates, costs and dates, missing, repeated
  and misspelled fields, other encodings, and names that look alike or look like the sheet's lines.
- A file cut short at every byte, the same file twice over, a link, a pipe, a folder, the sheet fed
  back in, and a full or closed output. Each gave a plan, or the exit code that README.md gives.
- Size: 100,000 spirals of 30 took 2 s, 100,000 lots took under 1 s, and a front-loaded minimum of
  30,000 with both rates took 5 s.
- The library, from a new project: tied and empty lots, passing on `leftover`, planning the same
  spiral twice, and a minimum above the capacity.
- A year of weekly visits, each fed the contents that the last plan and steady sales left. Nothing
  expired in a spiral.

### For the owner to decide
These follow from rules that README.md or NOTES.md gives, but could hurt a user. The worst is first.
Today is 2027-01-06, the next visit is 2027-01-13, and the capacity is 12.

1. **At the front, a minimum throws stock away all year, and the sheet doesn't warn of it.** Each
   top-up goes ahead of the last one's spare items, so they may never reach the front. A plan looks
   only one visit ahead, so it expects every one to sell when it's added. These are 52 weekly visits
   from an empty spiral, with sales exactly as expected. No sale was missed in any of them.

   | Daily, busy | Days that stock lasts | `min_items` | Pulled at the front | With no minimum | At the back |
   |-|-|-|-|-|-|
   | 0.1, 0.2 | 120 | 5 | 12 of 52 added | 1 of 38 | 0 of 40 |
   | 0.5, 0.6 | 30 | 8 | 48 of 234 | 0 of 182 | 0 of 186 |
   | 1, 1.2 | 21 | 12 | 85 of 454 | 0 of 366 | 0 of 369 |

   The ticket asks for top-ups at either end. Is that much waste a fair price for them?
2. **One old item can block a whole top-up** (the first question in NOTES.md). Front, `daily_sales`
   0.2, `min_items` 8, one item of 2027-01-12, and 20 fresh of 2027-03-01. The sheet says "Nothing
   to pull or add" and "left 7 below its minimum of 8", even if `pulled_item` is 0. Pulling that
   item would let 8 in safely. The sheet doesn't say why it stopped, so a driver who tops up by eye
   would make the old item expire in the spiral.
3. **A slow seller can stay short, or empty, while the driver has safe stock** (the second
   question). Back, `daily_sales` 0.1, `min_items` 6, no items, and 12 fresh of 2027-01-30. The plan
   adds 2, which is the "two items in a spiral of twelve" that the ticket set out to end. If the
   stock is dated 2027-01-15, it adds none. All of it would last until the next visit.
4. **Names that only look alike are accepted.** "A1" with a Latin A and with a Cyrillic one give two
   sections that a driver can't tell apart. So do "A1" and "A1" followed by U+2800, a blank.
5. **An absurd spiral crashes, and isn't refused.** Back, with a capacity and stock of 10^13 and
   `daily_sales` of 10^12, exits with 102 and "ran out of memory". No real machine comes near that.

## 2027-01-06, at 7d28a42 (a second look, where the first didn't)

**No bug found.**

### What was tried
- The command as it was before the rates, and before `min_items`: 10,000 random spirals for each,
  and the same sheets as today's.
- 10,000 more, with capacities up to 150 and visits 1 to 90 days apart. No plan changed when the
  dates moved across a year's end, a leap day, 1970, 2038 or 2100, when lots were split and
  shuffled, when expired stock was added, when costs were scaled up, or when spirals were reordered.
  Both notes on the rates matched runs without that rate.
- About 100 more odd files: mistakes inside `costs` and `fresh`, other ways to write dates and
  numbers, Unicode names, very long names and very deep nesting.
- Input and output that stall for two minutes, a named pipe, signals while reading, planning and
  writing, and odd arguments. No partial sheet came with exit code 0.
- The library, from a new project: spirals that share stock, and an older caller. One whose pattern
  lists a `Spiral`'s fields with no `..` stopped compiling at `min_items`, with a clear message.
- Years of weekly visits with random sales, where the first review had only steady ones.

### For the owner to decide
These too follow from README.md or NOTES.md, and the worst is first. Unless a case says otherwise,
today is 2027-01-06, the next visit is 2027-01-13, and the capacity is 12.

1. **With no `slow_sales`, ordinary luck sells expired items, and the sheet doesn't warn of it.**
   The default leaves no margin: an item stays if it's due to sell on its very last day. These are
   200 simulated years of weekly visits to a back-loaded spiral, with stock that lasts 10 days.
   `daily_sales` is 1, and sales are random (Poisson) with just that mean.

   | `slow_sales` | Sold past their date | Weeks with an expired item inside | Pulled, of those added |
   |-|-|-|-|
   | Not given | 6% | 28% | 13% |
   | 0.5 | 0.6% | 4% | 25% |
   | 0 | None | None | 32% |

   With stock that lasts 5 days and no slow rate, 12% were sold past their date. A site that shuts
   at weekends also breaks any slow rate above 0: on Friday 2027-01-08, with `daily_sales` 1 and
   `slow_sales` 0.5, an item dated that Sunday is kept. Should the sheet say which items are safe
   only if they sell in time?
2. **Sharing stock as README.md advises can starve a later spiral.** Take two empty back-loaded
   spirals with `daily_sales` 1, and 14 fresh of 2027-01-30. Passing on `leftover` gives the first
   12 and the second 2, which misses 5 sales. Seven each would miss none. A busy rate limits that,
   but a minimum brings it back: of 11 items, a spiral with a cover of 4 and `min_items` 10 took 10,
   and the next missed 6 sales.
3. **At the front, with no busy rate, spare items can be thrown away every week.** `daily_sales` is
   1 and exact, stock lasts 10 days, and there's no minimum. In a year, 153 of 520 were pulled. With
   `busy_sales` 1, or at the back, none was. No sale was missed in any of the three. README.md warns
   of "a pull or a sale", which doesn't suggest 29% of the stock.
4. **Part of a sale counts as none, so a spiral can be empty with no note.** One a week, written as
   `daily_sales` 0.142857, comes to no sale in 7 days. An empty spiral with 12 fresh of 2027-01-13
   gets "Nothing to pull or add" and no note, while 0.142858 adds one. At 0.333333, a front item of
   2027-01-09 is pulled. With daily visits, an empty spiral that sells 0.9 a day gets no note.
5. **A pulled item is never put back in front, though that would save it.** Front, `daily_sales` 1,
   items 2027-01-07, 2027-01-08 and 2027-01-09, and 12 fresh of 2027-02-05. The plan pulls all three
   and adds 12. Given those three as fresh stock, it loads them last, in front of 9 new ones, and
   all are safe. The driver already has them in hand. May a plan reload them?
