# Reviews

## 2027-01-06, at 7370f41 (after `min_items`)

**No bug found.**

### What was tried
- 60,000 random spirals of up to 30 items, at both ends, with and without each rate, costs and a
  minimum. Every line of their sheets matched a separate model that tries every size of refill.
- About 100 odd files: each edge of `min_items`, extreme rates, costs and dates, missing, repeated
  and misspelled fields, other encodings, and names that look alike or look like the sheet's lines.
- A file cut short at every byte, the same file twice over, a link, a pipe, a folder, the sheet fed
  back in, and a full or closed output. Each gave a plan, or the exit code that README.md gives.
- Size: 100,000 spirals of 30 took 2 s, 100,000 lots took under 1 s, and a front-loaded minimum of
  30,000 with both rates took 5 s.
- The library, from a new project: tied and empty lots, passing on `leftover`, planning the same
  spiral twice, and a minimum above the capacity.
- A year of weekly visits, each fed the contents that the last plan and steady sales left. Nothing
  expired in a spiral.

### For the owner to decide
These follow from rules that README.md or NOTES.md gives, but could hurt a user. The worst is first.
Today is 2027-01-06, the next visit is 2027-01-13, and the capacity is 12.

1. **At the front, a minimum throws stock away all year, and the sheet doesn't warn of it.** Each
   top-up goes ahead of the last one's spare items, so they may never reach the front. A plan looks
   only one visit ahead, so it expects every one to sell when it's added. These are 52 weekly visits
   from an empty spiral, with sales exactly as expected. No sale was missed in any of them.

   | Daily, busy | Days that stock lasts | `min_items` | Pulled at the front | With no minimum | At the back |
   |-|-|-|-|-|-|
   | 0.1, 0.2 | 120 | 5 | 12 of 52 added | 1 of 38 | 0 of 40 |
   | 0.5, 0.6 | 30 | 8 | 48 of 234 | 0 of 182 | 0 of 186 |
   | 1, 1.2 | 21 | 12 | 85 of 454 | 0 of 366 | 0 of 369 |

   The ticket asks for top-ups at either end. Is that much waste a fair price for them?
2. **One old item can block a whole top-up** (the first question in NOTES.md). Front, `daily_sales`
   0.2, `min_items` 8, one item of 2027-01-12, and 20 fresh of 2027-03-01. The sheet says "Nothing
   to pull or add" and "left 7 below its minimum of 8", even if `pulled_item` is 0. Pulling that
   item would let 8 in safely. The sheet doesn't say why it stopped, so a driver who tops up by eye
   would make the old item expire in the spiral.
3. **A slow seller can stay short, or empty, while the driver has safe stock** (the second
   question). Back, `daily_sales` 0.1, `min_items` 6, no items, and 12 fresh of 2027-01-30. The plan
   adds 2, which is the "two items in a spiral of twelve" that the ticket set out to end. If the
   stock is dated 2027-01-15, it adds none. All of it would last until the next visit.
4. **Names that only look alike are accepted.** "A1" with a Latin A and with a Cyrillic one give two
   sections that a driver can't tell apart. So do "A1" and "A1" followed by U+2800, a blank.
5. **An absurd spiral crashes, and isn't refused.** Back, with a capacity and stock of 10^13 and
   `daily_sales` of 10^12, exits with 102 and "ran out of memory". No real machine comes near that.
