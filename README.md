# Spiral expiry queue

A library and a small command that plan a vending machine's refill. Each spiral is a queue of dated
items. From its capacity, its daily sales, the next visit, the fresh stock and the end that the
driver loads, the planner works out what to pull and what to add, so that nothing expires in the
spiral before the next visit.

## The command

    stet build src/spiral-plan/main.stet -o tmp/spiral-plan
    tmp/spiral-plan examples/lobby.json

With no file, it reads standard input. It exits with 1 for a mistake in the file, with 2 if it can't
read the file or an option is wrong, and with 3 if it can't write the plan. The example prints:

    Visit on 2027-01-06. Next visit on 2027-01-13.
    Items are numbered from the front, before any is pulled.

    A1 Yogurt
      Pull item 1, dated 2027-01-05: already expired.
      Pull item 2, dated 2027-01-08: won't sell in time behind the refill.
      Add 7 at the front: 5 x 2027-01-27, then 2 x 2027-01-10.
      Found 3, pull 2, keep 1, add 7. That leaves 8 of 8.
      Front to back: 2 x 2027-01-10, 5 x 2027-01-27, 1 x 2027-01-14.
      Note: 2 items must sell in time, or will expire before the next visit.

    A2 Egg sandwich
      Pull item 2, dated 2027-01-07: won't sell in time.
      Add 4 at the back: 4 x 2027-01-11.
      Found 4, pull 1, keep 3, add 4. That leaves 7 of 10.
      Front to back: 2 x 2027-01-08, 1 x 2027-01-09, 4 x 2027-01-11.
      Note: 7 items must sell in time, or will expire before the next visit.
      Note: expected to run empty, and miss 3 sales.

    In all, pull 3 and add 11.

An "Add" line gives the fresh items in the order that the driver puts them in.

If a spiral is left with items, kept or added, that are dated before the day of the next visit, its
first note counts them. They **must sell in time**, so if sales fall behind, one can be sold past
its date. With no such note, nothing in the spiral expires before the next visit, even if nothing
sells. A lower `slow_sales` leaves more of a margin, and at 0 no item has to sell in time.

The file is JSON, with the dates `today` and `next_visit`, and a list of `spirals`. Each has:

| Field | Meaning |
|-|-|
| `name` | What the driver calls it. No two may read the same, as `"A1"` and `"a1 "` do. |
| `capacity` | How many items it holds, from 1 to 10000. |
| `min_items` | Optional. How many it should hold when the driver leaves, from 0 (the default) up to `capacity`. |
| `daily_sales` | Expected sales a day, with up to 6 decimal places. |
| `slow_sales` | Optional. Sales a day in a slow week, from 0 up to `daily_sales`, in the same form. |
| `busy_sales` | Optional. Sales a day in a busy week, at least `daily_sales`, in the same form. |
| `load_end` | `"front"` or `"back"`. |
| `items` | The expiration date of each item in it, from front to back. |
| `fresh` | Optional. The stock for this spiral, as `[{"expires": "2027-01-27", "count": 12}]`. |
| `costs` | Optional. Whole numbers, as `{"pulled_item": 210, "missed_sale": 140}`. Each is 1 by default. |

## Slow and busy weeks

Sales are never exactly as expected. Keep `daily_sales` at your best guess, since costs, missed
sales and items at risk all go by it. Then give a spiral either of these rates, or both.

**`slow_sales` decides what's safe.** An item is left only where it would sell by its date at that
rate, or if it's still good at the next visit. So nothing expires in the spiral, however unevenly
sales come, so long as each day's running total keeps up with the slow rate. A lower slow rate can
mean more pulls or missed sales. At 0, only items that last until the next visit are left. If you
don't give it, it's `daily_sales`.

**`busy_sales` limits spare items.** The *cover* is that rate times the days until the next visit,
rounded up. A refill stops at the cover, counting the items that are kept, unless `min_items` asks
for more. Nothing is pulled to get down to it. A lower busy rate leaves fewer spare items. It never
changes which items are pulled, and never adds an expected missed sale. If you don't give it,
there's no such limit.

In examples/rates.json, a spiral of 12 usually sells one milk a day. The next visit is in a week.

    "daily_sales": 1, "slow_sales": 0.5, "busy_sales": 1.3,
    "items": ["2027-01-09", "2027-01-09", "2027-01-15"],
    "fresh": [{"expires": "2027-01-12", "count": 3}, {"expires": "2027-01-20", "count": 12}]

On 2027-01-06, its plan is:

    B1 Milk
      Pull item 2, dated 2027-01-09: won't sell in time if sales are slow.
      Add 8 at the back: 1 x 2027-01-12, then 7 x 2027-01-20.
      Found 3, pull 1, keep 2, add 8. That leaves 10 of 12.
      Front to back: 1 x 2027-01-09, 1 x 2027-01-15, 1 x 2027-01-12, 7 x 2027-01-20.
      Note: 2 items must sell in time, or will expire before the next visit.
      Note: with no allowance for slow sales, the plan would pull 0 and add 7.
      Note: don't top it up, since busy sales would take only 10.

A slow week sells only one milk by the 9th, so the second is pulled. It sells three by the 12th, so
only one of that date goes in. A busy week sells 9.1, so the cover is 10, and two places stay empty.

The second note shows the plan without `slow_sales`, and is printed only if a count differs. The
third gives the cover, and is printed only if the spiral would get more without `busy_sales`.

## Keeping a spiral looking stocked

A busy rate can leave a slow seller with two items in a spiral of twelve, which looks neglected.
Give it **`min_items`**, the whole number of items that it should hold when the driver leaves, kept
ones included. If the usual plan leaves that many, nothing changes. Otherwise it's topped up with
more of its fresh stock, oldest first, to that number and no further. The extra items are in the
same "Add" line, and in every total.

A top-up may go above the cover. At the front, it may also push old items so far back that they'll
last until the next visit but may not sell. If it stops short of the minimum, the spiral's last note
gives the first of these reasons that's true:

- *One more in front could make an old item expire.* The spiral is loaded at the front, and a kept
  item wouldn't be safe one place further back. Nothing is pulled to make way for a top-up.
- *The fresh stock ran out.* No fresh item is left over, or none was given.
- *The fresh stock that's left wouldn't safely sell in time.* None of it is both safe in the next
  place and expected to sell there by its date.

The first reason goes by kept items alone. So whatever the reason, an extra item in front could
still make a fresh one expire, if the spiral has a "must sell in time" note.

At the front, a minimum above the cover can waste a lot, since each visit's top-up goes ahead of the
last one's spare items. In a simulated year of steady sales, about a fifth of the stock was pulled.
At the back, none was.

In examples/minimum.json, the cover is 2, and the driver has only four fresh items.

    "daily_sales": 0.1, "busy_sales": 0.2, "min_items": 6,
    "items": ["2027-03-01"],
    "fresh": [{"expires": "2027-05-06", "count": 4}]

All four go in, and the spiral's last note says how many it still lacks, and why:

    C1 Mints
      Add 4 at the back: 4 x 2027-05-06.
      Found 1, pull 0, keep 1, add 4. That leaves 5 of 12.
      Front to back: 1 x 2027-03-01, 4 x 2027-05-06.
      Note: left 1 below its minimum of 6, since the fresh stock ran out.

The notes on the rates compare plans that have the same `min_items`. So "don't top it up" means to
add no more than the sheet says, even where that's already above the cover.

## Loading at the front can waste a lot

A plan can't know the next visit's stock. So at the front, it may add spare items that the next
refill pushes back, until they can't sell in time and are pulled. That can happen at every visit,
even with no minimum, and with sales exactly as expected.

Take a spiral of 12 that sells exactly one a day, with stock that lasts 10 days, and no busy rate or
minimum. In 52 weekly visits at the front, **153 of 520 items were pulled, which is 29%.** There are
two ways round it, and with either, none was pulled:

- **Give a `busy_sales` as low as `daily_sales`,** which is 1 here, so that no spare items go in. A
  higher one helps less or not at all: at 1.3, just as many were pulled. A `min_items` above the
  cover brings the spare items back.
- **Load at the back,** where a refill delays nothing.

A plan never reloads a pulled item. So a driver who takes the old items out, and puts them back in
front of the fresh ones, should give `load_end` as `"back"`.

## How it decides

- An item is good through its date. Sales are counted from the day after the visit, in whole items.
  **Part of a sale counts as none.** So write one a week as `0.142858`: seven days at `0.142857`
  come to just under one sale, which counts as no sale at all.
- An item is safe if it will sell by its date at the slow rate, or will still be good at the next
  visit. An old item stays if it's safe at the place that it has after the refill.
- A pull gives the first reason that's true: the item has already expired; behind the refill, it
  would have sold at `daily_sales`, but not if sales are slow; it would have stayed with no refill;
  or it just won't sell in time.
- A fresh item goes in only where it's safe, and is expected to sell by its date at `daily_sales`.
  The oldest such item goes first. If there's none, the spiral stays short, or even empty. An
  empty one has the note "expected to run empty", or if no whole sale is expected, "left empty, so
  any sale will be missed".
- At the front, each fresh item may force an old one out. The planner picks the number with the
  lowest cost in pulled items and missed sales. Raise `missed_sale` to keep a spiral fuller, or
  `pulled_item` to waste less. On a tie, the old items stay.
- Beyond the expected sales, it adds spare items as long as they put no item at risk of not selling,
  up to the cover if there's a busy rate. Only then does it top up to `min_items`.
- It plans one visit at a time. At the front, a spare item that's loaded now may be in the way of a
  later refill, and cost a pull or a sale then. The section above says how much that can waste.

## The library

Add it to your own project with `stet add DIR vending/refill`, where DIR is this folder.
`refill.plan` plans one spiral. It reads no files and no clock.

```stet
import time { Date }
import vending/refill { Spiral }
import vending/refill/forecast { Forecast, Visit }
import vending/refill/rates { Totals }
import vending/refill/stock { Lot }

fn january(day: Int) -> Date { Date.of(2027, 1, day) else panic("not a day in January") }

test "a refill in front pushes out an item that was safe" {
  plan = refill.plan(
    Spiral { capacity: 4, load_end: :front, items: [january(7), january(20)] },
    [Lot { expires: january(30), count: 10 }],
    Forecast { visit: Visit { today: january(6), next: january(13) }, daily_sales: 1 },
  )

  expect plan.findings.map(finding => finding.verdict) == [:pull(:delayed), :keep]
  expect plan.contents() == [january(30), january(30), january(30), january(20)]
  expect plan.leftover == [Lot { expires: january(30), count: 7 }]
}

test "a slow rate pulls an item, and a busy rate limits the refill" {
  spiral = Spiral { capacity: 12, load_end: :back, items: [january(9), january(9)] }
  stock = [Lot { expires: january(30), count: 12 }]
  visit = Visit { today: january(6), next: january(13) }
  forecast = Forecast { visit, daily_sales: 1, slow_sales: 0.5, busy_sales: 1.3 }

  plan = refill.plan(spiral, stock, forecast)
  expect plan.findings[1].only_if_slow and plan.added.size == 9

  effects = rates.effects(spiral, stock, forecast)
  expect effects.without_slow_sales == Totals { pulled: 0, added: 8 }
  expect effects.limiting_cover == 10
}

test "a minimum tops a spiral up, as far as the stock goes" {
  visit = Visit { today: january(6), next: january(13) }
  plan = refill.plan(
    Spiral { capacity: 12, load_end: :back, items: [], min_items: 10 },
    [Lot { expires: january(30), count: 9 }],
    Forecast { visit, daily_sales: 1, busy_sales: 1 },
  )

  expect plan.added.size == 9 and plan.shortfall == 1
  expect plan.shortfall_reason() == :out_of_stock and plan.must_sell_count() == 0
}
```

A fourth argument takes `Costs`. If spirals share stock, pass one plan's `leftover` to the next.
`driver.steps_for` turns a plan into numbered pulls and batches to load, and `Forecast.outlook`
predicts the fate of a single item from its place, which is 1 at the front. That goes by
`daily_sales`, and `forecast.slowed().outlook` goes by the slow rate.

A `Reason` says why an item isn't safe at the slow rate. If the item would have sold behind the
refill at `daily_sales`, its finding and its pull also have `only_if_slow`, which the sheet gives as
the reason. `rates.effects` takes the same arguments as `refill.plan`, and returns what the sheet's
two notes on the rates say. A plan's `shortfall` is how many items it leaves the spiral below its
`min_items`, or 0, and `shortfall_reason()` says why, or is none. Its `must_sell_count()` is how
many of the items that it leaves are dated before the day of the next visit.

The library has no upper limit on capacity. The time to plan a front-loaded spiral grows with the
square of its size. One of 30 items takes well under a millisecond, and one of 10,000 takes about 3
seconds. With both rates, the sheet takes about four times as long, since its notes plan the spiral
again. A busy rate keeps a larger spiral quick only if its `min_items` is small too.

## What's proved, and what's tested

The proofs are about one visit's plan, as `refill.plan` returns it, and two of its notes. They
aren't about reading the file or putting the sheet together. They take the file to match the
machine. They don't look ahead: an item that's expected to sell can still be pulled at a later
visit, if that one loads others in front of it. Costs, missed sales and items at risk take
`daily_sales` to be exact and steady, and count only whole sales.

Below, a fresh item *suits* a place if it's safe there, and is expected to sell there by its date.

Proved, for a spiral of any size, and with any rates, costs and minimum:

- **Nothing expires in the spiral,** up to and including the day of the next visit. Sales may come
  unevenly, so long as each day's running total is at least the slow rate's.
- **With no "must sell in time" note, nothing expires** in that time, even if nothing sells. The
  same goes for a `must_sell_count()` of 0.
- **A spiral that's left empty has a note** that it's left empty, or is expected to run empty.
- **It's never overfilled.** A plan that adds anything also stays within the cover, or within
  `min_items` if that's more.
- **Every item is accounted for.** An old one is either pulled, or kept in its order. A fresh one is
  either added at the driver's end, or left over.
- **An old item is pulled only if it isn't safe** at the place that it would have after the refill.
  Its `Reason` and its `only_if_slow` are true.
- **A fresh item goes only in a place that it suits,** and no older one that suits that place is
  left over.
- **No safe plan costs less** in items pulled now and sales missed through the next visit. That
  covers any choice of pulls and fresh items, even above the cover. Of the plans that cost the same,
  none pulls fewer, or pulls as many and misses fewer sales. cheapest.stet defines that.
- **The driver never leaves a spiral empty** while holding an item that suits its first place. At
  the back, filling goes on until the spiral is full, or has reached both the cover and `min_items`,
  or nothing that's left suits the next place.
- **A busy rate changes no pull,** nor the number of expected missed sales.
- **A minimum only tops up.** If the plan with no minimum reaches `min_items`, the spiral gets just
  that plan. Otherwise the same items are pulled, and it's left with at least as many items, but no
  more than `min_items`.
- **A top-up stops short only if** no choice of fresh stock would suit one more place, or one more
  in front would make an old item unsafe.
- **A shortfall's reason is the first that's true.** The stock is said to have run out only if all
  of it went in. It's said not to sell only if some is left, and no choice of it would suit one more
  place.
- **The counts are right:** missed sales, items at risk, items that must sell in time, and the
  `shortfall`.
- **The driver's steps lead to the plan.** Making the pulls that `driver.steps_for` lists, and then
  loading its batches in order, leaves just the plan's contents. No item is named twice.
- **`Forecast.outlook` never counts on an expired item,** or on a sale where there are none.
- **Planning always ends, and doesn't panic,** given enough time and memory. If a library caller
  asks for a plan to load billions of items, it runs out of memory at the back, and at the front it
  would run for years. So does `rates.effects`, if the plan without the slow rate is so large.

Only tested:

- The last tie-breaks: that of the cheapest plans, the one with no minimum puts fewest items at
  risk, and then adds most. So at the front, the number of spare items is only tested. Small spirals
  are compared with a model that tries every refill, and spirals of 10 to 30 with one that searches
  place by place.
- That of the fresh items that go in, the older ones end up nearer the front.
- What `rates.effects` returns, and so the two notes on the rates. It's compared with planning the
  whole spiral again without each rate.
- Reading the file, giving each spiral's part of it to the planner, and wording the sheet. That
  includes the order of the notes, the numbers and reasons in them, that none is printed without
  cause, and that a shortfall has its note. On generated machines, a test follows the command's
  printed sheet line by line. It must end with the plan's contents, and find every reason, count and
  note to be true.
- The waste in 52 visits at the front with no minimum, and that both ways round it pull nothing if
  sales are a steady whole number a day. With a rate such as 0.5, either may still pull some.
- Refusing names that read the same, the messages for a mistake in the file, and the exit codes.
- That another project can add the library, and run the example above.

Checked at run time: the ranges of the inputs, that a spiral doesn't start overfilled, that
`min_items` isn't above the capacity, that the next visit is after today, and that the slow rate
isn't above `daily_sales` nor the busy rate below it. The command refuses such a file, and a library
caller gets a panic. Only the command limits `capacity` to 10000.
