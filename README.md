# Spiral expiry queue

This program tells a vending machine's driver what to pull from each spiral and what to add, so that
nothing expires there before the next visit. A spiral is the coil that holds a row of items, and
sells the front one first. You say what's in it, how fast it sells and what fresh stock the driver
has, and get a sheet of instructions. The planner is also a [library](#the-library).

## Plan a visit

Describe the machine in a JSON file. This one is examples/lobby.json. Its `items` are the expiration
dates of what's in each spiral, from front to back, and `fresh` is what the driver has brought.

```json
{
  "today": "2027-01-06",
  "next_visit": "2027-01-13",
  "spirals": [
    {
      "name": "A1 Yogurt", "capacity": 8, "daily_sales": 1, "load_end": "front",
      "items": ["2027-01-05", "2027-01-08", "2027-01-14"],
      "fresh": [{"expires": "2027-01-10", "count": 2}, {"expires": "2027-01-27", "count": 12}]
    },
    {
      "name": "A2 Egg sandwich", "capacity": 10, "daily_sales": 1.5, "load_end": "back",
      "items": ["2027-01-08", "2027-01-07", "2027-01-08", "2027-01-09"],
      "fresh": [{"expires": "2027-01-11", "count": 12}],
      "costs": {"pulled_item": 210, "missed_sale": 140}
    }
  ]
}
```

Build the command, and run it on the file:

```sh
stet build src/spiral-plan/main.stet -o tmp/spiral-plan
tmp/spiral-plan examples/lobby.json
```

It prints the driver's sheet:

```text
Visit on 2027-01-06. Next visit on 2027-01-13.
Items are numbered from the front, before any is pulled.

A1 Yogurt
  Pull item 1, dated 2027-01-05: already expired.
  Pull item 2, dated 2027-01-08: won't sell in time behind the refill.
  Add 7 at the front: 5 x 2027-01-27, then 2 x 2027-01-10.
  Found 3, pull 2, keep 1, add 7. That leaves 8 of 8.
  Front to back: 2 x 2027-01-10, 5 x 2027-01-27, 1 x 2027-01-14.
  Note: 2 items must sell in time, or will expire before the next visit.

A2 Egg sandwich
  Pull item 2, dated 2027-01-07: won't sell in time.
  Add 4 at the back: 4 x 2027-01-11.
  Found 4, pull 1, keep 3, add 4. That leaves 7 of 10.
  Front to back: 2 x 2027-01-08, 1 x 2027-01-09, 4 x 2027-01-11.
  Note: 7 items must sell in time, or will expire before the next visit.
  Note: expected to run empty, and miss 3 sales.

In all, pull 3 and add 11.
```

The driver makes the pulls, and then puts in the fresh items in the order that the "Add" line gives.
The yogurt of the 8th would have sold if it were left alone. It's pulled because the fresh ones go
in front of it, and its turn would then come too late.

With no file, the command reads standard input. It exits with 1 for a mistake in the file, with 2 if
it can't read the file or an option is wrong, and with 3 if it can't write the plan.

## What you can rely on

It's proved that a plan lets nothing expire before the next visit, **so long as sales keep up with
the rate that you gave.** It's also proved that a plan never overfills a spiral, that it accounts
for every item, and that no safe plan costs less in pulled items and missed sales at this visit.
Reading the file and putting the sheet together are only tested.
[The last section](#whats-proved-and-whats-tested) has the full lists.

A plan looks only one visit ahead, and real sales vary. So read
[what can go wrong](#what-can-go-wrong) before you choose a spiral's rates.

## The file

A file has the dates `today` and `next_visit`, which must be later, and a list of `spirals`. Each
spiral has these fields:

| Field | Meaning |
|-|-|
| `name` | This is what the driver calls it. No two may read the same, as `"A1"` and `"a1 "` do. |
| `capacity` | It holds this many items, from 1 to 10000. |
| `load_end` | The driver loads it at the `"front"` or the `"back"`. |
| `items` | These are its items' expiration dates, from front to back. They must fit its capacity. |
| `daily_sales` | This is your best guess of its sales a day, with up to 6 decimal places. |
| `fresh` | Optional. This is the stock for this spiral alone, as lots with an `expires` and a `count`. |
| `costs` | Optional. `pulled_item` and `missed_sale` are whole numbers, and each is 1 by default. |
| `slow_sales` | Optional. It sells this many a day in a slow week, from 0 up to `daily_sales`, which is the default. |
| `busy_sales` | Optional. It sells this many a day in a busy week, which is at least `daily_sales`. |
| `min_items` | Optional. It should hold this many when the driver leaves, kept ones included, from 0 (the default) up to `capacity`. |

The slow and busy rates may also have up to 6 decimal places.

## How it decides

### Counting sales

An item is good through its date. Sales are counted from the day after the visit, in whole items.
**Part of a sale counts as none.** So write one a week as `0.142858`, since seven days at `0.142857`
come to just under one sale.

An item is **safe** in its place if it will sell by its date at the slow rate, or will still be good
at the next visit. A lower `slow_sales` leaves more of a margin, but can mean more pulls or missed
sales. At 0, only items that last until the next visit are left.

An item is **at risk** if it will still be good at the next visit, but is too far back to sell by
its date. It's safe for now, but a later visit may have to pull it. Items at risk, missed sales and
costs all go by `daily_sales`, and not by the slow or the busy rate.

### What's pulled and added

An old item stays if it's safe in the place that it has after the refill, and is pulled otherwise.

A fresh item **suits** a place if it's safe there, and is expected to sell there by its date at
`daily_sales`. Each place gets the oldest item that suits it. If there's none, the spiral stays
short, or even empty.

At the front, each fresh item may force an old one out. The planner adds the number that costs least
in pulled items and missed sales, and on a tie, the old items stay. Raise `missed_sale` to keep a
spiral fuller, or `pulled_item` to waste less.

### Spare items

Beyond the expected sales, the planner adds spare items as long as they put no item at risk. If you
give `busy_sales`, it also stops at the **cover**, which is that rate times the days until the next
visit, rounded up. Kept items count toward the cover, but nothing is pulled to get down to it. A
lower busy rate leaves fewer spare items. It never changes which items are pulled, and never adds an
expected missed sale.

In examples/rates.json, a spiral of 12 usually sells one milk a day, with a slow rate of 0.5 and a
busy rate of 1.3. It holds two of the 9th and one of the 15th. The driver comes on 2027-01-06 with
three of the 12th and twelve of the 20th, and will be back in a week.

```text
B1 Milk
  Pull item 2, dated 2027-01-09: won't sell in time if sales are slow.
  Add 8 at the back: 1 x 2027-01-12, then 7 x 2027-01-20.
  Found 3, pull 1, keep 2, add 8. That leaves 10 of 12.
  Front to back: 1 x 2027-01-09, 1 x 2027-01-15, 1 x 2027-01-12, 7 x 2027-01-20.
  Note: 2 items must sell in time, or will expire before the next visit.
  Note: with no allowance for slow sales, the plan would pull 0 and add 7.
  Note: don't top it up, since busy sales would take only 10.
```

A slow week sells only one milk by the 9th, so the second is pulled. It sells three by the 12th, so
only one of that date goes in. A busy week sells 9.1, so the cover is 10, and two places stay empty.

### Topping up to a minimum

A busy rate can leave a slow seller with two items in a spiral of twelve, which looks neglected. If
the usual plan leaves fewer than `min_items`, it's topped up with more of the fresh stock, to that
number and no further. The extra items are in the same "Add" line, and in every total. A top-up may
go above the cover, and at the front it may put old items at risk. Nothing is pulled to make way for
it.

In examples/minimum.json, the cover is 2 and the minimum is 6, but the driver has only four fresh
items. All four go in:

```text
C1 Mints
  Add 4 at the back: 4 x 2027-05-06.
  Found 1, pull 0, keep 1, add 4. That leaves 5 of 12.
  Front to back: 1 x 2027-03-01, 4 x 2027-05-06.
  Note: left 1 below its minimum of 6, since the fresh stock ran out.
```

## Reading the sheet

A pull gives the first of these reasons that's true:

1. It says **already expired** if the item is past its date.
2. It says **won't sell in time if sales are slow** if the item would have sold at `daily_sales`,
   behind the refill.
3. It says **won't sell in time behind the refill** if the item would have stayed with no refill.
4. Otherwise it says **won't sell in time**.

A spiral's notes come in this order, each only where it applies:

1. **Must sell in time** counts the items, kept or added, that are dated before the day of the next
   visit. If sales fall behind, one of them can be sold past its date.
2. **Expected to run empty** counts the sales that will be missed. A spiral that's left empty when
   no whole sale is expected has **left empty, so any sale will be missed** instead.
3. **Will last until the next visit, but may not sell** counts the items at risk.
4. **With no allowance for slow sales** gives the counts of the plan without `slow_sales`, if either
   differs.
5. **Don't top it up** gives the cover, if the spiral would get more without `busy_sales`. This note
   and the one before compare plans that have the same `min_items`. So it means to add no more than
   the sheet says, even where that's already above the cover.
6. **Below its minimum** says how many items the spiral lacks, and gives the first of these reasons
   that's true:
   - *One more in front could make an old item expire.* The spiral is loaded at the front, and a
     kept item wouldn't be safe one place further back.
   - *The fresh stock ran out.* No fresh item is left over, or none was given.
   - *The fresh stock that's left wouldn't safely sell in time.* None of it suits the next place.

   The first reason goes by kept items alone. So whatever the reason, an extra item in front could
   still make a fresh one expire, if the spiral has a "must sell in time" note.

## What can go wrong

### Sales can fall behind

An item that must sell in time is safe only while each day's running total of sales keeps up with
the slow rate. A site that shuts at weekends can fall behind any slow rate above 0, and an item can
then expire. For example, on a Friday, a front item that's dated that Sunday is kept at a slow rate
of 0.5, though nobody will be there to buy it.

### A low busy rate can cost a slow seller many sales

The cover leaves a slow seller so few items that one lucky week empties it. We simulated 52 weekly
visits to a back-loaded spiral of 12, with chance sales of 0.1 to 0.4 a day. With `busy_sales` at
1.3 times that, 9% to 29% of sales were missed. With `min_items` 6 as well, about 1% at most were.

### Loading at the front can waste a lot

A plan can't know the next visit's stock. So at the front, it may add spare items that are in the
way of a later refill, and cost a pull or a sale then. That can happen at every visit, even with no
minimum, and with sales exactly as expected.

Take a spiral of 12 that sells exactly one a day, with stock that lasts 10 days, and no busy rate or
minimum. In 52 weekly visits at the front, **153 of 520 items were pulled, which is 29%.** There are
two ways round it, and with either, none was pulled:

- **Give a `busy_sales` as low as `daily_sales`,** which is 1 here, so that no spare items go in. A
  higher one helps less or not at all: at 1.3, just as many were pulled.
- **Load at the back,** where a refill delays nothing.

Those work if sales are a steady whole number a day. With a rate such as 0.5, either may still pull
some.

A `min_items` above the cover brings the spare items back, since each visit's top-up goes ahead of
the last one's. In a simulated year of steady sales, about a fifth of the stock was pulled at the
front. At the back, none was.

A plan never reloads a pulled item. So a driver who takes the old items out, and puts them back in
front of the fresh ones, should give `load_end` as `"back"`.

## The library

Add it to your own project with `stet add DIR vending/refill`, where DIR is this folder.
`refill.plan` plans one spiral. It reads no files and no clock.

```stet
import time { Date }
import vending/refill { Spiral }
import vending/refill/forecast { Forecast, Visit }
import vending/refill/rates { Totals }
import vending/refill/stock { Lot }

fn january(day: Int) -> Date { Date.of(2027, 1, day) else panic("not a day in January") }

test "a refill in front pushes out an item that was safe" {
  plan = refill.plan(
    Spiral { capacity: 4, load_end: :front, items: [january(7), january(20)] },
    [Lot { expires: january(30), count: 10 }],
    Forecast { visit: Visit { today: january(6), next: january(13) }, daily_sales: 1 },
  )

  expect plan.findings.map(finding => finding.verdict) == [:pull(:delayed), :keep]
  expect plan.contents() == [january(30), january(30), january(30), january(20)]
  expect plan.leftover == [Lot { expires: january(30), count: 7 }]
}

test "a slow rate pulls an item, and a busy rate limits the refill" {
  spiral = Spiral { capacity: 12, load_end: :back, items: [january(9), january(9)] }
  stock = [Lot { expires: january(30), count: 12 }]
  visit = Visit { today: january(6), next: january(13) }
  forecast = Forecast { visit, daily_sales: 1, slow_sales: 0.5, busy_sales: 1.3 }

  plan = refill.plan(spiral, stock, forecast)
  expect plan.findings[1].only_if_slow and plan.added.size == 9

  effects = rates.effects(spiral, stock, forecast)
  expect effects.without_slow_sales == Totals { pulled: 0, added: 8 }
  expect effects.limiting_cover == 10
}

test "a minimum tops a spiral up, as far as the stock goes" {
  visit = Visit { today: january(6), next: january(13) }
  plan = refill.plan(
    Spiral { capacity: 12, load_end: :back, items: [], min_items: 10 },
    [Lot { expires: january(30), count: 9 }],
    Forecast { visit, daily_sales: 1, busy_sales: 1 },
  )

  expect plan.added.size == 9 and plan.shortfall == 1
  expect plan.shortfall_reason() == :out_of_stock and plan.must_sell_count() == 0
}
```

- `refill.plan` takes `Costs` as a fourth argument.
- A plan's `shortfall` is how many items it leaves the spiral below its `min_items`, or 0, and
  `shortfall_reason()` says why, or is none. `must_sell_count()`, `missed_sales()` and
  `at_risk_count()` give the numbers in the sheet's first three notes.
- A pull's `Reason` says why the item isn't safe at the slow rate. If it would have sold behind the
  refill at `daily_sales`, its finding and its pull also have `only_if_slow`.
- `driver.steps_for` turns a plan into numbered pulls and batches to load.
- `rates.effects` takes the same arguments as `refill.plan`, and returns what the sheet's two notes
  on the rates say. If you already have the plan, `rates.effects_on` saves making it again.
- `Forecast.outlook` predicts the fate of a single item from its place, which is 1 at the front. It
  goes by `daily_sales`, and `forecast.slowed().outlook` goes by the slow rate.

If spirals share stock, you can pass one plan's `leftover` to the next, but **that favors the
earlier spirals.** Say that two empty back-loaded spirals of 12 each sell one a day, the next visit
is in a week, and you have 14 items that last 24 days. The first gets 12. The second gets 2, and
misses 5 sales. Given 7 each, neither misses a sale.

The library has no upper limit on capacity. The time to plan a front-loaded spiral grows with the
square of its size. One of 30 items takes well under a millisecond, and one of 10,000 takes about 3
seconds. With both rates, the sheet takes about three times as long, since its notes plan the spiral
again. A busy rate keeps a larger spiral quick only if its `min_items` is small too.

## What's proved, and what's tested

The proofs are about one visit's plan, as `refill.plan` returns it, and two of its notes. They
aren't about reading the file or putting the sheet together. They take the file to match the
machine. They don't look ahead: an item that's expected to sell can still be pulled at a later
visit, if that one loads others in front of it. Costs, missed sales and items at risk take
`daily_sales` to be exact and steady.

These are proved, for a spiral of any size, and with any rates, costs and minimum:

- **Nothing expires in the spiral,** up to and including the day of the next visit. Sales may come
  unevenly, so long as each day's running total is at least the slow rate's.
- **With no "must sell in time" note, nothing expires** in that time, even if nothing sells. The
  same goes for a `must_sell_count()` of 0.
- **A spiral that's left empty has a note** that it's left empty, or is expected to run empty.
- **It's never overfilled.** A plan that adds anything also stays within the cover, or within
  `min_items` if that's more.
- **Every item is accounted for.** An old one is either pulled, or kept in its order. A fresh one is
  either added at the driver's end, or left over.
- **An old item is pulled only if it isn't safe** at the place that it would have after the refill.
  Its `Reason` and its `only_if_slow` are true.
- **A fresh item goes only in a place that it suits,** and no older one that suits that place is
  left over.
- **No safe plan costs less** in items pulled now and sales missed through the next visit. That
  covers any choice of pulls and fresh items, even above the cover. Of the plans that cost the same,
  none pulls fewer, or pulls as many and misses fewer sales. cheapest.stet defines that.
- **The driver never leaves a spiral empty** while holding an item that suits its first place. At
  the back, filling goes on until the spiral is full, or has reached both the cover and `min_items`,
  or nothing that's left suits the next place.
- **A busy rate changes no pull,** nor the number of expected missed sales.
- **A minimum only tops up.** If the plan with no minimum reaches `min_items`, the spiral gets just
  that plan. Otherwise the same items are pulled, and it's left with at least as many items, but no
  more than `min_items`.
- **A top-up stops short only if** no choice of fresh stock would suit one more place, or one more
  in front would make an old item unsafe.
- **A shortfall's reason is the first that's true.** The stock is said to have run out only if all
  of it went in. It's said not to sell only if some is left, and no choice of it would suit one more
  place.
- **The counts are right:** missed sales, items at risk, items that must sell in time, and the
  `shortfall`.
- **The driver's steps lead to the plan.** Making the pulls that `driver.steps_for` lists, and then
  loading its batches in order, leaves just the plan's contents. No item is named twice.
- **`Forecast.outlook` never counts on an expired item,** or on a sale where there are none.
- **Planning always ends, and doesn't panic,** given enough time and memory. If a library caller
  asks for a plan to load billions of items, it runs out of memory at the back, and at the front it
  would run for years. So does `rates.effects`, if the plan without the slow rate is so large.

These are only tested:

- Of the cheapest plans, the one with no minimum puts fewest items at risk, and then adds most. So
  at the front, the number of spare items is only tested. Small spirals are compared with a model
  that tries every refill, and spirals of 10 to 30 with one that searches place by place.
- Of the fresh items that go in, the older ones end up nearer the front.
- `rates.effects` and `rates.effects_on`, and so the two notes on the rates, agree with planning the
  whole spiral again without each rate.
- The command reads the file, gives each spiral's part of it to the planner, and words the sheet
  correctly. That includes the order of the notes, the numbers and reasons in them, that none is
  printed without cause, and that a shortfall has its note. On generated machines, a test follows
  the printed sheet line by line. It must end with the plan's contents, and find every reason, count
  and note to be true.
- The command refuses names that read the same, and gives the right messages and exit codes.
- The waste in 52 visits at the front with no minimum is as given above, and both ways round it
  work. The figures for chance sales, and for a minimum at the front, come from simulations that no
  test repeats.
- This page's sheets are what the command prints, and another project can add the library and run
  its example.

The inputs are checked at run time against the limits in [The file](#the-file), and no rate, count
or cost may be negative. The command refuses a file that breaks one, and a library caller gets a
panic. Only the command limits `capacity` to 10000.
