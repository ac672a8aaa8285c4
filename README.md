# Spiral expiry queue

A library and a small command that plan a vending machine's refill. Each spiral is a queue of dated
items. From its capacity, its daily sales, the next visit, the fresh stock and the end that the
driver loads, the planner works out what to pull and what to add, so that nothing expires in the
spiral before the next visit.

## The command

    stet build src/spiral-plan/main.stet -o tmp/spiral-plan
    tmp/spiral-plan examples/lobby.json

With no file, it reads standard input. It exits with 1 for a mistake in the file, with 2 if it can't
read the file or an option is wrong, and with 3 if it can't write the plan. The example prints:

    Visit on 2027-01-06. Next visit on 2027-01-13.
    Items are numbered from the front, before any is pulled.

    A1 Yogurt
      Pull item 1, dated 2027-01-05: already expired.
      Pull item 2, dated 2027-01-08: won't sell in time behind the refill.
      Add 7 at the front: 5 x 2027-01-27, then 2 x 2027-01-10.
      Found 3, pull 2, keep 1, add 7. That leaves 8 of 8.
      Front to back: 2 x 2027-01-10, 5 x 2027-01-27, 1 x 2027-01-14.

    A2 Egg sandwich
      Pull item 2, dated 2027-01-07: won't sell in time.
      Add 4 at the back: 4 x 2027-01-11.
      Found 4, pull 1, keep 3, add 4. That leaves 7 of 10.
      Front to back: 2 x 2027-01-08, 1 x 2027-01-09, 4 x 2027-01-11.
      Note: expected to run empty, and miss 3 sales.

    In all, pull 3 and add 11.

An "Add" line gives the fresh items in the order that the driver puts them in.

The file is JSON, with the dates `today` and `next_visit`, and a list of `spirals`. Each has:

| Field | Meaning |
|-|-|
| `name` | What the driver calls it. No two may read the same, as `"A1"` and `"a1 "` do. |
| `capacity` | How many items it holds, at least 1. |
| `daily_sales` | Expected sales a day, with up to 6 decimal places. |
| `load_end` | `"front"` or `"back"`. |
| `items` | The expiration date of each item in it, from front to back. |
| `fresh` | Optional. The stock for this spiral, as `[{"expires": "2027-01-27", "count": 12}]`. |
| `costs` | Optional. Whole numbers, as `{"pulled_item": 210, "missed_sale": 140}`. Each is 1 by default. |

## How it decides

- An item is good through its date. Sales are counted from the day after the visit, in whole items.
- An old item stays if it will sell by its date, or will still be good at the next visit. It's
  judged at the place that it has after the refill.
- A fresh item goes in only where it will sell by its date, oldest stock first.
- At the front, each fresh item may force an old one out. The planner picks the number with the
  lowest cost in pulled items and missed sales. Raise `missed_sale` to keep a spiral fuller, or
  `pulled_item` to waste less. On a tie, the old items stay.
- Beyond the expected sales, it adds spare items as long as they put no item at risk of not selling.
- It plans one visit at a time. At the front, a spare item that's loaded now may be in the way of a
  later refill, and cost a pull or a sale then. NOTES.md has an example.

## The library

Add it to your own project with `stet add DIR vending/refill`, where DIR is this folder.
`refill.plan` plans one spiral. It reads no files and no clock.

```stet
import time { Date }
import vending/refill { Spiral }
import vending/refill/forecast { Forecast, Visit }
import vending/refill/stock { Lot }

fn january(day: Int) -> Date { Date.of(2027, 1, day) else panic("not a day in January") }

test "a refill in front pushes out an item that was safe" {
  plan = refill.plan(
    Spiral { capacity: 4, load_end: :front, items: [january(7), january(20)] },
    [Lot { expires: january(30), count: 10 }],
    Forecast { visit: Visit { today: january(6), next: january(13) }, daily_sales: 1 },
  )

  expect plan.findings.map(finding => finding.verdict) == [:pull(:delayed), :keep]
  expect plan.contents() == [january(30), january(30), january(30), january(20)]
  expect plan.leftover == [Lot { expires: january(30), count: 7 }]
}
```

A fourth argument takes `Costs`. If spirals share stock, pass one plan's `leftover` to the next.
`driver.steps_for` turns a plan into numbered pulls and batches to load, and `Forecast.outlook`
predicts the fate of a single item from its place, which is 1 at the front.

The time to plan a front-loaded spiral grows with the square of its size. One of 30 items takes
well under a millisecond, and one of 10,000 takes about 3 seconds.

## What's proved, and what's tested

Proved, of every plan that `refill.plan` returns, for a spiral of any size:

- At the expected sales rate, no item is in the spiral past its date on any day up to and including
  the next visit.
- The spiral is never overfilled.
- Every old item is either kept, in its order, or pulled. Fresh ones go in only at the driver's end.
  For each date, the fresh items added and left over add up to the stock.
- An old item is pulled only if, behind the refill and the kept items, it would expire unsold before
  the next visit. The reason that's given for it is true.
- Every fresh item that's added is expected to sell by its date, and no older one that would sell in
  that place is left over.
- No safe plan costs less in items pulled now and sales missed through the next visit, whichever
  items it pulls, and whichever fresh ones it loads, in any order. None that costs the same pulls
  fewer. cheapest.stet defines that.
- Whatever the costs, a spiral isn't left empty while the driver has an item that would sell in it.
  One that's loaded at the back is filled until it's full, or nothing that's left would sell in the
  next place.
- The counts of missed sales and of items at risk are right.
- Pulling the numbered items, and then loading the batches in order, leaves exactly the plan's
  contents, and no item is named twice. That's proved of the steps that `driver.steps_for` returns,
  from which the sheet is worded, and not of the printed text.

`Forecast.outlook` is proved never to count on an expired item, or on a sale where there are none.

Planning always ends, and doesn't panic. That proof doesn't cover time or memory. A plan to load
billions of items runs out of memory at the back, and at the front it would run for years.

All of this takes the sales rate to be exact and steady, and the file to match the machine. "Will
sell by its date" also assumes that no later visit loads anything in front of the item. If one does,
that visit's plan judges it again.

Only tested:

- The last tie-breaks: that of the cheapest plans, it puts fewest items at risk, and then adds most.
  So at the front, the number of spare items is only tested. Small spirals are compared with a model
  that tries every refill, and spirals of 10 to 30 with one that searches place by place.
- Reading the file, giving each spiral's part of it to the planner, and wording the sheet. On
  generated machines, a test follows the command's printed sheet line by line. It must end with the
  plan's contents, and find every reason, count and note to be true.
- Refusing names that read the same, the messages for a mistake in the file, and the exit codes.
- That another project can add the library, and run the example above.

Checked at run time: the ranges of the inputs, that a spiral doesn't start overfilled, and that the
next visit is after today. The command refuses such a file, and a library caller gets a panic.
