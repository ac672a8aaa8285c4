import sim
import tasks
import ./forecast { DailySales }
import ./tests/samples { busy_weekly, day, lot, slow_weekly, weekly }

fn loaded_at_back(capacity: Capacity, days: [Int]) -> Spiral {
  Spiral { capacity, load_end: :back, items: days.map(day) }
}

fn loaded_in_front(capacity: Capacity, days: [Int]) -> Spiral {
  Spiral { capacity, load_end: :front, items: days.map(day) }
}

test "fresh items go behind the kept ones, and take the room of those pulled" {
  result = plan(loaded_at_back(4, [-1, 2, 1]), [lot(9, expires: 20)], weekly(1))
  expect result.findings.map(finding => finding.verdict)
    == [:pull(:expired), :keep, :pull(:too_slow)]
  expect result.contents() == [2, 20, 20, 20].map(day)
  expect result.leftover == [lot(6, expires: 20)]
  expect result.missed_sales() == 3
}

test "fresh items that would expire behind the old ones stay with the driver" {
  result = plan(loaded_at_back(9, [30, 30, 30]), [lot(9, expires: 4)], weekly(1))
  expect result.added == [day(4)]
}

test "with no stock, the plan only pulls" {
  result = plan(loaded_at_back(4, [0, 5]), [], weekly(1))
  expect result.contents() == [day(5)]
  expect result.pulled_count() == 1
}

test "a product that doesn't sell gets no refill" {
  result = plan(loaded_at_back(4, [6, 7]), [lot(9, expires: 900)], weekly(0))
  expect result.contents() == [day(7)]
  expect result.missed_sales() == 0
}

test "passing on the leftover stock favors the earlier spiral" {
  spiral = loaded_at_back(12, [])
  first = plan(spiral, [lot(14, expires: 24)], weekly(1))
  second = plan(spiral, first.leftover, weekly(1))
  expect (first.added.size, second.added.size, second.missed_sales()) == (12, 2, 5)
  expect second.leftover.is_empty()

  expect plan(spiral, [lot(7, expires: 24)], weekly(1)).missed_sales() == 0
}

test "an old item is pulled if the refill that delays it saves more than it costs" {
  result = plan(loaded_in_front(8, [2]), [lot(20, expires: 30)], weekly(1))
  expect result.findings == [Finding { expires: day(2), verdict: :pull(:delayed) }]
  expect result.added.size == 8
}

test "six good items aren't thrown away to save one sale, unless waste is cheap" {
  spiral = loaded_in_front(8, [6, 6, 6, 6, 6, 6])
  stock = [lot(20, expires: 30)]

  thrifty = plan(spiral, stock, weekly(1))
  expect (thrifty.pulled_count(), thrifty.added.size, thrifty.missed_sales()) == (0, 0, 1)

  eager = plan(spiral, stock, weekly(1), Costs { missed_sale: 7 })
  expect (eager.pulled_count(), eager.added.size, eager.missed_sales()) == (6, 8, 0)
}

test "when the costs tie, the old items stay" {
  spiral = loaded_in_front(8, [6, 6, 6, 6, 6, 6])
  result = plan(spiral, [lot(20, expires: 30)], weekly(1), Costs { missed_sale: 6 })
  expect result.pulled_count() == 0
}

test "spare items go in front only while the old ones still sell in time" {
  result = plan(loaded_in_front(20, [10, 10]), [lot(20, expires: 30)], weekly(1))
  expect result.added.size == 8
  expect result.at_risk_count() == 0
}

test "a full spiral of good items is left alone" {
  result = plan(loaded_in_front(2, [8, 8]), [lot(20, expires: 900)], weekly(each(0.1, 5)))
  expect result.contents() == [day(8), day(8)]
}

test "the largest capacity, rate and costs don't overflow" {
  most = Int.max_value()
  forecast = weekly(DailySales.units(most))
  costs = Costs { pulled_item: most, missed_sale: most }
  result = plan(loaded_in_front(1 << 56, [0, 1]), [lot(3, expires: 2)], forecast, costs)
  expect result.contents() == [2, 2, 2, 1].map(day)
}

test "a spiral is left empty if nothing is safe at the slow rate, whatever that costs" {
  spiral = Spiral { capacity: 6, load_end: each(End.all), items: [day(6)] }
  result = plan(spiral, [lot(5, expires: 6)], slow_weekly(1, 0), Costs { missed_sale: 1000 })
  expect result.contents().is_empty()
  expect result.missed_sales() == 7
}

test "an item isn't at risk if it's only slow sales that wouldn't reach it" {
  result = plan(loaded_in_front(20, [10, 10]), [lot(20, expires: 30)], slow_weekly(1, 0.1))
  expect (result.added.size, result.at_risk_count()) == (8, 0)
}

test "a refill stops at the cover, and nothing is pulled to get down to it" {
  load_end = each(End.all)
  (found, added) = each((0, 9), (2, 7), (9, 0), (12, 0))
  spiral = Spiral { capacity: 20, load_end, items: List.filled(found, day(30)) }
  result = plan(spiral, [lot(20, expires: 30)], busy_weekly(1, 1.2))
  expect (result.pulled_count(), result.added.size) == (0, added)
}

test "the cover keeps a plan small, however large the capacity and the stock" {
  spiral = Spiral { capacity: 1 << 56, load_end: each(End.all), items: [] }
  result = plan(spiral, [lot(Int.max_value(), expires: 2_000_000)], busy_weekly(10, 20))
  expect result.added.size == 140
}

test "a top-up goes above the cover, as far as the minimum and no further" {
  (min_items, added) = each((0, 1), (2, 1), (3, 2), (12, 11))
  spiral = Spiral { capacity: 12, load_end: each(End.all), items: [day(60)], min_items }
  result = plan(spiral, [lot(20, expires: 120)], busy_weekly(0.1, 0.2))
  expect (result.pulled_count(), result.added.size) == (0, added)
  expect result.leftover == [lot(20 - added, expires: 120)]
}

test "a top-up may put old items at risk" {
  spiral = Spiral { ..loaded_in_front(20, [10, 10]), min_items: 11 }
  result = plan(spiral, [lot(20, expires: 30)], weekly(1))
  expect (result.added.size, result.at_risk_count()) == (9, 1)
}

test "a top-up pushes out no old item, even if a pull costs nothing" {
  spiral = Spiral { ..loaded_in_front(12, [6, 30, 30, 30, 30, 30]), min_items: 12 }
  forecast = Forecast { ..slow_weekly(1, 0.5), busy_sales: 1 }
  result = plan(spiral, [lot(20, expires: 30)], forecast, Costs { pulled_item: each(0, 1) })
  expect (result.pulled_count(), result.added.size) == (0, 2)
}

test "a top-up adds no item that isn't expected to sell" {
  spiral = Spiral { capacity: 12, load_end: each(End.all), items: [], min_items: 6 }
  expect plan(spiral, [lot(20, expires: 30)], busy_weekly(0.1, 0.1)).added.size == 3
  expect plan(spiral, [lot(20, expires: 30)], weekly(0)).added.is_empty()
}

test "slow sales aren't blamed for an item that wouldn't sell behind the top-up anyway" {
  spiral = loaded_in_front(12, [6, 30, 30, 30, 30])
  (stock, forecast) = ([lot(20, expires: 30)], Forecast { ..slow_weekly(1, 0), busy_sales: 1 })
  expect plan(spiral, stock, forecast).findings[0].only_if_slow
  expect not plan(Spiral { ..spiral, min_items: 10 }, stock, forecast).findings[0].only_if_slow
}

test "the shortfall is how many items the spiral is left below its minimum" {
  (min_items, shortfall) = each((0, 0), (2, 0), (3, 0), (4, 1), (12, 9))
  spiral = Spiral { capacity: 12, load_end: each(End.all), items: [day(-1), day(60)], min_items }
  expect plan(spiral, [lot(2, expires: 120)], busy_weekly(0.1, 0.2)).shortfall == shortfall
}

test "an old item is in the way only in front, and only if slow sales wouldn't reach it" {
  spiral = Spiral { ..loaded_in_front(12, [6]), min_items: 12 }
  stock = [lot(2, expires: 30)]
  expect plan(spiral, stock, slow_weekly(1, 0.5)).shortfall_reason() == :old_item_in_the_way
  expect plan(spiral, stock, weekly(1)).shortfall_reason() == :out_of_stock

  at_back = Spiral { ..spiral, load_end: :back }
  expect plan(at_back, stock, slow_weekly(1, 0.2)).shortfall_reason() == :out_of_stock
}

test "expired stock hasn't run out, and a plan with no shortfall has no reason" {
  spiral = Spiral { capacity: 12, load_end: each(End.all), items: [day(60)], min_items: 2 }
  expect plan(spiral, [lot(5, expires: -1)], weekly(1)).shortfall_reason() == :stock_wont_sell
  expect plan(spiral, [lot(1, expires: 30)], weekly(1)).shortfall_reason() is none
}

test "an item must sell in time if it's left in the spiral, and dated before the next visit" {
  spiral = Spiral { capacity: 12, load_end: each(End.all), items: [-1, 6, 7].map(day) }
  result = plan(spiral, [lot(2, expires: 6), lot(9, expires: 0), lot(1, expires: 7)], weekly(1))
  expect (result.contents().size, result.must_sell_count()) == (5, 3)
}

test "a caller can't ask for a minimum above the capacity" {
  sim.allow_panics(1)
  min_items = each(2, 1 << 56)
  expect tasks.isolated(() => Spiral {
    ..loaded_at_back(1, []),
    min_items,
  }) fails tasks.StopReport { .. }
}
