// The rules that take more than one call to state, and the harm that a plan must rule out.
part of refill

// A minimum changes only a plan that falls short of it. Then it pulls the same items, and leaves at
// least as many as before, but no more than the minimum.
pub proof fn a_minimum_only_tops_up(
  spiral: Spiral,
  stock: [Lot],
  forecast: Forecast,
  costs: Costs,
) {
  claim if plan(Spiral { ..spiral, min_items: 0 }, stock, forecast, costs) returns usual
      and usual.contents() returns before
      and plan(spiral, stock, forecast, costs) returns ours
      and ours.contents() returns after {
    if before.size >= spiral.min_items {
      ours == usual
    } else {
      before.size <= after.size <= spiral.min_items and pull_the_same(ours.findings, usual.findings)
    }
  }

  if plan(Spiral { ..spiral, min_items: 0 }, stock, forecast, costs) returns usual
      and usual.contents() returns _
      and plan(spiral, stock, forecast, costs) returns ours
      and ours.contents() returns _ {
    keeping_as_many_keeps_the_same(
      ours.findings,
      ours.fresh_ahead(),
      usual.findings,
      usual.fresh_ahead(),
      ours.findings.size,
      forecast,
    )
  }
}

// A shortfall's reason is true of what the driver brought. The stock is said to have run out only
// if all of it went in, and is blamed only if there's some left, and no choice of it would sell
// more.
pub proof fn a_shortfall_blames_the_stock_truly(
  spiral: Spiral,
  stock: [Lot],
  forecast: Forecast,
  costs: Costs,
) {
  claim if plan(spiral, stock, forecast, costs) returns ours
      and ours.shortfall_reason() == :out_of_stock {
    every date: Date {
      ours.added.count(each => each == date) == count_dated(stock, date)
    }
  }

  claim if plan(spiral, stock, forecast, costs) returns ours
      and ours.contents() returns _
      and ours.shortfall_reason() == :stock_wont_sell {
    sells_at_most(stock, ours.kept_ahead(), ours.added.size, forecast)
      and any lot in ours.leftover {
        ours.added.count(each => each == lot.expires) < count_dated(stock, lot.expires)
      }
  }

  if plan(spiral, stock, forecast, costs) returns ours {
    added = ours.added.size
    size = spiral.items.size
    if spiral.load_end == :front {
      more_in_front_keeps_as_many(ours.findings, spiral.items, added, added + 1, size, forecast)
    }
  }
}

// The harm that a plan must rule out, stated day by day and without the planner's rule: an item
// that's still in the spiral on any morning up to the next visit isn't past its date, however
// unevenly sales come. `sold` is their running total on the night before `day`, and is at least the
// whole sales that the slow rate would have made by then.
pub proof fn uneven_sales_let_nothing_expire(
  spiral: Spiral,
  stock: [Lot],
  forecast: Forecast,
  costs: Costs,
  day: Int,
  sold: Int,
) {
  spec slow = forecast.slow_sales else forecast.daily_sales
  spec days_of_sales = max(day - 1 - forecast.visit.today.day_number(), 0)

  require forecast.visit.today.day_number() <= day <= forecast.visit.next.day_number()
  require sold >= slow.units * days_of_sales / 1_000_000

  claim every at, expires in plan(spiral, stock, forecast, costs).contents() {
    at < sold or expires.day_number() >= day
  }
}
