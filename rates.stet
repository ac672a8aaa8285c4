// Works out what the slow and the busy rate each changed in a spiral's plan.

pub module

import ./forecast { Forecast }
import ./refill { Costs, Plan, Spiral, plan }
import ./stock { Lot }

pub data Totals { pulled: Size, added: Size }

// Each field is none unless its rate made that difference.
pub data Effects {
  without_slow_sales: Totals? = none,  // what the plan would do with no slow rate
  limiting_cover: i128? = none,        // the cover, if more would be added with no busy rate
}

// Takes the same arguments as `refill.plan`, and plans the spiral again without each of its rates.
pub fn effects(
  spiral: Spiral,
  stock: [Lot],
  forecast: Forecast,
  costs: Costs = Costs {},
) -> Effects {
  claim never panics
  claim terminates

  var effects = Effects {}
  if forecast.slow_sales is none and forecast.busy_sales is none { return effects }

  actual = totals(plan(spiral, stock, forecast, costs))
  if forecast.slow_sales is not none {
    unslowed = totals(plan(spiral, stock, Forecast { ..forecast, slow_sales: none }, costs))
    if unslowed != actual { effects.without_slow_sales = unslowed }
  }

  if forecast.cover() is some(cover) {
    // With no cover, a huge spiral could take billions of items. But a plan that would add more
    // would also add one more, so it's enough to leave room for that.
    capacity = min(spiral.capacity, spiral.items.size + actual.added + 1)
    unlimited =
      plan(Spiral { ..spiral, capacity }, stock, Forecast { ..forecast, busy_sales: none }, costs)
    if unlimited.added.size > actual.added { effects.limiting_cover = cover }
  }

  effects
}

fn totals(refill: Plan) -> Totals {
  Totals { pulled: refill.pulled_count(), added: refill.added.size }
}
