// Works out what the slow and the busy rate each changed in a spiral's plan.

pub module

import ./cheapest { Rival }
import ./driver { steps_for }
import ./forecast { Forecast }
import ./inspection { Finding, count_kept, keeping_as_many_keeps_the_same }
import ./refill { Costs, Plan, Spiral, plan }
import ./stock { Lot }

part proofs/rates

pub data Totals { pulled: Size, added: Size }

// Each field is none unless its rate made that difference.
pub data Effects {
  without_slow_sales: Totals? = none,  // what the plan would do with no slow rate
  limiting_cover: i128? = none,        // the cover, if more would be added with no busy rate
}

// Takes the same arguments as `refill.plan`, and plans the spiral again without each of its rates.
pub fn effects(
  spiral: Spiral,
  stock: [Lot],
  forecast: Forecast,
  costs: Costs = Costs {},
) -> Effects {
  claim never panics
  claim terminates

  if forecast.slow_sales is none and forecast.busy_sales is none { return Effects {} }
  effects_on(plan(spiral, stock, forecast, costs), spiral, stock, costs)
}

// The same, for a caller who already has the plan. The other arguments must be those that it was
// made from.
pub fn effects_on(made: Plan, spiral: Spiral, stock: [Lot], costs: Costs) -> Effects {
  claim never panics
  claim terminates

  forecast = made.forecast
  actual = totals(made)
  var effects = Effects {}
  if forecast.slow_sales is not none {
    unslowed = totals(plan(spiral, stock, Forecast { ..forecast, slow_sales: none }, costs))
    if unslowed != actual { effects.without_slow_sales = unslowed }
  }

  if forecast.cover() is some(cover) {
    // With no cover, a huge spiral could take billions of items. But a plan that would add more
    // would also add one more, so it's enough to leave room for that. The same goes for a top-up.
    capacity = min(spiral.capacity, spiral.items.size + actual.added + 1)
    smaller = Spiral { ..spiral, capacity, min_items: min(spiral.min_items, capacity) }
    unlimited = plan(smaller, stock, Forecast { ..forecast, busy_sales: none }, costs)
    if unlimited.added.size > actual.added { effects.limiting_cover = cover }
  }

  effects
}

fn totals(refill: Plan) -> Totals {
  Totals { pulled: refill.pulled_count(), added: refill.added.size }
}

// A busy rate takes away only spare items: the same items are pulled, and the same number of sales
// are missed.
pub proof fn a_busy_rate_changes_no_pull_and_no_sale(
  spiral: Spiral,
  stock: [Lot],
  forecast: Forecast,
  costs: Costs,
) {
  spec unlimited = Forecast { ..forecast, busy_sales: none }
  claim if plan(spiral, stock, forecast, costs) returns ours
      and ours.contents() returns _
      and plan(spiral, stock, unlimited, costs) returns theirs
      and theirs.contents() returns _ {
    ours.missed_sales() == theirs.missed_sales()
      and inspection.pull_the_same(ours.findings, theirs.findings)
  }

  if plan(spiral, stock, forecast, costs) returns ours
      and ours.contents() returns _
      and plan(spiral, stock, unlimited, costs) returns theirs
      and theirs.contents() returns _ {
    // Each plan is a rival of the other, and both are the cheapest.
    is_no_worse_than_with_another_busy_rate(spiral, stock, forecast, unlimited, costs)
    is_no_worse_than_with_another_busy_rate(spiral, stock, unlimited, forecast, costs)

    // So they keep as many old items.
    prove count_kept(ours.findings) == count_kept(theirs.findings)
    keeping_as_many_keeps_the_same(
      ours.findings,
      ours.fresh_ahead(),
      theirs.findings,
      theirs.fresh_ahead(),
      ours.findings.size,
      forecast,
    )
  }
}

// This is here only for callers whose claims name it through this module.
pub spec fn pull_the_same(ours: [Finding], theirs: [Finding]) -> Bool {
  inspection.pull_the_same(ours, theirs)
}
