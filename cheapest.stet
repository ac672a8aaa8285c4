// Says what it means that no safe plan costs less. Only claims use these definitions, and they call
// no code of the planner's.

pub module

import time { Date }
import ./driver { after_pulling, steps_for }
import ./forecast { Forecast }
import ./refill { Costs, Spiral }
import ./stock { Lot, is_in_stock }

// Anything that a driver could do: pull any items, by their numbers, and add any fresh ones, which
// are listed from front to back.
pub spec data Rival { pulled: [Size], added: [Date] }

pub spec fn Rival.contents(self, spiral: Spiral) -> [Date] {
  match spiral.load_end {
    :front => @added + after_pulling(spiral.items, @pulled)
    :back => after_pulling(spiral.items, @pulled) + @added
  }
}

// Unlike the planner, a rival may load an item that won't sell, if it lasts until the next visit.
pub spec fn Rival.is_allowed(self, spiral: Spiral, stock: [Lot], forecast: Forecast) -> Bool {
  is_in_stock(@added, stock)
    and @contents(spiral).size <= spiral.capacity
    and every at, expires in @contents(spiral) { forecast.is_safe(at + 1, expires) }
}

// All that a refill's cost depends on: how many old items stay, and how many fresh ones go in.
pub spec data Counts { kept: Int, added: Int }

pub spec fn Rival.counts(self, spiral: Spiral) -> Counts {
  Counts { kept: after_pulling(spiral.items, @pulled).size, added: @added.size }
}

pub spec fn Counts.missed(self, forecast: Forecast) -> Int {
  max(forecast.expected_sales() - @kept - @added, 0)
}

pub spec fn Counts.cost(self, spiral: Spiral, forecast: Forecast, costs: Costs) -> Int {
  pulled = spiral.items.size - @kept
  pulled * costs.pulled_item + @missed(forecast) * costs.missed_sale
}

// Says that these counts cost less than the other's, or cost the same and pull fewer. If those
// both tie, as they can when a missed sale costs nothing, these counts miss no more sales.
pub spec fn Counts.is_no_worse(
  self,
  other: Counts,
  spiral: Spiral,
  forecast: Forecast,
  costs: Costs,
) -> Bool {
  cost = @cost(spiral, forecast, costs)
  other_cost = other.cost(spiral, forecast, costs)
  if cost != other_cost { return cost < other_cost }
  if @kept != other.kept { return @kept > other.kept }
  @missed(forecast) <= other.missed(forecast)
}

pub spec fn Counts.is_cheapest(
  self,
  spiral: Spiral,
  stock: [Lot],
  forecast: Forecast,
  costs: Costs,
) -> Bool {
  opaque
  every rival: Rival {
    if rival.is_allowed(spiral, stock, forecast) {
      @is_no_worse(rival.counts(spiral), spiral, forecast, costs)
    }
  }
}

// If no rival were allowed, any plan would be the cheapest. So this shows that the plan is one.
pub proof fn the_plan_is_an_allowed_rival(
  spiral: Spiral,
  stock: [Lot],
  forecast: Forecast,
  costs: Costs,
) {
  claim if refill.plan(spiral, stock, forecast, costs) returns plan and plan.contents() returns _ {
    rival = Rival { pulled: steps_for(plan).pulls.map(pull => pull.number), added: plan.added }
    rival.is_allowed(spiral, stock, forecast) and rival.counts(spiral) == plan.counts()
  }
}
