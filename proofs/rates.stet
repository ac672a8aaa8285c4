// Why a busy rate changes no pull: each plan is no worse than the other, so both keep as many old
// items.
part of rates

proof fn is_no_worse_than_with_another_busy_rate(
  spiral: Spiral,
  stock: [Lot],
  forecast: Forecast,
  other: Forecast,
  costs: Costs,
) {
  require forecast.visit == other.visit, forecast.daily_sales == other.daily_sales
  require forecast.slow_sales == other.slow_sales
  claim if plan(spiral, stock, forecast, costs) returns ours
      and plan(spiral, stock, other, costs) returns theirs
      and theirs.contents() returns _ {
    ours.counts().is_no_worse(theirs.counts(), spiral, forecast, costs)
  }

  cheapest.the_plan_is_an_allowed_rival(spiral, stock, other, costs)
  if plan(spiral, stock, other, costs) returns theirs and theirs.contents() returns _ {
    rival = Rival { pulled: steps_for(theirs).pulls.map(pull => pull.number), added: theirs.added }
    prove rival.is_allowed(spiral, stock, forecast)
  }
}
