// Why a busy rate changes no pull: both plans keep as many old items, and so they keep the same
// ones.
part of rates

proof fn is_no_worse_than_with_another_busy_rate(
  spiral: Spiral,
  stock: [Lot],
  forecast: Forecast,
  other: Forecast,
  costs: Costs,
) {
  require forecast.visit == other.visit, forecast.daily_sales == other.daily_sales
  require forecast.slow_sales == other.slow_sales
  claim if plan(spiral, stock, forecast, costs) returns ours
      and plan(spiral, stock, other, costs) returns theirs
      and theirs.contents() returns _ {
    ours.counts().is_no_worse(theirs.counts(), spiral, forecast, costs)
  }

  cheapest.the_plan_is_an_allowed_rival(spiral, stock, other, costs)
  if plan(spiral, stock, other, costs) returns theirs and theirs.contents() returns _ {
    rival = Rival { pulled: steps_for(theirs).pulls.map(pull => pull.number), added: theirs.added }
    prove rival.is_allowed(spiral, stock, forecast)
  }
}

// Over the first `size` items, the refill with more in front never keeps more. Once it has pulled
// an item that the other keeps, it never catches up.
internal proof fn keeping_as_many_keeps_the_same(
  ours: [Finding],
  our_ahead: Int,
  theirs: [Finding],
  their_ahead: Int,
  size: Int,
  forecast: Forecast,
) {
  spec lead = count_kept(ours[..size]) - count_kept(theirs[..size])

  require 0 <= size <= ours.size, ours.size == theirs.size
  require every at in 0..ours.size { ours[at].expires == theirs[at].expires }
  require pulls_only_unsafe(ours, our_ahead, forecast), keeps_only_safe(ours, our_ahead, forecast)
  require pulls_only_unsafe(theirs, their_ahead, forecast)
  require keeps_only_safe(theirs, their_ahead, forecast)
  decreases size

  claim min(their_ahead - our_ahead, 0) <= lead <= max(their_ahead - our_ahead, 0)
  claim if lead == 0 { pull_the_same(ours[..size], theirs[..size]) }

  if size > 0 {
    keeping_as_many_keeps_the_same(ours, our_ahead, theirs, their_ahead, size - 1, forecast)
  }
}
