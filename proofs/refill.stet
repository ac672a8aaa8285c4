// Why the few plans that the planner tries include a cheapest one. For each rival, one of them
// keeps as many old items and makes as many sales.
part of refill

proof fn keeping_and_selling_more_is_no_worse(
  ours: Counts,
  theirs: Counts,
  spiral: Spiral,
  forecast: Forecast,
  costs: Costs,
) {
  require ours.kept >= theirs.kept
  require ours.kept + ours.added >= min(theirs.kept + theirs.added, forecast.expected_sales())
  claim ours.is_no_worse(theirs, spiral, forecast, costs)
}

// A rival's fresh items, in places that the sales reach by the next visit, all sell. So there are
// no more of those than the stock can supply.
proof fn limits_fresh_items(
  added: [Date],
  start: Int,
  end: Int,
  ahead: Int,
  most: Int,
  stock: [Lot],
  forecast: Forecast,
) {
  require is_in_stock(added, stock), 0 <= start <= end <= added.size
  require every at, expires in added { forecast.is_safe(ahead + at + 1, expires) }
  require ahead + end <= forecast.expected_sales()
  require sells_at_most(stock, ahead + start, most, forecast)
  claim end - start <= most

  row = Row { dates: added[start..end] }
  prove is_in_stock(row.dates, stock)
}

proof fn back_is_cheapest(
  ours: Counts,
  spiral: Spiral,
  stock: [Lot],
  forecast: Forecast,
  costs: Costs,
) {
  require spiral.load_end == :back
  require ours.kept == most_kept(spiral.items, 0, forecast), ours.added >= 0
  require ours.kept + ours.added >= min(spiral.capacity, forecast.expected_sales())
    or sells_at_most(stock, ours.kept, ours.added, forecast)
  claim ours.is_cheapest(spiral, stock, forecast, costs)

  prove every rival: Rival {
    if rival.is_allowed(spiral, stock, forecast) {
      ours.is_no_worse(rival.counts(spiral), spiral, forecast, costs)
    }
  } by {
    theirs = rival.counts(spiral)
    contents = rival.contents(spiral)
    no_choice_keeps_more(spiral.items, rival.pulled, 0, 0, forecast)
    sales = min(contents.size, forecast.expected_sales())
    if ours.kept + ours.added < sales {
      start = ours.kept - theirs.kept
      end = sales - theirs.kept
      limits_fresh_items(rival.added, start, end, theirs.kept, ours.added, stock, forecast)
    }

    // Either our spiral is full, or it meets the demand, or our stock reaches as far as theirs.
    keeping_and_selling_more_is_no_worse(ours, theirs, spiral, forecast, costs)
  }
}

// The counts of the plan that puts `added` fresh items in front.
spec fn in_front(spiral: Spiral, added: Int, forecast: Forecast) -> Counts {
  Counts { kept: most_kept(spiral.items, added, forecast), added }
}

// The search may stop after `last` if no more stock would sell, or if `last` fills the spiral or
// meets the demand. More fresh items could then only take the places of old ones, or be spare.
proof fn front_is_cheapest(
  ours: Counts,
  last: Int,
  spiral: Spiral,
  stock: [Lot],
  forecast: Forecast,
  costs: Costs,
) {
  require spiral.load_end == :front, last >= 0
  require every count in 0..=last {
    ours.is_no_worse(in_front(spiral, count, forecast), spiral, forecast, costs)
  }

  require last + most_kept(spiral.items, last, forecast)
      >= min(spiral.capacity, forecast.expected_sales())
    or sells_at_most(stock, 0, last, forecast)
  claim ours.is_cheapest(spiral, stock, forecast, costs)

  prove every rival: Rival {
    if rival.is_allowed(spiral, stock, forecast) {
      ours.is_no_worse(rival.counts(spiral), spiral, forecast, costs)
    }
  } by {
    theirs = rival.counts(spiral)
    sold = min(theirs.added, forecast.expected_sales())
    if sells_at_most(stock, 0, last, forecast) {
      limits_fresh_items(rival.added, 0, sold, 0, last, stock, forecast)
    }

    tried = in_front(spiral, min(sold, last), forecast)
    no_choice_keeps_more(spiral.items, rival.pulled, tried.added, theirs.added, forecast)

    // That plan keeps as many as the rival, and sells as many.
    keeping_and_selling_more_is_no_worse(tried, theirs, spiral, forecast, costs)

    // The search tried that plan, and chose ours.
    prove ours.is_no_worse(tried, spiral, forecast, costs)
  }
}

// Says that a rank has these counts' cost, less the cost of missing every sale, and the number that
// they pull.
spec fn is_rank_of(
  rank: Rank,
  counts: Counts,
  spiral: Spiral,
  forecast: Forecast,
  costs: Costs,
) -> Bool {
  rank.cost + forecast.expected_sales() * costs.missed_sale == counts.cost(spiral, forecast, costs)
    and rank.pulled == spiral.items.size - counts.kept
}

// A rank doesn't count missed sales that cost nothing. But the item that would save one puts
// nothing at risk, so the last tie-break adds it.
proof fn the_better_rank_is_no_worse(
  best_rank: Rank,
  best_count: Int,
  rank: Rank,
  count: Int,
  spiral: Spiral,
  forecast: Forecast,
  costs: Costs,
) {
  spec best = in_front(spiral, best_count, forecast)
  spec previous = in_front(spiral, count - 1, forecast)
  spec latest = in_front(spiral, count, forecast)

  require 0 <= best_count < count, best_rank.added == best_count, rank.added == count
  require is_rank_of(best_rank, best, spiral, forecast, costs)
  require is_rank_of(rank, latest, spiral, forecast, costs)
  require best.is_no_worse(previous, spiral, forecast, costs)
  require latest.kept + count > forecast.expected_sales() or rank.at_risk == 0

  claim if rank.is_better_than(best_rank) {
    latest.is_no_worse(best, spiral, forecast, costs)
  } else {
    best.is_no_worse(latest, spiral, forecast, costs)
  }

  delay_saves_nothing(spiral.items, count - 1, forecast)
}

// What's true of a plan however many it adds: it judges the old items truly, behind its refill,
// gives each place the oldest fresh item that sells safely there, and has the right shortfall.
spec fn Plan.is_sound(self, spiral: Spiral, stock: [Lot], forecast: Forecast) -> Bool {
  @load_end == spiral.load_end
    and @forecast == forecast
    and @shortfall == max(spiral.min_items - count_kept(@findings) - @added.size, 0)
    and @findings.map(finding => finding.expires) == spiral.items
    and pulls_only_unsafe(@findings, @fresh_ahead(), forecast)
    and keeps_only_safe(@findings, @fresh_ahead(), forecast)
    and gives_true_reasons(@findings, spiral.items, forecast)
    and blames_slow_sales_truly(@findings, @fresh_ahead(), forecast)
    and count_kept(@findings) == most_kept(spiral.items, @fresh_ahead(), forecast)
    and forecast.all_sell(@kept_ahead(), @added)
    and passes_over_none(@added, @leftover, @kept_ahead(), @added.size, forecast)
    and every date: Date {
      @added.count(each => each == date) + count_dated(@leftover, date) == count_dated(stock, date)
    }
}
