// Finds the usual plan, which is the best one for a spiral with no minimum.
part of refill

fn usual_plan(spiral: Spiral, stock: [Lot], forecast: Forecast, costs: Costs) -> Plan {
  claim result.is_sound(spiral, stock, forecast)
  claim result.counts().is_cheapest(spiral, stock, forecast, costs)
  claim every at, expires in result.contents() { forecast.is_safe(at + 1, expires) }

  match spiral.load_end {
    :front => plan_front(spiral, stock, forecast, costs)
    :back => plan_back(spiral, stock, forecast)
  }
}

// Returns the most items that the usual plan's refill may leave in the spiral.
fn fill_limit(spiral: Spiral, forecast: Forecast) -> Size {
  claim every count: Int {
    (count <= result) == (count <= spiral.capacity and forecast.is_within_cover(count))
  }

  claim result >= min(spiral.capacity, forecast.expected_sales())

  cover = forecast.cover() else return spiral.capacity
  Size(min(cover, spiral.capacity))
}

// Fresh items at the back delay nothing, so there's no choice to make: pulling one more old item
// would make room for one fresh item at most.
fn plan_back(spiral: Spiral, stock: [Lot], forecast: Forecast) -> Plan {
  proved require spiral.load_end == :back
  claim every costs: Costs { result.counts().is_cheapest(spiral, stock, forecast, costs) } by {
    back_is_cheapest(result.counts(), spiral, stock, forecast, costs)
  }

  add_at_back(spiral, stock, fill_limit(spiral, forecast), forecast)
}

// Each fresh item in front may cost an old one, so this tries every number of them.
fn plan_front(spiral: Spiral, stock: [Lot], forecast: Forecast, costs: Costs) -> Plan {
  proved require spiral.load_end == :front
  claim result.counts().is_cheapest(spiral, stock, forecast, costs)
  claim if has_one_to_sell(stock, 0, forecast) {
    count_kept(result.findings) + result.added.size > 0
  }

  limit = fill_limit(spiral, forecast)
  prove if has_one_to_sell(stock, 0, forecast) { forecast.is_within_cover(1) and limit > 0 }
  spec would_be_empty = most_kept(spiral.items, 0, forecast) == 0
  spec var last_tried = 0
  var best_count: Size = 0, best_rank = add_in_front(spiral, stock, 0, forecast).rank(costs)
  for count in 1..limit + 1 {
    // The best plan so far fits, and none that was tried is better.
    invariant best_count == 0
      or add_in_front(spiral, stock, best_count, forecast).item_count() <= limit
    invariant add_in_front(spiral, stock, best_count, forecast).added.size == best_count
    invariant if would_be_empty and count > 1 { best_count > 0 }
    invariant every tried in 0..count {
      in_front(spiral, best_count, forecast)
        .is_no_worse(in_front(spiral, tried, forecast), spiral, forecast, costs)
    }

    candidate = add_in_front(spiral, stock, count, forecast)

    proof delay_saves_nothing(spiral.items, last_tried, forecast)

    // Either the usable stock has run out, or the last candidate already reached the limit.
    if candidate.added.size < count or candidate.item_count() > limit { break }

    spec last_tried = count
    rank = candidate.rank(costs)
    proof the_better_rank_is_no_worse(best_rank, best_count, rank, count, spiral, forecast, costs)
    if rank.is_better_than(best_rank) {
      best_count = count
      best_rank = rank
    }
  }

  spec best = in_front(spiral, best_count, forecast)
  proof front_is_cheapest(best, last_tried, spiral, stock, forecast, costs)
  add_in_front(spiral, stock, best_count, forecast)
}

// What the search compares plans by, from the most important to the least.
data Rank {
  cost: i128,  // the cost of the pulls, less a credit for each sale that's made
  pulled: Size,
  at_risk: Size,
  added: Size,
}

// It's better to add more, and to have less of the rest.
fn Rank.is_better_than(self, other: Rank) -> Bool {
  (@cost, @pulled, @at_risk, -@added) < (other.cost, other.pulled, other.at_risk, -other.added)
}

fn Plan.rank(self, costs: Costs) -> Rank {
  claim every spiral: Spiral {
    if spiral.items.size == @findings.size {
      is_rank_of(result, @counts(), spiral, @forecast, costs)
    }
  }

  claim result.added == @added.size

  // An item that lasts until the next visit isn't at risk in a place that the expected sales reach.
  claim if count_kept(@findings) + @added.size <= @forecast.expected_sales() { result.at_risk == 0 }

  claim if count_kept(@findings) == 0 and @forecast.all_sell(0, @added) { result.at_risk == 0 }

  // Crediting the sales made ranks plans as charging for those missed would, and can't overflow.
  sales = min(@forecast.demand(), @item_count())
  cost = i128(costs.pulled_item) * @pulled_count() - sales * costs.missed_sale
  Rank { cost, pulled: @pulled_count(), at_risk: @at_risk_count(), added: @added.size }
}
