// Why a plan that's topped up keeps all that's good about the usual one.
part of refill

// A top-up that stops for lack of stock has added at least as many as the usual plan. In front, it
// keeps as many old items just if the kept ones are safe behind it, and so would one more.
proof fn a_top_up_loses_nothing(
  usual: Plan,
  added: Int,
  spiral: Spiral,
  stock: [Lot],
  forecast: Forecast,
) {
  spec before = usual.counts()
  spec items = spiral.items

  require usual.is_sound(Spiral { ..spiral, min_items: 0 }, stock, forecast)

  claim if sells_at_most(stock, usual.kept_ahead(), added, forecast) { before.added <= added }
  claim if spiral.load_end == :front and before.added <= added {
    (most_kept(items, added, forecast) == before.kept)
      == keeps_only_safe(usual.findings, added, forecast)
  }

  claim if spiral.load_end == :front and before.added <= added {
    (most_kept(items, added + 1, forecast) < before.kept)
      == not keeps_only_safe(usual.findings, added + 1, forecast)
  }

  if spiral.load_end == :front and before.added <= added {
    findings = usual.findings
    more_in_front_keeps_as_many(findings, items, before.added, added, items.size, forecast)
    more_in_front_keeps_as_many(findings, items, before.added, added + 1, items.size, forecast)
  }
}

// A top-up pulls nothing more and misses no more sales, and a minimum allows no new rival.
proof fn adding_more_is_still_cheapest(
  usual: Plan,
  ours: Plan,
  spiral: Spiral,
  stock: [Lot],
  forecast: Forecast,
  costs: Costs,
) {
  require usual.counts().is_cheapest(Spiral { ..spiral, min_items: 0 }, stock, forecast, costs)
  require ours.counts().kept == usual.counts().kept, ours.added.size >= usual.added.size
  claim ours.counts().is_cheapest(spiral, stock, forecast, costs)

  keeping_and_selling_more_is_no_worse(ours.counts(), usual.counts(), spiral, forecast, costs)
}

// A top-up at the back only tries the places up to the minimum. If the cover is deeper than that,
// the usual plan tried those places, and stopped only because no more would sell.
proof fn a_top_up_leaves_no_gap_below_the_cover(
  usual: Plan,
  ours: Plan,
  spiral: Spiral,
  stock: [Lot],
  forecast: Forecast,
) {
  spec ahead = ours.kept_ahead()
  spec room_to_minimum = spiral.min_items - ahead
  spec room_to_cover = fill_limit(spiral, forecast) - ahead

  require ours.is_sound(spiral, stock, forecast)
  require if spiral.load_end == :back {
    usual.added.size < room_to_minimum
      and (usual.added.size >= room_to_cover
        or sells_at_most(stock, ahead, usual.added.size, forecast))
      and passes_over_none(ours.added, ours.leftover, ahead, room_to_minimum, forecast)
  }

  claim if spiral.load_end == :back {
    passes_over_none(ours.added, ours.leftover, ahead, room_to_cover, forecast)
  }
}
