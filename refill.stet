// Plans one visit to one spiral: what to pull, and what to add. This is the library's entry point.

pub module

import time { Date }
import ./cheapest { Counts, Rival }
import ./driver { after_pulling }
import ./forecast { Forecast }
import ./inspection {
  Finding, blames_slow_sales_truly, count_kept, delay_saves_nothing, gives_true_reasons, inspect,
  keeping_as_many_keeps_the_same, keeps_in_order, keeps_only_safe, kept,
  more_in_front_keeps_as_many, most_kept, no_choice_keeps_more, pull_the_same, pulls_only_unsafe,
  room_in_front,
}
import ./stock {
  Lot, Row, Selection, count_dated, has_one_to_sell, is_in_stock, passes_over_none, select,
  sells_at_most,
}

part planner/plan, planner/search, planner/top_up, planner/loading, planner/theorems
part proofs/refill, proofs/top_up

pub type Capacity = Size where 1 <= it
pub type End = front | back

// The command's SpiralEntry repeats these rules, so that it can refuse a file and not panic.
pub data Spiral {
  capacity: Capacity,
  load_end: End,
  items: List<Date>,    // each item's expiration date, from front to back
  min_items: Size = 0,  // how many it should hold when the driver leaves, kept ones included
}
  where items.size <= capacity, "has more items than its capacity",
    min_items <= capacity, "min_items can't be above capacity"

pub type Cost = Int where 0 <= it

// How waste is weighed against running empty. Any unit will do, since only the ratio matters.
pub data Costs { pulled_item: Cost = 1, missed_sale: Cost = 1 }

// Says that a refill can't be topped up. Either no choice of stock would fill one more place with
// an item that sells safely, or one more in front would push out an old item.
pub spec fn has_no_room_for_more(
  counts: Counts,
  spiral: Spiral,
  stock: [Lot],
  forecast: Forecast,
) -> Bool {
  match spiral.load_end {
    :front => sells_at_most(stock, 0, counts.added, forecast)
      or most_kept(spiral.items, counts.added + 1, forecast) < counts.kept
    :back => sells_at_most(stock, counts.kept, counts.added, forecast)
  }
}

// Returns the safe plan that costs least. Of those, the usual plan is the one that pulls fewest
// items, then puts fewest at risk, and then adds most. If that leaves fewer than `min_items`, it's
// topped up. It doesn't look ahead to later refills, so spare items in front may still cost a pull
// or a sale at a later visit.
pub fn plan(spiral: Spiral, stock: [Lot], forecast: Forecast, costs: Costs = Costs {}) -> Plan {
  claim never panics
  claim terminates

  // Every item either sells by its date at the slow rate, or is still good at the next visit.
  claim every at, expires in result.contents() { forecast.is_safe(at + 1, expires) }

  // An item is pulled just when it would otherwise spoil at that rate.
  claim pulls_only_unsafe(result.findings, result.fresh_ahead(), forecast)
  claim keeps_only_safe(result.findings, result.fresh_ahead(), forecast)
  claim gives_true_reasons(result.findings, spiral.items, forecast)
  claim blames_slow_sales_truly(result.findings, result.fresh_ahead(), forecast)

  // The spiral isn't overfilled.
  claim result.contents().size <= spiral.capacity

  // A plan that adds anything leaves no more than the cover, or else no more than the minimum.
  claim result.added.size == 0
    or forecast.is_within_cover(result.contents().size)
    or result.contents().size <= spiral.min_items

  // Every old item is kept or pulled, and every fresh one is added or left over.
  claim result.findings.map(finding => finding.expires) == spiral.items
  claim if result.contents() returns contents {
    contents.size + result.pulled_count() == spiral.items.size + result.added.size
  }

  claim every date: Date {
    result.added.count(each => each == date) + count_dated(result.leftover, date)
      == count_dated(stock, date)
  }

  // Fresh items go in at the driver's end, and only where they'll sell in time.
  claim result.load_end == spiral.load_end and result.forecast == forecast
  claim every at, expires in result.added {
    forecast.is_sold_by(result.kept_ahead() + at + 1, expires.day_number())
  }

  // Nothing else that the driver could safely do costs less, or costs the same and pulls less.
  claim result.counts().is_cheapest(spiral, stock, forecast, costs)

  // The oldest stock goes first. At the back, no place within the cover or the minimum is left
  // empty that a fresh item would safely sell in.
  claim match spiral.load_end {
    :front => passes_over_none(result.added, result.leftover, 0, result.added.size, forecast)
    :back => {
      room = max(fill_limit(spiral, forecast), spiral.min_items) - result.kept_ahead()
      passes_over_none(result.added, result.leftover, result.kept_ahead(), room, forecast)
    }
  }

  // Whatever the costs, a spiral isn't left empty while the driver has one that sells safely.
  claim if has_one_to_sell(stock, 0, forecast) {
    count_kept(result.findings) + result.added.size > 0
  }

  // The shortfall is right, and is left only where no more could go in.
  claim result.shortfall
    == max(spiral.min_items - count_kept(result.findings) - result.added.size, 0)
  claim result.shortfall == 0 or has_no_room_for_more(result.counts(), spiral, stock, forecast)

  usual = usual_plan(Spiral { ..spiral, min_items: 0 }, stock, forecast, costs)
  if usual.item_count() >= spiral.min_items { return usual }

  topped_up = top_up(usual, spiral, stock, forecast)

  // What the search established for the usual plan still holds.
  proof adding_more_is_still_cheapest(usual, topped_up, spiral, stock, forecast, costs)
  proof a_top_up_leaves_no_gap_below_the_cover(usual, topped_up, spiral, stock, forecast)
  topped_up
}
