// Plans one visit to one spiral: what to pull, and what to add. This is the library's entry point.

pub module

import time { Date }
import ./cheapest { Counts, Rival }
import ./driver { after_pulling }
import ./forecast { Forecast }
import ./inspection {
  Finding, are_kept_safe_behind, blames_slow_sales_truly, count_kept, delay_saves_nothing,
  gives_true_reasons, inspect, keeps_in_order, keeps_only_safe, kept, more_in_front_keeps_as_many,
  most_kept, no_choice_keeps_more, pulls_only_unsafe, room_in_front,
}
import ./rates { keeping_as_many_keeps_the_same, pull_the_same }
import ./stock {
  Lot, Row, count_dated, has_one_to_sell, is_in_stock, passes_over_none, select, sells_at_most,
}

part proofs/refill

pub type Capacity = Size where 1 <= it
pub type End = front | back

pub data Spiral {
  capacity: Capacity,
  load_end: End,
  items: List<Date>,    // each item's expiration date, from front to back
  min_items: Size = 0,  // how many it should hold when the driver leaves, kept ones included
}
  where items.size <= capacity, "has more items than its capacity",
    min_items <= capacity, "min_items can't be above capacity"

pub type Cost = Int where 0 <= it

// How waste is weighed against running empty. Any unit will do, since only the ratio matters.
pub data Costs { pulled_item: Cost = 1, missed_sale: Cost = 1 }

pub data Plan {
  forecast: Forecast,
  load_end: End,
  findings: List<Finding>,  // one for each item that was in the spiral, from front to back
  added: List<Date>,        // the fresh items to load, from front to back
  leftover: List<Lot>,      // the fresh stock that stays with the driver
  shortfall: Size = 0,      // how many items the spiral is left below its `min_items`
}

// Returns what's in the spiral when the driver leaves, from front to back.
pub fn Plan.contents(self) -> List<Date> {
  // The other claims are about this list, so these say what's in it without calling any code.
  claim result.size == count_kept(@findings) + @added.size
  claim match @load_end {
    :front => result[..@added.size] == @added and keeps_in_order(@findings, @added.size, result)
    :back => keeps_in_order(@findings, 0, result) and result[count_kept(@findings)..] == @added
  }

  match @load_end {
    :front => @added + kept(@findings)
    :back => kept(@findings) + @added
  }
}

// Returns the fresh items in the order that the driver puts them in. At the front, the first one in
// ends up deepest.
pub fn Plan.loading_order(self) -> List<Date> {
  match @load_end {
    :front => @added.reversed()
    :back => @added
  }
}

pub spec fn Plan.counts(self) -> Counts {
  Counts { kept: count_kept(@findings), added: @added.size }
}

// The number of fresh items that go in front of the old ones.
pub spec fn Plan.fresh_ahead(self) -> Int {
  if @load_end == :front { @added.size } else { 0 }
}

pub fn Plan.pulled_count(self) -> Size {
  claim result + count_kept(@findings) == @findings.size

  @findings.count(finding => finding.verdict != :keep)
}

// Returns how many sales an empty spiral is expected to miss, through the day of the next visit.
pub fn Plan.missed_sales(self) -> i128 {
  claim result == max(@forecast.expected_sales() - count_kept(@findings) - @added.size, 0)

  max(@forecast.demand() - @contents().size, 0)
}

// Returns how many items last until the next visit, but are too far back to sell before their date.
pub fn Plan.at_risk_count(self) -> Size {
  claim if @contents() returns contents {
    result == range_list(0, contents.size).count(at => @forecast.is_at_risk(at + 1, contents[at]))
  }

  contents = @contents()
  var count = 0
  for at, expires in contents {
    if @forecast.outlook(at + 1, expires) == :waits { count += 1 }
  }

  count
}

// Returns how many items, kept or added, are dated before the day of the next visit. Each is safe
// only if it sells in time.
pub fn Plan.must_sell_count(self) -> Size {
  spec visit = @forecast.visit
  claim if @contents() returns contents {
    result == contents.count(expires => expires.day_number() < visit.next.day_number())
  }

  // The harm: with nothing to warn of, no item is past its date on any morning up to the next
  // visit, even if none is sold.
  claim if result == 0 and @contents() returns contents {
    every day in visit.today.day_number()..=visit.next.day_number() {
      every expires in contents { expires.day_number() >= day }
    }
  }

  @contents().count(expires => expires < @forecast.visit.next)
}

// Why a plan leaves a spiral below its minimum. It gives the first of these that's true.
pub type ShortfallReason =
  | old_item_in_the_way  // It's loaded at the front, and a kept item isn't safe one place back.
  | out_of_stock         // No fresh item is left over, or none was given.
  | stock_wont_sell      // The fresh stock that's left wouldn't safely sell in time.

// Returns none if the spiral isn't left below its minimum.
pub fn Plan.shortfall_reason(self) -> ShortfallReason? {
  spec is_blocked =
    @load_end == :front and not keeps_only_safe(@findings, @added.size + 1, @forecast)

  claim never panics
  claim (result is none) == (@shortfall == 0)
  claim if result is some(reason) {
    (reason == :old_item_in_the_way) == is_blocked
      and (reason == :out_of_stock)
        == (not is_blocked and every lot in @leftover { lot.count == 0 })
  }

  if @shortfall == 0 { return none }
  if @load_end == :front and not are_kept_safe_behind(@findings, @added.size + 1, @forecast) {
    return :old_item_in_the_way
  }

  if @leftover.any(lot => lot.count > 0) { :stock_wont_sell } else { :out_of_stock }
}

// Says that a refill can't be topped up. Either no choice of stock would fill one more place with
// an item that sells safely, or one more in front would push out an old item.
pub spec fn has_no_room_for_more(
  counts: Counts,
  spiral: Spiral,
  stock: [Lot],
  forecast: Forecast,
) -> Bool {
  match spiral.load_end {
    :front => sells_at_most(stock, 0, counts.added, forecast)
      or most_kept(spiral.items, counts.added + 1, forecast) < counts.kept
    :back => sells_at_most(stock, counts.kept, counts.added, forecast)
  }
}

// Returns the safe plan that costs least. Of those, the usual plan is the one that pulls fewest
// items, then puts fewest at risk, and then adds most. If that leaves fewer than `min_items`, it's
// topped up. It doesn't look ahead to later refills, so spare items in front may still cost a pull
// or a sale at a later visit.
pub fn plan(spiral: Spiral, stock: [Lot], forecast: Forecast, costs: Costs = Costs {}) -> Plan {
  claim never panics
  claim terminates

  // Every item either sells by its date at the slow rate, or is still good at the next visit.
  claim every at, expires in result.contents() { forecast.is_safe(at + 1, expires) }

  // An item is pulled just when it would otherwise spoil at that rate.
  claim pulls_only_unsafe(result.findings, result.fresh_ahead(), forecast)
  claim keeps_only_safe(result.findings, result.fresh_ahead(), forecast)
  claim gives_true_reasons(result.findings, spiral.items, forecast)
  claim blames_slow_sales_truly(result.findings, result.fresh_ahead(), forecast)

  // The spiral isn't overfilled.
  claim result.contents().size <= spiral.capacity

  // A plan that adds anything leaves no more than the cover, or else no more than the minimum.
  claim result.added.size == 0
    or forecast.is_within_cover(result.contents().size)
    or result.contents().size <= spiral.min_items

  // Every old item is kept or pulled, and every fresh one is added or left over.
  claim result.findings.map(finding => finding.expires) == spiral.items
  claim if result.contents() returns contents {
    contents.size + result.pulled_count() == spiral.items.size + result.added.size
  }

  claim every date: Date {
    result.added.count(each => each == date) + count_dated(result.leftover, date)
      == count_dated(stock, date)
  }

  // Fresh items go in at the driver's end, and only where they'll sell in time.
  claim result.load_end == spiral.load_end and result.forecast == forecast
  claim every at, expires in result.added {
    ahead = if spiral.load_end == :front { 0 } else { count_kept(result.findings) }
    forecast.is_sold_by(ahead + at + 1, expires.day_number())
  }

  // Nothing else that the driver could safely do costs less, or costs the same and pulls less.
  claim result.counts().is_cheapest(spiral, stock, forecast, costs)

  // The oldest stock goes first. At the back, no place within the cover or the minimum is left
  // empty that a fresh item would safely sell in.
  claim match spiral.load_end {
    :front => passes_over_none(result.added, result.leftover, 0, result.added.size, forecast)
    :back => {
      ahead = count_kept(result.findings)
      room = max(fill_limit(spiral, forecast), spiral.min_items) - ahead
      passes_over_none(result.added, result.leftover, ahead, room, forecast)
    }
  }

  // Whatever the costs, a spiral isn't left empty while the driver has one that sells safely.
  claim if has_one_to_sell(stock, 0, forecast) {
    count_kept(result.findings) + result.added.size > 0
  }

  // The shortfall is right, and is left only where no more could go in.
  claim result.shortfall == max(spiral.min_items - result.contents().size, 0)
  claim result.shortfall == 0 or has_no_room_for_more(result.counts(), spiral, stock, forecast)

  no_minimum = Spiral { ..spiral, min_items: 0 }
  usual = usual_plan(no_minimum, stock, forecast, costs)
  if usual.contents().size >= spiral.min_items { return usual }

  var topped_up = top_up(usual, spiral, stock, forecast)
  proof adding_more_is_still_cheapest(
    usual.counts(),
    topped_up.counts(),
    no_minimum,
    spiral,
    stock,
    forecast,
    costs,
  )
  prove if spiral.load_end == :back {
    ahead = count_kept(topped_up.findings)
    room = fill_limit(spiral, forecast) - ahead
    passes_over_none(topped_up.added, topped_up.leftover, ahead, room, forecast)
  } by {
    // Below the cover, the usual plan stopped only because no more would sell.
    ahead = count_kept(usual.findings)
    is_no_longer(topped_up.added, stock, ahead, usual.added.size, forecast)
    if fill_limit(spiral, forecast) > spiral.min_items {
      prove every lot in topped_up.leftover {
        not forecast.sells_safely(ahead + topped_up.added.size + 1, lot.expires)
      }
    }
  }

  topped_up.shortfall = spiral.min_items - topped_up.contents().size
  topped_up
}

fn usual_plan(spiral: Spiral, stock: [Lot], forecast: Forecast, costs: Costs) -> Plan {
  claim result.is_sound(spiral, stock, forecast)
  claim result.counts().is_cheapest(spiral, stock, forecast, costs)
  claim every at, expires in result.contents() { forecast.is_safe(at + 1, expires) }

  match spiral.load_end {
    :front => plan_front(spiral, stock, forecast, costs)
    :back => plan_back(spiral, stock, forecast)
  }
}

// Fills the spiral as near to its minimum as it can, and still keeps all that `usual` does. So a
// top-up costs nothing: no good item is thrown away for the sake of looks.
fn top_up(usual: Plan, spiral: Spiral, stock: [Lot], forecast: Forecast) -> Plan {
  spec before = usual.counts()
  spec after = result.counts()

  proved require usual.is_sound(spiral, stock, forecast)
  proved require before.kept + before.added < spiral.min_items
  claim result.is_sound(spiral, stock, forecast)
  claim every at, expires in result.contents() { forecast.is_safe(at + 1, expires) }
  claim if spiral.load_end == :back {
    room = spiral.min_items - after.kept
    passes_over_none(result.added, result.leftover, after.kept, room, forecast)
  }

  claim after.kept == before.kept and before.added <= after.added <= spiral.min_items - after.kept
  claim after.kept + after.added == spiral.min_items
    or has_no_room_for_more(after, spiral, stock, forecast)

  match spiral.load_end {
    :front => {
      wanted = spiral.min_items - kept(usual.findings).size
      room = room_in_front(usual.findings, wanted, forecast)
      topped_up = add_in_front(spiral, stock, room, forecast)
      spec added = topped_up.added.size
      spec items = spiral.items

      // The kept items are safe behind this many. If `room` is what stopped it, one more is too
      // many.
      proof more_in_front_keeps_as_many(
        usual.findings, items, before.added, added, items.size, forecast,
      )
      proof more_in_front_keeps_as_many(
        usual.findings,
        items,
        before.added,
        added + 1,
        items.size,
        forecast,
      )
      topped_up
    }
    :back => {
      topped_up = add_at_back(spiral, stock, spiral.min_items, forecast)
      proof is_no_longer(usual.added, stock, before.kept, topped_up.added.size, forecast)
      topped_up
    }
  }
}

// Returns the most items that the usual plan's refill may leave in the spiral.
fn fill_limit(spiral: Spiral, forecast: Forecast) -> Size {
  claim every count: Int {
    (count <= result) == (count <= spiral.capacity and forecast.is_within_cover(count))
  }

  claim result >= min(spiral.capacity, forecast.expected_sales())

  cover = forecast.cover() else return spiral.capacity
  Size(min(cover, spiral.capacity))
}

// Fresh items at the back delay nothing, so there's no choice to make: pulling one more old item
// would make room for one fresh item at most.
fn plan_back(spiral: Spiral, stock: [Lot], forecast: Forecast) -> Plan {
  proved require spiral.load_end == :back
  claim every costs: Costs { result.counts().is_cheapest(spiral, stock, forecast, costs) } by {
    back_is_cheapest(result.counts(), spiral, stock, forecast, costs)
  }

  add_at_back(spiral, stock, fill_limit(spiral, forecast), forecast)
}

// Puts fresh items behind the kept ones, until the spiral holds `limit` or no more would sell.
fn add_at_back(spiral: Spiral, stock: [Lot], limit: Size, forecast: Forecast) -> Plan {
  claim every at, expires in result.contents() { forecast.is_safe(at + 1, expires) }

  findings = inspect(spiral.items, 0, forecast)
  ahead = kept(findings).size
  room = max(limit - ahead, 0)  // The kept items may be above the cover.
  fresh = select(stock, ahead, room, forecast)
  Plan { forecast, load_end: :back, findings, added: fresh.added, leftover: fresh.leftover }
}

// Each fresh item in front may cost an old one, so this tries every number of them.
fn plan_front(spiral: Spiral, stock: [Lot], forecast: Forecast, costs: Costs) -> Plan {
  proved require spiral.load_end == :front
  claim result.counts().is_cheapest(spiral, stock, forecast, costs)
  claim if has_one_to_sell(stock, 0, forecast) {
    count_kept(result.findings) + result.added.size > 0
  }

  limit = fill_limit(spiral, forecast)
  prove if has_one_to_sell(stock, 0, forecast) { forecast.is_within_cover(1) and limit > 0 }
  spec would_be_empty = most_kept(spiral.items, 0, forecast) == 0
  spec var last_tried = 0
  var best_count: Size = 0, best_rank = add_in_front(spiral, stock, 0, forecast).rank(costs)
  for count in 1..limit + 1 {
    // The best plan so far fits, and none that was tried is better.
    invariant best_count == 0
      or add_in_front(spiral, stock, best_count, forecast).contents().size <= limit
    invariant add_in_front(spiral, stock, best_count, forecast).added.size == best_count
    invariant if would_be_empty and count > 1 { best_count > 0 }
    invariant every tried in 0..count {
      in_front(spiral, best_count, forecast)
        .is_no_worse(in_front(spiral, tried, forecast), spiral, forecast, costs)
    }

    candidate = add_in_front(spiral, stock, count, forecast)

    proof delay_saves_nothing(spiral.items, last_tried, forecast)

    // Either the usable stock has run out, or the last candidate already reached the limit.
    if candidate.added.size < count or candidate.contents().size > limit { break }

    spec last_tried = count
    rank = candidate.rank(costs)
    proof the_better_rank_is_no_worse(best_rank, best_count, rank, count, spiral, forecast, costs)
    if rank < best_rank {
      best_count = count
      best_rank = rank
    }
  }

  spec best = in_front(spiral, best_count, forecast)
  proof front_is_cheapest(best, last_tried, spiral, stock, forecast, costs)
  add_in_front(spiral, stock, best_count, forecast)
}

// Puts up to `count` fresh items in front, and judges the old ones again behind them.
fn add_in_front(spiral: Spiral, stock: [Lot], count: Size, forecast: Forecast) -> Plan {
  claim result.counts() == in_front(spiral, result.added.size, forecast)
  claim result.findings.size == spiral.items.size and result.forecast == forecast
  claim result.added.size <= count and result.load_end == :front
  claim forecast.all_sell(0, result.added)
  claim every at, expires in result.contents() { forecast.is_safe(at + 1, expires) }
  claim if count > 0 and has_one_to_sell(stock, 0, forecast) { result.added.size > 0 }
  claim result.added.size == count or sells_at_most(stock, 0, result.added.size, forecast)

  fresh = select(stock, 0, count, forecast)
  findings = inspect(spiral.items, fresh.added.size, forecast)
  Plan { forecast, load_end: :front, findings, added: fresh.added, leftover: fresh.leftover }
}

// A lower rank is better.
fn Plan.rank(self, costs: Costs) -> (i128, Size, Size, Int) {
  claim every spiral: Spiral {
    if spiral.items.size == @findings.size {
      is_rank_of(result, @counts(), spiral, @forecast, costs)
    }
  }

  claim result.3 == -@added.size

  // An item that lasts until the next visit isn't at risk in a place that the expected sales reach.
  claim if @contents() returns contents and contents.size <= @forecast.expected_sales() {
    result.2 == 0
  }

  claim if count_kept(@findings) == 0 and @forecast.all_sell(0, @added) { result.2 == 0 }

  // Crediting the sales made ranks plans as charging for those missed would, and can't overflow.
  sales = min(@forecast.demand(), @contents().size)
  cost = i128(costs.pulled_item) * @pulled_count() - sales * costs.missed_sale
  (cost, @pulled_count(), @at_risk_count(), -@added.size)
}

// A minimum changes only a plan that falls short of it. Then it pulls the same items, and leaves at
// least as many as before, but no more than the minimum.
pub proof fn a_minimum_only_tops_up(
  spiral: Spiral,
  stock: [Lot],
  forecast: Forecast,
  costs: Costs,
) {
  claim if plan(Spiral { ..spiral, min_items: 0 }, stock, forecast, costs) returns usual
      and usual.contents() returns before
      and plan(spiral, stock, forecast, costs) returns ours
      and ours.contents() returns after {
    if before.size >= spiral.min_items {
      ours == usual
    } else {
      before.size <= after.size <= spiral.min_items and pull_the_same(ours.findings, usual.findings)
    }
  }

  if plan(Spiral { ..spiral, min_items: 0 }, stock, forecast, costs) returns usual
      and usual.contents() returns _
      and plan(spiral, stock, forecast, costs) returns ours
      and ours.contents() returns _ {
    keeping_as_many_keeps_the_same(
      ours.findings,
      ours.fresh_ahead(),
      usual.findings,
      usual.fresh_ahead(),
      ours.findings.size,
      forecast,
    )
  }
}

// A shortfall's reason is true of what the driver brought. The stock is said to have run out only
// if all of it went in, and is blamed only if there's some left, and no choice of it would sell
// more.
pub proof fn a_shortfall_blames_the_stock_truly(
  spiral: Spiral,
  stock: [Lot],
  forecast: Forecast,
  costs: Costs,
) {
  claim if plan(spiral, stock, forecast, costs) returns ours
      and ours.shortfall_reason() == :out_of_stock {
    every date: Date {
      ours.added.count(each => each == date) == count_dated(stock, date)
    }
  }

  claim if plan(spiral, stock, forecast, costs) returns ours
      and ours.contents() returns _
      and ours.shortfall_reason() == :stock_wont_sell {
    ahead = if spiral.load_end == :front { 0 } else { count_kept(ours.findings) }
    sells_at_most(stock, ahead, ours.added.size, forecast) and any lot in ours.leftover {
      ours.added.count(each => each == lot.expires) < count_dated(stock, lot.expires)
    }
  }

  if plan(spiral, stock, forecast, costs) returns ours {
    added = ours.added.size
    size = spiral.items.size
    if spiral.load_end == :front {
      more_in_front_keeps_as_many(ours.findings, spiral.items, added, added + 1, size, forecast)
    }
  }
}

// The harm that a plan must rule out, stated day by day and without the planner's rule: an item
// that's still in the spiral on any morning up to the next visit isn't past its date.
pub proof fn nothing_expires_in_the_spiral(
  spiral: Spiral,
  stock: [Lot],
  forecast: Forecast,
  costs: Costs,
  day: Int,
) {
  require forecast.visit.today.day_number() <= day <= forecast.visit.next.day_number()
  claim every at, expires in plan(spiral, stock, forecast, costs).contents() {
    forecast.is_sold_by(at + 1, day - 1) or expires.day_number() >= day
  }
}

// The same for real sales, however unevenly they come. `sold` is their running total on the night
// before `day`, and is at least the whole sales that the slow rate would have made by then.
pub proof fn uneven_sales_let_nothing_expire(
  spiral: Spiral,
  stock: [Lot],
  forecast: Forecast,
  costs: Costs,
  day: Int,
  sold: Int,
) {
  spec slow = forecast.slow_sales else forecast.daily_sales
  spec days_of_sales = max(day - 1 - forecast.visit.today.day_number(), 0)

  require forecast.visit.today.day_number() <= day <= forecast.visit.next.day_number()
  require sold >= slow.units * days_of_sales / 1_000_000

  claim every at, expires in plan(spiral, stock, forecast, costs).contents() {
    at < sold or expires.day_number() >= day
  }
}
