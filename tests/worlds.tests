// What the models share: one spiral at one visit, and the score of a refill, which they find by
// playing the sales out a day at a time. Dates are Ints, counted from the visit. Only `plan`, the
// two kinds of effects and the checks call the library.
import random { Rng }
import refill { Costs, End, Plan, Spiral }
import time
import refill/forecast { DailySales, Forecast }
import refill/rates { Effects, Totals }
import refill/stock { Lot }
import ./samples { day, lot, visit_again_in }

pub const million = 1_000_000

// The number of sales in a million days.
pub type Rate = Int

pub data Carton { expires: Int, count: Int }

pub data World {
  capacity: Int,
  items: List<Int>,
  stock: List<Carton>,
  load_end: End,
  next_visit: Int,
  pulled_item: Int,
  missed_sale: Int,
  daily_rate: Rate,
  slow_rate: Rate? = none,
  busy_rate: Rate? = none,
  min_items: Int = 0,
}

pub fn World.slowed(self) -> World { World { ..self, daily_rate: @slow_rate else @daily_rate } }

pub fn World.cover(self) -> Int? {
  @busy_rate.map(rate => (rate * @next_visit).ceil_div(million))
}

// Returns the number of missed sales, or none if a morning finds an expired item in the spiral.
pub fn World.play(self, contents: [Int]) -> Int? {
  var sold = 0, missed = 0, millionths = 0
  for today in 1..=@next_visit {
    if contents[sold..].any(expires => expires < today) { return none }
    millionths += @daily_rate
    while millionths >= million {
      millionths -= million
      if sold < contents.size { sold += 1 } else { missed += 1 }
    }
  }

  missed
}

// Says whether an item's turn wouldn't come by its date, if sales went on with no more visits.
pub fn World.is_at_risk(self, ahead: Int, expires: Int) -> Bool {
  expires * @daily_rate < (ahead + 1) * million
}

pub fn World.at_risk(self, contents: [Int]) -> Int {
  var count = 0
  for ahead, expires in contents {
    if @is_at_risk(ahead, expires) { count += 1 }
  }

  count
}

// A lower score is better: first the cost, then the items pulled, at risk and not added.
pub type Score = (Int, Int, Int, Int)

fn World.contents(self, kept: [Int], added: [Int]) -> List<Int> {
  if @load_end == :front { added + kept } else { kept + added }
}

// Returns none if these contents aren't allowed in the usual plan.
pub fn World.score(self, kept: [Int], added: [Int]) -> Score? {
  contents = @contents(kept, added)
  if contents.size > @capacity { return none }
  if @cover() is some(cover) and not added.is_empty() and contents.size > cover { return none }
  _ = try @slowed().play(contents)
  missed = try @play(contents)
  pulled = @items.size - kept.size
  cost = pulled * @pulled_item + missed * @missed_sale
  (cost, pulled, @at_risk(contents), @stock.sum(carton => carton.count) - added.size)
}

// Returns the fresh items once a refill has been topped up, an item at a time. Each is the oldest
// that's expected to sell in its place, and that lets nothing expire when slow sales are played
// out.
fn World.topped_up(self, kept: [Int], usual: [Int]) -> List<Int> {
  var added = copy usual
  while kept.size + added.size < @min_items {
    ahead = if @load_end == :front { added.size } else { kept.size + added.size }
    usable = @stock.map(carton => carton.expires).filter(expires => {
      in_stock = @stock.sum(carton => if carton.expires == expires { carton.count } else { 0 })
      added.count(each => each == expires) < in_stock
        and not @is_at_risk(ahead, expires)
        and @slowed().play(@contents(kept, added + [expires])) is not none
    })

    oldest = usable.min() else break
    added.push(oldest)
  }

  added
}

pub fn day_number(date: time.Date) -> Int { time.days_between(day(0), date) }

fn World.arguments(self) -> (Spiral, List<Lot>, Forecast, Costs) {
  spiral = Spiral {
    capacity: @capacity,
    load_end: @load_end,
    items: @items.map(day),
    min_items: @min_items,
  }

  forecast = Forecast {
    visit: visit_again_in(@next_visit),
    daily_sales: DailySales.units(@daily_rate),
    slow_sales: @slow_rate.map(rate => DailySales.units(rate)),
    busy_sales: @busy_rate.map(rate => DailySales.units(rate)),
  }

  costs = Costs { pulled_item: @pulled_item, missed_sale: @missed_sale }
  (spiral, @stock.map(carton => lot(carton.count, carton.expires)), forecast, costs)
}

pub fn World.plan(self) -> Plan {
  (spiral, lots, forecast, costs) = @arguments()
  refill.plan(spiral, lots, forecast, costs)
}

fn World.effects(self) -> Effects {
  (spiral, lots, forecast, costs) = @arguments()
  rates.effects(spiral, lots, forecast, costs)
}

fn World.totals(self) -> Totals {
  result = @plan()
  Totals { pulled: result.pulled_count(), added: result.added.size }
}

// Finds what each rate changed by planning the whole spiral without it, with no shortcut.
pub fn World.true_effects(self) -> Effects {
  unslowed = World { ..self, slow_rate: none }.totals()
  unlimited = World { ..self, busy_rate: none }.totals()
  Effects {
    without_slow_sales: if unslowed != @totals() { unslowed } else { none },
    limiting_cover: if unlimited.added > @totals().added {
      @cover().map(n => i128(n))
    } else {
      none
    },
  }
}

fn kept_by(result: Plan) -> List<Int> {
  result.findings.filter(each => each.verdict == :keep).map(each => day_number(each.expires))
}

// Expects the library's plan to have the best score. The world must have no minimum.
pub fn World.check(self, best_score: Score?) {
  result = @plan()
  expect @score(kept_by(result), result.added.map(day_number)) is some(score)
    and score == best_score
  @check_counts(result)
  @check_effects()
  @check_busy_rate(result)
}

// Expects the library's plan to be the usual one, topped up.
pub fn World.check_top_up(self) {
  (usual, result) = (World { ..self, min_items: 0 }.plan(), @plan())
  if usual.contents().size >= @min_items { expect result == usual }

  kept = kept_by(usual)
  added = @topped_up(kept, usual.added.map(day_number))
  expect result.findings.map(each => each.verdict) == usual.findings.map(each => each.verdict)
  expect result.contents().map(day_number) == @contents(kept, added)
  expect result.shortfall == max(@min_items - kept.size - added.size, 0)
  @check_counts(result)
  @check_effects()
  @check_busy_rate(result)
}

// Expects a plan to count its own misses and risks right.
fn World.check_counts(self, result: Plan) {
  expect @play(result.contents().map(day_number)) == Int(result.missed_sales())
  expect @at_risk(result.contents().map(day_number)) == result.at_risk_count()
}

// Expects the library to say truly what each rate changed.
fn World.check_effects(self) { expect @effects() == @true_effects() }

// Expects the busy rate to have changed no pull, and no missed sale.
fn World.check_busy_rate(self, result: Plan) {
  unlimited = World { ..self, busy_rate: none }.plan()
  expect result.findings.map(each => each.verdict) == unlimited.findings.map(each => each.verdict)
  expect result.missed_sales() == unlimited.missed_sales()
}

// Returns a spiral of a real size. Generated lists are mostly short, so this draws its own.
pub fn full_size_world(edit rng: Rng, next_visit: Int) -> World {
  capacity = rng.between(10, 30)

  // Up to two spirals' worth sell between visits. Whole and half rates put sales right on a date.
  exact_rate = rng.between(0, 2 * capacity * million / next_visit)
  rate = exact_rate - exact_rate % (rng.choice([1, 1, million / 2, million]) else 1)

  // Dates close together let one fresh item in front push out several old ones.
  first = rng.between(-2, next_visit)
  last = first + (rng.choice([0, 2, next_visit, 3 * next_visit]) else 0)
  var items = List<Int>(), stock = List<Carton>()
  for _ in 0..rng.between(0, capacity) { items.push(rng.between(first, last)) }
  if rng.chance(0.5) { items.sort() }
  for _ in 0..rng.between(1, 4) {
    stock.push(Carton { expires: rng.between(-1, 3 * next_visit), count: rng.between(0, 20) })
  }

  prices = [0, 1, 1, 2, 3, 10, 140, 210]
  World {
    capacity,
    items,
    stock,
    load_end: if rng.chance(0.7) { :front } else { :back },
    daily_rate: rate,
    next_visit,
    pulled_item: prices[rng.below(prices.size)],
    missed_sale: prices[rng.below(prices.size)],
  }
}

// Gives a world the optional rates, most of the time. Some are 0, or equal to the daily rate.
pub fn with_rates(edit rng: Rng, world: World) -> World {
  daily = world.daily_rate
  slow_rates: List<Rate?> = [none, 0, daily, daily / 2, rng.between(0, daily), daily * 4 / 5]
  busy_rates: List<Rate?> = [none, daily, daily + 1, daily + rng.between(0, daily), daily + million]
  World {
    ..world,
    slow_rate: slow_rates[rng.below(slow_rates.size)],
    busy_rate: busy_rates[rng.below(busy_rates.size)],
  }
}

// Gives a world a minimum. Half are near the capacity, where a usual plan most often falls short.
pub fn with_minimum(edit rng: Rng, world: World) -> World {
  lowest = if rng.chance(0.5) { 0 } else { world.capacity - 3 }
  World { ..world, min_items: rng.between(lowest, world.capacity) }
}
