// Checks the planner against two models, which call none of the library. One tries everything that
// a driver could do, and so needs a small spiral. The other reaches real sizes.
import random
import refill { End }
import ./worlds { Carton, Score, World, full_size_world, million, with_minimum, with_rates }

type Day = Int where -1 <= it <= 8
type Price = Int where 0 <= it <= 4
type Few = Int where 0 <= it <= 3
type Gap = Int where 1 <= it <= 6
type Quarters = Int where 0 <= it <= 10
type Days = List<Day> where it.size <= 5

data SmallWorld {
  items: Days,
  free_places: Few,
  stock: Days,
  load_end: End,
  quarter_sales_a_day: Quarters,
  next_visit: Gap,
  pulled_item: Price,
  missed_sale: Price,
}

// Returns every way to leave out some items, with the rest in order.
fn subsequences(items: [Int]) -> List<List<Int>> {
  var found: List<List<Int>> = [[]]
  for item in items { found += found.map(shorter => shorter + [item]) }
  found
}

// Returns every way to take some items, in every order.
fn arrangements(items: [Int]) -> List<List<Int>> {
  var found: List<List<Int>> = [[]]
  for at, first in items {
    if items[..at].has(first) { continue }
    for rest in arrangements(items[..at] + items[at + 1..]) { found.push([first] + rest) }
  }

  found
}

// The optional rates are so many quarters of a sale below and above the daily rate.
fn SmallWorld.check(self, slower_by: Quarters? = none, busier_by: Few? = none) {
  world = World {
    capacity: max(@items.size + @free_places, 1),
    items: @items.map(expires => Int(expires)),
    stock: @stock.map(expires => Carton { expires, count: 1 }),
    load_end: @load_end,
    daily_rate: @quarter_sales_a_day * million / 4,
    next_visit: @next_visit,
    pulled_item: @pulled_item,
    missed_sale: @missed_sale,
    slow_rate: slower_by.map(quarters => max(@quarter_sales_a_day - quarters, 0) * million / 4),
    busy_rate: busier_by.map(quarters => (@quarter_sales_a_day + quarters) * million / 4),
  }

  refills = arrangements(@stock.map(expires => Int(expires)))
  best_score = subsequences(world.items)
    .flat_map(kept => refills.filter_map(added => world.score(kept, added)))
    .min()
  world.check(best_score)
  expect best_score_by_rows(world) == best_score

  for min_items in 1..=world.capacity { World { ..world, min_items }.check_top_up() }
}

test "no safe plan has a better score" (world: SmallWorld) { world.check() }

test "the same holds with the optional rates" (
  world: SmallWorld,
  slower_by: Quarters?,
  busier_by: Few?,
) {
  world.check(slower_by, busier_by)
}

test "the same holds for every spiral of three old items, around the dates that matter" {
  dates: List<Day> = [0, 1, 2, 3, 5]
  load_end = each(End.all)
  quarter_sales_a_day = each(2, 4, 7)
  pulled_item = each(0, 1, 3)
  for code in 0..125 {
    items = [dates[code % 5], dates[code / 5 % 5], dates[code / 25]]
    world = SmallWorld {
      items,
      free_places: 2,
      stock: [8, 2, 8, 4],
      load_end,
      quarter_sales_a_day,
      next_visit: 4,
      pulled_item,
      missed_sale: 2,
    }

    world.check()
    world.check(slower_by: 2)
    world.check(slower_by: 1, busier_by: 0)
  }
}

// The second model builds rows of items a place at a time. Of two safe rows with the same length
// and the same choices left, it drops the one with more items at risk. That's its only shortcut: it
// has no rule for which item to take, and never stops a search early.
data Row { dates: List<Int> = [], at_risk: Int = 0 }

// Returns none if the new item would spoil.
fn extended(world: World, ahead: Int, row: Row, expires: Int) -> Row? {
  is_at_risk = world.is_at_risk(ahead + row.dates.size, expires)
  is_late_if_slow = world.slowed().is_at_risk(ahead + row.dates.size, expires)
  if is_late_if_slow and expires < world.next_visit { return none }
  if ahead + row.dates.size >= world.capacity { return none }
  Row { dates: row.dates + [expires], at_risk: row.at_risk + Int(is_at_risk) }
}

// Returns the best row of old items of each length that can stay behind `ahead` others.
fn rows_of_old(world: World, ahead: Int) -> List<Row> {
  var best: List<Row> = [Row {}]
  for expires in world.items {
    for size in reverse 0..best.size {
      longer = extended(world, ahead, best[size], expires) else continue
      if size + 1 == best.size {
        best.push(longer)
      } else if longer.at_risk < best[size + 1].at_risk {
        best[size + 1] = longer
      }
    }
  }

  best
}

// The same for fresh items, which can go in any order.
fn rows_of_fresh(world: World, ahead: Int) -> List<Row> {
  var best = List<Row>(), by_stock_left = Map<List<Int>, Row>()
  by_stock_left[world.stock.map(carton => carton.count)] = Row {}
  while by_stock_left.values().min_by(row => row.at_risk) is some(row) {
    best.push(row)
    var next = Map<List<Int>, Row>()
    for counts, shorter in by_stock_left {
      for at, carton in world.stock {
        if counts[at] == 0 { continue }
        longer = extended(world, ahead, shorter, carton.expires) else continue
        var left = copy counts
        left[at] -= 1
        if next.get(left) is some(other) and other.at_risk <= longer.at_risk { continue }
        next[left] = longer
      }
    }

    by_stock_left = next
  }

  best
}

fn best_score_by_rows(world: World) -> Score? {
  scores = match world.load_end {
    :front => rows_of_fresh(world, 0).flat_map(added => {
      rows_of_old(world, added.dates.size).filter_map(kept => world.score(kept.dates, added.dates))
    })
    :back => rows_of_old(world, 0).flat_map(kept => {
      rows_of_fresh(world, kept.dates.size)
        .filter_map(added => world.score(kept.dates, added.dates))
    })
  }

  scores.min()
}

test "no safe plan for a spiral of 10 to 30 has a better score" (seed: u64) {
  var rng = random.new(seed)
  world = full_size_world(edit rng, next_visit: rng.between(1, 21))
  world.check(best_score_by_rows(world))
}

test "nor has one with the optional rates" (seed: u64) {
  var rng = random.new(seed)
  plain = full_size_world(edit rng, next_visit: rng.between(1, 21))
  world = with_rates(edit rng, plain)
  world.check(best_score_by_rows(world))
}

test "a spiral of 10 to 30 is topped up as if by hand" (seed: u64) {
  var rng = random.new(seed)
  for _ in 0..10 {
    plain = full_size_world(edit rng, next_visit: rng.between(1, 21))
    rated = with_rates(edit rng, plain)
    with_minimum(edit rng, rated).check_top_up()
  }
}

// The planner stops at the first count that would overfill the spiral, which is 2 here. The model
// tries larger counts too, and pulls good items to make room for them.
test "stopping at a full spiral misses nothing, though more pulls would make room" {
  world = World {
    capacity: 20,
    items: List.filled_by(19, ahead => ahead + 3),
    stock: [Carton { expires: 60, count: 30 }],
    load_end: :front,
    daily_rate: million,
    next_visit: 28,
    pulled_item: each(0, 1, 9),
    missed_sale: each(0, 1, 9),
  }

  world.check(best_score_by_rows(world))
  expect world.plan().added.size == 1
}
