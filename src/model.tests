// Checks the planner against a slow model, which tries everything that a driver could do and plays
// the sales out one day at a time. The model calls none of the library, and its dates are Ints.
import time
import ./forecast { DailySales, Forecast }
import ./refill { Costs, End, Spiral, plan }
import ./samples { day, lot, visit_again_in }

type Day = Int where -1 <= it <= 8
type Price = Int where 0 <= it <= 4
type Few = Int where 0 <= it <= 3
type Gap = Int where 1 <= it <= 6
type Quarters = Int where 0 <= it <= 10
type Days = List<Day> where it.size <= 5

data World {
  items: Days,
  free_places: Few,
  stock: Days,
  load_end: End,
  quarter_sales_a_day: Quarters,
  next_visit: Gap,
  pulled_item: Price,
  missed_sale: Price,
}

fn World.capacity(self) -> Int { max(@items.size + @free_places, 1) }

// Returns the number of missed sales, or none if a morning finds an expired item in the spiral.
fn World.play(self, contents: [Int]) -> Int? {
  var sold = 0, missed = 0, quarters = 0
  for today in 1..=@next_visit {
    if contents[sold..].any(expires => expires < today) { return none }
    quarters += @quarter_sales_a_day
    while quarters >= 4 {
      quarters -= 4
      if sold < contents.size { sold += 1 } else { missed += 1 }
    }
  }

  missed
}

// Counts the items whose turn wouldn't come by their date, if sales went on with no more visits.
fn World.at_risk(self, contents: [Int]) -> Int {
  var count = 0
  for ahead, expires in contents {
    if expires * @quarter_sales_a_day < (ahead + 1) * 4 { count += 1 }
  }

  count
}

// A lower score is better: first the cost, then the items pulled, at risk and not added.
type Score = (Int, Int, Int, Int)

// Returns none if these contents aren't allowed.
fn World.score(self, kept: [Int], added: [Int]) -> Score? {
  contents = if @load_end == :front { added + kept } else { kept + added }
  if contents.size > @capacity() { return none }
  missed = try @play(contents)
  pulled = @items.size - kept.size
  cost = pulled * @pulled_item + missed * @missed_sale
  (cost, pulled, @at_risk(contents), @stock.size - added.size)
}

// Returns every way to leave out some items, with the rest in order.
fn subsequences(items: [Int]) -> List<List<Int>> {
  var found: List<List<Int>> = [[]]
  for item in items { found += found.map(shorter => shorter + [item]) }
  found
}

// Returns every way to take some items, in every order.
fn arrangements(items: [Int]) -> List<List<Int>> {
  var found: List<List<Int>> = [[]]
  for at, first in items {
    if items[..at].has(first) { continue }
    for rest in arrangements(items[..at] + items[at + 1..]) { found.push([first] + rest) }
  }

  found
}

fn World.best_score(self) -> Score? {
  refills = arrangements(@stock.map(expires => Int(expires)))
  subsequences(@items.map(expires => Int(expires)))
    .flat_map(kept => refills.filter_map(added => @score(kept, added)))
    .min()
}

fn day_number(date: time.Date) -> Int { time.days_between(day(0), date) }

fn World.check(self) {
  spiral = Spiral { capacity: @capacity(), load_end: @load_end, items: @items.map(n => day(n)) }
  forecast = Forecast {
    visit: visit_again_in(@next_visit),
    daily_sales: DailySales.units(@quarter_sales_a_day * 250_000),
  }

  costs = Costs { pulled_item: @pulled_item, missed_sale: @missed_sale }
  result = plan(spiral, @stock.map(expires => lot(1, expires)), forecast, costs)

  kept = result.findings.filter(each => each.verdict == :keep).map(each => day_number(each.expires))
  added = result.added.map(day_number)
  expect @score(kept, added) is some(score) and score == @best_score()
  expect @play(result.contents().map(day_number)) == Int(result.missed_sales())
  expect @at_risk(result.contents().map(day_number)) == result.at_risk_count()
}

test "no safe plan has a better score" (world: World) { world.check() }

test "the same holds for every spiral of three old items, around the dates that matter" {
  dates: List<Day> = [0, 1, 2, 3, 5]
  load_end = each(End.all)
  quarter_sales_a_day = each(2, 4, 7)
  pulled_item = each(0, 1, 3)
  for code in 0..125 {
    items = [dates[code % 5], dates[code / 5 % 5], dates[code / 25]]
    world = World {
      items,
      free_places: 2,
      stock: [8, 2, 8, 4],
      load_end,
      quarter_sales_a_day,
      next_visit: 4,
      pulled_item,
      missed_sale: 2,
    }

    world.check()
  }
}
