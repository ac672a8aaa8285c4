// Plays many visits to one spiral, since a plan can't see what it will cost the next one.
import random
import refill/rates { Totals }
import ./worlds { Carton, World, day_number, million }

const readme: [u8] = embed "../README.md"

// Returns what's pulled and added in 52 visits, with the same stock at each, and sales exactly as
// expected. They must come to a whole number between visits.
fn play_52_visits(first: World) -> Totals {
  var world = copy first, totals = Totals { pulled: 0, added: 0 }
  sales = first.daily_rate * first.next_visit / million
  for _ in 0..52 {
    plan = world.plan()
    totals.pulled += plan.pulled_count()
    totals.added += plan.added.size

    contents = plan.contents().map(day_number)
    world.items = contents[min(sales, contents.size)..].map(expires => expires - first.next_visit)
  }

  totals
}

fn milk() -> World {
  World {
    capacity: 12,
    items: [],
    stock: [Carton { expires: 10, count: 12 }],
    load_end: :front,
    daily_rate: million,
    next_visit: 7,
    pulled_item: 1,
    missed_sale: 1,
  }
}

test "README.md gives the size of a year's waste at the front" {
  totals = play_52_visits(milk())
  expect totals == Totals { pulled: 153, added: 520 }
  expect readme.contains("{totals.pulled} of {totals.added}")
}

test "that waste goes away with a busy rate of 1, or at the back" {
  world = each(World { ..milk(), busy_rate: million }, World { ..milk(), load_end: :back })
  totals = play_52_visits(world)
  expect totals.pulled == 0 and totals.added >= 52 * 7
}

test "both ways round it waste nothing, for any steady whole number of sales a day" (seed: u64) {
  var rng = random.new(seed)
  rate = rng.between(1, 4) * million
  world = World {
    ..milk(),
    capacity: rng.between(1, 30),
    stock: [Carton { expires: rng.between(1, 40), count: rng.between(1, 30) }],
    daily_rate: rate,
    next_visit: rng.between(1, 14),
  }

  for way_round in [World { ..world, busy_rate: rate }, World { ..world, load_end: :back }] {
    totals = play_52_visits(way_round)
    expect totals.pulled == 0 and totals.added >= 52
  }
}

test "a busy rate that still covers the spare items doesn't help" {
  expect play_52_visits(World { ..milk(), busy_rate: 1_300_000 }) == play_52_visits(milk())
}
