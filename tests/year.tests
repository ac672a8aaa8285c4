// Plays many visits to one spiral, since a plan can't see what it will cost the next one.
import refill { End }
import refill/rates { Totals }
import ./worlds { Carton, World, day_number, million }

const readme: [u8] = embed "../README.md"

// Returns what's pulled and added in 52 visits, with the same stock at each, and sales exactly as
// expected. They must come to a whole number between visits.
fn play_52_visits(first: World) -> Totals {
  var world = copy first, totals = Totals { pulled: 0, added: 0 }
  sales = first.sales_in_a_million_days * first.next_visit / million
  for _ in 0..52 {
    plan = world.plan()
    totals.pulled += plan.pulled_count()
    totals.added += plan.added.size

    contents = plan.contents().map(day_number)
    world.items = contents[min(sales, contents.size)..].map(expires => expires - first.next_visit)
  }

  totals
}

fn milk() -> World {
  World {
    capacity: 12,
    items: [],
    stock: [Carton { expires: 10, count: 12 }],
    load_end: :front,
    sales_in_a_million_days: million,
    next_visit: 7,
    pulled_item: 1,
    missed_sale: 1,
  }
}

test "README.md gives the size of a year's waste at the front" {
  totals = play_52_visits(milk())
  expect totals == Totals { pulled: 153, added: 520 }
  expect readme.contains("{totals.pulled} of {totals.added}")
}
