// Worked cases for what's pulled and added, with no optional rate and no minimum.
import time { Date }
import refill/forecast { Visit }
import server/scenarios
import ./files { lines_for }
import /tests/samples { visit_again_in }

fn date(text: Str) -> Date { Date.parse(text) else panic("{text} isn't a date") }

test "lots of one date are loaded together, and an expired lot is passed over" with scenarios {
  spiral = """
    "capacity": 12, "load_end": "back", "daily_sales": 1,
    "items": ["2027-01-26"],
    "fresh": [\{"expires": "2027-01-26", "count": 2}, \{"expires": "2027-01-05", "count": 5},
              \{"expires": "2027-01-26", "count": 3}]
    """

  expect lines_for(spiral) == [
    "Add 5 at the back: 5 x 2027-01-26.",
    "Found 1, pull 0, keep 1, add 5. That leaves 6 of 12.",
    "Front to back: 6 x 2027-01-26.",
    "Note: expected to run empty, and miss 1 sale.",
  ]
}

test "a leap day is a day of sales" with scenarios {
  visit = Visit { today: date("2028-02-28"), next: date("2028-03-01") }
  spiral = """
    "capacity": 12, "load_end": "back", "daily_sales": 2,
    "items": ["2028-02-28", "2028-02-29"],
    "fresh": [\{"expires": "2028-02-29", "count": 5}, \{"expires": "2028-03-01", "count": 5}]
    """

  expect lines_for(spiral, visit) == [
    "Pull item 1, dated 2028-02-28: won't sell in time.",
    "Add 3 at the back: 1 x 2028-02-29, then 2 x 2028-03-01.",
    "Found 2, pull 1, keep 1, add 3. That leaves 4 of 12.",
    "Front to back: 2 x 2028-02-29, 2 x 2028-03-01.",
    "Note: 2 items must sell in time, or will expire before the next visit.",
  ]
}

test "the next visit may be tomorrow" with scenarios {
  spiral = """
    "capacity": 12, "load_end": "back", "daily_sales": 2,
    "items": ["2027-01-06", "2027-01-07"],
    "fresh": [\{"expires": "2027-01-07", "count": 5}]
    """

  expect lines_for(spiral, visit_again_in(1)) == [
    "Pull item 1, dated 2027-01-06: won't sell in time.",
    "Add 1 at the back: 1 x 2027-01-07.",
    "Found 2, pull 1, keep 1, add 1. That leaves 2 of 12.",
    "Front to back: 2 x 2027-01-07.",
  ]
}
