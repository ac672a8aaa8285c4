// Worked cases for the slow and busy rates, and their notes.
import refill/forecast { Visit }
import server/scenarios
import ./files { lines_for }
import /tests/samples { day }

test "items that would sell only at the daily rate are pulled" with scenarios {
  spiral = """
    "capacity": 10, "load_end": "back", "daily_sales": 1, "slow_sales": 0.5,
    "items": ["2027-01-08", "2027-01-09", "2027-01-10", "2027-01-10"],
    "fresh": [\{"expires": "2027-01-16", "count": 12}]
    """

  expect lines_for(spiral) == [
    "Pull item 2, dated 2027-01-09: won't sell in time if sales are slow.",
    "Pull item 4, dated 2027-01-10: won't sell in time if sales are slow.",
    "Add 8 at the back: 8 x 2027-01-16.",
    "Found 4, pull 2, keep 2, add 8. That leaves 10 of 10.",
    "Front to back: 1 x 2027-01-08, 1 x 2027-01-10, 8 x 2027-01-16.",
    "Note: 2 items must sell in time, or will expire before the next visit.",
    "Note: with no allowance for slow sales, the plan would pull 0 and add 6.",
  ]
}

test "the other reasons go by the slow rate" with scenarios {
  spiral = """
    "capacity": 6, "load_end": "front", "daily_sales": 1, "slow_sales": 0.5,
    "costs": \{"pulled_item": 1, "missed_sale": 3},
    "items": ["2027-01-05", "2027-01-07", "2027-01-08", "2027-01-12", "2027-01-20"],
    "fresh": [\{"expires": "2027-01-27", "count": 3}]
    """

  expect lines_for(spiral) == [
    "Pull item 1, dated 2027-01-05: already expired.",
    "Pull item 2, dated 2027-01-07: won't sell in time.",
    "Pull item 3, dated 2027-01-08: won't sell in time behind the refill.",
    "Add 2 at the front: 2 x 2027-01-27.",
    "Found 5, pull 3, keep 2, add 2. That leaves 4 of 6.",
    "Front to back: 2 x 2027-01-27, 1 x 2027-01-12, 1 x 2027-01-20.",
    "Note: 1 item must sell in time, or will expire before the next visit.",
    "Note: expected to run empty, and miss 3 sales.",
    "Note: with no allowance for slow sales, the plan would pull 3 and add 3.",
  ]
}

test "short-dated stock goes only as deep as slow sales reach" with scenarios {
  spiral = """
    "capacity": 10, "load_end": "back", "daily_sales": 1.5, "slow_sales": 0.8,
    "items": [],
    "fresh": [\{"expires": "2027-01-11", "count": 12}, \{"expires": "2027-01-13", "count": 2}]
    """

  expect lines_for(spiral) == [
    "Add 6 at the back: 4 x 2027-01-11, then 2 x 2027-01-13.",
    "Found 0, pull 0, keep 0, add 6. That leaves 6 of 10.",
    "Front to back: 4 x 2027-01-11, 2 x 2027-01-13.",
    "Note: 4 items must sell in time, or will expire before the next visit.",
    "Note: expected to run empty, and miss 4 sales.",
    "Note: with no allowance for slow sales, the plan would pull 0 and add 9.",
  ]
}

test "a slow rate of 0 leaves only what lasts until the next visit" with scenarios {
  spiral = """
    "capacity": 6, "load_end": "back", "daily_sales": 1, "slow_sales": 0,
    "items": ["2027-01-12", "2027-01-13"],
    "fresh": [\{"expires": "2027-01-12", "count": 5}]
    """

  expect lines_for(spiral) == [
    "Pull item 1, dated 2027-01-12: won't sell in time if sales are slow.",
    "Found 2, pull 1, keep 1, add 0. That leaves 1 of 6.",
    "Front to back: 1 x 2027-01-13.",
    "Note: expected to run empty, and miss 6 sales.",
    "Note: with no allowance for slow sales, the plan would pull 0 and add 4.",
  ]
}

test "a slow rate counts on sales at the weekend" with scenarios {
  friday = Visit { today: day(2), next: day(9) }
  spiral = """
    "capacity": 12, "load_end": "back", "daily_sales": 1, "slow_sales": 0.5,
    "items": ["2027-01-10"]
    """

  expect lines_for(spiral, friday) == [
    "Nothing to pull or add.",
    "Found 1, pull 0, keep 1, add 0. That leaves 1 of 12.",
    "Front to back: 1 x 2027-01-10.",
    "Note: 1 item must sell in time, or will expire before the next visit.",
    "Note: expected to run empty, and miss 6 sales.",
  ]
}

test "the cover limits spare items in front" with scenarios {
  spiral = """
    "capacity": 20, "load_end": "front", "daily_sales": 1, "busy_sales": 1.2,
    "items": ["2027-01-30", "2027-01-30"],
    "fresh": [\{"expires": "2027-02-05", "count": 20}]
    """

  expect lines_for(spiral) == [
    "Add 7 at the front: 7 x 2027-02-05.",
    "Found 2, pull 0, keep 2, add 7. That leaves 9 of 20.",
    "Front to back: 7 x 2027-02-05, 2 x 2027-01-30.",
    "Note: don't top it up, since busy sales would take only 9.",
  ]
}

test "nothing is pulled to get down to the cover" with scenarios {
  spiral = """
    "capacity": 12, "load_end": "back", "daily_sales": 0.1, "busy_sales": 0.2,
    "items": ["2027-03-01", "2027-03-01", "2027-03-01"],
    "fresh": [\{"expires": "2027-03-07", "count": 9}]
    """

  expect lines_for(spiral) == [
    "Nothing to pull or add.",
    "Found 3, pull 0, keep 3, add 0. That leaves 3 of 12.",
    "Front to back: 3 x 2027-03-01.",
    "Note: don't top it up, since busy sales would take only 2.",
  ]
}

test "the slow rate's note comes before the busy rate's" with scenarios {
  spiral = """
    "capacity": 12, "load_end": "back", "daily_sales": 1, "slow_sales": 0.5, "busy_sales": 1.3,
    "items": ["2027-01-09", "2027-01-09", "2027-01-15"],
    "fresh": [\{"expires": "2027-01-12", "count": 3}, \{"expires": "2027-01-20", "count": 12}]
    """

  expect lines_for(spiral) == [
    "Pull item 2, dated 2027-01-09: won't sell in time if sales are slow.",
    "Add 8 at the back: 1 x 2027-01-12, then 7 x 2027-01-20.",
    "Found 3, pull 1, keep 2, add 8. That leaves 10 of 12.",
    "Front to back: 1 x 2027-01-09, 1 x 2027-01-15, 1 x 2027-01-12, 7 x 2027-01-20.",
    "Note: 2 items must sell in time, or will expire before the next visit.",
    "Note: with no allowance for slow sales, the plan would pull 0 and add 7.",
    "Note: don't top it up, since busy sales would take only 10.",
  ]
}

test "the notes on the rates follow those on the items" with scenarios {
  spiral = """
    "capacity": 12, "load_end": "back", "daily_sales": 1, "slow_sales": 0.5, "busy_sales": 1,
    "items": ["2027-01-08", "2027-01-08", "2027-01-13", "2027-01-13", "2027-01-13",
              "2027-01-13", "2027-01-13", "2027-01-13", "2027-01-13"],
    "fresh": [\{"expires": "2027-02-05", "count": 12}]
    """

  expect lines_for(spiral) == [
    "Pull item 2, dated 2027-01-08: won't sell in time if sales are slow.",
    "Found 9, pull 1, keep 8, add 0. That leaves 8 of 12.",
    "Front to back: 1 x 2027-01-08, 7 x 2027-01-13.",
    "Note: 1 item must sell in time, or will expire before the next visit.",
    "Note: 1 item will last until the next visit, but may not sell.",
    "Note: with no allowance for slow sales, the plan would pull 0 and add 0.",
    "Note: don't top it up, since busy sales would take only 7.",
  ]
}
