// Worked cases for a spiral's minimum: the top-up, and the note on a shortfall.
import server/scenarios
import ./files { empty_spiral, lines_for }

test "a top-up at the back goes above the cover" with scenarios {
  spiral = """
    "capacity": 12, "load_end": "back", "daily_sales": 0.1, "busy_sales": 0.2, "min_items": 5,
    "items": ["2027-03-01"],
    "fresh": [\{"expires": "2027-05-06", "count": 12}]
    """

  expect lines_for(spiral) == [
    "Add 4 at the back: 4 x 2027-05-06.",
    "Found 1, pull 0, keep 1, add 4. That leaves 5 of 12.",
    "Front to back: 1 x 2027-03-01, 4 x 2027-05-06.",
    "Note: don't top it up, since busy sales would take only 2.",
  ]
}

test "a top-up at the front takes the oldest stock first" with scenarios {
  spiral = """
    "capacity": 12, "load_end": "front", "daily_sales": 0.1, "busy_sales": 0.2, "min_items": 5,
    "items": ["2027-05-06"],
    "fresh": [\{"expires": "2027-03-07", "count": 2}, \{"expires": "2027-06-05", "count": 12}]
    """

  expect lines_for(spiral) == [
    "Add 4 at the front: 2 x 2027-06-05, then 2 x 2027-03-07.",
    "Found 1, pull 0, keep 1, add 4. That leaves 5 of 12.",
    "Front to back: 2 x 2027-03-07, 2 x 2027-06-05, 1 x 2027-05-06.",
    "Note: don't top it up, since busy sales would take only 2.",
  ]
}

test "a top-up may leave an old item that won't sell" with scenarios {
  spiral = """
    "capacity": 10, "load_end": "front", "daily_sales": 0.5, "min_items": 6,
    "items": ["2027-01-16", "2027-01-16"],
    "fresh": [\{"expires": "2027-03-07", "count": 10}]
    """

  expect lines_for(spiral) == [
    "Add 4 at the front: 4 x 2027-03-07.",
    "Found 2, pull 0, keep 2, add 4. That leaves 6 of 10.",
    "Front to back: 4 x 2027-03-07, 2 x 2027-01-16.",
    "Note: 1 item will last until the next visit, but may not sell.",
  ]
}

test "a top-up gets as near as the stock allows" with scenarios {
  spiral = """
    "capacity": 12, "load_end": "back", "daily_sales": 0.1, "busy_sales": 0.2, "min_items": 6,
    "items": ["2027-01-05", "2027-03-01"],
    "fresh": [\{"expires": "2027-05-06", "count": 2}]
    """

  expect lines_for(spiral) == [
    "Pull item 1, dated 2027-01-05: already expired.",
    "Add 2 at the back: 2 x 2027-05-06.",
    "Found 2, pull 1, keep 1, add 2. That leaves 3 of 12.",
    "Front to back: 1 x 2027-03-01, 2 x 2027-05-06.",
    "Note: left 3 below its minimum of 6, since the fresh stock ran out.",
  ]
}

test "a plan that reaches the minimum is left as it is" with scenarios {
  spiral = """
    "capacity": 20, "load_end": "front", "daily_sales": 1, "busy_sales": 1.2, "min_items": 6,
    "items": ["2027-01-30", "2027-01-30"],
    "fresh": [\{"expires": "2027-02-05", "count": 20}]
    """

  expect lines_for(spiral) == [
    "Add 7 at the front: 7 x 2027-02-05.",
    "Found 2, pull 0, keep 2, add 7. That leaves 9 of 20.",
    "Front to back: 7 x 2027-02-05, 2 x 2027-01-30.",
    "Note: don't top it up, since busy sales would take only 9.",
  ]
}

test "the notes on the rates compare plans with the same minimum" with scenarios {
  spiral = """
    "capacity": 12, "load_end": "back", "min_items": 8,
    "daily_sales": 0.5, "slow_sales": 0.25, "busy_sales": 0.5,
    "items": ["2027-01-08", "2027-01-08", "2027-02-15"],
    "fresh": [\{"expires": "2027-03-07", "count": 12}]
    """

  expect lines_for(spiral) == [
    "Pull item 1, dated 2027-01-08: won't sell in time if sales are slow.",
    "Pull item 2, dated 2027-01-08: won't sell in time if sales are slow.",
    "Add 7 at the back: 7 x 2027-03-07.",
    "Found 3, pull 2, keep 1, add 7. That leaves 8 of 12.",
    "Front to back: 1 x 2027-02-15, 7 x 2027-03-07.",
    "Note: with no allowance for slow sales, the plan would pull 1 and add 6.",
    "Note: don't top it up, since busy sales would take only 4.",
  ]
}

test "a top-up stops before it would push out an old item" with scenarios {
  spiral = """
    "capacity": 12, "load_end": "front", "daily_sales": 0.5, "min_items": 6,
    "items": ["2027-01-12"],
    "fresh": [\{"expires": "2027-03-07", "count": 12}]
    """

  expect lines_for(spiral) == [
    "Add 2 at the front: 2 x 2027-03-07.",
    "Found 1, pull 0, keep 1, add 2. That leaves 3 of 12.",
    "Front to back: 2 x 2027-03-07, 1 x 2027-01-12.",
    "Note: 1 item must sell in time, or will expire before the next visit.",
    "Note: left 3 below its minimum of 6, since one more in front could make an old item expire.",
  ]
}

test "a shortfall blames an old item first, with fresh stock or with none" with scenarios {
  fresh = each(`[{"expires": "2027-03-01", "count": 20}]`, "[]")
  spiral = """
    "capacity": 12, "load_end": "front", "daily_sales": 0.2, "min_items": 8,
    "items": ["2027-01-12"], "fresh": {fresh}
    """

  expect lines_for(spiral) == [
    "Nothing to pull or add.",
    "Found 1, pull 0, keep 1, add 0. That leaves 1 of 12.",
    "Front to back: 1 x 2027-01-12.",
    "Note: 1 item must sell in time, or will expire before the next visit.",
    "Note: left 7 below its minimum of 8, since one more in front could make an old item expire.",
  ]
}

test "a shortfall says when the stock that's left wouldn't sell" with scenarios {
  spiral = """
    "capacity": 12, "load_end": "back", "daily_sales": 0.1, "min_items": 6,
    "items": [],
    "fresh": [\{"expires": "2027-01-30", "count": 12}]
    """

  expect lines_for(spiral) == [
    "Add 2 at the back: 2 x 2027-01-30.",
    "Found 0, pull 0, keep 0, add 2. That leaves 2 of 12.",
    "Front to back: 2 x 2027-01-30.",
    "Note: left 4 below its minimum of 6,"
      + " since the fresh stock that's left wouldn't safely sell in time.",
  ]
}

test "the stock has run out if all that's left is a lot of none" with scenarios {
  spiral = """
    "capacity": 12, "load_end": "front", "daily_sales": 0.1, "min_items": 6,
    "items": ["2027-03-01"],
    "fresh": [\{"expires": "2027-05-06", "count": 4}, \{"expires": "2027-06-05", "count": 0}]
    """

  expect lines_for(spiral) == [
    "Add 4 at the front: 4 x 2027-05-06.",
    "Found 1, pull 0, keep 1, add 4. That leaves 5 of 12.",
    "Front to back: 4 x 2027-05-06, 1 x 2027-03-01.",
    "Note: left 1 below its minimum of 6, since the fresh stock ran out.",
  ]
}

test "it has also run out if none was given, and that note comes last" with scenarios {
  expect lines_for(empty_spiral() + `, "min_items": 1`) == [
    "Nothing to pull or add.",
    "Found 0, pull 0, keep 0, add 0. That leaves 0 of 12.",
    "Note: expected to run empty, and miss 7 sales.",
    "Note: left 1 below its minimum of 1, since the fresh stock ran out.",
  ]
}

test "a fresh item that's in the way isn't a shortfall's reason" with scenarios {
  spiral = """
    "capacity": 12, "load_end": "front", "daily_sales": 1, "min_items": 8,
    "items": [],
    "fresh": [\{"expires": "2027-01-08", "count": 2}]
    """

  expect lines_for(spiral) == [
    "Add 2 at the front: 2 x 2027-01-08.",
    "Found 0, pull 0, keep 0, add 2. That leaves 2 of 12.",
    "Front to back: 2 x 2027-01-08.",
    "Note: 2 items must sell in time, or will expire before the next visit.",
    "Note: expected to run empty, and miss 5 sales.",
    "Note: left 6 below its minimum of 8, since the fresh stock ran out.",
  ]
}

test "a spiral that's left empty is short by its whole minimum" with scenarios {
  spiral = """
    "capacity": 12, "load_end": "back", "daily_sales": 0.1, "min_items": 3,
    "items": ["2027-01-11"],
    "fresh": [\{"expires": "2027-01-15", "count": 4}]
    """

  expect lines_for(spiral) == [
    "Pull item 1, dated 2027-01-11: won't sell in time.",
    "Found 1, pull 1, keep 0, add 0. That leaves 0 of 12.",
    "Note: left empty, so any sale will be missed.",
    "Note: left 3 below its minimum of 3,"
      + " since the fresh stock that's left wouldn't safely sell in time.",
  ]
}
