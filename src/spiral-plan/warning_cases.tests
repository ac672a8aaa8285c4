// Worked cases for the sheet's warnings, run through the real main.
import server/scenarios
import ./files { empty_spiral, lines_for, run_with }

test "kept items that are safe only if they sell on time get a warning" with scenarios {
  spiral = """
    "capacity": 12, "load_end": "back", "daily_sales": 1,
    "items": ["2027-01-07", "2027-01-08", "2027-01-09"],
    "fresh": [\{"expires": "2027-01-16", "count": 12}]
    """

  expect lines_for(spiral) == [
    "Add 7 at the back: 7 x 2027-01-16.",
    "Found 3, pull 0, keep 3, add 7. That leaves 10 of 12.",
    "Front to back: 1 x 2027-01-07, 1 x 2027-01-08, 1 x 2027-01-09, 7 x 2027-01-16.",
    "Note: 3 items must sell in time, or will expire before the next visit.",
  ]
}

test "so do added ones, but not one that's dated the day of the next visit" with scenarios {
  spiral = """
    "capacity": 12, "load_end": "back", "daily_sales": 1, "slow_sales": 0.5,
    "items": ["2027-01-13"],
    "fresh": [\{"expires": "2027-01-12", "count": 3}]
    """

  expect lines_for(spiral) == [
    "Add 2 at the back: 2 x 2027-01-12.",
    "Found 1, pull 0, keep 1, add 2. That leaves 3 of 12.",
    "Front to back: 1 x 2027-01-13, 2 x 2027-01-12.",
    "Note: 2 items must sell in time, or will expire before the next visit.",
    "Note: expected to run empty, and miss 4 sales.",
    "Note: with no allowance for slow sales, the plan would pull 0 and add 3.",
  ]
}

test "a shortfall blames an old item first, with fresh stock or with none" with scenarios {
  fresh = each(`[{"expires": "2027-03-01", "count": 20}]`, "[]")
  spiral = """
    "capacity": 12, "load_end": "front", "daily_sales": 0.2, "min_items": 8,
    "items": ["2027-01-12"], "fresh": {fresh}
    """

  expect lines_for(spiral) == [
    "Nothing to pull or add.",
    "Found 1, pull 0, keep 1, add 0. That leaves 1 of 12.",
    "Front to back: 1 x 2027-01-12.",
    "Note: 1 item must sell in time, or will expire before the next visit.",
    "Note: left 7 below its minimum of 8, since one more in front could make an old item expire.",
  ]
}

test "a shortfall says when the stock that's left wouldn't sell" with scenarios {
  spiral = """
    "capacity": 12, "load_end": "back", "daily_sales": 0.1, "min_items": 6,
    "items": [],
    "fresh": [\{"expires": "2027-01-30", "count": 12}]
    """

  expect lines_for(spiral) == [
    "Add 2 at the back: 2 x 2027-01-30.",
    "Found 0, pull 0, keep 0, add 2. That leaves 2 of 12.",
    "Front to back: 2 x 2027-01-30.",
    "Note: left 4 below its minimum of 6,"
      + " since the fresh stock that's left wouldn't safely sell in time.",
  ]
}

test "the stock has run out if all that's left is a lot of none" with scenarios {
  spiral = """
    "capacity": 12, "load_end": "front", "daily_sales": 0.1, "min_items": 6,
    "items": ["2027-03-01"],
    "fresh": [\{"expires": "2027-05-06", "count": 4}, \{"expires": "2027-06-05", "count": 0}]
    """

  expect lines_for(spiral) == [
    "Add 4 at the front: 4 x 2027-05-06.",
    "Found 1, pull 0, keep 1, add 4. That leaves 5 of 12.",
    "Front to back: 4 x 2027-05-06, 1 x 2027-03-01.",
    "Note: left 1 below its minimum of 6, since the fresh stock ran out.",
  ]
}

test "it has also run out if none was given" with scenarios {
  spiral = `"capacity": 12, "load_end": "back", "daily_sales": 1, "min_items": 1, "items": []`
  expect lines_for(spiral) == [
    "Nothing to pull or add.",
    "Found 0, pull 0, keep 0, add 0. That leaves 0 of 12.",
    "Note: expected to run empty, and miss 7 sales.",
    "Note: left 1 below its minimum of 1, since the fresh stock ran out.",
  ]
}

fn empty_spiral_selling(daily_sales: Str) -> Text {
  empty_spiral(12, daily_sales) + `, "fresh": [{"expires": "2027-01-13", "count": 12}]`
}

test "a spiral that's left empty has a note, though no whole sale is expected" with scenarios {
  expect lines_for(empty_spiral_selling(each("0.142857", "0"))) == [
    "Nothing to pull or add.",
    "Found 0, pull 0, keep 0, add 0. That leaves 0 of 12.",
    "Note: left empty, so any sale will be missed.",
  ]
}

test "one a week is written 0.142858" with scenarios {
  expect lines_for(empty_spiral_selling("0.142858"))[0] == "Add 1 at the back: 1 x 2027-01-13."
}

test "a capacity outside 1 to 10000 is a mistake that names it" with scenarios {
  capacity = each("10001", "10000000000000", "0", "-1")
  result =
    run_with("\"capacity\": {capacity}, " + `"load_end": "back", "daily_sales": 0, "items": []`)
  expect result.exit_code == 1 and result.stdout == ""
  expect result.stderr.contains("capacity") and not result.stderr.contains("at least 0")
}

test "an absurd spiral is refused before it's planned" with scenarios {
  spiral = """
    "capacity": 10000000000000, "load_end": "back", "daily_sales": 1000000000000,
    "items": [],
    "fresh": [\{"expires": "2027-01-30", "count": 10000000000000}]
    """

  result = run_with(spiral)
  expect result.exit_code == 1 and result.stdout == "" and result.stderr.contains("capacity")
}

test "a capacity of 10000 is planned" with scenarios {
  expect lines_for(`"capacity": 10000, "load_end": "back", "daily_sales": 0, "items": []`) == [
    "Nothing to pull or add.",
    "Found 0, pull 0, keep 0, add 0. That leaves 0 of 10000.",
    "Note: left empty, so any sale will be missed.",
  ]
}
