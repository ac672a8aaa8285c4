// Worked cases for the sheet's warnings, run through the real main.
import server/scenarios
import ./one_spiral { lines_for }

test "kept items that are safe only if they sell on time get a warning" with scenarios {
  spiral = """
    "capacity": 12, "load_end": "back", "daily_sales": 1,
    "items": ["2027-01-07", "2027-01-08", "2027-01-09"],
    "fresh": [\{"expires": "2027-01-16", "count": 12}]
    """

  expect lines_for(spiral) == [
    "Add 7 at the back: 7 x 2027-01-16.",
    "Found 3, pull 0, keep 3, add 7. That leaves 10 of 12.",
    "Front to back: 1 x 2027-01-07, 1 x 2027-01-08, 1 x 2027-01-09, 7 x 2027-01-16.",
    "Note: 3 items must sell in time, or will expire before the next visit.",
  ]
}

test "so do added ones, but not one that's dated the day of the next visit" with scenarios {
  spiral = """
    "capacity": 12, "load_end": "back", "daily_sales": 1, "slow_sales": 0.5,
    "items": ["2027-01-13"],
    "fresh": [\{"expires": "2027-01-12", "count": 3}]
    """

  expect lines_for(spiral) == [
    "Add 2 at the back: 2 x 2027-01-12.",
    "Found 1, pull 0, keep 1, add 2. That leaves 3 of 12.",
    "Front to back: 1 x 2027-01-13, 2 x 2027-01-12.",
    "Note: 2 items must sell in time, or will expire before the next visit.",
    "Note: expected to run empty, and miss 4 sales.",
    "Note: with no allowance for slow sales, the plan would pull 0 and add 3.",
  ]
}
