// Worked cases for the notes that any spiral can have, whatever its optional fields.
import server/scenarios
import ./files { empty_spiral, lines_for }
import /tests/samples { visit_again_in }

test "kept items that are safe only if they sell on time get a warning" with scenarios {
  spiral = """
    "capacity": 12, "load_end": "back", "daily_sales": 1,
    "items": ["2027-01-07", "2027-01-08", "2027-01-09"],
    "fresh": [\{"expires": "2027-01-16", "count": 12}]
    """

  expect lines_for(spiral) == [
    "Add 7 at the back: 7 x 2027-01-16.",
    "Found 3, pull 0, keep 3, add 7. That leaves 10 of 12.",
    "Front to back: 1 x 2027-01-07, 1 x 2027-01-08, 1 x 2027-01-09, 7 x 2027-01-16.",
    "Note: 3 items must sell in time, or will expire before the next visit.",
  ]
}

test "so do added ones, but not one that's dated the day of the next visit" with scenarios {
  spiral = """
    "capacity": 12, "load_end": "back", "daily_sales": 1, "slow_sales": 0.5,
    "items": ["2027-01-13"],
    "fresh": [\{"expires": "2027-01-12", "count": 3}]
    """

  expect lines_for(spiral) == [
    "Add 2 at the back: 2 x 2027-01-12.",
    "Found 1, pull 0, keep 1, add 2. That leaves 3 of 12.",
    "Front to back: 1 x 2027-01-13, 2 x 2027-01-12.",
    "Note: 2 items must sell in time, or will expire before the next visit.",
    "Note: expected to run empty, and miss 4 sales.",
    "Note: with no allowance for slow sales, the plan would pull 0 and add 3.",
  ]
}

fn empty_spiral_selling(daily_sales: Str) -> Text {
  empty_spiral(12, daily_sales) + `, "fresh": [{"expires": "2027-01-13", "count": 12}]`
}

test "a spiral that's left empty has a note, though no whole sale is expected" with scenarios {
  expect lines_for(empty_spiral_selling(each("0.142857", "0"))) == [
    "Nothing to pull or add.",
    "Found 0, pull 0, keep 0, add 0. That leaves 0 of 12.",
    "Note: left empty, so any sale will be missed.",
  ]
}

test "one a week is written 0.142858" with scenarios {
  expect lines_for(empty_spiral_selling("0.142858"))[0] == "Add 1 at the back: 1 x 2027-01-13."
}

test "missed sales have no commas, even if there are too many for an Int" with scenarios {
  expect lines_for(empty_spiral(daily_sales: "1000")).last()
    == "Note: expected to run empty, and miss 7000 sales."
  expect lines_for(empty_spiral(daily_sales: "9000000000000"), visit_again_in(2_000_000)).last()
    == "Note: expected to run empty, and miss 18000000000000000000 sales."
}
