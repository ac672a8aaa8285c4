// Runs the real main on both sides of each limit on a spiral's capacity, minimum and rates.
import random { Rng }
import server/scenarios { CommandResult }
import ./files { empty_spiral, lines_for, run_with }

const capacity_message = `"spirals[0].capacity": must be 1 to 10000`
const two_items = `"load_end": "front", "daily_sales": 1.5, "items": ["2027-01-08", "2027-01-07"]`

fn refusal(message: Str) -> CommandResult {
  CommandResult { exit_code: 1, stderr: "spiral-plan: {message}\n" }
}

test "a capacity outside 1 to 10000 is refused, whatever the spiral holds" with scenarios {
  capacity = each(10_001, 10_000_000_000_000, 0, -1)
  spiral = each(empty_spiral(capacity, daily_sales: "0"), "\"capacity\": {capacity}, {two_items}")
  expect run_with(spiral) == refusal(capacity_message)
}

test "an absurd spiral is refused before it's planned" with scenarios {
  spiral = empty_spiral(capacity: 10_000_000_000_000, daily_sales: "1000000000000")
  fresh = `"fresh": [{"expires": "2027-01-30", "count": 10000000000000}]`
  expect run_with("{spiral}, {fresh}") == refusal(capacity_message)
}

test "a capacity of 10000 is planned" with scenarios {
  expect lines_for(empty_spiral(capacity: 10_000, daily_sales: "0")) == [
    "Nothing to pull or add.",
    "Found 0, pull 0, keep 0, add 0. That leaves 0 of 10000.",
    "Note: left empty, so any sale will be missed.",
  ]
}

test "a spiral can't start overfilled" with scenarios {
  expect run_with("\"capacity\": 1, {two_items}")
    == refusal(`"spirals[0]": has more items than its capacity`)
}

// Returns 0 or more, at or next to a power of ten.
fn draw_number(edit rng: Rng, most_zeros: Int) -> Int {
  10.pow(rng.between(0, most_zeros)) + rng.between(-1, 1)
}

// Only the back is drawn, since it takes seconds to fill the largest spiral at the front.
// test/large.sh does that.
test "whatever its numbers, a spiral is planned or its capacity is refused" (seed: u64)
    with scenarios {
  var rng = random.new(seed)
  capacity = draw_number(edit rng, 18) * (if rng.chance(0.1) { -1 } else { 1 })
  min_items = min(draw_number(edit rng, 18), max(capacity, 0))
  result = run_with("""
    "capacity": {capacity}, "min_items": {min_items}, "load_end": "back", "items": [],
    "daily_sales": {draw_number(edit rng, 12)},
    "fresh": [\{"expires": "9999-12-31", "count": {draw_number(edit rng, 18)}}]
    """)

  if 1 <= capacity <= 10_000 {
    expect result.exit_code == 0 and result.stdout.contains(" of {capacity}.\n")
  } else {
    expect result == refusal(capacity_message)
  }
}

test "any other minimum than a whole number up to the capacity is refused" with scenarios {
  (min_items, message) = each(
    ("13", `"spirals[0]": min_items can't be above capacity`),
    ("-1", `"spirals[0].min_items": must be at least 0, and not too large`),
    ("2.5", `"spirals[0].min_items": must be a whole number`),
    (`"5"`, `"spirals[0].min_items": must be a whole number`),
    ("true", `"spirals[0].min_items": must be a whole number`),
    ("null", `"spirals[0].min_items": is null`),
    ("99999999999999999999", `"spirals[0].min_items": is out of range`),
  )

  expect run_with("{empty_spiral()}, \"min_items\": {min_items}") == refusal(message)
}

test "the minimum may be 0, or the whole capacity" with scenarios {
  usual = lines_for(empty_spiral())
  expect lines_for(empty_spiral() + `, "min_items": 0`) == usual
  expect lines_for(empty_spiral() + `, "min_items": 12`)
    == usual + ["Note: left 12 below its minimum of 12, since the fresh stock ran out."]
}

test "a daily rate that's negative or too exact is refused" with scenarios {
  (daily_sales, message) = each(
    ("-1", `"spirals[0].daily_sales": must be at least 0`),
    ("0.1428571", `"spirals[0].daily_sales": must have at most 6 digits after the point`),
  )

  expect run_with(empty_spiral(12, daily_sales)) == refusal(message)
}

test "an optional rate is refused if it's out of its range, or null" with scenarios {
  (field, message) = each(
    (`"slow_sales": 1.000001`, `"spirals[0]": slow_sales can't be above daily_sales`),
    (`"slow_sales": -1`, `"spirals[0].slow_sales": must be at least 0`),
    (`"slow_sales": null`, `"spirals[0].slow_sales": is null`),
    (`"busy_sales": 0.999999`, `"spirals[0]": busy_sales can't be below daily_sales`),
  )

  expect run_with("{empty_spiral()}, {field}") == refusal(message)
}

test "all three rates may be equal" with scenarios {
  spiral = empty_spiral(capacity: 1)
  expect lines_for(spiral + `, "slow_sales": 1, "busy_sales": 1`) == lines_for(spiral)
}
