// Runs the real main on numbers of every size.
import random { Rng }
import server/scenarios { CommandResult }
import ./files { run_with }

// Returns 0 or more, at or next to a power of ten.
fn draw_number(edit rng: Rng, most_zeros: Int) -> Int {
  10.pow(rng.between(0, most_zeros)) + rng.between(-1, 1)
}

// Only the back is drawn, since it takes seconds to fill the largest spiral at the front.
// test/large.sh does that.
test "whatever its numbers, a spiral is planned or its capacity is refused" (seed: u64)
    with scenarios {
  var rng = random.new(seed)
  capacity = draw_number(edit rng, 18) * (if rng.chance(0.1) { -1 } else { 1 })
  min_items = min(draw_number(edit rng, 18), max(capacity, 0))
  result = run_with("""
    "capacity": {capacity}, "min_items": {min_items}, "load_end": "back", "items": [],
    "daily_sales": {draw_number(edit rng, 12)},
    "fresh": [\{"expires": "9999-12-31", "count": {draw_number(edit rng, 18)}}]
    """)

  if 1 <= capacity <= 10_000 {
    expect result.exit_code == 0 and result.stdout.contains(" of {capacity}.\n")
  } else {
    complaint = "spiral-plan: \"spirals[0].capacity\": must be 1 to 10000\n"
    expect result == CommandResult { exit_code: 1, stderr: complaint }
  }
}
