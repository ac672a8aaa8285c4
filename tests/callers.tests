// What a caller could write before there were slow and busy rates, and that has to keep compiling.
import refill { Spiral }
import refill/driver { Pull }
import refill/inspection { Reason }
import ./samples { day, weekly }

table label(reason: Reason) -> Str {
  :expired  => "old"
  :too_slow => "slow"
  :delayed  => "late"
}

test "a caller needs no answer for a new reason, and no value for a new field" {
  plan = refill.plan(Spiral { capacity: 1, load_end: :back, items: [day(0)] }, [], weekly(1))
  pulls = driver.steps_for(plan).pulls
  expect pulls == [Pull { number: 1, expires: day(0), reason: :too_slow }]
  expect label(pulls[0].reason) == "slow"
}
