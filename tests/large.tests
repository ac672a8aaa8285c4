// The library has no limit on capacity, so these spirals are far deeper than a file's may be.
import refill { Spiral }
import refill/driver
import refill/forecast { Forecast }
import refill/rates { Effects, Totals }
import ./samples { day, lot, slow_weekly, weekly }

// A million places, half of them with items that expire tomorrow.
fn half_full() -> Spiral {
  Spiral { capacity: 1_000_000, load_end: :back, items: List.filled(500_000, day(1)) }
}

test "a spiral of a million is filled at the back" {
  plan = refill.plan(half_full(), [lot(1_000_000_000_000, expires: 26)], weekly(1_000_000))
  expect (plan.pulled_count(), plan.added.size) == (0, 500_000)
  expect plan.must_sell_count() == 500_000
}

test "so is one with both rates, where slow sales reach half of the old items" {
  stock = [lot(1_000_000_000_000, expires: 26)]
  forecast = Forecast { ..slow_weekly(1_000_000, 250_000), busy_sales: 1_000_000 }
  plan = refill.plan(half_full(), stock, forecast)
  steps = driver.steps_for(plan)
  expect (steps.pulls.size, steps.batches.sum(batch => batch.count)) == (250_000, 750_000)
  expect rates.effects(half_full(), stock, forecast)
    == Effects { without_slow_sales: Totals { pulled: 0, added: 500_000 } }
}

test "one is topped up to a million, far above the cover" {
  spiral = Spiral { capacity: 1_000_000, load_end: :back, items: [day(54)], min_items: 1_000_000 }
  stock = [lot(1_000_000, expires: 170_000)]
  forecast = Forecast { ..slow_weekly(10, 5), busy_sales: 20 }
  plan = refill.plan(spiral, stock, forecast)
  expect (plan.pulled_count(), plan.added.size) == (0, 999_999)
  expect rates.effects(spiral, stock, forecast) == Effects {}
}
