import ./refill { End }
import ./tests/samples { busy_weekly, day, lot, slow_weekly, weekly }

fn empty(capacity: Size) -> Spiral { Spiral { capacity, load_end: each(End.all), items: [] } }

test "a rate that changes nothing has no effect to report" {
  forecast = each(weekly(1), slow_weekly(1, 1), slow_weekly(1, 0), busy_weekly(1, 2))
  expect effects(empty(14), [lot(20, expires: 30)], forecast) == Effects {}
}

test "the plan with no slow rate keeps the busy rate" {
  forecast = Forecast { ..slow_weekly(1, 0), busy_sales: 1 }
  expect effects(empty(20), [lot(9, expires: 6), lot(5, expires: 30)], forecast)
    == Effects { without_slow_sales: Totals { pulled: 0, added: 7 } }
}

test "the cover is reported only if it's what stopped the refill" {
  forecast = busy_weekly(1, 1)
  expect effects(empty(8), [lot(8, expires: 8)], forecast) == Effects { limiting_cover: 7 }
  expect effects(empty(7), [lot(8, expires: 8)], forecast) == Effects {}
  expect effects(empty(8), [lot(7, expires: 8)], forecast) == Effects {}
  expect effects(empty(8), [lot(8, expires: 7)], forecast) == Effects {}
}

test "nor is it reported if one more in front would put an old item at risk" {
  spiral = Spiral { capacity: 20, load_end: :front, items: [day(7)] }
  expect effects(spiral, [lot(20, expires: 30)], busy_weekly(1, 1)) == Effects {}
}

test "a huge spiral isn't filled just to learn that the cover limited it" {
  stock = [lot(Int.max_value(), expires: 2_000_000)]
  expect effects(empty(1 << 56), stock, busy_weekly(10, 20)) == Effects { limiting_cover: 140 }
}

test "the plans that are compared have the same minimum" {
  stock = [lot(20, expires: 30)]
  forecast = Forecast { ..slow_weekly(1, 0.5), busy_sales: 1 }
  expect effects(Spiral { ..empty(12), min_items: 11 }, stock, forecast)
    == Effects { limiting_cover: 7 }
  expect effects(Spiral { ..empty(12), min_items: 12 }, stock, forecast) == Effects {}
}

test "a huge minimum isn't searched for, if an old item stops the top-up" {
  spiral = Spiral { capacity: 1 << 56, load_end: :front, items: [day(6)], min_items: 1 << 56 }
  stock = [lot(Int.max_value(), expires: 2_000_000)]
  expect effects(spiral, stock, busy_weekly(10, 10), Costs { pulled_item: 100 }) == Effects {}
}
