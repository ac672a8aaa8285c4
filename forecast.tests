import sim
import tasks
import ./tests/samples { busy_weekly, day, slow_weekly, weekly }

test "an item sells if its turn comes by the end of its last good day" {
  expect weekly(2).outlook(6, day(3)) == :sells
  expect weekly(2).outlook(7, day(3)) == :spoils
}

test "part of a sale isn't counted on" {
  expect weekly(0.5).outlook(1, day(1)) == :spoils
  expect weekly(0.5).outlook(1, day(2)) == :sells
  expect weekly(0.5).demand() == 3
  expect weekly(0.1).outlook(3, day(30)) == :sells
  expect weekly(0.333333).outlook(1, day(3)) == :spoils
}

test "an item that's dated today or earlier never sells, however fast sales are" {
  expect weekly(1000).outlook(1, day(each(0, -1, -400))) == :spoils
}

test "an item that won't sell may wait if it's still good on the day of the next visit" {
  expect weekly(0).outlook(1, day(6)) == :spoils
  expect weekly(0).outlook(1, day(7)) == :waits
  expect weekly(1).outlook(9, day(8)) == :waits
}

test "a caller who counts places from 0 is stopped, and isn't told that an expired item sells" {
  sim.allow_panics(1)
  place = each(0, -1)
  expect tasks.isolated(() => weekly(1).outlook(place, day(-1))) fails tasks.StopReport { .. }
}

test "the highest rate over the longest time doesn't overflow" {
  first = Date.of(0, 1, 1) else panic("that's a date")
  last = Date.of(9999, 12, 31) else panic("that's a date")
  visit = Visit { today: first, next: last }
  forecast = Forecast { visit, daily_sales: DailySales.units(Int.max_value()) }
  expect forecast.demand() > Int.max_value()
  expect forecast.outlook(Int.max_value(), last) == :sells
  expect Forecast { ..forecast, busy_sales: forecast.daily_sales }.cover() == forecast.demand() + 1
}

test "the slow rate decides what can stay, and the daily rate what's expected" {
  forecast = slow_weekly(1, 0.5)
  expect forecast.slowed().outlook(2, day(4)) == :sells
  expect forecast.slowed().outlook(3, day(4)) == :spoils
  expect forecast.slowed().outlook(50, day(7)) == :waits
  expect forecast.outlook(3, day(4)) == :sells
  expect forecast.demand() == 7
}

test "a caller whose slow rate is above the daily rate is stopped" {
  sim.allow_panics(1)
  expect tasks.isolated(() => slow_weekly(1, each(1.000001, 2))) fails tasks.StopReport { .. }
}

test "the cover is rounded up" {
  expect busy_weekly(1, 1).cover() == 7
  expect busy_weekly(1, 1.000001).cover() == 8
  expect busy_weekly(0, 0).cover() == 0
  expect weekly(1).cover() is none
}

test "a caller whose busy rate is below the daily rate is stopped" {
  sim.allow_panics(1)
  expect tasks.isolated(() => busy_weekly(1, each(0.999999, 0))) fails tasks.StopReport { .. }
}
