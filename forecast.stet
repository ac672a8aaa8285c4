// Predicts whether an item will sell before it expires, from its place in the spiral.
//
// An item is good through the day that's printed on it. The driver may come at any hour, so no
// sales are counted on for the rest of the day of the visit.

pub module

import time { Date }

// Items sold in a day, such as 0.25 for one every four days.
pub type DailySales = Decimal(6) where 0 <= it

const units_per_sale = 1_000_000

// Where an item is in a spiral. The front one is at 1.
pub type Place = Int where 1 <= it

pub data Visit { today: Date, next: Date } where today < next, "the next visit must be after today"

// The command's SpiralEntry repeats these rules, so that it can refuse a file and not panic.
pub data Forecast {
  visit: Visit,
  daily_sales: DailySales,
  slow_sales: DailySales? = none,  // decides what's safe, and is daily_sales if it's none
  busy_sales: DailySales? = none,  // limits spare items
}
  where (slow_sales else daily_sales) <= daily_sales, "slow_sales can't be above daily_sales",
    (busy_sales else daily_sales) >= daily_sales, "busy_sales can't be below daily_sales"

// What's expected to become of an item, if it's left where it is.
pub type Outlook =
  | sells   // It sells before it expires.
  | waits   // It's too far back to sell in time, but is still good at the next visit.
  | spoils  // It expires in the spiral before the next visit.

// Says whether the item at `place` has been sold by the end of a day, given by its day number.
pub spec fn Forecast.is_sold_by(self, place: Int, day: Int) -> Bool {
  days_of_sales = max(day - @visit.today.day_number(), 0)
  place * 1_000_000 <= @daily_sales.units * days_of_sales
}

// The same, at the slow rate.
pub spec fn Forecast.is_sold_slowly_by(self, place: Int, day: Int) -> Bool {
  days_of_sales = max(day - @visit.today.day_number(), 0)
  place * 1_000_000 <= (@slow_sales else @daily_sales).units * days_of_sales
}

// Says whether an item is sold by the end of its last good day even at the slow rate, or lasts
// until the next visit.
pub spec fn Forecast.is_safe(self, place: Int, expires: Date) -> Bool {
  @is_sold_slowly_by(place, expires.day_number())
    or expires.day_number() >= @visit.next.day_number()
}

// Says whether a fresh item may go in a place: it's safe there, and expected to sell by its date.
pub spec fn Forecast.sells_safely(self, place: Int, expires: Date) -> Bool {
  @is_safe(place, expires) and @is_sold_by(place, expires.day_number())
}

// Says whether an item lasts until the next visit, but is too far back to sell by its date.
pub spec fn Forecast.is_at_risk(self, place: Int, expires: Date) -> Bool {
  expires.day_number() >= @visit.next.day_number() and not @is_sold_by(place, expires.day_number())
}

// Says that each of `dates` sells safely, if they're in that order behind `ahead` other items.
pub spec fn Forecast.all_sell(self, ahead: Int, dates: [Date]) -> Bool {
  every at, expires in dates { @sells_safely(ahead + at + 1, expires) }
}

// The number of whole sales from tomorrow through the day of the next visit.
pub spec fn Forecast.expected_sales(self) -> Int {
  claim result >= 0

  @daily_sales.units * max(@visit.next.day_number() - @visit.today.day_number(), 0) / 1_000_000
}

// Says that busy sales would reach each of `count` items by the next visit, at least in part.
pub spec fn Forecast.is_within_cover(self, count: Int) -> Bool {
  busy = @busy_sales else return true
  (count - 1) * 1_000_000 < busy.units * (@visit.next.day_number() - @visit.today.day_number())
}

// Returns the whole number of sales from tomorrow through `date`, if the spiral never runs empty.
pub fn Forecast.sales_through(self, date: Date) -> i128 {
  claim result >= 0
  claim every place: Int { (place <= result) == @is_sold_by(place, date.day_number()) }

  days = time.days_between(@visit.today, date)
  if days <= 0 { return 0 }
  i128(@daily_sales.units) * days / units_per_sale
}

// Returns the number of items that it takes not to miss a sale through the day of the next visit.
pub fn Forecast.demand(self) -> i128 {
  claim result == @expected_sales()

  @sales_through(@visit.next)
}

// Returns how many items busy sales would take by the next visit, rounded up, or none if there's no
// busy rate.
pub fn Forecast.cover(self) -> i128? {
  claim (result is none) == (@busy_sales is none)
  claim if result is some(cover) {
    cover >= @expected_sales() and every count: Int { (count <= cover) == @is_within_cover(count) }
  }

  busy = try @busy_sales
  units = i128(busy.units) * time.days_between(@visit.today, @visit.next)
  (units + units_per_sale - 1) / units_per_sale
}

// Returns the forecast that expects sales to run at the slow rate.
pub fn Forecast.slowed(self) -> Forecast {
  claim every place: Place, expires: Date {
    (result.outlook(place, expires) != :spoils) == @is_safe(place, expires)
  }

  Forecast { visit: @visit, daily_sales: @slow_sales else @daily_sales }
}

// Returns the deepest place where a fresh item may go, or 0 if there's none.
pub fn Forecast.deepest_place(self, expires: Date) -> i128 {
  claim result >= 0
  claim every place: Int { (place <= result) == @sells_safely(place, expires) }

  if expires < @visit.next { @slowed().sales_through(expires) } else { @sales_through(expires) }
}

// Predicts an item's fate at `daily_sales`. For the slow rate, ask `slowed()`.
pub fn Forecast.outlook(self, place: Place, expires: Date) -> Outlook {
  claim (result == :sells) == @is_sold_by(place, expires.day_number())
  claim (result == :waits) == @is_at_risk(place, expires)
  claim if @slow_sales is none { (result != :spoils) == @is_safe(place, expires) }

  // The harms, without the rule above: counting on an item that's already past its date, or on a
  // sale where there are none.
  claim if expires.day_number() < @visit.today.day_number() { result == :spoils }
  claim if @daily_sales.units == 0 { result != :sells }

  if place <= @sales_through(expires) { return :sells }
  if time.days_between(@visit.next, expires) >= 0 { :waits } else { :spoils }
}
