// Short ways to write dates and forecasts in tests. Days are counted from the visit, which is
// day 0.
import time { Date }
import refill/forecast { DailySales, Forecast, Visit }
import refill/stock { Count, Lot }

pub fn day(number: Int) -> Date {
  today = Date.of(2027, 1, 6) else panic("that's a date")
  today.plus_days(number) else panic("tests stay near today")
}

pub fn visit_again_in(days: Int) -> Visit { Visit { today: day(0), next: day(days) } }

pub fn weekly(daily_sales: DailySales) -> Forecast {
  Forecast { visit: visit_again_in(7), daily_sales }
}

pub fn slow_weekly(daily_sales: DailySales, slow_sales: DailySales) -> Forecast {
  Forecast { ..weekly(daily_sales), slow_sales }
}

pub fn busy_weekly(daily_sales: DailySales, busy_sales: DailySales) -> Forecast {
  Forecast { ..weekly(daily_sales), busy_sales }
}

pub fn lot(count: Count, expires: Int) -> Lot { Lot { expires: day(expires), count } }
