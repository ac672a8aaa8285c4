// Plans one visit to one spiral: what to pull, and what to add. This is the library's entry point.
import time { Date }
import ./forecast { Forecast }
import ./inspection { Finding, inspect, kept }
import ./stock { Lot, count_dated, select }

pub type Capacity = Size where 1 <= it

// `items` holds each item's expiration date, from front to back.
pub data Spiral { capacity: Capacity, items: List<Date> }
  where items.size <= capacity, "has more items than its capacity"

pub data Plan {
  forecast: Forecast,
  findings: List<Finding>,  // one for each item that was in the spiral, from front to back
  added: List<Date>,        // the fresh items to load, from front to back
  leftover: List<Lot>,      // the fresh stock that stays with the driver
}

// Returns what's in the spiral when the driver leaves, from front to back.
pub fn Plan.contents(self) -> List<Date> { kept(@findings) + @added }

pub fn Plan.pulled_count(self) -> Size { @findings.count(finding => finding.verdict != :keep) }

// Returns how many sales an empty spiral is expected to miss, through the day of the next visit.
pub fn Plan.missed_sales(self) -> i128 { max(@forecast.demand() - @contents().size, 0) }

pub fn plan(spiral: Spiral, stock: [Lot], forecast: Forecast) -> Plan {
  // Every item either sells by its date, or is still good at the next visit.
  claim every at, expires in result.contents() { forecast.is_safe(at + 1, expires) }

  // The spiral isn't overfilled.
  claim result.contents().size <= spiral.capacity

  // Every old item is kept or pulled, and every fresh one is added or left over.
  claim result.findings.map(finding => finding.expires) == spiral.items
  claim result.contents().size + result.pulled_count() == spiral.items.size + result.added.size
  claim every date: Date {
    result.added.count(each => each == date) + count_dated(result.leftover, date)
      == count_dated(stock, date)
  }

  // Fresh items at the back delay nothing, so there's no choice to make: pulling one more old item
  // would make room for one fresh item at most.
  findings = inspect(spiral.items, 0, forecast)
  ahead = kept(findings).size
  fresh = select(stock, ahead, spiral.capacity - ahead, forecast)
  Plan { forecast, findings, added: fresh.added, leftover: fresh.leftover }
}

// The harm that a plan must rule out, stated day by day and without the planner's rule: an item
// that's still in the spiral on any morning up to the next visit isn't past its date.
pub proof fn nothing_expires_in_the_spiral(
  spiral: Spiral,
  stock: [Lot],
  forecast: Forecast,
  day: Int,
) {
  require forecast.visit.today.day_number() <= day <= forecast.visit.next.day_number()
  claim every at, expires in plan(spiral, stock, forecast).contents() {
    forecast.is_sold_by(at + 1, day - 1) or expires.day_number() >= day
  }
}
