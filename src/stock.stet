// Chooses which fresh items to load.
import time { Date }
import ./forecast { Forecast }

pub type Count = Int where 0 <= it

// Fresh items that share a date.
pub data Lot { expires: Date, count: Count }

pub data Selection {
  added: List<Date>,    // from front to back
  leftover: List<Lot>,  // what stays with the driver, oldest first
}

// The number of items in `lots` that expire on `date`.
pub spec fn count_dated(lots: [Lot], date: Date) -> Int {
  lots.sum(lot => if lot.expires == date { lot.count } else { 0 })
}

// Fills up to `room` places, behind `ahead` other items. Each place gets the oldest item that will
// sell there in time, which rotates the stock and saves the later dates for the deeper places.
pub fn select(stock: [Lot], ahead: Size, room: Size, forecast: Forecast) -> Selection {
  claim result.added.size <= room
  claim every at, expires in result.added {
    forecast.is_sold_by(ahead + at + 1, expires.day_number())
  }

  claim every date: Date {
    result.added.count(each => each == date) + count_dated(result.leftover, date)
      == count_dated(stock, date)
  }

  var added = List<Date>(), leftover = List<Lot>()
  oldest_first = stock.sorted_by(lot => lot.expires)
  for at, lot in oldest_first {
    invariant added.size <= room
    invariant every date: Date {
      added.count(each => each == date) + count_dated(leftover, date)
        == count_dated(oldest_first[..at], date)
    }

    // The places that are still open, and near enough to the front for this date.
    reach = forecast.sales_through(lot.expires) - ahead
    open_places = Int(min(max(reach - added.size, 0), room - added.size))
    taken = min(lot.count, open_places)
    added.grow_by(taken, lot.expires)
    if taken < lot.count {
      leftover.push(Lot { expires: lot.expires, count: lot.count - taken })
    }
  }

  Selection { added, leftover }
}
