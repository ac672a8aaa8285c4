// Chooses which fresh items to load.

pub module

import time { Date }
import ./forecast { Forecast }

part proofs/stock

pub type Count = Int where 0 <= it

// Fresh items that share a date.
pub data Lot { expires: Date, count: Count }

pub data Selection {
  added: List<Date>,    // from front to back
  leftover: List<Lot>,  // what stays with the driver, oldest first
}

// The number of items in `lots` that expire on `date`.
pub spec fn count_dated(lots: [Lot], date: Date) -> Int {
  lots.sum(lot => if lot.expires == date { lot.count } else { 0 })
}

// Says that `dates` could all be taken from `stock`.
pub spec fn is_in_stock(dates: [Date], stock: [Lot]) -> Bool {
  every date: Date {
    dates.count(each => each == date) <= count_dated(stock, date)
  }
}

// Says that an item is left over only if each of the `room` places where it would sell safely has
// been given to one that's at least as old.
pub spec fn passes_over_none(
  added: [Date],
  leftover: [Lot],
  ahead: Int,
  room: Int,
  forecast: Forecast,
) -> Bool {
  every lot in leftover {
    lot.count > 0 and every at in 0..room {
      if forecast.sells_safely(ahead + at + 1, lot.expires) {
        at < added.size and added[at].day_number() <= lot.expires.day_number()
      }
    }
  }
}

// Says that some item in `stock` would sell safely, behind `ahead` others.
pub spec fn has_one_to_sell(stock: [Lot], ahead: Int, forecast: Forecast) -> Bool {
  any lot in stock {
    lot.count > 0 and forecast.sells_safely(ahead + 1, lot.expires)
  }
}

pub spec data Row { dates: [Date] }

// Says that no way to load `stock` behind `ahead` other items safely sells more than `count`.
pub spec fn sells_at_most(stock: [Lot], ahead: Int, count: Int, forecast: Forecast) -> Bool {
  opaque
  every row: Row {
    if is_in_stock(row.dates, stock) and forecast.all_sell(ahead, row.dates) {
      row.dates.size <= count
    }
  }
}

// Fills up to `room` places, behind `ahead` other items. Each place gets the oldest item that will
// sell there safely, which rotates the stock and saves the later dates for the deeper places.
pub fn select(stock: [Lot], ahead: Size, room: Size, forecast: Forecast) -> Selection {
  claim result.added.size <= room
  claim forecast.all_sell(ahead, result.added)
  claim every date: Date {
    result.added.count(each => each == date) + count_dated(result.leftover, date)
      == count_dated(stock, date)
  }

  claim passes_over_none(result.added, result.leftover, ahead, room, forecast)
  claim result.added.size == room or sells_at_most(stock, ahead, result.added.size, forecast)
  claim if room > 0 and has_one_to_sell(stock, ahead, forecast) { result.added.size > 0 }

  var added = List<Date>(), leftover = List<Lot>()
  oldest_first = stock.sorted_by(lot => lot.expires)
  for at, lot in oldest_first {
    invariant added.size <= room
    invariant every date: Date {
      added.count(each => each == date) + count_dated(leftover, date)
        == count_dated(oldest_first[..at], date)
    }

    // The lots come oldest first, so no item is placed ahead of an older one that's passed over.
    invariant passes_over_none(added, leftover, ahead, room, forecast)
    invariant every date in added {
      every later in oldest_first[at..] { date.day_number() <= later.expires.day_number() }
    }

    // The places that are still open, and near enough to the front for this date.
    reach = forecast.deepest_place(lot.expires) - ahead
    open_places = Int(min(max(reach - added.size, 0), room - added.size))
    taken = min(lot.count, open_places)
    added.grow_by(taken, lot.expires)
    if taken < lot.count {
      leftover.push(Lot { expires: lot.expires, count: lot.count - taken })
    }
  }

  proof no_row_is_longer(stock, added, leftover, ahead, room, forecast)
  Selection { added, leftover }
}
