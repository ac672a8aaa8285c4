// Why giving each place the oldest item that sells there fills as many places as any order could.
part of stock

proof fn no_row_is_longer(
  stock: [Lot],
  added: [Date],
  leftover: [Lot],
  ahead: Int,
  room: Int,
  forecast: Forecast,
) {
  require passes_over_none(added, leftover, ahead, room, forecast), added.size <= room
  require every date: Date {
    added.count(each => each == date) + count_dated(leftover, date) == count_dated(stock, date)
  }

  claim added.size == room or sells_at_most(stock, ahead, added.size, forecast)

  if added.size < room {
    prove every row: Row {
      if is_in_stock(row.dates, stock) and forecast.all_sell(ahead, row.dates) {
        row.dates.size <= added.size
      }
    } by {
      deep_places_use_up_the_stock(row.dates, added, leftover, ahead, room, added.size, forecast)
    }
  }
}

// Nothing that's left over would sell behind the first `cut` places. Move the cut forward as far as
// that stays true. Then every item that would sell behind it is already there in `added`, so
// `other` has no more to put there.
proof fn deep_places_use_up_the_stock(
  other: [Date],
  added: [Date],
  leftover: [Lot],
  ahead: Int,
  room: Int,
  cut: Int,
  forecast: Forecast,
) {
  require passes_over_none(added, leftover, ahead, room, forecast), 0 <= cut <= added.size < room
  require every lot in leftover { not forecast.sells_safely(ahead + cut + 1, lot.expires) }

  require forecast.all_sell(ahead, other)
  require every date: Date {
    other.count(each => each == date)
      <= added.count(each => each == date) + count_dated(leftover, date)
  }

  decreases cut
  claim other.size <= added.size

  if other.size <= cut { return }
  if cut > 0 and not leftover.any(lot => forecast.sells_safely(ahead + cut, lot.expires)) {
    deep_places_use_up_the_stock(other, added, leftover, ahead, room, cut - 1, forecast)
    return
  }

  // What `other` has behind the cut would sell there.
  prove every date in other[cut..] { forecast.sells_safely(ahead + cut + 1, date) }

  // What `added` has before the cut wouldn't.
  prove every date in added[..cut] { not forecast.sells_safely(ahead + cut + 1, date) }
  prove every date: Date {
    other[cut..].count(each => each == date) <= added[cut..].count(each => each == date)
  } by {
    if forecast.sells_safely(ahead + cut + 1, date) { prove count_dated(leftover, date) == 0 }
  }

  fewer_of_each_date(other[cut..], added[cut..])
}

proof fn fewer_of_each_date(few: [Date], many: [Date]) {
  require every date: Date {
    few.count(each => each == date) <= many.count(each => each == date)
  }

  decreases few.size
  claim few.size <= many.size

  last = few.last() else return
  if many.find_where(each => each == last) is some(at) {
    fewer_of_each_date(few[..few.size - 1], many.without(at))
  }
}
