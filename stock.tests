import ./tests/samples { day, lot, slow_weekly, weekly }

test "the oldest stock goes first, in whatever order it's listed" {
  selection = select([lot(5, expires: 20), lot(2, expires: 10)], 0, 3, weekly(1))
  expect selection.added == [day(10), day(10), day(20)]
  expect selection.leftover == [lot(4, expires: 20)]
}

test "a short date fills only the places where it will sell" {
  selection = select([lot(5, expires: 3), lot(1, expires: 9)], 1, 10, weekly(1))
  expect selection.added == [day(3), day(3), day(9)]
  expect selection.leftover == [lot(3, expires: 3)]
}

test "stock that has expired, or expires today, is never loaded" {
  stock = [lot(2, expires: -1), lot(2, expires: 0)]
  expect select(stock, 0, 10, weekly(100)) == Selection { added: [], leftover: stock }
}

test "an item that would last until the next visit but never sell isn't loaded" {
  expect select([lot(10, expires: 8)], 0, 10, weekly(0.25)).added == [day(8), day(8)]
}

test "lots may be empty, share a date or be huge" {
  stock = [lot(0, expires: 9), lot(1, expires: 9), lot(Int.max_value(), expires: 9)]
  selection = select(stock, 0, 3, weekly(1))
  expect selection.added == [day(9), day(9), day(9)]
  expect selection.leftover == [lot(Int.max_value() - 2, expires: 9)]
}

test "a date before the next visit goes only as deep as slow sales reach" {
  stock = [lot(9, expires: 6), lot(9, expires: 7)]
  expect select(stock, 0, 10, slow_weekly(1, 0.5)).added == [6, 6, 6, 7, 7, 7, 7].map(day)
  expect select(stock, 0, 10, slow_weekly(1, 0)).added == List.filled(7, day(7))
}
