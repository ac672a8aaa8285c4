import ./samples { day, lot, weekly }

fn loaded_at_back(capacity: Capacity, days: [Int]) -> Spiral {
  Spiral { capacity, items: days.map(day) }
}

test "fresh items go behind the kept ones, and take the room of those pulled" {
  result = plan(loaded_at_back(4, [-1, 2, 1]), [lot(9, expires: 20)], weekly(1))
  expect result.findings.map(finding => finding.verdict)
    == [:pull(:expired), :keep, :pull(:too_slow)]
  expect result.contents() == [2, 20, 20, 20].map(day)
  expect result.leftover == [lot(6, expires: 20)]
  expect result.missed_sales() == 3
}

test "fresh items that would expire behind the old ones stay with the driver" {
  result = plan(loaded_at_back(9, [30, 30, 30]), [lot(9, expires: 4)], weekly(1))
  expect result.added == [day(4)]
}

test "with no stock, the plan only pulls" {
  result = plan(loaded_at_back(4, [0, 5]), [], weekly(1))
  expect result.contents() == [day(5)]
  expect result.pulled_count() == 1
}

test "a product that doesn't sell gets no refill" {
  result = plan(loaded_at_back(4, [6, 7]), [lot(9, expires: 900)], weekly(0))
  expect result.contents() == [day(7)]
  expect result.missed_sales() == 0
}
