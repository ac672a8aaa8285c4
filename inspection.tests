import ./tests/samples { day, slow_weekly, weekly }

// Judges items that expire on these days, at one sale a day.
fn verdicts(days: [Int], fresh_ahead: Size = 0) -> List<Verdict> {
  inspect(days.map(day), fresh_ahead, weekly(1)).map(finding => finding.verdict)
}

expect verdicts([]) == []
expect verdicts([1, 2, 3]) == [:keep, :keep, :keep]
expect verdicts([-1, 0, 1]) == [:pull(:expired), :pull(:too_slow), :keep]

test "a short-dated item behind long-dated ones is pulled" {
  expect verdicts([30, 30, 2, 3]) == [:keep, :keep, :pull(:too_slow), :keep]
}

test "pulling one item saves those behind it" {
  expect verdicts([1, 1, 2, 3]) == [:keep, :pull(:too_slow), :keep, :keep]
}

test "fresh items in front make a safe item unsafe" {
  expect verdicts([3, 3, 3], fresh_ahead: 1) == [:keep, :keep, :pull(:delayed)]
  expect verdicts([1, 2, 3], fresh_ahead: 2) == [:pull(:delayed), :pull(:delayed), :keep]
}

test "the refill isn't blamed for an item that would have been pulled anyway" {
  expect verdicts([1, 1], fresh_ahead: 1) == [:pull(:delayed), :pull(:too_slow)]
}

test "no delay spoils an item that lasts until the next visit" {
  expect verdicts([6, 7], fresh_ahead: 50) == [:pull(:delayed), :keep]
}

test "items are judged at the slow rate, and so is what would have stayed with no refill" {
  findings = inspect([1, 2, 4, 7].map(day), 1, slow_weekly(1, 0.5))
  expect findings.map(finding => finding.verdict)
    == [:pull(:too_slow), :pull(:delayed), :keep, :keep]
}

test "slow sales are blamed only if the item would sell as expected, behind the refill" {
  findings = inspect([-1, 1, 2, 3, 6, 7].map(day), 2, slow_weekly(1, 0.5))
  expect findings.map(finding => (finding.verdict, finding.only_if_slow)) == [
    (:pull(:expired), false),
    (:pull(:too_slow), false),
    (:pull(:delayed), false),
    (:pull(:too_slow), true),
    (:keep, false),
    (:keep, false),
  ]
}

test "the room in front is what the tightest kept item allows" {
  findings = inspect([-1, 5, 4, 7].map(day), 0, weekly(1))
  expect room_in_front(findings, 9, weekly(1)) == 2
  expect room_in_front(findings, 1, weekly(1)) == 1
  expect room_in_front(findings, 9, slow_weekly(1, 0.5)) == 0
  expect room_in_front(findings, 9, slow_weekly(1, 0)) < 0
}
