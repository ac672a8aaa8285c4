// Decides which of the items that are already in a spiral have to come out.

pub module

import time { Date }
import ./driver { after_pulling }
import ./forecast { Forecast }

part proofs/inspection

// Why an item isn't safe at the slow rate.
pub type Reason =
  | expired   // It's already past its date.
  | too_slow  // It would expire unsold before the next visit, even with no refill.
  | delayed   // It was safe, until fresh items were to go in front of it.

pub type Verdict = keep | pull(Reason)

// An item that the driver finds in the spiral, and what to do with it.
// `only_if_slow` marks a pulled item that would have sold by its date at `daily_sales`. It isn't a
// case of Reason, since a new case would break every caller that matches on one.
pub data Finding { expires: Date, verdict: Verdict, only_if_slow: Bool = false }

pub spec fn count_kept(findings: [Finding]) -> Int {
  findings.count(finding => finding.verdict == :keep)
}

// Says that the kept items are in `dates` in their old order, with no gaps, behind `ahead` others.
pub spec fn keeps_in_order(findings: [Finding], ahead: Int, dates: [Date]) -> Bool {
  every at, finding in findings {
    finding.verdict != :keep or dates.get(ahead + count_kept(findings[..at])) == finding.expires
  }
}

// Returns the dates of the items that stay, from front to back.
pub fn kept(findings: [Finding]) -> List<Date> {
  claim result.size == count_kept(findings)
  claim keeps_in_order(findings, 0, result)

  prove every at, finding in findings {
    if finding.verdict == :keep {
      findings.filter(each => each.verdict == :keep).get(count_kept(findings[..at])) == finding
    }
  } by {
    filter_join(findings[..at], findings[at..], each => each.verdict == :keep)
    filter_join([finding], findings[at + 1..], each => each.verdict == :keep)
  }

  findings.filter(finding => finding.verdict == :keep).map(finding => finding.expires)
}

// Says that each pulled item would have spoiled, behind the fresh and kept items in front of it.
pub spec fn pulls_only_unsafe(findings: [Finding], fresh_ahead: Int, forecast: Forecast) -> Bool {
  every at, finding in findings {
    place = fresh_ahead + count_kept(findings[..at]) + 1
    finding.verdict == :keep or not forecast.is_safe(place, finding.expires)
  }
}

// Says the reverse: each kept item is safe, behind the fresh and kept items in front of it.
pub spec fn keeps_only_safe(findings: [Finding], fresh_ahead: Int, forecast: Forecast) -> Bool {
  every at, finding in findings {
    place = fresh_ahead + count_kept(findings[..at]) + 1
    finding.verdict != :keep or forecast.is_safe(place, finding.expires)
  }
}

// How many of `items` stay behind `ahead` fresh ones, if each stays whenever it safely can.
pub spec fn most_kept(items: [Date], ahead: Int, forecast: Forecast) -> Int {
  claim 0 <= result <= items.size

  last = items.last() else return 0
  in_front = most_kept(items[..items.size - 1], ahead, forecast)
  if forecast.is_safe(ahead + in_front + 1, last) { in_front + 1 } else { in_front }
}

// Says that each pull gives the true reason: the refill is blamed only for an item that would have
// stayed without it.
pub spec fn gives_true_reasons(findings: [Finding], items: [Date], forecast: Forecast) -> Bool {
  every at, finding in findings {
    if finding.verdict is :pull(reason) {
      place_with_no_refill = most_kept(items[..min(at, items.size)], 0, forecast) + 1
      (reason == :delayed) == forecast.is_safe(place_with_no_refill, finding.expires)
        and (reason == :expired)
          == (finding.expires.day_number() < forecast.visit.today.day_number())
    }
  }
}

// Says that slow sales are blamed for just those pulled items that would sell at `daily_sales`,
// behind the fresh and kept items in front of them.
pub spec fn blames_slow_sales_truly(
  findings: [Finding],
  fresh_ahead: Int,
  forecast: Forecast,
) -> Bool {
  every at, finding in findings {
    place = fresh_ahead + count_kept(findings[..at]) + 1
    finding.only_if_slow
      == (finding.verdict != :keep and forecast.is_sold_by(place, finding.expires.day_number()))
  }
}

// Says that two inspections of a spiral pull the same items, whatever their reasons.
pub spec fn pull_the_same(ours: [Finding], theirs: [Finding]) -> Bool {
  ours.size == theirs.size
    and every at in 0..ours.size { (ours[at].verdict == :keep) == (theirs[at].verdict == :keep) }
}

// Returns the deepest place where an old item is safe, or 0 if there's none. All that this module
// decides about safety goes by it.
fn deepest_safe_place(expires: Date, forecast: Forecast) -> i128 {
  claim result >= 0
  claim every place in 1..=Int.max_value() { (place <= result) == forecast.is_safe(place, expires) }

  // An item that lasts until the next visit is safe anywhere.
  if expires >= forecast.visit.next { return Int.max_value() }
  forecast.slowed().sales_through(expires)
}

// Judges `items`, which run from front to back, given that `fresh_ahead` new ones will go in front
// of them. Pulling an item moves the rest forward, which may save them.
pub fn inspect(items: [Date], fresh_ahead: Size, forecast: Forecast) -> List<Finding> {
  claim result.map(finding => finding.expires) == items
  claim every at, expires in kept(result) { forecast.is_safe(fresh_ahead + at + 1, expires) }
  claim pulls_only_unsafe(result, fresh_ahead, forecast)
  claim keeps_only_safe(result, fresh_ahead, forecast)
  claim count_kept(result) == most_kept(items, fresh_ahead, forecast)
  claim gives_true_reasons(result, items, forecast)
  claim blames_slow_sales_truly(result, fresh_ahead, forecast)

  var findings = List<Finding>(), kept_so_far = 0, kept_with_no_refill = 0
  for at, expires in items {
    invariant findings.map(finding => finding.expires) == items[..at]
    invariant kept_so_far == kept(findings).size
    invariant every i, date in kept(findings) { forecast.is_safe(fresh_ahead + i + 1, date) }
    invariant pulls_only_unsafe(findings, fresh_ahead, forecast)
    invariant keeps_only_safe(findings, fresh_ahead, forecast)
    invariant kept_so_far == most_kept(items[..at], fresh_ahead, forecast)
    invariant kept_with_no_refill == most_kept(items[..at], 0, forecast)
    invariant gives_true_reasons(findings, items, forecast)
    invariant blames_slow_sales_truly(findings, fresh_ahead, forecast)

    place = fresh_ahead + kept_so_far + 1
    deepest = deepest_safe_place(expires, forecast)
    was_safe = kept_with_no_refill + 1 <= deepest
    is_safe = place <= deepest
    if was_safe { kept_with_no_refill += 1 }
    if is_safe { kept_so_far += 1 }

    verdict: Verdict = if is_safe {
      :keep
    } else if was_safe {
      :pull(:delayed)
    } else if expires < forecast.visit.today {
      :pull(:expired)
    } else {
      :pull(:too_slow)
    }

    only_if_slow = not is_safe and forecast.outlook(place, expires) == :sells
    findings.push(Finding { expires, verdict, only_if_slow })
  }

  findings
}

// Returns how many fresh items, up to `wanted`, can go in front with every kept item still safe.
// It's negative if one isn't safe even with none in front.
internal fn room_in_front(findings: [Finding], wanted: Size, forecast: Forecast) -> Int {
  claim result <= wanted
  claim every ahead in 0..=wanted {
    (ahead <= result) == keeps_only_safe(findings, ahead, forecast)
  }

  var room = Int(wanted), kept_so_far = 0
  for at, finding in findings {
    invariant kept_so_far == count_kept(findings[..at]) and -at <= room <= wanted
    invariant every ahead in 0..=wanted {
      (ahead <= room) == keeps_only_safe(findings[..at], ahead, forecast)
    }

    if finding.verdict != :keep { continue }
    kept_so_far += 1
    room = Int(min(deepest_safe_place(finding.expires, forecast) - kept_so_far, room))
  }

  room
}

// No other choice of pulls safely keeps more, behind as many fresh items or behind more.
pub proof fn no_choice_keeps_more(
  items: [Date],
  pulled: [Size],
  ahead: Int,
  other_ahead: Int,
  forecast: Forecast,
) {
  require ahead <= other_ahead
  require every at, expires in after_pulling(items, pulled) {
    forecast.is_safe(other_ahead + at + 1, expires)
  }

  claim after_pulling(items, pulled).size <= most_kept(items, ahead, forecast)

  if items.size > 0 {
    no_choice_keeps_more(items[..items.size - 1], pulled, ahead, other_ahead, forecast)
  }
}

pub proof fn delay_saves_nothing(items: [Date], ahead: Int, forecast: Forecast) {
  claim most_kept(items, ahead + 1, forecast) <= most_kept(items, ahead, forecast)
}
