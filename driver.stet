// Turns a plan into the steps that the sheet prints, and proves that they lead to its contents.

pub module

import time { Date }
import ./forecast { Forecast }
import ./inspection { Finding, Reason, kept }
import ./refill { Costs, End, Plan, Spiral }
import ./stock { Lot }

// `number` counts from 1 at the front, before any item is pulled.
pub data Pull { number: Size, expires: Date, reason: Reason, only_if_slow: Bool = false }

pub spec fn Pull.finding(self) -> Finding {
  Finding { expires: @expires, verdict: :pull(@reason), only_if_slow: @only_if_slow }
}

// Neighboring items that share a date.
pub data Batch { count: Size, expires: Date }

// The driver makes all the pulls, and then loads the batches in this order.
pub data Steps { pulls: List<Pull>, load_end: End, batches: List<Batch> }

// The next four say what a driver's hands do to a spiral. They know nothing of plans.

// Takes out the items that have these numbers. The others close up.
pub spec fn after_pulling(items: [Date], numbers: [Size]) -> [Date] {
  last = items.last() else return []
  in_front = after_pulling(items[..items.size - 1], numbers)
  if any number in numbers { number == items.size } { in_front } else { in_front + [last] }
}

// Pushes fresh items in at one end, one at a time.
pub spec fn after_loading(items: [Date], end: End, fresh: [Date]) -> [Date] {
  last = fresh.last() else return items
  so_far = after_loading(items, end, fresh[..fresh.size - 1])
  match end {
    :front => [last] + so_far
    :back => so_far + [last]
  }
}

pub spec fn unpacked(batches: [Batch]) -> [Date] {
  batches.flat_map(batch => range_list(0, batch.count).map(_ => batch.expires))
}

pub spec fn after_steps(items: [Date], steps: Steps) -> [Date] {
  remaining = after_pulling(items, steps.pulls.map(pull => pull.number))
  after_loading(remaining, steps.load_end, unpacked(steps.batches))
}

pub fn steps_for(plan: Plan) -> Steps {
  claim after_steps(plan.findings.map(finding => finding.expires), result) == plan.contents()
  claim result.load_end == plan.load_end

  // Each pull gives the date that the driver will find there, and the plan's reason.
  claim every pull in result.pulls { plan.findings.get(pull.number - 1) == pull.finding() }

  // The pulls run from front to back, so no item is named twice. No batch is empty.
  claim every at in 1..result.pulls.size { result.pulls[at - 1].number < result.pulls[at].number }
  claim every batch in result.batches { batch.count > 0 }

  proof loading_joins(kept(plan.findings), plan.loading_order())
  Steps {
    pulls: pulls(plan.findings),
    load_end: plan.load_end,
    batches: batches(plan.loading_order()),
  }
}

fn pulls(findings: [Finding]) -> List<Pull> {
  claim after_pulling(findings.map(finding => finding.expires), result.map(pull => pull.number))
    == kept(findings)
  claim every at in 1..result.size { result[at - 1].number < result[at].number }

  var pulls = List<Pull>()
  for at, finding in findings {
    invariant every pull in pulls { 1 <= pull.number <= at }
    invariant every pull in pulls { findings.get(pull.number - 1) == pull.finding() }
    invariant every i in 0..at {
      (findings[i].verdict != :keep) == any pull in pulls { pull.number == i + 1 }
    }

    if finding.verdict is :pull(reason) {
      only_if_slow = finding.only_if_slow
      pulls.push(Pull { number: at + 1, expires: finding.expires, reason, only_if_slow })
    }
  }

  proof pulling_leaves_the_kept(findings, pulls.map(pull => pull.number))
  pulls
}

pub fn batches(dates: [Date]) -> List<Batch> {
  claim unpacked(result) == dates
  claim every batch in result { batch.count > 0 }

  var batches = List<Batch>()
  for at, expires in dates {
    invariant unpacked(batches) == dates[..at]

    if batches.last()?.expires == expires {
      spec before = batches
      batches[batches.size - 1].count += 1
      prove before == before[..before.size - 1] + [before[before.size - 1]]
      prove batches == before[..before.size - 1] + [batches[before.size - 1]]
    } else {
      batches.push(Batch { count: 1, expires })
    }
  }

  batches
}

// The harm that the steps must rule out, for a driver who never sees the plan behind them: an
// overfilled spiral, or an item that's past its date on any morning up to the next visit.
pub proof fn following_the_steps_is_safe(
  spiral: Spiral,
  stock: [Lot],
  forecast: Forecast,
  costs: Costs,
  day: Int,
) {
  require forecast.visit.today.day_number() <= day <= forecast.visit.next.day_number()
  claim if refill.plan(spiral, stock, forecast, costs) returns plan and plan.contents() returns _ {
    left = after_steps(spiral.items, steps_for(plan))
    left.size <= spiral.capacity and every at, expires in left {
      forecast.is_sold_by(at + 1, day - 1) or expires.day_number() >= day
    }
  }
}

proof fn loading_joins(items: [Date], fresh: [Date]) {
  claim after_loading(items, :front, fresh) == fresh.reversed() + items
  claim after_loading(items, :back, fresh) == items + fresh
}

proof fn pulling_leaves_the_kept(findings: [Finding], numbers: [Size]) {
  require every at, finding in findings {
    (finding.verdict != :keep) == any number in numbers { number == at + 1 }
  }

  claim after_pulling(findings.map(finding => finding.expires), numbers)
    == findings.filter(finding => finding.verdict == :keep).map(finding => finding.expires)
}
