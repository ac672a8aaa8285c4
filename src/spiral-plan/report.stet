// Words a machine's plan for the driver.
import printf
import refill { Plan, ShortfallReason }
import refill/driver { Batch }
import refill/inspection { Reason }
import refill/rates
import ./machine { Machine, Slot }

table explain(reason: Reason, only_if_slow: Bool) -> Str {
  :expired  | _     => "already expired"
  _         | true  => "won't sell in time if sales are slow"
  :delayed  | false => "won't sell in time behind the refill"
  :too_slow | false => "won't sell in time"
}

table explain_shortfall(reason: ShortfallReason) -> Str {
  :old_item_in_the_way => "one more in front could make an old item expire"
  :out_of_stock        => "the fresh stock ran out"
  :stock_wont_sell     => "the fresh stock that's left wouldn't safely sell in time"
}

// Plans every spiral, and returns the whole sheet.
pub fn driver_sheet(machine: Machine) -> Text {
  var sheet = "Visit on {machine.visit.today}. Next visit on {machine.visit.next}.\n"
  sheet.add("Items are numbered from the front, before any is pulled.\n")

  var pulled = 0, added = 0
  for slot in machine.slots {
    plan = refill.plan(slot.spiral, slot.stock, slot.forecast, slot.costs)
    sheet.add("\n{printf.replace_control_chars(slot.name)}\n")
    lines = instructions(plan) + summary(slot, plan) + notes(slot, plan)
    for line in lines { sheet.add("  {line}\n") }
    pulled += plan.pulled_count()
    added += plan.added.size
  }

  sheet + "\nIn all, pull {pulled} and add {added}.\n"
}

fn instructions(plan: Plan) -> List<Text> {
  steps = driver.steps_for(plan)
  var lines = steps.pulls.map(pull => {
    "Pull item {pull.number}, dated {pull.expires}: {explain(pull.reason, pull.only_if_slow)}."
  })

  if not steps.batches.is_empty() {
    order = steps.batches.map(describe).join(", then ")
    lines.push("Add {plan.added.size} at the {steps.load_end.name}: {order}.")
  }

  if lines.is_empty() { lines.push("Nothing to pull or add.") }
  lines
}

// Gives the counts, and what the driver should see in the spiral afterward.
fn summary(slot: Slot, plan: Plan) -> List<Text> {
  contents = plan.contents()
  kept = inspection.kept(plan.findings).size
  var lines: List<Text> = [
    "Found {plan.findings.size}, pull {plan.pulled_count()}, keep {kept}, add {plan.added.size}."
      + " That leaves {contents.size} of {slot.spiral.capacity}.",
  ]

  if not contents.is_empty() {
    lines.push("Front to back: {driver.batches(contents).map(describe).join(", ")}.")
  }

  lines
}

// Every note that a spiral can have is here, in the order that they're printed.
fn notes(slot: Slot, plan: Plan) -> List<Text> {
  // Unless there's a warning, nothing expires before the next visit, even if nothing sells.
  claim (any line in result { line.contains("must sell in time") })
    or every expires in plan.contents() {
      expires.day_number() >= plan.forecast.visit.next.day_number()
    }

  // A spiral that's left empty always has a note that says so.
  claim if plan.contents().is_empty() {
    any line in result {
      line.starts_with("Note: left empty") or line.starts_with("Note: expected to run empty")
    }
  }

  var lines = List<Text>()
  must_sell = plan.must_sell_count()
  if must_sell > 0 {
    lines.push(
      "Note: {must_sell.with_noun("item")} must sell in time, or will expire before the next visit."
    )
  }

  missed = plan.missed_sales()
  if missed > 0 {
    lines.push("Note: expected to run empty, and miss {describe_sales(missed)}.")
  } else if plan.added.is_empty() and plan.pulled_count() == plan.findings.size {
    lines.push("Note: left empty, so any sale will be missed.")
  }

  at_risk = plan.at_risk_count()
  if at_risk > 0 {
    lines.push(
      "Note: {at_risk.with_noun("item")} will last until the next visit, but may not sell."
    )
  }

  effects = rates.effects_on(plan, slot.spiral, slot.stock, slot.costs)
  if effects.without_slow_sales is some(other) {
    lines.push(
      "Note: with no allowance for slow sales,"
        + " the plan would pull {other.pulled} and add {other.added}."
    )
  }

  if effects.limiting_cover is some(cover) {
    lines.push("Note: don't top it up, since busy sales would take only {cover}.")
  }

  if plan.shortfall_reason() is some(reason) {
    lines.push(
      "Note: left {plan.shortfall} below its minimum of {slot.spiral.min_items},"
        + " since {explain_shortfall(reason)}."
    )
  }

  lines
}

// `with_noun` won't do here. It takes an Int, which missed sales can overflow, and it would put a
// comma in 7000, which the sheet prints without one.
fn describe_sales(count: i128) -> Text {
  if count == 1 { "1 sale" } else { "{count} sales" }
}

fn describe(batch: Batch) -> Text { "{batch.count} x {batch.expires}" }
