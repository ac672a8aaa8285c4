import refill { Costs, End, Spiral }
import refill/stock { Lot }
import /tests/samples { day, lot, weekly }

// A spiral with room for four, which sells one a day.
fn slot_with(load_end: End, days: [Int], stock: [Lot]) -> Slot {
  spiral = Spiral { capacity: 4, load_end, items: days.map(day) }
  Slot { name: "A1", spiral, stock, forecast: weekly(1), costs: Costs {} }
}

fn plan_for(slot: Slot) -> Plan { refill.plan(slot.spiral, slot.stock, slot.forecast) }

test "each pulled item is named by its place, its date and the reason" {
  plan = plan_for(slot_with(:front, [-1, 1, 1], [lot(9, expires: 20)]))
  expect instructions(plan) == [
    "Pull item 1, dated 2027-01-05: already expired.",
    "Pull item 2, dated 2027-01-07: won't sell in time behind the refill.",
    "Pull item 3, dated 2027-01-07: won't sell in time.",
    "Add 4 at the front: 4 x 2027-01-26.",
  ]
}

test "the short dates end up in front, whichever end is loaded" {
  stock = [lot(1, expires: 1), lot(9, expires: 20)]
  expect instructions(plan_for(slot_with(:front, [], stock)))
    == ["Add 4 at the front: 3 x 2027-01-26, then 1 x 2027-01-07."]
  expect instructions(plan_for(slot_with(:back, [], stock)))
    == ["Add 4 at the back: 1 x 2027-01-07, then 3 x 2027-01-26."]
}

test "the driver is told of missed sales, and of items that may not sell" {
  busy = slot_with(:back, [9], [])
  expect summary(busy, plan_for(busy))
    == ["Found 1, pull 0, keep 1, add 0. That leaves 1 of 4.", "Front to back: 1 x 2027-01-15."]
  expect notes(busy, plan_for(busy)) == ["Note: expected to run empty, and miss 6 sales."]

  idle = Slot { ..busy, forecast: weekly(0) }
  expect notes(idle, plan_for(idle)).last()
    == "Note: 1 item will last until the next visit, but may not sell."
}

test "a name can't add lines to the sheet" {
  slot = Slot { ..slot_with(:back, [], []), name: "A1\nPull all", forecast: weekly(0) }
  expect driver_sheet(Machine { visit: slot.forecast.visit, slots: [slot] }).lines()[2..] == [
    "",
    "A1\u{FFFD}Pull all",
    "  Nothing to pull or add.",
    "  Found 0, pull 0, keep 0, add 0. That leaves 0 of 4.",
    "  Note: left empty, so any sale will be missed.",
    "",
    "In all, pull 0 and add 0.",
  ]
}
