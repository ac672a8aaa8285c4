// A driver who has only the printed sheet follows it, line by line, on generated machines. This
// covers what the proofs don't: reading the file, and wording the steps.
import random
import time { Date }
import server/scenarios
import ./files { file_with, run_on }
import /tests/samples { day, visit_again_in }
import /tests/worlds { Rate, World, day_number, full_size_world, million, with_minimum, with_rates }

fn rate_field(name: Str, rate: Rate?) -> Text {
  millionths = rate else return ""
  "\"{name}\": {millionths / million}.{(millionths % million).zero_pad(6)},"
}

fn entry(name: Str, world: World) -> Text {
  items = world.items.map(expires => "\"{day(expires)}\"")
  fresh =
    world.stock.map(each => "\{\"expires\": \"{day(each.expires)}\", \"count\": {each.count}}")
  """
    \{"name": "{name}", "capacity": {world.capacity}, "load_end": "{world.load_end.name}",
     {rate_field("daily_sales", world.daily_rate)}
     {rate_field("slow_sales", world.slow_rate)} {rate_field("busy_sales", world.busy_rate)}
     {if world.min_items > 0 { "\"min_items\": {world.min_items}," } else { "" }}
     "items": [{items.join(", ")}], "fresh": [{fresh.join(", ")}],
     "costs": \{"pulled_item": {world.pulled_item}, "missed_sale": {world.missed_sale}}}
    """
}

// Returns the parts of `line` that stand where `pattern` has a *, or none if it doesn't match.
fn blanks(line: Str, pattern: Str) -> List<Text>? {
  pieces = pattern.split('*').list()
  var rest = try line.strip_prefix(pieces[0]), found = List<Text>()
  for piece in pieces[1..] {
    (blank, after) = rest.cut_text(piece)
    found.push(blank)
    rest = try after
  }

  if rest.is_empty() { found } else { none }
}

fn read_number(text: Str) -> Int { text.to_int() else panic("{text} isn't a number") }

fn read_date(text: Str) -> Int {
  day_number(Date.parse(text) else panic("{text} isn't a date"))
}

// Reads "2 x 2027-01-10, then 5 x 2027-01-27" as seven dates.
fn read_batches(text: Str, separator: Str) -> List<Int> {
  var dates = List<Int>()
  for batch in text.split_text(separator) {
    (count, some(date)) = batch.cut_text(" x ") else panic("{batch} isn't a batch")
    expect read_number(count) > 0
    dates.grow_by(read_number(count), read_date(date))
  }

  dates
}

// The first reason that's true of a pulled item, which would have had `ahead` others in front of
// it. A refill is blamed only if the item could have stayed.
fn true_reason(world: World, at: Int, ahead: Int) -> Str {
  slow = world.slowed()
  var with_no_refill = List<Int>()
  for expires in world.items[..at] {
    if slow.play(with_no_refill + [expires]) is not none { with_no_refill.push(expires) }
  }

  if world.items[at] < 0 { return "already expired" }
  if not world.is_at_risk(ahead, world.items[at]) { return "won't sell in time if sales are slow" }
  if slow.play(with_no_refill + [world.items[at]]) is none { return "won't sell in time" }
  "won't sell in time behind the refill"
}

data Outcome { contents: List<Int>, pulled: Int = 0, added: Int = 0 }

// Does what the lines say, in their order, and expects each to be possible when it comes.
fn follow(world: World, instructions: [Str]) -> Outcome {
  var done = Outcome { contents: world.items }, van = copy world.stock, last_number = 0
  if instructions == ["  Nothing to pull or add."] { return done }

  expect not instructions.is_empty()
  refill_in_front = blanks(instructions[instructions.size - 1], "  Add * at the front: *.")
  fresh_ahead = refill_in_front.map(parts => read_number(parts[0])) else 0
  for line in instructions {
    if blanks(line, "  Pull item *, dated *: *.") is some([number, date, reason]) {
      expect done.added == 0 and read_number(number) > last_number
      last_number = read_number(number)
      kept_ahead = last_number - 1 - done.pulled
      expect done.contents.remove(kept_ahead) == read_date(date)
      expect reason == true_reason(world, last_number - 1, fresh_ahead + kept_ahead)
      done.pulled += 1
      continue
    }

    some([count, end, batches]) = blanks(line, "  Add * at the *: *.") else {
      panic("the driver can't follow {line}")
    }

    expect end == world.load_end.name
    for expires in read_batches(batches, ", then ") {
      edit carton = van.first_where(each => each.expires == expires and each.count > 0) else {
        panic("the driver has no item for {line}")
      }

      carton.count -= 1
      done.contents.insert(if end == "front" { 0 } else { done.contents.size }, expires)
      done.added += 1
      expect done.contents.size <= world.capacity
    }

    expect done.added == read_number(count)
  }

  done
}

// The first reason that's true of a shortfall. The fresh items are played as ones that can't
// expire, so that only a kept item can be blamed.
fn true_shortfall_reason(world: World, done: Outcome) -> Str {
  if world.load_end == :front {
    pushed_back = List.filled(done.added + 1, world.next_visit) + done.contents[done.added..]
    if world.slowed().play(pushed_back) is none {
      return "one more in front could make an old item expire"
    }
  }

  if world.stock.sum(carton => carton.count) == done.added { return "the fresh stock ran out" }
  "the fresh stock that's left wouldn't safely sell in time"
}

// Expects the lines below the instructions to describe the spiral that the driver now sees.
fn check_summary(world: World, done: Outcome, lines: [Str]) {
  found = world.items.size
  expect lines[0]
    == "  Found {found}, pull {done.pulled}, keep {found - done.pulled}, add {done.added}."
      + " That leaves {done.contents.size} of {world.capacity}."

  listed = lines.get(1).map(line => blanks(line, "  Front to back: *.") else []) else []
  expect listed.flat_map(batches => read_batches(batches, ", ")) == done.contents

  expect world.slowed().play(done.contents) is not none
  missed = world.play(done.contents) else panic("an item expired in the spiral")
  at_risk = world.at_risk(done.contents)
  var notes = List<Text>()

  // The first note counts each item that would expire in a spiral where nothing sells.
  idle = World { ..world, daily_rate: 0 }
  spoiled = done.contents.count(expires => idle.play([expires]) is none)
  if spoiled > 0 {
    notes.push(
      "  Note: {spoiled.with_noun("item")} must sell in time, or will expire before the next visit."
    )
  }

  if missed == 0 and done.contents.is_empty() {
    notes.push("  Note: left empty, so any sale will be missed.")
  }

  if missed > 0 {
    notes.push("  Note: expected to run empty, and miss {missed.with_noun("sale")}.")
  }

  if at_risk > 0 {
    notes.push(
      "  Note: {at_risk.with_noun("item")} will last until the next visit, but may not sell."
    )
  }

  effects = world.true_effects()
  if effects.without_slow_sales is some(other) {
    notes.push(
      "  Note: with no allowance for slow sales, the plan would pull {other.pulled}"
        + " and add {other.added}."
    )
  }

  if effects.limiting_cover is some(cover) {
    notes.push("  Note: don't top it up, since busy sales would take only {cover}.")
  }

  lacking = world.min_items - done.contents.size
  if lacking > 0 {
    reason = true_shortfall_reason(world, done)
    notes.push("  Note: left {lacking} below its minimum of {world.min_items}, since {reason}.")
  }

  expect lines[1 + listed.size..].join("\n") == notes.join("\n")
}

fn check_sheet(sheet: Str, worlds: [World], next_visit: Int) {
  sections = sheet.split_text("\n\n")
  expect sections.size == worlds.size + 2
  expect sections[0].lines()[0] == "Visit on {day(0)}. Next visit on {day(next_visit)}."

  var pulled = 0, added = 0
  for at, world in worlds {
    lines = sections[at + 1].lines()
    expect lines[0] == "S{at}"
    summary = lines.find_where(line => line.starts_with("  Found")) else panic("no summary")
    done = follow(world, lines[1..summary])
    expect done.contents == world.plan().contents().map(day_number)
    check_summary(world, done, lines[summary..])
    pulled += done.pulled
    added += done.added
  }

  expect sections.last() == "In all, pull {pulled} and add {added}.\n"
}

test "following the printed sheet leaves the planned contents" (seed: u64) with scenarios {
  var rng = random.new(seed), worlds = List<World>(), entries = List<Text>()
  next_visit = rng.between(1, 21)
  for _ in 0..rng.between(0, 12) {
    plain = full_size_world(edit rng, next_visit)
    rated = with_rates(edit rng, plain)

    // This one sells up to two between visits, and is often left empty.
    quiet = World {
      ..plain,
      items: plain.items.first_items(rng.between(0, 2)),
      daily_rate: rng.between(0, 2 * million / next_visit),
    }

    worlds += [plain, rated, with_minimum(edit rng, rated)]
    worlds.push(with_minimum(edit rng, quiet))
  }

  for at, world in worlds { entries.push(entry("S{at}", world)) }

  result = run_on(file_with(entries.join(", "), visit_again_in(next_visit)))
  expect result.exit_code == 0 and result.stderr == ""
  check_sheet(result.stdout, worlds, next_visit)
}
