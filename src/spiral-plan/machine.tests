// What's read from a file, and the message for each mistake. limits.tests has the limits on a
// spiral's capacity, minimum and rates.
import random { Rng }
import ./files { file_with }
import /tests/samples { day, lot, slow_weekly, visit_again_in, weekly }

const entry = """
  \{"name": "A1", "capacity": 2, "daily_sales": 1.5, "load_end": "front",
   "items": ["2027-01-08", "2027-01-07"], "fresh": [\{"expires": "2027-01-16", "count": 3}],
   "costs": \{"pulled_item": 4}}
  """

// Returns the message for the sample file, once `part` is replaced.
fn complaint(part: Str, replacement: Str) -> Text {
  _ = read(file_with(entry).replace(part, replacement)) catch e { return "{e}" }
  "accepted"
}

test "every field is read" {
  slot = Slot {
    name: "A1",
    spiral: Spiral { capacity: 2, load_end: :front, items: [day(2), day(1)] },
    stock: [lot(3, expires: 10)],
    forecast: weekly(1.5),
    costs: Costs { pulled_item: 4, missed_sale: 1 },
  }

  expect read(file_with(entry)) == Machine { visit: visit_again_in(7), slots: [slot] }
}

test "fresh stock and costs may be left out" {
  bare = `{"name": "B", "capacity": 1, "daily_sales": 0, "load_end": "back", "items": []}`
  slot = read(file_with(bare)).slots[0]
  expect slot.stock.is_empty() and slot.costs == Costs {}
}

test "the optional rates are read" {
  file = file_with(entry.replace("1.5", `1.5, "slow_sales": 0.25, "busy_sales": 2`))
  expect read(file).slots[0].forecast == Forecast { ..slow_weekly(1.5, 0.25), busy_sales: 2 }
}

test "two spirals can't share a name" {
  expect read(file_with("{entry}, {entry}")) fails RepeatedName { earlier: "A1", name: "A1" }
}

// The names are written as they would be in JSON.
fn file_naming(names: [Text]) -> Text {
  file_with(names.map(name => entry.replace("A1", name)).join(", "))
}

test "two spirals can't have names that print alike" {
  (first, second) =
    each(("A1", "A1 "), ("A1", `A1\u200b`), (`Caf\u00e9`, `Cafe\u0301`), (`A\u0001`, `A\u0002`))

  expect read(file_naming([first, second])) fails RepeatedName { .. }
}

// Each row is one thing that a driver can read, in the ways that a file can spell it.
const spellings: List<List<Text>> = [
  ["E", "e"],
  [`\u00e9`, `e\u0301`, `\u00c9`, `e\u00ad\u0301`],
  ["1"],
  [`\ufffd`, `\u0001`, `\u001b`, `\u202e`],
]

const spaces: List<Text> = [" ", "  ", `\u00a0`, `\u3000`, ` \u200b `]
const unseen: List<Text> = ["", "", `\u200b`, `\u00ad`, `\ufeff`, `\ufe0f`]

fn pick(edit rng: Rng, choices: [Text]) -> Text { choices[rng.below(choices.size)] }

// A heading is a list of words, and a word is a list of rows of `spellings`.
fn draw_heading(edit rng: Rng) -> List<List<Int>> {
  var words = List<List<Int>>()
  for _ in 0..rng.between(1, 2) {
    var word = List<Int>()
    for _ in 0..rng.between(1, 2) { word.push(rng.below(spellings.size)) }
    words.push(word)
  }

  words
}

fn spell(edit rng: Rng, heading: [List<Int>]) -> Text {
  var name = ""
  for at, word in heading {
    if at > 0 or rng.chance(0.3) { name.add(pick(edit rng, spaces)) }
    for row in word {
      name.add(pick(edit rng, spellings[row]) + pick(edit rng, unseen))
    }
  }

  if rng.chance(0.3) { name.add(pick(edit rng, spaces)) }
  name
}

test "names are refused just when the driver would read two of them the same" (seed: u64) {
  var rng = random.new(seed), headings = Set<List<List<Int>>>(), names = List<Text>()
  for _ in 0..rng.between(2, 6) {
    heading = draw_heading(edit rng)
    headings.add(heading)
    names.push(spell(edit rng, heading))
  }

  file = file_naming(names)
  if headings.size < names.size {
    expect read(file) fails RepeatedName { .. }
  } else {
    expect read(file).slots.size == names.size
  }
}

// A direction mark prints as U+FFFD, but a soft hyphen prints as nothing.
expect complaint("A1", `\u202e`) == "accepted"
expect complaint("A1", `\u00ad`) == `"spirals[0].name": can't be blank`

expect complaint("2027-01-13", "2027-01-06") == `next_visit must be after today`

expect complaint("front", "top") == `"spirals[0].load_end": must be front or back`

expect complaint("2027-01-08", "2027-02-30")
  == `"spirals[0].items[0]": must be a date, such as 2026-01-02`

expect complaint(`"count": 3`, `"count": -3`) == `"spirals[0].fresh[0].count": must be at least 0`

expect complaint(`"pulled_item": 4`, `"pulled_item": -4`)
  == `"spirals[0].costs.pulled_item": must be at least 0`

expect complaint("A1", " ") == `"spirals[0].name": can't be blank`

expect complaint(`"fresh"`, `"frehs"`)
  == `"spirals[0]": line 2: frehs isn't allowed here. Did you mean fresh?`

expect complaint(`"items": ["2027-01-08", "2027-01-07"],`, "") == `"spirals[0].items": is needed`

// If the later list won, the plan would ignore items that are really in the spiral.
expect complaint(`"fresh"`, `"items": [], "fresh"`) == `"spirals[0].items": appears twice`

expect complaint(`"spirals": [`, `"spirals": [` + entry + ",") == "two spirals are named A1"

expect complaint(`"spirals": [`, `"spirals": [` + entry.replace("A1", "A1 ") + ",")
  == `two spirals have names that read the same: "A1 " and A1`
