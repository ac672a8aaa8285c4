// Writes machine files for the tests, and runs the real main on them.
import refill/forecast { Visit }
import server/scenarios { CommandResult, run_command }
import ./main
import /tests/samples { visit_again_in }

// `spirals` is the JSON of each spiral, with commas between them.
pub fn file_with(spirals: Str, visit: Visit = visit_again_in(7)) -> Text {
  "\{\"today\": \"{visit.today}\", \"next_visit\": \"{visit.next}\", \"spirals\": [{spirals}]}"
}

// Returns the fields of a back-loaded spiral that has no items.
pub fn empty_spiral(capacity: Int = 12, daily_sales: Str = "1") -> Text {
  "\"capacity\": {capacity}, \"load_end\": \"back\", \"daily_sales\": {daily_sales}, \"items\": []"
}

pub fn run_on(file: Str) -> CommandResult {
  var result = CommandResult {}
  scenarios.run(main.main, autostart: false, () => result = run_command("", input: file))
  result
}

// Runs on a file that has one spiral, with these fields.
pub fn run_with(fields: Str, visit: Visit = visit_again_in(7)) -> CommandResult {
  run_on(file_with("\{\"name\": \"A1\", {fields}}", visit))
}

// Returns all that's printed under the name of a spiral with these fields.
pub fn lines_for(fields: Str, visit: Visit = visit_again_in(7)) -> List<Text> {
  result = run_with(fields, visit)
  expect result.exit_code == 0 and result.stderr == ""
  result.stdout.split_text("\n\n")[1].lines()[1..].map(line => copy line.trim_prefix("  "))
}
