// Runs the real main on a file with one spiral, for the worked cases.
import server/scenarios { CommandResult, run_command }
import ./main

pub fn run_with(fields: Str) -> CommandResult {
  dates = `"today": "2027-01-06", "next_visit": "2027-01-13"`
  file = "\{{dates}, \"spirals\": [\{\"name\": \"A1\", {fields}}]}"
  var result = CommandResult {}
  scenarios.run(main.main, autostart: false, () => result = run_command("", input: file))
  result
}

// Returns all that's printed under the name of a spiral with these fields.
pub fn lines_for(fields: Str) -> List<Text> {
  result = run_with(fields)
  expect result.exit_code == 0 and result.stderr == ""
  result.stdout.split_text("\n\n")[1].lines()[1..].map(line => copy line.trim_prefix("  "))
}
