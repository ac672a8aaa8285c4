// These tests run the real main on a simulated machine.
import server/scenarios { CommandResult, run_command, start_command }
import ./files { file_with, run_on }

const lobby_json: [u8] = embed "../../examples/lobby.json"
const rates_json: [u8] = embed "../../examples/rates.json"
const minimum_json: [u8] = embed "../../examples/minimum.json"
const readme: [u8] = embed "../../README.md"

const lobby_sheet = """
  Visit on 2027-01-06. Next visit on 2027-01-13.
  Items are numbered from the front, before any is pulled.

  A1 Yogurt
    Pull item 1, dated 2027-01-05: already expired.
    Pull item 2, dated 2027-01-08: won't sell in time behind the refill.
    Add 7 at the front: 5 x 2027-01-27, then 2 x 2027-01-10.
    Found 3, pull 2, keep 1, add 7. That leaves 8 of 8.
    Front to back: 2 x 2027-01-10, 5 x 2027-01-27, 1 x 2027-01-14.
    Note: 2 items must sell in time, or will expire before the next visit.

  A2 Egg sandwich
    Pull item 2, dated 2027-01-07: won't sell in time.
    Add 4 at the back: 4 x 2027-01-11.
    Found 4, pull 1, keep 3, add 4. That leaves 7 of 10.
    Front to back: 2 x 2027-01-08, 1 x 2027-01-09, 4 x 2027-01-11.
    Note: 7 items must sell in time, or will expire before the next visit.
    Note: expected to run empty, and miss 3 sales.

  In all, pull 3 and add 11.

  """

fn lobby() -> Text { lobby_json.utf8() else panic("the example is text") }

fn with_tool(scene: fn()) {
  scenarios.run(main, autostart: false, files: [("lobby.json", lobby())], scene)
}

test "the example's plan is printed, from a file or from standard input" with scenarios {
  with_tool(() => {
    expect run_command("lobby.json") == CommandResult { stdout: lobby_sheet }
    expect run_command("", input: lobby()) == CommandResult { stdout: lobby_sheet }
    expect run_command("-", input: lobby()) == CommandResult { stdout: lobby_sheet }
  })
}

test "README.md shows that whole file, and its whole sheet" {
  expect readme.contains("```json\n{lobby()}```")
  expect readme.contains("```text\n{lobby_sheet}```")
}

test "README.md shows what's printed for the spiral in each other example" with scenarios {
  file = each(rates_json, minimum_json).utf8() else panic("the example is text")
  spiral_lines = run_on(file).stdout.split_text("\n\n")[1]
  expect readme.contains("```text\n{spiral_lines}\n```")
}

test "a machine with no spirals has a sheet with none" with scenarios {
  sheet = """
    Visit on 2027-01-06. Next visit on 2027-01-13.
    Items are numbered from the front, before any is pulled.

    In all, pull 0 and add 0.

    """

  with_tool(() => {
    expect run_command("", input: file_with("")) == CommandResult { stdout: sheet }
  })
}

test "a spiral's own costs decide its plan" with scenarios {
  with_tool(() => {
    thrifty = lobby().replace(`"front",`, `"front", "costs": {"pulled_item": 10},`)
    expect run_command("", input: thrifty).stdout.contains("Add 1 at the front: 1 x 2027-01-10.")
  })
}

test "a mistake in the last spiral prints no part of a plan" with scenarios {
  with_tool(() => {
    expect run_command("", input: lobby().replace(`"capacity": 10`, `"capacity": 3`))
      == CommandResult {
        exit_code: 1,
        stderr: "spiral-plan: \"spirals[1]\": has more items than its capacity\n",
      }
  })
}

test "a missing file or a wrong option exits with 2" with scenarios {
  with_tool(() => {
    expect run_command("x")
      == CommandResult { exit_code: 2, stderr: "spiral-plan: \"x\": no such file or folder\n" }
    expect run_command("--fast").exit_code == 2
    expect run_command("--help").stdout.contains("usage")
  })
}

test "a reader that goes away ends the tool with 141" with scenarios {
  with_tool(() => {
    process = start_command("lobby.json")
    process.close_output()
    expect process.wait_for_exit(1m) == 141
  })
}
