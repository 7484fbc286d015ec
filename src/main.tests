// These helpers run the real main on a simulated machine. The tests of bad input are here, and
// end_to_end/ has a file for each other subject.
import json
import server/scenarios { CommandResult, run_command, write_file }
import ./surveys { Survey }

const example_json: Str = embed "../example/survey.json"
pub const first_quarter: Str = embed "../example/2026-Q1.csv"
pub const second_quarter: Str = embed "../example/2026-Q2.csv"

pub fn example() -> Survey {
  json.decode_strict<Survey>(example_json) catch _ { panic("the example is a questionnaire") }
}

pub fn write_survey(name: Str, survey: Survey) { write_file(name, survey.json()) }

// Runs `scene` on a machine that has the example's files, as survey.json, Q1.csv and Q2.csv.
pub fn with_tool(scene: fn()) {
  scenarios.run(
    main,
    autostart: false,
    files: [("survey.json", example_json), ("Q1.csv", first_quarter), ("Q2.csv", second_quarter)],
    scene,
  )
}

// Runs a command on one quarter, Q1.
pub fn run_on(command: Str, questionnaire: Survey, export: Str) -> CommandResult {
  write_survey("survey.json", questionnaire)
  write_file("Q1.csv", export)
  run_command("{command} survey.json Q1.csv")
}

// Saves an export in which one person typed this after a choice, and again as a comment.
pub fn write_export_with(typed: Str) {
  quoted = typed.replace("\"", "\"\"")
  row = "r1,,\"Team, billed yearly\",\"Sales, {quoted}\",Yes,\"{quoted}\","
  write_file("typed.csv", "{first_quarter.lines()[..2].join("\r\n")}\r\n{row}\r\n")
}

pub fn expect_refused(command: Str, message: Str) {
  expect run_command(command) == CommandResult { exit_code: 2, stderr: "untangle: {message}\n" }
}

pub fn lines_starting(output: Str, start: Str) -> Text {
  output.lines().filter(line => line.starts_with(start)).join("\n")
}

test "a bad input is named, and nothing is printed" with scenarios {
  with_tool(() => {
    write_file("short.csv", "{first_quarter}r5\n")
    write_file("latin.csv", [0xe9])
    good = "answers --spreadsheet survey.json Q1.csv"
    expect_refused("{good} x.csv", "x.csv: no such file or folder")
    expect_refused("{good} latin.csv", "latin.csv: it isn't UTF-8 text")
    expect_refused(
      "{good} short.csv",
      "short.csv: row 7: the header has 7 cells, but this row has 1",
    )
    expect_refused("{good} Q1.csv", `Q1.csv: an earlier export is also named "Q1"`)
    expect_refused("{good} survey.json", "survey.json: no export comes after this questionnaire")
    expect_refused("answers Q1.csv", "Q1.csv: no questionnaire (.json) comes before this export")
  })
}

// Changes one byte of a file, or cuts the file there.
test "a damaged file is read or refused, and never crashes the program" (
  is_export: Bool,
  position: u16,
  new_byte: u8?,
) with scenarios {
  var damaged = copy (if is_export { first_quarter } else { example_json }).bytes
  index = Int(position) % damaged.size
  if new_byte is some(byte) { damaged[index] = byte } else { damaged.truncate(index) }
  with_tool(() => {
    write_file(if is_export { "Q1.csv" } else { "survey.json" }, damaged)
    for command in ["answers", "counts"] {
      outcome = run_command("{command} survey.json Q1.csv")
      expect outcome.exit_code == 0 or (outcome.exit_code == 2 and outcome.stdout.is_empty())
    }
  })
}
