// These tests run the real main on a simulated machine.
import server/scenarios { CommandResult, run_command, write_file }

const survey: Str = embed "../example/survey.json"
const first_quarter: Str = embed "../example/2026-Q1.csv"

fn with_tool(scene: fn()) {
  scenarios.run(
    main,
    autostart: false,
    files: [("survey.json", survey), ("Q1.csv", first_quarter)],
    scene,
  )
}

test "answers prints a record for each answer, and for each missing one" with scenarios {
  expected = """
    quarter,respondent,question,status,choice,label,write_in,cell,splits
    Q1,r1,plan,answered,team,"Team, billed yearly",,,
    Q1,r1,teams,answered,sales,Sales,,,
    Q1,r1,teams,answered,legal,"Legal, risk, and compliance",,,
    Q1,r1,teams,answered,,,"Support, mostly",,
    Q1,r1,crm,answered,yes,Yes,,,
    Q1,r1,crm_comments,skipped,,,,,
    Q1,r2,plan,answered,free,Free,,,
    Q1,r2,teams,not_shown,,,,,
    Q1,r2,crm,not_shown,,,,,
    Q1,r2,crm_comments,not_shown,,,,,
    Q1,r3,plan,answered,team,"Team, billed yearly",,,
    Q1,r3,teams,skipped,,,,,
    Q1,r3,crm,not_shown,,,,,
    Q1,r3,crm_comments,not_shown,,,,,
    Q1,r4,plan,answered,team,"Team, billed yearly",,,
    Q1,r4,teams,ambiguous,,,,"Sales, Marketing",growth | sales + marketing
    Q1,r4,crm,maybe_shown,,,,,
    Q1,r4,crm_comments,not_shown,,,,,

    """
  stderr = "untangle: Q1: flagged 1 ambiguous, 1 maybe_shown\n"
  with_tool(() => {
    expect run_command("answers survey.json Q1.csv") == CommandResult { stdout: expected, stderr }
  })
}

// Saves an export in which one person typed this after a choice, and again as a comment.
fn write_export_with(typed: Str) {
  quoted = typed.replace("\"", "\"\"")
  row = "r1,,\"Team, billed yearly\",\"Sales, {quoted}\",Yes,\"{quoted}\","
  write_file("typed.csv", "{first_quarter.lines()[..2].join("\r\n")}\r\n{row}\r\n")
}

fn expect_preserved(typed: Str) {
  write_export_with(typed)
  rows = csv.rows(run_command("answers survey.json typed.csv").stdout, ',')
  expect rows[1..].map(row => copy row[6]) == ["", "", "{typed}", "", "{typed}"]
}

test "any write-in comes out as it went in" (before: Text, after: Text) with scenarios {
  // The marks keep generated text from spelling a choice at either end.
  with_tool(() => expect_preserved("#{before},{after}#"))
}

test "awkward write-ins come out as they went in" with scenarios {
  with_tool(() => {
    for typed in ["  two  spaces ", "a\r\nb\rc\n", "\"hi\",", "=1+1", "e\u{301}é🙂\t\u{0}", "007"] {
      expect_preserved(typed)
    }
  })
}

test "a spreadsheet gets a byte-order mark, and no formulas" with scenarios {
  with_tool(() => {
    write_export_with("=1+1")
    output = run_command("answers --spreadsheet survey.json typed.csv").stdout
    expect output.starts_with("\u{feff}quarter,")
    expect csv.rows(output, ',')[3][6] == "'=1+1"
  })
}

fn expect_refused(command: Str, message: Str) {
  expect run_command(command) == CommandResult { exit_code: 2, stderr: "untangle: {message}\n" }
}

test "a bad input is named, and nothing is printed" with scenarios {
  with_tool(() => {
    write_file("short.csv", "{first_quarter}r5\n")
    write_file("latin.csv", [0xe9])
    good = "answers --spreadsheet survey.json Q1.csv"
    expect_refused("{good} x.csv", "x.csv: no such file or folder")
    expect_refused("{good} latin.csv", "latin.csv: it isn't UTF-8 text")
    expect_refused(
      "{good} short.csv",
      "short.csv: row 7: the header has 7 cells, but this row has 1",
    )
    expect_refused("{good} Q1.csv", `Q1.csv: an earlier export is also named "Q1"`)
    expect_refused("{good} survey.json", "survey.json: no export comes after this questionnaire")
    expect_refused("answers Q1.csv", "Q1.csv: no questionnaire (.json) comes before this export")
  })
}
