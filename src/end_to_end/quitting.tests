// People who didn't finish, with and without `--finished-only`.
import csv
import server/scenarios { CommandResult, run_command, write_file }
import ../main { example, expect_refused, run_on, with_tool, write_survey }
import ../surveys { Finished, Question, Survey, chose, happy_poll, yes_or_no }

test "someone who quit didn't reach the pages after their last answer" with scenarios {
  seats =
    Question("seats", :single, `{"few": "Few", "many": "Many"}`, shown_if: chose("paid", ["yes"]))
  why = Question("why", :text, same_page: true)
  questionnaire = Survey([yes_or_no("paid"), seats, yes_or_no("happy"), why]).with_finished()
  export = """
    ID,Finished,Paid,Seats,Happy,Why
    r1,True,Yes,,,
    r2,False,Yes,,,
    r3, FALSE ,Yes,,No,
    r4,False,,,,
    r5,False,No,,,
    r6,False,No,,,Slow

    """
  stdout = """
    quarter,respondent,question,status,choice,label,write_in,cell,splits
    Q1,r1,paid,answered,yes,Yes,,,
    Q1,r1,seats,skipped,,,,,
    Q1,r1,happy,skipped,,,,,
    Q1,r1,why,skipped,,,,,
    Q1,r2,paid,answered,yes,Yes,,,
    Q1,r2,seats,not_reached,,,,,
    Q1,r2,happy,not_reached,,,,,
    Q1,r2,why,not_reached,,,,,
    Q1,r3,paid,answered,yes,Yes,,,
    Q1,r3,seats,skipped,,,,,
    Q1,r3,happy,answered,no,No,,,
    Q1,r3,why,skipped,,,,,
    Q1,r4,paid,not_reached,,,,,
    Q1,r4,seats,not_reached,,,,,
    Q1,r4,happy,not_reached,,,,,
    Q1,r4,why,not_reached,,,,,
    Q1,r5,paid,answered,no,No,,,
    Q1,r5,seats,not_reached,,,,,
    Q1,r5,happy,not_reached,,,,,
    Q1,r5,why,not_reached,,,,,
    Q1,r6,paid,answered,no,No,,,
    Q1,r6,seats,not_shown,,,,,
    Q1,r6,happy,skipped,,,,,
    Q1,r6,why,answered,,,Slow,,

    """
  with_tool(() => {
    expect run_on("answers", questionnaire, export)
      == CommandResult { stdout, stderr: "untangle: Q1: 5 of 6 didn't finish\n" }
  })
}

test "a stray cell doesn't show how far someone got, and one in doubt leaves it open"
    with scenarios {
  choices = `{"sales": "Sales", "marketing": "Marketing", "growth": "Sales, Marketing"}`
  teams = Question("teams", :multiple, choices)
  crm = Question { ..yes_or_no("crm"), shown_if: chose("teams", ["sales"]) }
  note = Question("note", :text)
  questionnaire = Survey([teams, yes_or_no("happy"), crm, note]).with_finished()
  export = """
    ID,Finished,Teams,Happy,CRM,Note
    r1,False,Marketing,,Yes,
    r2,False,"Sales, Marketing",,Yes,
    r3,False,"Sales, Marketing",,,
    r4,False,Sales,,Perhaps,

    """
  stdout = """
    quarter,respondent,question,status,choice,label,write_in,cell,splits
    Q1,r1,teams,answered,marketing,Marketing,,,
    Q1,r1,happy,not_reached,,,,,
    Q1,r1,crm,stray,,,,Yes,
    Q1,r1,note,not_reached,,,,,
    Q1,r2,teams,ambiguous,,,,"Sales, Marketing",growth | sales + marketing
    Q1,r2,happy,maybe_shown,,,,,
    Q1,r2,crm,maybe_shown,,,,Yes,
    Q1,r2,note,not_reached,,,,,
    Q1,r3,teams,ambiguous,,,,"Sales, Marketing",growth | sales + marketing
    Q1,r3,happy,not_reached,,,,,
    Q1,r3,crm,not_reached,,,,,
    Q1,r3,note,not_reached,,,,,
    Q1,r4,teams,answered,sales,Sales,,,
    Q1,r4,happy,skipped,,,,,
    Q1,r4,crm,unrecognized,,,,Perhaps,
    Q1,r4,note,not_reached,,,,,

    """
  stderr = "untangle: Q1: 4 of 4 didn't finish\n"
    + "untangle: Q1: flagged 2 ambiguous, 1 unrecognized, 1 stray, 2 maybe_shown\n"
  with_tool(() => {
    expect run_on("answers", questionnaire, export) == CommandResult { stdout, stderr }
  })
}

test "a quarter's first line says how many didn't finish, if any didn't" with scenarios {
  stderr = """
    untangle: Q1: 2 of 3 didn't finish
    untangle: Q1: flagged 1 unrecognized
    untangle: Q2: flagged 1 unrecognized
    untangle: Q3: 1 of 1 didn't finish

    """
  with_tool(() => {
    write_survey("survey.json", happy_poll)
    write_file("Q1.csv", "ID,Finished,Happy\nr1,False,Perhaps\nr2,True,Yes\n,,\nr3,False,\n")
    write_file("Q2.csv", "ID,Finished,Happy\nr1,True,Perhaps\n")
    write_file("Q3.csv", "ID,Finished,Happy\nr1,False,No\n")
    outcome = run_command("{each("answers", "counts")} survey.json Q1.csv Q2.csv Q3.csv")
    expect outcome.exit_code == 0 and outcome.stderr == stderr
  })
}

test "an export is refused if it doesn't say whether someone finished" with scenarios {
  export = "ID,Finished,Happy\nr1,True,Yes\nr2,Partial,\n"
  stderr = "untangle: Q1.csv: row 3: \"Partial\" is in neither list of \"finished\"\n"
  with_tool(() => {
    expect run_on(each("answers", "counts"), happy_poll, export)
      == CommandResult { exit_code: 2, stderr }
  })
}

test "with --finished-only, the others keep their ids" with scenarios {
  plain = Survey([yes_or_no("paid"), yes_or_no("happy")], respondent: none)
  questionnaire = plain.with_finished(Finished { header: ["Submitted"], no: [""] })
  export = "Submitted,Paid,Happy\n,Yes,Perhaps\n2026-01-12,No,\n ,No,\n2026-01-14,Yes,Yes\n"
  stdout = """
    quarter,respondent,question,status,choice,label,write_in,cell,splits
    Q1,3,paid,answered,no,No,,,
    Q1,3,happy,skipped,,,,,
    Q1,5,paid,answered,yes,Yes,,,
    Q1,5,happy,answered,yes,Yes,,,

    """
  with_tool(() => {
    expect run_on("answers --finished-only", questionnaire, export)
      == CommandResult { stdout, stderr: "untangle: Q1: 2 of 4 didn't finish\n" }
  })
}

test "with --finished-only, the rows that are left out are still checked" with scenarios {
  (row, reason) = each(
    ("r1,False,", `respondent "r1" is also in row 2`),
    (",False,", "the respondent's id is blank"),
    ("r2,False", "the header has 3 cells, but this row has 2"),
    ("r2,Partial,", `"Partial" is in neither list of "finished"`),
  )
  with_tool(() => {
    expect run_on("counts --finished-only", happy_poll, "ID,Finished,Happy\nr1,False,\n{row}\n")
      == CommandResult { exit_code: 2, stderr: "untangle: Q1.csv: row 3: {reason}\n" }
  })
}

test "--finished-only needs every quarter to say who finished, except in columns" with scenarios {
  files = "new.json Q1.csv old.json Q2.csv"
  with_tool(() => {
    write_survey("new.json", happy_poll)
    write_survey("old.json", Survey([yes_or_no("happy")]))
    write_file("Q1.csv", "ID,Finished,Happy\nr1,True,Yes\n")
    write_file("Q2.csv", "ID,Happy\nr1,No\n")
    expect_refused(
      "{each("answers", "counts")} --finished-only {files}",
      `Q2.csv: --finished-only needs its questionnaire to have "finished"`,
    )
    listed = run_command("columns --finished-only {files}")
    expect listed.exit_code == 0 and listed == run_command("columns {files}")
  })
}

// Under the example's questions, these give every status, and write-ins that look like a choice.
table Entry | text: Str {
  blank     | ""
  spaces    | " \u{a0}"
  team      | "Team, billed yearly"
  free      | "Free"
  sales     | "Sales"
  both      | "Sales, Marketing"
  lookalike | "SALES"
  yes       | "Yes"
}

data Row { has_finished: Bool, entries: [Entry; 4] }
type Rows = List<Row> where it.size <= 8

fn export_of(rows: [Row]) -> Text {
  var text = "Respondent ID,Finished,,,Sales tools,\n"
    + ",,Which plan are you on?,Which teams use it?,Do you sync a CRM?,Comments\n"
  for index, row in rows {
    cells = row.entries.map(entry => "\"{entry.text}\"").join(",")
    text.add("r{index},{row.has_finished},{cells}\n")
  }

  text
}

test "adding finished changes only the statuses of the blanks of those who didn't" (rows: Rows)
    with scenarios {
  with_tool(() => {
    [before, after] = [example(), example().with_finished()].map(questionnaire => {
      csv.rows(run_on("answers", questionnaire, export_of(rows)).stdout, ',')
    }) else panic("there are two")

    expect before.size == after.size > 4 * rows.size
    for index, record in after {
      if record == before[index] { continue }
      row = rows[record[1][1..].to_int() else panic("ids are numbered")]
      place = ["plan", "teams", "crm", "crm_comments"].find(record[2]) else panic("it's a question")
      expect not row.has_finished and row.entries[place].text.is_blank()
      expect record[..3] == before[index][..3] and record[4..7] == ["", "", ""]
      expect record[3] is "not_reached" | "maybe_shown"
    }
  })
}

test "--finished-only is like deleting the rows of those who didn't" (rows: Rows) with scenarios {
  export = export_of(rows)
  shorter = export.lines().filter(line => not line.contains(",false,")).join("\n")
  unfinished = rows.count(row => not row.has_finished)
  first_line = if unfinished > 0 {
    "untangle: Q1: {unfinished} of {rows.size} didn't finish\n"
  } else {
    ""
  }

  with_tool(() => {
    for command in ["answers", "counts"] {
      deleted = run_on(command, example().with_finished(), shorter)
      expect run_on("{command} --finished-only", example().with_finished(), export)
        == CommandResult { stdout: deleted.stdout, stderr: first_line + deleted.stderr }
    }
  })
}
