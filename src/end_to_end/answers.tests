// The records that `answers` prints, with their write-ins and splits.
import csv
import json
import server/scenarios { CommandResult, run_command, write_file }
import ../main { with_tool, write_export_with, write_survey }
import ../surveys { Question, Survey }

test "answers prints a record for each answer, and for each missing one" with scenarios {
  expected = """
    quarter,respondent,question,status,choice,label,write_in,cell,splits
    Q1,r1,plan,answered,team,"Team, billed yearly",,,
    Q1,r1,teams,answered,sales,Sales,,,
    Q1,r1,teams,answered,legal,"Legal, risk, and compliance",,,
    Q1,r1,teams,answered,,,"Support, mostly",,
    Q1,r1,crm,answered,yes,Yes,,,
    Q1,r1,crm_comments,skipped,,,,,
    Q1,r2,plan,answered,free,Free,,,
    Q1,r2,teams,not_shown,,,,,
    Q1,r2,crm,not_shown,,,,,
    Q1,r2,crm_comments,not_shown,,,,,
    Q1,r3,plan,answered,team,"Team, billed yearly",,,
    Q1,r3,teams,skipped,,,,,
    Q1,r3,crm,not_shown,,,,,
    Q1,r3,crm_comments,not_shown,,,,,
    Q1,r4,plan,answered,team,"Team, billed yearly",,,
    Q1,r4,teams,ambiguous,,,,"Sales, Marketing",growth | sales + marketing
    Q1,r4,crm,maybe_shown,,,,,
    Q1,r4,crm_comments,not_shown,,,,,

    """
  stderr = "untangle: Q1: flagged 1 ambiguous, 1 maybe_shown\n"
  with_tool(() => {
    expect run_command("answers survey.json Q1.csv") == CommandResult { stdout: expected, stderr }
  })
}

fn expect_preserved(typed: Str) {
  write_export_with(typed)
  rows = csv.rows(run_command("answers survey.json typed.csv").stdout, ',')
  expect rows[1..].map(row => copy row[6]) == ["", "", "{typed}", "", "{typed}"]
}

test "any write-in comes out as it went in" (before: Text, after: Text) with scenarios {
  // The marks keep generated text from spelling a choice at either end.
  with_tool(() => expect_preserved("#{before},{after}#"))
}

test "awkward write-ins come out as they went in" with scenarios {
  with_tool(() => {
    for typed in ["  two  spaces ", "a\r\nb\rc\n", "\"hi\",", "=1+1", "e\u{301}é🙂\t\u{0}", "007"] {
      expect_preserved(typed)
    }
  })
}

test "an ambiguous cell's splits are listed with their write-ins" with scenarios {
  with_tool(() => {
    write_export_with(", Marketing")
    record = csv.rows(run_command("answers survey.json typed.csv").stdout, ',')[2]
    expect record[3..] == [
      "ambiguous",
      "",
      "",
      "",
      "Sales, , Marketing",
      `sales + ", Marketing" | sales + marketing`,
    ]
  })
}

test "a list of splits says when there are more" with scenarios {
  labels = List.filled_by(each(15, 16), n => "c{n}")
  choices = json.encode(Map.of(labels, label => (label, label)))
  many = Survey([Question("q", :multiple, choices, write_in: true)], respondent: none)
  with_tool(() => {
    write_survey("many.json", many)
    write_file("many.csv", "q\n\"mine, {labels.join(", ")}\"\n")
    splits = csv.rows(run_command("answers many.json many.csv").stdout, ',')[1][8]
    expect splits.count("mine") == 16
    expect splits.ends_with(" | ...") == (labels.size == 16)
  })
}
