// The records that `answers` prints, with their write-ins and splits.
import csv
import json
import server/scenarios { CommandResult, run_command, write_file }
import ../main { run_on, with_tool, write_export_with, write_survey }
import ../surveys { Question, Survey, chose }

test "answers prints a record for each answer, and for each missing one" with scenarios {
  expected = """
    quarter,respondent,question,status,choice,label,write_in,cell,splits
    Q1,r1,plan,answered,team,"Team, billed yearly",,,
    Q1,r1,teams,answered,sales,Sales,,,
    Q1,r1,teams,answered,legal,"Legal, risk, and compliance",,,
    Q1,r1,teams,answered,,,"Support, mostly",,
    Q1,r1,crm,answered,yes,Yes,,,
    Q1,r1,crm_comments,skipped,,,,,
    Q1,r2,plan,answered,free,Free,,,
    Q1,r2,teams,not_shown,,,,,
    Q1,r2,crm,not_shown,,,,,
    Q1,r2,crm_comments,not_shown,,,,,
    Q1,r3,plan,answered,team,"Team, billed yearly",,,
    Q1,r3,teams,skipped,,,,,
    Q1,r3,crm,not_shown,,,,,
    Q1,r3,crm_comments,not_shown,,,,,
    Q1,r4,plan,answered,team,"Team, billed yearly",,,
    Q1,r4,teams,ambiguous,,,,"Sales, Marketing",growth | sales + marketing
    Q1,r4,crm,maybe_shown,,,,,
    Q1,r4,crm_comments,not_shown,,,,,

    """
  stderr = "untangle: Q1: flagged 1 ambiguous, 1 maybe_shown\n"
  with_tool(() => {
    expect run_command("answers survey.json Q1.csv") == CommandResult { stdout: expected, stderr }
  })
}

fn expect_preserved(typed: Str) {
  write_export_with(typed)
  rows = csv.rows(run_command("answers survey.json typed.csv").stdout, ',')
  expect rows[1..].map(row => copy row[6]) == ["", "", "{typed}", "", "{typed}"]
}

test "any write-in comes out as it went in" (before: Text, after: Text) with scenarios {
  // The marks keep generated text from spelling a choice at either end.
  with_tool(() => expect_preserved("#{before},{after}#"))
}

test "awkward write-ins come out as they went in" with scenarios {
  with_tool(() => {
    for typed in ["  two  spaces ", "a\r\nb\rc\n", "\"hi\",", "=1+1", "e\u{301}é🙂\t\u{0}", "007"] {
      expect_preserved(typed)
    }
  })
}

test "an ambiguous cell's splits are listed with their write-ins" with scenarios {
  with_tool(() => {
    write_export_with(", Marketing")
    record = csv.rows(run_command("answers survey.json typed.csv").stdout, ',')[2]
    expect record[3..] == [
      "ambiguous",
      "",
      "",
      "",
      "Sales, , Marketing",
      `sales + ", Marketing" | sales + marketing`,
    ]
  })
}

test "a list of splits says when there are more" with scenarios {
  labels = List.filled_by(each(15, 16), n => "c{n}")
  choices = json.encode(Map.of(labels, label => (label, label)))
  many = Survey([Question("q", :multiple, choices, write_in: true)], respondent: none)
  with_tool(() => {
    write_survey("many.json", many)
    write_file("many.csv", "q\n\"mine, {labels.join(", ")}\"\n")
    splits = csv.rows(run_command("answers many.json many.csv").stdout, ',')[1][8]
    expect splits.count("mine") == 16
    expect splits.ends_with(" | ...") == (labels.size == 16)
  })
}

// Returns the first 16 splits of "mine" and these labels, with the longest write-in first.
fn first_splits(labels: [Text]) -> Text {
  splits = List.filled_by(16, taken => {
    kept = labels.size - taken
    write_in = (["mine"] + labels[..kept]).join(", ")
    (labels[kept..].map(label => label.lower_ascii()) + [json.quote(write_in)]).join(" + ")
  })

  splits.join(" | ")
}

test "16 splits are listed in order, and a rule about a cell with more is undecided"
    with scenarios {
  labels = "ABCDEFGHIJKLMNOP".char_list().map(letter => "{letter}")
  choices = json.encode(Map.of(labels, label => (label.lower_ascii(), label)))
  survey = Survey([
    Question("use", :multiple, choices, write_in: true),
    Question("why", :text, shown_if: :wrote_in("use")),
  ])

  [fewer, more] = ["mine, {labels[..15].join(", ")}", "mine, {labels.join(", ")}"]
  with_tool(() => {
    outcome = run_on("answers", survey, "ID,Use,Why\nr1,\"{fewer}\",\nr2,\"{more}\",\n")
    expect outcome.exit_code == 0
    expect outcome.stderr == "untangle: Q1: flagged 2 ambiguous, 1 maybe_shown\n"
    expect csv.rows(outcome.stdout, ',')[1..] == [
      ["Q1", "r1", "use", "ambiguous", "", "", "", fewer, first_splits(labels[..15])],
      ["Q1", "r1", "why", "skipped", "", "", "", "", ""],
      ["Q1", "r2", "use", "ambiguous", "", "", "", more, "{first_splits(labels)} | ..."],
      ["Q1", "r2", "why", "maybe_shown", "", "", "", "", ""],
    ]
  })
}

test "a rule about an ambiguous cell is decided only if its splits agree" with scenarios {
  [sales, growth] = [chose("teams", ["sales"]), chose("teams", ["growth"])]
  survey = Survey([
    Question("teams", :multiple, `{"sales": "Sales", "ads": "Ads", "growth": "Sales, Ads"}`),
    Question("crm", :text, shown_if: :any([sales, growth])),
    Question("both", :text, shown_if: :all([sales, growth])),
    Question("spend", :text, shown_if: chose("teams", ["ads"])),
  ])

  export = "ID,Teams,CRM,Both,Spend\nr1,\"Sales, Ads\",,,Low\nr2,\"Ads, Sales,\",Yes,,\n"
  stdout = """
    quarter,respondent,question,status,choice,label,write_in,cell,splits
    Q1,r1,teams,ambiguous,,,,"Sales, Ads",growth | sales + ads
    Q1,r1,crm,skipped,,,,,
    Q1,r1,both,not_shown,,,,,
    Q1,r1,spend,maybe_shown,,,,Low,
    Q1,r2,teams,answered,sales,Sales,,,
    Q1,r2,teams,answered,ads,Ads,,,
    Q1,r2,crm,answered,,,Yes,,
    Q1,r2,both,not_shown,,,,,
    Q1,r2,spend,skipped,,,,,

    """
  stderr = "untangle: Q1: flagged 1 ambiguous, 1 maybe_shown\n"
  with_tool(() => {
    expect run_on("answers", survey, export) == CommandResult { stdout, stderr }
  })
}
