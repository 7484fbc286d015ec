// The warnings of write-ins that look like choices, and of blank rows that are counted as people.
import csv
import json
import server/scenarios { CommandResult, run_command, write_file }
import ../main { run_on, with_tool, write_survey }
import ../surveys { Finished, Question, Survey, chose, usage, web_or_mobile, yes_or_no }

fn lookalike_warning(quarter: Str, question: Str, choice: Str, people: Int) -> Text {
  "untangle: {quarter}: question \"{question}\": "
    + "write-ins that look like choice \"{choice}\": {people}\n"
}

fn semicolon_warning(quarter: Str, question: Str, people: Int) -> Text {
  "untangle: {quarter}: question \"{question}\": "
    + "write-ins that look like choices joined by \";\": {people}\n"
}

fn blank_warning(quarter: Str, people: Int) -> Text {
  if people > 0 {
    "untangle: {quarter}: blank rows counted as people: {people}\n"
  } else {
    ""
  }
}

const poll = Survey([usage])

test "a curly apostrophe makes a write-in, and a warning" with scenarios {
  export =
    "ID,Use\nr1,Don’t know\nr2,\"Search, Don’t know, really\"\nr3,Don't know\nr4,Don’t know yet\n"
  stdout = """
    quarter,respondent,question,status,choice,label,write_in,cell,splits
    Q1,r1,use,answered,,,Don’t know,,
    Q1,r2,use,answered,search,Search,,,
    Q1,r2,use,answered,,,"Don’t know, really",,
    Q1,r3,use,answered,dk,Don't know,,,
    Q1,r4,use,answered,,,Don’t know yet,,

    """
  stderr = "untangle: Q1: question \"use\": write-ins that look like choice \"dk\": 2\n"
  with_tool(() => {
    expect run_on("answers", poll, export) == CommandResult { stdout, stderr }
  })
}

test "a wrong separator makes a write-in, and a warning" with scenarios {
  tight = Survey([usage], separator: ",")
  stdout = """
    question,measure,choice,label,Q1,Q1 %
    use,base,,,2,
    use,choice,search,Search,2,100.0
    use,choice,reports,Reports,1,50.0
    use,choice,dk,Don't know,0,0.0
    use,write_in,,,1,50.0
    use,answered,,,2,100.0
    use,skipped,,,0,0.0
    use,ambiguous,,,0,0.0
    use,unrecognized,,,0,0.0
    use,not_shown,,,0,
    use,stray,,,0,
    use,maybe_shown,,,0,

    """
  with_tool(() => {
    expect run_on("counts", tight, "ID,Use\nr1,\"Search, Reports\"\nr2,\"Search,Reports\"\n")
      == CommandResult { stdout, stderr: lookalike_warning("Q1", "use", "reports", 1) }
  })
}

test "in a single question, only a whole write-in can look like a choice" with scenarios {
  choices = `{"cafe": "Caf\u00e9", "home": "Home"}`
  places = Survey([Question("where", :single, choices, write_in: true)])
  export = "ID,Where\nr1,Cafe\u{301}\nr2,Café\u{a0}\nr3,CAFÉ\nr4,Cafe\nr5,\"café, mostly\"\n"
  stdout = """
    quarter,respondent,question,status,choice,label,write_in,cell,splits
    Q1,r1,where,answered,,,Cafe\u{301},,
    Q1,r2,where,answered,,,Café\u{a0},,
    Q1,r3,where,answered,,,CAFÉ,,
    Q1,r4,where,answered,,,Cafe,,
    Q1,r5,where,answered,,,"café, mostly",,

    """
  with_tool(() => {
    expect run_on("answers", places, export)
      == CommandResult { stdout, stderr: lookalike_warning("Q1", "where", "cafe", 3) }
  })
}

test "a warning leaves out stray cells, and those who are counted for the choice" with scenarios {
  branched = Survey([yes_or_no("paid"), Question { ..usage, shown_if: chose("paid", ["yes"]) }])
  export = "ID,Paid,Use\nr1,Yes,\"Search, search\"\nr2,No,search\nr3,Yes,\"Reports, search\"\n"
  stdout = """
    quarter,respondent,question,status,choice,label,write_in,cell,splits
    Q1,r1,paid,answered,yes,Yes,,,
    Q1,r1,use,answered,search,Search,,,
    Q1,r1,use,answered,,,search,,
    Q1,r2,paid,answered,no,No,,,
    Q1,r2,use,stray,,,,search,
    Q1,r3,paid,answered,yes,Yes,,,
    Q1,r3,use,answered,reports,Reports,,,
    Q1,r3,use,answered,,,search,,

    """
  stderr = "untangle: Q1: flagged 1 stray\n" + lookalike_warning("Q1", "use", "search", 1)
  with_tool(() => {
    expect run_on("answers", branched, export) == CommandResult { stdout, stderr }
  })
}

test "a write-in may look like any of a choice's labels" with scenarios {
  export = "ID,Use\nr1,phone app\nr2,Phone app\nr3,MOBILE APP\n"
  stdout = """
    quarter,respondent,question,status,choice,label,write_in,cell,splits
    Q1,r1,use,answered,,,phone app,,
    Q1,r2,use,answered,mobile,Mobile app,,,
    Q1,r3,use,answered,,,MOBILE APP,,

    """
  with_tool(() => {
    expect run_on(
      "answers",
      Survey([Question("use", :single, web_or_mobile, write_in: true)]),
      export,
    ) == CommandResult { stdout, stderr: lookalike_warning("Q1", "use", "mobile", 2) }
  })
}

test "a warning counts nobody twice, nor anyone who has another of the choice's labels"
    with scenarios {
  choices = `{"dk": ["Don't know", "Don’t know", "Unsure"]}`
  export = "ID,Use\nr1,DON'T KNOW\nr2,\"Unsure, don't know\"\n"
  with_tool(() => {
    outcome = run_on(
      each("answers", "counts"),
      Survey([Question("use", :multiple, choices, write_in: true)]),
      export,
    )
    expect outcome.exit_code == 0 and outcome.stderr == lookalike_warning("Q1", "use", "dk", 1)
  })
}

const search_or_reports = `{"search": "Search", "reports": ["Reports", "Dashboards"]}`
const open_poll = Survey([Question("use", :multiple, search_or_reports, write_in: true)])

test "choices joined by semicolons make a write-in, and a warning" with scenarios {
  export = "ID,Use\nr1,Search;Reports\nr2,Search\nr3,Dashboards;\nr4,Exports; mostly\nr5,Searching;Reports\n"
  stdout = """
    quarter,respondent,question,status,choice,label,write_in,cell,splits
    Q1,r1,use,answered,,,Search;Reports,,
    Q1,r2,use,answered,search,Search,,,
    Q1,r3,use,answered,,,Dashboards;,,
    Q1,r4,use,answered,,,Exports; mostly,,
    Q1,r5,use,answered,,,Searching;Reports,,

    """
  stderr = semicolon_warning("Q1", "use", 2)
  with_tool(() => {
    expect run_on("answers", open_poll, export) == CommandResult { stdout, stderr }
    expect run_on("counts", open_poll, export).stderr == stderr
  })
}

const anonymous_poll = Survey { ..open_poll, respondent: none }

test "rows of blanks are still people, with a warning" with scenarios {
  stdout = """
    question,measure,choice,label,Q1,Q1 %
    use,base,,,5,
    use,choice,search,Search,1,20.0
    use,choice,reports,Reports,0,0.0
    use,write_in,,,0,0.0
    use,answered,,,1,20.0
    use,skipped,,,4,80.0
    use,ambiguous,,,0,0.0
    use,unrecognized,,,0,0.0
    use,not_shown,,,0,
    use,stray,,,0,
    use,maybe_shown,,,0,

    """
  with_tool(() => {
    expect run_on("counts", anonymous_poll, "Time,Use\n09:00,Search\n,\n09:05,\n , \n\n,\n")
      == CommandResult { stdout, stderr: "untangle: Q1: blank rows counted as people: 3\n" }
  })
}

test "with --finished-only, semicolons and blank rows count only those who are kept"
    with scenarios {
  questionnaire = anonymous_poll.with_finished(Finished { header: ["Finished"], no: ["False"] })
  export = "Finished,Use\nTrue,Search;Reports\nFalse,Reports;Search\n,\nFalse,\n"
  stdout = """
    quarter,respondent,question,status,choice,label,write_in,cell,splits
    Q1,2,use,answered,,,Search;Reports,,
    Q1,4,use,skipped,,,,,

    """
  stderr = "untangle: Q1: 2 of 4 didn't finish\n"
    + semicolon_warning("Q1", "use", 1)
    + blank_warning("Q1", 1)
  with_tool(() => {
    expect run_on("answers --finished-only", questionnaire, export)
      == CommandResult { stdout, stderr }
  })
}

test "both commands give a quarter's five kinds of line in the same order" with scenarios {
  questionnaire = anonymous_poll.with_finished(Finished { header: ["Finished"], no: ["False"] })
  export = "Finished,Use\n,\nTrue,Search;Reports\nTrue,reports\nTrue,\"mine, Search\"\nFalse,\n"
  stdout = """
    question,measure,choice,label,Q1,Q1 %
    use,base,,,4,
    use,choice,search,Search,0,0.0
    use,choice,reports,Reports,0,0.0
    use,write_in,,,2,50.0
    use,answered,,,2,50.0
    use,skipped,,,1,25.0
    use,ambiguous,,,1,25.0
    use,unrecognized,,,0,0.0
    use,not_shown,,,0,
    use,stray,,,0,
    use,maybe_shown,,,0,
    use,not_reached,,,1,

    """
  stderr = "untangle: Q1: 1 of 5 didn't finish\nuntangle: Q1: flagged 1 ambiguous\n"
    + lookalike_warning("Q1", "use", "reports", 1)
    + semicolon_warning("Q1", "use", 1)
    + blank_warning("Q1", 1)
  with_tool(() => {
    expect run_on("counts", questionnaire, export) == CommandResult { stdout, stderr }
    expect run_on("answers", questionnaire, export).stderr == stderr
  })
}

table Filling | text: Str {
  empty       | ""
  space       | " "
  invisible   | "\u{a0}\u{200b}"
  filled      | "Search"
}

// A line has a cell for each of the columns that its export has, unless it's empty.
data SparseLine { cells: [Filling; 3], is_empty: Bool }
type SparseLines = List<SparseLine> where it.size <= 8

// With one column, there's only the question. The second is no question's, and the third says who
// finished, with a blank for either.
fn expect_blanks_warned_of(lines: [SparseLine], width: Int, blank_finishes: Bool) {
  rows =
    lines.map(line => line.cells[..if line.is_empty { 0 } else { width }].map(cell => cell.text))
  header = ["Use", "Time", "Finished"][..width].join(",")
  export = "{header}\n" + rows.map(row => "{row.join(",")}\n").join("")
  finished = if blank_finishes {
    Finished { header: ["Finished"], yes: [""] }
  } else {
    Finished { header: ["Finished"], no: [""] }
  }

  questionnaire = if width == 3 { anonymous_poll.with_finished(finished) } else { anonymous_poll }
  blanks = rows.count(row => row.size >= 2 and not row.has("Search"))
  for command in ["answers", "counts"] {
    for option in ["", " --finished-only"][..if width == 3 { 2 } else { 1 }] {
      outcome = run_on("{command}{option}", questionnaire, export)
      warnings = outcome.stderr.lines().filter(line => not line.ends_with("didn't finish"))
      are_kept = option.is_empty() or blank_finishes
      expect outcome.exit_code == 0
      expect warnings == blank_warning("Q1", if are_kept { blanks } else { 0 }).lines()
    }
  }
}

test "in any export, the warning counts just the blank rows that are kept as people" (
  lines: SparseLines,
  blank_finishes: Bool,
) with scenarios {
  with_tool(() => {
    for width in 1..=3 { expect_blanks_warned_of(lines, width, blank_finishes) }
  })
}

// Two of these look alike, one starts with another, and one has a semicolon of its own.
table Offered | label: Str {
  unsure      | "Don't know"
  cafe        | "Café"
  cafe_bar    | "Café, \"bar\""
  country     | "US"
  ourselves   | "us"
  summary     | "TL;DR"
}

// What may happen to a label on its way into an export. The last three change what it says.
type Slip = shouted | curled | decomposed | squeezed | padded | unaccented | extended | cut_short

fn Slip.apply(self, text: Str) -> Text {
  match self {
    :shouted => text.upper_ascii().replace("é", "É")
    :curled => text.replace("'", "’").replace_first("\"", "“").replace("\"", "”")
    :decomposed => text.replace("é", "e\u{301}").replace("É", "E\u{301}")
    :squeezed => text.replace(" ", "")
    :padded => "\u{a0}\n" + text.char_list().map(char => "{char}\u{200b}").join("")
    :unaccented => text.replace("é", "e")
    :extended => "{text} yet"
    :cut_short => text.first_bytes(3)
  }
}

// Undoes the slips that don't change what a label says.
fn model_key(text: Str) -> Text {
  var key = text.lower_ascii()
  for space in [" ", "\n", "\u{a0}", "\u{200b}"] { key = key.replace(space, "") }
  for (odd, usual) in [("É", "é"), ("e\u{301}", "é"), ("’", "'"), ("“", "\""), ("”", "\"")] {
    key = key.replace(odd, usual)
  }

  key
}

fn model_looks_like(write_in: Str, label: Str, separator: Str?) -> Bool {
  if model_key(write_in) == model_key(label) { return true }
  mark = separator else return false
  pieces = write_in.split_text(mark)
  pieces.size > 1 and model_looks_like(pieces[..pieces.size - 1].join(mark), label, mark)
}

data Retyped { choice: Offered, slips: List<Slip> } where slips.size <= 3
type RetypedCell = List<Retyped> where it.size <= 3
type RetypedCells = List<RetypedCell> where it.size <= 12

fn Retyped.text(self) -> Text {
  var text = "{@choice.label}"
  for slip in @slips { text = slip.apply(text) }
  text
}

// Each person leaves the same cell under all three questions. The last is hidden from some of them.
fn retyped_questions() -> List<Question> {
  choices = json.encode(Map.of(Offered.all, choice => ("{choice.name}", "{choice.label}")))
  not_country = surveys.Rule.negated(chose("many", ["country"]))
  [
    Question("one", :single, choices, write_in: true),
    Question("many", :multiple, choices, write_in: true),
    Question("later", :multiple, choices, write_in: true, shown_if: not_country),
  ]
}

fn retyped_text(cell: [Retyped], joint: Str) -> Text { cell.map(part => part.text()).join(joint) }

fn retyped_export(cells: RetypedCells, joint: Str) -> Text {
  texts = cells.map(cell => retyped_text(cell, joint).replace("\"", "\"\""))
  "one,many,later\n" + texts.map(text => "\"{text}\",\"{text}\",\"{text}\"\n").join("")
}

// Works out a quarter's warnings from the records that `answers` printed.
fn model_lookalikes(records: [List<Text>], quarter: Str, separator: Str) -> Text {
  var warnings = ""
  for question in ["one", "many", "later"] {
    mark = if question == "one" { none } else { some(separator) }
    rows = records.filter(row => row[0] == quarter and row[2] == question and row[3] == "answered")
    for choice in Offered.all {
      people = rows.count(row => {
        model_looks_like(row[6], choice.label, mark)
          and not rows.any(other => other[1] == row[1] and other[4] == choice.name)
      })

      if people > 0 {
        warnings.add(lookalike_warning(quarter, question, choice.name, people))
      }
    }
  }

  warnings
}

// The same for semicolons, if no separator is given.
fn model_semicolons(records: [List<Text>], quarter: Str) -> Text {
  var warnings = ""
  for question in ["many", "later"] {
    people = records.count(row => {
      row[0] == quarter
        and row[2] == question
        and row[3] == "answered"
        and Offered.all.any(choice => row[6].starts_with("{choice.label};"))
    })

    if people > 0 { warnings.add(semicolon_warning(quarter, question, people)) }
  }

  warnings
}

test "however labels are retyped, the warnings count just those who look to have lost a choice" (
  earlier: RetypedCells,
  later: RetypedCells,
) with scenarios {
  settings: List<(Str?, Str)> = [
    (none, ", "),
    (none, ";"),
    (none, " ; "),
    (",", ", "),
    (",", ";"),
    (";", ";"),
    (" ", " "),
  ]

  with_tool(() => {
    for (separator, joint) in settings {
      write_survey(
        "survey.json",
        Survey(retyped_questions(), respondent: none, separator: separator),
      )
      write_file("Q4.csv", retyped_export(earlier, joint))
      write_file("Q1.csv", retyped_export(later, joint))
      outcomes = ["answers", "counts"].map(name => run_command("{name} survey.json Q4.csv Q1.csv"))
      records = csv.rows(outcomes[0].stdout, ',')
      expected = [("Q4", earlier), ("Q1", later)].map(((name, cells)) => {
        semicolons = if separator is none { model_semicolons(records, name) } else { "" }
        model_lookalikes(records, name, separator else ",")
          + semicolons
          + blank_warning(name, cells.count(cell => retyped_text(cell, joint).is_blank()))
      })

      for outcome in outcomes {
        warnings = outcome.stderr.lines().filter(line => not line.contains(": flagged "))
        expect outcome.exit_code == 0
        expect warnings == expected.join("").lines()
      }
    }
  })
}
