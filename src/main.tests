// These tests run the real main on a simulated machine.
import json
import server/scenarios { CommandResult, run_command, write_file }
import ./surveys { Finished, Question, Survey, chose, happy_poll, usage, web_or_mobile, yes_or_no }

const example_json: Str = embed "../example/survey.json"
pub const first_quarter: Str = embed "../example/2026-Q1.csv"
pub const second_quarter: Str = embed "../example/2026-Q2.csv"

pub fn example() -> Survey {
  json.decode_strict<Survey>(example_json) catch _ { panic("the example is a questionnaire") }
}

pub fn write_survey(name: Str, survey: Survey) { write_file(name, survey.json()) }

// Runs `scene` on a machine that has the example's files, as survey.json, Q1.csv and Q2.csv.
pub fn with_tool(scene: fn()) {
  scenarios.run(
    main,
    autostart: false,
    files: [("survey.json", example_json), ("Q1.csv", first_quarter), ("Q2.csv", second_quarter)],
    scene,
  )
}

// Runs a command on one quarter, Q1.
pub fn run_on(command: Str, questionnaire: Survey, export: Str) -> CommandResult {
  write_survey("survey.json", questionnaire)
  write_file("Q1.csv", export)
  run_command("{command} survey.json Q1.csv")
}

// Saves an export in which one person typed this after a choice, and again as a comment.
pub fn write_export_with(typed: Str) {
  quoted = typed.replace("\"", "\"\"")
  row = "r1,,\"Team, billed yearly\",\"Sales, {quoted}\",Yes,\"{quoted}\","
  write_file("typed.csv", "{first_quarter.lines()[..2].join("\r\n")}\r\n{row}\r\n")
}

pub fn expect_refused(command: Str, message: Str) {
  expect run_command(command) == CommandResult { exit_code: 2, stderr: "untangle: {message}\n" }
}

pub fn lines_starting(output: Str, start: Str) -> Text {
  output.lines().filter(line => line.starts_with(start)).join("\n")
}

test "a bad input is named, and nothing is printed" with scenarios {
  with_tool(() => {
    write_file("short.csv", "{first_quarter}r5\n")
    write_file("latin.csv", [0xe9])
    good = "answers --spreadsheet survey.json Q1.csv"
    expect_refused("{good} x.csv", "x.csv: no such file or folder")
    expect_refused("{good} latin.csv", "latin.csv: it isn't UTF-8 text")
    expect_refused(
      "{good} short.csv",
      "short.csv: row 7: the header has 7 cells, but this row has 1",
    )
    expect_refused("{good} Q1.csv", `Q1.csv: an earlier export is also named "Q1"`)
    expect_refused("{good} survey.json", "survey.json: no export comes after this questionnaire")
    expect_refused("answers Q1.csv", "Q1.csv: no questionnaire (.json) comes before this export")
  })
}

const ios_or_android = `{"web": "Website", "mobile": ["iOS", "Android"]}`

test "any of a choice's labels is read as it, and the first is printed" with scenarios {
  choices = `{"web": ["Website"], "mobile": ["Mobile app", "Phone app"],`
    + ` "dk": ["Don't know", "Don’t know"]}`
  export = "ID,Use\nr1,Mobile app\nr2, Phone app \nr3,Don’t know\nr4,Website\nr5,Tablet\nr6,\n"
  stdout = """
    quarter,respondent,question,status,choice,label,write_in,cell,splits
    Q1,r1,use,answered,mobile,Mobile app,,,
    Q1,r2,use,answered,mobile,Mobile app,,,
    Q1,r3,use,answered,dk,Don't know,,,
    Q1,r4,use,answered,web,Website,,,
    Q1,r5,use,answered,,,Tablet,,
    Q1,r6,use,skipped,,,,,

    """
  with_tool(() => {
    expect run_on("answers", Survey([Question("use", :single, choices, write_in: true)]), export)
      == CommandResult { stdout }
  })
}

test "any label in a list may have commas" with scenarios {
  choices = `{"sales": "Sales", "legal": ["Legal, risk, and compliance", "Legal, and risk"],`
    + ` "support": ["Support", "Help desk"]}`
  teams = Question("teams", :multiple, choices, write_in: true)
  export = """
    ID,Teams
    r1,"Sales, Legal, and risk"
    r2,"Help desk,Legal, risk, and compliance"
    r3,"Legal, and risk, Help desk, Finance, mostly"

    """
  stdout = """
    quarter,respondent,question,status,choice,label,write_in,cell,splits
    Q1,r1,teams,answered,sales,Sales,,,
    Q1,r1,teams,answered,legal,"Legal, risk, and compliance",,,
    Q1,r2,teams,answered,legal,"Legal, risk, and compliance",,,
    Q1,r2,teams,answered,support,Support,,,
    Q1,r3,teams,answered,legal,"Legal, risk, and compliance",,,
    Q1,r3,teams,answered,support,Support,,,
    Q1,r3,teams,answered,,,"Finance, mostly",,

    """
  with_tool(() => {
    expect run_on("answers", Survey([teams]), export) == CommandResult { stdout }
  })
}

test "quarters may have different lists, with no warning" with scenarios {
  stdout = """
    question,measure,choice,label,Q1,Q1 %,Q2,Q2 %
    use,base,,,4,,3,
    use,choice,web,Website,2,50.0,2,66.7
    use,choice,mobile,Mobile app,3,75.0,2,66.7
    use,answered,,,4,100.0,3,100.0
    use,skipped,,,0,0.0,0,0.0
    use,ambiguous,,,0,0.0,0,0.0
    use,unrecognized,,,0,0.0,0,0.0
    use,not_shown,,,0,,0,
    use,stray,,,0,,0,
    use,maybe_shown,,,0,,0,

    """
  with_tool(() => {
    write_survey("old.json", Survey([Question("use", :multiple, ios_or_android)]))
    write_survey("new.json", Survey([Question("use", :multiple, web_or_mobile)]))
    write_file("Q1.csv", "ID,Use\nr1,iOS\nr2,\"Website, Android\"\nr3,Android\nr4,Website\n")
    write_file("Q2.csv", "ID,Use\nr1,Phone app\nr2,\"Mobile app, Website\"\nr3,Website\n")
    expect run_command("counts old.json Q1.csv new.json Q2.csv") == CommandResult { stdout }
  })
}

test "someone with two labels of one choice is counted for it once" with scenarios {
  devices = Survey([Question("use", :multiple, ios_or_android, write_in: each(false, true))])
  export = "ID,Use\nr1,\"iOS, Android\"\nr2,\"Android, Website, iOS\"\n"
  stdout = """
    quarter,respondent,question,status,choice,label,write_in,cell,splits
    Q1,r1,use,answered,mobile,iOS,,,
    Q1,r2,use,answered,web,Website,,,
    Q1,r2,use,answered,mobile,iOS,,,

    """
  with_tool(() => {
    expect run_on("answers", devices, export) == CommandResult { stdout }
    expect lines_starting(run_on("counts", devices, export).stdout, "use,choice")
      == "use,choice,web,Website,1,50.0\nuse,choice,mobile,iOS,2,100.0"
  })
}

test "a rule sees the choice, whichever label the cell has" with scenarios {
  plan = Question("plan", :single, `{"free": "Free", "team": ["Team", "Business"]}`)
  seats =
    Question("seats", :single, `{"few": "Few", "many": "Many"}`, shown_if: chose("plan", ["team"]))
  export = "ID,Plan,Seats\nr1,Business,Many\nr2,Business,\nr3,Team,Few\nr4,Free,\n"
  stdout = """
    quarter,respondent,question,status,choice,label,write_in,cell,splits
    Q1,r1,plan,answered,team,Team,,,
    Q1,r1,seats,answered,many,Many,,,
    Q1,r2,plan,answered,team,Team,,,
    Q1,r2,seats,skipped,,,,,
    Q1,r3,plan,answered,team,Team,,,
    Q1,r3,seats,answered,few,Few,,,
    Q1,r4,plan,answered,free,Free,,,
    Q1,r4,seats,not_shown,,,,,

    """
  with_tool(() => {
    expect run_on("answers", Survey([plan, seats]), export) == CommandResult { stdout }
  })
}

test "a repeated label or an empty list is refused by name" with scenarios {
  (choices, reason) = each(
    (
      `{"web": ["Website", "Browser"], "mobile": ["Mobile app", "Browser"]}`,
      `two choices are labeled "Browser"`,
    ),
    (`{"web": "Website", "mobile": []}`, `choice "mobile" has no labels`),
  )
  with_tool(() => {
    expect run_on(
      each("answers", "counts"),
      Survey([Question("use", :single, choices)]),
      "ID,Use\nr1,Website\n",
    )
      == CommandResult {
        exit_code: 2,
        stderr: "untangle: survey.json: question \"use\": {reason}\n",
      }
  })
}

// Users rate 25 features, and "stay" is for those who gave a 1 or a 2, and not a 1.
fn grid_survey() -> Survey {
  rows = List.filled_by(25, n => "f{n + 1}")
  scale = `{"1": "1", "2": "2", "3": "3", "4": "4", "5": "5"}`
  low = surveys.Rule.any(rows.map(row => chose(row, ["1", "2"])))
  lowest = surveys.Rule.any(rows.map(row => chose(row, ["1"])))
  use = Question("use", :single, `{"yes": "I'm a user", "no": "No"}`)
  grid = rows.map(row => Question(row, :single, scale, shown_if: chose("use", ["yes"])))
  stay = Question { ..yes_or_no("stay"), shown_if: :all([low, :negated(lowest)]) }
  Survey([use] + grid + [stay])
}

test "one flagged cell before a grid of ratings is no trouble" with scenarios {
  header = "ID,use,{List.filled_by(25, n => "f{n + 1}").join(",")},stay\n"
  rows = ["4", "2", "1"].map(rating => "r{rating},I’m a user,{"{rating},".repeat(24)}1,\n")
  with_tool(() => {
    outcome = run_on("answers", grid_survey(), header + rows.join(""))
    expect outcome.stdout.lines().filter(line => line.contains(",stay,"))
      == ["Q1,r4,stay,not_shown,,,,,", "Q1,r2,stay,maybe_shown,,,,,", "Q1,r1,stay,not_shown,,,,,"]
    expect outcome.stderr == "untangle: Q1: flagged 3 unrecognized, 76 maybe_shown\n"
  })
}

test "a write-in before 250 labels in five lists is no trouble" with scenarios {
  labels = List.filled_by(250, n => "C{n}")
  lists = Map.of(List.filled_by(5, region => region), region => {
    ("region{region}", List.filled_by(50, n => copy labels[5 * n + region]))
  })

  all = labels.join(", ")
  cells = List.filled(30, "my own, {all}") + ["{all}, my own", "C0, C5"]
  export = "ID,Use\n" + List.filled_by(32, n => "r{n},\"{cells[n]}\"\n").join("")
  stdout = """
    question,measure,choice,label,Q1,Q1 %
    use,base,,,32,
    use,choice,region0,C0,2,6.3
    use,choice,region1,C1,1,3.1
    use,choice,region2,C2,1,3.1
    use,choice,region3,C3,1,3.1
    use,choice,region4,C4,1,3.1
    use,write_in,,,1,3.1
    use,answered,,,2,6.3
    use,skipped,,,0,0.0
    use,ambiguous,,,30,93.8
    use,unrecognized,,,0,0.0
    use,not_shown,,,0,
    use,stray,,,0,
    use,maybe_shown,,,0,

    """
  with_tool(() => {
    expect run_on(
      "counts",
      Survey([Question("use", :multiple, json.encode(lists), write_in: true)]),
      export,
    ) == CommandResult { stdout, stderr: "untangle: Q1: flagged 30 ambiguous\n" }
  })
}

// Changes one byte of a file, or cuts the file there.
test "a damaged file is read or refused, and never crashes the program" (
  is_export: Bool,
  position: u16,
  new_byte: u8?,
) with scenarios {
  var damaged = copy (if is_export { first_quarter } else { example_json }).bytes
  index = Int(position) % damaged.size
  if new_byte is some(byte) { damaged[index] = byte } else { damaged.truncate(index) }
  with_tool(() => {
    write_file(if is_export { "Q1.csv" } else { "survey.json" }, damaged)
    for command in ["answers", "counts"] {
      outcome = run_command("{command} survey.json Q1.csv")
      expect outcome.exit_code == 0 or (outcome.exit_code == 2 and outcome.stdout.is_empty())
    }
  })
}
