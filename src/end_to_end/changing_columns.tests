// The exports that are refused because a column may mean something else in an earlier one.
import csv
import server/scenarios { CommandResult, run_command, write_file }
import ../main { expect_refused, with_tool, write_survey }
import ../surveys { Finished, Question, Survey }

const remarks = Question("remarks", :text, header: ["Comments"])
const way_out = "If that's right, name a questionnaire between the two, even the same one"

test "a question may not read a heading that it passed over in another export" with scenarios {
  command = each("answers", "counts")
  with_tool(() => {
    write_survey("survey.json", Survey([remarks], header_rows: 2))
    write_file("Q1.csv", "ID,Comments,Sales\n,,Comments\nr1,Good,Pushy\n")
    write_file("Q2.csv", "ID,SALES\n,comments\nr1,Slow to reply\n")
    expect_refused(
      "{command} survey.json Q1.csv Q2.csv",
      `Q2.csv: question "remarks": it reads "SALES > comments" here and "Comments" in Q1.csv,`
        + " but Q1.csv has both headings. {way_out}",
    )
    expect_refused(
      "{command} survey.json Q2.csv Q1.csv",
      `Q1.csv: question "remarks": it reads "Comments" here and "SALES > comments" in Q2.csv,`
        + " but Q1.csv has both headings. {way_out}",
    )
    expect run_command("columns survey.json Q1.csv Q2.csv").exit_code == 0
  })
}

test "an occurrence has to pick among as many columns in each export" with scenarios {
  with_tool(() => {
    write_survey("survey.json", Survey([Question { ..remarks, occurrence: 2 }]))
    write_file("Q1.csv", "ID,Comments,Comments\nr1,On price,On support\n")
    write_file("Q2.csv", "ID,Comments,Comments,Comments\nr1,On setup,On price,On support\n")
    expect_refused(
      "{each("answers", "counts")} survey.json Q1.csv Q2.csv",
      `Q2.csv: question "remarks": its occurrence picks among 3 columns here and 2 in Q1.csv.`
        + " {way_out}",
    )
  })
}

test "a heading may change, and exports with a questionnaire between them aren't compared"
    with scenarios {
  stdout = """
    quarter,respondent,question,status,choice,label,write_in,cell,splits
    Q1,r1,remarks,answered,,,Good,,
    Q1,r1,role,answered,,,Designer,,
    Q2,r1,remarks,answered,,,Fine,,
    Q2,r1,role,answered,,,Analyst,,
    Q3,r1,remarks,answered,,,Slow to reply,,
    Q3,r1,role,answered,,,Manager,,

    """
  with_tool(() => {
    write_survey("survey.json", Survey([remarks, Question("role", :text)], header_rows: 2))
    write_file("Q1.csv", "ID,Comments,Sales,About you\n,,Comments,Role\nr1,Good,Pushy,Designer\n")
    write_file("Q2.csv", "ID,Your job,Comments\n,Role,\nr1,Analyst,Fine\n")
    write_file("Q3.csv", "ID,Your job,Sales\n,Role,Comments\nr1,Manager,Slow to reply\n")
    expect run_command("answers survey.json Q1.csv Q2.csv survey.json Q3.csv")
      == CommandResult { stdout }
  })
}

test "the ids are compared with every earlier export, and not just the last" with scenarios {
  with_tool(() => {
    write_survey("survey.json", Survey([Question("why", :text)], header_rows: 2))
    write_file("Q1.csv", "ID,Team,Why\n,ID,\nr1,t1,Cost\n")
    write_file("Q2.csv", "ID,Why\n,\nr1,Speed\n")
    write_file("Q3.csv", "Team,Why\nID,\nt1,Habit\n")
    expect_refused(
      "counts survey.json Q1.csv Q2.csv Q3.csv",
      `Q3.csv: the respondent's id: it reads "Team > ID" here and "ID" in Q1.csv,`
        + " but Q1.csv has both headings. {way_out}",
    )
  })
}

test "an export's rows are checked before it's compared" with scenarios {
  with_tool(() => {
    write_survey("survey.json", Survey([remarks], header_rows: 2))
    write_file("Q1.csv", "ID,Comments,Sales\n,,Comments\nr1,Good,Pushy\n")
    write_file("Q2.csv", "ID,Sales\n,Comments\nr1,Slow\n r1 ,Rude\n")
    expect_refused(
      "answers survey.json Q1.csv Q2.csv",
      `Q2.csv: row 4: respondent "r1" is also in row 3`,
    )
  })
}

// What's above a column of comments, if anything.
type Section = nothing | sales | support
type Sections = List<Section> where 1 <= it.size <= 3

// An export. With `is_apart`, the questionnaire is named again just before it.
data Sheet { sections: Sections, is_shouted: Bool, is_apart: Bool }
type Sheets = List<Sheet> where 2 <= it.size <= 4

// What the header ["Comments"] is for.
table Seeker | subject: Str          | occurrence: Int? {
  question   | `question "remarks"`  | none
  first      | `question "remarks"`  | 1
  second     | `question "remarks"`  | 2
  ids        | "the respondent's id" | none
  finished   | `"finished"`          | none
}

fn Seeker.questionnaire(self) -> Survey {
  other = Survey([Question { ..remarks, header: ["Other"] }], header_rows: 2)
  match self {
    :question | :first | :second =>
      Survey([Question { ..remarks, occurrence: @occurrence }], header_rows: 2)
    :ids => Survey { ..other, respondent: ["Comments"] }
    :finished => other.with_finished(Finished { header: ["Comments"], no: ["False"] })
  }
}

// Each cell of comments has the name of its section.
fn Sheet.text(self) -> Text {
  title = if @is_shouted { " COMMENTS\u{a0}" } else { "Comments" }
  var top = "ID,Other", bottom = ",", row = "r1,x"
  for section in @sections {
    name = if @is_shouted { section.name.upper_ascii() } else { "{section.name}" }
    top.add(if section is :nothing { ",{title}" } else { ",{name}" })
    bottom.add(if section is :nothing { "," } else { ",{title}" })
    row.add(",{section.name}")
  }

  "{top}\n{bottom}\n{row}\n"
}

fn Sheet.candidates(self) -> List<Section> {
  @sections.filter(section => section is :nothing or not @sections.has(:nothing))
}

fn Sheet.section_for(self, seeker: Seeker) -> Section? {
  if seeker.occurrence is none and @candidates().size > 1 { return none }
  @candidates().get((seeker.occurrence else 1) - 1)
}

fn model_clash(a: Sheet, b: Sheet, seeker: Seeker) -> Bool {
  (some(in_a), some(in_b)) = (a.section_for(seeker), b.section_for(seeker)) else return false
  (in_a != in_b and (a.sections.has(in_b) or b.sections.has(in_a)))
    or (seeker.occurrence is not none and a.candidates().size != b.candidates().size)
}

fn expect_compared(sheets: [Sheet], seeker: Seeker) {
  write_survey("survey.json", seeker.questionnaire())
  var command = "answers", start = 0, clash: (Int, Int)? = none
  for later, sheet in sheets {
    write_file("W{later}.csv", sheet.text())
    if later == 0 or sheet.is_apart {
      command.add(" survey.json")
      start = later
    }

    command.add(" W{later}.csv")
    for earlier in start..later {
      if clash is none and model_clash(sheets[earlier], sheet, seeker) { clash = (earlier, later) }
    }
  }

  outcome = run_command(command)
  if clash is some((earlier, later)) {
    expect outcome.exit_code == 2 and outcome.stdout.is_empty()
    expect outcome.stderr.starts_with("untangle: W{later}.csv: {seeker.subject}: ")
    expect outcome.stderr.contains(" in W{earlier}.csv")
  } else {
    expect outcome.exit_code == 0
    read =
      csv.rows(outcome.stdout, ',')[1..].map(row => copy row[if seeker is :ids { 1 } else { 6 }])
    expect seeker is :finished
      or read == sheets.map(sheet => "{sheet.section_for(seeker)?.name else ""}")
  }
}

test "however columns come and go, just the exports that clash are refused" (sheets: Sheets)
    with scenarios {
  with_tool(() => {
    for seeker in Seeker.all {
      // The others would be refused even if they came alone.
      readable = sheets.filter(sheet => sheet.section_for(seeker) is not none)
      if not readable.is_empty() { expect_compared(readable, seeker) }
    }
  })
}
