// Choices that have several labels.
import server/scenarios { CommandResult, run_command, write_file }
import ../main { lines_starting, run_on, with_tool, write_survey }
import ../surveys { Question, Survey, chose, web_or_mobile }

const ios_or_android = `{"web": "Website", "mobile": ["iOS", "Android"]}`

test "any of a choice's labels is read as it, and the first is printed" with scenarios {
  choices = `{"web": ["Website"], "mobile": ["Mobile app", "Phone app"],`
    + ` "dk": ["Don't know", "Don’t know"]}`
  export = "ID,Use\nr1,Mobile app\nr2, Phone app \nr3,Don’t know\nr4,Website\nr5,Tablet\nr6,\n"
  stdout = """
    quarter,respondent,question,status,choice,label,write_in,cell,splits
    Q1,r1,use,answered,mobile,Mobile app,,,
    Q1,r2,use,answered,mobile,Mobile app,,,
    Q1,r3,use,answered,dk,Don't know,,,
    Q1,r4,use,answered,web,Website,,,
    Q1,r5,use,answered,,,Tablet,,
    Q1,r6,use,skipped,,,,,

    """
  with_tool(() => {
    expect run_on("answers", Survey([Question("use", :single, choices, write_in: true)]), export)
      == CommandResult { stdout }
  })
}

test "any label in a list may have commas" with scenarios {
  choices = `{"sales": "Sales", "legal": ["Legal, risk, and compliance", "Legal, and risk"],`
    + ` "support": ["Support", "Help desk"]}`
  teams = Question("teams", :multiple, choices, write_in: true)
  export = """
    ID,Teams
    r1,"Sales, Legal, and risk"
    r2,"Help desk,Legal, risk, and compliance"
    r3,"Legal, and risk, Help desk, Finance, mostly"

    """
  stdout = """
    quarter,respondent,question,status,choice,label,write_in,cell,splits
    Q1,r1,teams,answered,sales,Sales,,,
    Q1,r1,teams,answered,legal,"Legal, risk, and compliance",,,
    Q1,r2,teams,answered,legal,"Legal, risk, and compliance",,,
    Q1,r2,teams,answered,support,Support,,,
    Q1,r3,teams,answered,legal,"Legal, risk, and compliance",,,
    Q1,r3,teams,answered,support,Support,,,
    Q1,r3,teams,answered,,,"Finance, mostly",,

    """
  with_tool(() => {
    expect run_on("answers", Survey([teams]), export) == CommandResult { stdout }
  })
}

test "quarters may have different lists, with no warning" with scenarios {
  stdout = """
    question,measure,choice,label,Q1,Q1 %,Q2,Q2 %
    use,base,,,4,,3,
    use,choice,web,Website,2,50.0,2,66.7
    use,choice,mobile,Mobile app,3,75.0,2,66.7
    use,answered,,,4,100.0,3,100.0
    use,skipped,,,0,0.0,0,0.0
    use,ambiguous,,,0,0.0,0,0.0
    use,unrecognized,,,0,0.0,0,0.0
    use,not_shown,,,0,,0,
    use,stray,,,0,,0,
    use,maybe_shown,,,0,,0,

    """
  with_tool(() => {
    write_survey("old.json", Survey([Question("use", :multiple, ios_or_android)]))
    write_survey("new.json", Survey([Question("use", :multiple, web_or_mobile)]))
    write_file("Q1.csv", "ID,Use\nr1,iOS\nr2,\"Website, Android\"\nr3,Android\nr4,Website\n")
    write_file("Q2.csv", "ID,Use\nr1,Phone app\nr2,\"Mobile app, Website\"\nr3,Website\n")
    expect run_command("counts old.json Q1.csv new.json Q2.csv") == CommandResult { stdout }
  })
}

test "someone with two labels of one choice is counted for it once" with scenarios {
  devices = Survey([Question("use", :multiple, ios_or_android, write_in: each(false, true))])
  export = "ID,Use\nr1,\"iOS, Android\"\nr2,\"Android, Website, iOS\"\n"
  stdout = """
    quarter,respondent,question,status,choice,label,write_in,cell,splits
    Q1,r1,use,answered,mobile,iOS,,,
    Q1,r2,use,answered,web,Website,,,
    Q1,r2,use,answered,mobile,iOS,,,

    """
  with_tool(() => {
    expect run_on("answers", devices, export) == CommandResult { stdout }
    expect lines_starting(run_on("counts", devices, export).stdout, "use,choice")
      == "use,choice,web,Website,1,50.0\nuse,choice,mobile,iOS,2,100.0"
  })
}

test "a rule sees the choice, whichever label the cell has" with scenarios {
  plan = Question("plan", :single, `{"free": "Free", "team": ["Team", "Business"]}`)
  seats =
    Question("seats", :single, `{"few": "Few", "many": "Many"}`, shown_if: chose("plan", ["team"]))
  export = "ID,Plan,Seats\nr1,Business,Many\nr2,Business,\nr3,Team,Few\nr4,Free,\n"
  stdout = """
    quarter,respondent,question,status,choice,label,write_in,cell,splits
    Q1,r1,plan,answered,team,Team,,,
    Q1,r1,seats,answered,many,Many,,,
    Q1,r2,plan,answered,team,Team,,,
    Q1,r2,seats,skipped,,,,,
    Q1,r3,plan,answered,team,Team,,,
    Q1,r3,seats,answered,few,Few,,,
    Q1,r4,plan,answered,free,Free,,,
    Q1,r4,seats,not_shown,,,,,

    """
  with_tool(() => {
    expect run_on("answers", Survey([plan, seats]), export) == CommandResult { stdout }
  })
}

test "a repeated label or an empty list is refused by name" with scenarios {
  (choices, reason) = each(
    (
      `{"web": ["Website", "Browser"], "mobile": ["Mobile app", "Browser"]}`,
      `two choices are labeled "Browser"`,
    ),
    (`{"web": "Website", "mobile": []}`, `choice "mobile" has no labels`),
  )
  with_tool(() => {
    expect run_on(
      each("answers", "counts"),
      Survey([Question("use", :single, choices)]),
      "ID,Use\nr1,Website\n",
    )
      == CommandResult {
        exit_code: 2,
        stderr: "untangle: survey.json: question \"use\": {reason}\n",
      }
  })
}
