// The warnings that quarters may not be comparable.
import server/scenarios { CommandResult, run_command, write_file }
import ../main { example, with_tool, write_survey }
import ../surveys { Finished, Question, Survey, happy_poll, yes_or_no }

test "counts warns of a question whose meaning changed" with scenarios {
  var changed = example()
  changed.questions[0].kind = :multiple
  changed.questions[3].shown_if = :answered("plan")
  with_tool(() => {
    write_survey("new.json", changed)
    warnings = run_command("counts survey.json Q1.csv new.json Q2.csv").stderr.lines()
    expect warnings[2..] == [
      `untangle: question "plan" isn't of the same kind in every quarter`,
      `untangle: question "crm_comments" isn't shown by the same rule in every quarter`,
    ]
  })
}

test "a question whose kind changed is still lined up, with a warning" with scenarios {
  old_plan = Question("plan", :single, `{"free": "Free", "team": "Team"}`)
  new_plan = Question("plan", :multiple, `{"free": "Starter", "pro": "Pro"}`, write_in: true)
  why = Question("why", :text, shown_if: surveys.chose("plan", ["pro"]))
  stdout = """
    question,measure,choice,label,Q1,Q1 %,Q2,Q2 %
    plan,base,,,3,,2,
    plan,choice,free,Starter,1,33.3,2,100.0
    plan,choice,team,Team,2,66.7,,
    plan,choice,pro,Pro,,,0,0.0
    plan,write_in,,,,,1,50.0
    plan,answered,,,3,100.0,2,100.0
    plan,skipped,,,0,0.0,0,0.0
    plan,ambiguous,,,0,0.0,0,0.0
    plan,unrecognized,,,0,0.0,0,0.0
    plan,not_shown,,,0,,0,
    plan,stray,,,0,,0,
    plan,maybe_shown,,,0,,0,
    why,base,,,,,0,
    why,write_in,,,,,0,
    why,answered,,,,,0,
    why,skipped,,,,,0,
    why,ambiguous,,,,,0,
    why,unrecognized,,,,,0,
    why,not_shown,,,,,2,
    why,stray,,,,,0,
    why,maybe_shown,,,,,0,

    """
  stderr = "untangle: question \"plan\" isn't of the same kind in every quarter\n"
  with_tool(() => {
    write_survey("old.json", Survey([old_plan]))
    write_survey("new.json", Survey([new_plan, why]))
    write_file("Q1.csv", "ID,Plan\nr1,Free\nr2,Team\nr3,Team\n")
    write_file("Q2.csv", "ID,Plan,Why\nr1,Starter,\nr2,\"Starter, Gold\",\n")
    expect run_command("counts old.json Q1.csv new.json Q2.csv") == CommandResult { stdout, stderr }
  })
}

test "counts warns of the questions that depend on a changed rule" with scenarios {
  rest: List<Question> = [
    yes_or_no("crm", "teams"),
    Question("why", :text, shown_if: :answered("crm")),
  ]
  stdout = """
    question,measure,choice,label,Q1,Q1 %,Q2,Q2 %
    paid,base,,,2,,2,
    paid,choice,yes,Yes,1,50.0,1,50.0
    paid,choice,no,No,1,50.0,1,50.0
    paid,answered,,,2,100.0,2,100.0
    paid,skipped,,,0,0.0,0,0.0
    paid,ambiguous,,,0,0.0,0,0.0
    paid,unrecognized,,,0,0.0,0,0.0
    paid,not_shown,,,0,,0,
    paid,stray,,,0,,0,
    paid,maybe_shown,,,0,,0,
    teams,base,,,2,,1,
    teams,choice,yes,Yes,2,100.0,1,100.0
    teams,choice,no,No,0,0.0,0,0.0
    teams,answered,,,2,100.0,1,100.0
    teams,skipped,,,0,0.0,0,0.0
    teams,ambiguous,,,0,0.0,0,0.0
    teams,unrecognized,,,0,0.0,0,0.0
    teams,not_shown,,,0,,1,
    teams,stray,,,0,,0,
    teams,maybe_shown,,,0,,0,
    crm,base,,,2,,1,
    crm,choice,yes,Yes,1,50.0,1,100.0
    crm,choice,no,No,1,50.0,0,0.0
    crm,answered,,,2,100.0,1,100.0
    crm,skipped,,,0,0.0,0,0.0
    crm,ambiguous,,,0,0.0,0,0.0
    crm,unrecognized,,,0,0.0,0,0.0
    crm,not_shown,,,0,,1,
    crm,stray,,,0,,0,
    crm,maybe_shown,,,0,,0,
    why,base,,,2,,1,
    why,write_in,,,1,50.0,0,0.0
    why,answered,,,1,50.0,0,0.0
    why,skipped,,,1,50.0,1,100.0
    why,ambiguous,,,0,0.0,0,0.0
    why,unrecognized,,,0,0.0,0,0.0
    why,not_shown,,,0,,1,
    why,stray,,,0,,0,
    why,maybe_shown,,,0,,0,

    """
  stderr = """
    untangle: question "teams" isn't shown by the same rule in every quarter
    untangle: question "crm" depends on a rule that isn't the same in every quarter
    untangle: question "why" depends on a rule that isn't the same in every quarter

    """
  with_tool(() => {
    write_survey("old.json", Survey([yes_or_no("paid"), yes_or_no("teams")] + rest))
    write_survey("new.json", Survey([yes_or_no("paid"), yes_or_no("teams", "paid")] + rest))
    write_file("Q1.csv", "ID,Paid,Teams,CRM,Why\nr1,No,Yes,No,Cost\nr2,Yes,Yes,Yes,\n")
    write_file("Q2.csv", "ID,Paid,Teams,CRM,Why\nr1,No,,,\nr2,Yes,Yes,Yes,\n")
    expect run_command("counts old.json Q1.csv new.json Q2.csv") == CommandResult { stdout, stderr }
  })
}

const mixed_warning =
  "untangle: only some quarters say who finished, so their bases aren't comparable\n"

test "counts warns if only some quarters say who finished" with scenarios {
  plain = Survey([yes_or_no("paid"), yes_or_no("happy")])
  stdout = """
    question,measure,choice,label,Q1,Q1 %,Q2,Q2 %
    paid,base,,,2,,3,
    paid,choice,yes,Yes,1,50.0,1,33.3
    paid,choice,no,No,1,50.0,2,66.7
    paid,answered,,,2,100.0,3,100.0
    paid,skipped,,,0,0.0,0,0.0
    paid,ambiguous,,,0,0.0,0,0.0
    paid,unrecognized,,,0,0.0,0,0.0
    paid,not_shown,,,0,,0,
    paid,stray,,,0,,0,
    paid,maybe_shown,,,0,,0,
    paid,not_reached,,,,,1,
    happy,base,,,2,,2,
    happy,choice,yes,Yes,1,50.0,1,50.0
    happy,choice,no,No,0,0.0,0,0.0
    happy,answered,,,1,50.0,1,50.0
    happy,skipped,,,1,50.0,1,50.0
    happy,ambiguous,,,0,0.0,0,0.0
    happy,unrecognized,,,0,0.0,0,0.0
    happy,not_shown,,,0,,0,
    happy,stray,,,0,,0,
    happy,maybe_shown,,,0,,0,
    happy,not_reached,,,,,2,

    """
  stderr = "untangle: Q2: 2 of 4 didn't finish\n" + mixed_warning
  with_tool(() => {
    write_survey("old.json", plain)
    write_survey("new.json", plain.with_finished(Finished { header: ["Progress"], yes: ["100"] }))
    write_file("Q1.csv", "ID,Paid,Happy\nr1,Yes,Yes\nr2,No,\n")
    write_file("Q2.csv", "ID,Progress,Paid,Happy\nr1,100,Yes,Yes\nr2,50,No,\nr3,100,No,\nr4,0,,\n")
    expect run_command("counts old.json Q1.csv new.json Q2.csv") == CommandResult { stdout, stderr }
  })
}

test "only counts warns that just some quarters say who finished, once and last, even if all did"
    with scenarios {
  files = "new.json Q1.csv old.json Q2.csv Q3.csv"
  with_tool(() => {
    write_survey("new.json", happy_poll)
    write_survey("old.json", Survey([Question { ..yes_or_no("happy"), kind: :multiple }]))
    for name in ["Q1", "Q2", "Q3"] {
      write_file("./{name}.csv", "ID,Finished,Happy\nr1,True,No\n")
    }

    expect run_command("counts {files}").stderr
      == "untangle: question \"happy\" isn't of the same kind in every quarter\n" + mixed_warning
    expect run_command("answers {files}").stderr == ""
  })
}
