// What `columns` prints, and the exports that are refused for their last header row.
import server/scenarios { CommandResult, run_command, write_file }
import ../main { run_on, with_tool }
import ../surveys { Finished, Question, Survey, happy_poll, usage, web_or_mobile }

test "columns shows what each column maps to" with scenarios {
  expected = """
    quarter,column,heading,question
    Q1,A,Respondent ID,(respondent)
    Q1,B,Started,
    Q1,C,Your account > Which plan are you on?,plan
    Q1,D,Your account > Which teams use it?,teams
    Q1,E,Sales tools > Do you sync a CRM?,crm
    Q1,F,Sales tools > Comments,crm_comments
    Q1,G,Finally > Comments,

    """
  with_tool(() => {
    expect run_command("columns survey.json Q1.csv") == CommandResult { stdout: expected }
  })
}

test "columns shows merged headings, a column with none, and an occurrence" with scenarios {
  questions: List<Question> = [
    Question("price", :text, header: ["rate", "PRICE"]),
    Question("why", :text),
    Question("second", :text, header: ["Comments"], occurrence: 2),
  ]

  export = """
    ID,Use,,,,,Comments,Comments
    ,Rate,,Why,,Age,,
    ,Speed,Price,,,,,
    r1,1,2,Habit,x,a,b,c

    """
  stdout = """
    quarter,column,heading,question
    Q1,A,ID,(respondent)
    Q1,B,Use > Rate > Speed,
    Q1,C,Use > Rate > Price,price
    Q1,D,Use > Why,why
    Q1,E,,
    Q1,F,Age,
    Q1,G,Comments,
    Q1,H,Comments,second

    """
  with_tool(() => {
    expect run_on("columns", Survey(questions, header_rows: 3), export) == CommandResult { stdout }
  })
}

test "columns still shows the headings when it can't map them" with scenarios {
  with_tool(() => {
    write_file("Q3.csv", "Respondent ID,Account\n,Plan?\n")
    expect run_command("columns survey.json Q3.csv") == CommandResult {
      exit_code: 2,
      stdout: "quarter,column,heading,question\nQ3,A,Respondent ID,\nQ3,B,Account > Plan?,\n",
      stderr: "untangle: Q3.csv: question \"plan\": no column is headed \"Which plan are you on?\"\n",
    }
  })
}

const stacked_happy_poll = Survey { ..happy_poll, header_rows: 2 }

test "columns shows which column says who finished" with scenarios {
  stdout = """
    quarter,column,heading,question
    Q1,A,ID,(respondent)
    Q1,B,Finished,(finished)
    Q1,C,Finally > Happy,happy

    """
  with_tool(() => {
    expect run_on("columns", stacked_happy_poll, "ID,Finished,Finally\n,,Happy\nr1,True,Yes\n")
      == CommandResult { stdout }
  })
}

const stacked_poll = Survey([usage], header_rows: 2)

test "an export is refused if its last header row is a respondent" with scenarios {
  export = "ID,Use\nr1,Search\nr2,Reports\n"
  stdout = "quarter,column,heading,question\nQ1,A,ID > r1,\nQ1,B,Use > Search,\n"
  stderr = `untangle: Q1.csv: question "use": "Search" in the last header row reads as an answer,`
    + " so header_rows (2) may be too large."
    + " If it's a real header cell, list it in the question's \"header\"\n"
  with_tool(() => {
    expect run_on("answers", stacked_poll, export) == CommandResult { exit_code: 2, stderr }
    expect run_on("counts", stacked_poll, export) == CommandResult { exit_code: 2, stderr }
    expect run_on("columns", stacked_poll, export) == CommandResult { exit_code: 2, stdout, stderr }
  })
}

test "any of a choice's labels gives away a respondent in the last header row" with scenarios {
  kind: surveys.Kind = each(:single, :multiple)
  stacked = Survey([Question("use", kind, web_or_mobile)], header_rows: 2)
  stderr =
    `untangle: Q1.csv: question "use": "Phone app" in the last header row reads as an answer,`
      + " so header_rows (2) may be too large."
      + " If it's a real header cell, list it in the question's \"header\"\n"
  with_tool(() => {
    expect run_on("counts", stacked, "ID,Use\nr1,Phone app\nr2,Website\n")
      == CommandResult { exit_code: 2, stderr }
  })
}

test "a header cell may be a choice's label, if the question's header lists it" with scenarios {
  listed = Survey([Question { ..usage, header: ["Use", "search"] }], header_rows: 2)
  stdout = """
    quarter,respondent,question,status,choice,label,write_in,cell,splits
    Q1,r1,use,answered,search,Search,,,
    Q1,r2,use,skipped,,,,,

    """
  with_tool(() => {
    expect run_on("answers", listed, "ID,Use\n,Search\nr1,Search\nr2,\n")
      == CommandResult { stdout }
  })
}

test "an export is refused if its last header row is someone who quit at once" with scenarios {
  export = "ID,Finished,Happy\nr1,False,\nr2,True,Yes\n"
  stdout = "quarter,column,heading,question\nQ1,A,ID > r1,\nQ1,B,Finished > False,\nQ1,C,Happy,\n"
  stderr = `untangle: Q1.csv: "finished": "False" in the last header row reads as an answer,`
    + " so header_rows (2) may be too large."
    + " If it's a real header cell, list it in its \"header\"\n"
  with_tool(() => {
    expect run_on(each("answers", "counts"), stacked_happy_poll, export)
      == CommandResult { exit_code: 2, stderr }
    expect run_on("columns", stacked_happy_poll, export)
      == CommandResult { exit_code: 2, stdout, stderr }
  })
}
