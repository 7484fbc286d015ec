// The table that `counts` prints, with the quarters side by side.
import csv
import json
import server/scenarios { run_command, write_file }
import ../main { example, lines_starting, second_quarter, with_tool, write_survey }
import ../responses { Status }
import ../surveys { Finished, Question, Survey, chose, yes_or_no }

test "counts puts the quarters side by side" with scenarios {
  expected = """
    teams,base,,,3,,2,
    teams,choice,sales,Sales,1,33.3,1,50.0
    teams,choice,marketing,Marketing,0,0.0,2,100.0
    teams,choice,growth,"Sales, Marketing",0,0.0,0,0.0
    teams,choice,legal,"Legal, risk, and compliance",1,33.3,0,0.0
    teams,write_in,,,1,33.3,0,0.0
    teams,answered,,,1,33.3,2,100.0
    teams,skipped,,,1,33.3,0,0.0
    teams,ambiguous,,,1,33.3,0,0.0
    teams,unrecognized,,,0,0.0,0,0.0
    teams,not_shown,,,1,,0,
    teams,stray,,,0,,1,
    teams,maybe_shown,,,0,,0,
    """
  with_tool(() => {
    outcome = run_command("counts survey.json Q1.csv Q2.csv")
    expect outcome.exit_code == 0
    expect outcome.stdout.starts_with("question,measure,choice,label,Q1,Q1 %,Q2,Q2 %\n")
    expect lines_starting(outcome.stdout, "teams,") == expected
    expect outcome.stderr
      == "untangle: Q1: flagged 1 ambiguous, 1 maybe_shown\nuntangle: Q2: flagged 1 stray\n"
  })
}

test "a reworded choice keeps its row, and what wasn't asked is blank" with scenarios {
  var reworded = example()
  reworded.questions[0].choices =
    json.RawJson.read_json(`{"free": "Starter", "pro": "Pro", "team": "Team, billed yearly"}`)
  reworded.questions[3].id = "notes"
  with_tool(() => {
    write_survey("new.json", reworded)
    write_file("Q2.csv", second_quarter.replace("Free", "Starter"))
    output = run_command("counts survey.json Q1.csv new.json Q2.csv").stdout
    expect lines_starting(output, "plan,choice,free") == "plan,choice,free,Starter,1,25.0,1,33.3"
    expect lines_starting(output, "plan,choice,pro") == "plan,choice,pro,Pro,,,0,0.0"
    expect lines_starting(output, "crm_comments,base") == "crm_comments,base,,,1,,,"
    expect lines_starting(output, "notes,base") == "notes,base,,,,,1,"
  })
}

test "a question has a not_reached row only if a quarter that asks it has finished" with scenarios {
  with_tool(() => {
    write_survey("old.json", Survey([yes_or_no("paid"), yes_or_no("happy")]))
    write_survey("new.json", Survey([yes_or_no("happy"), yes_or_no("more")]).with_finished())
    write_file("Q1.csv", "ID,Paid,Happy\nr1,Yes,\n")
    write_file("Q2.csv", "ID,Finished,Happy,More\nr1,False,Yes,\n")
    rows = run_command("counts old.json Q1.csv new.json Q2.csv").stdout.lines()
    expect rows.filter(row => row.contains("not_reached"))
      == ["happy,not_reached,,,,,0,", "more,not_reached,,,,,1,"]
  })
}

type Topic = plan | tools | teams
type Choice = red | green | blue

// A question as one quarter asks it. With `needs`, it's only for those who chose that in the
// question before, if that offers it.
data Asked {
  topic: Topic,
  choices: Choices,
  takes_write_in: Bool,
  needs: Choice?,
  same_page: Bool,
  has_lists: Bool,
}

type Choices = List<Choice> where 1 <= it.size <= 3

// What someone would tick and type, if they got the chance, and the question that they'd quit at.
data Person { likes: Set<(Topic, Choice)>, types_in: Set<Topic>, quits_at: Place?, ticks: Ticks }

// Which labels someone's cells have, for a choice that has two.
type Ticks = first | second | both
type Place = Int where 0 <= it <= 3

data Wave { asked: List<Asked>, people: List<Person>, says_who_finished: Bool }
  where 1 <= asked.size <= 4 and people.size <= 6

type Waves = List<Wave> where 1 <= it.size <= 3

// Returns each topic once, and drops the rules that a questionnaire couldn't have.
fn Wave.questions(self) -> List<Asked> {
  var found = List<Asked>()
  for asked in @asked {
    if found.any(other => other.topic == asked.topic) { continue }
    is_offered =
      asked.needs is some(choice) and found.last() is some(last) and last.choices.has(choice)
    needs = if is_offered { asked.needs } else { none }
    same_page = asked.same_page and not found.is_empty()
    found.push(Asked { ..asked, choices: Set.of(asked.choices).keys(), needs, same_page })
  }

  found
}

// Every quarter rewords every choice.
fn wording(choice: Choice, quarter: Int) -> Text { "{choice.name}, take {quarter}" }

fn Asked.labels(self, choice: Choice, quarter: Int, ticks: Ticks = :both) -> List<Text> {
  first = wording(choice, quarter)
  second = "{choice.name}, retake {quarter}"
  if not @has_lists { return [first] }
  match ticks {
    :first => [first]
    :second => [second]
    :both => [first, second]
  }
}

fn Asked.choices_json(self, quarter: Int) -> Text {
  if @has_lists {
    json.encode(Map.of(@choices, choice => ("{choice.name}", @labels(choice, quarter))))
  } else {
    json.encode(Map.of(@choices, choice => ("{choice.name}", wording(choice, quarter))))
  }
}

fn Wave.survey(self, quarter: Int) -> Survey {
  var listed = List<Question>()
  for asked in @questions() {
    listed.push(
      Question(
        asked.topic.name,
        :multiple,
        asked.choices_json(quarter),
        write_in: asked.takes_write_in,
        shown_if: asked.needs.map(choice => chose(listed[listed.size - 1].id, [choice.name])),
        same_page: asked.same_page,
      )
    )
  }

  plain = Survey(listed, respondent: none)
  if @says_who_finished { plain.with_finished() } else { plain }
}

// Returns the cells that someone leaves, and adds them to the count of each row that they belong
// in.
fn Person.respond(
  self,
  questions: [Asked],
  quarter: Int,
  says_who_finished: Bool,
  edit totals: Map<Text, Int>,
) -> List<Text> {
  var cells = List<Text>(), ticked = List<Choice>()

  // The rows of the pages since their last answer, which they may not have reached.
  var held = List<(Topic, List<Text>)>(), answered_on_page = false
  for place, asked in questions {
    topic = asked.topic
    has_quit = @quits_at is some(first) and place >= first
    is_shown = if asked.needs is some(choice) { ticked.has(choice) } else { true }
    ticked =
      asked.choices.filter(choice => is_shown and not has_quit and @likes.has((topic, choice)))
    var parts = ticked.flat_map(choice => asked.labels(choice, quarter, @ticks))
    var rows = ticked.map(choice => "choice,{choice.name}")
    if is_shown and not has_quit and asked.takes_write_in and @types_in.has(topic) {
      parts.push("mine")
      rows.push("write_in,")
    }

    if is_shown { rows.push("base,") }
    rows.push(
      if not is_shown { "not_shown," } else if parts.is_empty() { "skipped," } else { "answered," }
    )
    cells.push(parts.join(", "))
    held.push((topic, rows))
    answered_on_page = not parts.is_empty() or (asked.same_page and answered_on_page)
    if answered_on_page or @quits_at is none or not says_who_finished {
      for (reached, names) in replace(edit held, []) {
        for name in names { totals.increment("{reached.name},{name}") }
      }
    }
  }

  for (topic, _) in held { totals.increment("{topic.name},not_reached,") }
  cells + [if @quits_at is none { "True" } else { "False" }]
}

// Saves a quarter's files, and returns its true count for each row that it asked or offered.
fn Wave.save(self, quarter: Int) -> Map<Text, Int> {
  questions = @questions()
  var totals = Map<Text, Int>()
  for asked in questions {
    var rows = Status.all
        .filter(status => @says_who_finished or status is not :not_reached)
        .map(status => "{status.name},")
      + ["base,"]
    rows.append(asked.choices.map(choice => "choice,{choice.name}"))
    if asked.takes_write_in { rows.push("write_in,") }
    for row in rows { totals["{asked.topic.name},{row}"] = 0 }
  }

  var lines: List<List<Text>> = [questions.map(asked => "{asked.topic.name}") + ["Finished"]]
  for person in @people {
    lines.push(person.respond(questions, quarter, @says_who_finished, edit totals))
  }

  // The columns are in the opposite order to the questions.
  write_file("W{quarter}.csv", lines.map(line => "\"{line.reversed().join("\",\"")}\"\n").join(""))
  write_survey("W{quarter}.json", @survey(quarter))
  totals
}

test "the counts are what people did, however the survey changes" (waves: Waves) with scenarios {
  with_tool(() => {
    var command = "counts", totals = List<Map<Text, Int>>(), labels = Map<Text, Text>()
    for quarter, wave in waves {
      totals.push(wave.save(quarter))
      command.add(" W{quarter}.json W{quarter}.csv")
      for asked in wave.questions() {
        for choice in asked.choices {
          labels["{asked.topic.name},choice,{choice.name}"] = wording(choice, quarter)
        }
      }
    }

    outcome = run_command(command)
    expect outcome.exit_code == 0
    rows = csv.rows(outcome.stdout, ',')
    expect rows[1..].map(row => row[..3].join(",")).sorted()
      == Set.of(totals.flat_map(one => one.keys())).keys().sorted()
    for row in rows[1..] {
      name = row[..3].join(",")
      expect row[3] == (labels.get(name) else "")
      for quarter, by_row in totals {
        expect rows[0][4 + 2 * quarter] == "W{quarter}"
        expect row[4 + 2 * quarter] == (by_row.get(name).map(people => "{people}") else "")
      }
    }
  })
}
