// Inputs that would take minutes if every reading of them were tried.
import json
import server/scenarios { CommandResult }
import ../main { run_on, with_tool }
import ../surveys { Question, Survey, chose, yes_or_no }

// Users rate 25 features, and "stay" is for those who gave a 1 or a 2, and not a 1.
fn grid_survey() -> Survey {
  rows = List.filled_by(25, n => "f{n + 1}")
  scale = `{"1": "1", "2": "2", "3": "3", "4": "4", "5": "5"}`
  low = surveys.Rule.any(rows.map(row => chose(row, ["1", "2"])))
  lowest = surveys.Rule.any(rows.map(row => chose(row, ["1"])))
  use = Question("use", :single, `{"yes": "I'm a user", "no": "No"}`)
  grid = rows.map(row => Question(row, :single, scale, shown_if: chose("use", ["yes"])))
  stay = Question { ..yes_or_no("stay"), shown_if: :all([low, :negated(lowest)]) }
  Survey([use] + grid + [stay])
}

test "one flagged cell before a grid of ratings is no trouble" with scenarios {
  header = "ID,use,{List.filled_by(25, n => "f{n + 1}").join(",")},stay\n"
  rows = ["4", "2", "1"].map(rating => "r{rating},I’m a user,{"{rating},".repeat(24)}1,\n")
  with_tool(() => {
    outcome = run_on("answers", grid_survey(), header + rows.join(""))
    expect outcome.stdout.lines().filter(line => line.contains(",stay,"))
      == ["Q1,r4,stay,not_shown,,,,,", "Q1,r2,stay,maybe_shown,,,,,", "Q1,r1,stay,not_shown,,,,,"]
    expect outcome.stderr == "untangle: Q1: flagged 3 unrecognized, 76 maybe_shown\n"
  })
}

test "a write-in before 250 labels in five lists is no trouble" with scenarios {
  labels = List.filled_by(250, n => "C{n}")
  lists = Map.of(List.filled_by(5, region => region), region => {
    ("region{region}", List.filled_by(50, n => copy labels[5 * n + region]))
  })

  all = labels.join(", ")
  cells = List.filled(30, "my own, {all}") + ["{all}, my own", "C0, C5"]
  export = "ID,Use\n" + List.filled_by(32, n => "r{n},\"{cells[n]}\"\n").join("")
  stdout = """
    question,measure,choice,label,Q1,Q1 %
    use,base,,,32,
    use,choice,region0,C0,2,6.3
    use,choice,region1,C1,1,3.1
    use,choice,region2,C2,1,3.1
    use,choice,region3,C3,1,3.1
    use,choice,region4,C4,1,3.1
    use,write_in,,,1,3.1
    use,answered,,,2,6.3
    use,skipped,,,0,0.0
    use,ambiguous,,,30,93.8
    use,unrecognized,,,0,0.0
    use,not_shown,,,0,
    use,stray,,,0,
    use,maybe_shown,,,0,

    """
  with_tool(() => {
    expect run_on(
      "counts",
      Survey([Question("use", :multiple, json.encode(lists), write_in: true)]),
      export,
    ) == CommandResult { stdout, stderr: "untangle: Q1: flagged 30 ambiguous\n" }
  })
}
