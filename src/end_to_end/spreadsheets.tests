// What `--spreadsheet` marks as text, and what it leaves as a number.
import csv
import json
import server/scenarios { run_command, write_file }
import ../main { first_quarter, with_tool, write_export_with, write_survey }
import ../surveys { Question, Survey }

test "a spreadsheet gets a byte-order mark, and no formulas" with scenarios {
  with_tool(() => {
    write_export_with("=1+1")
    output = run_command("answers --spreadsheet survey.json typed.csv").stdout
    expect output.starts_with("\u{feff}quarter,")
    expect csv.rows(output, ',')[3][6] == "'=1+1"
  })
}

test "a spreadsheet gets counts and percentages as numbers" with scenarios {
  with_tool(() => {
    output = run_command("counts --spreadsheet survey.json Q1.csv").stdout
    expect csv.rows(output, ',')[2] == ["plan", "choice", "free", "Free", "1", "25.0"]
  })
}

test "a spreadsheet doesn't take a quarter's name for a number" with scenarios {
  with_tool(() => {
    write_file("2026.10.csv", first_quarter)
    output = run_command("counts --spreadsheet survey.json 2026.10.csv").stdout
    expect csv.rows(output, ',')[0][4..] == ["'2026.10", "'2026.10 %"]
  })
}

test "a spreadsheet gets every name as text, from every command" with scenarios {
  command = each("answers", "counts", "columns")
  name = each("007", "3-4", "=1")
  question = Question(name, :single, json.encode(Map.of_pairs([("{name}", "{name}")])))
  with_tool(() => {
    write_survey("names.json", Survey([question]))
    write_file("./{name}.csv", "ID,{name}\n{name},{name}\n")
    output = run_command("{command} --spreadsheet names.json {name}.csv").stdout
    cells = csv.rows(output, ',').flat_map(row => row).filter(cell => cell.contains(name))
    expect not cells.is_empty() and cells.all(cell => cell.starts_with("'{name}"))
  })
}
