// What `--spreadsheet` marks as text, and what it leaves as a number.
import csv
import json
import server/scenarios { CommandResult, run_command, write_file }
import ../main { first_quarter, run_on, with_tool, write_export_with, write_survey }
import ../surveys { Question, Survey }

test "a spreadsheet gets a byte-order mark, and no formulas" with scenarios {
  with_tool(() => {
    write_export_with("=1+1")
    output = run_command("answers --spreadsheet survey.json typed.csv").stdout
    expect output.starts_with("\u{feff}quarter,")
    expect csv.rows(output, ',')[3][6] == "'=1+1"
  })
}

test "a spreadsheet gets counts and percentages as numbers" with scenarios {
  with_tool(() => {
    output = run_command("counts --spreadsheet survey.json Q1.csv").stdout
    expect csv.rows(output, ',')[2] == ["plan", "choice", "free", "Free", "1", "25.0"]
  })
}

test "a spreadsheet doesn't take a quarter's name for a number" with scenarios {
  with_tool(() => {
    write_file("2026.10.csv", first_quarter)
    output = run_command("counts --spreadsheet survey.json 2026.10.csv").stdout
    expect csv.rows(output, ',')[0][4..] == ["'2026.10", "'2026.10 %"]
  })
}

test "a spreadsheet gets every name as text, from every command" with scenarios {
  command = each("answers", "counts", "columns")
  name = each("007", "3-4", "=1")
  question = Question(name, :single, json.encode(Map.of_pairs([("{name}", "{name}")])))
  with_tool(() => {
    write_survey("names.json", Survey([question]))
    write_file("./{name}.csv", "ID,{name}\n{name},{name}\n")
    output = run_command("{command} --spreadsheet names.json {name}.csv").stdout
    cells = csv.rows(output, ',').flat_map(row => row).filter(cell => cell.contains(name))
    expect not cells.is_empty() and cells.all(cell => cell.starts_with("'{name}"))
  })
}

test "a spreadsheet gets a mark before dollars, but not before pounds or euros" with scenarios {
  export = "ID,Price\nr1,=1+1\nr2,007\nr3,$5\nr4,£5\nr5,Too dear\nr6,\"€1,000\"\n"
  lines = [
    "\u{feff}quarter,respondent,question,status,choice,label,write_in,cell,splits",
    `"Q1","r1","price","answered","","","'=1+1","",""`,
    `"Q1","r2","price","answered","","","'007","",""`,
    `"Q1","r3","price","answered","","","'$5","",""`,
    "Q1,r4,price,answered,,,£5,,",
    "Q1,r5,price,answered,,,Too dear,,",
    `Q1,r6,price,answered,,,"€1,000",,`,
  ]

  with_tool(() => {
    expect run_on("answers --spreadsheet", Survey([Question("price", :text)]), export)
      == CommandResult { stdout: "{lines.join("\r\n")}\r\n" }
  })
}
