const survey = `{"header_rows": 2, "respondent": ["ID"], "questions": [`
  + `{"id": "a", "kind": "text", "header": ["A", "Why"]},`
  + `{"id": "b", "kind": "text", "header": ["B", "Why"]}]}`

// Returns the respondents, or why the export is refused.
fn outcome(text: Str, questionnaire: Str = survey) -> Text {
  found = read_respondents(text, questionnaires.parse(questionnaire)) catch e { return e.message }
  found.map(respondent => "{respondent.id}={respondent.cells.join("|")}").join(" ")
}

test "columns are found in any order, and others are ignored" {
  expect outcome("\u{feff}B,Time,A,ID\r\nWhy,,Why,\r\nb,9:00,a,r1\r\n") == "r1=a|b"
}

test "cells come through unchanged" {
  expect outcome("ID,A,B\n,Why,Why\nr1,\" \"\"x\"\",\r\ny\r\", =1 ") == "r1= \"x\",\r\ny\r| =1 "
}

test "a column in doubt stops the run" {
  expect outcome("ID,A,C\n,Why,Why\n") == `question "b": no column is headed "B > Why"`
  expect outcome("A,B\nWhy,Why\n") == `the respondent's id: no column is headed "ID"`
  expect outcome("ID,A,B,\n,Why,Why,Why\n")
    == `question "b": several columns are headed "B > Why": C, D`
  expect outcome("ID,A\n,Why\n", survey.replace(`"B", `, ""))
    == `question "b": column B is already in use`
}

test "an occurrence picks among columns with the same heading" {
  second = survey.replace(`"id": "b"`, `"id": "b", "occurrence": 2`)
  expect outcome("ID,A,B,\n,Why,Why,Why\nr1,a,x,y", second) == "r1=a|y"
  expect outcome("ID,A,B\n,Why,Why\n", second)
    == `question "b": fewer than 2 columns are headed "B > Why"`
}

test "damaged rows are refused" {
  top = "ID,A,B\n,Why,Why\n"
  expect outcome(each("", "ID,A,B\n")) == "it ends before its last header row"
  expect outcome("{top}r1,a") == "row 3: the header has 3 cells, but this row has 2"
  expect outcome("{top}r1,a,b,c") == "row 3: the header has 3 cells, but this row has 4"
  expect outcome("{top},a,b") == "row 3: the respondent's id is blank"
  expect outcome("{top}r1,a,b\nr1 ,c,d") == `row 4: respondent "r1" is also in row 3`
  expect outcome("{top}r1,a,\"b") == "a quote isn't closed, on line 3"
}

test "a row of blanks is a person only where there are no ids" {
  text = "ID,A,B\n,Why,Why\n,,\n\nr1,a,b\n"
  expect outcome(text) == "r1=a|b"
  expect outcome(text, survey.replace(`"respondent": ["ID"],`, "")) == "3=| 5=a|b"
}
