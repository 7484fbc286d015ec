import ./surveys { Question, Survey }

const why_a = Question("a", :text, header: ["A", "Why"])
const why_b = Question("b", :text, header: ["B", "Why"])
const survey = Survey([why_a, why_b], header_rows: 2)

fn read_people(text: Str, questionnaire: Survey) -> List<Respondent> {
  read(text, questionnaires.parse(questionnaire.json())).respondents
}

// Returns the respondents, or why the export is refused.
fn outcome(text: Str, questionnaire: Survey = survey) -> Text {
  found = read_people(text, questionnaire) catch e { return e.message }
  found.map(respondent => "{respondent.id}={respondent.cells.join("|")}").join(" ")
}

test "columns are found in any order, and others are ignored" {
  expect outcome("\u{feff}B,Time,A,ID\r\nWhy,,Why,\r\nb,9:00,a,r1\r\n") == "r1=a|b"
}

test "a byte-order mark may come before a quote" {
  expect outcome("\u{feff}\"ID\",A,B\n,Why,Why\nr1,a,b\n") == "r1=a|b"
}

test "cells come through unchanged" {
  expect outcome("ID,A,B\n,Why,Why\nr1,\" \"\"x\"\",\r\ny\r\", =1 ") == "r1= \"x\",\r\ny\r| =1 "
}

test "a column in doubt stops the run" {
  expect outcome("ID,A,C\n,Why,Why\n") == `question "b": no column is headed "B > Why"`
  expect outcome("A,B\nWhy,Why\n") == `the respondent's id: no column is headed "ID"`
  expect outcome("ID,A,B,\n,Why,Why,Why\n")
    == `question "b": several columns are headed "B > Why": C, D`
  vague = Survey { ..survey, questions: [why_a, Question { ..why_b, header: ["Why"] }] }
  expect outcome("ID,A\n,Why\n", vague) == `question "b": column B is already in use`
}

test "an occurrence picks among columns with the same heading" {
  second = Survey { ..survey, questions: [why_a, Question { ..why_b, occurrence: 2 }] }
  expect outcome("ID,A,B,\n,Why,Why,Why\nr1,a,x,y", second) == "r1=a|y"
  expect outcome("ID,A,B\n,Why,Why\n", second)
    == `question "b": fewer than 2 columns are headed "B > Why"`
}

test "damaged rows are refused" {
  top = "ID,A,B\n,Why,Why\n"
  expect outcome(each("", "ID,A,B\n")) == "it ends before its last header row"
  expect outcome("{top}r1,a") == "row 3: the header has 3 cells, but this row has 2"
  expect outcome("{top}r1,a,b,c") == "row 3: the header has 3 cells, but this row has 4"
  expect outcome("{top},a,b") == "row 3: the respondent's id is blank"
  expect outcome("{top}r1,a,b\nr1 ,c,d") == `row 4: respondent "r1" is also in row 3`
  expect outcome("{top}r1,a,\"b") == "a quote isn't closed, on line 3"
}

test "an id of any kind of space is blank" {
  id = each(" ", "\u{a0}", "\u{200b}", "\u{3000}\u{feff}")
  expect outcome("ID,A,B\n,Why,Why\n{id},a,b") == "row 3: the respondent's id is blank"
}

test "a no-break space doesn't hide a repeated id" {
  expect outcome("ID,A,B\n,Why,Why\nr1,a,b\nr1\u{a0},a,b")
    == `row 4: respondent "r1" is also in row 3`
}

test "a row of blanks is a person only where there are no ids" {
  text = "ID,A,B\n,Why,Why\n,,\n\nr1,a,b\n"
  expect outcome(text) == "r1=a|b"
  expect outcome(text, Survey { ..survey, respondent: none }) == "3=| 5=a|b"
}

test "an empty line among the header rows is one of them" {
  titled = Survey { ..survey, header_rows: 4 }
  expect outcome("Survey\n\nID,A,B\n,Why,Why\nr1,a,b\nr2,c,d\n", titled) == "r1=a|b r2=c|d"
}

test "in an export of one column, an empty line is someone who answered nothing" {
  poll = Survey([Question("a", :text)], respondent: none)
  expect outcome("A\nyes\n\nno\n", poll) == "2=yes 3= 4=no"
}

// With so few titles, headings often clash.
type Title = use | rate | why
type Titles = List<Title> where 1 <= it.size <= 3
type Level = Int where 0 <= it <= 2

// A column is under the first `shared_levels` of its left neighbor's titles, and then its own. One
// that starts a section may have a gap in the middle row.
data Column {
  shared_levels: Level,
  titles: Titles,
  is_merged: Bool,
  is_shouted: Bool,
  has_gap: Bool,
}

type Columns = List<Column> where 1 <= it.size <= 8

// A question's header is some of one column's titles.
data Wanted { column: u8, left_out: Level?, occurrence: Level? }
type AllWanted = List<Wanted> where 1 <= it.size <= 3

// Returns the titles that really are above each column, and the header rows that a tool exports.
fn lay_out(columns: [Column]) -> (List<List<Title>>, Text) {
  var paths = List<List<Title?>>(), rows = List.filled(3, List<Text>())
  for column in columns {
    above = (paths.last() else []).first_items(column.shared_levels)
    var path = copy (above + column.titles.map(title => some(title))).first_items(3)
    starts_section = if paths.last() is some(left) { left[0] != path[0] } else { true }
    if column.has_gap and starts_section and path.size == 3 { path[1] = none }
    for level, edit row in rows {
      name = if level < above.size and column.is_merged {
        ""
      } else {
        (path.get(level) else none)?.name else ""
      }

      row.push(if column.is_shouted { " {name.upper_ascii()}\u{a0}" } else { "{name}" })
    }

    paths.push(path)
  }

  titles = paths.map(path => path.filter_map(title => title))
  (titles, rows.map(row => "\"{row.join("\",\"")}\"\n").join(""))
}

fn expect_headings(top: Str, paths: [List<Title>]) {
  expect headings.unstack(csv.rows(top, ',')).map(heading => heading.parts.join("/").lower_ascii())
    == paths.map(path => path.map(title => title.name).join("/"))
}

test "every pair of neighboring columns gets its true headings" {
  stacks: List<Titles> = [
    [:use],
    [:use, :rate],
    [:use, :rate, :why],
    [:use, :why, :why],
    [:why],
    [:why, :rate],
    [:why, :rate, :use],
  ]

  var shapes = List<Column>()
  for titles in stacks {
    for shared_levels in 0..=2 {
      for is_merged in [false, true] {
        for has_gap in [false, true] {
          shapes.push(Column { shared_levels, titles, is_merged, is_shouted: false, has_gap })
        }
      }
    }
  }

  for left in shapes {
    for right in shapes {
      (paths, top) = lay_out([left, right])
      expect_headings(top, paths)
    }
  }
}

// Tries every way to leave out some of the titles.
fn can_shorten(path: [Title], header: [Title]) -> Bool {
  if path == header { return true }
  for level in 0..path.size {
    if can_shorten(path[..level] + path[level + 1..], header) { return true }
  }

  false
}

fn model_column(paths: [List<Title>], header: [Title], occurrence: Level?) -> Int? {
  fitting = List.filled_by(paths.size, column => column).filter(column => {
    if paths.has(header) { paths[column] == header } else { can_shorten(paths[column], header) }
  })

  if occurrence is none and fitting.size > 1 { return none }
  fitting.get(occurrence else 0)
}

test "in any layout, answers come from their own columns or the export is refused" (
  columns: Columns,
  all_wanted: AllWanted,
) {
  (paths, top) = lay_out(columns)
  text = top + List.filled_by(paths.size, column => "c{column}").join(",")
  expect_headings(top, paths)

  var questions = List<Question>(), expected = List<Text>()
  for index, wanted in all_wanted {
    var header = copy paths[Int(wanted.column) % paths.size]
    if wanted.left_out is some(level) and header.size > 1 { _ = header.remove(level % header.size) }
    if model_column(paths, header, wanted.occurrence) is some(column) {
      expected.push_unique("c{column}")
    }

    parts = header.map(title => "{title.name}")
    occurrence = wanted.occurrence.map(before => before + 1)
    questions.push(Question("q{index}", :text, header: parts, occurrence: occurrence))

    questionnaire = Survey(questions, header_rows: 3, respondent: none)
    if expected.size == questions.size {
      expect read_people(text, questionnaire) == [Respondent { id: "4", cells: expected }]
    } else {
      expect read_people(text, questionnaire) fails Invalid { .. }
    }
  }
}

// A cell in the last header row, and whether it could be just choices in each kind of question.
table LastCell | text: Str   | is_one_choice: Bool | is_choices: Bool {
  empty        | ""          | false               | false
  spaces       | " \u{a0}"   | false               | false
  comma        | ","         | false               | false
  title        | "Response"  | false               | false
  label        | "Yes"       | true                | true
  padded       | " Yes\n"    | true                | true
  wide_label   | "Not  now"  | true                | true
  narrowed     | "Not now"   | false               | false
  shouted      | "YES"       | false               | false
  no_break     | "Yes\u{a0}" | false               | false
  two_labels   | "No, Yes"   | false               | true
  ambiguous    | "Yes, No"   | true                | true
  last_comma   | "Yes,"      | false               | true
  empty_piece  | "No,, Yes"  | false               | true
  write_in     | "Yes, mine" | false               | false
}

// With `lists`, the question's header has its last cell too, in other case and spacing.
data Ending { kind: surveys.Kind, cell: LastCell, lists: Bool }
type Endings = List<Ending> where 1 <= it.size <= 3

fn Ending.is_answer(self) -> Bool {
  not @lists and match @kind {
    :single => @cell.is_one_choice
    :multiple => @cell.is_choices
    :text => false
  }
}

// All but the first question are hidden from everyone, which mustn't matter.
fn Ending.question(self, index: Int) -> Question {
  id = "q{index}"
  listed = " {@cell.text.upper_ascii().replace("\n", "").replace(" ", "  ")}"
  header: List<Text> = if @lists and not listed.is_blank() { [id, listed] } else { [id] }
  nobody = surveys.Rule.all([:answered("q0"), :negated(:answered("q0"))])
  shown_if = if index > 0 { some(nobody) } else { none }
  if @kind is :text {
    return Question(id, :text, shown_if: shown_if, header: header)
  }

  choices = `{"a": "Yes", "b": "No", "ab": "Yes, No", "c": "Not  now"}`
  Question(id, @kind, choices, write_in: true, shown_if: shown_if, header: header)
}

fn expect_checked(endings: [Ending]) {
  // The columns are in the opposite order to the questions, and the last is no question's.
  var questions = List<Question>(), top = "other", last = "Yes"
  for index, ending in endings {
    questions.push(ending.question(index))
    top = "q{index},{top}"
    last = "\"{ending.cell.text}\",{last}"
  }

  questionnaire = Survey(questions, header_rows: 2, respondent: none)
  found = outcome("{top}\n{last}\n{last}\n", questionnaire)
  if endings.find_where(ending => ending.is_answer()) is some(first) {
    cell = endings[first].cell.text
    expect found.starts_with("question \"q{first}\": \"{cell}\" in the last header row")
  } else {
    expect found == "3={endings.map(ending => ending.cell.text).join("|")}"
  }
}

test "each kind of question refuses just the last header cells that read as its choices" {
  for kind in surveys.Kind.all {
    for cell in LastCell.all {
      for lists in [false, true] { expect_checked([Ending { kind, cell, lists }]) }
    }
  }
}

test "an answer anywhere in the last header row is refused, by its first question" (
  endings: Endings,
) {
  expect_checked(endings)
}

test "a label in a higher header row, or merged from one, isn't taken for an answer" {
  poll = Survey([Question("a", :single, `{"yes": "Yes"}`)], header_rows: 3, respondent: none)
  expect outcome(each("B,A\n,Yes\nx\nb,a\n", "B,\nYes,\nYes,A\nb,a\n"), poll) == "4=a"
}

fn done_if(yes: List<Text>? = none, no: List<Text>? = none) -> surveys.Finished {
  surveys.Finished { header: ["Done"], yes, no }
}

const done = done_if(yes: ["True", "All done"], no: ["False", ""])
const done_survey = survey.with_finished(done)

test "the column of who finished is found as the ids' is, and is shared with nothing" {
  top = "ID,A,B,Status\n,Why,Why, DONE\n"
  expect outcome("{top}r1,a,b,True", done_survey) == "r1=a|b"
  expect outcome("ID,A,B\n,Why,Why\n", done_survey) == `"finished": no column is headed "Done"`
  expect outcome("ID,Done,Done,A,B\n,,,Why,Why\n", done_survey)
    == `"finished": several columns are headed "Done": B, C`
  expect outcome(top, survey.with_finished(surveys.Finished { ..done, header: ["ID"] }))
    == `"finished": column A is already in use`
  expect outcome(top, survey.with_finished(surveys.Finished { ..done, header: ["B"] }))
    == `question "b": column C is already in use`
}

test "a listed value of finished in the last header row is refused" {
  cell = each("True", "False", " ALL\u{a0} done")
  expect outcome("ID,Done,A,B\n,{cell},Why,Why\n", done_survey)
    .starts_with("\"finished\": \"{cell}\" in the last header row reads as an answer")
}

test "the last header row may have a blank, a value that isn't listed, or one that the header lists" {
  (cell, questionnaire) = each(
    ("", done_survey),
    (" \u{200b}", done_survey),
    ("Response", done_survey),
    ("False", survey.with_finished(done_if(yes: ["True"]))),
    ("True", survey.with_finished(done_if(no: ["False"]))),
    ("True", survey.with_finished(surveys.Finished { ..done, header: ["Done", "TRUE"] })),
  )
  expect outcome("ID,Done,A,B\n,{cell},Why,Why\nr1,True,a,b", questionnaire) == "r1=a|b"
}

// Returns whether each person finished, given their cells, or why the export is refused.
fn who_finished(cells: [Str], finished: surveys.Finished) -> Text {
  var text = "ID,A,B,Done\n,Why,Why,\n"
  for index, cell in cells { text.add("r{index},a,b,{cell}\n") }
  found = read_people(text, survey.with_finished(finished)) catch e { return e.message }
  found.map(person => if person.has_finished { "yes" } else { "no" }).join(" ")
}

test "the values of finished are compared as headers are" {
  expect who_finished(["True", " tRUE\u{a0}", "all\t DO\u{200b}NE"], done) == "yes yes yes"
  expect who_finished(["false ", "", " \u{200b}\u{a0}"], done) == "no no no"
  expect who_finished(["TERMINE\u{301}", "Termine"], done_if(yes: [" Terminé"])) == "yes no"
}

test "a list that's left out stands for every other value" {
  expect who_finished(["100", "99", "100.0", ""], done_if(yes: ["100"])) == "yes no no no"
  expect who_finished(["2026-01-12", "False", "", " "], done_if(no: [""])) == "yes yes no no"
}

test "a value that's in neither list is refused" {
  cell = each("Partial", "Alldone", "", " ")
  expect who_finished(["1", cell], done_if(yes: ["1", "All done"], no: ["0"]))
    == "row 4: \"{cell}\" is in neither list of \"finished\""
}

test "a row of blanks needs a value of finished only if it's a person" {
  questionnaire = survey.with_finished(done_if(yes: ["1"], no: ["0"]))
  text = "ID,A,B,Done\n,Why,Why,\n\n,,,\nr1,a,b,1\n"
  expect outcome(text, questionnaire) == "r1=a|b"
  expect outcome(text, Survey { ..questionnaire, respondent: none })
    == `row 4: "" is in neither list of "finished"`
}
