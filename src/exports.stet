// Reads a CSV export, and picks out the columns that a questionnaire names.
import csv
import unicode
import ./finishing { Finished }
import ./headings { Heading }
import ./questionnaires { Header, Invalid, Positive, Questionnaire }

// `cells` has one cell for each question, in the questionnaire's order. If that has no `finished`,
// everyone is taken to have finished.
pub data Respondent {
  id: Text,
  cells: List<Text>,
  has_finished: Bool = true,
  is_blank_row: Bool = false,  // whether their row has several cells, and all are blank
}

// Where the respondent's id is, where it says whether they finished, and where each question is.
pub data Layout { respondent: Int?, finished: Int?, questions: List<Int>, width: Int }

pub fn read_headings(text: Str, questionnaire: Questionnaire) -> List<Heading> {
  var reader = reader_for(text)
  take_headings(edit reader, questionnaire.header_rows)
}

pub fn read_respondents(text: Str, questionnaire: Questionnaire) -> List<Respondent> {
  spec rows = rows_of(csv.without_bom(text, true))

  // The first `header_rows` rows of the file decide the columns, and each later row that's a person
  // is one respondent. The last of the header rows doesn't read as someone's choices.
  claim if succeeds {
    any top: List<List<Text>>, columns: Layout {
      are_first_rows(top, questionnaire.header_rows, rows)
        and columns.is_right(headings.unstack(top), questionnaire)
        and not columns.ends_in_answer(headings.unstack(top), questionnaire)
        and columns.are_read_from(result, rows[top.size..], questionnaire.finished)
    }
  }

  var reader = reader_for(text)
  layout = find_layout(take_headings(edit reader, questionnaire.header_rows), questionnaire)
  take_respondents(edit reader, layout, questionnaire.finished)
}

// `csv.reader` would pass over an empty line, which may be a header row or a person.
fn reader_for(text: Str) -> csv.Reader {
  claim sees_every_row(result) and result.remaining() == csv.without_bom(text, true)

  csv.reader_with_blank_lines(text.trim_prefix("\u{feff}"), ',')
}

// A file's rows as a spreadsheet shows them, so an empty line is a row with one empty cell.
spec fn rows_of(text: [u8]) -> [[[u8]]] {
  decreases text.size

  rest = csv.after_records(text, ',', true, 1)
  if rest.size >= text.size { return [] }
  [csv.cells_of(text, ',')] + rows_of(rest)
}

spec fn is_same_row(cells: [Text], row: [[u8]]) -> Bool {
  cells.size == row.size and every column, cell in cells { cell == row[column] }
}

spec fn are_first_rows(top: [List<Text>], count: Int, rows: [[[u8]]]) -> Bool {
  top.size == count <= rows.size and every level, cells in top { is_same_row(cells, rows[level]) }
}

spec fn rows_left(reader: csv.Reader) -> [[[u8]]] { rows_of(reader.remaining()) }

spec fn sees_every_row(reader: csv.Reader) -> Bool {
  reader.separator_byte() == ',' and reader.is_exact()
}

// Without ids, any row is a person, except for an empty line where a row needs several cells.
spec fn Layout.is_person(self, row: [[u8]]) -> Bool {
  if @respondent is none { return @width == 1 or row.size != 1 or row[0].size > 0 }
  has_text(row)
}

spec fn has_text(row: [[u8]]) -> Bool {
  any cell in row {
    any char in utf8_chars(cell) { not is_blank_char(char) }
  }
}

spec fn Layout.says_finished(self, has_finished: Bool, row: [[u8]], finished: Finished?) -> Bool {
  column = @finished else return has_finished
  values = finished else return has_finished
  any cell: Text {
    row.get(column) is some(own) and cell == own and values.read(cell) == has_finished
  }
}

spec fn Layout.is_read_from(self, person: Respondent, row: [[u8]], finished: Finished?) -> Bool {
  row.size == @width
    and @says_finished(person.has_finished, row, finished)
    and person.is_blank_row == (@width >= 2 and not has_text(row))
    and person.cells.size == @questions.size
    and every index, column in @questions {
      row.get(column) is some(cell) and person.cells[index] == cell
    }
}

spec fn Layout.are_read_from(
  self,
  people: [Respondent],
  rows: [[[u8]]],
  finished: Finished?,
) -> Bool {
  kept = rows.filter(row => @is_person(row))
  people.size == kept.size
    and every index, person in people { @is_read_from(person, kept[index], finished) }
}

fn take_respondents(
  edit reader: csv.Reader,
  layout: Layout,
  finished: Finished?,
) -> List<Respondent> {
  proved require sees_every_row(reader)

  // Each row is one respondent, and each of their cells is the one in its question's column.
  claim if succeeds {
    layout.are_read_from(result, rows_left(old reader), finished)
  }

  var respondents = List<Respondent>(), row_by_id = Map<Text, Int>()
  spec var done = rows_left(reader)[..0]
  while next_row(edit reader) {
    invariant sees_every_row(reader) and done + rows_left(reader) == rows_left(old reader)
    invariant layout.are_read_from(respondents, done, finished)

    spec done = rows_left(old reader)[..done.size + 1]
    row = reader.row
    number = reader.row_number

    // Where there are no ids, a row of blanks may be someone who skipped everything.
    is_blank = row.all(cell => cell.is_blank())
    if layout.respondent is not none and is_blank { continue }
    if layout.width != 1 and row is [only] and only.is_empty() { continue }
    if row.size != layout.width {
      fail row_problem(number, "the header has {layout.width} cells, but this row has {row.size}")
    }

    id = if layout.respondent is some(column) { "{unicode.trim(row[column])}" } else { "{number}" }
    if id.is_blank() { fail row_problem(number, "the respondent's id is blank") }
    if row_by_id.get(id) is some(first) {
      fail row_problem(number, "respondent \"{id}\" is also in row {first}")
    }

    var has_finished = true
    if layout.finished is some(column) and finished is some(values) {
      has_finished = values.read(row[column])
        else fail row_problem(number, "\"{row[column]}\" is in neither list of \"finished\"")
    }

    row_by_id[id] = number
    cells = layout.questions.map(column => copy row[column])
    respondents.push(Respondent {
      id,
      cells,
      has_finished,
      is_blank_row: is_blank and row.size > 1,
    })
  }

  respondents
}

fn row_problem(number: Int, reason: Str) -> Invalid {
  Invalid { message: "row {number}: {reason}" }
}

fn next_row(edit reader: csv.Reader) -> Bool {
  proved require sees_every_row(reader)
  spec rows = rows_left(old reader)
  claim sees_every_row(reader)
  claim if succeeds { result == (rows.size > 0) }
  claim if succeeds and result {
    rows_left(reader) == rows[1..] and is_same_row(reader.row, rows[0])
  }

  reader.next() catch e { fail Invalid { message: "{e}" } }
}

fn take_headings(edit reader: csv.Reader, header_rows: Positive) -> List<Heading> {
  proved require sees_every_row(reader)
  spec all = rows_left(old reader)
  claim sees_every_row(reader)
  claim if succeeds {
    any top: List<List<Text>> {
      are_first_rows(top, header_rows, all)
        and identical(result, headings.unstack(top))
        and rows_left(reader) == all[top.size..]
    }
  }

  var rows = List<List<Text>>()
  while rows.size < header_rows {
    invariant are_first_rows(rows, rows.size, all) and rows_left(reader) == all[rows.size..]

    if not next_row(edit reader) {
      fail Invalid { message: "it ends before its last header row" }
    }

    rows.push(reader.row)
  }

  headings.unstack(rows)
}

// Of the columns that have a header, the one that's meant, unless that's in doubt.
pub spec fn pick(header: Header, occurrence: Positive?, found: [Heading]) -> Int? {
  columns = try columns_headed(header, found)
  if occurrence is some(nth) { return columns.get(nth - 1) }
  if columns is [only] { only } else { none }
}

// This is optional for the claims' sake: to them, it's none if the call doesn't return.
pub fn columns_headed(header: Header, found: [Heading]) -> List<Int>? {
  headings.find(header, found)
}

// Each question has the column that its header picks, and so do the id and `finished`. No column is
// shared.
spec fn Layout.is_right(self, found: [Heading], questionnaire: Questionnaire) -> Bool {
  @width == found.size
    and @questions.size == questionnaire.questions.size
    and (every index, question in questionnaire.questions {
      pick(question.header, question.occurrence, found) == @questions[index]
    })
    and @questions.all_distinct(column => column)
    and if questionnaire.respondent is some(header) {
      @respondent is some(column)
        and pick(header, none, found) == column
        and not @questions.has(column)
    } else {
      @respondent is none
    }
    and if questionnaire.finished is some(finished) {
      @finished is some(column)
        and pick(finished.header, none, found) == column
        and @respondent != column
        and not @questions.has(column)
    } else {
      @finished is none
    }
}

// This is optional for the claims' sake too.
fn has_answer(heading: Heading, questionnaire: Questionnaire, index: Int) -> Bool? {
  is_unlisted_answer(heading.last_cell, questionnaire, index)
}

// And so is this.
fn has_value(heading: Heading, finished: Finished) -> Bool? {
  finished.is_misplaced(heading.last_cell)
}

spec fn Layout.ends_in_answer(self, found: [Heading], questionnaire: Questionnaire) -> Bool {
  (any index, column in @questions {
    found.get(column) is some(heading) and has_answer(heading, questionnaire, index) is some(true)
  })
    or (@finished is some(column)
      and questionnaire.finished is some(finished)
      and found.get(column) is some(heading)
      and has_value(heading, finished) is some(true))
}

// Maps the columns, and fails if the last header row looks like a respondent.
pub fn find_layout(found: [Heading], questionnaire: Questionnaire) -> Layout {
  claim if succeeds {
    result.is_right(found, questionnaire) and not result.ends_in_answer(found, questionnaire)
  }

  claim if fails {
    every right: Layout {
      if right.is_right(found, questionnaire) { right.ends_in_answer(found, questionnaire) }
    }
  }

  layout = map_columns(found, questionnaire)
  for index, column in layout.questions {
    cell = found[column].last_cell
    if not is_unlisted_answer(cell, questionnaire, index) { continue }
    subject = "question \"{questionnaire.questions[index].id}\""
    fail header_problem(subject, cell, questionnaire.header_rows, "the question's")
  }

  if layout.finished is some(column) and questionnaire.finished is some(finished) {
    cell = found[column].last_cell
    if finished.is_misplaced(cell) {
      fail header_problem(`"finished"`, cell, questionnaire.header_rows, "its")
    }
  }

  layout
}

fn header_problem(subject: Str, cell: Str, header_rows: Int, whose: Str) -> Invalid {
  message = "{subject}: \"{cell}\" in the last header row reads as an answer,"
    + " so header_rows ({header_rows}) may be too large."
    + " If it's a real header cell, list it in {whose} \"header\""
  Invalid { message }
}

fn is_unlisted_answer(cell: Str, questionnaire: Questionnaire, index: Int) -> Bool {
  questionnaire.reads_as_choices(index, cell)
    and not headings.lists(questionnaire.questions[index].header, cell)
}

// Gives each question a column of its own, or fails.
fn map_columns(found: [Heading], questionnaire: Questionnaire) -> Layout {
  claim if succeeds { result.is_right(found, questionnaire) }
  claim if fails {
    not any layout: Layout { layout.is_right(found, questionnaire) }
  }

  var respondent: Int? = none, finished: Int? = none, questions = List<Int>()
  if questionnaire.respondent is some(header) {
    respondent = find_column("the respondent's id", header, none, found)
  }

  if questionnaire.finished is some(setting) {
    column = find_column(`"finished"`, setting.header, none, found)
    if respondent == column { fail column_in_use(`"finished"`, column) }
    finished = column
  }

  for question in questionnaire.questions {
    subject = "question \"{question.id}\""
    column = find_column(subject, question.header, question.occurrence, found)
    if respondent == column or finished == column or questions.has(column) {
      fail column_in_use(subject, column)
    }

    questions.push(column)
  }

  Layout { respondent, finished, questions, width: found.size }
}

fn column_in_use(subject: Str, column: Int) -> Invalid {
  Invalid { message: "{subject}: column {headings.letter(column)} is already in use" }
}

pub fn find_column(subject: Str, header: Header, occurrence: Positive?, found: [Heading]) -> Int {
  claim fails == (pick(header, occurrence, found) is none)
  claim if succeeds { pick(header, occurrence, found) == result }

  columns = headings.find(header, found)
  quoted = "\"{header.join(" > ")}\""
  if columns.is_empty() {
    fail Invalid { message: "{subject}: no column is headed {quoted}" }
  }

  if occurrence is some(nth) {
    return columns.get(nth - 1)
      else fail Invalid { message: "{subject}: fewer than {nth} columns are headed {quoted}" }
  }

  if columns.size > 1 {
    letters = columns.map(column => headings.letter(column)).join(", ")
    fail Invalid { message: "{subject}: several columns are headed {quoted}: {letters}" }
  }

  columns[0]
}
