// Reads the rows of a CSV export: first its headers, and then its people.
import csv
import unicode
import ./finishing { Finished }
import ./headings { Heading }
import ./layouts { Layout, Mapping }
import ./questionnaires { Invalid, Positive, Questionnaire }

// `cells` has one cell for each question, in the questionnaire's order. If that has no `finished`,
// everyone is taken to have finished.
pub data Respondent {
  id: Text,
  cells: List<Text>,
  has_finished: Bool = true,
  is_blank_row: Bool = false,  // whether their row has several cells, and all are blank
}

pub data Export { mapping: Mapping, respondents: List<Respondent> }

pub fn read_headings(text: Str, questionnaire: Questionnaire) -> List<Heading> {
  var reader = reader_for(text)
  take_headings(edit reader, questionnaire.header_rows)
}

pub fn read(text: Str, questionnaire: Questionnaire) -> Export {
  spec rows = rows_of(csv.without_bom(text, true))

  // The first `header_rows` rows of the file decide the columns, and each later row that's a person
  // is one respondent. The last of the header rows doesn't read as someone's choices.
  claim if succeeds {
    any top: List<List<Text>> {
      are_first_rows(top, questionnaire.header_rows, rows)
        and identical(result.mapping.headings, headings.unstack(top))
        and result.mapping.layout.is_right(headings.unstack(top), questionnaire)
        and not result.mapping.layout.ends_in_answer(headings.unstack(top), questionnaire)
        and are_read_from(
          result.mapping.layout,
          result.respondents,
          rows[top.size..],
          questionnaire.finished,
        )
    }
  }

  var reader = reader_for(text)
  mapping = layouts.find(take_headings(edit reader, questionnaire.header_rows), questionnaire)
  respondents = take_respondents(edit reader, mapping.layout, questionnaire.finished)
  Export { mapping, respondents }
}

// `csv.reader` would pass over an empty line, which may be a header row or a person.
fn reader_for(text: Str) -> csv.Reader {
  claim sees_every_row(result) and result.remaining() == csv.without_bom(text, true)

  csv.reader_with_blank_lines(text.trim_prefix("\u{feff}"), ',')
}

// A file's rows as a spreadsheet shows them, so an empty line is a row with one empty cell.
spec fn rows_of(text: [u8]) -> [[[u8]]] {
  decreases text.size

  rest = csv.after_records(text, ',', true, 1)
  if rest.size >= text.size { return [] }
  [csv.cells_of(text, ',')] + rows_of(rest)
}

spec fn is_same_row(cells: [Text], row: [[u8]]) -> Bool {
  cells.size == row.size and every column, cell in cells { cell == row[column] }
}

spec fn are_first_rows(top: [List<Text>], count: Int, rows: [[[u8]]]) -> Bool {
  top.size == count <= rows.size and every level, cells in top { is_same_row(cells, rows[level]) }
}

spec fn rows_left(reader: csv.Reader) -> [[[u8]]] { rows_of(reader.remaining()) }

spec fn sees_every_row(reader: csv.Reader) -> Bool {
  reader.separator_byte() == ',' and reader.is_exact()
}

// Without ids, any row is a person, except for an empty line where a row needs several cells.
spec fn is_person(layout: Layout, row: [[u8]]) -> Bool {
  if layout.respondent is none { return layout.width == 1 or row.size != 1 or row[0].size > 0 }
  has_text(row)
}

spec fn has_text(row: [[u8]]) -> Bool {
  any cell in row {
    any char in utf8_chars(cell) { not is_blank_char(char) }
  }
}

spec fn says_finished(
  layout: Layout,
  has_finished: Bool,
  row: [[u8]],
  finished: Finished?,
) -> Bool {
  column = layout.finished else return has_finished
  values = finished else return has_finished
  any cell: Text {
    row.get(column) is some(own) and cell == own and values.read(cell) == has_finished
  }
}

spec fn is_read_from(layout: Layout, person: Respondent, row: [[u8]], finished: Finished?) -> Bool {
  row.size == layout.width
    and says_finished(layout, person.has_finished, row, finished)
    and person.is_blank_row == (layout.width >= 2 and not has_text(row))
    and person.cells.size == layout.questions.size
    and every index, column in layout.questions {
      row.get(column) is some(cell) and person.cells[index] == cell
    }
}

spec fn are_read_from(
  layout: Layout,
  people: [Respondent],
  rows: [[[u8]]],
  finished: Finished?,
) -> Bool {
  kept = rows.filter(row => is_person(layout, row))
  people.size == kept.size
    and every index, person in people { is_read_from(layout, person, kept[index], finished) }
}

fn take_respondents(
  edit reader: csv.Reader,
  layout: Layout,
  finished: Finished?,
) -> List<Respondent> {
  proved require sees_every_row(reader)

  // Each row is one respondent, and each of their cells is the one in its question's column.
  claim if succeeds {
    are_read_from(layout, result, rows_left(old reader), finished)
  }

  var respondents = List<Respondent>(), row_by_id = Map<Text, Int>()
  spec var done = rows_left(reader)[..0]
  while next_row(edit reader) {
    invariant sees_every_row(reader) and done + rows_left(reader) == rows_left(old reader)
    invariant are_read_from(layout, respondents, done, finished)

    spec done = rows_left(old reader)[..done.size + 1]
    row = reader.row
    number = reader.row_number

    // Where there are no ids, a row of blanks may be someone who skipped everything.
    is_blank = row.all(cell => cell.is_blank())
    if layout.respondent is not none and is_blank { continue }
    if layout.width != 1 and row is [only] and only.is_empty() { continue }
    if row.size != layout.width {
      fail row_problem(number, "the header has {layout.width} cells, but this row has {row.size}")
    }

    id = if layout.respondent is some(column) { "{unicode.trim(row[column])}" } else { "{number}" }
    if id.is_blank() { fail row_problem(number, "the respondent's id is blank") }
    if row_by_id.get(id) is some(first) {
      fail row_problem(number, "respondent \"{id}\" is also in row {first}")
    }

    var has_finished = true
    if layout.finished is some(column) and finished is some(values) {
      has_finished = values.read(row[column])
        else fail row_problem(number, "\"{row[column]}\" is in neither list of \"finished\"")
    }

    row_by_id[id] = number
    cells = layout.questions.map(column => copy row[column])
    respondents.push(Respondent {
      id,
      cells,
      has_finished,
      is_blank_row: is_blank and row.size > 1,
    })
  }

  respondents
}

fn row_problem(number: Int, reason: Str) -> Invalid {
  Invalid { message: "row {number}: {reason}" }
}

fn next_row(edit reader: csv.Reader) -> Bool {
  proved require sees_every_row(reader)
  spec rows = rows_left(old reader)
  claim sees_every_row(reader)
  claim if succeeds { result == (rows.size > 0) }
  claim if succeeds and result {
    rows_left(reader) == rows[1..] and is_same_row(reader.row, rows[0])
  }

  reader.next() catch e { fail Invalid { message: "{e}" } }
}

fn take_headings(edit reader: csv.Reader, header_rows: Positive) -> List<Heading> {
  proved require sees_every_row(reader)
  spec all = rows_left(old reader)
  claim sees_every_row(reader)
  claim if succeeds {
    any top: List<List<Text>> {
      are_first_rows(top, header_rows, all)
        and identical(result, headings.unstack(top))
        and rows_left(reader) == all[top.size..]
    }
  }

  var rows = List<List<Text>>()
  while rows.size < header_rows {
    invariant are_first_rows(rows, rows.size, all) and rows_left(reader) == all[rows.size..]

    if not next_row(edit reader) {
      fail Invalid { message: "it ends before its last header row" }
    }

    rows.push(reader.row)
  }

  headings.unstack(rows)
}
