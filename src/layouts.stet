// Finds the columns that a questionnaire names among an export's headings.
import ./finishing { Finished }
import ./headings { Heading }
import ./questionnaires { Header, Invalid, Positive, Questionnaire }

// Where the respondent's id is, where it says whether they finished, and where each question is.
pub data Layout { respondent: Int?, finished: Int?, questions: List<Int>, width: Int }

// Of the columns that have a header, the one that's meant, unless that's in doubt.
pub spec fn pick(header: Header, occurrence: Positive?, found: [Heading]) -> Int? {
  columns = try columns_headed(header, found)
  if occurrence is some(nth) { return columns.get(nth - 1) }
  if columns is [only] { only } else { none }
}

// This is optional for the claims' sake: to them, it's none if the call doesn't return.
pub fn columns_headed(header: Header, found: [Heading]) -> List<Int>? {
  headings.find(header, found)
}

// Each question has the column that its header picks, and so do the id and `finished`. No column is
// shared.
pub spec fn Layout.is_right(self, found: [Heading], questionnaire: Questionnaire) -> Bool {
  @width == found.size
    and @questions.size == questionnaire.questions.size
    and (every index, question in questionnaire.questions {
      pick(question.header, question.occurrence, found) == @questions[index]
    })
    and @questions.all_distinct(column => column)
    and if questionnaire.respondent is some(header) {
      @respondent is some(column)
        and pick(header, none, found) == column
        and not @questions.has(column)
    } else {
      @respondent is none
    }
    and if questionnaire.finished is some(finished) {
      @finished is some(column)
        and pick(finished.header, none, found) == column
        and @respondent != column
        and not @questions.has(column)
    } else {
      @finished is none
    }
}

// This is optional for the claims' sake too.
fn has_answer(heading: Heading, questionnaire: Questionnaire, index: Int) -> Bool? {
  is_unlisted_answer(heading.last_cell, questionnaire, index)
}

// And so is this.
fn has_value(heading: Heading, finished: Finished) -> Bool? {
  finished.is_misplaced(heading.last_cell)
}

pub spec fn Layout.ends_in_answer(self, found: [Heading], questionnaire: Questionnaire) -> Bool {
  (any index, column in @questions {
    found.get(column) is some(heading) and has_answer(heading, questionnaire, index) is some(true)
  })
    or (@finished is some(column)
      and questionnaire.finished is some(finished)
      and found.get(column) is some(heading)
      and has_value(heading, finished) is some(true))
}

// Maps the columns, and fails if the last header row looks like a respondent.
pub fn find(found: [Heading], questionnaire: Questionnaire) -> Layout {
  claim if succeeds {
    result.is_right(found, questionnaire) and not result.ends_in_answer(found, questionnaire)
  }

  claim if fails {
    every right: Layout {
      if right.is_right(found, questionnaire) { right.ends_in_answer(found, questionnaire) }
    }
  }

  layout = map_columns(found, questionnaire)
  for index, column in layout.questions {
    cell = found[column].last_cell
    if not is_unlisted_answer(cell, questionnaire, index) { continue }
    subject = "question \"{questionnaire.questions[index].id}\""
    fail header_problem(subject, cell, questionnaire.header_rows, "the question's")
  }

  if layout.finished is some(column) and questionnaire.finished is some(finished) {
    cell = found[column].last_cell
    if finished.is_misplaced(cell) {
      fail header_problem(`"finished"`, cell, questionnaire.header_rows, "its")
    }
  }

  layout
}

fn header_problem(subject: Str, cell: Str, header_rows: Int, whose: Str) -> Invalid {
  message = "{subject}: \"{cell}\" in the last header row reads as an answer,"
    + " so header_rows ({header_rows}) may be too large."
    + " If it's a real header cell, list it in {whose} \"header\""
  Invalid { message }
}

fn is_unlisted_answer(cell: Str, questionnaire: Questionnaire, index: Int) -> Bool {
  questionnaire.reads_as_choices(index, cell)
    and not headings.lists(questionnaire.questions[index].header, cell)
}

// Gives each question a column of its own, or fails.
fn map_columns(found: [Heading], questionnaire: Questionnaire) -> Layout {
  claim if succeeds { result.is_right(found, questionnaire) }
  claim if fails {
    not any layout: Layout { layout.is_right(found, questionnaire) }
  }

  var respondent: Int? = none, finished: Int? = none, questions = List<Int>()
  if questionnaire.respondent is some(header) {
    respondent = find_column("the respondent's id", header, none, found)
  }

  if questionnaire.finished is some(setting) {
    column = find_column(`"finished"`, setting.header, none, found)
    if respondent == column { fail column_in_use(`"finished"`, column) }
    finished = column
  }

  for question in questionnaire.questions {
    subject = "question \"{question.id}\""
    column = find_column(subject, question.header, question.occurrence, found)
    if respondent == column or finished == column or questions.has(column) {
      fail column_in_use(subject, column)
    }

    questions.push(column)
  }

  Layout { respondent, finished, questions, width: found.size }
}

fn column_in_use(subject: Str, column: Int) -> Invalid {
  Invalid { message: "{subject}: column {headings.letter(column)} is already in use" }
}

pub fn find_column(subject: Str, header: Header, occurrence: Positive?, found: [Heading]) -> Int {
  claim fails == (pick(header, occurrence, found) is none)
  claim if succeeds { pick(header, occurrence, found) == result }

  columns = headings.find(header, found)
  quoted = "\"{header.join(" > ")}\""
  if columns.is_empty() {
    fail Invalid { message: "{subject}: no column is headed {quoted}" }
  }

  if occurrence is some(nth) {
    return columns.get(nth - 1)
      else fail Invalid { message: "{subject}: fewer than {nth} columns are headed {quoted}" }
  }

  if columns.size > 1 {
    letters = columns.map(column => headings.letter(column)).join(", ")
    fail Invalid { message: "{subject}: several columns are headed {quoted}: {letters}" }
  }

  columns[0]
}
