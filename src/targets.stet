// The things in a questionnaire that have a column, and how each finds its own in an export.
import ./for_claims
import ./headings { Heading }
import ./questionnaires { Header, Invalid, Positive, Questionnaire }

// What a column is for.
pub type Role = respondent | finished | question(id: Text)

pub data Target { role: Role, header: Header, occurrence: Positive? = none }

// A target's column in one export, and how many its occurrence picked among, if it has one.
pub data Placement { target: Target, column: Int, among: Int? }

// Returns what a message calls it.
pub fn Role.subject(self) -> Text {
  match self {
    :respondent => "the respondent's id"
    :finished => `"finished"`
    :question(id) => "question \"{id}\""
  }
}

spec fn Target.is_for(self, role: Role, header: Header, occurrence: Positive?) -> Bool {
  @role == role and @header == header and @occurrence == occurrence
}

// Whether these are the ids and `finished`, if the questionnaire has them, and then its questions.
pub spec fn are_all(wanted: [Target], survey: Questionnaire) -> Bool {
  first = Int(survey.respondent is not none) + Int(survey.finished is not none)
  wanted.size == first + survey.questions.size
    and (if survey.respondent is some(header) {
      wanted[0].is_for(:respondent, header, none)
    } else {
      true
    })
    and (if survey.finished is some(finished) {
      wanted[first - 1].is_for(:finished, finished.header, none)
    } else {
      true
    })
    and every index, question in survey.questions {
      wanted[first + index].is_for(:question(question.id), question.header, question.occurrence)
    }
}

// Lists the ids, `finished` and then the questions, which is the order that mistakes are found in.
pub fn of(survey: Questionnaire) -> List<Target> {
  claim are_all(result, survey)

  var found = List<Target>()
  if survey.respondent is some(header) { found.push(Target { role: :respondent, header }) }
  if survey.finished is some(finished) {
    found.push(Target { role: :finished, header: finished.header })
  }

  found + survey.questions.map(question => Target {
    role: :question(question.id),
    header: question.header,
    occurrence: question.occurrence,
  })
}

// Of the columns that have a header, the one that's meant, unless that's in doubt.
pub spec fn pick(header: Header, occurrence: Positive?, found: [Heading]) -> Int? {
  columns = try for_claims.columns_headed(header, found)
  if occurrence is some(nth) { return columns.get(nth - 1) }
  if columns is [only] { only } else { none }
}

pub spec fn Target.column_in(self, found: [Heading]) -> Int? { pick(@header, @occurrence, found) }

pub spec fn Placement.is_right(self, found: [Heading]) -> Bool {
  0 <= @column < found.size
    and @target.column_in(found) == @column
    and if @target.occurrence is none {
      @among is none
    } else {
      for_claims.columns_headed(@target.header, found) is some(columns) and @among == columns.size
    }
}

// Gives each target a column of its own, or fails.
pub fn place_all(wanted: [Target], found: [Heading]) -> List<Placement> {
  claim succeeds == every index, target in wanted {
    target.column_in(found) is not none
      and every earlier in 0..index { wanted[earlier].column_in(found) != target.column_in(found) }
  }

  claim if succeeds {
    result.size == wanted.size and every index, placement in result {
      placement.target == wanted[index] and placement.is_right(found)
    }
  }

  var placements = List<Placement>()
  for target in wanted {
    placement = target.place(found)
    if placements.any(other => other.column == placement.column) {
      fail target.problem("column {headings.letter(placement.column)} is already in use")
    }

    placements.push(placement)
  }

  placements
}

fn Target.place(self, found: [Heading]) -> Placement {
  claim fails == (@column_in(found) is none)
  claim if succeeds { result.target == self and result.is_right(found) }

  columns = headings.find(@header, found)
  quoted = "\"{@header.join(" > ")}\""
  if columns.is_empty() { fail @problem("no column is headed {quoted}") }
  if @occurrence is some(nth) {
    column = columns.get(nth - 1) else fail @problem("fewer than {nth} columns are headed {quoted}")
    return Placement { target: self, column, among: columns.size }
  }

  if columns.size > 1 {
    letters = columns.map(column => headings.letter(column)).join(", ")
    fail @problem("several columns are headed {quoted}: {letters}")
  }

  Placement { target: self, column: columns[0], among: none }
}

pub fn Target.problem(self, reason: Str) -> Invalid {
  Invalid { message: "{@role.subject()}: {reason}" }
}
