// Finds the columns that a questionnaire names among an export's headings.
part proofs/layouts

import ./for_claims
import ./headings { Heading }
import ./interpreting
import ./questionnaires { Invalid, Questionnaire }
import ./targets { Placement, Role, Target, pick }

// Where the respondent's id is, where it says whether they finished, and where each question is.
pub data Layout { respondent: Int?, finished: Int?, questions: List<Int>, width: Int }

// An export's headings, and each target's column among them.
pub type Mapping {
  pub readonly headings: List<Heading>,
  pub readonly placements: List<Placement>,
  pub readonly layout: Layout,  // the same columns, ready for reading rows
}
  claim every placement in @placements { placement.is_right(@headings) }

pub fn Mapping.is_for(self, wanted: [Target]) -> Bool {
  @placements.size == wanted.size
    and every index, placement in @placements { placement.target == wanted[index] }
}

// Each question has the column that its header picks, and so do the id and `finished`. No column is
// shared.
pub spec fn Layout.is_right(self, found: [Heading], questionnaire: Questionnaire) -> Bool {
  @width == found.size
    and @questions.size == questionnaire.questions.size
    and (every index, question in questionnaire.questions {
      pick(question.header, question.occurrence, found) == @questions[index]
    })
    and @questions.all_distinct(column => column)
    and if questionnaire.respondent is some(header) {
      @respondent is some(column)
        and pick(header, none, found) == column
        and not @questions.has(column)
    } else {
      @respondent is none
    }
    and if questionnaire.finished is some(finished) {
      @finished is some(column)
        and pick(finished.header, none, found) == column
        and @respondent != column
        and not @questions.has(column)
    } else {
      @finished is none
    }
}

pub spec fn Layout.ends_in_answer(self, found: [Heading], questionnaire: Questionnaire) -> Bool {
  (any index, column in @questions {
    found.get(column) is some(heading)
      and for_claims.has_answer(heading, questionnaire, index) is some(true)
  })
    or (@finished is some(column)
      and questionnaire.finished is some(finished)
      and found.get(column) is some(heading)
      and for_claims.has_value(heading, finished) is some(true))
}

// Maps the columns, and fails if the last header row looks like a respondent.
pub fn find(found: [Heading], questionnaire: Questionnaire) -> Mapping {
  claim if succeeds {
    identical(result.headings[..], found)
      and result.layout.is_right(found, questionnaire)
      and not result.layout.ends_in_answer(found, questionnaire)
  }

  claim if fails {
    every right: Layout {
      if right.is_right(found, questionnaire) { right.ends_in_answer(found, questionnaire) }
    }
  }

  mapping = map_columns(found, questionnaire)
  layout = mapping.layout
  for index, column in layout.questions {
    cell = found[column].last_cell
    if not is_unlisted_answer(cell, questionnaire, index) { continue }
    role = Role.question(questionnaire.questions[index].id)
    fail header_problem(role, cell, questionnaire.header_rows)
  }

  if layout.finished is some(column) and questionnaire.finished is some(finished) {
    cell = found[column].last_cell
    if finished.is_misplaced(cell) {
      fail header_problem(:finished, cell, questionnaire.header_rows)
    }
  }

  mapping
}

fn header_problem(role: Role, cell: Str, header_rows: Int) -> Invalid {
  whose = if role is :question(_) { "the question's" } else { "its" }
  message = "{role.subject()}: \"{cell}\" in the last header row reads as an answer,"
    + " so header_rows ({header_rows}) may be too large."
    + " If it's a real header cell, list it in {whose} \"header\""
  Invalid { message }
}

pub fn is_unlisted_answer(cell: Str, questionnaire: Questionnaire, index: Int) -> Bool {
  interpreting.reads_as_choices(questionnaire, index, cell)
    and not headings.lists(questionnaire.questions[index].header, cell)
}

// Gives each target a column of its own, or fails.
fn map_columns(found: [Heading], questionnaire: Questionnaire) -> Mapping {
  claim if succeeds {
    identical(result.headings[..], found) and result.layout.is_right(found, questionnaire)
  }

  claim if fails {
    not any layout: Layout { layout.is_right(found, questionnaire) }
  }

  wanted = targets.of(questionnaire)
  placements = targets.place_all(wanted, found)
  layout = Layout {
    respondent: column_for(:respondent, placements),
    finished: column_for(:finished, placements),
    questions: placements.last_items(questionnaire.questions.size)
      .map(placement => placement.column),
    width: found.size,
  }

  proof targets_make_layout(wanted, placements, layout, found, questionnaire)
  Mapping { headings: found, placements, layout }
}

fn column_for(role: Role, placements: [Placement]) -> Int? {
  claim is_column_for(result, role, placements)

  placements.first_where(placement => placement.target.role == role)?.column
}
