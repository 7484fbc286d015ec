// Describes an export's columns, for someone who's writing or checking its questionnaire.
import ./headings { Heading }
import ./layouts { Layout }
import ./questionnaires { Question }

pub const header: List<Text> = ["quarter", "column", "heading", "question"]

// If the columns couldn't be mapped, there's no layout, and the rows just give the headings.
pub fn rows(
  quarter: Str,
  found: [Heading],
  layout: Layout?,
  questions: [Question],
) -> List<List<Text>> {
  var uses = List.filled(found.size, Text())
  if layout is some(mapped) {
    if mapped.respondent is some(column) { uses[column] = "(respondent)" }
    if mapped.finished is some(column) { uses[column] = "(finished)" }
    for index, column in mapped.questions { uses[column] = questions[index].id }
  }

  var described = List<List<Text>>()
  for column, heading in found {
    described.push([quarter, headings.letter(column), heading.text(), uses[column]])
  }

  described
}
