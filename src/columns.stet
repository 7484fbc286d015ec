// Describes an export's columns, for someone who's writing or checking its questionnaire.
import ./headings { Heading }
import ./targets { Placement, Role }

pub const header: List<Text> = ["quarter", "column", "heading", "question"]

// If the columns couldn't be mapped, there are no placements, and the rows just give the headings.
pub fn rows(quarter: Str, found: [Heading], placements: [Placement]) -> List<List<Text>> {
  var uses = List.filled(found.size, Text())
  for placement in placements { uses[placement.column] = name_of(placement.target.role) }

  var described = List<List<Text>>()
  for column, heading in found {
    described.push([quarter, headings.letter(column), heading.text(), uses[column]])
  }

  described
}

fn name_of(role: Role) -> Text {
  match role {
    :respondent => "(respondent)"
    :finished => "(finished)"
    :question(id) => id
  }
}
