// Why giving each target a column of its own makes the right layout.
part of layouts

spec fn is_column_for(column: Int?, role: Role, placements: [Placement]) -> Bool {
  found = column else return every placement in placements { placement.target.role != role }
  any placement in placements { placement.target.role == role and placement.column == found }
}

proof fn targets_make_layout(
  wanted: [Target],
  placements: [Placement],
  layout: Layout,
  found: [Heading],
  survey: Questionnaire,
) {
  spec at = Int(survey.respondent is not none)
  spec first = at + Int(survey.finished is not none)

  require targets.are_all(wanted, survey) and placements.size == wanted.size
  require every index, placement in placements {
    placement.target == wanted[index] and wanted[index].column_in(found) == placement.column
  }

  require placements.all_distinct(placement => placement.column)
  require is_column_for(layout.respondent, :respondent, placements)
  require is_column_for(layout.finished, :finished, placements)
  require layout.width == found.size and layout.questions.size == survey.questions.size
  require every index, column in layout.questions { column == placements[first + index].column }

  claim layout.is_right(found, survey)
}
