// Why going through the questions in order follows what a person really did.
part of questionnaires

proof fn one_more_response(
  survey: Questionnaire,
  earlier: Map<Text, Response>,
  found: Map<Text, Response>,
  cells: [Text],
  index: Int,
) {
  require 0 <= index < survey.questions.size and index < cells.size

  spec question = survey.questions[index]

  require survey.are_responses(earlier, cells, index)
  require every id: Text {
    id == question.id or identical(found.get(id), earlier.get(id))
  }

  require found.get(question.id) is some(response)
    and not response.had_quit
    and is_content_of(response.content, cells[index], question.kind, survey.splitters[index])
    and question.is_judged(response.shown, earlier)

  claim survey.are_responses(found, cells, index + 1)
}

spec fn Question.is_read_rightly(self, found: Map<Text, Response>, given: Given) -> Bool {
  found.get(@id) is some(response)
    and agrees(response.shown, @is_shown_to(given))
    and response.may_mean(given.get(@id))
}

proof fn next_is_read_rightly(
  survey: Questionnaire,
  found: Map<Text, Response>,
  cells: [Text],
  given: Given,
  index: Int,
) {
  require 0 <= index < survey.questions.size
  require survey.has_response(found, cells, index) and survey.could_leave_at(given, cells, index)
  require every done in 0..index { survey.questions[done].is_read_rightly(found, given) }
  claim survey.questions[index].is_read_rightly(found, given)

  question = survey.questions[index]
  prove every earlier: Map<Text, Response> {
    if survey.is_start_of(earlier, found, index) { are_possible(earlier, given) }
  }

  prove found.get(question.id) is some(response)
    and agrees(response.shown, question.is_shown_to(given))
}

proof fn all_are_read_rightly(
  survey: Questionnaire,
  found: Map<Text, Response>,
  cells: [Text],
  given: Given,
  count: Int,
) {
  require survey.are_responses(found, cells, survey.questions.size)
    and survey.could_leave(given, cells)
  require 0 <= count <= survey.questions.size
  decreases count
  claim every index in 0..count { survey.questions[index].is_read_rightly(found, given) }

  if count > 0 {
    all_are_read_rightly(survey, found, cells, given, count - 1)
    next_is_read_rightly(survey, found, cells, given, count - 1)
  }
}

proof fn nobody_is_misjudged(survey: Questionnaire, found: Map<Text, Response>, cells: [Text]) {
  require survey.are_responses(found, cells, survey.questions.size)
  claim every given: Given {
    if survey.could_leave(given, cells) {
      every question in survey.questions { question.is_read_rightly(found, given) }
    }
  } by {
    all_are_read_rightly(survey, found, cells, given, survey.questions.size)
  }
}
