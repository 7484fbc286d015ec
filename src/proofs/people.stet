// Why going through the questions in order follows what a person really did.
part of interpreting

proof fn one_more_response(
  survey: Questionnaire,
  earlier: Map<Text, Response>,
  found: Map<Text, Response>,
  cells: [Text],
  index: Int,
) {
  require 0 <= index < survey.questions.size and index < cells.size

  spec question = survey.questions[index]

  require are_responses(survey, earlier, cells, index)
  require every id: Text {
    id == question.id or identical(found.get(id), earlier.get(id))
  }

  require found.get(question.id) is some(response)
    and not response.had_quit
    and is_content_of(response.content, cells[index], question.kind, survey.splitters[index])
    and is_judged(question, response.shown, earlier)

  claim are_responses(survey, found, cells, index + 1)
}

spec fn is_read_rightly(question: Question, found: Map<Text, Response>, given: Given) -> Bool {
  found.get(question.id) is some(response)
    and agrees(response.shown, is_shown_to(question, given))
    and response.may_mean(given.get(question.id))
}

proof fn next_is_read_rightly(
  survey: Questionnaire,
  found: Map<Text, Response>,
  cells: [Text],
  given: Given,
  index: Int,
) {
  require 0 <= index < survey.questions.size
  require has_response(survey, found, cells, index) and could_leave_at(survey, given, cells, index)
  require every done in 0..index { is_read_rightly(survey.questions[done], found, given) }
  claim is_read_rightly(survey.questions[index], found, given)

  question = survey.questions[index]
  prove every earlier: Map<Text, Response> {
    if is_start_of(survey, earlier, found, index) { are_possible(earlier, given) }
  }

  prove found.get(question.id) is some(response)
    and agrees(response.shown, is_shown_to(question, given))
}

proof fn all_are_read_rightly(
  survey: Questionnaire,
  found: Map<Text, Response>,
  cells: [Text],
  given: Given,
  count: Int,
) {
  require are_responses(survey, found, cells, survey.questions.size)
    and could_leave(survey, given, cells)
  require 0 <= count <= survey.questions.size
  decreases count
  claim every index in 0..count { is_read_rightly(survey.questions[index], found, given) }

  if count > 0 {
    all_are_read_rightly(survey, found, cells, given, count - 1)
    next_is_read_rightly(survey, found, cells, given, count - 1)
  }
}

proof fn nobody_is_misjudged(survey: Questionnaire, found: Map<Text, Response>, cells: [Text]) {
  require are_responses(survey, found, cells, survey.questions.size)
  claim every given: Given {
    if could_leave(survey, given, cells) {
      every question in survey.questions { is_read_rightly(question, found, given) }
    }
  } by {
    all_are_read_rightly(survey, found, cells, given, survey.questions.size)
  }
}
