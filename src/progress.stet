// Works out how far someone got before they quit, and what that makes of their blank cells.
part progress_rules

import ./exports { Respondent }
import ./interpreting
import ./questionnaires { Question, Questionnaire }
import ./responses { Response, Status, Truth, both }

// Returns a person's responses by question id.
pub fn responses_of(person: Respondent, survey: Questionnaire) -> Map<Text, Response> {
  spec ruled = interpreting.interpret(survey, person.cells)

  // Someone who didn't finish is in a question's base only if their answers show that they reached
  // its page.
  claim every index, question in survey.questions {
    if not person.has_finished
        and result.get(question.id) is some(response)
        and response.status().is_in_base {
      shows(:yes, index, result, survey.questions)
    }
  }

  // Only the blank cells of those who didn't finish change, and they stay blank.
  claim if person.has_finished { identical(result, ruled) }
  claim every id: Text { changes_only_blank(ruled.get(id), result.get(id)) }

  // They change as far as the person's other cells call for.
  claim if not person.has_finished {
    every index in 0..survey.questions.size { is_cut_short(index, ruled, result, survey.questions) }
  }

  var found = interpreting.interpret(survey, person.cells)
  if not person.has_finished { cut_short(edit found, survey.questions) }
  found
}

// Someone was only shown a question if its rule let them see it, and they reached its page.
fn cut_short(edit found: Map<Text, Response>, questions: [Question]) {
  proved require every _, response in found { not response.had_quit }
  proved require questions.all_distinct(question => question.id)
  claim every id: Text { changes_only_blank((old found).get(id), found.get(id)) }
  claim every index in 0..questions.size { is_cut_short(index, old found, found, questions) }

  surely = extent(:yes, found, questions)
  perhaps = extent(:maybe, found, questions)
  for index, question in questions {
    invariant every id: Text { changes_only_blank((old found).get(id), found.get(id)) }
    invariant every done in 0..index { is_cut_short(done, old found, found, questions) }
    invariant every later in index..questions.size {
      identical(found.get(questions[later].id), (old found).get(questions[later].id))
    }

    edit response = found.get(question.id) else panic("each question has a response")
    if response.content is not :blank { continue }
    reached: Truth = if index < surely { :yes } else if index < perhaps { :maybe } else { :no }
    response.shown = both(response.shown, reached)
    response.had_quit = reached is :no
  }
}

// Finds the last cell that has text, of the questions that were `shown`, and returns how many
// questions there are up to the end of its page.
fn extent(shown: Truth, found: Map<Text, Response>, questions: [Question]) -> Int {
  proved require shown is not :no
  claim every index in 0..questions.size {
    (index < result) == shows(shown, index, found, questions)
  }

  last = questions.find_last_where(question => {
    response = found.get(question.id) else panic("each question has a response")
    response.shown == shown and response.content is not :blank
  })

  var end = (last else return 0) + 1
  while end < questions.size and questions[end].same_page { end += 1 }
  end
}
