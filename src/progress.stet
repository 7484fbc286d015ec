// Works out how far someone got before they quit, and what that makes of their blank cells.
import ./exports { Respondent }
import ./questionnaires { Question, Questionnaire }
import ./responses { Response, Truth, both }

// Returns a person's responses by question id.
pub fn responses_of(person: Respondent, survey: Questionnaire) -> Map<Text, Response> {
  var found = survey.interpret(person.cells)
  if not person.has_finished { cut_short(edit found, survey.questions) }
  found
}

// Someone was only shown a question if its rule let them see it, and they reached its page.
fn cut_short(edit found: Map<Text, Response>, questions: [Question]) {
  surely = extent(:yes, found, questions)
  perhaps = extent(:maybe, found, questions)
  for index, question in questions {
    edit response = found.get(question.id) else panic("each question has a response")
    if response.content is not :blank { continue }
    reached: Truth = if index < surely { :yes } else if index < perhaps { :maybe } else { :no }
    response.shown = both(response.shown, reached)
    response.had_quit = reached is :no
  }
}

// Finds the last cell that has text, of the questions that were `shown`, and returns how many
// questions there are up to the end of its page.
fn extent(shown: Truth, found: Map<Text, Response>, questions: [Question]) -> Int {
  last = questions.find_last_where(question => {
    response = found.get(question.id) else panic("each question has a response")
    response.shown == shown and response.content is not :blank
  })

  var end = (last else return 0) + 1
  while end < questions.size and questions[end].same_page { end += 1 }
  end
}
