// What a person's cells show of how far they got. Only claims use these definitions.
part of progress

// Whether the question at `other` is on the page of the one at `index`, or on a later one.
spec fn is_as_far(other: Int, index: Int, questions: [Question]) -> Bool {
  every between, question in questions {
    if other < between <= index { question.same_page }
  }
}

// Whether a response is evidence that the person surely (`yes`) or `maybe` reached its page.
spec fn is_evidence(reached: Truth, response: Response) -> Bool {
  match reached {
    :yes => response.status() is :answered | :ambiguous | :unrecognized
    :maybe => response.status() is :maybe_shown and response.content is not :blank
    :no => false
  }
}

// Whether there's such evidence on a question's page, or on a later one.
spec fn shows(
  reached: Truth,
  index: Int,
  found: Map<Text, Response>,
  questions: [Question],
) -> Bool {
  any other, question in questions {
    is_as_far(other, index, questions)
      and found.get(question.id) is some(response)
      and is_evidence(reached, response)
  }
}

// Whether a question has the right status for someone who didn't finish. `ruled` has the responses
// that the rules alone give.
spec fn is_cut_short(
  index: Int,
  ruled: Map<Text, Response>,
  found: Map<Text, Response>,
  questions: [Question],
) -> Bool {
  question = questions.get(index) else return false
  before = ruled.get(question.id) else return false
  after = found.get(question.id) else return false
  was = before.status()
  after.status()
    == if shows(:yes, index, ruled, questions) {
      was
    } else if shows(:maybe, index, ruled, questions) {
      if was is :skipped { Status.maybe_shown } else { was }
    } else {
      if before.content is :blank { Status.not_reached } else { was }
    }
}

spec fn changes_only_blank(before: Response?, after: Response?) -> Bool {
  was = before else return after is none
  now = after else return false
  if was.content is :blank { now.content is :blank } else { identical(now, was) }
}
