// Counts the people in one quarter whose write-ins look like a choice that they aren't counted for,
// or like choices joined by semicolons.
import ./for_claims
import ./questionnaires { Questionnaire }
import ./responses { Response }

// What a write-in may look like.
pub type Look = choice(id: Text) | joined

// The keys start with a question's position in the questionnaire.
pub type Lookalikes { totals: Map<(Int, Look), Int> = Map() }

pub data Warning { question: Text, look: Look, people: Int }

pub fn Lookalikes.new() -> Lookalikes { Lookalikes {} }

pub fn Lookalikes.people(self, index: Int, look: Look) -> Int { @totals.get((index, look)) else 0 }

// Whether a question's warning describes the person who has these responses.
pub spec fn describes(
  survey: Questionnaire,
  index: Int,
  look: Look,
  found: Map<Text, Response>,
) -> Bool {
  question = survey.questions.get(index) else return false
  by_likeness = survey.likeness_indexes.get(index) else return false
  by_semicolon = survey.semicolon_indexes.get(index) else return false
  response = found.get(question.id) else return false
  response.status() is :answered
    and response.content is :clear(split)
    and split.write_in is some(write_in)
    and match look {
      :choice(id) => not split.choices.has(id)
        and for_claims.choices_like(write_in, by_likeness) is some(ids)
        and ids.has(id)
      :joined => by_semicolon.are_joined_in(write_in)
    }
}

// Adds one person, given their responses by question id.
pub fn Lookalikes.add(edit self, survey: Questionnaire, found: Map<Text, Response>) {
  claim every index: Int, look: Look {
    @people(index, look)
      == (old self).people(index, look) + Int(describes(survey, index, look, found))
  }

  for index, question in survey.questions {
    invariant every at: Int, look: Look {
      @people(at, look)
        == (old self).people(at, look) + Int(at < index and describes(survey, at, look, found))
    }

    response = found.get(question.id) else panic("each question has a response")
    answer = response.answer() else continue
    write_in = answer.write_in else continue
    resembled = survey.likeness_indexes[index].resembled_by(write_in)
    @add_choices(index, resembled.difference(answer.choices))
    if survey.semicolon_indexes[index].seem_joined_in(write_in) {
      @totals.get_or_insert((index, :joined), 0) += 1
    }
  }
}

fn Lookalikes.add_choices(edit self, index: Int, choices: Set<Text>) {
  claim every at: Int, look: Look {
    @people(at, look)
      == (old self).people(at, look) + Int(at == index and look is :choice(id) and choices.has(id))
  }

  for choice in choices {
    invariant every at: Int, look: Look {
      @people(at, look)
        == (old self).people(at, look)
          + Int(at == index and look is :choice(id) and choices.has(id) and not _rest.has(id))
    }

    @totals.get_or_insert((index, :choice(choice)), 0) += 1
  }
}

spec fn Lookalikes.is_warned_of(
  self,
  index: Int,
  id: Text,
  look: Look,
  warnings: [Warning],
) -> Bool {
  @people(index, look) <= 0
    or any warning in warnings { warning.question == id and warning.look == look }
}

// Each warning has its own number, and each number above 0 has a warning.
pub spec fn Lookalikes.are_warned_of(self, warnings: [Warning], survey: Questionnaire) -> Bool {
  (every warning in warnings {
    any index, question in survey.questions {
      warning.question == question.id and 0 < warning.people == @people(index, warning.look)
    }
  })
    and every index, question in survey.questions {
      @is_warned_of(index, question.id, :joined, warnings) and every choice, _ in question.choices {
        @is_warned_of(index, question.id, :choice(choice), warnings)
      }
    }
}

pub fn Lookalikes.warnings(self, survey: Questionnaire) -> List<Warning> {
  claim @are_warned_of(result, survey)

  var found = List<Warning>()
  looks = looks_in(survey)
  for at, (index, look) in looks {
    invariant every done in looks[..at] {
      survey.questions.get(done.0) is some(asked) and @is_warned_of(done.0, asked.id, done.1, found)
    }

    people = @people(index, look)
    if people > 0 {
      found.push(Warning { question: survey.questions[index].id, look, people })
    }
  }

  found
}

// Lists every question's choices and then every question's semicolons, which is the warnings'
// order.
fn looks_in(survey: Questionnaire) -> List<(Int, Look)> {
  claim every one in result { 0 <= one.0 < survey.questions.size }
  claim every index, question in survey.questions {
    result.has((index, :joined))
      and every choice, _ in question.choices { result.has((index, :choice(choice))) }
  }

  var looks = List<(Int, Look)>()
  for index, question in survey.questions {
    invariant every done in 0..index {
      every choice, _ in survey.questions[done].choices { looks.has((done, :choice(choice))) }
    }

    looks.append(question.choices.map((choice, _) => (index, Look.choice(choice))))
  }

  looks + List.filled_by(survey.questions.size, index => (index, Look.joined))
}
