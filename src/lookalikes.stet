// Counts the people in one quarter whose write-ins look like a choice that they aren't counted for.
import ./likeness { Labels }
import ./questionnaires { Questionnaire }
import ./responses { Response }

// The keys are a question's position in the questionnaire, and a choice's id.
pub type Lookalikes { totals: Map<(Int, Text), Int> = Map() }

pub data Warning { question: Text, choice: Text, people: Int }

pub fn Lookalikes.new() -> Lookalikes { Lookalikes {} }

pub fn Lookalikes.people(self, index: Int, choice: Text) -> Int {
  @totals.get((index, choice)) else 0
}

// This is optional for the claims' sake: to them, it's none if the call doesn't return.
fn choices_like(write_in: Str, labels: Labels) -> Set<Text>? { labels.resembled_by(write_in) }

// Whether the warning about a question's choice describes the person who has these responses.
pub spec fn describes(
  survey: Questionnaire,
  index: Int,
  choice: Text,
  found: Map<Text, Response>,
) -> Bool {
  question = survey.questions.get(index) else return false
  labels = survey.labels.get(index) else return false
  response = found.get(question.id) else return false
  response.status() is :answered
    and response.content is :clear(split)
    and not split.choices.has(choice)
    and split.write_in is some(write_in)
    and choices_like(write_in, labels) is some(ids)
    and ids.has(choice)
}

// Adds one person, given their responses by question id.
pub fn Lookalikes.add(edit self, survey: Questionnaire, found: Map<Text, Response>) {
  claim every index: Int, choice: Text {
    @people(index, choice)
      == (old self).people(index, choice) + Int(describes(survey, index, choice, found))
  }

  for index, question in survey.questions {
    invariant every at: Int, id: Text {
      @people(at, id)
        == (old self).people(at, id) + Int(at < index and describes(survey, at, id, found))
    }

    response = found.get(question.id) else panic("each question has a response")
    answer = response.answer() else continue
    write_in = answer.write_in else continue
    @add_choices(index, survey.labels[index].resembled_by(write_in).difference(answer.choices))
  }
}

fn Lookalikes.add_choices(edit self, index: Int, choices: Set<Text>) {
  claim every at: Int, id: Text {
    @people(at, id) == (old self).people(at, id) + Int(at == index and choices.has(id))
  }

  for choice in choices {
    invariant every at: Int, id: Text {
      @people(at, id)
        == (old self).people(at, id) + Int(at == index and choices.has(id) and not _rest.has(id))
    }

    @totals.get_or_insert((index, choice), 0) += 1
  }
}

// Each warning has its own choice's number, and each number above 0 has a warning.
pub spec fn Lookalikes.are_warned_of(self, warnings: [Warning], survey: Questionnaire) -> Bool {
  (every warning in warnings {
    any index, question in survey.questions {
      warning.question == question.id and 0 < warning.people == @people(index, warning.choice)
    }
  })
    and every index, question in survey.questions {
      every choice, _ in question.choices {
        @people(index, choice) <= 0 or any warning in warnings {
          warning.question == question.id and warning.choice == choice
        }
      }
    }
}

// Returns the warnings in the questionnaire's order.
pub fn Lookalikes.warnings(self, survey: Questionnaire) -> List<Warning> {
  claim @are_warned_of(result, survey)

  var found = List<Warning>()
  for index, question in survey.questions {
    for choice, _ in question.choices {
      people = @people(index, choice)
      if people > 0 {
        found.push(Warning { question: question.id, choice, people })
      }
    }
  }

  found
}

pub fn Warning.message(self, quarter: Str) -> Text {
  "{quarter}: question \"{@question}\": write-ins that look like choice \"{@choice}\": {@people}"
}
