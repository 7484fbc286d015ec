// What the counts and their table have to say. Only claims use these definitions.
part of counts

// Whether a row counts the person who has this response.
spec fn Measure.counts(self, response: Response) -> Bool {
  is_shown = response.shown is :yes
  match self {
    :base => is_shown
    :choice(id, _) => is_shown and response.content is :clear(split) and split.choices.has(id)
    :write_in => is_shown and response.content is :clear(split) and split.write_in is not none
    :status(status) => response.status() == status
  }
}

spec fn Measure.in_tally(self, tally: Tally) -> Int {
  match self {
    :base => tally.base
    :choice(id, _) => tally.with_choice(id)
    :write_in => tally.write_ins
    :status(status) => tally.with_status(status)
  }
}

spec fn Measure.includes(self, person: Respondent, survey: Questionnaire, id: Text) -> Bool {
  for_claims.responses_of(person, survey) is some(found)
    and found.get(id) is some(response)
    and @counts(response)
}

spec fn are_counts(
  by_question: Map<Text, Counted>,
  people: [Respondent],
  survey: Questionnaire,
) -> Bool {
  every id, counted in by_question {
    every measure: Measure {
      measure.in_tally(counted.tally)
        == people.count(person => measure.includes(person, survey, id))
    }
  }
}

spec fn are_lookalikes(totals: Lookalikes, people: [Respondent], survey: Questionnaire) -> Bool {
  every index: Int, look: Look {
    totals.people(index, look) == people.count(person => {
      for_claims.responses_of(person, survey) is some(found)
        and lookalikes.describes(survey, index, look, found)
    })
  }
}

spec fn are_for(by_question: Map<Text, Counted>, questions: [Question]) -> Bool {
  (every question in questions { by_question.has(question.id) })
    and every id, counted in by_question {
      counted.question.id == id
        and any question in questions { identical(question, counted.question) }
    }
}

spec fn Measure.is_offered_by(self, question: Question, says_who_finished: Bool) -> Bool {
  match self {
    :status(:not_reached) => says_who_finished
    :base | :status(_) => true
    :choice(id, _) => question.choices.has(id)
    :write_in => question.write_in or question.kind is :text
  }
}

// A choice is the same one even if it's reworded.
spec fn Measure.is_same(self, other: Measure) -> Bool {
  if self is :choice(id, _) {
    other is :choice(other_id, _) and id == other_id
  } else {
    self == other
  }
}

spec fn Measure.is_named_by(self, name: Text, choice: Text) -> Bool {
  match self {
    :base => name == "base" and choice == ""
    :choice(id, _) => name == "choice" and choice == id
    :write_in => name == "write_in" and choice == ""
    :status(status) => name == status.name and choice == ""
  }
}

// A percentage rounds half up to one place, and is blank if the base is 0.
spec fn is_percent(text: [u8], people: Int, base: Int) -> Bool {
  if base == 0 { return text.size == 0 }
  tenths = (2000 * people + base) / (2 * base)
  people < 0 or base < 0 or text == signed_decimal(tenths / 10) + "." + signed_decimal(tenths % 10)
}

// What a quarter asked or offered has its count. Anything else is blank, and so never a zero.
spec fn QuarterCounts.is_shown_as(
  self,
  id: Str,
  measure: Measure,
  number: Text,
  share: Text,
) -> Bool {
  opaque
  counted = @by_question.get(id) else return number == "" and share == ""
  if not measure.is_offered_by(counted.question, @says_who_finished) {
    return number == "" and share == ""
  }

  people = measure.in_tally(counted.tally)
  is_in_base = measure is not :base | :status(:not_shown | :stray | :maybe_shown | :not_reached)
  number == signed_decimal(people)
    and if is_in_base { is_percent(share, people, counted.tally.base) } else { share == "" }
}

spec fn is_row(row: [Text], id: Str, measure: Measure, quarters: [QuarterCounts]) -> Bool {
  row.size == 4 + 2 * quarters.size
    and row[0] == id
    and measure.is_named_by(row[1], row[2])
    and every index, quarter in quarters {
      quarter.is_shown_as(id, measure, row[4 + 2 * index], row[5 + 2 * index])
    }
}

spec fn is_header(row: [Text], quarters: [QuarterCounts]) -> Bool {
  row.size == 4 + 2 * quarters.size and every index, quarter in quarters {
    row[4 + 2 * index] == quarter.name and row[5 + 2 * index] == quarter.name + " %"
  }
}

spec fn is_offered(id: Text, measure: Measure, quarters: [QuarterCounts]) -> Bool {
  any quarter in quarters {
    quarter.by_question.get(id) is some(counted)
      and measure.is_offered_by(counted.question, quarter.says_who_finished)
  }
}

spec fn Line.is_for(self, id: Text, measure: Measure) -> Bool {
  @question == id and @measure.is_same(measure)
}

// There's just one line for each thing that some quarter asked or offered.
spec fn are_lines(lines: [Line], quarters: [QuarterCounts]) -> Bool {
  (every id: Text, measure: Measure {
    is_offered(id, measure, quarters) == any line in lines { line.is_for(id, measure) }
  }) and has_no_repeats(lines)
}

spec fn has_no_repeats(lines: [Line]) -> Bool {
  every i in 0..lines.size {
    every j in 0..i { not lines[j].is_for(lines[i].question, lines[i].measure) }
  }
}

spec fn QuarterCounts.asked(self, id: Text, question: Question) -> Bool {
  @by_question.get(id) is some(counted) and identical(counted.question, question)
}

spec fn is_version(question: Question, id: Text, quarters: [QuarterCounts]) -> Bool {
  any quarter in quarters { quarter.asked(id, question) }
}

spec fn has_version(versions: Map<Text, List<Question>>, id: Text, question: Question) -> Bool {
  versions.get(id) is some(listed) and any one in listed { identical(one, question) }
}
