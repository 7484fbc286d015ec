// What a questionnaire and a person's cells mean. Only claims use these definitions.
part of interpreting

spec fn is_split_of(split: Split, cell: Str, kind: Kind, splitter: Splitter) -> Bool {
  if kind is :multiple {
    splitter.is_valid(cell, split)
  } else {
    splitter.is_valid_whole(cell, split)
  }
}

spec fn are_all_splits(splits: [Split], cell: Str, kind: Kind, splitter: Splitter) -> Bool {
  every split: Split {
    if is_split_of(split, cell, kind, splitter) { splits.has(split) }
  }
}

spec fn is_content_of(content: Content, cell: Str, kind: Kind, splitter: Splitter) -> Bool {
  opaque
  (content is :blank) == cell.is_blank() and match content {
    :blank => true
    :unrecognized => are_all_splits([], cell, kind, splitter)
    :clear(only) =>
      is_split_of(only, cell, kind, splitter) and are_all_splits([only], cell, kind, splitter)
    :ambiguous(splits, has_more) => splits[0] != splits[1]
      and (every split in splits { is_split_of(split, cell, kind, splitter) })
      and if has_more { splits.size == 16 } else { are_all_splits(splits, cell, kind, splitter) }
  }
}

// A question with no rule is shown to everyone.
spec fn is_shown_to(question: Question, given: Given) -> Bool {
  rule = question.shown_if else return true
  holds(rule, given)
}

// Whether `shown` is all that the earlier responses tell about this question.
spec fn is_judged(question: Question, shown: Truth, earlier: Map<Text, Response>) -> Bool {
  opaque
  rule = question.shown_if else return shown is :yes
  if shown is :maybe {
    return names_a_doubt(rule, earlier) and could_go_either_way(rule, earlier)
  }

  every given: Given {
    if are_possible(earlier, given) { agrees(shown, holds(rule, given)) }
  }
}

// Whether `earlier` is the part of `found` that's about the first `count` questions.
spec fn is_start_of(
  survey: Questionnaire,
  earlier: Map<Text, Response>,
  found: Map<Text, Response>,
  count: Int,
) -> Bool {
  0 <= count <= survey.questions.size and every id: Text {
    if any index in 0..count { survey.questions[index].id == id } {
      identical(earlier.get(id), found.get(id))
    } else {
      not earlier.has(id)
    }
  }
}

spec fn has_response(
  survey: Questionnaire,
  found: Map<Text, Response>,
  cells: [Text],
  index: Int,
) -> Bool {
  question = survey.questions.get(index) else return false
  response = found.get(question.id) else return false
  index < cells.size
    and not response.had_quit
    and is_content_of(response.content, cells[index], question.kind, survey.splitters[index])
    and any earlier: Map<Text, Response> {
      is_start_of(survey, earlier, found, index) and is_judged(question, response.shown, earlier)
    }
}

// Whether these are the responses to the first `count` questions, and to no others.
spec fn are_responses(
  survey: Questionnaire,
  found: Map<Text, Response>,
  cells: [Text],
  count: Int,
) -> Bool {
  is_start_of(survey, found, found, count)
    and every index in 0..count { has_response(survey, found, cells, index) }
}

// Whether someone who gave these answers could have left this cell. A hidden question's cell may
// hold anything, and a cell with no valid split may have meant anything.
spec fn could_leave_at(survey: Questionnaire, given: Given, cells: [Text], index: Int) -> Bool {
  question = survey.questions.get(index) else return false
  cell = cells.get(index) else return false
  answer = given.get(question.id) else return cell.is_blank() or not is_shown_to(question, given)
  is_shown_to(question, given)
    and not cell.is_blank()
    and (is_split_of(answer, cell, question.kind, survey.splitters[index])
      or are_all_splits([], cell, question.kind, survey.splitters[index]))
}

spec fn could_leave(survey: Questionnaire, given: Given, cells: [Text]) -> Bool {
  opaque
  every index in 0..survey.questions.size { could_leave_at(survey, given, cells, index) }
}
