// What a questionnaire and a person's cells mean. Only claims use these definitions.
part of questionnaires

spec fn names_only(rule: Rule, earlier: [Question]) -> Bool {
  every id: Text {
    if names(rule, id) {
      any question in earlier { question.id == id }
    }
  }
}

spec fn can_follow(question: Question, earlier: [Question]) -> Bool {
  (every other in earlier { other.id != question.id })
    and if question.shown_if is some(rule) { names_only(rule, earlier) } else { true }
}

spec fn is_split_of(split: Split, cell: Str, kind: Kind, splitter: Splitter) -> Bool {
  if kind is :multiple {
    splitter.is_valid(cell, split)
  } else {
    splitter.is_valid_whole(cell, split)
  }
}

spec fn are_all_splits(splits: [Split], cell: Str, kind: Kind, splitter: Splitter) -> Bool {
  every split: Split {
    if is_split_of(split, cell, kind, splitter) { splits.has(split) }
  }
}

spec fn is_content_of(content: Content, cell: Str, kind: Kind, splitter: Splitter) -> Bool {
  opaque
  (content is :blank) == cell.is_blank() and match content {
    :blank => true
    :unrecognized => are_all_splits([], cell, kind, splitter)
    :clear(only) =>
      is_split_of(only, cell, kind, splitter) and are_all_splits([only], cell, kind, splitter)
    :ambiguous(splits, has_more) => splits[0] != splits[1]
      and (every split in splits { is_split_of(split, cell, kind, splitter) })
      and if has_more { splits.size == 16 } else { are_all_splits(splits, cell, kind, splitter) }
  }
}

// A question with no rule is shown to everyone.
pub spec fn Question.is_shown_to(self, given: Given) -> Bool {
  rule = @shown_if else return true
  holds(rule, given)
}

// Whether `shown` is all that the earlier responses tell about this question.
spec fn Question.is_judged(self, shown: Truth, earlier: Map<Text, Response>) -> Bool {
  opaque
  rule = @shown_if else return shown is :yes
  if shown is :maybe {
    return names_a_doubt(rule, earlier) and could_go_either_way(rule, earlier)
  }

  every given: Given {
    if are_possible(earlier, given) { agrees(shown, holds(rule, given)) }
  }
}

// Whether `earlier` is the part of `found` that's about the first `count` questions.
spec fn Questionnaire.is_start_of(
  self,
  earlier: Map<Text, Response>,
  found: Map<Text, Response>,
  count: Int,
) -> Bool {
  0 <= count <= @questions.size and every id: Text {
    if any index in 0..count { @questions[index].id == id } {
      identical(earlier.get(id), found.get(id))
    } else {
      not earlier.has(id)
    }
  }
}

spec fn Questionnaire.has_response(
  self,
  found: Map<Text, Response>,
  cells: [Text],
  index: Int,
) -> Bool {
  question = @questions.get(index) else return false
  response = found.get(question.id) else return false
  index < cells.size
    and not response.had_quit
    and is_content_of(response.content, cells[index], question.kind, @splitters[index])
    and any earlier: Map<Text, Response> {
      @is_start_of(earlier, found, index) and question.is_judged(response.shown, earlier)
    }
}

// Whether these are the responses to the first `count` questions, and to no others.
spec fn Questionnaire.are_responses(
  self,
  found: Map<Text, Response>,
  cells: [Text],
  count: Int,
) -> Bool {
  @is_start_of(found, found, count)
    and every index in 0..count { @has_response(found, cells, index) }
}

// Whether someone who gave these answers could have left this cell. A hidden question's cell may
// hold anything, and a cell with no valid split may have meant anything.
spec fn Questionnaire.could_leave_at(self, given: Given, cells: [Text], index: Int) -> Bool {
  question = @questions.get(index) else return false
  cell = cells.get(index) else return false
  answer = given.get(question.id) else return cell.is_blank() or not question.is_shown_to(given)
  question.is_shown_to(given)
    and not cell.is_blank()
    and (is_split_of(answer, cell, question.kind, @splitters[index])
      or are_all_splits([], cell, question.kind, @splitters[index]))
}

pub spec fn Questionnaire.could_leave(self, given: Given, cells: [Text]) -> Bool {
  opaque
  every index in 0..@questions.size { @could_leave_at(given, cells, index) }
}
