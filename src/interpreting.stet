// Applies a questionnaire to one person's cells.
part meanings, proofs/people

import ./branching { Given, agrees, are_possible, holds, names_a_doubt, could_go_either_way }
import ./questionnaires { Kind, Question, Questionnaire }
import ./responses { Content, Response, Truth }
import ./splitting { Split, Splitter }

// How many of an ambiguous cell's splits are kept, to report and to decide rules with.
const listed_splits = 16

// Takes one person's cell for each question, and returns their responses by question id, supposing
// that they finished.
pub fn interpret(survey: Questionnaire, cells: [Text]) -> Map<Text, Response> {
  require cells.size == survey.questions.size

  // Each question's response comes from its own cell, and from its own rule and the responses
  // before.
  claim are_responses(survey, result, cells, survey.questions.size)

  // Whatever a person really did to leave these cells, no response is wrong about whether they were
  // shown the question.
  claim every given: Given {
    if could_leave(survey, given, cells) {
      every question in survey.questions {
        result.get(question.id) is some(response)
          and agrees(response.shown, is_shown_to(question, given))
      }
    }
  }

  var found = Map<Text, Response>()
  for index, question in survey.questions {
    // A rule sees the responses to just the questions before its own.
    invariant are_responses(survey, found, cells, index)

    shown = if question.shown_if is some(rule) { rule.evaluate(found) } else { Truth.yes }
    content = read_cell(cells[index], question.kind, survey.splitters[index])
    spec earlier = found
    found[question.id] = Response { shown, content }
    proof one_more_response(survey, earlier, found, cells, index)
  }

  proof nobody_is_misjudged(survey, found, cells)
  found
}

// Whether a cell would have a valid split with a choice and no write-in, under one of the
// questions.
pub fn reads_as_choices(survey: Questionnaire, index: Int, cell: Str) -> Bool {
  not cell.is_blank() and match survey.questions[index].kind {
    :single => survey.splitters[index].whole(cell) is some(split) and split.write_in is none
    :multiple => survey.splitters[index].may_be_only_choices(cell)
    :text => false
  }
}

fn read_cell(cell: Str, kind: Kind, splitter: Splitter) -> Content {
  claim (result is :blank) == cell.is_blank()

  // A cell is ambiguous if it has two valid splits, clear if it has one, and otherwise
  // unrecognized.
  claim is_content_of(result, cell, kind, splitter)

  if cell.is_blank() { return :blank }
  if kind is not :multiple {
    return :clear(splitter.whole(cell) else return :unrecognized)
  }

  classify(splitter.splits(cell, listed_splits + 1))
}

fn classify(splits: [Split]) -> Content {
  // With two splits, neither is taken for the answer.
  claim (result is :ambiguous(_, _)) == (splits.size >= 2)

  // No rule is decided from a list that lacks one of them.
  claim if result is :ambiguous(listed, false) { listed.size == splits.size }

  match splits {
    [] => :unrecognized
    [only] => :clear(only)
    else => :ambiguous(splits.first_items(listed_splits), splits.size > listed_splits)
  }
}
