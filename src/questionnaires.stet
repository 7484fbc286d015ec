// Reads and checks a questionnaire.
import json { Json }
import scan
import ./branching { Rule, names }
import ./choices { Choice, share_no_label }
import ./finishing { Finished }
import ./likeness { LikenessIndex }
import ./semicolons { SemicolonIndex }
import ./splitting { Separator, Splitter }

pub type Name = Text where not it.is_blank(), "can't be blank"

// Some or all of the header cells above a column, from the top down.
pub type Header = List<Name> where not it.is_empty(), "can't be empty"

pub type Positive = Int where it >= 1, "must be at least 1"
pub type Kind = single | multiple | text

pub data Question {
  id: Name,
  header: Header,
  occurrence: Positive? = none,  // which column it is, from the left, if several have that header
  kind: Kind,
  choices: Map<Text, Choice> = Map(),  // by id
  write_in: Bool = false,
  shown_if: Rule? = none,
  same_page: Bool = false,  // whether it's on the page of the question before
}

data Document is Json {
  header_rows: Positive,
  respondent: Header? = none,
  finished: finishing.Setting? = none,
  separator: Separator? = none,
  questions: List<Question>,
}

pub type Questionnaire {
  pub readonly header_rows: Positive,
  pub readonly respondent: Header?,
  pub readonly finished: Finished?,
  pub readonly questions: List<Question>,
  separator: Separator?,

  // Each of these has one item for each question.
  pub readonly splitters: List<Splitter>,
  pub readonly likeness_indexes: List<LikenessIndex>,
  pub readonly semicolon_indexes: List<SemicolonIndex>,
}
  // Ids are unique, and rules name only earlier questions.
  claim every index, question in @questions { can_follow(question, @questions[..index]) }

  // Each question has a splitter, with its own choices.
  claim @splitters.size == @questions.size and every index, question in @questions {
    @splitters[index].is_for(
      question.choices,
      question.write_in or question.kind is :text,
      @separator,
    )
  }

  // Whichever of a choice's labels a cell has, it stands for that choice and no other.
  claim every index, question in @questions {
    @splitters[index].knows_every_label(question.choices)
  }

  // A question's write-ins are compared with its own labels.
  claim @likeness_indexes.size == @questions.size and every index, question in @questions {
    @likeness_indexes[index].is_for(question.kind is :multiple, @separator)
  }

  claim @semicolon_indexes.size == @questions.size and every index, question in @questions {
    @semicolon_indexes[index].is_for(question.choices, question.kind is :multiple, @separator)
  }

spec fn names_only(rule: Rule, earlier: [Question]) -> Bool {
  every id: Text {
    if names(rule, id) {
      any question in earlier { question.id == id }
    }
  }
}

spec fn can_follow(question: Question, earlier: [Question]) -> Bool {
  (every other in earlier { other.id != question.id })
    and if question.shown_if is some(rule) { names_only(rule, earlier) } else { true }
}

pub data Invalid { message: Text }

pub fn parse(text: Str) -> Questionnaire {
  document = json.decode_strict<Document>(text) catch e {
    offset = e.offset else fail Invalid { message: "{e}" }
    fail Invalid { message: "line {scan.position(text, offset).line}: {e}" }
  }

  finished = document.finished.map(setting => Finished.new(setting))
  Document { header_rows, respondent, separator, questions, .. } = take document
  for index, question in questions {
    check_question(question, questions[..index]) catch e {
      fail Invalid { message: "question \"{question.id}\": {e.message}" }
    }
  }

  splitters = questions.map(question => {
    Splitter.new(question.choices, question.allows_write_in(), separator)
  })

  likeness_indexes = questions.map(question => {
    LikenessIndex.new(question.choices, question.kind is :multiple, separator)
  })

  semicolon_indexes = questions.map(question => {
    SemicolonIndex.new(question.choices, question.kind is :multiple, separator)
  })

  Questionnaire {
    header_rows,
    respondent,
    finished,
    questions,
    separator,
    splitters,
    likeness_indexes,
    semicolon_indexes,
  }
}

pub fn Question.allows_write_in(self) -> Bool { @write_in or @kind is :text }

fn check_question(question: Question, earlier: [Question]) {
  claim if succeeds {
    can_follow(question, earlier) and share_no_label(question.choices)
  }

  if earlier.any(other => other.id == question.id) {
    fail Invalid { message: "an earlier question has the same id" }
  }

  if question.same_page and earlier.is_empty() {
    fail Invalid { message: `the first question can't have "same_page"` }
  }

  if question.kind is :text and not question.choices.is_empty() {
    fail Invalid { message: "a text question can't have choices" }
  }

  if question.kind is not :text and question.choices.is_empty() {
    fail Invalid { message: "it needs choices" }
  }

  check_choices(question.choices)
  if question.shown_if is some(rule) { check_rule(rule, earlier) }
}

fn check_choices(choice_by_id: Map<Text, Choice>) {
  claim if succeeds { share_no_label(choice_by_id) }

  var id_by_label = Map<Text, Text>()
  for id, choice in choice_by_id {
    invariant every done, earlier in choice_by_id {
      _rest.has(done) or every label in earlier.labels { id_by_label.get(label) == done }
    }

    check_choice(id, choice, edit id_by_label)
  }
}

// Adds the choice's labels to those that the question already has.
fn check_choice(id: Text, choice: Choice, edit id_by_label: Map<Text, Text>) {
  claim if succeeds {
    every label in choice.labels { id_by_label.get(label) == id }
  }

  claim every label, owner in old id_by_label { id_by_label.get(label) == owner }

  if choice.labels.is_empty() { fail Invalid { message: "choice \"{id}\" has no labels" } }
  for label in choice.labels {
    if id.is_blank() or label.is_blank() {
      fail Invalid { message: "a choice needs an id and a label" }
    }

    if label != label.trim() {
      fail Invalid { message: "remove the spaces around \"{label}\"" }
    }

    if id_by_label.get(label) is some(other) {
      if other == id {
        fail Invalid { message: "choice \"{id}\" lists \"{label}\" twice" }
      }

      fail Invalid { message: "two choices are labeled \"{label}\"" }
    }

    id_by_label[label] = id
  }
}

fn check_rule(rule: Rule, earlier: [Question]) {
  claim if succeeds { names_only(rule, earlier) }

  match rule {
    :chose(chose) => {
      question = find_earlier(chose.question, earlier)
      if chose.any_of.is_empty() { fail Invalid { message: "its rule has an empty list" } }
      if chose.any_of.first_where(id => not question.choices.has(id)) is some(unknown) {
        fail Invalid { message: "\"{question.id}\" has no choice with the id \"{unknown}\"" }
      }
    }
    :answered(id) => _ = find_earlier(id, earlier)
    :wrote_in(id) => if not find_earlier(id, earlier).allows_write_in() {
      fail Invalid { message: "\"{id}\" takes no write-in" }
    }
    :all(rules) | :any(rules) => {
      if rules.is_empty() { fail Invalid { message: "its rule has an empty list" } }
      for inner in rules { check_rule(inner, earlier) }
    }
    :negated(inner) => check_rule(inner, earlier)
  }
}

fn find_earlier(id: Str, earlier: [Question]) -> read Question {
  earlier.first_where(question => question.id == id)
    else fail Invalid { message: "its rule names \"{id}\", which isn't an earlier question" }
}
