// Branching rules, which say who is shown a question.
import json { Json }
import ./responses { Content, Response, Truth, both, either, opposite }
import ./splitting { Split }

// Questions and choices are named by their ids.
pub type Rule =
  | chose(Chose)
  | answered(question: Text)
  | wrote_in(question: Text)
  | all(List<Rule>)
  | any(List<Rule>)
  | negated(Rule)

pub data Chose { question: Text, any_of: List<Text> }

pub Rule is Json { negated as "not" }

// What a rule means, given the answers that a person really gave to the questions that they saw.
spec fn holds(rule: Rule, given: Map<Text, Split>) -> Bool {
  match rule {
    :chose(chose) =>
      given.get(chose.question) is some(answer) and chose.any_of.any(id => answer.choices.has(id))
    :answered(question) => given.has(question)
    :wrote_in(question) => given.get(question) is some(answer) and answer.write_in is not none
    :all(rules) => every inner in rules { holds(inner, given) }
    :any(rules) => any inner in rules { holds(inner, given) }
    :negated(inner) => not holds(inner, given)
  }
}

// Whether someone with this response may really have given this answer, or none.
spec fn is_possible(response: Response, given: Split?) -> Bool {
  answer = given else return response.shown is not :yes or response.content is :blank
  response.shown is not :no and match response.content {
    :blank => false
    :clear(split) => identical(split, answer)
    :ambiguous(splits, has_more) => has_more or any split in splits { identical(split, answer) }
    :unrecognized => true
  }
}

spec fn are_possible(found: Map<Text, Response>, given: Map<Text, Split>) -> Bool {
  every id, response in found { is_possible(response, given.get(id)) }
}

spec fn agrees(truth: Truth, fact: Bool) -> Bool { truth is :maybe or (truth is :yes) == fact }

// `earlier` has one person's response to each question that the rule names. A cell only satisfies
// a rule if its own question was shown, so an answer left on an abandoned branch opens nothing.
pub fn Rule.evaluate(self, earlier: Map<Text, Response>) -> Truth {
  // A yes or a no is right, whatever the flagged cells really meant.
  claim every given: Map<Text, Split> {
    if are_possible(earlier, given) { agrees(result, holds(self, given)) }
  }

  // There's only doubt if there's a flagged response to blame.
  claim if every _, response in earlier { not response.status().is_flagged } {
    result is not :maybe
  }

  match self {
    :chose(chose) => {
      response = response_to(chose.question, earlier)
      both(response.shown, has_choice(response.content, chose.any_of))
    }
    :answered(question) => {
      response = response_to(question, earlier)
      both(response.shown, Truth.of(response.content is not :blank))
    }
    :wrote_in(question) => {
      response = response_to(question, earlier)
      both(response.shown, has_write_in(response.content))
    }
    :all(rules) => {
      var truth = Truth.yes
      for rule in rules { truth = both(truth, rule.evaluate(earlier)) }
      truth
    }
    :any(rules) => {
      var truth = Truth.no
      for rule in rules { truth = either(truth, rule.evaluate(earlier)) }
      truth
    }
    :negated(rule) => opposite(rule.evaluate(earlier))
  }
}

fn response_to(question: Str, earlier: Map<Text, Response>) -> read Response {
  earlier.get(question) else panic("a questionnaire's rules only name earlier questions")
}

fn has_choice(content: Content, any_of: [Text]) -> Truth {
  verdict(content, split => any_of.any(id => split.choices.has(id)))
}

fn has_write_in(content: Content) -> Truth { verdict(content, split => split.write_in is not none) }

// An ambiguous cell still decides a test if all its splits agree.
fn verdict(content: Content, passes: fn(Split) -> Bool) -> Truth {
  match content {
    :blank => :no
    :clear(split) => Truth.of(passes(split))
    :ambiguous(splits, false) if splits.all(passes) => :yes
    :ambiguous(splits, false) if not splits.any(passes) => :no
    :ambiguous(_, _) | :unrecognized => :maybe
  }
}
