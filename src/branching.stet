// Branching rules, which say who is shown a question.
part proofs/rules

import json { Json }
import ./responses { Content, Response, Truth, both }
import ./splitting { Split }

// Questions and choices are named by their ids.
pub type Rule =
  | chose(Chose)
  | answered(question: Text)
  | wrote_in(question: Text)
  | all(List<Rule>)
  | any(List<Rule>)
  | negated(Rule)

pub data Chose { question: Text, any_of: List<Text> }

pub Rule is Json { negated as "not" }

// The answers that a person really gave to the questions that they saw.
pub spec data Given { answers: SpecMap<Text, Split> }

pub spec fn Given.get(self, question: Text) -> Split? { @answers.get(question) }

// What a rule means.
pub spec fn holds(rule: Rule, given: Given) -> Bool {
  match rule {
    :chose(chose) =>
      given.get(chose.question) is some(answer) and chose.any_of.any(id => answer.choices.has(id))
    :answered(question) => given.get(question) is not none
    :wrote_in(question) => given.get(question) is some(answer) and answer.write_in is not none
    :all(rules) => every inner in rules { holds(inner, given) }
    :any(rules) => any inner in rules { holds(inner, given) }
    :negated(inner) => not holds(inner, given)
  }
}

pub spec fn names(rule: Rule, id: Str) -> Bool {
  match rule {
    :chose(chose) => chose.question == id
    :answered(question) | :wrote_in(question) => question == id
    :all(rules) | :any(rules) => any inner in rules { names(inner, id) }
    :negated(inner) => names(inner, id)
  }
}

pub spec fn are_possible(found: Map<Text, Response>, given: Given) -> Bool {
  every id, response in found { response.may_mean(given.get(id)) }
}

pub spec fn agrees(truth: Truth, fact: Bool) -> Bool { truth is :maybe or (truth is :yes) == fact }

pub spec fn names_a_doubt(rule: Rule, found: Map<Text, Response>) -> Bool {
  any id, response in found {
    names(rule, id) and response.status() is :ambiguous | :unrecognized | :maybe_shown
  }
}

spec fn names_only_listed(rule: Rule, found: Map<Text, Response>) -> Bool {
  every id: Text {
    if names(rule, id) { found.get(id) is some(response) and response.is_listed() }
  }
}

spec fn can_be(rule: Rule, outcome: Bool, found: Map<Text, Response>) -> Bool {
  any given: Given { are_possible(found, given) and holds(rule, given) == outcome }
}

// If all the readings of the responses that the rule names are known, then it's met by one of them
// exactly if it's missed by another.
pub spec fn could_go_either_way(rule: Rule, found: Map<Text, Response>) -> Bool {
  not names_only_listed(rule, found) or can_be(rule, true, found) == can_be(rule, false, found)
}

// `earlier` has one person's response to each question that the rule names. A cell only satisfies
// a rule if its own question was shown, so an answer left on an abandoned branch opens nothing.
pub fn Rule.evaluate(self, earlier: Map<Text, Response>) -> Truth {
  // A yes or a no is right, whatever the flagged cells really meant.
  claim every given: Given {
    if are_possible(earlier, given) { agrees(result, holds(self, given)) }
  }

  // There's only doubt if the rule itself names a response that's in doubt, and then not if all the
  // readings agree.
  claim if result is :maybe { names_a_doubt(self, earlier) }
  claim if result is :maybe { could_go_either_way(self, earlier) }

  match @reduce(earlier) {
    :decided(is_met) => Truth.of(is_met)
    :open(_) => :maybe
  }
}

// A rule's outcome, or else what's left of the rule without its parts that are decided.
type Reduced = decided(is_met: Bool) | open(Rule)

fn Rule.reduce(self, earlier: Map<Text, Response>) -> Reduced {
  claim result.stands_for(self, earlier)

  proof simple_rule_is_exact(self, earlier)
  truth = match self {
    :chose(chose) => {
      response = response_to(chose.question, earlier)
      both(response.shown, has_choice(response.content, chose.any_of))
    }
    :answered(question) => {
      response = response_to(question, earlier)
      both(response.shown, Truth.of(response.content is not :blank))
    }
    :wrote_in(question) => {
      response = response_to(question, earlier)
      both(response.shown, has_write_in(response.content))
    }
    :all(rules) => return @combine(rules, false, earlier)
    :any(rules) => return @combine(rules, true, earlier)
    :negated(rule) => return rule.reduce(earlier).negated()
  }

  if truth is :maybe { :open(self) } else { :decided(truth is :yes) }
}

fn Reduced.negated(take self) -> Reduced {
  match take self {
    :decided(is_met) => :decided(not is_met)
    :open(rest) => :open(:negated(rest))
  }
}

// Reduces an `all` or an `any` of `rules`. One whose outcome is `decisive` settles it.
fn Rule.combine(self, rules: [Rule], decisive: Bool, earlier: Map<Text, Response>) -> Reduced {
  proved require is_made_of(self, rules, decisive)
  claim result.stands_for(self, earlier)

  var open = List<Rule>()
  for index, rule in rules {
    invariant are_open_parts(open, rules[..index], decisive, earlier)

    match rule.reduce(earlier) {
      :decided(is_met) => if is_met == decisive { return :decided(decisive) }
      :open(rest) => open.push(rest)
    }
  }

  if open.is_empty() { return :decided(not decisive) }

  // Parts that are each in doubt can only settle it together if they ask about the same cell. Each
  // cell that's tried may double the work, so only those that are left in them count.
  shared = shared_doubt(open, earlier)
  spec parts = open
  rest: Rule = if decisive { :any(open) } else { :all(open) }
  if shared is some(question) {
    truth = rest.try_readings(question, earlier)
    if truth is not :maybe { return :decided(truth is :yes) }
  } else {
    proof separate_doubts_stay(rest, parts, decisive, earlier)
  }

  :open(rest)
}

// Finds a question that has several readings, and that several of the rules name.
fn shared_doubt(rules: [Rule], earlier: Map<Text, Response>) -> Text? {
  claim if result is some(id) {
    earlier.get(id) is some(response)
      and response.has_several_readings()
      and any rule in rules { names(rule, id) }
  } else {
    share_no_doubt(rules, earlier)
  }

  for id, response in earlier {
    if not response.has_several_readings() { continue }
    var is_named = false
    for index, rule in rules {
      invariant is_named == any i in 0..index { names(rules[i], id) }

      if rule.find_question(named => named == id) is none { continue }
      if is_named { return id }
      is_named = true
    }
  }

  none
}

// Returns the id of the first question that the rule names and that passes the test.
pub fn Rule.find_question(self, passes: fn(Str) -> Bool) -> Str? {
  claim if result is some(id) {
    names(self, id) and passes(id)
  } else {
    every id: Text { not (names(self, id) and passes(id)) }
  }

  match self {
    :chose(chose) => if passes(chose.question) { chose.question } else { none }
    :answered(question) | :wrote_in(question) => if passes(question) { question } else { none }
    :all(rules) | :any(rules) => {
      for rule in rules {
        if rule.find_question(passes) is some(id) { return id }
      }

      none
    }
    :negated(rule) => rule.find_question(passes)
  }
}

// Evaluates the rule for each reading of one response in turn, and sees whether they agree.
fn Rule.try_readings(self, question: Text, earlier: Map<Text, Response>) -> Truth {
  proved require earlier.get(question) is some(response) and response.is_listed()
  claim is_sound(result, self, earlier)
  claim if result is :maybe { could_go_either_way(self, earlier) }

  readings = response_to(question, earlier).readings()
  var supposed = copy earlier, is_met = false, is_missed = false
  for index, reading in readings {
    invariant differ_only_at(question, supposed, earlier) and not (is_met and is_missed)
    invariant if is_met and has_reading(earlier) { can_be(self, true, earlier) }
    invariant if is_missed and has_reading(earlier) { can_be(self, false, earlier) }
    invariant every given: Given {
      if are_possible(earlier, given)
          and any done in 0..index { readings[done] == given.get(question) } {
        if holds(self, given) { is_met } else { is_missed }
      }
    }

    supposed[question] = Response.sure(reading)
    proof supposing_narrows(earlier, supposed, question, reading)
    match @evaluate(supposed) {
      :yes => is_met = true
      :no => is_missed = true
      :maybe => return :maybe
    }

    if is_met and is_missed { return :maybe }
  }

  Truth.of(is_met)
}

fn response_to(question: Str, earlier: Map<Text, Response>) -> read Response {
  earlier.get(question) else panic("a questionnaire's rules only name earlier questions")
}

fn has_choice(content: Content, any_of: [Text]) -> Truth {
  verdict(content, split => any_of.any(id => split.choices.has(id)))
}

fn has_write_in(content: Content) -> Truth { verdict(content, split => split.write_in is not none) }

// An ambiguous cell still decides a test if all its splits agree.
fn verdict(content: Content, passes: fn(Split) -> Bool) -> Truth {
  match content {
    :blank => :no
    :clear(split) => Truth.of(passes(split))
    :ambiguous(splits, false) if splits.all(passes) => :yes
    :ambiguous(splits, false) if not splits.any(passes) => :no
    :ambiguous(_, _) | :unrecognized => :maybe
  }
}
