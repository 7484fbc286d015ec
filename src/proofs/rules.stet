// Why a rule that's left undecided really could go either way.
part of branching

spec fn has_reading(found: Map<Text, Response>) -> Bool {
  any given: Given { are_possible(found, given) }
}

spec fn is_sound(truth: Truth, rule: Rule, found: Map<Text, Response>) -> Bool {
  every given: Given {
    if are_possible(found, given) { agrees(truth, holds(rule, given)) }
  }
}

spec fn is_open(rule: Rule, found: Map<Text, Response>) -> Bool {
  names_a_doubt(rule, found) and could_go_either_way(rule, found)
}

spec fn is_made_of(rule: Rule, parts: [Rule], decisive: Bool) -> Bool {
  (every given: Given {
    (holds(rule, given) == decisive) == settle(parts, decisive, given)
  })
    and every id: Text {
      every inner in parts {
        if names(inner, id) { names(rule, id) }
      }
    }
}

spec fn Reduced.stands_for(self, rule: Rule, found: Map<Text, Response>) -> Bool {
  match self {
    :decided(is_met) => is_sound(Truth.of(is_met), rule, found)
    :open(rest) => is_open(rest, found)
      and (every id: Text {
        if names(rest, id) { names(rule, id) }
      })
      and every given: Given {
        if are_possible(found, given) { holds(rest, given) == holds(rule, given) }
      }
  }
}

spec fn settle(parts: [Rule], decisive: Bool, given: Given) -> Bool {
  any inner in parts { holds(inner, given) == decisive }
}

spec fn are_open_parts(
  open: [Rule],
  parts: [Rule],
  decisive: Bool,
  found: Map<Text, Response>,
) -> Bool {
  (every rule in open {
    is_open(rule, found) and every id: Text {
      if names(rule, id) {
        any inner in parts { names(inner, id) }
      }
    }
  })
    and every given: Given {
      if are_possible(found, given) {
        settle(open, decisive, given) == settle(parts, decisive, given)
      }
    }
}

spec fn is_named_once(id: Text, rules: [Rule]) -> Bool {
  every i in 0..rules.size {
    every j in 0..i { not (names(rules[i], id) and names(rules[j], id)) }
  }
}

spec fn share_no_doubt(rules: [Rule], found: Map<Text, Response>) -> Bool {
  every id, response in found {
    if response.has_several_readings() { is_named_once(id, rules) }
  }
}

spec fn differ_only_at(question: Text, a: Map<Text, Response>, b: Map<Text, Response>) -> Bool {
  every id: Text { id == question or a.get(id) == b.get(id) }
}

spec fn Given.changed(self, question: Text, answer: Split?) -> Given {
  opaque

  claim every id: Text {
    identical(result.get(id), if id == question { answer } else { @get(id) })
  }

  split = answer else return Given { answers: @answers.without(question) }
  Given { answers: @answers.with_entry(question, split) }
}

// Takes the answers to the questions that the rule names from `other`.
spec fn Given.mixed(self, other: Given, rule: Rule) -> Given {
  opaque

  claim every id: Text {
    identical(result.get(id), if names(rule, id) { other.get(id) } else { @get(id) })
  }

  kept = @answers.filter((id, _) => not names(rule, id))
  Given { answers: kept.union(other.answers.filter((id, _) => names(rule, id))) }
}

proof fn only_named_answers_matter(rule: Rule, a: Given, b: Given) {
  require every id: Text {
    if names(rule, id) { a.get(id) == b.get(id) }
  }

  claim holds(rule, a) == holds(rule, b)

  if rule is :negated(inner) { only_named_answers_matter(inner, a, b) }
  if rule is :all(rules) | :any(rules) {
    prove every inner in rules { holds(inner, a) == holds(inner, b) } by {
      only_named_answers_matter(inner, a, b)
    }
  }
}

proof fn supposing_narrows(
  found: Map<Text, Response>,
  supposed: Map<Text, Response>,
  question: Text,
  reading: Split?,
) {
  require differ_only_at(question, supposed, found)
  require supposed.get(question) is some(sure) and identical(sure, Response.sure(reading))
  require found.get(question) is some(response) and response.may_mean(reading)
  claim every given: Given {
    if are_possible(supposed, given) { are_possible(found, given) }
  }

  claim every given: Given {
    if are_possible(found, given) and reading == given.get(question) {
      are_possible(supposed, given)
    }
  }

  claim if has_reading(found) { has_reading(supposed) }
  claim every rule: Rule {
    if names_only_listed(rule, found) { names_only_listed(rule, supposed) }
  }

  if found.get(question) is some(response) and supposed.get(question) is some(sure) {
    prove every answer: Split? { sure.may_mean(answer) == (reading == answer) }
    prove every answer: Split? {
      if reading == answer { response.may_mean(answer) }
    }

    prove every given: Given {
      if are_possible(found, given) { are_possible(supposed, given.changed(question, reading)) }
    } by {
      changing_both(found, supposed, question, given, reading)
    }
  }
}

proof fn changing_both(
  found: Map<Text, Response>,
  supposed: Map<Text, Response>,
  question: Text,
  given: Given,
  answer: Split?,
) {
  require differ_only_at(question, supposed, found) and are_possible(found, given)
  require supposed.get(question) is some(response) and response.may_mean(answer)
  claim are_possible(supposed, given.changed(question, answer))

  prove every id, response in supposed {
    response.may_mean(given.changed(question, answer).get(id))
  } by {
    if id != question { prove identical(found.get(id), some(response)) }
  }
}

// What a rule about one question says of an answer to it.
spec fn passes(rule: Rule, answer: Split?) -> Bool {
  split = answer else return false
  if rule is :chose(chose) { return chose.any_of.any(id => split.choices.has(id)) }
  rule is :answered(_) or split.write_in is not none
}

spec fn subject(rule: Rule) -> Text? {
  match rule {
    :chose(chose) => chose.question
    :answered(question) | :wrote_in(question) => question
    else => none
  }
}

spec fn simple_truth(rule: Rule, response: Response) -> Truth {
  both(response.shown, match rule {
    :chose(chose) => has_choice(response.content, chose.any_of)
    :wrote_in(_) => has_write_in(response.content)
    else => Truth.of(response.content is not :blank)
  })
}

proof fn reading_can_happen(
  rule: Rule,
  found: Map<Text, Response>,
  question: Text,
  answer: Split?,
) {
  require subject(rule) == question and has_reading(found)
  claim if found.get(question) is some(response) and response.may_mean(answer) {
    can_be(rule, passes(rule, answer), found)
  }

  if found.get(question) is some(response) and response.may_mean(answer) {
    prove every given: Given {
      if are_possible(found, given) {
        are_possible(found, given.changed(question, answer))
          and holds(rule, given.changed(question, answer)) == passes(rule, answer)
      }
    }
  }
}

proof fn simple_rule_is_exact(rule: Rule, found: Map<Text, Response>) {
  claim if subject(rule) is some(id)
      and found.get(id) is some(response)
      and simple_truth(rule, response) is :maybe {
    could_go_either_way(rule, found)
  }

  if subject(rule) is some(id)
      and found.get(id) is some(response)
      and has_reading(found)
      and response.is_listed()
      and simple_truth(rule, response) is :maybe {
    readings_disagree(rule, response)
    prove every answer: Split? {
      if response.may_mean(answer) { can_be(rule, passes(rule, answer), found) }
    } by {
      reading_can_happen(rule, found, id, answer)
    }
  }
}

proof fn readings_disagree(rule: Rule, response: Response) {
  require subject(rule) is not none
    and response.is_listed()
    and simple_truth(rule, response) is :maybe
  require any answer: Split? { response.may_mean(answer) }
  claim any answer: Split? { response.may_mean(answer) and passes(rule, answer) }
  claim any answer: Split? { response.may_mean(answer) and not passes(rule, answer) }

  if response.shown is :maybe { prove response.may_mean(none) and not passes(rule, none) }
  if response.content is :clear(split) { prove response.may_mean(split) and passes(rule, split) }
  if response.content is :ambiguous(splits, _) {
    prove every split in splits { response.may_mean(split) }
  }
}

proof fn mixing_leaves_others(
  rule: Rule,
  other: Rule,
  found: Map<Text, Response>,
  a: Given,
  b: Given,
) {
  require are_possible(found, a) and are_possible(found, b) and names_only_listed(rule, found)
  require every id, response in found {
    if response.has_several_readings() { not (names(rule, id) and names(other, id)) }
  }

  claim holds(other, a.mixed(b, rule)) == holds(other, a)

  only_named_answers_matter(other, a.mixed(b, rule), a)
}

// Rules that share no doubt can each have the outcome that's wanted, all at once.
proof fn can_all_be(rules: [Rule], outcome: Bool, found: Map<Text, Response>) {
  require share_no_doubt(rules, found) and has_reading(found)
  require every rule in rules {
    names_only_listed(rule, found) and can_be(rule, outcome, found)
  }

  decreases rules.size
  claim any given: Given { all_are(rules, outcome, found, given) }

  if rules.last() is some(last) {
    rest = rules[..rules.size - 1]
    can_all_be(rest, outcome, found)
    prove every a: Given, b: Given {
      if all_are(rest, outcome, found, a) and are_possible(found, b) and holds(last, b) == outcome {
        all_are(rules, outcome, found, a.mixed(b, last))
      }
    } by {
      prove every i in 0..rest.size { holds(rules[i], a.mixed(b, last)) == holds(rules[i], a) } by {
        mixing_leaves_others(last, rules[i], found, a, b)
      }

      only_named_answers_matter(last, a.mixed(b, last), b)
    }
  }
}

spec fn all_are(rules: [Rule], outcome: Bool, found: Map<Text, Response>, given: Given) -> Bool {
  are_possible(found, given) and every rule in rules { holds(rule, given) == outcome }
}

proof fn separate_doubts_stay(
  rule: Rule,
  open: [Rule],
  decisive: Bool,
  found: Map<Text, Response>,
) {
  require is_made_of(rule, open, decisive) and every inner in open { is_open(inner, found) }
  require open.size > 0 and share_no_doubt(open, found)
  claim is_open(rule, found)

  prove is_open(open[0], found)

  if names_only_listed(rule, found) and has_reading(found) { can_all_be(open, not decisive, found) }
}
