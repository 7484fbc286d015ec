// Warns where the quarters' counts may not be comparable.
import ./counts { QuarterCounts }
import ./questionnaires { Question }

// Returns a warning for each question whose own kind or rule isn't the same in every quarter, or
// that depends on such a rule, and then one if only some quarters say who finished.
pub fn between(quarters: [QuarterCounts]) -> List<Text> {
  var found = List<Text>()
  for id, versions in counts.versions_by_id(quarters) {
    if versions.any(version => version.kind != versions[0].kind) {
      found.push("question \"{id}\" isn't of the same kind in every quarter")
    }

    if versions.any(version => version.shown_if != versions[0].shown_if) {
      found.push("question \"{id}\" isn't shown by the same rule in every quarter")
    } else if reaches_changed_rule(id, quarters) {
      found.push("question \"{id}\" depends on a rule that isn't the same in every quarter")
    }
  }

  if quarters.any(quarter => quarter.says_who_finished != quarters[0].says_who_finished) {
    found.push("only some quarters say who finished, so their bases aren't comparable")
  }

  found
}

// Follows a question's unchanged rule back through those that it names, comparing only the quarters
// that ask it. Until a rule differs, they all name the same questions, so the first can speak for
// the rest.
fn reaches_changed_rule(id: Text, quarters: [QuarterCounts]) -> Bool {
  first =
    quarters.first_where(quarter => quarter.by_question.has(id)) else panic("some quarter asks it")
  var reached = Set<Text>(), pending: List<Text> = [id]
  while pending.pop() is some(next) {
    rule = as_asked(next, first).shown_if else continue
    changed = rule.find_question(named => {
      if not reached.add(named) { return false }
      pending.push(named)
      own = as_asked(named, first).shown_if
      quarters.any(other => other.by_question.has(id) and as_asked(named, other).shown_if != own)
    })

    if changed is not none { return true }
  }

  false
}

fn as_asked(id: Str, quarter: QuarterCounts) -> read Question {
  counted =
    quarter.by_question.get(id) else panic("a quarter asks each question that its rules name")
  counted.question
}
