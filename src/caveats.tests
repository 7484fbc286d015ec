import json
import ./exports { Respondent }
import ./quarters { Quarter }

type Position = Int where 0 <= it <= 4
type Shape = everyone | chose | answered | wrote_in | negated | both | either

// A rule that names the questions that are this far back among the earlier ones, wrapping around.
data Gate { shape: Shape, first: Position, second: Position }

// Quarters differ from one survey by just a few edits, so that most rules stay the same.
type Edit = dropped(Position) | regated(Position, Gate)
type Edits = List<Edit> where it.size <= 2
type History = List<Edits> where 2 <= it.size <= 4

// A question's rule as JSON, and the questions that it names.
data Plan { rule: Text, named: List<Text> }

fn Gate.plan(self, earlier: [Text]) -> Plan {
  if earlier.is_empty() { return Plan { rule: "null", named: [] } }
  template = match @shape {
    :everyone => "null"
    :chose => `{"chose": {"question": @1, "any_of": ["yes"]}}`
    :answered => `{"answered": @1}`
    :wrote_in => `{"wrote_in": @1}`
    :negated => `{"not": {"answered": @1}}`
    :both => `{"all": [{"answered": @1}, {"not": {"wrote_in": @2}}]}`
    :either => `{"any": [{"wrote_in": @1}, {"wrote_in": @2}]}`
  }

  ids = [@first, @second].map(back => json.quote(earlier.reversed()[back % earlier.size]))
  rule = template.replace("@1", ids[0]).replace("@2", ids[1])
  Plan { rule, named: earlier.filter(id => rule.contains(json.quote(id))) }
}

fn plan_quarter(gates: [Gate], edits: [Edit]) -> Map<Text, Plan> {
  var edited = gates.map(gate => some(gate)), plans = Map<Text, Plan>()
  for change in edits {
    match change {
      :dropped(position) => edited[position] = none
      :regated(position, gate) => edited[position] = gate
    }
  }

  for position, gate in edited {
    if gate is some(asked) { plans["q{position}"] = asked.plan(plans.keys()) }
  }

  plans
}

// Every quarter has the same people, who tick or write in each of five questions in every way.
fn count_quarter(plans: Map<Text, Plan>) -> QuarterCounts {
  fields = `"kind": "single", "choices": {"yes": "Yes"}, "write_in": true`
  questions = plans.map((id, plan) => {
    "\{\"id\": \"{id}\", \"header\": [\"{id}\"], {fields}, \"shown_if\": {plan.rule}}"
  })

  questionnaire =
    questionnaires.parse(`{"header_rows": 1, "questions": [` + questions.join(",") + `]}`)
  bits = plans.keys().map(id => 2.pow((id[1..].to_int() else panic("ids are numbered")) % 5))
  respondents = List.filled_by(32, person => Respondent {
    id: "{person}",
    cells: bits.map(bit => "{["Yes", "mine"][person / bit % 2]}"),
  })

  counts.count(Quarter.new("Q", questionnaire, respondents))
}

fn model_has_changed(id: Text, quarters: [Map<Text, Plan>]) -> Bool {
  Set.of(quarters.filter(plans => plans.has(id)).map(plans => copy plans[id].rule)).size > 1
}

fn model_ancestors(id: Text, plans: Map<Text, Plan>) -> List<Text> {
  plans[id].named + plans[id].named.flat_map(other => model_ancestors(other, plans))
}

fn model_caveat(id: Text, quarters: [Map<Text, Plan>]) -> Text? {
  asking = quarters.filter(plans => plans.has(id))
  if model_has_changed(id, asking) {
    return "question \"{id}\" isn't shown by the same rule in every quarter"
  }

  ancestors = asking.flat_map(plans => model_ancestors(id, plans))
  if not ancestors.any(other => model_has_changed(other, asking)) { return none }
  "question \"{id}\" depends on a rule that isn't the same in every quarter"
}

test "if the same people give a question another base, there's a warning" (
  gates: [Gate; 5],
  history: History,
) {
  counted = history.map(edits => count_quarter(plan_quarter(gates, edits)))
  warnings = between(counted)
  for position in 0..5 {
    bases = counted.filter_map(
      quarter => quarter.by_question.get("q{position}").map(one => one.tally.base)
    )
    expect Set.of(bases).size <= 1 or warnings.any(line => line.contains("\"q{position}\""))
  }
}

test "however the rules change, the warnings are the model's" (gates: [Gate; 5], history: History) {
  planned = history.map(edits => plan_quarter(gates, edits))
  ids = Set.of(planned.flat_map(plans => plans.keys())).keys()
  expect between(planned.map(plans => count_quarter(plans)))
    == ids.filter_map(id => model_caveat(id, planned))
}

const on_last_two = Gate { shape: :both, first: 0, second: 1 }
const on_last = Gate { shape: :answered, first: 0, second: 0 }

test "a rule that differs only where a question isn't asked gives it no warning" {
  history: History = [[], [:regated(1, on_last_two), :dropped(2)], []]
  expect between(history.map(edits => count_quarter(plan_quarter([on_last; 3], edits))))
    == [`question "q1" isn't shown by the same rule in every quarter`]
}

test "60 questions that each name the two before are no trouble" {
  counted = count_quarter(plan_quarter([on_last_two; 60], []))
  expect between([counted, counted]).is_empty()
}
