const survey: Str = embed "../example/survey.json"

// Returns why the example is refused after one change.
fn refusal(before: Str, after: Str) -> Text {
  _ = parse(survey.replace_first(before, after)) catch e { return e.message }
  "accepted"
}

test "a mistake in a question is named" {
  expect refusal(`"id": "crm"`, `"id": "plan"`)
    == `question "plan": an earlier question has the same id`
  expect refusal(`"single"`, `"text"`) == `question "plan": a text question can't have choices`
  expect refusal(`"text"`, `"single"`) == `question "crm_comments": it needs choices`
  expect refusal(`"No"`, `"Yes"`) == `question "crm": two choices are labeled "Yes"`
  expect refusal(`"No"`, `"No "`) == `question "crm": remove the spaces around "No "`
  expect refusal(`"No"`, `""`) == `question "crm": a choice needs an id and a label`
}

test "each label in a list is checked" {
  expect refusal(`"No"`, `["No", "no", "Never"]`) == "accepted"
  expect refusal(`"No"`, `["No", "Free"]`) == "accepted"
  expect refusal(`"No"`, `[]`) == `question "crm": choice "no" has no labels`
  expect refusal(`"No"`, `["No", "Never", "No"]`) == `question "crm": choice "no" lists "No" twice`
  expect refusal(`"No"`, `["No", "Yes"]`) == `question "crm": two choices are labeled "Yes"`
  expect refusal(`"Yes"`, `["Yes", "No"]`) == `question "crm": two choices are labeled "No"`
  expect refusal(`"No"`, `["No", "Never "]`) == `question "crm": remove the spaces around "Never "`
  expect refusal(`"No"`, each(`["No", ""]`, `["No", "\u00a0"]`))
    == `question "crm": a choice needs an id and a label`
  expect refusal(`"No"`, each(`0`, `null`, `["No", 0]`, `[["No"]]`)).starts_with("line 28: ")
}

test "a list of one label is that label alone" {
  expect parse(survey.replace(`"No"`, `["No"]`)).questions == parse(survey).questions
}

test "the first question has no page to share" {
  expect refusal(`"id": "plan"`, `"id": "plan", "same_page": true`)
    == `question "plan": the first question can't have "same_page"`
  expect refusal(`"id": "plan"`, `"id": "plan", "same_page": false`) == "accepted"
  expect refusal(`"id": "teams"`, `"id": "teams", "same_page": true`) == "accepted"
}

test "a mistake in the JSON is given with its line" {
  expect refusal(`"header_rows": 2`, `"header_rows": 0`).starts_with("line 2: ")
  expect refusal(`"shown_if"`, `"show_if"`).starts_with("line 22: ")
  expect refusal(`"no":`, `"yes":`).starts_with("line 28: ")
}

fn rule_refusal(rule: Str) -> Text {
  refusal(`{"answered": "crm"}`, rule).trim_prefix(`question "crm_comments": `)
}

test "a rule may only name what comes before it" {
  expect rule_refusal(`{"all": [{"not": {"wrote_in": "teams"}}, {"any": [{"answered": "crm"}]}]}`)
    == "accepted"
  expect rule_refusal(`{"any": [{"not": {"answered": "crm_comments"}}]}`)
    == `its rule names "crm_comments", which isn't an earlier question`
  expect rule_refusal(`{"chose": {"question": "crm", "any_of": ["Yes"]}}`)
    == `"crm" has no choice with the id "Yes"`
  expect rule_refusal(`{"wrote_in": "crm"}`) == `"crm" takes no write-in`
  expect rule_refusal(each(`{"all": []}`, `{"chose": {"question": "crm", "any_of": []}}`))
    == "its rule has an empty list"
}

fn finished_refusal(lists: Str) -> Text {
  refusal(`"questions"`, "\"finished\": \{\"header\": [\"Done\"]{lists}}, \"questions\"")
}

test "finished needs a list, and no value may be in both" {
  expect finished_refusal(
    each(`, "yes": ["1"]`, `, "no": [""]`, `, "yes": ["1", "1"], "no": ["0"]`)
  ) == "accepted"
  expect finished_refusal("") == `"finished" needs a "yes" list or a "no" list`
  expect finished_refusal(`, "yes": [], "no": ["0"]`) == `line 4: "finished.yes": can't be empty`
  expect finished_refusal(`, "no": []`) == `line 4: "finished.no": can't be empty`
  expect finished_refusal(`, "yes": ["1", "All done"], "no": ["0", " ALL  done"]`)
    == `"finished" has " ALL  done" in both of its lists`
  expect finished_refusal(`, "yes": [" "], "no": [""]`) == `"finished" has "" in both of its lists`
}
