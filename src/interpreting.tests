import ./choices { Choice }

const survey: Str = embed "../example/survey.json"

fn statuses(cells: [Text]) -> Text {
  interpret(questionnaires.parse(survey), cells)
    .map((_, response) => response.status().name)
    .join(" ")
}

test "a blank cell is skipped or not shown, as the rules say" {
  expect statuses(["Free", "", "", ""]) == "answered not_shown not_shown not_shown"
  expect statuses(["", "", "", ""]) == "skipped not_shown not_shown not_shown"
  expect statuses(["Team, billed yearly", " ", "", ""]) == "answered skipped not_shown not_shown"
  expect statuses(["Team, billed yearly", "Sales", "No", ""])
    == "answered answered answered skipped"
}

test "answers on an abandoned branch are all stray" {
  expect statuses(["Free", "Sales", "Yes", "Fine"]) == "answered stray stray stray"
}

test "doubt about a cell passes to the questions that depend on it" {
  expect statuses(["Team, billed yearly", "Sales, Marketing", "Yes", ""])
    == "answered ambiguous maybe_shown maybe_shown"
  expect statuses(["Gold", "", "", ""]) == "unrecognized maybe_shown not_shown not_shown"
}

test "a question is shown if every split of an ambiguous cell meets its rule" {
  sales = `{"chose": {"question": "teams", "any_of": ["sales"]}}`
  either = `{"any": [` + "{sales}, {sales.replace("sales", "growth")}" + `]}`
  cells: List<Text> = ["Team, billed yearly", "Sales, Marketing", "Yes", ""]
  found = interpret(questionnaires.parse(survey.replace(sales, either)), cells)
  expect found.map((_, response) => response.status())
    == [:answered, :ambiguous, :answered, :skipped]
}

test "a cell says whether it has more splits than are listed" {
  pairs = each(4, 5)
  labels = List.filled_by(pairs, n => ["a{n}", "b{n}", "a{n}, b{n}"]).flat_map(three => three)
  splitter = Splitter.new(Map.of(labels, label => (label, Choice { labels: [label] })), false, none)
  cell = List.filled_by(pairs, n => "a{n}, b{n}").join(", ")
  expect read_cell(cell, :multiple, splitter) is :ambiguous(splits, has_more)
    and splits.size == 16
    and has_more == (pairs == 5)
}
