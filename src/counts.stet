// Lays out the quarters' counts side by side, matching questions and choices by their ids.
import ./exports { Respondent }
import ./quarters { Quarter }
import ./questionnaires { Question, Questionnaire }
import ./responses { Response, Status }
import ./tallies { Tally }

pub const first_columns: List<Text> = ["question", "measure", "choice", "label"]

pub data Counted { question: Question, tally: Tally }
pub data QuarterCounts { name: Text, by_question: Map<Text, Counted> }

// What one row counts.
type Measure = base | choice(id: Text, label: Text) | write_in | status(Status)

// Whether a row counts the person who has this response.
spec fn Measure.counts(self, response: Response) -> Bool {
  is_shown = response.shown is :yes
  match self {
    :base => is_shown
    :choice(id, _) => is_shown and response.content is :clear(split) and split.choices.has(id)
    :write_in => is_shown and response.content is :clear(split) and split.write_in is not none
    :status(status) => response.status() == status
  }
}

spec fn Measure.in_tally(self, tally: Tally) -> Int {
  match self {
    :base => tally.base
    :choice(id, _) => tally.with_choice(id)
    :write_in => tally.write_ins
    :status(status) => tally.with_status(status)
  }
}

// This is optional for the claims' sake: to them, it's none if the call doesn't return.
fn responses_of(person: Respondent, survey: Questionnaire) -> Map<Text, Response>? {
  survey.interpret(person.cells)
}

spec fn Measure.includes(self, person: Respondent, survey: Questionnaire, id: Text) -> Bool {
  responses_of(person, survey) is some(found)
    and found.get(id) is some(response)
    and @counts(response)
}

spec fn are_counts(
  by_question: Map<Text, Counted>,
  people: [Respondent],
  survey: Questionnaire,
) -> Bool {
  every id, counted in by_question {
    every measure: Measure {
      measure.in_tally(counted.tally)
        == people.count(person => measure.includes(person, survey, id))
    }
  }
}

spec fn are_for(by_question: Map<Text, Counted>, questions: [Question]) -> Bool {
  (every question in questions { by_question.has(question.id) })
    and every id, counted in by_question {
      counted.question.id == id
        and any question in questions { identical(question, counted.question) }
    }
}

pub fn count(quarter: Quarter) -> QuarterCounts {
  // There are counts for the questions that the quarter asked, and for no others.
  claim result.name == quarter.name and are_for(result.by_question, quarter.questionnaire.questions)

  // A question's base is the number of the quarter's people who were shown it, and each of its
  // other counts is a number of people too.
  claim are_counts(result.by_question, quarter.respondents, quarter.questionnaire)

  survey = quarter.questionnaire
  var by_question = Map<Text, Counted>()
  for question in survey.questions {
    by_question[question.id] = Counted { question, tally: Tally.new() }
  }

  for index, respondent in quarter.respondents {
    invariant are_for(by_question, survey.questions)
    invariant are_counts(by_question, quarter.respondents[..index], survey)

    add_person(edit by_question, survey.interpret(respondent.cells))
  }

  QuarterCounts { name: quarter.name, by_question }
}

spec fn is_added(before: Counted?, after: Counted?, response: Response?) -> Bool {
  was = before else return after is none
  now = after else return false
  identical(now.question, was.question) and every measure: Measure {
    measure.in_tally(now.tally)
      == measure.in_tally(was.tally) + Int(response is some(one) and measure.counts(one))
  }
}

fn add_person(edit by_question: Map<Text, Counted>, found: Map<Text, Response>) {
  claim every id: Text {
    is_added((old by_question).get(id), by_question.get(id), found.get(id))
  }

  for id, response in found {
    invariant every key: Text {
      is_added(
        (old by_question).get(key),
        by_question.get(key),
        if _rest.has(key) { none } else { found.get(key) },
      )
    }

    edit counted = by_question.get(id) else panic("each response is to a question")
    counted.tally.add(response)
  }
}

pub fn QuarterCounts.with_status(self, status: Status) -> Int {
  @by_question.map((_, counted) => counted.tally.with_status(status)).sum()
}

// Returns the table, with its header row.
pub fn compare(quarters: [QuarterCounts]) -> List<List<Text>> {
  var header = copy first_columns
  for quarter in quarters { header.append([quarter.name, "{quarter.name} %"]) }

  var rows: List<List<Text>> = [header]
  for id, versions in versions_by_id(quarters) {
    for measure in measures(versions) {
      var row = measure.first_cells(id)
      for quarter in quarters { row.append(quarter.cells(id, measure)) }

      rows.push(row)
    }
  }

  rows
}

// Returns a warning for each question whose counts don't mean the same in every quarter.
pub fn caveats(quarters: [QuarterCounts]) -> List<Text> {
  var found = List<Text>()
  for id, versions in versions_by_id(quarters) {
    if versions.any(version => version.kind != versions[0].kind) {
      found.push("question \"{id}\" isn't of the same kind in every quarter")
    }

    if versions.any(version => version.shown_if != versions[0].shown_if) {
      found.push("question \"{id}\" isn't shown by the same rule in every quarter")
    }
  }

  found
}

// Returns each question as each quarter asked it.
fn versions_by_id(quarters: [QuarterCounts]) -> Map<Text, List<Question>> {
  var versions = Map<Text, List<Question>>()
  for quarter in quarters {
    for id, counted in quarter.by_question { versions.get_or_insert(id, []).push(counted.question) }
  }

  versions
}

// A choice that was reworded gets its last label.
fn measures(versions: [Question]) -> List<Measure> {
  var labels = Map<Text, Text>()
  for version in versions {
    for id, label in version.choices { labels[id] = label }
  }

  var found: List<Measure> = [:base]
  for id, label in labels { found.push(:choice(id, label)) }
  if versions.any(version => version.allows_write_in()) { found.push(:write_in) }
  for status in Status.all { found.push(:status(status)) }
  found
}

fn Measure.first_cells(self, question: Str) -> List<Text> {
  match self {
    :base => [question, "base", "", ""]
    :choice(id, label) => [question, "choice", id, label]
    :write_in => [question, "write_in", "", ""]
    :status(status) => [question, status.name, "", ""]
  }
}

// Returns a count and its share of the base. What wasn't asked or offered is blank, and not zero.
fn QuarterCounts.cells(self, question_id: Str, measure: Measure) -> List<Text> {
  Counted { question, tally } = @by_question.get(question_id) else return ["", ""]
  match measure {
    :base => ["{tally.base}", ""]
    :choice(id, _) if question.choices.has(id) => with_share(tally.with_choice(id), tally.base)
    :write_in if question.allows_write_in() => with_share(tally.write_ins, tally.base)
    :choice(_, _) | :write_in => ["", ""]
    :status(status) if status.is_in_base => with_share(tally.with_status(status), tally.base)
    :status(status) => ["{tally.with_status(status)}", ""]
  }
}

fn with_share(people: Int, base: Int) -> List<Text> { ["{people}", percent(people, base)] }

fn percent(part: Int, whole: Int) -> Text {
  if whole == 0 { return "" }
  tenths = part.mul_div(1000, whole, :half_up) else panic("a part is no more than the whole")
  "{tenths / 10}.{tenths % 10}"
}

expect [percent(0, 0), percent(0, 3), percent(2, 3), percent(1, 16), percent(3, 3)]
  == ["", "0.0", "66.7", "6.3", "100.0"]
