// Lays out the quarters' counts side by side, matching questions and choices by their ids.
import ./quarters { Quarter }
import ./questionnaires { Question }
import ./responses { Status }
import ./tallies { Tally }

pub const first_columns: List<Text> = ["question", "measure", "choice", "label"]

pub data Counted { question: Question, tally: Tally }
pub data QuarterCounts { name: Text, by_question: Map<Text, Counted> }

// What one row counts.
type Measure = base | choice(id: Text, label: Text) | write_in | status(Status)

pub fn count(quarter: Quarter) -> QuarterCounts {
  var by_question = Map<Text, Counted>()
  for question in quarter.questionnaire.questions {
    by_question[question.id] = Counted { question, tally: Tally.new() }
  }

  for respondent in quarter.respondents {
    for id, response in quarter.questionnaire.interpret(respondent.cells) {
      edit counted = by_question.get(id) else panic("each response is to a question")
      counted.tally.add(response)
    }
  }

  QuarterCounts { name: quarter.name, by_question }
}

pub fn QuarterCounts.with_status(self, status: Status) -> Int {
  @by_question.map((_, counted) => counted.tally.with_status(status)).sum()
}

// Returns the table, with its header row.
pub fn compare(quarters: [QuarterCounts]) -> List<List<Text>> {
  var header = copy first_columns
  for quarter in quarters { header.append([quarter.name, "{quarter.name} %"]) }

  var rows: List<List<Text>> = [header]
  for id, versions in versions_by_id(quarters) {
    for measure in measures(versions) {
      var row = measure.first_cells(id)
      for quarter in quarters { row.append(quarter.cells(id, measure)) }

      rows.push(row)
    }
  }

  rows
}

// Returns a warning for each question whose counts don't mean the same in every quarter.
pub fn caveats(quarters: [QuarterCounts]) -> List<Text> {
  var found = List<Text>()
  for id, versions in versions_by_id(quarters) {
    if versions.any(version => version.kind != versions[0].kind) {
      found.push("question \"{id}\" isn't of the same kind in every quarter")
    }

    if versions.any(version => version.shown_if != versions[0].shown_if) {
      found.push("question \"{id}\" isn't shown by the same rule in every quarter")
    }
  }

  found
}

// Returns each question as each quarter asked it.
fn versions_by_id(quarters: [QuarterCounts]) -> Map<Text, List<Question>> {
  var versions = Map<Text, List<Question>>()
  for quarter in quarters {
    for id, counted in quarter.by_question { versions.get_or_insert(id, []).push(counted.question) }
  }

  versions
}

// A choice that was reworded gets its last label.
fn measures(versions: [Question]) -> List<Measure> {
  var labels = Map<Text, Text>()
  for version in versions {
    for id, label in version.choices { labels[id] = label }
  }

  var found: List<Measure> = [:base]
  for id, label in labels { found.push(:choice(id, label)) }
  if versions.any(version => version.allows_write_in()) { found.push(:write_in) }
  for status in Status.all { found.push(:status(status)) }
  found
}

fn Measure.first_cells(self, question: Str) -> List<Text> {
  match self {
    :base => [question, "base", "", ""]
    :choice(id, label) => [question, "choice", id, label]
    :write_in => [question, "write_in", "", ""]
    :status(status) => [question, status.name, "", ""]
  }
}

// Returns a count and its share of the base. What wasn't asked or offered is blank, and not zero.
fn QuarterCounts.cells(self, question_id: Str, measure: Measure) -> List<Text> {
  Counted { question, tally } = @by_question.get(question_id) else return ["", ""]
  match measure {
    :base => ["{tally.base}", ""]
    :choice(id, _) if question.choices.has(id) => with_share(tally.with_choice(id), tally.base)
    :write_in if question.allows_write_in() => with_share(tally.write_ins, tally.base)
    :choice(_, _) | :write_in => ["", ""]
    :status(status) if status.is_in_base => with_share(tally.with_status(status), tally.base)
    :status(status) => ["{tally.with_status(status)}", ""]
  }
}

fn with_share(people: Int, base: Int) -> List<Text> { ["{people}", percent(people, base)] }

fn percent(part: Int, whole: Int) -> Text {
  if whole == 0 { return "" }
  tenths = part.mul_div(1000, whole, :half_up) else panic("a part is no more than the whole")
  "{tenths / 10}.{tenths % 10}"
}

expect [percent(0, 0), percent(0, 3), percent(2, 3), percent(1, 16), percent(3, 3)]
  == ["", "0.0", "66.7", "6.3", "100.0"]
