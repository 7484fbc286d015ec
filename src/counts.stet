// Lays out the quarters' counts side by side, matching questions and choices by their ids.
part count_rules

import ./exports { Respondent }
import ./for_claims
import ./lookalikes { Look, Lookalikes }
import ./progress
import ./quarters { Quarter }
import ./questionnaires { Question, Questionnaire }
import ./reports { Findings, Report }
import ./responses { Response, Status }
import ./tallies { Tally }

pub const first_columns: List<Text> = ["question", "measure", "choice", "label"]

pub data Counted { question: Question, tally: Tally }

pub data QuarterCounts {
  name: Text,
  says_who_finished: Bool,
  by_question: Map<Text, Counted>,
  report: Report,
}

// What one row counts.
type Measure = base | choice(id: Text, label: Text) | write_in | status(Status)

data Line { question: Text, measure: Measure }

pub fn count(quarter: Quarter) -> QuarterCounts {
  // There are counts for the questions that the quarter asked, and for no others.
  claim result.name == quarter.name and are_for(result.by_question, quarter.questionnaire.questions)
  claim result.says_who_finished == (quarter.questionnaire.finished is not none)

  // A question's base is the number of the quarter's people who were shown it, and each of its
  // other counts is a number of people too.
  claim are_counts(result.by_question, quarter.respondents, quarter.questionnaire)

  // A warning's number is exactly the number of people that it describes.
  claim any totals: Lookalikes {
    are_lookalikes(totals, quarter.respondents, quarter.questionnaire)
      and totals.are_warned_of(result.report.warnings, quarter.questionnaire)
  }

  survey = quarter.questionnaire
  var by_question = Map<Text, Counted>(), findings = Findings.new()
  for question in survey.questions {
    by_question[question.id] = Counted { question, tally: Tally.new() }
  }

  for index, respondent in quarter.respondents {
    invariant are_counts(by_question, quarter.respondents[..index], survey)
    invariant are_lookalikes(findings.alike, quarter.respondents[..index], survey)

    found = progress.responses_of(respondent, survey)
    add_person(edit by_question, found)
    findings.add(survey, found)
  }

  says_who_finished = survey.finished is not none
  QuarterCounts {
    name: quarter.name,
    says_who_finished,
    by_question,
    report: Report.new(quarter, findings),
  }
}

spec fn is_added(before: Counted?, after: Counted?, response: Response?) -> Bool {
  was = before else return after is none
  now = after else return false
  identical(now.question, was.question) and every measure: Measure {
    measure.in_tally(now.tally)
      == measure.in_tally(was.tally) + Int(response is some(one) and measure.counts(one))
  }
}

fn add_person(edit by_question: Map<Text, Counted>, found: Map<Text, Response>) {
  claim every id: Text {
    is_added((old by_question).get(id), by_question.get(id), found.get(id))
  }

  for id, response in found {
    invariant every key: Text {
      is_added(
        (old by_question).get(key),
        by_question.get(key),
        if _rest.has(key) { none } else { found.get(key) },
      )
    }

    edit counted = by_question.get(id) else panic("each response is to a question")
    counted.tally.add(response)
  }
}

// Returns the table, with its header row.
pub fn compare(quarters: [QuarterCounts]) -> List<List<Text>> {
  // Each quarter's counts are under its name, in one row for each question and choice.
  claim result.size > 0 and is_header(result[0], quarters)
  claim any listed: List<Line> {
    are_lines(listed, quarters) and result.size == 1 + listed.size and every index, line in listed {
      is_row(result[1 + index], line.question, line.measure, quarters)
    }
  }

  var rows: List<List<Text>> = [header_row(quarters)]
  rows.append(lines_for(quarters).map(line => line.row(quarters)))
  rows
}

fn header_row(quarters: [QuarterCounts]) -> List<Text> {
  claim is_header(result, quarters)

  var header = copy first_columns
  for quarter in quarters { header.append([quarter.name, "{quarter.name} %"]) }
  header
}

fn lines_for(quarters: [QuarterCounts]) -> List<Line> {
  claim are_lines(result, quarters)

  by_id = versions_by_id(quarters)
  var lines = List<Line>()
  for question, versions in by_id {
    invariant has_no_repeats(lines)
    invariant every line in lines {
      not _rest.has(line.question) and is_offered(line.question, line.measure, quarters)
    }

    invariant every id: Text, measure: Measure {
      if is_offered(id, measure, quarters) and not _rest.has(id) {
        any line in lines { line.is_for(id, measure) }
      }
    }

    tells_quitters =
      quarters.any(quarter => quarter.says_who_finished and quarter.by_question.has(question))
    lines.append(measures(versions, tells_quitters).map(measure => Line { question, measure }))
  }

  lines
}

fn Line.row(self, quarters: [QuarterCounts]) -> List<Text> {
  claim is_row(result, @question, @measure, quarters)

  var row = @measure.first_cells(@question)
  for quarter in quarters { row.append(quarter.cells(@question, @measure)) }

  row
}

// Returns each question as each quarter asked it.
pub fn versions_by_id(quarters: [QuarterCounts]) -> Map<Text, List<Question>> {
  claim every id: Text, question: Question {
    has_version(result, id, question) == is_version(question, id, quarters)
  }

  claim every _, listed in result { listed.size > 0 }

  var versions = Map<Text, List<Question>>()
  for index, quarter in quarters {
    invariant every id: Text, question: Question {
      has_version(versions, id, question) == is_version(question, id, quarters[..index])
    }

    add_versions(edit versions, quarter)
  }

  versions
}

fn add_versions(edit versions: Map<Text, List<Question>>, quarter: QuarterCounts) {
  claim every id: Text, question: Question {
    has_version(versions, id, question)
      == (has_version(old versions, id, question) or quarter.asked(id, question))
  }

  for id, counted in quarter.by_question {
    invariant every key: Text, question: Question {
      has_version(versions, key, question)
        == (has_version(old versions, key, question)
          or (quarter.asked(key, question) and not _rest.has(key)))
    }

    versions.get_or_insert(id, []).push(counted.question)
  }
}

fn measures(versions: [Question], tells_quitters: Bool) -> List<Measure> {
  proved require versions.size > 0
  claim every measure in result {
    any version in versions { measure.is_offered_by(version, tells_quitters) }
  }

  claim every measure: Measure {
    if any version in versions { measure.is_offered_by(version, tells_quitters) } {
      any one in result { one.is_same(measure) }
    }
  }

  claim every i in 0..result.size {
    every j in 0..i { not result[j].is_same(result[i]) }
  }

  var found: List<Measure> = [:base]
  for id, label in last_labels(versions) { found.push(:choice(id, label)) }
  if versions.any(version => version.allows_write_in()) { found.push(:write_in) }
  found + status_measures(tells_quitters)
}

fn status_measures(tells_quitters: Bool) -> List<Measure> {
  claim every measure: Measure {
    result.has(measure)
      == (measure is :status(status) and (tells_quitters or status is not :not_reached))
  }

  claim result.all_distinct(measure => measure)

  var found = List<Measure>()
  for status in Status.all {
    if tells_quitters or status is not :not_reached { found.push(:status(status)) }
  }

  found
}

// Each choice gets its first label in the last version that offers it.
fn last_labels(versions: [Question]) -> Map<Text, Text> {
  claim every id: Text {
    result.has(id) == any version in versions { version.choices.has(id) }
  }

  var labels = Map<Text, Text>()
  for version in versions {
    for id, choice in version.choices { labels[id] = choice.first_label() }
  }

  labels
}

fn Measure.first_cells(self, question: Str) -> List<Text> {
  match self {
    :base => [question, "base", "", ""]
    :choice(id, label) => [question, "choice", id, label]
    :write_in => [question, "write_in", "", ""]
    :status(status) => [question, status.name, "", ""]
  }
}

// Returns a count and its share of the base. What wasn't asked or offered is blank, and not zero.
fn QuarterCounts.cells(self, question_id: Str, measure: Measure) -> List<Text> {
  claim result is [number, share] and @is_shown_as(question_id, measure, number, share)

  Counted { question, tally } = @by_question.get(question_id) else return ["", ""]
  match measure {
    :base => ["{tally.base}", ""]
    :choice(id, _) if question.choices.has(id) => with_share(tally.with_choice(id), tally.base)
    :write_in if question.allows_write_in() => with_share(tally.write_ins, tally.base)
    :choice(_, _) | :write_in => ["", ""]
    :status(:not_reached) if not @says_who_finished => ["", ""]
    :status(status) if status.is_in_base => with_share(tally.with_status(status), tally.base)
    :status(status) => ["{tally.with_status(status)}", ""]
  }
}

fn with_share(people: Int, base: Int) -> List<Text> { ["{people}", percent(people, base)] }

fn percent(part: Int, whole: Int) -> Text {
  claim is_percent(result, part, whole)

  if whole == 0 { return "" }
  tenths = part.mul_div(1000, whole, :half_up) else panic("a part is no more than the whole")
  "{tenths / 10}.{tenths % 10}"
}

expect [percent(0, 0), percent(0, 3), percent(2, 3), percent(1, 16), percent(3, 3)]
  == ["", "0.0", "66.7", "6.3", "100.0"]
