// A quarter's lines on standard error, which are the same for `answers` and `counts`.
import ./lookalikes { Lookalikes, Warning }
import ./quarters { Quarter }
import ./questionnaires { Questionnaire }
import ./responses { Response, Status }

// What has been found so far in a quarter's responses.
pub type Findings { flags: Map<Status, Int>, pub readonly alike: Lookalikes }

pub data Report {
  quarter: Text,
  people: Int,  // This and `unfinished` include those whom --finished-only leaves out.
  unfinished: Int,
  flags: Map<Status, Int>,  // how many cells have each flagged status
  warnings: List<Warning>,
  blank_rows: Int,
}

pub fn Findings.new() -> Findings { Findings { flags: Map(), alike: Lookalikes.new() } }

// Adds one person, given their responses by question id.
pub fn Findings.add(edit self, survey: Questionnaire, found: Map<Text, Response>) {
  for _, response in found {
    status = response.status()
    if status.is_flagged { @flags.increment(status) }
  }

  @alike.add(survey, found)
}

pub fn Report.new(quarter: Quarter, findings: Findings) -> Report {
  // Those who were left out didn't finish, and are still counted.
  claim result.people == quarter.left_out + quarter.respondents.size
  claim result.unfinished
    == quarter.left_out + quarter.respondents.count(person => not person.has_finished)

  claim findings.alike.are_warned_of(result.warnings, quarter.questionnaire)

  Report {
    quarter: quarter.name,
    people: quarter.left_out + quarter.respondents.size,
    unfinished: quarter.left_out + quarter.respondents.count(person => not person.has_finished),
    flags: findings.flags,
    warnings: findings.alike.warnings(quarter.questionnaire),
    blank_rows: quarter.respondents.count(person => person.is_blank_row),
  }
}

pub fn Report.lines(self) -> List<Text> {
  var lines = List<Text>()
  if @unfinished > 0 { lines.push("{@unfinished} of {@people} didn't finish") }

  totals = Status.all.filter_map(status => @flags.get(status).map(cells => "{cells} {status.name}"))
  if not totals.is_empty() { lines.push("flagged {totals.join(", ")}") }

  lines.append(@warnings.map(warning => describe(warning)))
  if @blank_rows > 0 { lines.push("blank rows counted as people: {@blank_rows}") }

  lines.map(line => "{@quarter}: {line}")
}

fn describe(warning: Warning) -> Text {
  like = match warning.look {
    :choice(id) => "choice \"{id}\""
    :joined => "choices joined by \";\""
  }

  "question \"{warning.question}\": write-ins that look like {like}: {warning.people}"
}
