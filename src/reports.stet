// A quarter's lines on standard error, which are the same for `answers` and `counts`.
import ./lookalikes { Look, Lookalikes, Warning }
import ./quarters { Quarter }
import ./questionnaires { Questionnaire }
import ./responses { Response, Status }

// How many cells have each status, in the order of `Status.all`.
pub type Totals = List<Int>

// What has been found so far in a quarter's responses.
pub type Findings { by_status: Totals, pub readonly alike: Lookalikes }

pub data Report {
  quarter: Text,
  people: Int,  // This and `unfinished` include those whom --finished-only leaves out.
  unfinished: Int,
  by_status: Totals,
  warnings: List<Warning>,
  blank_rows: Int,
}

pub fn Findings.new() -> Findings {
  Findings { by_status: List.filled(Status.all.size, 0), alike: Lookalikes.new() }
}

// Adds one person, given their responses by question id.
pub fn Findings.add(edit self, survey: Questionnaire, found: Map<Text, Response>) {
  claim every index: Int, look: Look {
    @alike.people(index, look)
      == (old self).alike.people(index, look)
        + Int(lookalikes.describes(survey, index, look, found))
  }

  for _, response in found { @by_status[Int(response.status())] += 1 }

  // Most people type nothing, and this is quicker than looking up each question.
  if found.any((_, response) => response.answer() is some(split) and split.write_in is not none) {
    @alike.add(survey, found)
  }
}

pub fn Report.new(quarter: Quarter, findings: Findings) -> Report {
  // Those who were left out didn't finish, and are still counted.
  claim result.people == quarter.left_out + quarter.respondents.size
  claim result.unfinished
    == quarter.left_out + quarter.respondents.count(person => not person.has_finished)

  claim findings.alike.are_warned_of(result.warnings, quarter.questionnaire)

  Report {
    quarter: quarter.name,
    people: quarter.left_out + quarter.respondents.size,
    unfinished: quarter.left_out + quarter.respondents.count(person => not person.has_finished),
    by_status: findings.by_status,
    warnings: findings.alike.warnings(quarter.questionnaire),
    blank_rows: quarter.respondents.count(person => person.is_blank_row),
  }
}

pub fn Report.lines(self) -> List<Text> {
  var lines = List<Text>()
  if @unfinished > 0 { lines.push("{@unfinished} of {@people} didn't finish") }

  flags = Status.all.filter(status => status.is_flagged and @by_status[Int(status)] > 0)
  totals = flags.map(status => "{@by_status[Int(status)]} {status.name}")
  if not totals.is_empty() { lines.push("flagged {totals.join(", ")}") }

  lines.append(@warnings.map(warning => describe(warning)))
  if @blank_rows > 0 { lines.push("blank rows counted as people: {@blank_rows}") }

  lines.map(line => "{@quarter}: {line}")
}

fn describe(warning: Warning) -> Text {
  like = match warning.look {
    :choice(id) => "choice \"{id}\""
    :joined => "choices joined by \";\""
  }

  "question \"{warning.question}\": write-ins that look like {like}: {warning.people}"
}
