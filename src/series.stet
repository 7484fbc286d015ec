// Compares the exports that follow one questionnaire. Each finds its own columns, so a header could
// otherwise mean one question in the first and another in the next.
import ./exports
import ./headings { Heading }
import ./questionnaires { Header, Invalid, Positive, Question, Questionnaire }

// Something that has a column: a question, the ids or `finished`.
data Target { subject: Text, header: Header, occurrence: Positive? = none }

// A target's column, and how many its occurrence picked among, if it has one.
data Reading { column: Int, among: Int? }

type Export {
  file: Text,
  found: List<Heading>,
  keys: Set<List<Text>>,    // those of each heading
  readings: List<Reading>,  // one for each target
}

pub type Series { targets: List<Target>, earlier: List<Export> = [] }

pub fn Series.new(survey: Questionnaire) -> Series {
  var targets = List<Target>()
  if survey.respondent is some(header) {
    targets.push(Target { subject: "the respondent's id", header })
  }

  if survey.finished is some(finished) {
    targets.push(Target { subject: `"finished"`, header: finished.header })
  }

  for Question { id, header, occurrence, .. } in survey.questions {
    targets.push(Target { subject: "question \"{id}\"", header, occurrence })
  }

  Series { targets }
}

// Adds an export, given its headings, or fails if it clashes with an earlier one.
pub fn Series.add(edit self, file: Str, found: [Heading]) {
  export = Export.new(file, found, @targets)
  for other in @earlier {
    for index, target in @targets {
      reason = export.clash_with(other, index) else continue
      message = "{target.subject}: {reason}."
        + " If that's right, name a questionnaire between the two, even the same one"
      fail Invalid { message }
    }
  }

  @earlier.push(export)
}

fn Export.new(file: Str, found: [Heading], targets: [Target]) -> Export {
  readings = targets.map(target => Reading {
    column: exports.find_column(target.subject, target.header, target.occurrence, found),
    among: target.occurrence.map(_ => headings.find(target.header, found).size),
  })

  Export { file, found, keys: Set.of(found.map(heading => copy heading.keys)), readings }
}

// Returns why a target may not be the same thing in the two exports, or none.
fn Export.clash_with(self, other: Export, index: Int) -> Text? {
  here = @found[@readings[index].column]
  there = other.found[other.readings[index].column]
  if here.keys != there.keys and (@keys.has(there.keys) or other.keys.has(here.keys)) {
    has_both = if @keys.has(there.keys) { @file } else { other.file }
    return "it reads \"{here.text()}\" here and \"{there.text()}\" in {other.file},"
      + " but {has_both} has both headings"
  }

  among = try @readings[index].among
  among_there = try other.readings[index].among
  if among == among_there { return none }
  "its occurrence picks among {among.with_noun("column", "columns")} here"
    + " and {among_there} in {other.file}"
}
