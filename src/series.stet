// Compares the exports that follow one questionnaire. Each finds its own columns, so a header could
// otherwise mean one question in the first and another in the next.
import ./headings { Heading }
import ./layouts { columns_headed, pick }
import ./questionnaires { Header, Invalid, Positive, Question, Questionnaire }

// Something that has a column: a question, the ids or `finished`.
data Target { subject: Text, header: Header, occurrence: Positive? = none }

// A target's column, and how many its occurrence picked among, if it has one.
data Reading { column: Int, among: Int? }

type Export {
  file: Text,
  found: List<Heading>,
  keys: Set<List<Text>>,    // those of each heading
  readings: List<Reading>,  // one for each target
}
  claim every key: List<Text> { @keys.has(key) == has_heading(@found, key) }

pub type Series { targets: List<Target>, earlier: List<Export> = [] }
  claim every export in @earlier { export.is_for(@targets) }

spec fn has_heading(found: [Heading], keys: List<Text>) -> Bool {
  any heading in found { heading.keys == keys }
}

spec fn Target.is_read_as(self, reading: Reading, found: [Heading]) -> Bool {
  0 <= reading.column < found.size
    and pick(@header, @occurrence, found) == reading.column
    and if @occurrence is none {
      reading.among is none
    } else {
      columns_headed(@header, found) is some(columns) and reading.among == columns.size
    }
}

spec fn Export.is_for(self, targets: [Target]) -> Bool {
  @readings.size == targets.size
    and every index, target in targets { target.is_read_as(@readings[index], @found) }
}

spec fn Target.heading_in(self, found: [Heading]) -> Heading? {
  found.get(try pick(@header, @occurrence, found))
}

// Whether the heading that's read in one export is passed over, for a different one, in the other.
spec fn Target.passes_over(self, one: [Heading], other: [Heading]) -> Bool {
  read = @heading_in(one) else return false
  instead = @heading_in(other) else return false
  instead.keys != read.keys and has_heading(other, read.keys)
}

spec fn Target.clashes(self, a: [Heading], b: [Heading]) -> Bool {
  opaque
  @passes_over(a, b)
    or @passes_over(b, a)
    or (@occurrence is not none
      and columns_headed(@header, a) is some(in_a)
      and columns_headed(@header, b) is some(in_b)
      and in_a.size != in_b.size)
}

spec fn Series.seeks(self, header: Header, occurrence: Positive?) -> Bool {
  any target in @targets { target.header == header and target.occurrence == occurrence }
}

pub fn Series.new(survey: Questionnaire) -> Series {
  // Each question is compared, and so are the ids and `finished`.
  claim every question in survey.questions { result.seeks(question.header, question.occurrence) }
  claim if survey.respondent is some(header) { result.seeks(header, none) }
  claim if survey.finished is some(finished) { result.seeks(finished.header, none) }

  var targets = List<Target>()
  if survey.respondent is some(header) {
    targets.push(Target { subject: "the respondent's id", header })
  }

  if survey.finished is some(finished) {
    targets.push(Target { subject: `"finished"`, header: finished.header })
  }

  for Question { id, header, occurrence, .. } in survey.questions {
    targets.push(Target { subject: "question \"{id}\"", header, occurrence })
  }

  Series { targets }
}

// Adds an export, given its headings, or fails if it clashes with an earlier one.
pub fn Series.add(edit self, file: Str, found: [Heading]) {
  // An export is refused exactly if it lacks a column, or clashes with any export before it.
  claim succeeds == every target in @targets {
    pick(target.header, target.occurrence, found) is not none
      and every other in old @earlier { not target.clashes(found, other.found) }
  }

  // No export is forgotten.
  claim @targets == old @targets
  claim if succeeds {
    @earlier.last() is some(last)
      and identical(last.found[..], found)
      and identical(@earlier, old @earlier + [last])
  }

  export = Export.new(file, found, @targets)
  for at, other in @earlier {
    invariant every done in 0..at {
      every target in @targets { not target.clashes(found, @earlier[done].found) }
    }

    for index, target in @targets {
      invariant every done in 0..index { not @targets[done].clashes(found, other.found) }

      reason = export.clash_with(other, index) else continue
      message = "{target.subject}: {reason}."
        + " If that's right, name a questionnaire between the two, even the same one"
      fail Invalid { message }
    }
  }

  @earlier.push(export)
}

fn Export.new(file: Str, found: [Heading], targets: [Target]) -> Export {
  claim fails == any target in targets { pick(target.header, target.occurrence, found) is none }
  claim if succeeds {
    identical(result.found[..], found) and result.is_for(targets)
  }

  readings = targets.map(target => Reading {
    column: layouts.find_column(target.subject, target.header, target.occurrence, found),
    among: target.occurrence.map(_ => headings.find(target.header, found).size),
  })

  Export { file, found, keys: Set.of(found.map(heading => copy heading.keys)), readings }
}

// Returns why a target may not be the same thing in the two exports, or none.
fn Export.clash_with(self, other: Export, index: Int) -> Text? {
  claim every target: Target {
    if target.is_read_as(@readings[index], @found)
        and target.is_read_as(other.readings[index], other.found) {
      (result is not none) == target.clashes(@found, other.found)
    }
  }

  here = @found[@readings[index].column]
  there = other.found[other.readings[index].column]
  if here.keys != there.keys and (@keys.has(there.keys) or other.keys.has(here.keys)) {
    has_both = if @keys.has(there.keys) { @file } else { other.file }
    return "it reads \"{here.text()}\" here and \"{there.text()}\" in {other.file},"
      + " but {has_both} has both headings"
  }

  among = try @readings[index].among
  among_there = try other.readings[index].among
  if among == among_there { return none }
  "its occurrence picks among {among.with_noun("column", "columns")} here"
    + " and {among_there} in {other.file}"
}
