// Compares the exports that follow one questionnaire. Each finds its own columns, so a header could
// otherwise mean one question in the first and another in the next.
import ./for_claims
import ./headings { Heading }
import ./layouts { Mapping }
import ./questionnaires { Header, Positive, Questionnaire }
import ./targets { Target }

// An export's file and columns, with the keys of each of its headings.
type Member { file: Text, mapping: Mapping, keys: Set<List<Text>> }
  claim every key: List<Text> { @keys.has(key) == has_heading(@mapping.headings, key) }

pub type Series { targets: List<Target>, earlier: List<Member> = [] }
  claim every member in @earlier { member.mapping.is_for(@targets) }

spec fn has_heading(found: [Heading], keys: List<Text>) -> Bool {
  any heading in found { heading.keys == keys }
}

spec fn heading_for(target: Target, found: [Heading]) -> Heading? {
  found.get(try target.column_in(found))
}

// Whether the heading that's read in one export is passed over, for a different one, in the other.
spec fn passes_over(target: Target, one: [Heading], other: [Heading]) -> Bool {
  read = heading_for(target, one) else return false
  instead = heading_for(target, other) else return false
  instead.keys != read.keys and has_heading(other, read.keys)
}

spec fn clashes(target: Target, a: Mapping, b: Mapping) -> Bool {
  opaque
  passes_over(target, a.headings, b.headings)
    or passes_over(target, b.headings, a.headings)
    or (target.occurrence is not none
      and for_claims.columns_headed(target.header, a.headings) is some(in_a)
      and for_claims.columns_headed(target.header, b.headings) is some(in_b)
      and in_a.size != in_b.size)
}

spec fn Series.seeks(self, header: Header, occurrence: Positive?) -> Bool {
  any target in @targets { target.header == header and target.occurrence == occurrence }
}

pub fn Series.new(survey: Questionnaire) -> Series {
  // Each question is compared, and so are the ids and `finished`.
  claim every question in survey.questions { result.seeks(question.header, question.occurrence) }
  claim if survey.respondent is some(header) { result.seeks(header, none) }
  claim if survey.finished is some(finished) { result.seeks(finished.header, none) }

  Series { targets: targets.of(survey) }
}

// Adds an export, given its columns, or fails if it clashes with an earlier one.
pub fn Series.add(edit self, file: Str, mapping: Mapping) {
  require mapping.is_for(@targets)

  // An export is refused exactly if it clashes with any export before it.
  claim succeeds == every target in @targets {
    every other in old @earlier { not clashes(target, mapping, other.mapping) }
  }

  // No export is forgotten.
  claim @targets == old @targets
  claim if succeeds {
    @earlier.last() is some(last)
      and identical(last.mapping, mapping)
      and identical(@earlier, old @earlier + [last])
  }

  member = Member.new(file, mapping)
  for other in @earlier {
    for index, target in @targets {
      invariant every done in 0..index { not clashes(@targets[done], mapping, other.mapping) }

      reason = member.clash_with(other, index) else continue
      fail target.problem(
        "{reason}. If that's right, name a questionnaire between the two, even the same one"
      )
    }
  }

  @earlier.push(member)
}

fn Member.new(file: Str, mapping: Mapping) -> Member {
  claim identical(result.mapping, mapping)

  Member { file, mapping, keys: Set.of(mapping.headings.map(heading => copy heading.keys)) }
}

// Returns why a target may not be the same thing in the two exports, or none.
fn Member.clash_with(self, other: Member, index: Int) -> Text? {
  claim every target: Target {
    if @mapping.placements[index].target == target
        and other.mapping.placements[index].target == target {
      (result is not none) == clashes(target, @mapping, other.mapping)
    }
  }

  ours = @mapping.placements[index]
  theirs = other.mapping.placements[index]
  here = @mapping.headings[ours.column]
  there = other.mapping.headings[theirs.column]
  if here.keys != there.keys and (@keys.has(there.keys) or other.keys.has(here.keys)) {
    has_both = if @keys.has(there.keys) { @file } else { other.file }
    return "it reads \"{here.text()}\" here and \"{there.text()}\" in {other.file},"
      + " but {has_both} has both headings"
  }

  among = try ours.among
  among_there = try theirs.among
  if among == among_there { return none }
  "its occurrence picks among {among.with_noun("column", "columns")} here"
    + " and {among_there} in {other.file}"
}
