// The program never runs these functions. Only claims and spec functions call them.
//
// A spec function can't suppose that the program's code returns, since code that builds a list
// could run out of memory. But to the prover, a function whose result is optional is none if it
// doesn't return. So each of these wraps one call in an optional, and a spec function asks whether
// that's `some`. See `stet doc PROVE-MORE.grows`.
import ./exports { Respondent }
import ./finishing { Finished }
import ./headings { Heading }
import ./layouts
import ./likeness { LikenessIndex }
import ./progress
import ./questionnaires { Header, Questionnaire }
import ./responses { Response }

pub fn columns_headed(header: Header, found: [Heading]) -> List<Int>? {
  headings.find(header, found)
}

pub fn has_answer(heading: Heading, questionnaire: Questionnaire, index: Int) -> Bool? {
  layouts.is_unlisted_answer(heading.last_cell, questionnaire, index)
}

pub fn has_value(heading: Heading, finished: Finished) -> Bool? {
  finished.is_misplaced(heading.last_cell)
}

pub fn choices_like(write_in: Str, index: LikenessIndex) -> Set<Text>? {
  index.resembled_by(write_in)
}

pub fn responses_of(person: Respondent, survey: Questionnaire) -> Map<Text, Response>? {
  progress.responses_of(person, survey)
}
