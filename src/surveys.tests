// Builds the questionnaires that tests use. These types are kept apart from the program's own, so
// that a change to what it reads makes the tests fail.
import json { Json, RawJson }

// A field that's none is left out of the JSON.
pub data Survey is Json {
  header_rows: Int,
  respondent: List<Text>? = none,
  finished: Finished? = none,
  separator: Text? = none,
  questions: List<Question>,
}

pub data Finished is Json { header: List<Text>, yes: List<Text>? = none, no: List<Text>? = none }

pub type Kind = single | multiple | text

pub data Question is Json {
  id: Text,
  header: List<Text>,
  occurrence: Int? = none,
  kind: Kind,
  choices: RawJson? = none,
  write_in: Bool? = none,
  shown_if: Rule? = none,
  same_page: Bool? = none,
}

pub type Rule =
  | chose(Chose)
  | answered(Text)
  | wrote_in(Text)
  | all(List<Rule>)
  | any(List<Rule>)
  | negated(Rule)

pub data Chose { question: Text, any_of: List<Text> }

pub Rule is Json { negated as "not" }

pub fn Survey.new(
  questions: [Question],
  header_rows: Int = 1,
  respondent: Str? = "ID",
  separator: Str? = none,
) -> Survey {
  header: List<Text>? = if respondent is some(cell) { [cell] } else { none }
  Survey { header_rows, respondent: header, separator, questions }
}

const true_or_false = Finished { header: ["Finished"], yes: ["True"], no: ["False"] }

pub fn Survey.with_finished(self, finished: Finished = true_or_false) -> Survey {
  Survey { ..self, finished }
}

pub fn Survey.json(self) -> Text {
  json.encode_deep(self) catch _ { panic("no test has a rule that deep") }
}

// `choices` is in JSON. The question's header is its id, unless it's given one.
pub fn Question.new(
  id: Str,
  kind: Kind,
  choices: Str? = none,
  write_in: Bool? = none,
  shown_if: Rule? = none,
  same_page: Bool? = none,
  header: List<Text>? = none,
  occurrence: Int? = none,
) -> Question {
  Question {
    id,
    header: header else [id],
    occurrence,
    kind,
    choices: choices.map(text => RawJson.read_json(text) else panic("choices are in JSON")),
    write_in,
    shown_if,
    same_page,
  }
}

pub fn chose(question: Str, any_of: [Text]) -> Rule { :chose(Chose { question, any_of }) }

// With `needs`, the question is for those who said yes to that one.
pub fn yes_or_no(id: Str, needs: Str? = none) -> Question {
  shown_if = needs.map(other => chose(other, ["yes"]))
  Question(id, :single, `{"yes": "Yes", "no": "No"}`, shown_if: shown_if)
}

// Several subjects' tests share these.
pub const web_or_mobile = `{"web": "Website", "mobile": ["Mobile app", "Phone app"]}`
const usual_choices = `{"search": "Search", "reports": "Reports", "dk": "Don't know"}`
pub const usage = Question("use", :multiple, usual_choices, write_in: true)
pub const happy_poll = Survey([yes_or_no("happy")]).with_finished()
