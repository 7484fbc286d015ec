// Turns a response into tidy records: one for each choice and write-in, or else one that says why
// there's none.
import json
import ./questionnaires { Question }
import ./responses { Content, Response, Status }
import ./splitting { Split }

pub const header: List<Text> = [
  "quarter", "respondent", "question", "status", "choice", "label", "write_in", "cell", "splits",
]

// Only a flagged record has `cell`, and only one with an ambiguous cell has `splits`.
pub data Record {
  status: Status,
  choice: Text = "",
  label: Text = "",
  write_in: Text = "",
  cell: Text = "",
  splits: Text = "",
}

pub fn Record.row(self, quarter: Str, respondent: Str, question: Str) -> List<Text> {
  [quarter, respondent, question, @status.name, @choice, @label, @write_in, @cell, @splits]
}

pub fn records(question: Question, response: Response, cell: Str) -> List<Record> {
  // No record passes off a flagged cell as an answer.
  claim every record in result { record.status == response.status() }
  claim if response.status().is_flagged {
    result is [only] and only.cell == cell and only.choice == "" and only.write_in == ""
  }

  // A blank cell has one record, with no choice and no write-in.
  claim if response.content is :blank {
    result is [only] and only.choice == "" and only.write_in == ""
  }

  // An answer has a record for each of its choices, in the questionnaire's order, and one for its
  // write-in, and no others.
  claim if response.shown is :yes and response.content is :clear(split) {
    picked = question.choices.entry_list().filter(entry => split.choices.has(entry.key))
    result.size == picked.size + Int(split.write_in is not none) and every index, entry in picked {
      result[index].choice == entry.key
        and entry.value.labels.first() == result[index].label
        and result[index].write_in == ""
    }
  }

  // An answer's write-in is its last record, unchanged, and isn't also a choice.
  claim if response.shown is :yes
      and response.content is :clear(split)
      and split.write_in is some(typed) {
    result.last() is some(record) and record.write_in == typed and record.choice == ""
  }

  status = response.status()
  if status.is_flagged {
    return [Record { status, cell, splits: list_splits(response.content) }]
  }

  answer = response.answer() else return [Record { status }]

  var found = List<Record>()
  for id, choice in question.choices {
    if answer.choices.has(id) {
      found.push(Record { status, choice: id, label: choice.first_label() })
    }
  }

  if answer.write_in is some(write_in) { found.push(Record { status, write_in }) }

  found
}

fn list_splits(content: Content) -> Text {
  :ambiguous(splits, has_more) = content else return ""
  listed = splits.map(split => describe(split)).join(" | ")
  if has_more { "{listed} | ..." } else { listed }
}

fn describe(split: Split) -> Text {
  var parts = split.choices.keys()
  if split.write_in is some(text) { parts.push(json.quote(text)) }
  parts.join(" + ")
}
