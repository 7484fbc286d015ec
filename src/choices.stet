// A choice's labels. An export may have any of them, and the first is the one that's printed.
import json { Json }

pub data Choice { labels: List<Text> }

pub fn Choice.first_label(self) -> Str {
  @labels.first() else panic("a questionnaire with an empty list is refused")
}

pub spec fn share_no_label(choice_by_id: Map<Text, Choice>) -> Bool {
  every id, choice in choice_by_id {
    every other_id, other in choice_by_id {
      id == other_id or every label in choice.labels { not other.labels.has(label) }
    }
  }
}

// A questionnaire gives a choice one label, or a list of them.
pub type Written = one(Text) | several(List<Text>)

pub Written is Json { tag = :untagged }

pub Choice is StandIn {
  fn stand_in(self) -> Written { :several(@labels) }

  fn from_stand_in(take written: Written) -> Choice? {
    match take written {
      :one(label) => Choice { labels: [label] }
      :several(labels) => Choice { labels }
    }
  }
}
