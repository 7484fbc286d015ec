// Counts the responses to one question in one quarter.
import ./responses { Response, Status }

pub type Tally {
  by_status: Map<Status, Int> = Map(),
  by_choice: Map<Text, Int> = Map(),
  pub readonly base: Int = 0,  // how many people were shown the question
  pub readonly write_ins: Int = 0,
}
  // Everyone in the base is accounted for, once.
  claim @base
    == total(@by_status, :answered)
      + total(@by_status, :skipped)
      + total(@by_status, :ambiguous)
      + total(@by_status, :unrecognized)

  // No choice has more people than answered the question.
  claim every id: Text { (@by_choice.get(id) else 0) <= total(@by_status, :answered) }

spec fn total(by_status: Map<Status, Int>, status: Status) -> Int { by_status.get(status) else 0 }

pub fn Tally.new() -> Tally { Tally {} }

pub fn Tally.with_status(self, status: Status) -> Int { @by_status.get(status) else 0 }
pub fn Tally.with_choice(self, id: Str) -> Int { @by_choice.get(id) else 0 }

pub fn Tally.add(edit self, response: Response) {
  // The base counts those who were shown the question, and nobody else.
  claim @base == old @base + if response.shown is :yes { 1 } else { 0 }

  // A choice counts those of them whose cell has just one split, with that choice in it.
  claim every id: Text {
    if response.shown is :yes and response.content is :clear(split) and split.choices.has(id) {
      @with_choice(id) == (old self).with_choice(id) + 1
    } else {
      @with_choice(id) == (old self).with_choice(id)
    }
  }

  // The write-ins count those of them whose one split has a write-in.
  claim @write_ins
    == old @write_ins + Int(
      response.shown is :yes and response.content is :clear(split) and split.write_in is not none
    )

  // Everyone is counted under their own status, and under no other.
  claim every one: Status {
    @with_status(one) == (old self).with_status(one) + Int(response.status() == one)
  }

  // A flagged cell adds to no choice's count, or to the write-ins.
  claim if response.status().is_flagged {
    identical(@by_choice, old @by_choice) and @write_ins == old @write_ins
  }

  status = response.status()
  @by_status.get_or_insert(status, 0) += 1
  if status.is_in_base { @base += 1 }

  answer = response.answer() else return
  for id in answer.choices { @by_choice.get_or_insert(id, 0) += 1 }
  if answer.write_in is not none { @write_ins += 1 }
}
