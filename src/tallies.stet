// Counts the responses to one question in one quarter.
import ./responses { Response, Status }

pub type Tally {
  by_status: Map<Status, Int> = Map(),
  by_choice: Map<Text, Int> = Map(),
  pub readonly base: Int = 0,  // how many people were shown the question
  pub readonly write_ins: Int = 0,
}

pub fn Tally.new() -> Tally { Tally {} }

pub fn Tally.with_status(self, status: Status) -> Int { @by_status.get(status) else 0 }
pub fn Tally.with_choice(self, id: Str) -> Int { @by_choice.get(id) else 0 }

pub fn Tally.add(edit self, response: Response) {
  status = response.status()
  @by_status.increment(status)
  if status.is_in_base { @base += 1 }

  answer = response.answer() else return
  for id in answer.choices { @by_choice.increment(id) }
  if answer.write_in is not none { @write_ins += 1 }
}
