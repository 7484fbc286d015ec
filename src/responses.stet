// What is known about one person and one question.
import ./splitting { Split }

// The cases are in order of certainty.
pub type Truth = no | maybe | yes

pub fn Truth.of(is_true: Bool) -> Truth {
  if is_true { :yes } else { :no }
}

pub table both(first: Truth, second: Truth) -> Truth {
  :no  | _    => :no
  _    | :no  => :no
  :yes | :yes => :yes
  _    | _    => :maybe
}

pub table either(first: Truth, second: Truth) -> Truth {
  :yes | _    => :yes
  _    | :yes => :yes
  :no  | :no  => :no
  _    | _    => :maybe
}

pub table opposite(truth: Truth) -> Truth {
  :no    => :yes
  :maybe => :maybe
  :yes   => :no
}

// What a cell holds.
pub type Content =
  | blank
  | clear(Split)
  | ambiguous(splits: List<Split>, has_more: Bool)
  | unrecognized

pub data Response { shown: Truth, content: Content }

pub table Status | is_flagged: Bool {
  answered       | false
  skipped        | false
  ambiguous      | true
  unrecognized   | true
  not_shown      | false
  stray          | true
  maybe_shown    | true
}

table status_of(shown: Truth, content: Content) -> Status {
  :yes   | :clear(_)        => :answered
  :yes   | :blank           => :skipped
  :yes   | :ambiguous(_, _) => :ambiguous
  :yes   | :unrecognized    => :unrecognized
  :no    | :blank           => :not_shown
  :no    | _                => :stray
  :maybe | _                => :maybe_shown
}

pub fn Response.status(self) -> Status { status_of(@shown, @content) }

// Returns the answer, if it's one that counts.
pub fn Response.answer(self) -> read Split? {
  if @shown is :yes and @content is :clear(split) { split } else { none }
}
