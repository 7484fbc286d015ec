// What is known about one person and one question.
import ./splitting { Split }

// A rule's outcome is `maybe` if it depends on a cell that couldn't be read for certain.
pub type Truth = no | maybe | yes

pub fn Truth.of(is_true: Bool) -> Truth {
  if is_true { :yes } else { :no }
}

pub table both(first: Truth, second: Truth) -> Truth {
  :no  | _    => :no
  _    | :no  => :no
  :yes | :yes => :yes
  _    | _    => :maybe
}

pub table either(first: Truth, second: Truth) -> Truth {
  :yes | _    => :yes
  _    | :yes => :yes
  :no  | :no  => :no
  _    | _    => :maybe
}

pub table opposite(truth: Truth) -> Truth {
  :no    => :yes
  :maybe => :maybe
  :yes   => :no
}

// What a cell holds.
pub type Content =
  | blank
  | clear(Split)
  | ambiguous(splits: List<Split>, has_more: Bool)
  | unrecognized

pub data Response { shown: Truth, content: Content }

pub table Status | is_in_base: Bool | is_flagged: Bool {
  answered       | true             | false
  skipped        | true             | false
  ambiguous      | true             | true
  unrecognized   | true             | true
  not_shown      | false            | false
  stray          | false            | true
  maybe_shown    | false            | true
}

table status_of(shown: Truth, content: Content) -> Status {
  :yes   | :clear(_)        => :answered
  :yes   | :blank           => :skipped
  :yes   | :ambiguous(_, _) => :ambiguous
  :yes   | :unrecognized    => :unrecognized
  :no    | :blank           => :not_shown
  :no    | _                => :stray
  :maybe | _                => :maybe_shown
}

pub fn Response.status(self) -> Status {
  // A question that was skipped is never confused with one that wasn't seen.
  claim (result is :skipped) == (@shown is :yes and @content is :blank)
  claim (result is :not_shown) == (@shown is :no and @content is :blank)

  // An ambiguous cell is flagged, whether or not its question was shown.
  claim if @content is :ambiguous(_, _) { result.is_flagged }

  status_of(@shown, @content)
}

// Returns the answer, if it's one that counts.
pub fn Response.answer(self) -> read Split? {
  if @shown is :yes and @content is :clear(split) { split } else { none }
}
