// What is known about one person and one question.
import ./splitting { Split }

// A rule's outcome is `maybe` if it depends on a cell that couldn't be read for certain.
pub type Truth = no | maybe | yes

pub fn Truth.of(is_true: Bool) -> Truth {
  if is_true { :yes } else { :no }
}

pub table both(first: Truth, second: Truth) -> Truth {
  :no  | _    => :no
  _    | :no  => :no
  :yes | :yes => :yes
  _    | _    => :maybe
}

pub type Several = List<Split> where it.size >= 2

// What a cell holds.
pub type Content = blank | clear(Split) | ambiguous(splits: Several, has_more: Bool) | unrecognized

// `had_quit` tells why a blank question wasn't shown: the person quit before its page.
pub data Response { shown: Truth, content: Content, had_quit: Bool = false }

pub table Status | is_in_base: Bool | is_flagged: Bool {
  answered       | true             | false
  skipped        | true             | false
  ambiguous      | true             | true
  unrecognized   | true             | true
  not_shown      | false            | false
  stray          | false            | true
  maybe_shown    | false            | true
  not_reached    | false            | false
}

// All but a clear answer or a sure blank is flagged, and so keeps its whole cell.
claim every status: Status {
  status.is_flagged == (status is not :answered | :skipped | :not_shown | :not_reached)
}

table status_of(shown: Truth, content: Content, had_quit: Bool) -> Status {
  :yes   | :clear(_)        | _     => :answered
  :yes   | :blank           | _     => :skipped
  :yes   | :ambiguous(_, _) | _     => :ambiguous
  :yes   | :unrecognized    | _     => :unrecognized
  :no    | :blank           | false => :not_shown
  :no    | :blank           | true  => :not_reached
  :no    | _                | _     => :stray
  :maybe | _                | _     => :maybe_shown
}

pub fn Response.status(self) -> Status {
  // A question that was skipped is never confused with one that wasn't seen.
  claim (result is :skipped) == (@shown is :yes and @content is :blank)
  claim (result is :not_shown) == (@shown is :no and @content is :blank and not @had_quit)
  claim (result is :not_reached) == (@shown is :no and @content is :blank and @had_quit)

  // An ambiguous cell is flagged, whether or not its question was shown.
  claim if @content is :ambiguous(_, _) { result.is_flagged }

  // Nobody is put in doubt without cause.
  claim (result is :maybe_shown) == (@shown is :maybe)

  status_of(@shown, @content, @had_quit)
}

// Returns the answer, if it's one that counts.
pub fn Response.answer(self) -> read Split? {
  if @shown is :yes and @content is :clear(split) { split } else { none }
}

// Whether someone with this response may really have given this answer, or none.
pub spec fn Response.may_mean(self, given: Split?) -> Bool {
  opaque
  answer = given else return @shown is not :yes or @content is :blank
  @shown is not :no and match @content {
    :blank => false
    :clear(split) => split == answer
    :ambiguous(splits, has_more) => has_more or any split in splits { split == answer }
    :unrecognized => true
  }
}

// Returns the response of someone who surely gave this answer, or none.
pub fn Response.sure(given: Split?) -> Response {
  Response { shown: :yes, content: if given is some(split) { :clear(split) } else { :blank } }
}

// Whether everything that the person may have meant is known.
pub fn Response.is_listed(self) -> Bool {
  @shown is :no or @content is :blank | :clear(_) | :ambiguous(_, false)
}

pub fn Response.has_several_readings(self) -> Bool {
  (@content is :ambiguous(_, false) and @shown is not :no)
    or (@content is :clear(_) and @shown is :maybe)
}

// Returns the answers that the person may have given, with none for no answer.
pub fn Response.readings(self) -> List<Split?> {
  proved require @is_listed()
  claim every reading in result { @may_mean(reading) }
  claim every given: Split? {
    if @may_mean(given) {
      any reading in result { reading == given }
    }
  }

  if @shown is :no or @content is :blank { return [none] }
  var found = List<Split?>()
  if @content is :clear(split) { found.push(split) }
  if @content is :ambiguous(splits, _) { found = splits.map(split => some(split)) }
  if @shown is :maybe { found.push(none) }
  found
}
