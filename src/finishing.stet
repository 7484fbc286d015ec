// The column of an export that says who finished, and what its values mean.
import ./headings
import ./questionnaires { Header, Invalid }

pub type Values = List<Text> where not it.is_empty(), "can't be empty"

// A questionnaire's `finished`, as it's written.
pub data Setting { header: Header, yes: Values? = none, no: Values? = none }

pub type Finished {
  pub readonly header: Header,
  by_key: Map<Text, Bool>,  // whether each listed value means that someone finished
  otherwise: Bool?,         // what every other value means, if a list was left out
}

pub fn Finished.new(setting: Setting) -> Finished {
  otherwise: Bool? = match (setting.yes, setting.no) {
    (none, none) => fail Invalid { message: `"finished" needs a "yes" list or a "no" list` }
    (none, some(_)) => true
    (some(_), none) => false
    (some(_), some(_)) => none
  }

  var by_key = Map<Text, Bool>()
  for value in setting.yes else [] { by_key[headings.key_of(value)] = true }
  for value in setting.no else [] {
    if by_key.get_or_insert(headings.key_of(value), false) {
      fail Invalid { message: "\"finished\" has \"{value}\" in both of its lists" }
    }
  }

  Finished { header: setting.header, by_key, otherwise }
}

// Whether the person with this cell finished, or none if its value is in neither of two lists.
pub fn Finished.read(self, cell: Str) -> Bool? {
  @by_key.get(headings.key_of(cell)) else @otherwise
}

// Whether a cell in the last header row looks like a respondent's.
pub fn Finished.is_misplaced(self, cell: Str) -> Bool {
  not cell.is_blank() and @by_key.has(headings.key_of(cell)) and not headings.lists(@header, cell)
}
