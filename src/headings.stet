// Turns stacked header rows into one heading for each column, and finds a header among them.
import unicode

// The header cells that apply to one column, from the top down, without the blank ones.
pub type Heading { pub readonly parts: List<Text>, keys: List<Text> }

// A merged cell is exported as its text and then blanks. So a blank continues the cell to its left,
// if the two columns agree above it and there's a header below it.
pub fn unstack(rows: [List<Text>]) -> List<Heading> {
  width = rows.map(row => row.size).max() else 0
  var found = List<Heading>(), left = List.filled(rows.size, Text())
  for column in 0..width {
    // Some tools leave the last blanks off a header row.
    var cells: List<Text> = rows.map(row => tidy(row.get(column) else ""))
    lowest = cells.find_last_where(cell => not cell.is_empty()) else 0
    for level in 0..lowest {
      if cells[level].is_empty() { cells[level] = left[level] }
      if cells[level] != left[level] { break }
    }

    parts = cells.filter(cell => not cell.is_empty())
    found.push(Heading { keys: parts.map(part => key(part)), parts })
    left = cells
  }

  found
}

// Returns the columns whose whole heading is `header`. If there are none, it returns those that
// have its parts in order, among others.
pub fn find(header: [Text], headings: [Heading]) -> List<Int> {
  wanted = header.map(part => key(part))
  var whole = List<Int>(), partial = List<Int>()
  for column, heading in headings {
    if heading.keys == wanted { whole.push(column) }
    if has_in_order(heading.keys, wanted) { partial.push(column) }
  }

  if whole.is_empty() { partial } else { whole }
}

fn has_in_order(keys: [Text], wanted: [Text]) -> Bool {
  var matched = 0
  for part in keys {
    if wanted.get(matched) == part { matched += 1 }
  }

  matched == wanted.size
}

fn tidy(cell: Str) -> Text { unicode.words(cell).join(" ") }
fn key(part: Str) -> Text { unicode.name_key(tidy(part)) }

// Returns a column's name in a spreadsheet: A to Z, then AA.
pub fn letter(column: Size) -> Text {
  last = Char('A' + u8(column % 26))
  if column < 26 { "{last}" } else { "{letter(column / 26 - 1)}{last}" }
}
