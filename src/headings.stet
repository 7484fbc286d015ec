// Turns stacked header rows into one heading for each column, and finds a header among them.
import unicode

// The header cells that apply to one column, from the top down. `parts` leaves out the blank ones.
pub type Heading {
  cells: List<Text>,
  pub readonly parts: List<Text>,
  pub readonly keys: List<Text>,
  // the column's own cell in the last header row, as it's in the file
  pub readonly last_cell: Text,
}
  claim @parts == @cells.filter(cell => not cell.is_empty()) and @keys == keys_of(@parts)

fn Heading.new(take cells: List<Text>, last_cell: Str) -> Heading {
  parts = cells.filter(cell => not cell.is_empty())
  Heading { cells, keys: keys_of(parts), parts, last_cell }
}

pub fn Heading.text(self) -> Text { @parts.join(" > ") }

// A merged cell is exported as its text and then blanks. So a blank continues the cell to its left,
// if the two columns agree above it and there's a header below it.
spec fn is_unmerged(cells: [Text], own: [Text], left: [Text]) -> Bool {
  cells.size == own.size == left.size and every level in 0..own.size {
    cells[level]
      == if own[level].is_empty()
          and (every above in 0..level { key_of(cells[above]) == key_of(left[above]) })
          and (any below in level + 1..own.size { not own[below].is_empty() }) {
            left[level]
          } else {
            own[level]
          }
  }
}

pub fn unstack(rows: [List<Text>]) -> List<Heading> {
  // Each column has its own header cells, and those that are merged over it from the left.
  claim every row in rows { row.size <= result.size }
  claim result.size == 0 or any row in rows { row.size == result.size }
  claim every column, heading in result {
    if column == 0 {
      heading.cells == own_cells(rows, 0)
    } else {
      is_unmerged(heading.cells, own_cells(rows, column), result[column - 1].cells)
    }
  }

  claim every column, heading in result {
    rows.last() is some(row) and heading.last_cell == (row.get(column) else "")
  }

  width = rows.map(row => row.size).max() else 0
  var found = List<Heading>()
  for column in 0..width {
    var cells = own_cells(rows, column)
    if found.last() is some(left) { unmerge(edit cells, left.cells) }
    found.push(Heading.new(cells, rows[rows.size - 1].get(column) else ""))
  }

  found
}

// Some tools leave the last blanks off a header row.
fn own_cells(rows: [List<Text>], column: Int) -> List<Text> {
  claim result.size == rows.size
  claim every level, row in rows { result[level] == tidy(row.get(column) else "") }

  rows.map(row => tidy(row.get(column) else ""))
}

fn unmerge(edit cells: List<Text>, left: [Text]) {
  require cells.size == left.size
  claim is_unmerged(cells, old cells, left)

  lowest = cells.find_last_where(cell => not cell.is_empty()) else 0
  for level in 0..lowest {
    if cells[level].is_empty() { cells[level] = left[level] }
    if key_of(cells[level]) != key_of(left[level]) { break }
  }
}

spec fn is_subsequence(wanted: [Text], keys: [Text]) -> Bool {
  decreases keys.size

  last = wanted.last() else return true
  if keys.size == 0 { return false }
  rest = keys[..keys.size - 1]
  is_subsequence(wanted, rest)
    or (keys[keys.size - 1] == last and is_subsequence(wanted[..wanted.size - 1], rest))
}

// A whole heading wins over part of another.
spec fn is_headed(heading: Heading, wanted: [Text], headings: [Heading]) -> Bool {
  if any other in headings { other.keys == wanted } {
    heading.keys == wanted
  } else {
    is_subsequence(wanted, heading.keys)
  }
}

// Whether these are just the columns that are so headed, from left to right.
spec fn are_columns(columns: [Int], wanted: [Text], headings: [Heading]) -> Bool {
  (every column in columns { 0 <= column < headings.size })
    and (every column, heading in headings {
      columns.has(column) == is_headed(heading, wanted, headings)
    })
    and every i in 1..columns.size { columns[i - 1] < columns[i] }
}

// Returns the columns whose whole heading is `header`. If there are none, it returns those that
// have its parts in order, among others.
pub fn find(header: [Text], headings: [Heading]) -> List<Int> {
  claim are_columns(result, keys_of(header), headings)

  wanted = keys_of(header)
  var whole = List<Int>(), partial = List<Int>()
  for column, heading in headings {
    if heading.keys == wanted { whole.push(column) }
    if has_in_order(heading.keys, wanted) { partial.push(column) }
  }

  if whole.is_empty() { partial } else { whole }
}

fn has_in_order(keys: [Text], wanted: [Text]) -> Bool {
  claim result == is_subsequence(wanted, keys)

  var matched = 0
  for index, part in keys {
    invariant every size in 0..=wanted.size {
      is_subsequence(wanted[..size], keys[..index]) == (size <= matched)
    }

    if wanted.get(matched) == part { matched += 1 }
  }

  matched == wanted.size
}

pub fn lists(header: [Text], cell: Str) -> Bool { keys_of(header).has(key_of(cell)) }

// Leaves one space between words, and none of the zero-width ones, which `unicode.words` keeps.
fn tidy(cell: Str) -> Text {
  var visible = ""
  for char in cell.chars {
    if char.is_space() or not "{char}".is_blank() { visible.push_char(char) }
  }

  unicode.words(visible).join(" ")
}

// Header cells are only compared by their keys, so that case and spacing never matter.
pub fn key_of(cell: Str) -> Text { unicode.name_key(tidy(cell)) }
fn keys_of(parts: [Text]) -> List<Text> { parts.map(part => key_of(part)) }

// Returns a column's name in a spreadsheet: A to Z, then AA.
pub fn letter(column: Size) -> Text {
  last = Char('A' + u8(column % 26))
  if column < 26 { "{last}" } else { "{letter(column / 26 - 1)}{last}" }
}
