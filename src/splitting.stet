// Splits a cell of comma-joined choices, whose labels may have commas of their own.
//
// A cell is cut into pieces at every separator. A split covers those pieces with choices, none of
// them twice, and at most one write-in. The valid splits are those whose write-in starts latest, so
// text is a write-in only if the choices can't account for it.
part split_rules, proofs/labels

// One way to read a cell. `choices` holds their ids.
pub data Split { choices: Set<Text> = Set(), write_in: Text? = none }

pub type Separator = Text where not it.is_empty(), "can't be empty"

// What one question's cells can be made of.
pub type Splitter {
  id_by_label: Map<Text, Text>,
  allows_write_in: Bool,
  separator: Separator?,  // With none, it's a comma, with or without a space after it.
  most_pieces: Int,       // No label has more pieces than this.
}
  claim every label, _ in @id_by_label { marks_in(label, @separator) < @most_pieces }

// A range of bytes in a cell.
data Span { start: Int, end: Int }

// A choice whose label runs from some piece up to the piece `end`, which isn't part of it.
data Match { choice: Text, end: Int }

// A split of a cell's first pieces.
data Draft { choices: Set<Text> = Set(), write_in: Span? = none }

pub fn Splitter.new(
  label_by_id: Map<Text, Text>,
  allows_write_in: Bool,
  separator: Separator?,
) -> Splitter {
  claim result.is_for(label_by_id, allows_write_in, separator)

  Splitter {
    id_by_label: Map.of_pairs(label_by_id.map((id, label) => (label, id))),
    allows_write_in,
    separator,
    most_pieces: label_by_id.map((_, label) => piece_limit(label, separator)).max() else 0,
  }
}

// A label can't have more separators than it has copies of a separator's first byte.
fn piece_limit(label: Str, separator: Separator?) -> Int {
  claim result == marks_in(label, separator) + 1

  mark = separator else ","
  label.bytes.count(byte => byte == mark[0]) + 1
}

spec fn is_part_of(text: [u8], cell: [u8]) -> Bool {
  any start in 0..=cell.size - text.size { cell[start..start + text.size] == text }
}

// Returns the valid splits of a cell that isn't blank, or `limit` of them if there are more.
pub fn Splitter.splits(self, cell: Str, limit: Size) -> List<Split> {
  // A write-in is an unaltered run of the cell's text.
  claim every split in result {
    if split.write_in is some(typed) { is_part_of(typed, cell) }
  }

  pieces = cut_pieces(cell, @separator)
  var search = Search.new(@find_matches(cell, pieces), limit)
  search.add_choices(0)

  stuck = search.furthest()
  if stuck < pieces.size and @allows_write_in {
    search.add_write_ins(stuck, cell, pieces)
    search.add_choices(stuck + 1)
  }

  search.drafts_at(pieces.size).first_items(limit).map(draft => draft.to_split(cell))
}

// Reads a cell that holds one choice or one write-in, so that its commas separate nothing.
pub fn Splitter.whole(self, cell: Str) -> Split? {
  claim if result is some(split) and split.write_in is some(typed) { typed == cell }

  if @id_by_label.get(cell.trim()) is some(id) { return Split { choices: Set.of([id]) } }
  if @allows_write_in { Split { write_in: cell } } else { none }
}

fn cut_pieces(cell: Str, separator: Separator?) -> List<Span> {
  claim result == pieces_from(cell, separator, 0)

  mark = separator else ","
  var pieces = List<Span>(), start = 0
  while cell.bytes[start..].find_bytes(mark) is some(size) {
    invariant 0 <= start <= cell.size
    invariant pieces + pieces_from(cell, separator, start) == pieces_from(cell, separator, 0)

    pieces.push(Span { start, end: start + size })
    start += size + mark.size
    if separator is none and cell.get(start) == ' ' { start += 1 }
  }

  pieces.push(Span { start, end: cell.size })
  pieces
}

// Returns the choices that start at each piece.
fn Splitter.find_matches(self, cell: Str, pieces: [Span]) -> List<List<Match>> {
  proved require pieces == @pieces(cell)
  claim @are_matches(cell, result)

  List.filled_by(pieces.size, first => @matches_at(cell, pieces, first))
}

fn Splitter.matches_at(self, cell: Str, pieces: [Span], first: Int) -> List<Match> {
  proved require pieces == @pieces(cell) and 0 <= first < pieces.size
  claim every found: Match { result.has(found) == @is_match(cell, first, found) }

  var matches = List<Match>()
  for last in first..min(first + @most_pieces, pieces.size) {
    invariant every found: Match {
      matches.has(found) == any earlier in first..last { @spells(cell, first, earlier, found) }
    }

    if @match_of(cell, pieces, first, last) is some(found) { matches.push(found) }
  }

  proof no_match_is_longer(self, cell, first)
  matches
}

fn Splitter.match_of(self, cell: Str, pieces: [Span], first: Int, last: Int) -> Match? {
  proved require pieces == @pieces(cell) and 0 <= first <= last < pieces.size
  claim every found: Match { (result == found) == @spells(cell, first, last, found) }

  proof pieces_are_in_order(self, cell, first, last)
  choice = try @id_by_label.get(@label_text(cell, pieces[first], pieces[last]))

  // A choice takes a last separator with it, if there's only whitespace after that.
  is_at_end = last + 1 == pieces.size or cell[pieces[last + 1].start..].is_blank()
  Match { choice, end: if is_at_end { pieces.size } else { last + 1 } }
}

// Returns the text of some pieces, without the spaces that may be around a label.
fn Splitter.label_text(self, cell: Str, first: Span, last: Span) -> Str {
  proved require 0 <= first.start <= last.start <= last.end <= cell.size
  claim result == @as_label(cell, first, last)

  if @separator is none { return cell[first.start..last.end].trim() }

  // If the separator is known to be ",", the space in "A, B" shows that B isn't a choice there.
  // Only the last piece is trimmed, since the separator before it may end in a space.
  cell[first.start..last.start + cell[last.start..last.end].trim_end().size]
}

fn Draft.to_split(self, cell: Str) -> Split {
  claim if result.write_in is some(typed) { is_part_of(typed, cell) }

  span = @write_in else return Split { choices: @choices }
  Split { choices: @choices, write_in: cell[span.start..span.end] }
}

// Extends drafts from left to right. A cell can have exponentially many, so they're grouped by the
// choices that they've used and that appear again later. The drafts in a group can all be finished
// in the same ways, so it's enough to keep `limit` of them.
type Search {
  matches: List<List<Match>>,
  last_start: Map<Text, Int>,                  // the last piece at which each choice starts
  groups: List<Map<List<Text>, List<Draft>>>,  // by the number of pieces that the drafts cover
  limit: Size,
}

fn Search.new(take matches: List<List<Match>>, limit: Size) -> Search {
  var last_start = Map<Text, Int>()
  for start, starting_here in matches {
    for found in starting_here { last_start[found.choice] = start }
  }

  groups = List.filled(matches.size + 1, Map<List<Text>, List<Draft>>())
  var search = Search { matches, last_start, groups, limit }
  search.keep(Draft {}, 0)
  search
}

fn Search.keep(edit self, take draft: Draft, end: Int) {
  recurring = draft.choices.keys().filter(id => @last_start.get(id) is some(at) and at >= end)
  edit group = @groups[end].get_or_insert(recurring.sorted(), [])
  if group.size < @limit { group.push_unique(draft) }
}

fn Search.drafts_at(self, end: Int) -> List<Draft> {
  var drafts = List<Draft>()
  for _, group in @groups[end] { drafts.extend(group) }
  drafts
}

fn Search.furthest(self) -> Int {
  @groups.find_last_where(found => not found.is_empty()) else panic("the empty draft is kept")
}

fn Search.add_choices(edit self, first: Int) {
  for start in first..@matches.size {
    for found in copy @matches[start] {
      var drafts = @drafts_at(start)
      for edit draft in drafts {
        if draft.choices.add(found.choice) { @keep(draft, found.end) }
      }
    }
  }
}

// Tries a write-in from the piece `first` to each later piece.
fn Search.add_write_ins(edit self, first: Int, cell: Str, pieces: [Span]) {
  for draft in @drafts_at(first) {
    for last in first..pieces.size {
      @keep(Draft { ..draft, write_in: typed_span(cell, pieces[first], pieces[last]) }, last + 1)
    }
  }
}

// Where there's only whitespace, the box for a write-in was left empty.
fn typed_span(cell: Str, first: Span, last: Span) -> Span? {
  if cell[first.start..last.end].is_blank() { return none }
  Span { start: first.start, end: last.end }
}
