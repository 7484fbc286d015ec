// Splits a cell of comma-joined choices, whose labels may have commas of their own.
//
// A cell is cut into pieces at every separator. A split covers those pieces with choices, none of
// them twice, and at most one write-in. The valid splits are those whose write-in starts latest, so
// text is a write-in only if the choices can't account for it.
part search, split_rules, proofs/labels

// One way to read a cell. `choices` holds their ids.
pub data Split { choices: Set<Text> = Set(), write_in: Text? = none }

pub type Separator = Text where not it.is_empty(), "can't be empty"

// What one question's cells can be made of.
pub type Splitter {
  id_by_label: Map<Text, Text>,
  allows_write_in: Bool,
  separator: Separator?,  // With none, it's a comma, with or without a space after it.
  most_pieces: Int,       // No label has more pieces than this.
}
  claim every label, _ in @id_by_label { marks_in(label, @separator) < @most_pieces }

// A range of bytes in a cell.
data Span { start: Int, end: Int }

// A choice whose label runs from some piece up to the piece `end`, which isn't part of it.
data Match { choice: Text, end: Int }

// A split of a cell's first pieces.
data Draft { choices: Set<Text> = Set(), write_in: Span? = none }

pub fn Splitter.new(
  label_by_id: Map<Text, Text>,
  allows_write_in: Bool,
  separator: Separator?,
) -> Splitter {
  claim result.is_for(label_by_id, allows_write_in, separator)

  Splitter {
    id_by_label: Map.of_pairs(label_by_id.map((id, label) => (label, id))),
    allows_write_in,
    separator,
    most_pieces: label_by_id.map((_, label) => piece_limit(label, separator)).max() else 0,
  }
}

// A label can't have more separators than it has copies of a separator's first byte.
fn piece_limit(label: Str, separator: Separator?) -> Int {
  claim result == marks_in(label, separator) + 1

  mark = separator else ","
  label.bytes.count(byte => byte == mark[0]) + 1
}

spec fn is_part_of(text: [u8], cell: [u8]) -> Bool {
  any start in 0..=cell.size - text.size { cell[start..start + text.size] == text }
}

// Returns the valid splits of a cell that isn't blank, or `limit` of them if there are more.
pub fn Splitter.splits(self, cell: Str, limit: Size) -> List<Split> {
  // A write-in is an unaltered run of the cell's text.
  claim every split in result {
    if split.write_in is some(typed) { is_part_of(typed, cell) }
  }

  pieces = cut_pieces(cell, @separator)
  var search = Search.new(@find_matches(cell, pieces), limit)
  search.add_choices(0)

  stuck = search.furthest()
  if stuck < pieces.size and @allows_write_in {
    search.add_write_ins(stuck, cell, pieces)
    search.add_choices(stuck + 1)
  }

  search.drafts_at(pieces.size).first_items(limit).map(draft => draft.to_split(cell))
}

// Reads a cell that holds one choice or one write-in, so that its commas separate nothing.
pub fn Splitter.whole(self, cell: Str) -> Split? {
  claim if result is some(split) and split.write_in is some(typed) { typed == cell }

  if @id_by_label.get(cell.trim()) is some(id) { return Split { choices: Set.of([id]) } }
  if @allows_write_in { Split { write_in: cell } } else { none }
}

fn cut_pieces(cell: Str, separator: Separator?) -> List<Span> {
  claim result == pieces_from(cell, separator, 0)

  mark = separator else ","
  var pieces = List<Span>(), start = 0
  while cell.bytes[start..].find_bytes(mark) is some(size) {
    invariant 0 <= start <= cell.size
    invariant pieces + pieces_from(cell, separator, start) == pieces_from(cell, separator, 0)

    pieces.push(Span { start, end: start + size })
    start += size + mark.size
    if separator is none and cell.get(start) == ' ' { start += 1 }
  }

  pieces.push(Span { start, end: cell.size })
  pieces
}

// Returns the choices that start at each piece.
fn Splitter.find_matches(self, cell: Str, pieces: [Span]) -> List<List<Match>> {
  proved require pieces == @pieces(cell)
  claim @are_matches(cell, result)

  List.filled_by(pieces.size, first => @matches_at(cell, pieces, first))
}

fn Splitter.matches_at(self, cell: Str, pieces: [Span], first: Int) -> List<Match> {
  proved require pieces == @pieces(cell) and 0 <= first < pieces.size
  claim every found: Match { result.has(found) == @is_match(cell, first, found) }

  var matches = List<Match>()
  for last in first..min(first + @most_pieces, pieces.size) {
    invariant every found: Match {
      matches.has(found) == any earlier in first..last { @spells(cell, first, earlier, found) }
    }

    if @match_of(cell, pieces, first, last) is some(found) { matches.push(found) }
  }

  proof no_match_is_longer(self, cell, first)
  matches
}

fn Splitter.match_of(self, cell: Str, pieces: [Span], first: Int, last: Int) -> Match? {
  proved require pieces == @pieces(cell) and 0 <= first <= last < pieces.size
  claim every found: Match { (result == found) == @spells(cell, first, last, found) }

  proof pieces_are_in_order(self, cell, first, last)
  choice = try @id_by_label.get(@label_text(cell, pieces[first], pieces[last]))

  // A choice takes a last separator with it, if there's only whitespace after that.
  is_at_end = last + 1 == pieces.size or cell[pieces[last + 1].start..].is_blank()
  Match { choice, end: if is_at_end { pieces.size } else { last + 1 } }
}

// Returns the text of some pieces, without the spaces that may be around a label.
fn Splitter.label_text(self, cell: Str, first: Span, last: Span) -> Str {
  proved require 0 <= first.start <= last.start <= last.end <= cell.size
  claim result == @as_label(cell, first, last)

  if @separator is none { return cell[first.start..last.end].trim() }

  // If the separator is known to be ",", the space in "A, B" shows that B isn't a choice there.
  // Only the last piece is trimmed, since the separator before it may end in a space.
  cell[first.start..last.start + cell[last.start..last.end].trim_end().size]
}

fn Draft.to_split(self, cell: Str) -> Split {
  claim if result.write_in is some(typed) { is_part_of(typed, cell) }

  span = @write_in else return Split { choices: @choices }
  Split { choices: @choices, write_in: cell[span.start..span.end] }
}
