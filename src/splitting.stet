// Splits a cell of comma-joined choices, whose labels may have commas of their own.
//
// A cell is cut into pieces at every separator. A split covers those pieces with labels, none of
// them twice, and at most one write-in. The valid splits are those whose write-in starts latest, so
// text is a write-in only if the choices can't account for it. A split keeps only the labels'
// choices, so a choice is there once, however many of its labels the cell has.
part endings, search, split_rules, proofs/endings, proofs/labels, proofs/search, proofs/splits

import ./choices { Choice, share_no_label }

// One way to read a cell. `choices` holds their ids.
pub data Split { choices: Set<Text> = Set(), write_in: Text? = none }

pub type Separator = Text where not it.is_empty(), "can't be empty"

pub type Limit = Int where it >= 1

// What one question's cells can be made of.
pub type Splitter {
  label_by_text: Map<Text, Label>,
  allows_write_in: Bool,
  separator: Separator?,  // With none, it's a comma, with or without a space after it.
  most_pieces: Int,       // No label has more pieces than this.
}
  claim every text, _ in @label_by_text { marks_in(text, @separator) < @most_pieces }

// A range of bytes in a cell.
data Span { start: Int, end: Int }

// A label, as its choice's id and its place in that choice's list.
data Label { choice: Text, place: Int }

Label is Ordered

// A label that runs from some piece up to the piece `end`, which isn't part of it.
data Match { label: Label, end: Int }

// A split of a cell's first pieces.
data Draft { labels: Set<Label> = Set(), write_in: Span? = none }

pub fn Splitter.new(
  choice_by_id: Map<Text, Choice>,
  allows_write_in: Bool,
  separator: Separator?,
) -> Splitter {
  claim result.is_for(choice_by_id, allows_write_in, separator)
  claim if share_no_label(choice_by_id) { result.knows_every_label(choice_by_id) }

  var label_by_text = Map<Text, Label>()
  for id, choice in choice_by_id { add_labels(edit label_by_text, id, choice) }

  most_pieces = label_by_text.map((text, _) => piece_limit(text, separator)).max() else 0
  Splitter { label_by_text, allows_write_in, separator, most_pieces }
}

fn add_labels(edit label_by_text: Map<Text, Label>, id: Text, choice: Choice) {
  claim every text in choice.labels { label_by_text.has(text) }
  claim every text, _ in old label_by_text { label_by_text.has(text) }
  claim every text, label in label_by_text {
    (old label_by_text).get(text) == label
      or (label.choice == id and choice.labels.get(label.place) == text)
  }

  for place, text in choice.labels { label_by_text[text] = Label { choice: id, place } }
}

// A label can't have more separators than it has copies of a separator's first byte.
fn piece_limit(label: Str, separator: Separator?) -> Int {
  claim result == marks_in(label, separator) + 1

  mark = separator else ","
  label.bytes.count(byte => byte == mark[0]) + 1
}

// Returns the valid splits of a cell that isn't blank, or `limit` of them if there are more.
pub fn Splitter.splits(self, cell: Str, limit: Limit) -> List<Split> {
  // Each split accounts for the whole cell, and its write-in is all of the text between its
  // choices.
  claim every split in result { @is_valid(cell, split) }

  // No valid split is missed, and none is listed twice.
  claim result.size <= limit
  claim if result.size < limit {
    every split: Split {
      if @is_valid(cell, split) { result.has(split) }
    }
  }

  claim every i in 0..result.size {
    every j in 0..i { result[j] != result[i] }
  }

  // A cell of nothing but different labels is never unrecognized and has no write-in, even if some
  // are one choice's. If it has one split, that has the choice of each of them, and no other.
  claim every parse: Parse {
    if @is_only_labels(cell, parse.before) { count_every_label(result, parse.before, limit) }
  }

  search = @search(cell, limit)
  drafts = search.finished()
  found = drafts.first_items(limit).map(draft => draft.to_split(cell))
  proof drafts_become_splits(self, cell, search, drafts, found)
  prove every parse: Parse {
    if @is_only_labels(cell, parse.before) { count_every_label(found, parse.before, limit) }
  } by {
    only_labels_are_choices(self, cell, search, drafts, found, parse)
  }

  found
}

// Which write-ins a search tries. Blank pieces may be a write-in's box that was left empty.
type WriteIns = any_text | only_blanks

fn Splitter.search(self, cell: Str, limit: Limit, write_ins: WriteIns = :any_text) -> Search {
  claim result.limit == limit
  claim if write_ins is :any_text { @is_solved_by(cell, result) }

  pieces = cut_pieces(cell, @separator)
  matches = @find_matches(cell, pieces)
  var search = Search.new(matches, limit)
  spec fresh = search
  search.add_choices(0)

  stuck = search.furthest()
  proof choices_get_stuck(self, cell, fresh, search, stuck)
  if stuck == pieces.size or not @allows_write_in {
    proof solved_by_choices(self, cell, search, stuck)
    return search
  }

  reach = if write_ins is :any_text { pieces.size } else { end_of_blanks(cell, pieces, stuck) }
  if reach == stuck { return search }

  spec plain = search
  search.add_write_ins(stuck, cell, pieces[..reach])
  spec typed = search
  search.add_choices(stuck + 1)
  prove if write_ins is :any_text { @is_solved_by(cell, search) } by {
    solved_with_write_in(self, cell, plain, typed, search, stuck)
  }

  search
}

// Returns the first piece at which the text from the piece `first` stops being blank.
fn end_of_blanks(cell: Str, pieces: [Span], first: Int) -> Int {
  first + pieces[first..].partition_point(piece => cell[pieces[first].start..piece.end].is_blank())
}

// Whether a cell that isn't blank has a valid split with no write-in. It has a search of its own,
// since such a split may come after more of the others than `splits` could list.
pub fn Splitter.may_be_only_choices(self, cell: Str) -> Bool {
  not @search(cell, 1, :only_blanks).finished().is_empty()
}

// Reads a cell that holds one choice or one write-in, so that its commas separate nothing.
pub fn Splitter.whole(self, cell: Str) -> Split? {
  claim if result is some(split) { @is_valid_whole(cell, split) }
  claim every split: Split {
    if @is_valid_whole(cell, split) { result == split }
  }

  if @label_by_text.get(cell.trim()) is some(label) {
    return Split { choices: Set.of([label.choice]) }
  }

  if @allows_write_in { Split { write_in: cell } } else { none }
}

// Returns the byte at which each of a text's pieces ends.
pub fn piece_ends(text: Str, separator: Separator?) -> List<Int> {
  cut_pieces(text, separator).map(piece => piece.end)
}

fn cut_pieces(cell: Str, separator: Separator?) -> List<Span> {
  claim result == pieces_from(cell, separator, 0)

  mark = separator else ","
  var pieces = List<Span>(), start = 0
  while cell.bytes[start..].find_bytes(mark) is some(size) {
    invariant pieces + pieces_from(cell, separator, start) == pieces_from(cell, separator, 0)

    pieces.push(Span { start, end: start + size })
    start += size + mark.size
    if separator is none and cell.get(start) == ' ' { start += 1 }
  }

  pieces.push(Span { start, end: cell.size })
  pieces
}

// Returns the labels that start at each piece.
fn Splitter.find_matches(self, cell: Str, pieces: [Span]) -> List<List<Match>> {
  proved require pieces == @pieces(cell)
  claim @are_matches(cell, result)

  List.filled_by(pieces.size, first => @matches_at(cell, pieces, first))
}

fn Splitter.matches_at(self, cell: Str, pieces: [Span], first: Int) -> List<Match> {
  proved require pieces == @pieces(cell) and 0 <= first < pieces.size
  claim every found: Match { result.has(found) == @is_match(cell, first, found) }

  var matches = List<Match>()
  for last in first..min(first + @most_pieces, pieces.size) {
    invariant every found: Match {
      matches.has(found) == any earlier in first..last { @spells(cell, first, earlier, found) }
    }

    if @match_of(cell, pieces, first, last) is some(found) { matches.push(found) }
  }

  proof no_match_is_longer(self, cell, first)
  matches
}

fn Splitter.match_of(self, cell: Str, pieces: [Span], first: Int, last: Int) -> Match? {
  proved require pieces == @pieces(cell) and 0 <= first <= last < pieces.size
  claim every found: Match { (result == found) == @spells(cell, first, last, found) }

  proof pieces_are_in_order(self, cell, first, last)
  label = try @label_by_text.get(@label_text(cell, pieces[first], pieces[last]))

  // A choice takes a last separator with it, if there's only whitespace after that.
  is_at_end = last + 1 == pieces.size or cell[pieces[last + 1].start..].is_blank()
  Match { label, end: if is_at_end { pieces.size } else { last + 1 } }
}

// Returns the text of some pieces, without the spaces that may be around a label.
fn Splitter.label_text(self, cell: Str, first: Span, last: Span) -> Str {
  proved require 0 <= first.start <= last.start <= last.end <= cell.size
  claim result == @as_label(cell, first, last)

  if @separator is none { return cell[first.start..last.end].trim() }

  // If the separator is known to be ",", the space in "A, B" shows that B isn't a choice there.
  // Only the last piece is trimmed, since the separator before it may end in a space.
  cell[first.start..last.start + cell[last.start..last.end].trim_end().size]
}

fn Draft.to_split(self, cell: Str) -> Split {
  claim is_made_from(result, self, cell)

  var choices = Set<Text>()
  for label in @labels { choices.add(label.choice) }

  span = @write_in else return Split { choices }
  Split { choices, write_in: cell[span.start..span.end] }
}

// Whether two drafts make the same split, though perhaps from different labels.
fn Draft.is_same(self, other: Draft) -> Bool {
  claim result == are_same(self, other)

  @write_in == other.write_in and @has_choices_of(other) and other.has_choices_of(self)
}

fn Draft.has_choices_of(self, other: Draft) -> Bool {
  claim result == every label in other.labels.keys() { @picks(label.choice) }

  other.labels.all(label => @labels.has(label) or @labels.any(own => own.choice == label.choice))
}
