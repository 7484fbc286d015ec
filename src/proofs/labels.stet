// Why every label in a cell is found, and why its text can be checked a piece at a time.
part of splitting

spec fn Splitter.are_matches(self, cell: Str, matches: [List<Match>]) -> Bool {
  matches.size == @pieces(cell).size and every first in 0..matches.size {
    every found: Match { matches[first].has(found) == @is_match(cell, first, found) }
  }
}

spec fn marks_in(text: [u8], separator: Separator?) -> Int {
  text.count(byte => byte == mark_of(separator)[0])
}

proof fn pieces_are_in_order(splitter: Splitter, cell: Str, first: Int, last: Int) {
  spec pieces = splitter.pieces(cell)

  require 0 <= first <= last < pieces.size
  decreases last - first

  claim pieces[first].start <= pieces[last].start
  claim marks_in(cell.bytes[pieces[first].start..pieces[last].start], splitter.separator)
    >= last - first

  if first < last { pieces_are_in_order(splitter, cell, first, last - 1) }
}

proof fn pieces_end_in_order(splitter: Splitter, cell: Str, first: Int, last: Int) {
  spec pieces = splitter.pieces(cell)

  require 0 <= first < last < pieces.size

  claim pieces[first].end < pieces[last].end

  pieces_are_in_order(splitter, cell, first + 1, last)
}

proof fn trimming_keeps_commas(text: [u8]) {
  claim marks_in(text.trim(), none) == marks_in(text, none)

  start = spaces_from(text, 0)
  end = spaces_back(text, start, text.size)
  prove marks_in(text[end..], none) == 0
}

proof fn label_has_its_marks(splitter: Splitter, cell: Str, first: Int, last: Int) {
  spec pieces = splitter.pieces(cell)

  require 0 <= first <= last < pieces.size

  claim marks_in(splitter.as_label(cell, pieces[first], pieces[last]), splitter.separator)
    >= last - first

  pieces_are_in_order(splitter, cell, first, last)
  text = cell.bytes[pieces[first].start..pieces[last].end]
  prove text
    == cell.bytes[pieces[first].start..pieces[last].start]
      + cell.bytes[pieces[last].start..pieces[last].end]
  trimming_keeps_commas(text)
}

proof fn no_match_is_longer(splitter: Splitter, cell: Str, first: Int) {
  require 0 <= first
  claim every last in first..splitter.pieces(cell).size {
    every found: Match {
      if splitter.spells(cell, first, last, found) { last < first + splitter.most_pieces }
    }
  } by {
    label_has_its_marks(splitter, cell, first, last)
  }
}

spec fn is_run(cell: Str, start: Int, end: Int) -> Bool {
  0 <= start <= end <= cell.size and cell.is_boundary(start) and cell.is_boundary(end)
}

spec fn is_checked(cell: Str, start: Int, end: Int, is_blank: Bool) -> Bool {
  is_run(cell, start, end) and is_blank == is_whitespace(cell.bytes[start..end])
}

proof fn checking_more(cell: Str, start: Int, middle: Int, end: Int, is_blank: Bool) {
  require is_run(cell, middle, end)
  require (middle == start and is_blank) or is_checked(cell, start, middle, is_blank)
  claim is_checked(cell, start, end, is_blank and is_whitespace(cell.bytes[middle..end]))

  head = cell.bytes[start..middle]
  tail = cell.bytes[middle..end]
  prove cell.bytes[start..end] == head + tail
}

proof fn piece_is_run(splitter: Splitter, cell: Str, index: Int) {
  spec pieces = splitter.pieces(cell)

  require 0 <= index < pieces.size

  claim is_run(cell, pieces[index].start, pieces[index].end)

  mark = mark_of(splitter.separator)
  if index + 1 < pieces.size { utf8_match(cell, mark, pieces[index].end) }
  if index > 0 {
    utf8_match(cell, mark, pieces[index - 1].end)
    utf8_match(cell, " ", pieces[index - 1].end + 1)
  }
}

// A write-in that isn't blank still isn't, if it takes in more pieces.
proof fn text_stays_text(splitter: Splitter, cell: Str, first: Int, end: Int, later: Int) {
  spec pieces = splitter.pieces(cell)

  require 0 <= first < end <= later <= pieces.size
  require write_in_at(cell, pieces, first, end) is not none

  claim write_in_at(cell, pieces, first, later) is not none

  if end < later {
    pieces_end_in_order(splitter, cell, end - 1, later - 1)
    piece_is_run(splitter, cell, first)
    piece_is_run(splitter, cell, end - 1)
    start = pieces[first].start
    checking_more(cell, start, pieces[end - 1].end, pieces[later - 1].end, false)
  }
}
