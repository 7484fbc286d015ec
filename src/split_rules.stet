// What a valid split is. Only claims use these definitions.
part of splitting

pub spec fn Splitter.is_for(
  self,
  label_by_id: Map<Text, Text>,
  allows_write_in: Bool,
  separator: Separator?,
) -> Bool {
  (every label, id in @id_by_label { label_by_id.get(id) == label })
    and (every _, label in label_by_id { @id_by_label.has(label) })
    and @allows_write_in == allows_write_in
    and @separator == separator
}

spec fn mark_of(separator: Separator?) -> [u8] {
  if separator is some(given) { given } else { "," }
}

// The pieces of a cell, from the byte `start` on.
spec fn pieces_from(cell: Str, separator: Separator?, start: Int) -> [Span] {
  require 0 <= start <= cell.size
  decreases cell.size - start

  // The pieces reach from one end to the other, with just one separator between neighbors.
  claim result.size > 0 and result[0].start == start and result[result.size - 1].end == cell.size
  claim every piece in result { start <= piece.start <= piece.end <= cell.size }
  claim every i in 1..result.size {
    separates(cell, separator, result[i - 1].end, result[i].start)
  }

  size =
    cell.bytes[start..].find_bytes(mark_of(separator)) else return [Span { start, end: cell.size }]
  after = start + size + mark_of(separator).size
  next = if separator is none and after < cell.size and cell[after] == ' ' {
    after + 1
  } else {
    after
  }

  [Span { start, end: start + size }] + pieces_from(cell, separator, next)
}

spec fn separates(cell: [u8], separator: Separator?, start: Int, end: Int) -> Bool {
  appears_at(cell, mark_of(separator), start)
    and (end == start + mark_of(separator).size
      or (separator is none and end == start + 2 and end <= cell.size and cell[start + 1] == ' '))
}

spec fn Splitter.pieces(self, cell: Str) -> [Span] { pieces_from(cell, @separator, 0) }

spec fn is_whitespace(text: [u8]) -> Bool {
  every char in utf8_chars(text) { is_blank_char(char) }
}

// The label that the pieces from `first` to `last` would spell.
spec fn Splitter.as_label(self, cell: [u8], first: Span, last: Span) -> [u8] {
  if not 0 <= first.start <= last.start <= last.end <= cell.size { return [] }
  if @separator is none { return cell[first.start..last.end].trim() }
  cell[first.start..last.start] + cell[last.start..last.end].trim_end()
}

// Whether the pieces from `first` to `last` are a choice's label. If only whitespace follows the
// next separator, the choice reaches the end of the cell.
spec fn Splitter.spells(self, cell: Str, first: Int, last: Int, found: Match) -> Bool {
  pieces = @pieces(cell)
  if not 0 <= first <= last < pieces.size { return false }
  text = @as_label(cell, pieces[first], pieces[last])
  has_more = last + 1 < pieces.size and not is_whitespace(cell.bytes[pieces[last + 1].start..])
  (any label, id in @id_by_label { label == text and id == found.choice })
    and found.end == if has_more { last + 1 } else { pieces.size }
}

spec fn Splitter.is_match(self, cell: Str, first: Int, found: Match) -> Bool {
  any last in first..@pieces(cell).size { @spells(cell, first, last, found) }
}
