// What a valid split is. Only claims use these definitions.
part of splitting

pub spec fn Splitter.is_for(
  self,
  choice_by_id: Map<Text, Choice>,
  allows_write_in: Bool,
  separator: Separator?,
) -> Bool {
  (every text, label in @label_by_text {
    choice_by_id.get(label.choice) is some(choice) and choice.labels.get(label.place) == text
  })
    and (every _, choice in choice_by_id {
      every text in choice.labels { @label_by_text.has(text) }
    })
    and @allows_write_in == allows_write_in
    and @separator == separator
}

// Each of a choice's labels stands for that choice.
pub spec fn Splitter.knows_every_label(self, choice_by_id: Map<Text, Choice>) -> Bool {
  every id, choice in choice_by_id {
    every text in choice.labels {
      @label_by_text.get(text) is some(label) and label.choice == id
    }
  }
}

spec fn mark_of(separator: Separator?) -> [u8] {
  if separator is some(given) { given } else { "," }
}

// The pieces of a cell, from the byte `start` on.
spec fn pieces_from(cell: Str, separator: Separator?, start: Int) -> [Span] {
  require 0 <= start <= cell.size
  decreases cell.size - start

  // The pieces reach from one end to the other, with just one separator between neighbors.
  claim result.size > 0 and result[0].start == start and result[result.size - 1].end == cell.size
  claim every piece in result { start <= piece.start <= piece.end <= cell.size }
  claim every i in 1..result.size {
    separates(cell, separator, result[i - 1].end, result[i].start)
  }

  size =
    cell.bytes[start..].find_bytes(mark_of(separator)) else return [Span { start, end: cell.size }]
  after = start + size + mark_of(separator).size
  next = if separator is none and after < cell.size and cell[after] == ' ' {
    after + 1
  } else {
    after
  }

  [Span { start, end: start + size }] + pieces_from(cell, separator, next)
}

spec fn separates(cell: [u8], separator: Separator?, start: Int, end: Int) -> Bool {
  appears_at(cell, mark_of(separator), start)
    and (end == start + mark_of(separator).size
      or (separator is none and end == start + 2 and end <= cell.size and cell[start + 1] == ' '))
}

spec fn Splitter.pieces(self, cell: Str) -> [Span] { pieces_from(cell, @separator, 0) }

spec fn is_whitespace(text: [u8]) -> Bool {
  every char in utf8_chars(text) { is_blank_char(char) }
}

// The label that the pieces from `first` to `last` would spell.
spec fn Splitter.as_label(self, cell: [u8], first: Span, last: Span) -> [u8] {
  if not 0 <= first.start <= last.start <= last.end <= cell.size { return [] }
  if @separator is none { return cell[first.start..last.end].trim() }
  cell[first.start..last.start] + cell[last.start..last.end].trim_end()
}

// Whether the pieces from `first` to `last` are a choice's label. If only whitespace follows the
// next separator, the choice reaches the end of the cell.
spec fn Splitter.spells(self, cell: Str, first: Int, last: Int, found: Match) -> Bool {
  pieces = @pieces(cell)
  if not 0 <= first <= last < pieces.size { return false }
  text = @as_label(cell, pieces[first], pieces[last])
  has_more = last + 1 < pieces.size and not is_whitespace(cell.bytes[pieces[last + 1].start..])
  (any known, label in @label_by_text { known == text and label == found.label })
    and found.end == if has_more { last + 1 } else { pieces.size }
}

spec fn Splitter.is_match(self, cell: Str, first: Int, found: Match) -> Bool {
  any last in first..@pieces(cell).size { @spells(cell, first, last, found) }
}

// Whether the pieces from `first` up to `end` are just these labels, in order.
spec fn Splitter.lists(self, cell: Str, labels: [Label], first: Int, end: Int) -> Bool {
  decreases labels.size

  label = labels.last() else return first == end
  0 <= end <= @pieces(cell).size and any start in 0..end {
    (any found: Match {
      found.label == label and found.end == end and @is_match(cell, start, found)
    }) and @lists(cell, labels[..labels.size - 1], first, start)
  }
}

// The write-in is all the text of the pieces from `first` up to `end`, unless that's whitespace.
spec fn write_in_at(cell: [u8], pieces: [Span], first: Int, end: Int) -> Span? {
  span = Span { start: (try pieces.get(first)).start, end: (try pieces.get(end - 1)).end }
  if 0 <= span.start <= span.end <= cell.size and not is_whitespace(cell[span.start..span.end]) {
    span
  } else {
    none
  }
}

// The labels `before` run up to the piece `first`, a write-in from there up to the piece `end`,
// and the labels `after` from there on.
spec data Parse { before: List<Label>, first: Int, end: Int, after: List<Label> }

spec fn Parse.labels(self) -> [Label] { @before + @after }
spec fn are_distinct(labels: [Label]) -> Bool { labels.all_distinct(label => label) }

// Whether any of these labels is this choice's.
spec fn picks(labels: [Label], id: Text) -> Bool {
  any label in labels { label.choice == id }
}

spec fn Splitter.choices_stop_by(self, cell: Str, first: Int) -> Bool {
  every other: Parse {
    if are_distinct(other.before) and @lists(cell, other.before, 0, other.first) {
      other.first <= first
    }
  }
}

// Every piece is accounted for, no label is there twice, and the write-in couldn't start later.
spec fn Splitter.is_parse(self, cell: Str, parse: Parse) -> Bool {
  size = @pieces(cell).size
  are_distinct(parse.labels())
    and @lists(cell, parse.before, 0, parse.first)
    and @choices_stop_by(cell, parse.first)
    and (parse.first == parse.end == size or (@allows_write_in and parse.first < parse.end <= size))
    and @lists(cell, parse.after, parse.end, size)
}

spec fn is_text_of(typed: Text?, cell: [u8], write_in: Span?) -> Bool {
  span = write_in else return typed is none
  0 <= span.start <= span.end <= cell.size
    and typed is some(text)
    and text == cell[span.start..span.end]
}

spec fn Splitter.gives(self, cell: Str, parse: Parse, split: Split) -> Bool {
  @is_parse(cell, parse)
    and (every id: Text { split.choices.has(id) == picks(parse.labels(), id) })
    and is_text_of(split.write_in, cell, write_in_at(cell, @pieces(cell), parse.first, parse.end))
}

pub spec fn Splitter.is_valid(self, cell: Str, split: Split) -> Bool {
  opaque
  any parse: Parse { @gives(cell, parse, split) }
}

spec fn Splitter.is_only_labels(self, cell: Str, labels: [Label]) -> Bool {
  are_distinct(labels) and @lists(cell, labels, 0, @pieces(cell).size)
}

// There's a split, none has a write-in, and if it's the only one, it has just these labels'
// choices.
spec fn count_every_label(splits: [Split], labels: [Label], limit: Int) -> Bool {
  splits.size > 0
    and (every split in splits { split.write_in is none })
    and if splits.size == 1 and limit > 1 {
      every id: Text { splits[0].choices.has(id) == picks(labels, id) }
    } else {
      true
    }
}

// A cell that holds one answer is the choice that has its text for a label, or else all write-in.
pub spec fn Splitter.is_valid_whole(self, cell: Str, split: Split) -> Bool {
  if @label_by_text.get(cell.trim()) is some(label) {
    split.write_in is none and every id: Text { split.choices.has(id) == (id == label.choice) }
  } else {
    @allows_write_in and split.choices.size == 0 and split.write_in is some(typed) and typed == cell
  }
}
