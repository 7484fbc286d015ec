// Finds the ways to cover a cell's pieces with the labels that were found in it.
part of splitting

// Extends drafts from left to right. A cell can have exponentially many, so they're grouped by the
// choices that they've used and that appear again later. The drafts in a group can all be finished
// in the same ways, so it's enough to keep `limit` of them.
type Search {
  matches: List<List<Match>>,
  last_start: Map<Text, Int>,                  // the last piece at which each choice starts
  groups: List<Map<List<Text>, List<Draft>>>,  // by the number of pieces that the drafts cover
  limit: Size,
}

fn Search.new(take matches: List<List<Match>>, limit: Size) -> Search {
  var last_start = Map<Text, Int>()
  for start, starting_here in matches {
    for found in starting_here { last_start[found.choice] = start }
  }

  groups = List.filled(matches.size + 1, Map<List<Text>, List<Draft>>())
  var search = Search { matches, last_start, groups, limit }
  search.keep(Draft {}, 0)
  search
}

fn Search.keep(edit self, take draft: Draft, end: Int) {
  recurring = draft.choices.keys().filter(id => @last_start.get(id) is some(at) and at >= end)
  edit group = @groups[end].get_or_insert(recurring.sorted(), [])
  if group.size < @limit { group.push_unique(draft) }
}

fn Search.drafts_at(self, end: Int) -> List<Draft> {
  var drafts = List<Draft>()
  for _, group in @groups[end] { drafts.extend(group) }
  drafts
}

fn Search.furthest(self) -> Int {
  @groups.find_last_where(found => not found.is_empty()) else panic("the empty draft is kept")
}

fn Search.add_choices(edit self, first: Int) {
  for start in first..@matches.size {
    for found in copy @matches[start] {
      var drafts = @drafts_at(start)
      for edit draft in drafts {
        if draft.choices.add(found.choice) { @keep(draft, found.end) }
      }
    }
  }
}

// Tries a write-in from the piece `first` to each later piece.
fn Search.add_write_ins(edit self, first: Int, cell: Str, pieces: [Span]) {
  for draft in @drafts_at(first) {
    for last in first..pieces.size {
      @keep(Draft { ..draft, write_in: typed_span(cell, pieces[first], pieces[last]) }, last + 1)
    }
  }
}

// Where there's only whitespace, the box for a write-in was left empty.
fn typed_span(cell: Str, first: Span, last: Span) -> Span? {
  if cell[first.start..last.end].is_blank() { return none }
  Span { start: first.start, end: last.end }
}
