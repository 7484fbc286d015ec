// Finds the ways to cover a cell's pieces with the labels that were found in it.
part of splitting

// Extends drafts from left to right. A cell can have exponentially many, so they're grouped by the
// labels that they've used and whose choices appear again later. The drafts in a group can all be
// finished in the same ways, and those that differ in their choices still will then. So it's enough
// to keep `limit` that differ.
type Search {
  matches: List<List<Match>>,
  last_start: Map<Text, Int>,                   // the last piece at which each choice starts
  groups: List<Map<List<Label>, List<Draft>>>,  // by the number of pieces that the drafts cover
  limit: Limit,
}
  claim @groups.size == @matches.size + 1 and go_forward(@matches)
  claim are_last_starts(@last_start, @matches)
  claim every end, by_key in @groups {
    every key, group in by_key { is_group(group, key, @last_start, end) }
  }

fn Search.new(take matches: List<List<Match>>, limit: Limit) -> Search {
  proved require go_forward(matches)
  claim result.matches == old matches and result.limit == limit
  claim result.stands_for([], none, 0)
  claim every end: Int, draft: Draft {
    if result.holds(draft, end) {
      end == 0 and draft.labels.size == 0 and draft.write_in is none
    }
  }

  last_start = last_starts(matches)
  groups = List.filled(matches.size + 1, Map<List<Label>, List<Draft>>())
  var search = Search { matches, last_start, groups, limit }
  search.keep(Draft {}, 0)
  search
}

fn last_starts(matches: [List<Match>]) -> Map<Text, Int> {
  claim are_last_starts(result, matches)

  var last_start = Map<Text, Int>()
  for start, starting_here in matches {
    for found in starting_here { last_start[found.label.choice] = start }
  }

  last_start
}

fn Search.key(self, draft: Draft, end: Int) -> List<Label> {
  claim is_key(result, draft, @last_start, end)

  draft.labels
    .filter(label => @last_start.get(label.choice) is some(at) and at >= end)
    .into_list()
    .sorted()
}

fn Search.keep(edit self, take draft: Draft, end: Int) {
  claim @grew_from(old self, end)
  claim @stands_for((old draft).labels.keys(), (old draft).write_in, end)
  claim every at: Int, held: Draft {
    if @holds(held, at) {
      (old self).holds(held, at) or (at == end and identical(held, old draft))
    }
  }

  spec offered = draft
  spec before = self
  key = @key(draft, end)
  add_to_group(edit @groups[end], key, draft, @limit)
  proof keeping_grows(before, self, offered, key, end)
  proof group_stands_for(self, offered, key, end)
}

fn add_to_group(
  edit by_key: Map<List<Label>, List<Draft>>,
  key: List<Label>,
  take draft: Draft,
  limit: Limit,
) {
  claim was_offered(old by_key, by_key, key, old draft, limit)

  edit group = by_key.get_or_insert(key, [])
  if group.size < limit and not group.any(kept => kept.is_same(draft)) { group.push(draft) }
}

fn Search.drafts_at(self, end: Int) -> List<Draft> {
  claim every draft: Draft { includes(result, draft) == @holds(draft, end) }
  claim if @groups[end].size <= 1 { are_different(result) }

  var drafts = List<Draft>()
  for _, group in @groups[end] { drafts.extend(group) }
  drafts
}

fn Search.finished(self) -> List<Draft> {
  claim @are_finished(result)

  proof one_group_at_the_end(self)
  @drafts_at(@matches.size)
}

fn Search.furthest(self) -> Int {
  claim any draft: Draft { @holds(draft, result) }
  claim every end: Int, draft: Draft {
    if @holds(draft, end) { end <= result }
  }

  last =
    @groups.find_last_where(found => not found.is_empty()) else panic("the empty draft is kept")
  prove @holds(@groups[last].entry_list()[0].value[0], last)
  last
}

fn Search.add_choices(edit self, first: Size) {
  claim @grew_from(old self, first + 1) and @continues(old self) and @has_tried_from(first)

  for start in first..@matches.size {
    invariant every done in first..start { @has_tried_all(done) }

    spec before = self
    @add_choices_at(start)
    proof continuing_twice(old self, before, self, first + 1, start + 1)
    prove every done in first..start { @has_tried_all(done) } by {
      all_stay_tried(before, self, start + 1, done)
    }
  }
}

fn Search.add_choices_at(edit self, start: Size) {
  claim @grew_from(old self, start + 1) and @continues(old self) and @has_tried_all(start)

  for index in 0..@matches[start].size {
    spec before = self
    @add_choice(start, @matches[start][index])
    proof continuing_twice(old self, before, self, start + 1, start + 1)
    prove every done in 0..index { @has_tried(start, @matches[start][done]) } by {
      stays_tried(before, self, start + 1, start, @matches[start][done])
    }
  }
}

fn Search.add_choice(edit self, start: Size, found: Match) {
  proved require start < @matches.size and @matches[start].has(found)
  claim @grew_from(old self, start + 1) and @continues(old self) and @has_tried(start, found)

  drafts = @drafts_at(start)
  spec origins = drafts
  for index, origin in take drafts {
    spec before = self
    var draft = origin
    if draft.labels.add(found.label) {
      proof one_choice_continues(old self, origins[index], start, found, draft)
      @keep(draft, found.end)
      prove every done in 0..index { @has_extended(origins[done], found) } by {
        stays_extended(before, self, found.end, origins[done], found)
      }
    }
  }
}

// Tries a write-in from the piece `first` to each later piece at which it's worth stopping.
fn Search.add_write_ins(edit self, first: Size, cell: Str, pieces: [Span]) {
  claim @grew_from(old self, first + 1) and @adds_write_ins_to(old self, first, cell, pieces)
  claim every draft: Draft {
    if @holds(draft, first) { @has_typed_after(draft, first, pieces.size, cell, pieces) }
  }

  drafts = @drafts_at(first)
  outlooks = find_outlooks(@matches, drafts, first, @limit)
  for index, draft in drafts {
    spec before = self
    @add_write_ins_after(draft, first, cell, pieces, outlooks)
    prove every done in 0..index {
      @has_typed_after(drafts[done], first, pieces.size, cell, pieces)
    } by {
      stays_typed(before, self, drafts[done], first, pieces.size, cell, pieces)
    }
  }
}

fn Search.add_write_ins_after(
  edit self,
  draft: Draft,
  first: Size,
  cell: Str,
  pieces: [Span],
  outlooks: [Outlook],
) {
  proved require @holds(draft, first) and are_outlooks(outlooks, @matches, @limit)
  claim @grew_from(old self, first + 1) and @adds_write_ins_to(old self, first, cell, pieces)
  claim @has_typed_after(draft, first, pieces.size, cell, pieces)

  // Where there's only whitespace, the box for a write-in was left empty. Only the text that each
  // piece adds is looked at, so that a long cell takes linear time.
  start = pieces[first].start
  var checked = start, is_blank = true
  for last in first..pieces.size {
    // `is_blank` is about all the text from `start` to `checked`.
    invariant (checked == start and is_blank) or is_checked(cell, start, checked, is_blank)

    end = pieces[last].end
    added = cell[checked..end]
    proof checking_more(cell, start, checked, end, is_blank)
    is_blank = is_blank and added.is_blank()
    checked = end
    match outlooks[last + 1] {
      :no_ending => continue
      // An empty box isn't a write-in that could take in the labels after it, so it's still tried.
      :too_long => if not is_blank { continue }
      :worth_trying => {}
    }

    spec before = self
    write_in = if is_blank { none } else { Span { start, end } }
    @keep(Draft { ..draft, write_in }, last + 1)
    proof stays_typed(before, self, draft, first, last, cell, pieces)
  }
}
