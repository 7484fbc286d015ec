// Why the search makes nothing up, and loses nothing that matters when a group is full.
part of splitting

spec fn go_forward(matches: [List<Match>]) -> Bool {
  every start, starting_here in matches {
    every found in starting_here { start < found.end <= matches.size }
  }
}

// Whether any label of this one's choice starts at the piece `end` or later.
spec fn recurs(last_start: Map<Text, Int>, label: Label, end: Int) -> Bool {
  last_start.get(label.choice) is some(at) and at >= end
}

spec fn are_last_starts(last_start: Map<Text, Int>, matches: [List<Match>]) -> Bool {
  (every label: Label { not recurs(last_start, label, matches.size) })
    and every start, starting_here in matches {
      every found in starting_here { recurs(last_start, found.label, start) }
    }
}

spec fn Draft.picks(self, id: Text) -> Bool { picks(@labels.keys(), id) }

spec fn are_same(a: Draft, b: Draft) -> Bool {
  a.write_in == b.write_in and every id: Text { a.picks(id) == b.picks(id) }
}

spec fn are_different(drafts: [Draft]) -> Bool {
  every i in 0..drafts.size {
    every j in 0..i { not are_same(drafts[j], drafts[i]) }
  }
}

spec fn includes(drafts: [Draft], draft: Draft) -> Bool {
  any one in drafts { identical(one, draft) }
}

spec fn is_key(key: [Label], draft: Draft, last_start: Map<Text, Int>, end: Int) -> Bool {
  every label: Label {
    key.has(label) == (draft.labels.has(label) and recurs(last_start, label, end))
  }
}

spec fn is_group(group: [Draft], key: [Label], last_start: Map<Text, Int>, end: Int) -> Bool {
  group.size > 0
    and are_different(group)
    and every draft in group { is_key(key, draft, last_start, end) }
}

spec fn is_needless(group: [Draft], draft: Draft, limit: Int) -> Bool {
  group.size >= limit or any kept in group { are_same(kept, draft) }
}

spec fn was_offered(
  before: Map<List<Label>, List<Draft>>,
  after: Map<List<Label>, List<Draft>>,
  key: List<Label>,
  draft: Draft,
  limit: Int,
) -> Bool {
  had: [Draft] = if before.get(key) is some(drafts) { drafts } else { [] }
  (every other: List<Label> {
    other == key or identical(after.get(other), before.get(other))
  })
    and after.get(key) is some(group)
    and if is_needless(had, draft, limit) {
      identical(group[..], had)
    } else {
      identical(group[..], had + [draft])
    }
}

spec fn Search.holds(self, draft: Draft, end: Int) -> Bool {
  0 <= end < @groups.size and any _, group in @groups[end] { includes(group, draft) }
}

// Drafts were only added, and none of them ends before `first_end`.
spec fn Search.grew_from(self, before: Search, first_end: Int) -> Bool {
  @matches == before.matches
    and identical(@last_start, before.last_start)
    and @limit == before.limit
    and (every end: Int, draft: Draft {
      if before.holds(draft, end) { @holds(draft, end) }
    })
    and every end: Int, draft: Draft {
      if @holds(draft, end) and end < first_end { before.holds(draft, end) }
    }
}

// Whether this draft can be finished in the same ways as one that has `labels`.
spec fn is_alike(draft: Draft, labels: [Label], last_start: Map<Text, Int>, end: Int) -> Bool {
  every label: Label {
    if recurs(last_start, label, end) { draft.labels.has(label) == labels.has(label) }
  }
}

spec fn Search.is_crowd(self, crowd: [Draft], labels: [Label], end: Int) -> Bool {
  crowd.size >= @limit and are_different(crowd) and every draft in crowd {
    @holds(draft, end) and is_alike(draft, labels, @last_start, end)
  }
}

spec fn Search.is_crowded(self, labels: [Label], end: Int) -> Bool {
  any crowd: List<Draft> { @is_crowd(crowd, labels, end) }
}

spec fn Search.is_kept(self, draft: Draft, labels: [Label], write_in: Span?, end: Int) -> Bool {
  @holds(draft, end)
    and draft.write_in == write_in
    and is_alike(draft, labels, @last_start, end)
    and every id: Text { draft.picks(id) == picks(labels, id) }
}

// The search has a draft that's as good as this one, or else `limit` others that will do as well.
spec fn Search.stands_for(self, labels: [Label], write_in: Span?, end: Int) -> Bool {
  opaque
  @is_crowded(labels, end) or any draft: Draft { @is_kept(draft, labels, write_in, end) }
}

spec fn Search.has_extended(self, draft: Draft, found: Match) -> Bool {
  draft.labels.has(found.label)
    or @stands_for(draft.labels.keys() + [found.label], draft.write_in, found.end)
}

spec fn Search.has_tried(self, start: Int, found: Match) -> Bool {
  every draft: Draft {
    if @holds(draft, start) { @has_extended(draft, found) }
  }
}

spec fn Search.has_tried_all(self, start: Int) -> Bool {
  0 <= start < @matches.size and every found in @matches[start] { @has_tried(start, found) }
}

spec fn Search.has_tried_from(self, first: Int) -> Bool {
  every start in first..@matches.size { @has_tried_all(start) }
}

// Matches of these labels lead from the piece `first` to the piece `end`.
spec fn is_chain(matches: [List<Match>], labels: [Label], first: Int, end: Int) -> Bool {
  decreases labels.size
  claim if result { first <= end }

  label = labels.last() else return first == end
  any start in 0..matches.size {
    start < end
      and (any found in matches[start] { found.label == label and found.end == end })
      and is_chain(matches, labels[..labels.size - 1], first, start)
  }
}

spec fn leads_to(
  matches: [List<Match>],
  origin: Draft,
  first: Int,
  draft: Draft,
  end: Int,
) -> Bool {
  had = origin.labels.keys()
  labels = draft.labels.keys()
  draft.write_in == origin.write_in
    and had.size <= labels.size
    and labels[..had.size] == had
    and is_chain(matches, labels[had.size..], first, end)
}

spec fn Search.has_origin(self, draft: Draft, end: Int) -> Bool {
  opaque

  claim if @holds(draft, end) { result }

  prove leads_to(@matches, draft, end, draft, end)

  any first: Int, origin: Draft {
    @holds(origin, first) and leads_to(@matches, origin, first, draft, end)
  }
}

// Every draft is one that was there before, with a chain of choices after it.
spec fn Search.continues(self, before: Search) -> Bool {
  every end: Int, draft: Draft {
    if @holds(draft, end) { before.has_origin(draft, end) }
  }
}

proof fn keeping_grows(before: Search, after: Search, draft: Draft, key: List<Label>, end: Int) {
  require 0 <= end < before.groups.size and after.groups.size == before.groups.size
  require every at in 0..before.groups.size {
    at == end or identical(after.groups[at], before.groups[at])
  }

  require was_offered(before.groups[end], after.groups[end], key, draft, before.limit)
  claim every at: Int, held: Draft {
    if before.holds(held, at) { after.holds(held, at) }
  }

  claim every at: Int, held: Draft {
    if after.holds(held, at) {
      before.holds(held, at) or (at == end and identical(held, draft))
    }
  }
}

proof fn group_stands_for(search: Search, draft: Draft, key: List<Label>, end: Int) {
  require 0 <= end < search.groups.size and is_key(key, draft, search.last_start, end)
  require search.groups[end].get(key) is some(drafts) and is_needless(drafts, draft, search.limit)
  claim search.stands_for(draft.labels.keys(), draft.write_in, end)
}

proof fn still_stands_for(
  before: Search,
  after: Search,
  first_end: Int,
  labels: [Label],
  write_in: Span?,
  end: Int,
) {
  require after.grew_from(before, first_end)
  claim if before.stands_for(labels, write_in, end) { after.stands_for(labels, write_in, end) }
}

proof fn stays_extended(before: Search, after: Search, first_end: Int, draft: Draft, found: Match) {
  require after.grew_from(before, first_end)
  claim if before.has_extended(draft, found) { after.has_extended(draft, found) }
}

proof fn stays_tried(before: Search, after: Search, first_end: Int, start: Int, found: Match) {
  require after.grew_from(before, first_end)
    and start < first_end
    and before.has_tried(start, found)
  claim after.has_tried(start, found)

  prove every draft: Draft {
    if after.holds(draft, start) { after.has_extended(draft, found) }
  }
}

proof fn all_stay_tried(before: Search, after: Search, first_end: Int, start: Int) {
  require after.grew_from(before, first_end) and start < first_end and before.has_tried_all(start)
  claim after.has_tried_all(start)

  prove every found in after.matches[start] { after.has_tried(start, found) } by {
    stays_tried(before, after, first_end, start, found)
  }
}

proof fn one_choice_continues(
  search: Search,
  origin: Draft,
  start: Int,
  found: Match,
  draft: Draft,
) {
  require search.holds(origin, start)
    and start < search.matches.size
    and search.matches[start].has(found)
  require draft.write_in == origin.write_in
    and draft.labels.keys() == origin.labels.keys() + [found.label]
  claim search.has_origin(draft, found.end)
}

proof fn chains_join(
  matches: [List<Match>],
  head: [Label],
  tail: [Label],
  first: Int,
  middle: Int,
  end: Int,
) {
  require is_chain(matches, head, first, middle) and is_chain(matches, tail, middle, end)
  decreases tail.size
  claim is_chain(matches, head + tail, first, end)

  if tail.size > 0 {
    rest = tail[..tail.size - 1]
    prove every start in 0..matches.size {
      if is_chain(matches, rest, middle, start) { is_chain(matches, head + rest, first, start) }
    } by {
      chains_join(matches, head, rest, first, middle, start)
    }
  }
}

proof fn origins_join(search: Search, between: Draft, middle: Int, draft: Draft, end: Int) {
  require search.has_origin(between, middle)
    and leads_to(search.matches, between, middle, draft, end)
  claim search.has_origin(draft, end)

  prove every first: Int, origin: Draft {
    if leads_to(search.matches, origin, first, between, middle) {
      leads_to(search.matches, origin, first, draft, end)
    }
  } by {
    labels = draft.labels.keys()
    head = between.labels.keys()[origin.labels.keys().size..]
    tail = labels[between.labels.keys().size..]
    chains_join(search.matches, head, tail, first, middle, end)
  }
}

proof fn continuing_twice(a: Search, b: Search, c: Search, first_end: Int, later_end: Int) {
  require b.grew_from(a, first_end) and b.continues(a)
  require c.grew_from(b, later_end) and c.continues(b) and first_end <= later_end
  claim c.grew_from(a, first_end) and c.continues(a)

  prove every middle: Int, between: Draft, end: Int, draft: Draft {
    if b.holds(between, middle) and leads_to(b.matches, between, middle, draft, end) {
      a.has_origin(draft, end)
    }
  } by {
    origins_join(a, between, middle, draft, end)
  }
}

// Each write-in from the piece `first` up to the piece `most` has been tried after this draft,
// if it's blank or has a short ending.
spec fn Search.has_typed_after(
  self,
  draft: Draft,
  first: Int,
  most: Int,
  cell: Str,
  pieces: [Span],
) -> Bool {
  every end in first + 1..most + 1 {
    not @is_worth_trying(write_in_at(cell, pieces, first, end), end)
      or @stands_for(draft.labels.keys(), write_in_at(cell, pieces, first, end), end)
  }
}

spec fn Search.is_worth_trying(self, write_in: Span?, end: Int) -> Bool {
  any parse: Parse {
    is_ending(@matches, parse.after, end) and (write_in is none or parse.after.size < @limit)
  }
}

spec fn Search.adds_write_ins_to(
  self,
  before: Search,
  first: Int,
  cell: Str,
  pieces: [Span],
) -> Bool {
  every end: Int, draft: Draft {
    if @holds(draft, end) and not before.holds(draft, end) {
      draft.write_in == write_in_at(cell, pieces, first, end) and any origin: Draft {
        before.holds(origin, first) and identical(origin.labels, draft.labels)
      }
    }
  }
}

proof fn stays_typed(
  before: Search,
  after: Search,
  draft: Draft,
  first: Int,
  most: Int,
  cell: Str,
  pieces: [Span],
) {
  require after.grew_from(before, first + 1)
    and before.has_typed_after(draft, first, most, cell, pieces)
  claim after.has_typed_after(draft, first, most, cell, pieces)
}

spec fn Search.are_finished(self, drafts: [Draft]) -> Bool {
  are_different(drafts)
    and every draft: Draft { includes(drafts, draft) == @holds(draft, @matches.size) }
}

proof fn one_group_at_the_end(search: Search) {
  claim search.groups[search.matches.size].size <= 1

  entries = search.groups[search.matches.size].entry_list()
  prove every entry in entries { entry.key.size == 0 }
}

// A way to go on from the drafts that end at `start`: with more choices, or with a write-in.
spec data Step { start: Int, end: Int, added: List<Label>, write_in: Span? }

spec fn Step.is_taken(self, search: Search, labels: [Label], write_in: Span?) -> Bool {
  search.stands_for(labels + @added, write_in else @write_in, @end)
}

spec fn Step.fits(self, draft: Draft) -> Bool {
  every label in @added { not draft.labels.has(label) }
}

spec fn Step.turns(self, search: Search, draft: Draft, next: Draft) -> Bool {
  @fits(draft)
    and (draft.write_in is none or @write_in is none)
    and next.write_in == (draft.write_in else @write_in)
    and every id: Text { next.picks(id) == (draft.picks(id) or picks(@added, id)) }
    and is_alike(next, draft.labels.keys() + @added, search.last_start, @end)
}

spec fn Step.was_tried(self, search: Search) -> Bool {
  0 <= @start < @end < search.groups.size
    and (every label in @added { recurs(search.last_start, label, @start) })
    and every draft: Draft {
      if search.holds(draft, @start) {
        (draft.write_in is none or @write_in is none)
          and (not @fits(draft) or @is_taken(search, draft.labels.keys(), draft.write_in))
      }
    }
}

spec fn Step.successor(self, search: Search, draft: Draft) -> Draft {
  opaque

  claim if any next: Draft { search.holds(next, @end) and @turns(search, draft, next) } {
    search.holds(result, @end) and @turns(search, draft, result)
  }

  by_key = search.groups.get(@end) else return draft
  entry = by_key.entry_list()
      .first_where(entry => entry.value.any(next => @turns(search, draft, next)))
    else return draft
  entry.value.first_where(next => @turns(search, draft, next)) else draft
}

proof fn stay_different(
  search: Search,
  step: Step,
  labels: [Label],
  a: Draft,
  b: Draft,
  next_a: Draft,
  next_b: Draft,
) {
  require step.turns(search, a, next_a) and step.turns(search, b, next_b) and not are_same(a, b)
  require every label in step.added { recurs(search.last_start, label, step.start) }
  require is_alike(a, labels, search.last_start, step.start)
  require is_alike(b, labels, search.last_start, step.start)
  claim not are_same(next_a, next_b)
}

proof fn alike_moves_on(search: Search, step: Step, draft: Draft, labels: [Label]) {
  require step.was_tried(search) and every label in step.added { not labels.has(label) }
  require search.holds(draft, step.start) and is_alike(draft, labels, search.last_start, step.start)
  require not search.is_crowded(labels + step.added, step.end)

  spec next = step.successor(search, draft)
  claim search.holds(next, step.end) and step.turns(search, draft, next)
  claim is_alike(next, labels + step.added, search.last_start, step.end)

  own = draft.labels.keys() + step.added
  prove step.fits(draft)
  prove every label: Label {
    own.has(label) == (draft.labels.has(label) or step.added.has(label))
  }

  prove every crowd: List<Draft> {
    if search.is_crowd(crowd, own, step.end) {
      search.is_crowd(crowd, labels + step.added, step.end)
    }
  }
}

// This is why a full group loses nothing: its drafts all take the step, and stay different.
proof fn crowd_moves_on(search: Search, step: Step, crowd: List<Draft>, labels: [Label]) {
  require step.was_tried(search) and every label in step.added { not labels.has(label) }
  require search.is_crowd(crowd, labels, step.start) and crowd.size <= 1 << 48
  claim search.is_crowded(labels + step.added, step.end)

  if not search.is_crowded(labels + step.added, step.end) {
    moved = crowd.map(draft => step.successor(search, draft))
    prove every i in 0..crowd.size {
      search.holds(moved[i], step.end)
        and step.turns(search, crowd[i], moved[i])
        and is_alike(moved[i], labels + step.added, search.last_start, step.end)
    } by {
      alike_moves_on(search, step, crowd[i], labels)
    }

    prove every i in 0..moved.size {
      every j in 0..i { not are_same(moved[j], moved[i]) }
    } by {
      stay_different(search, step, labels, crowd[j], crowd[i], moved[j], moved[i])
    }
  }
}

proof fn takes_step(search: Search, step: Step, labels: [Label], write_in: Span?) {
  require step.was_tried(search) and every label in step.added { not labels.has(label) }
  require search.stands_for(labels, write_in, step.start)
  claim step.is_taken(search, labels, write_in)

  if not search.is_crowded(labels + step.added, step.end) {
    prove every crowd: List<Draft> {
      if search.is_crowd(crowd, labels, step.start) {
        search.is_crowded(labels + step.added, step.end)
      }
    } by {
      crowd_moves_on(search, step, crowd, labels)
    }

    prove every draft: Draft {
      if search.is_kept(draft, labels, write_in, step.start) {
        search.is_kept(
          step.successor(search, draft),
          labels + step.added,
          write_in else step.write_in,
          step.end,
        )
      }
    } by {
      alike_moves_on(search, step, draft, labels)
    }
  }
}

proof fn follows_match(search: Search, labels: [Label], write_in: Span?, start: Int, found: Match) {
  require search.has_tried_all(start)
    and search.matches[start].has(found)
    and not labels.has(found.label)
  require search.stands_for(labels, write_in, start)
  claim search.stands_for(labels + [found.label], write_in, found.end)

  takes_step(
    search,
    Step { start, end: found.end, added: [found.label], write_in: none },
    labels,
    write_in,
  )
}

proof fn follows_chain(
  search: Search,
  had: [Label],
  write_in: Span?,
  labels: [Label],
  first: Int,
  end: Int,
) {
  require search.has_tried_from(first) and search.stands_for(had, write_in, first)
  require is_chain(search.matches, labels, first, end) and are_distinct(had + labels)
  decreases labels.size
  claim search.stands_for(had + labels, write_in, end)

  if labels.last() is some(label) {
    rest = labels[..labels.size - 1]
    prove every start in 0..search.matches.size {
      every found in search.matches[start] {
        if found.label == label
            and found.end == end
            and is_chain(search.matches, rest, first, start) {
          search.stands_for(had + labels, write_in, end)
        }
      }
    } by {
      follows_chain(search, had, write_in, rest, first, start)
      follows_match(search, had + rest, write_in, start, found)
    }
  }
}

proof fn starts_distinct(head: [Label], tail: [Label]) {
  require are_distinct(head + tail)
  claim are_distinct(head) and (tail.size == 0 or not head.has(tail[0]))
}
