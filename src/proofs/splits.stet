// Why the search's finished drafts are the cell's valid splits.
part of splitting

proof fn chains_list_labels(
  splitter: Splitter,
  cell: Str,
  matches: [List<Match>],
  labels: [Label],
  first: Int,
  end: Int,
) {
  require splitter.are_matches(cell, matches) and go_forward(matches)
  decreases labels.size
  claim is_chain(matches, labels, first, end) == splitter.lists(cell, labels, first, end)

  if labels.size > 0 {
    rest = labels[..labels.size - 1]
    prove every start in 0..matches.size {
      is_chain(matches, rest, first, start) == splitter.lists(cell, rest, first, start)
    } by {
      chains_list_labels(splitter, cell, matches, rest, first, start)
    }

    prove every start, starting_here in matches {
      every found in starting_here { splitter.is_match(cell, start, found) }
    }
  }
}

spec fn Splitter.write_in_of(self, cell: Str, parse: Parse) -> Span? {
  write_in_at(cell, @pieces(cell), parse.first, parse.end)
}

spec fn Splitter.explains(self, cell: Str, parse: Parse, draft: Draft) -> Bool {
  @is_parse(cell, parse)
    and parse.labels() == draft.labels.keys()
    and draft.write_in == @write_in_of(cell, parse)
}

spec fn Splitter.is_explained(self, cell: Str, draft: Draft) -> Bool {
  any parse: Parse { @explains(cell, parse, draft) }
}

spec fn Splitter.is_found(self, cell: Str, parse: Parse, search: Search) -> Bool {
  search.stands_for(parse.labels(), @write_in_of(cell, parse), search.matches.size)
}

spec fn Splitter.is_solved_by(self, cell: Str, search: Search) -> Bool {
  opaque
  (every draft: Draft {
    if search.holds(draft, search.matches.size) { @is_explained(cell, draft) }
  })
    and every parse: Parse {
      if @is_parse(cell, parse) { @is_found(cell, parse, search) }
    }
}

// The search has gone as far as choices alone can take it, which is the piece `stuck`.
spec fn Splitter.is_stuck_at(self, cell: Str, search: Search, stuck: Int) -> Bool {
  @are_matches(cell, search.matches)
    and 0 <= stuck <= search.matches.size
    and @choices_stop_by(cell, stuck)
    and (every end: Int, draft: Draft {
      if search.holds(draft, end) {
        end <= stuck and draft.write_in is none and @lists(cell, draft.labels.keys(), 0, end)
      }
    })
    and every parse: Parse {
      if @is_parse(cell, parse) {
        parse.first == stuck and search.stands_for(parse.before, none, stuck)
      }
    }
}

proof fn holds_some(search: Search, labels: [Label], write_in: Span?, end: Int) {
  require search.stands_for(labels, write_in, end)
  claim any draft: Draft { search.holds(draft, end) }
}

proof fn choices_get_stuck(
  splitter: Splitter,
  cell: Str,
  fresh: Search,
  search: Search,
  stuck: Int,
) {
  require splitter.are_matches(cell, fresh.matches) and fresh.stands_for([], none, 0)
  require every end: Int, draft: Draft {
    if fresh.holds(draft, end) {
      end == 0 and draft.labels.size == 0 and draft.write_in is none
    }
  }

  require search.grew_from(fresh, 1) and search.continues(fresh) and search.has_tried_from(0)
  require any draft: Draft { search.holds(draft, stuck) }
  require every end: Int, draft: Draft {
    if search.holds(draft, end) { end <= stuck }
  }

  claim splitter.is_stuck_at(cell, search, stuck)

  still_stands_for(fresh, search, 1, [], none, 0)
  prove every end: Int, draft: Draft {
    if search.holds(draft, end) {
      draft.write_in is none and splitter.lists(cell, draft.labels.keys(), 0, end)
    }
  } by {
    prove fresh.has_origin(draft, end)
    prove draft.write_in is none and is_chain(search.matches, draft.labels.keys(), 0, end)
    chains_list_labels(splitter, cell, search.matches, draft.labels.keys(), 0, end)
  }

  prove every parse: Parse {
    if are_distinct(parse.before) and splitter.lists(cell, parse.before, 0, parse.first) {
      parse.first <= stuck and search.stands_for(parse.before, none, parse.first)
    }
  } by {
    chains_list_labels(splitter, cell, search.matches, parse.before, 0, parse.first)
    follows_chain(search, [], none, parse.before, 0, parse.first)
    holds_some(search, parse.before, none, parse.first)
  }

  prove every parse: Parse, draft: Draft {
    if splitter.is_parse(cell, parse) and search.holds(draft, stuck) {
      stuck <= parse.first and are_distinct(parse.before)
    }
  } by {
    starts_distinct(parse.before, parse.after)
    other = Parse { before: draft.labels.keys(), first: stuck, end: stuck, after: [] }
    goes_no_further(splitter, cell, other, parse.first)
  }
}

proof fn goes_no_further(splitter: Splitter, cell: Str, other: Parse, first: Int) {
  require splitter.choices_stop_by(cell, first)
  require are_distinct(other.before) and splitter.lists(cell, other.before, 0, other.first)
  claim other.first <= first
}

proof fn solved_by_choices(splitter: Splitter, cell: Str, search: Search, stuck: Int) {
  require splitter.is_stuck_at(cell, search, stuck)
  require stuck == search.matches.size or not splitter.allows_write_in
  claim splitter.is_solved_by(cell, search)

  size = search.matches.size
  prove every draft: Draft {
    if search.holds(draft, size) { splitter.is_explained(cell, draft) }
  } by {
    prove splitter.explains(
      cell,
      Parse { before: draft.labels.keys(), first: size, end: size, after: [] },
      draft,
    )
  }

  prove every parse: Parse {
    if splitter.is_parse(cell, parse) { splitter.is_found(cell, parse, search) }
  } by {
    chains_list_labels(splitter, cell, search.matches, parse.after, size, size)
    prove parse.after.size == 0
    prove parse.labels() == parse.before
  }
}

// `typed` is `plain` with its write-ins, and `search` has the choices after those too.
spec fn Splitter.goes_on(
  self,
  cell: Str,
  plain: Search,
  typed: Search,
  search: Search,
  stuck: Int,
) -> Bool {
  pieces = @pieces(cell)
  @is_stuck_at(cell, plain, stuck)
    and stuck < pieces.size
    and @allows_write_in
    and typed.grew_from(plain, stuck + 1)
    and typed.adds_write_ins_to(plain, stuck, cell, pieces)
    and (every draft: Draft {
      if typed.holds(draft, stuck) {
        typed.has_typed_after(draft, stuck, pieces.size, cell, pieces)
      }
    })
    and search.grew_from(typed, stuck + 2)
    and search.continues(typed)
    and search.has_tried_from(stuck + 1)
}

proof fn is_not_made_up(
  splitter: Splitter,
  cell: Str,
  plain: Search,
  typed: Search,
  search: Search,
  stuck: Int,
  origin: Draft,
  end: Int,
  draft: Draft,
) {
  require splitter.goes_on(cell, plain, typed, search, stuck)
  require typed.holds(origin, end)
    and leads_to(typed.matches, origin, end, draft, typed.matches.size)
  claim splitter.is_explained(cell, draft)

  size = typed.matches.size
  before = origin.labels.keys()
  after = draft.labels.keys()[before.size..]
  prove before + after == draft.labels.keys()
  chains_list_labels(splitter, cell, typed.matches, after, end, size)
  if plain.holds(origin, end) {
    // Then choices alone would have reached the end.
    chains_list_labels(splitter, cell, typed.matches, before, 0, end)
    chains_join(typed.matches, before, after, 0, end, size)
    chains_list_labels(splitter, cell, typed.matches, before + after, 0, size)
    goes_no_further(
      splitter,
      cell,
      Parse { before: before + after, first: size, end: size, after: [] },
      stuck,
    )
  } else {
    prove stuck < end <= size and splitter.lists(cell, before, 0, stuck)
    prove splitter.explains(cell, Parse { before, first: stuck, end, after }, draft)
  }
}

spec fn Splitter.is_short(self, cell: Str, parse: Parse, limit: Int) -> Bool {
  parse.after.size < limit or @write_in_of(cell, parse) is none
}

spec fn Splitter.finds_short(self, cell: Str, search: Search) -> Bool {
  every parse: Parse {
    if @is_parse(cell, parse) and @is_short(cell, parse, search.limit) {
      @is_found(cell, parse, search)
    }
  }
}

proof fn is_not_missed(
  splitter: Splitter,
  cell: Str,
  plain: Search,
  typed: Search,
  search: Search,
  stuck: Int,
  parse: Parse,
) {
  require splitter.goes_on(cell, plain, typed, search, stuck) and splitter.is_parse(cell, parse)
  require splitter.is_short(cell, parse, search.limit)
  claim splitter.is_found(cell, parse, search)

  write_in = splitter.write_in_of(cell, parse)
  still_stands_for(plain, typed, stuck + 1, parse.before, none, stuck)
  chains_list_labels(splitter, cell, search.matches, parse.after, parse.end, search.matches.size)
  prove are_distinct(parse.after)

  takes_step(typed, Step { start: stuck, end: parse.end, added: [], write_in }, parse.before, none)
  still_stands_for(typed, search, stuck + 2, parse.before, write_in, parse.end)
  follows_chain(search, parse.before, write_in, parse.after, parse.end, search.matches.size)
}

// A write-in that takes in the labels `head` leaves a valid split.
proof fn write_in_may_grow(
  splitter: Splitter,
  cell: Str,
  search: Search,
  parse: Parse,
  head: [Label],
  longer: Parse,
) {
  require splitter.are_matches(cell, search.matches) and splitter.is_parse(cell, parse)
  require longer.before == parse.before and longer.first == parse.first
  require head + longer.after == parse.after and parse.end <= longer.end <= search.matches.size
  require is_chain(search.matches, longer.after, longer.end, search.matches.size)
  require splitter.write_in_of(cell, parse) is not none and parse.first < parse.end
  claim splitter.is_parse(cell, longer)
  claim splitter.write_in_of(cell, longer) is some(span)
    and span.end == splitter.pieces(cell)[longer.end - 1].end

  chains_list_labels(splitter, cell, search.matches, longer.after, longer.end, search.matches.size)
  text_stays_text(splitter, cell, parse.first, parse.end, longer.end)
}

// These are different finished drafts, whose write-ins all end after the byte `end`.
spec fn Search.type_past(self, crowd: [Draft], end: Int) -> Bool {
  are_different(crowd) and every draft in crowd {
    @holds(draft, @matches.size) and draft.write_in is some(span) and span.end > end
  }
}

// This is why a long ending needn't be tried. Going back from the cell's end, each of its labels
// starts a short ending, and `crowd` has a split for each of those so far.
proof fn shorter_endings_crowd(
  splitter: Splitter,
  cell: Str,
  search: Search,
  parse: Parse,
  head: [Label],
  tail: [Label],
  middle: Int,
  crowd: [Draft],
) {
  spec size = search.matches.size
  spec pieces = splitter.pieces(cell)

  require splitter.are_matches(cell, search.matches) and splitter.finds_short(cell, search)
  require splitter.is_parse(cell, parse) and not splitter.is_short(cell, parse, search.limit)
  require 0 <= parse.first < parse.end <= middle <= size and head + tail == parse.after
  require is_chain(search.matches, head, parse.end, middle)
  require is_chain(search.matches, tail, middle, size)
  require crowd.size == tail.size <= size - middle
  require search.type_past(crowd, pieces[middle - 1].end)
  decreases head.size

  claim search.is_crowded(parse.labels(), size)

  if crowd.size >= search.limit {
    // There are enough short endings to fill the list.
    prove search.is_crowd(crowd, parse.labels(), size)
  } else if not search.is_crowded(parse.labels(), size) {
    longer = Parse { before: parse.before, first: parse.first, end: middle, after: tail }
    write_in_may_grow(splitter, cell, search, parse, head, longer)
    prove splitter.is_found(cell, longer, search)
    prove every other: List<Draft> {
      if search.is_crowd(other, longer.labels(), size) {
        search.is_crowd(other, parse.labels(), size)
      }
    }

    label = head[head.size - 1]
    rest = head[..head.size - 1]
    prove every draft: Draft, start: Int {
      if search.is_kept(draft, longer.labels(), splitter.write_in_of(cell, longer), size)
          and is_chain(search.matches, rest, parse.end, start)
          and is_chain(search.matches, [label], start, middle) {
        search.is_crowded(parse.labels(), size)
      }
    } by {
      chains_join(search.matches, [label], tail, start, middle, size)
      pieces_end_in_order(splitter, cell, start - 1, middle - 1)
      more = crowd + [draft]
      shorter_endings_crowd(splitter, cell, search, parse, rest, [label] + tail, start, more)
    }
  }
}

proof fn solved_with_write_in(
  splitter: Splitter,
  cell: Str,
  plain: Search,
  typed: Search,
  search: Search,
  stuck: Int,
) {
  require splitter.goes_on(cell, plain, typed, search, stuck)
  claim splitter.is_solved_by(cell, search)

  prove every end: Int, origin: Draft, draft: Draft {
    if typed.holds(origin, end)
        and leads_to(typed.matches, origin, end, draft, typed.matches.size) {
      splitter.is_explained(cell, draft)
    }
  } by {
    is_not_made_up(splitter, cell, plain, typed, search, stuck, origin, end, draft)
  }

  prove every parse: Parse {
    if splitter.is_parse(cell, parse) and splitter.is_short(cell, parse, search.limit) {
      splitter.is_found(cell, parse, search)
    }
  } by {
    is_not_missed(splitter, cell, plain, typed, search, stuck, parse)
  }

  prove every parse: Parse {
    if splitter.is_parse(cell, parse) and not splitter.is_short(cell, parse, search.limit) {
      splitter.is_found(cell, parse, search)
    }
  } by {
    size = search.matches.size
    chains_list_labels(splitter, cell, search.matches, parse.after, parse.end, size)
    shorter_endings_crowd(splitter, cell, search, parse, parse.after, [], size, [])
  }
}

spec fn is_made_from(split: Split, draft: Draft, cell: Str) -> Bool {
  (every id: Text { split.choices.has(id) == draft.picks(id) })
    and is_text_of(split.write_in, cell, draft.write_in)
}

// Write-ins all start at one place, so two with the same text have the same span.
proof fn splits_differ(
  splitter: Splitter,
  cell: Str,
  a: Draft,
  b: Draft,
  split_a: Split,
  split_b: Split,
) {
  require splitter.is_explained(cell, a) and splitter.is_explained(cell, b) and not are_same(a, b)
  require is_made_from(split_a, a, cell) and is_made_from(split_b, b, cell)
  claim split_a != split_b

  prove every one: Parse, other: Parse {
    if splitter.is_parse(cell, one) and splitter.is_parse(cell, other) { one.first <= other.first }
  }
}

proof fn crowd_is_finished(search: Search, drafts: [Draft], crowd: [Draft], labels: [Label]) {
  require search.are_finished(drafts) and search.is_crowd(crowd, labels, search.matches.size)
  claim drafts.size >= search.limit

  places = crowd.map(draft => drafts.find_where(other => identical(other, draft)) else -1)

  pigeonhole_in_range(places, place => place, 0, drafts.size)
}

proof fn drafts_become_splits(
  splitter: Splitter,
  cell: Str,
  search: Search,
  drafts: [Draft],
  found: [Split],
) {
  require splitter.is_solved_by(cell, search) and search.are_finished(drafts)
  require found.size == min(drafts.size, search.limit)
  require every i in 0..found.size { is_made_from(found[i], drafts[i], cell) }
  claim every split in found { splitter.is_valid(cell, split) }
  claim if found.size < search.limit {
    every split: Split {
      if splitter.is_valid(cell, split) { found.has(split) }
    }
  }

  claim every i in 0..found.size {
    every j in 0..i { found[j] != found[i] }
  }

  prove every draft in drafts { splitter.is_explained(cell, draft) } by {
    prove includes(drafts, draft)
  }

  prove every i in 0..found.size {
    every j in 0..i { found[j] != found[i] }
  } by {
    splits_differ(splitter, cell, drafts[j], drafts[i], found[j], found[i])
  }

  if found.size < search.limit {
    prove every parse: Parse, split: Split {
      if splitter.gives(cell, parse, split) { found.has(split) }
    } by {
      size = search.matches.size
      write_in = splitter.write_in_of(cell, parse)
      prove splitter.is_found(cell, parse, search)
      prove every crowd: List<Draft> {
        if search.is_crowd(crowd, parse.labels(), size) { drafts.size >= search.limit }
      } by {
        crowd_is_finished(search, drafts, crowd, parse.labels())
      }

      prove every i in 0..found.size {
        if search.is_kept(drafts[i], parse.labels(), write_in, size) { found[i] == split }
      }
    }
  }
}

proof fn only_labels_are_choices(
  splitter: Splitter,
  cell: Str,
  search: Search,
  drafts: [Draft],
  found: [Split],
  given: Parse,
) {
  require splitter.is_solved_by(cell, search) and search.are_finished(drafts)
  require found.size == min(drafts.size, search.limit)
  require every i in 0..found.size { is_made_from(found[i], drafts[i], cell) }
  require splitter.is_only_labels(cell, given.before)
  claim count_every_label(found, given.before, search.limit)

  size = splitter.pieces(cell).size
  parse = Parse { before: given.before, first: size, end: size, after: [] }
  prove parse.labels() == given.before
  prove splitter.is_found(cell, parse, search)

  // Labels alone reach the cell's end, so no write-in may start before it.
  prove every other: Parse {
    if splitter.is_parse(cell, other) { splitter.write_in_of(cell, other) is none }
  }

  prove every draft in drafts { splitter.is_explained(cell, draft) }

  prove every crowd: List<Draft> {
    if search.is_crowd(crowd, parse.labels(), search.matches.size) { drafts.size >= search.limit }
  } by {
    crowd_is_finished(search, drafts, crowd, parse.labels())
  }
}
