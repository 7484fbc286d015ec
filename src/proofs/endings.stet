// Why working back from a cell's end rules out no write-in that a valid split has.
part of splitting

// Whether `needed` leaves room to go on with this label, and then with what's needed after it.
spec fn allows(needed: Set<Label>?, next: Label, after: Set<Label>?) -> Bool {
  later = after else return true
  later.has(next)
    or (needed is some(labels) and every label: Label {
      if labels.has(label) { label == next or later.has(label) }
    })
}

spec fn meets(labels: [Label], needs: [Set<Label>?], start: Int) -> Bool {
  0 <= start < needs.size and needs[start] is some(needed) and every label: Label {
    if needed.has(label) { labels.has(label) }
  }
}

spec fn are_needs_from(needs: [Set<Label>?], matches: [List<Match>], first: Int) -> Bool {
  0 <= first
    and needs.size == matches.size + 1
    and go_forward(matches)
    and meets([], needs, matches.size)
    and every start in first..matches.size {
      every found in matches[start] { allows(needs[start], found.label, needs[found.end]) }
    }
}

proof fn chain_meets_needs(
  needs: [Set<Label>?],
  matches: [List<Match>],
  head: [Label],
  tail: [Label],
  first: Int,
  middle: Int,
) {
  require are_needs_from(needs, matches, 0) and is_chain(matches, head, first, middle)
  require are_distinct(head + tail) and meets(tail, needs, middle)
  decreases head.size
  claim meets(head + tail, needs, first)

  if head.last() is some(label) {
    rest = head[..head.size - 1]
    prove every start in 0..matches.size {
      every found in matches[start] {
        if found.label == label and found.end == middle and is_chain(matches, rest, first, start) {
          meets(head + tail, needs, first)
        }
      }
    } by {
      chain_meets_needs(needs, matches, rest, [label] + tail, first, start)
    }
  }
}

proof fn no_ending_is_missed(needs: [Set<Label>?], matches: [List<Match>]) {
  require are_needs_from(needs, matches, 0)
  claim every first in 0..needs.size {
    every parse: Parse {
      if is_ending(matches, parse.after, first) {
        needs[first] is some(needed) and needed.size <= parse.after.size
      }
    }
  } by {
    chain_meets_needs(needs, matches, parse.after, [], first, matches.size)
    if needs[first] is some(needed) { pigeonhole(needed.keys(), label => label, parse.after) }
  }
}
