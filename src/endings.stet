// Finds where a write-in may end, so that the search doesn't follow up those that lead nowhere.
part of splitting

// For each piece, and for the cell's end, some labels that every way on from there has to use.
// It's none where there's no way on.
type Needs = List<Set<Label>?>

// For each piece, and for the cell's end, a number of labels that every way on from there has at
// least. It's none where there's no way on.
type Endings = List<Int?>

// Whether these labels alone lead from the piece `first` to the cell's end, with none of them
// twice.
spec fn is_ending(matches: [List<Match>], labels: [Label], first: Int) -> Bool {
  is_chain(matches, labels, first, matches.size) and are_distinct(labels)
}

spec fn has_every_ending(endings: [Int?], matches: [List<Match>]) -> Bool {
  endings.size == matches.size + 1 and every first, fewest in endings {
    every parse: Parse {
      if is_ending(matches, parse.after, first) {
        fewest is some(size) and size <= parse.after.size
      }
    }
  }
}

// If no labels overlap, there's only a way on from the cell's last run of different labels.
fn possible_endings(matches: [List<Match>]) -> Endings {
  proved require go_forward(matches)
  claim has_every_ending(result, matches)

  var needs: Needs = List.filled(matches.size + 1, none)
  needs[matches.size] = Set()
  for start in reverse 0..matches.size {
    // Matches only go forward, so the pieces that they lead to are already done.
    invariant are_needs_from(needs, matches, start)

    needs[start] = needed_for(matches[start], needs)
  }

  proof no_ending_is_missed(needs, matches)
  needs.map(needed => needed?.size)
}

// Returns the labels that are needed whichever of these matches is taken.
fn needed_for(starting_here: [Match], needs: Needs) -> Set<Label>? {
  proved require every found in starting_here { 0 <= found.end < needs.size }
  claim every found in starting_here { allows(result, found.label, needs[found.end]) }

  var common: Set<Label>? = none
  for found in starting_here {
    later = needs[found.end] else continue
    if later.has(found.label) { continue }

    var needed = copy later
    needed.add(found.label)
    if common is some(others) { needed.retain_all(others) }
    common = needed
  }

  common
}

// Whether a label in an ending of fewer than `limit` may also be read in another place, either
// after the piece `first`, or by just some of the `drafts` that end there. Two drafts can then have
// the same key from different places, so one with a long ending may be listed before those with
// short ones.
fn is_tangled(
  matches: [List<Match>],
  endings: Endings,
  drafts: [Draft],
  first: Size,
  limit: Limit,
) -> Bool {
  var seen = Set<Label>()
  if drafts.size > 1 {
    for draft in drafts { seen.add_all(draft.labels) }
  }

  for start in first + 1..matches.size {
    if endings[start] is none { continue }
    for found in matches[start] {
      rest = endings[found.end] else continue
      if not seen.add(found.label) and rest < limit { return true }
    }
  }

  false
}
