// Finds where a write-in may end, so that the search doesn't follow up those that lead nowhere.
part of splitting

// For each piece, and for the cell's end, some labels that every way on from there has to use.
// It's none where there's no way on.
type Needs = List<Set<Label>?>

// Whether labels alone lead from the piece `first` to the cell's end, with none of them twice.
spec fn can_finish(matches: [List<Match>], first: Int) -> Bool {
  any parse: Parse {
    is_chain(matches, parse.after, first, matches.size) and are_distinct(parse.after)
  }
}

spec fn has_every_ending(may_finish: [Bool], matches: [List<Match>]) -> Bool {
  may_finish.size == matches.size + 1
    and every first, is_possible in may_finish { is_possible or not can_finish(matches, first) }
}

// Returns false for each piece from which choices surely can't reach the end. If no labels overlap,
// that's all but the cell's last run of different labels.
fn possible_endings(matches: [List<Match>]) -> List<Bool> {
  proved require go_forward(matches)
  claim has_every_ending(result, matches)

  var needs: Needs = List.filled(matches.size + 1, none)
  needs[matches.size] = Set()
  for start in reverse 0..matches.size {
    // Matches only go forward, so the pieces that they lead to are already done.
    invariant are_needs_from(needs, matches, start)

    needs[start] = needed_for(matches[start], needs)
  }

  proof no_ending_is_missed(needs, matches)
  needs.map(needed => needed is not none)
}

// Returns the labels that are needed whichever of these matches is taken.
fn needed_for(starting_here: [Match], needs: Needs) -> Set<Label>? {
  proved require every found in starting_here { 0 <= found.end < needs.size }
  claim every found in starting_here { allows(result, found.label, needs[found.end]) }

  var common: Set<Label>? = none
  for found in starting_here {
    later = needs[found.end] else continue
    if later.has(found.label) { continue }

    var needed = copy later
    needed.add(found.label)
    if common is some(others) { needed.retain_all(others) }
    common = needed
  }

  common
}
