// Finds where a write-in is worth stopping, so that the search doesn't follow up every place.
//
// A write-in's ending is the labels after it. The write-in could also take in each of those in
// turn, so an ending of `limit` labels means that there are `limit` splits with shorter ones. Those
// are enough to fill the list, so the search's shortcut is not to try such a long ending. With a
// limit of 2, `mine, A, B, C` stops the write-in after `C` and after `B`, but not after `A` or
// `mine`.
part of splitting

// For each piece, and for the cell's end, some labels that every ending from there has to use. It's
// none where there's no ending.
type Needs = List<Set<Label>?>

// What comes of stopping a write-in just before some piece.
type Outlook = no_ending | too_long | worth_trying

// Whether these labels alone lead from the piece `first` to the cell's end, with none of them
// twice.
spec fn is_ending(matches: [List<Match>], labels: [Label], first: Int) -> Bool {
  is_chain(matches, labels, first, matches.size) and are_distinct(labels)
}

// No ending is overlooked, and only those of `limit` labels or more are called too long.
spec fn are_outlooks(outlooks: [Outlook], matches: [List<Match>], limit: Int) -> Bool {
  outlooks.size == matches.size + 1 and every first, outlook in outlooks {
    every parse: Parse {
      if is_ending(matches, parse.after, first) {
        outlook is :worth_trying or (outlook is :too_long and parse.after.size >= limit)
      }
    }
  }
}

// Returns the outlook at each piece, and at the cell's end, for a write-in that starts at the piece
// `first` and follows these drafts.
fn find_outlooks(
  matches: [List<Match>],
  drafts: [Draft],
  first: Size,
  limit: Limit,
) -> List<Outlook> {
  proved require go_forward(matches)
  claim are_outlooks(result, matches, limit)

  needs = find_needs(matches)
  proof no_ending_is_missed(needs, matches)
  has_room_for_long = matches.size - first > limit
  takes_shortcut =
    has_room_for_long and not shortcut_may_reorder(matches, needs, drafts, first, limit)
  needs.map(needed => match needed {
    none => Outlook.no_ending
    some(labels) if takes_shortcut and labels.size >= limit => Outlook.too_long
    some(_) => Outlook.worth_trying
  })
}

// If no labels overlap, there's only an ending in the cell's last run of different labels.
fn find_needs(matches: [List<Match>]) -> Needs {
  proved require go_forward(matches)
  claim are_needs_from(result, matches, 0)

  var needs: Needs = List.filled(matches.size + 1, none)
  needs[matches.size] = Set()
  for start in reverse 0..matches.size {
    // Matches only go forward, so the pieces that they lead to are already done.
    invariant are_needs_from(needs, matches, start)

    needs[start] = needed_for(matches[start], needs)
  }

  needs
}

// Returns the labels that are needed whichever of these matches is taken.
fn needed_for(starting_here: [Match], needs: Needs) -> Set<Label>? {
  proved require every found in starting_here { 0 <= found.end < needs.size }
  claim every found in starting_here { allows(result, found.label, needs[found.end]) }

  var common: Set<Label>? = none
  for found in starting_here {
    later = needs[found.end] else continue
    if later.has(found.label) { continue }

    var needed = copy later
    needed.add(found.label)
    if common is some(others) { needed.retain_all(others) }
    common = needed
  }

  common
}

// Whether the shortcut might change which splits come first. This is only here to keep the order in
// the `splits` column. The shortcut would always leave enough valid splits, and change no status.
//
// Short endings usually come first anyway. But a label of a short ending may also be read in
// another place, either after the piece `first`, or by just some of the `drafts` that end there. A
// draft with a long ending can then share a group with those that have short ones, and be listed
// among them.
//
// Say that the choices are [A, B, C], [D, "A, B"] and ["B, B"], and the limit is 5. In
// `A, B, mine, B, B, B, D, A, C`, just one of the two drafts before the write-in has used `A`,
// which comes again near the end. The fifth split has the write-in `mine` and five labels after it,
// where the shortcut would give the write-in `mine, B, B`.
fn shortcut_may_reorder(
  matches: [List<Match>],
  needs: Needs,
  drafts: [Draft],
  first: Size,
  limit: Limit,
) -> Bool {
  var seen = Set<Label>()
  if drafts.size > 1 {
    for draft in drafts { seen.add_all(draft.labels) }
  }

  for start in first + 1..matches.size {
    if needs[start] is none { continue }
    for found in matches[start] {
      rest = needs[found.end] else continue
      if not seen.add(found.label) and rest.size < limit { return true }
    }
  }

  false
}
