# Notes

## Open questions
None.

## Rules that must always hold
1. A question's base counts only people who were shown it. For someone who didn't finish, their answers
   have to show that they reached its page.
2. A question that someone skipped is never confused with one that they never saw.
3. A cell with two valid splits is flagged, and adds to no choice's count.
4. Otherwise, someone who picked a choice is counted for it, and just once, whichever of its labels their
   cell has, and even if a label has commas in it.
5. Write-in text comes out character for character as it went in, but for `--spreadsheet`'s marks.
6. An answer is never filed under the wrong question: a column in doubt stops the run. So among exports
   that follow one questionnaire, a question never reads a heading that it passed over, for a different
   one, in another of them.
7. Quarters line up by question and choice, and what wasn't asked never looks like a count of zero.
8. A warning's number is exactly the number of people that it describes, and a warning changes no record
   or count.
9. Adding `finished` changes only the statuses of blank cells of people who didn't finish, so no choice's
   or write-in's count moves.
10. `--finished-only` gives the same counts as deleting the rows of those who didn't finish.

## Other rules
- Known choices are read from the start of a cell as far as they go, and the write-in starts there.
  Someone who ticks nothing and types `Search, but faster` is counted for Search, with the write-in
  `but faster`.
- A write-in needn't come last. `my own, Search` may be one write-in, or a write-in and a choice, so
  it's flagged. So is `my own, Search,` with a last comma.
- An empty piece is never a write-in by itself. `A,, D` may be A and D with the write-in's box left
  empty, or A with the write-in `, D`, so it's `ambiguous`. If the question takes no write-in, it's
  `unrecognized`.
- A choice's label has to match in case. ASCII whitespace around it is ignored, except for any before
  it in a multiple-choice cell when the questionnaire gives a `separator`.
- Separators are found from the left and don't overlap. One is never taken for a space after a label.
- Without a `separator`, one space after a comma belongs to the comma, and not to the write-in.
- A cell of only whitespace is blank, and that includes no-break and zero-width spaces. Such
  whitespace after the last choice's separator isn't a write-in.
- A choice's label between two pieces of unknown text is part of the write-in. A second copy of a
  label that's already been read starts a write-in. Another label of the same choice doesn't: if
  `iOS` and `Android` are one choice, `iOS, Android` is that choice, once, with no write-in.
- `iOS, my own, Android` is flagged even if both labels are one choice's, since its write-in is in doubt.
- When a write-in is compared with labels, the curly marks are U+2018 to U+201F, which include `‚` and
  `„`. Single and double quotes still differ. A write-in that looks like several choices counts for each.
- For the warning of semicolons, it's the write-in that has to start with a label, and not the cell. So
  `Search, Reports;Search` counts, and `Search ;Reports` and ` Search;Reports` don't. Someone counts even
  if they have that choice already, and may be in a warning of lookalikes too.
- Two splits that differ only in the order of their choices, or in which of a choice's labels they
  read, are the same split.
- At most 16 of a cell's splits are listed, and then `...`. If there are more, a `chose` or
  `wrote_in` rule about that cell is undecided.
- The branching rules decide who was shown a question, and an answer doesn't, since survey tools keep
  the answers of people who went back and took another branch.
- A rule that depends on a flagged cell is decided if the cell's splits agree on the whole rule.
  Otherwise the person is `maybe_shown`, outside the base, even if they answered.
- A rule that names a `maybe_shown` question tries it as both shown and hidden, and doesn't work out
  which split of an earlier cell goes with which.
- There's no limit on the work that a cell or a rule may take.
- A header that's one column's whole heading and part of another's isn't in doubt: the whole one wins.
- A merged cell doesn't cover a column that has no header below it. That column has no heading and is
  ignored, even if it has answers, and the merged cells above stop there.
- An export is refused if a question has no column, several, or another's; if a row is wider or
  narrower than the header; if an id is blank or repeated; or if another export has its name.
- Exports are compared by their headings as `columns` prints them, so it doesn't matter which header row
  a cell is in. Only the first clash is reported, and only once the later export's rows are accepted.
- The last header row is only checked once every column has been found, and for answers before a value
  of `finished`.
- `columns` reads no rows, so it doesn't refuse a value that's in neither list of `finished`.
- Spaces around an id are dropped, including no-break ones. Otherwise ids are compared exactly.
- `header_rows` counts empty lines, as a spreadsheet does. After the header, a row of blank cells is
  ignored, unless there's no column of ids, and then it's someone who answered nothing. An empty line
  is such a row if the export has one column, even at the file's end, and is otherwise ignored.
- A row of blanks that counts as a person has a blank value for `finished`, like any other. One that's
  ignored isn't checked, and isn't among those who didn't finish.
- The warning of blank rows includes those who didn't finish, unless `--finished-only` leaves them out,
  even though they're in no base.
- A value of only whitespace in a list of `finished` is the same as `""`. One list may repeat a value.
- Rules are decided before how far someone got. So a blank that becomes `maybe_shown` because its page
  is in doubt puts no later rule in doubt.
- With `--finished-only`, `counts` still has its `not_reached` rows, which are 0.
- Quarters' rules are compared as they're written, so reordering a rule's list counts as a change.
  Only a changed rule is passed on to the questions that depend on it, and not a changed kind or choice.
- Quarters are in command-line order. A reworded choice has the first label from the last quarter
  that offered it. Percentages round half up to one place, and are blank if the base is 0.
- Someone with an ambiguous cell is in the base, so such cells can only lower a choice's share.
- `--spreadsheet` doesn't mark every text with a digit, since Excel would show the `'` on names like
  `2026-Q1`.
