# Notes

## Open questions
None.

## Rules that must always hold
1. A question's base counts only people who were shown it. For someone who didn't finish, their answers
   have to show that they reached its page.
2. A question that someone skipped is never confused with one that they never saw.
3. A cell with two valid splits is flagged, and adds to no choice's count.
4. Otherwise, someone who picked a choice is counted for it, and just once, whichever of its labels their
   cell has, and even if a label has commas in it.
5. Write-in text comes out character for character as it went in, but for `--spreadsheet`'s marks.
6. An answer is never filed under the wrong question: a column in doubt stops the run. So among exports
   that follow one questionnaire, a question never reads a heading that it passed over, for a different
   one, in another of them.
7. Quarters line up by question and choice, and what wasn't asked never looks like a count of zero.
8. A warning's number is exactly the number of people that it describes, and a warning changes no record
   or count.
9. Adding `finished` changes only the statuses of blank cells of people who didn't finish, so no choice's
   or write-in's count moves.
10. `--finished-only` gives the same counts as deleting the rows of those who didn't finish.

## Other rules
### Cells and labels
- A write-in needn't come last. `my own, Search` may be one write-in, or a write-in and a choice, so it's
  flagged, even with a last comma. So is `iOS, my own, Android`, even if both labels are one choice's.
- An empty piece is never a write-in by itself. `A,, D` may be A and D with the write-in's box left
  empty, or A with the write-in `, D`, so it's `ambiguous`. If the question takes no write-in, it's
  `unrecognized`.
- ASCII whitespace around a label is ignored, except for any before it in a multiple-choice cell when the
  questionnaire gives a `separator`.
- Separators are found from the left and don't overlap. One is never taken for a space after a label.
  Without a `separator`, one space after a comma belongs to the comma, and not to the write-in.
- A cell of only whitespace is blank, and that includes no-break and zero-width spaces. Such whitespace
  after the last choice's separator isn't a write-in.
- A label between two pieces of unknown text is part of the write-in. A second copy of a label starts a
  write-in, but another label of the same choice doesn't.
- Two splits that differ only in the order of their choices, or in which of a choice's labels they read,
  are the same split. At most 16 are listed, and then `...`.
- No list of labels may be empty, and no label may appear twice in a question.

### Who was shown what
- The branching rules decide who was shown a question, and an answer doesn't, since survey tools keep the
  answers of people who went back and took another branch. Rules see choices, and not labels.
- Someone whose rule is undecided is `maybe_shown`, even if they answered. A `chose` or `wrote_in` rule
  about a cell with over 16 splits is undecided.
- A rule reads each question apart from the others. So it tries a `maybe_shown` question as both shown and
  hidden, and doesn't work out which split of an earlier cell goes with which.

### People who quit
- Each question starts a new page, unless it has `same_page`. For someone who didn't finish, a page is the
  first of these that fits:

  | The page | If it or a later one has | What changes there |
  |-|-|-|
  | Reached | An `answered`, `ambiguous` or `unrecognized` cell | Nothing |
  | In doubt | A `maybe_shown` cell that isn't blank | `skipped` becomes `maybe_shown` |
  | Not reached | Neither. A `stray` is no evidence | Every blank is `not_reached`, whatever its rule says |

- Rules are decided before how far someone got. So a blank whose page is in doubt puts no later rule in
  doubt.
- Case and spacing don't matter in the values of `finished`, and `""` or whitespace lists a blank cell.
  No list may be empty, and no value may be in both, though one list may repeat a value.
- If both lists are given, an export is refused if someone's value is in neither. A row of blanks that
  counts as a person has a blank value, and one that's ignored isn't checked or counted.
- `--finished-only` leaves people out of the records, counts, totals of flags, and warnings of write-ins
  and blank rows. Their rows are still checked, the line on how many didn't finish is still printed, and
  the others keep their ids.

### Columns and rows
- A whole heading wins over part of another, and `occurrence` then counts only whole ones. So `Comments`
  passes over `Sales > Comments` if there's a plain `Comments`.
- A merged cell doesn't cover a column that has no header below it. That column has no heading, and the
  merged cells above stop there.
- An export is refused if a question has no column, several, or another's; if a row is wider or narrower
  than the header; if an id is blank or repeated; or if another export has its name.
- It's refused if, in its last header row, a `single` or `multiple` question's own cell has a valid split
  with a choice and no write-in, or the cell of `finished` has a listed value that isn't blank. That's
  checked once every column has been found, and for answers first.
- Columns may move between exports, and their headings may change. But two exports that follow one
  questionnaire clash if:
  - a question, the ids or `finished` gets different headings, and either export has both; or
  - a question has `occurrence`, and the number of columns that it picks among differs.
- Headings are compared as `columns` prints them, so it doesn't matter which header row a cell is in. Only
  the first clash is reported, with both exports' names, and only once the later one's rows are accepted.
- `columns` reads no rows, compares no exports and ignores `--finished-only`. It shows the ids as
  `(respondent)` and `finished` as `(finished)`. If it refuses an export's headers, it still prints the
  headings, with `question` blank.
- Spaces around an id are dropped, including no-break ones. Otherwise ids are compared exactly.
- After the header, a row of blank cells is ignored, unless there's no column of ids, and then it's someone
  who answered nothing. An empty line is such a row if the export has one column, even at the file's end,
  and is otherwise ignored.

### Warnings
- A write-in looks like a choice if it equals any of its labels but for case, whitespace, curly quotes and
  apostrophes, and whether an accented letter is one character or two. In a `multiple` question, it's
  enough that its start does, up to any separator. The curly marks are U+2018 to U+201F, and single and
  double quotes still differ.
- That warning counts the people who `answered` and aren't already counted for the choice. A write-in that
  looks like several choices counts for each.
- The warning of semicolons counts the people who `answered` a `multiple` question with a write-in that
  starts with one of its labels, exactly, and then `;`. So `Search, Reports;Search` counts, and
  `search;Reports`, `Search ;Reports` and ` Search;Reports` don't. Someone counts even if they have that
  choice already, and may be in a warning of lookalikes too.
- The warning of blank rows counts the people whose row has no text in any column, even one that no
  question names. It includes those who didn't finish, though they're in no base.
- Quarters' rules are compared as they're written, so reordering a rule's list counts as a change. A
  changed rule is passed on to the questions that depend on it, directly or not, comparing only the
  quarters that ask the dependent one. A changed kind, choice or list of labels isn't passed on.

### Output
- Quarters are in command-line order. A reworded choice has the first label from the last quarter that
  offered it. Percentages round half up to one place, and are blank if the base is 0.
- A question has a `not_reached` row if any quarter that asks it has `finished`, and the row is blank under
  the others. With `--finished-only`, it's still there, with 0.
- `--spreadsheet` also marks a formula after a comma or a line break inside a write-in. It doesn't mark
  every text with a digit, since Excel would show the `'` on names like `2026-Q1`.
