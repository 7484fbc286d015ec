# Survey Export Untangler

`untangle` turns survey exports with stacked headers and comma-joined choices into tidy answers, and
into counts that can be compared across quarters. It tells a skipped question from one that was never
shown, or that someone quit before. It only reads files, and prints CSV.

    stet release -o out/untangle
    out/untangle answers example/survey.json example/2026-Q1.csv
    out/untangle counts example/survey.json example/2026-Q1.csv example/2026-Q2.csv
    out/untangle columns example/survey.json example/2026-Q1.csv

An export is a comma-separated UTF-8 file, and its name is its quarter. It's read with the last
questionnaire (`.json`) before it, so if the survey changed, list `old.json Q1.csv new.json Q2.csv`.

The output is exact, so a spreadsheet could run a respondent's `=…` as a formula. **To open it in
Excel, add `--spreadsheet`,** which puts a `'` before text that Excel would run or take for a number.
That includes a formula after a comma or a line break inside a write-in. A date with letters in it,
such as `May 2026`, isn't marked, so Excel may still convert it.

Flagged cells are totaled on standard error, and don't fail the run. The exit code is 2 for a bad
command line or input, 3 if the output couldn't be written, and 141 if a pipe closed, as with `| head`.

## Answers
There's a record for each choice and each write-in, or else one that says why there's none:

    quarter,respondent,question,status,choice,label,write_in,cell,splits
    2026-Q1,r1,teams,answered,sales,Sales,,,
    2026-Q1,r1,teams,answered,legal,"Legal, risk, and compliance",,,
    2026-Q1,r1,teams,answered,,,"Support, mostly",,
    2026-Q1,r2,teams,not_shown,,,,,
    2026-Q1,r3,teams,skipped,,,,,
    2026-Q1,r4,teams,ambiguous,,,,"Sales, Marketing",growth | sales + marketing

| Status | Meaning | In the base | Flagged |
|-|-|-|-|
| `answered` | Shown, and the cell has one valid split | yes | |
| `skipped` | Shown, and left blank | yes | |
| `ambiguous` | Shown, and the cell has several valid splits, which `splits` lists | yes | yes |
| `unrecognized` | Shown, and the cell has unknown text where no write-in is allowed | yes | yes |
| `not_shown` | Hidden by its rule | | |
| `stray` | Hidden by its rule, and yet the cell has text | | yes |
| `maybe_shown` | Its rule hinges on an ambiguous or unrecognized cell, or it's in doubt whether the person reached its page | | yes |
| `not_reached` | Blank, and the person quit with no sign of reaching its page | | |

A flagged record has the whole cell in `cell`, and adds to no choice's count.

## Counts
Each question has rows for its base, its choices, its write-ins and each status. Percentages are of
the base. What a quarter didn't ask or offer is blank. If a question's kind or rule differs between
quarters, there's a warning. There's also one for each question whose own rule is the same, but depends
on one that differs, directly or through other questions' rules. That compares only the quarters that
ask the dependent question.

    question,measure,choice,label,2026-Q1,2026-Q1 %,2026-Q2,2026-Q2 %
    teams,base,,,3,,2,
    teams,choice,sales,Sales,1,33.3,1,50.0
    teams,choice,marketing,Marketing,0,0.0,2,100.0
    teams,ambiguous,,,1,33.3,0,0.0

## Choices with several labels
If a label was reworded partway through a quarter, or to line up several choices with one, give a list:

    "choices": {"web": "Website", "mobile": ["Mobile app", "Phone app"]}

Each label is read as that choice, and rules and counts see only the choice. Someone whose
multiple-choice cell has two of them is counted once. The first label is the one that's printed, and in
`counts` it's from the last quarter that offered the choice. Quarters may have different lists, with no
warning. No list may be empty, and no label may appear twice in a question.

## People who quit
Unless the questionnaire names the column that says who finished, someone who quit partway counts as
skipping every later question that the rules would have shown them. To name it:

    "finished": {"header": ["Finished"], "yes": ["True", "1"], "no": ["False", "0"]}

Case and spacing don't matter in the values, and `""` lists a blank cell. One list may be left out, and
then stands for every other value. If both are given, an export is refused if someone's value is in
neither. No list may be empty, and no value may be in both. `columns` shows the column as `(finished)`.

Each question starts a new page, unless it has `"same_page": true`. For someone who didn't finish, a
page is the first of these that fits:

| The page | If it or a later one has | What changes there |
|-|-|-|
| Reached | An `answered`, `ambiguous` or `unrecognized` cell | Nothing |
| In doubt | A `maybe_shown` cell that isn't blank | `skipped` becomes `maybe_shown` |
| Not reached | Neither. A `stray` is no evidence | Every blank is `not_reached`, whatever its rule says |

**An export can't say whether someone looked at a page before quitting.** If they saw their last pages
and answered nothing there, those are `not_reached` too, so a base may leave out some who did see it.

In `counts`, a question has a `not_reached` row if any quarter that asks it has `finished`, and the row
is blank under the others. If only some quarters have `finished`, the last warning says that their bases
aren't comparable. If anyone didn't finish, `answers` and `counts` start the quarter's lines on standard
error with:

    untangle: Q1: 2 of 5 didn't finish

With `--finished-only`, they leave those people out of the records, counts, totals of flags and warnings
of write-ins and blank rows. Their rows are still checked, that line is still printed, and the others keep
their ids. Every quarter then needs `finished`. `columns` ignores the option.

**Two things can move a base with no warning:**
- `counts` doesn't warn if quarters differ in their pages, or in the values that `finished` lists.
- A mistyped value in a lone list isn't caught, since the list that's left out takes every other value.
  With only `"no": ["Flase"]`, everyone counts as finished.

## Write-ins that look like a choice
A label has to match exactly, so if yours is `Don't know`, an export's `Don’t know` is a write-in. It
stays one in the records and counts, but `answers` and `counts` warn on standard error, and exit with 0:

    untangle: Q1: question "use": write-ins that look like choice "dk": 2

A write-in looks like a choice if it equals any of its labels but for case, whitespace, curly quotes
and apostrophes, and whether an accented letter is one character or two. In a `multiple` question, it's
enough that its start does, up to any separator. The number is of people whose status is `answered`,
and who aren't already counted for that choice. To count them, add their spelling to its
[list of labels](#choices-with-several-labels).

**A reworded label that you haven't listed isn't caught.** Nor is one that comes after other text in a
write-in, or one whose first part was read as another choice.

## Choices joined by semicolons
With no `separator`, `Search;Reports` is one write-in, and counts for neither choice. So for each
`multiple` question, `answers` and `counts` warn of the people who `answered` with a write-in that starts
with one of its labels, exactly, and then `;`. To count them, give `"separator": ";"`.

    untangle: Q1: question "use": write-ins that look like choices joined by ";": 2

These come after the quarter's warnings of write-ins that look like a choice, and the exit code is 0.
**There's no such warning** if any `separator` is given, for another mark such as `|`, or if the write-in
starts with other text, as in `my own;Search`, `search;Reports` and `Search ;Reports`. If the question
takes no write-in, the cell is `unrecognized` instead.

## Blank rows
Without `respondent`, a row of blank cells is a person who answered nothing, though it may only have been
cleared in a spreadsheet. So `answers` and `counts` end the quarter's lines with a warning, and exit with 0:

    untangle: Q1: blank rows counted as people: 3

If they aren't people, delete the rows, or name a column of ids. **There's no warning** if the export has
just one column, or for a row that has text in any column, even one that no question names. So a row
that's cleared but for its date is a person, and so is a row of totals, with no warning.

## Columns that change between quarters
Each export finds its own columns, so they may move, and their headings may change. But where several
exports follow one questionnaire, `answers` and `counts` refuse the run if, in any two of them:
- a question, the ids or `finished` gets different headings, and either export has both. So `Comments`
  can't read `Sales > Comments` in one quarter if it passed over that in another.
- a question has `occurrence`, and the number of columns that it picks among differs.

The message names both exports. If the columns are right, name a questionnaire between them, even the
same one, as in `survey.json Q1.csv survey.json Q2.csv`. `columns` doesn't compare exports.

**These swaps aren't caught:**
- One heading replaces another, and neither export has both. If Q1 has only `Comments`, and Q2 only
  `Sales > Comments`, that looks like a rewording.
- Columns with the same heading change places, or one is dropped and another added.
- The exports have a questionnaire between them, or are in separate runs.

## Questionnaires
Start from [example/survey.json](example/survey.json).

| Field | Meaning |
|-|-|
| `header_rows` | How many rows come before the first respondent, counting empty ones |
| `respondent` | Optional. The header of the column of ids. Without it, the id is the row's number |
| `finished` | Optional. The column that says who finished, and its values. See [People who quit](#people-who-quit) |
| `separator` | Optional. The exact text between choices, such as `","`. Without it, a comma with or without a space. Giving it can settle some ambiguous cells |
| `questions` | The questions, in the order that they're asked |

| A question's field | Meaning |
|-|-|
| `id` | Lines it up across quarters, even if it's reworded |
| `header` | Header cells above its column, from the top down. List just enough to pick one column |
| `occurrence` | Optional. Which column it is, from 1, if several have that header |
| `kind` | `single`, `multiple` or `text`. A text answer is output as a write-in |
| `choices` | A label, or a [list of labels](#choices-with-several-labels), by id. The ids line choices up across quarters |
| `write_in` | Optional. `true` if people could type an answer of their own |
| `shown_if` | Optional. The rule for who is shown it |
| `same_page` | Optional, and not for the first question. `true` if it's on the page of the one before |

A merged header cell covers the headers under it, and case and spacing in headers don't matter.
A whole heading wins over part of another, and `occurrence` then counts only whole ones. So `Comments`
passes over `Sales > Comments` if there's a plain `Comments`.
`columns` prints each column's heading and question. Columns that no question names are ignored.

If `header_rows` is too large, respondents are taken for headers. So an export is refused if, in its
last header row, a `single` or `multiple` question's own cell has a valid split with a choice and no
write-in, or if the cell of `finished` has a listed value that isn't blank. If that's a real header cell,
list it in that column's `header`. `columns` still prints the headings of such an export, with
`question` blank. **These wrong values are still missed:**
- Too large, if the last row that's taken for a header has no such cell: that person skipped or never
  saw each choice question, gave a write-in or unknown text, or gave what its `header` lists, and any
  value of `finished` is blank or unlisted. The row may also be empty, or every question `text`.
  Everyone in the extra header rows is then lost.
- Too small. A header row that's left over is counted as a person, unless the export is refused for
  something else, such as that row's blank id.

A rule is one of these, and may only name earlier questions. For "skip to question 9", put a `not`
rule on each question that's jumped over.

    {"chose": {"question": "plan", "any_of": ["free", "team"]}}
    {"answered": "plan"}
    {"wrote_in": "teams"}
    {"all": [RULE, …]}    {"any": [RULE, …]}    {"not": RULE}

A split of a cell has no label twice, and at most one write-in, which starts where known choices can
go no further. [NOTES.md](NOTES.md) has the finer points.

## What's proved and what's tested
The rules below are proved, but for the parts that each says are only tested. They share two gaps:
- **The proofs start once a questionnaire has been read, and stop before anything is printed.** Reading
  its JSON and the command line, pairing exports with questionnaires, naming quarters, and printing the
  records, counts and warnings are only tested. So is that the program never crashes or hangs.
- **They're about a cell's valid splits, which may not be what the person meant.** `Search, but faster`
  has just one, Search and a write-in, even if they typed it all. A label that you haven't listed is
  unknown text. Either can give a wrong count, and a wrong base for a follow-up question, with no flag.
  [src/split_rules.stet](src/split_rules.stet) defines "valid". That it means what NOTES.md says is only
  tested.

**Splits.** A cell with two valid splits is flagged, and one with just one is read as that. A split
accounts for the whole cell, with whole labels and no label twice. Splits with the same choices and
write-in are one split. If there are at most 16, all are found. Listing them in `splits` is only tested.

**Several labels.** Each label stands for its own choice and no other. A multiple-choice cell that has
only labels, none of them twice, is either ambiguous or read as just their choices, with no write-in.
That holds even if several are one choice's. Accepting good lists, and refusing one that's empty or has a
label twice, are only tested.

**Write-ins.** A write-in is all the text between the separators on either side of it, or the cell's
ends. It's never blank. If the status is `answered`, it reaches its record unchanged.

**Who was shown what.** For someone who finished, a status comes from the question's own cell and rule.
Whichever valid splits they meant, it never says that they saw a question that the rules hid, or the
reverse. A blank cell is `skipped` exactly if its question was found to be shown, and `not_shown` exactly
if it was found to be hidden.

**Doubt.** A rule is undecided only if it names a question that's `ambiguous`, `unrecognized` or
`maybe_shown`. Even then, it's decided if every way to read those questions gives the same outcome, with
each read apart from the others. It may stay undecided if it names a cell with no split, or over 16.

**People who quit.** Someone who didn't finish is in a question's base only if they have an `answered`,
`ambiguous` or `unrecognized` cell on its page or a later one. They get the statuses that a finisher
would, changed just as the [table of pages](#people-who-quit) says, and only in blank cells. Nothing
changes for anyone who finished. The number who didn't finish is exact, and `--finished-only` keeps just
the others, unchanged and in order. What a value of `finished` means is only tested, and so is refusing
the option.

**Records.** An answer has one record for each of its choices, with that choice's first label, and one
for its write-in. A flagged cell has one record, with the whole cell and no choice. That `answers` goes
through every person's cells, and puts the right ids beside their records, is only tested.

**Counts.** A question's base is the number of the quarter's people who were found to be shown it. A
choice's count is the number of those whose cell has just one split, with that choice in it, so a flagged
cell adds nothing. Write-ins and statuses are numbers of people too.

**Write-ins that look like a choice.** In `counts`, a choice has a warning exactly if someone `answered`
without it, and with a write-in that was found to look like it. The warning has the number of those
people. Finding what a write-in looks like is only tested. So are the warnings of `answers`, and that
each warning comes once and in order.

**Semicolons.** In `counts`, a `multiple` question with no `separator` has this warning exactly if someone
`answered` with a write-in that starts with one of its labels and a `;`. The warning has the number of
those people. The warnings of `answers` are only tested, and so is their order.

**Columns.** A heading is a column's own header cells and those merged over it. Each question gets the
column that its header picks, as do the ids and `finished`, and no column is shared. The headers are
refused exactly if that can't be done, or if the last header row is found to hold an answer or a value of
`finished`. Finding such a cell, and ignoring case and spacing, are only tested.

**Columns that change.** Comparing an export with those before it refuses it exactly if it clashes with
one, by the [two rules](#columns-that-change-between-quarters). That `answers` and `counts` compare each
export, and with just those that follow its questionnaire, is only tested.

**Rows.** If an export is accepted, its first `header_rows` rows decide the columns. Each later row is one
respondent, but for the blank ones that NOTES.md says are ignored. Each question gets the cell in its
column, unchanged, and whether they finished is read from their own row. They're marked as a blank row
exactly if it has two or more cells, all blank. Adding those up for the warning is only tested, and so are
reading their ids and accepting good rows.

**Quarters.** `counts` has just one row for each thing that any quarter asked or offered. Under a
quarter's name is that quarter's count and percentage, or blanks if it didn't ask or offer that. Only a
quarter with `finished` offers `not_reached`. The `label` column is only tested, and so are the warnings
that quarters differ in their kinds, rules or `finished`.

The tests of the rest:
- The model of splits sees every text of up to six characters from a small alphabet, with seven
  settings of `separator`, and longer cells with odd spacing, empty pieces and last commas. It also sees
  overlapping labels that are shared out among up to three choices.
- Generated exports have three rows of merged, repeated and clashing headers, and each has to be read
  from the right columns or refused. Changing each cell's case and spacing has to change nothing.
- Generated runs of exports gain and lose columns, and just those that clash have to be refused.
- Generated exports have blank, invisible and empty rows, and the warning has to count just those kept.
- Each kind of question is tried with each kind of cell in the last header row, and the model of splits
  also checks which cells have a split with no write-in.
- Generated surveys change their questions, choices, wording, lists of labels, rules, pages and
  `finished` between quarters, and `counts` has to print what their people did.
- Every three statuses, on pages of every size, and longer generated surveys have to get what a separate
  model of quitting gives. On generated exports, adding `finished` may change only quitters' blanks, and
  `--finished-only` has to print what deleting their rows does.
- Generated surveys change their rules while the same people take them. Each base that differs has to
  get a warning, and the warnings have to be just those of a separate model.
- Generated rules are padded with 30 cells in doubt that can't matter, and have to be decided quickly, and
  just as trying every reading decides them. So does a follow-up to a grid of over 40 ratings.
- Generated exports have retyped labels, joined by commas, spaces or semicolons, and both commands'
  warnings have to be those that a separate model works out from the records.
- test/large.py compares the built program's records and counts with what 100,000 simulated people
  really did. One in four of them quit, and two of the choices have two labels.
- However generated labels are shared out among lists, the search's work mustn't grow with the number
  of them after a write-in. test/speed.py times the built program on those, and on the grid.

## Limits on speed
Exports are held in memory. A million respondents to nine questions take about 6 seconds and 560 MB.
A grid of 25 ratings that's in doubt takes about 0.1 ms a person. A cell with a write-in and 250 labels
in lists takes 1 to 15 ms, depending on where the write-in is. These can take much longer:
- **Labels that overlap,** like `A`, `B` and `A, B`. Each such set in a cell can double its time and
  memory, or worse, if its choices come again later in the cell, as they may with lists. With 17 sets, one
  cell that has all 51 labels takes 2.8 GB.
- **A write-in before hundreds of labels in lists,** if labels also overlap and one of the cell's last 17
  or so could be read in two places, as in `…, A, B, A, B`. With 250 labels, such a cell takes about a
  second and 450 MB.
- **A rule that entangles 20 or so of a person's `ambiguous` or `maybe_shown` cells,** since each can
  double its time. A cell only counts if its doubt leaves several parts of the rule open.
- **`answers` on a very long list of choices.** With 41,000 choices, a million people take about four
  minutes, though `counts` takes a second or two.
