# Survey Export Untangler

`untangle` is for product managers who run the same survey every quarter. It turns exports with stacked
headers and comma-joined choices into tidy answers, and into counts that can be compared across quarters.
It tells a skipped question from one that was never shown. It only reads files, and prints CSV.

## Running it
First build the program:

    stet release -o out/untangle

This counts two quarters of the survey in example/, and picks out one question:

    $ out/untangle counts example/survey.json example/2026-Q1.csv example/2026-Q2.csv > out/counts.csv
    untangle: 2026-Q1: flagged 1 ambiguous, 1 maybe_shown
    untangle: 2026-Q2: flagged 1 stray
    $ grep -E '^question|^teams,(base|choice|ambiguous)' out/counts.csv
    question,measure,choice,label,2026-Q1,2026-Q1 %,2026-Q2,2026-Q2 %
    teams,base,,,3,,2,
    teams,choice,sales,Sales,1,33.3,1,50.0
    teams,choice,marketing,Marketing,0,0.0,2,100.0
    teams,choice,growth,"Sales, Marketing",0,0.0,0,0.0
    teams,choice,legal,"Legal, risk, and compliance",1,33.3,0,0.0
    teams,ambiguous,,,1,33.3,0,0.0

Each question has rows for its base, its choices, its write-ins and each [status](#statuses). The base is
the number of people who were shown it, and percentages are of that. What a quarter didn't ask or offer is
blank.

`answers` prints a record for each choice and each write-in, or else one that says why there's none:

    $ out/untangle answers example/survey.json example/2026-Q1.csv > out/answers.csv
    untangle: 2026-Q1: flagged 1 ambiguous, 1 maybe_shown
    $ grep -E '^quarter|,teams,' out/answers.csv
    quarter,respondent,question,status,choice,label,write_in,cell,splits
    2026-Q1,r1,teams,answered,sales,Sales,,,
    2026-Q1,r1,teams,answered,legal,"Legal, risk, and compliance",,,
    2026-Q1,r1,teams,answered,,,"Support, mostly",,
    2026-Q1,r2,teams,not_shown,,,,,
    2026-Q1,r3,teams,skipped,,,,,
    2026-Q1,r4,teams,ambiguous,,,,"Sales, Marketing",growth | sales + marketing

`columns` takes the same files, and prints each column's heading and question. It helps you to write a
questionnaire.

An export is a comma-separated UTF-8 file, and its name is its quarter. It's read with the last
questionnaire (`.json`) before it, so if the survey changed, list `old.json Q1.csv new.json Q2.csv`.

The output is exact, so a spreadsheet could run a respondent's `=…` as a formula. **To open it in Excel,
add `--spreadsheet`,** which puts a `'` before text that Excel would run or take for a number. It marks
`$5`, but not `£5`, `€1,000` or a date with letters such as `May 2026`, so Excel may still convert those.

Warnings go to standard error, and don't fail the run. The exit code is 2 for a bad command line or input,
3 if the output couldn't be written, and 141 if a pipe closed, as with `| head`.

## Writing a questionnaire
Start from [example/survey.json](example/survey.json). [NOTES.md](NOTES.md) has the finer points.

| Field | Meaning |
|-|-|
| `header_rows` | How many rows come before the first respondent, counting empty ones |
| `respondent` | Optional. The header of the column of ids. Without it, the id is the row's number |
| `finished` | Optional. The column that says who finished. See [People who quit](#people-who-quit) |
| `separator` | Optional. The exact text between choices. Without it, that's a comma with or without a space. Giving it can settle some ambiguous cells |
| `questions` | The questions, in the order that they're asked |

| A question's field | Meaning |
|-|-|
| `id` | Lines it up across quarters, even if it's reworded |
| `header` | Header cells above its column, from the top down. List just enough to pick one column |
| `occurrence` | Optional. Which column it is, from 1, if several have that header |
| `kind` | `single`, `multiple` or `text`. A text answer is output as a write-in |
| `choices` | Each choice's label, by an id that lines it up across quarters |
| `write_in` | Optional. `true` if people could type an answer of their own |
| `shown_if` | Optional. The rule for who is shown it |
| `same_page` | Optional, and not for the first question. `true` if it's on the page of the one before |

A merged header cell covers the headers under it, and case and spacing in headers don't matter. Columns
that no question names are ignored.

A label has to match exactly. If one was reworded, or to line up several choices with one, give a list, as
in `"mobile": ["Mobile app", "Phone app"]`. Each label is read as that choice, and the first is printed.

A rule is one of these, and may only name earlier questions. For "skip to question 9", put a `not` rule on
each question that's jumped over.

    {"chose": {"question": "plan", "any_of": ["free", "team"]}}
    {"answered": "plan"}
    {"wrote_in": "teams"}
    {"all": [RULE, …]}    {"any": [RULE, …]}    {"not": RULE}

## Statuses
A *split* is one way to read a cell. It covers the whole cell with whole labels, none of them twice, and
at most one write-in, which starts where known choices can go no further. In the example,
`Sales, Marketing` could be one choice or two.

| Status | Meaning | In the base | Flagged |
|-|-|-|-|
| `answered` | Shown, and the cell has one valid split | yes | |
| `skipped` | Shown, and left blank | yes | |
| `ambiguous` | Shown, and the cell has several valid splits, which `splits` lists | yes | yes |
| `unrecognized` | Shown, and the cell has unknown text where no write-in is allowed | yes | yes |
| `not_shown` | Hidden by its rule | | |
| `stray` | Hidden by its rule, and yet the cell has text | | yes |
| `maybe_shown` | Its rule hinges on an ambiguous or unrecognized cell, or its page may not have been reached | | yes |
| `not_reached` | Blank, and the person quit with no sign of reaching its page | | |

A flagged cell adds to no choice's count, and its record has the whole text in `cell`.

## People who quit
Someone who quit counts as skipping each later question that the rules would have shown them, unless the
questionnaire says who finished. One of these two lists may be left out, and then stands for every other
value:

    "finished": {"header": ["Finished"], "yes": ["True", "1"], "no": ["False", "0"]}

Their blanks then become `not_reached`, from the page after their last answer.
[NOTES.md](NOTES.md#people-who-quit) says which cells count as one. To leave those people out altogether,
add `--finished-only`. Every quarter then needs `finished`.

## Warnings and refusals
`answers` and `counts` give each quarter these lines, in this order, where they apply:

| Warning | What to do |
|-|-|
| `2 of 5 didn't finish` | Consider `--finished-only` |
| `flagged 1 ambiguous, 1 stray` | Look at those records in `answers` |
| `write-ins that look like choice "dk": 2` | Add their spelling, such as `Don’t know`, to its list of labels |
| `write-ins that look like choices joined by ";": 2` | Give `"separator": ";"` |
| `blank rows counted as people: 3` | If they aren't people, delete them, or name a column of ids |

`counts` then warns of each question whose kind or rule differs between quarters, or that depends on such
a rule. Its last warning is that only some quarters have `finished`, if that's so.

A column that's in doubt stops the run. These are the two refusals that you may need to override:
- The last header row reads as an answer, so `header_rows` may be too large. If that's a real header cell,
  list it in its column's `header`.
- A column may mean different things in two exports that follow one questionnaire. If the columns are
  right, name a questionnaire between them, even the same one.

## What can miscount with no warning
**Cells**
- A cell's one split may not be what the person meant. Someone who only typed `Search, but faster` is
  counted for Search, and is in the base of its follow-up.
- A reworded label that you haven't listed is a write-in. Even one that looks like a choice is missed if
  it comes after other text, or if its first part was read as another choice.
- Choices joined by a wrong mark, such as `|`, are one write-in. Semicolons are missed too if any
  `separator` is given, or if the write-in starts with other text, as in `my own;Search`.

**Rows**
- A header that's repeated among the rows is a person, and so is a row of totals.
- Without `respondent`, a row that's cleared but for its date is a person, and so is a blank row in an
  export of one column.
- A file that's cut short in an unquoted last cell is accepted, and the rows after it are lost.
- If `header_rows` is too small, a leftover header row is a person, unless it's refused for something else,
  such as a blank id.
- If it's too large, everyone in the extra rows is lost, unless the last of them is refused. It isn't if it
  has only blanks, write-ins, unknown text, values that `finished` doesn't list, or what a `header` lists.

**Columns**
- A question that's spread over columns with no headers of their own loses all but the first.
- If Q1 has only `Comments`, and Q2 only `Sales > Comments`, that's taken for a rewording.
- Columns with the same heading may change places, or one may be dropped and another added.
- Exports aren't compared if they have a questionnaire between them, or are in separate runs.

**Bases**
- A list of labels that grows between quarters can move a follow-up's base.
- So can a change between quarters in the pages, or in the values that `finished` lists.
- A mistyped value in a lone list isn't caught. With only `"no": ["Flase"]`, everyone counts as finished.
- Someone who saw their last pages and quit without answering there is `not_reached`, so a base may leave
  out some who did see the question.

## What's proved and what's tested
The proofs start once a questionnaire has been read, and stop before anything is printed. Reading its JSON
and the command line, pairing exports with questionnaires, naming quarters and printing are only tested.
So is that the program never crashes or hangs, and that a valid split, as
[src/split_rules.stet](src/split_rules.stet) defines it, is what NOTES.md describes.

| This is proved | This is only tested |
|-|-|
| A cell with two valid splits is flagged, and one with just one is read as that. If there are at most 16, all are found. | The text and order of `splits` |
| Each label stands for its own choice. A multiple-choice cell of only labels, none twice, is ambiguous or read as just their choices. | Accepting good lists of labels, and refusing bad ones |
| A write-in is all the text between its separators or the cell's ends, and is never blank. If the status is `answered`, it reaches its record unchanged. | |
| Whichever splits a finisher meant, no status says that they saw a question that the rules hid, or the reverse. Their blank is `skipped` exactly if the question was found to be shown, and `not_shown` exactly if it was found to be hidden. | |
| A rule is undecided only if it names a question in doubt. It's still decided if every way to read those questions, each apart from the others, agrees, unless it names a cell with no split or over 16. | |
| Someone who quit is in a base only if their answers show that they reached its page, and only their blanks change. The number who quit is exact, and `--finished-only` keeps just the others. | What a value of `finished` means, and refusing the option |
| An answer has one record for each choice and one for its write-in. A flagged cell has one, with the whole cell and no choice. | That `answers` prints every cell's records, with the right ids |
| A base is the number of people who were found to be shown the question. A choice's count is those of them whose one split has it. Write-ins and statuses count people too. | |
| `counts` has one row for each thing that any quarter asked or offered, with each quarter's count and percentage under its name, or blanks. | The `label` column, and the warnings that compare quarters |
| In `counts`, the warnings of lookalikes and semicolons come exactly if they describe someone, and have the number of those people. | Finding what a write-in looks like, the warnings of `answers`, the totals of flags, and the order of the lines |
| Each question gets the column that its header picks, as do the ids and `finished`, and none is shared. Headers are refused exactly if that can't be done, or the last row is found to hold an answer. | Finding such an answer, and ignoring case and spacing |
| Comparing an export with earlier ones refuses it exactly if it clashes with one. | Which exports get compared |
| In an accepted export, each row after the header is one person, but for ignored blanks. Each question gets its cell unchanged, and just the blank rows are marked as such. | Reading ids, accepting good rows, and adding up the blank ones |

The tests compare the program with separate models, on every short cell and on generated exports, rules
and surveys. src/end_to_end/ has a file of them for each subject. test/large.py checks the built program
against what 100,000 simulated people did, and test/speed.py times it.

## Limits on speed
Exports are held in memory, and there's no limit on the work that a cell or a rule may take. A million
respondents to nine questions take about 6 seconds and 560 MB. A grid of 25 ratings that's in doubt takes
about 0.1 ms a person, and a cell with a write-in and 250 labels in lists takes 1 to 15 ms. These take longer:
- Each set of overlapping labels in a cell, like `A`, `B` and `A, B`, can double its time and memory, or
  worse, if its choices come again later. With 17 sets, one cell that has all 51 labels takes 2.8 GB.
- A write-in before 250 labels in lists takes about a second and 450 MB, if labels overlap and one of the
  last 17 or so could be read in two places, as in `…, A, B, A, B`.
- Each `ambiguous` or `maybe_shown` cell that leaves several parts of a rule open can double its time,
  which matters at 20 or so.
- With 41,000 choices, `answers` takes about four minutes for a million people, though `counts` takes a
  second or two.
