# Reviews

## 2027-01-08, at b88c747

### Bug: with long lists of labels, seconds of work take minutes
**Input.** A `multiple` question with `write_in` offers the 249 ISO countries, and lists of labels put
them in 10 regions. No label has a comma or overlaps another. The questionnaire has `Côte d'Ivoire`,
and the export has `Côte d’Ivoire`. Of 5,000 people, one in ten ticked every country, and the rest five.

**The right answer** is the counts, with 591 cells flagged, in seconds. The ticket says that a label in a
list "is matched just as a label is today", and with each country as its own choice, the same export
takes 7 seconds and 28 MB. README.md warns only of overlapping labels and entangled rules.

**What it did.** The release build flagged the 591 cells, but took 272 seconds and 367 MB.

This writes a case that needs no list of countries:

    import json
    labels = [f"Country {i}" for i in range(250)]
    lists = {f"region{k}": labels[k::5] for k in range(5)}
    for name, choices in ("lists", lists), ("plain", dict(zip(labels, labels))):
        question = dict(id="q", header=["Q"], kind="multiple", write_in=True, choices=choices)
        json.dump(dict(header_rows=1, questions=[question]), open(f"{name}.json", "w"))
    open("Q1.csv", "w").write("Q\n" + f'"my own, {", ".join(labels)}"\n' * 200)

`untangle counts lists.json Q1.csv` takes 138 seconds and 450 MB. With `plain.json`, it takes 0.7 seconds
and 8 MB. With 500 labels, one such cell takes 8 seconds and 3.5 GB. It isn't noticeable with 50 labels,
or if the unknown text comes last.

### For the owner to decide
Each of these was seen, with exit code 0 and nothing on standard error. Should it be refused or warned of?
- **A column that's gone can be replaced by another question's.** Q1 has `Comments` and
  `Sales > Comments`, and Q2 has only the second. With one questionnaire, the header `["Comments"]`
  reads the general comments in Q1, and the sales comments in Q2. Likewise, `"occurrence": 2` reads
  another question's answers if Q2 gains an earlier `Comments`. Both follow README.md, but sit badly with
  rule 6 of NOTES.md.
- **A header among the rows is a person,** as when two exports are pasted together.
  `ID,Q⏎r1,Search⏎ID,Q⏎r2,Search` gives a base of 3, one write-in, and Search 66.7%.
- **A file that's cut short in its last column is accepted,** if the cell isn't quoted. `Reports` cut to
  `Rep` is a write-in, and the rows after it are lost. The only sign is that the last line has no ending,
  which CSV allows.

README.md or NOTES.md already gives these gaps, and earlier tickets accepted most of them. Each can
still move a count with no warning:
- Someone who only typed `Search, but faster` is counted for Search, and is in the base of its follow-up.
- A reworded label that isn't listed is a write-in, and its follow-up is `not_shown`. With the labels
  `Sales` and `Sales, operations`, the cell `Sales, Operations` counts for Sales.
- With `header_rows` one too large, a first respondent who has `Search, mine` is lost. With it one too
  small, the last header row is a person.
- With only `"no": ["Flase"]`, those who quit have `skipped`.
- A change of `same_page` between quarters moves a base, though the rows are the same.

One more is flagged, but bends "counted for it, whichever of its labels their cell has":
`iOS, my own, Android` adds to no count, though both of its splits have the one choice that lists both
labels. SPEC.md's rule on two splits calls for that.

### What was tried, with no other bug found
- 1,500 random surveys of 30 people, with lists of overlapping labels, five settings of `separator`,
  nested rules, pages and quitters. The records and counts all matched a model written for this review.
  It didn't compare `splits`, percentages or warnings.
- Empty, repeated, nested and mistyped lists, a repeated JSON key, and malformed rules. Later labels in
  the last header row and in lookalike write-ins, and lists that differ between quarters.
- Line breaks, NUL and byte-order marks in write-ins, stray and unclosed quotes, other encodings, an
  empty file, headers such as `C`, `C++` and `C#`, and formulas and numbers under `--spreadsheet`.
- A link, a pipe, the same export twice, the program's own output as input, a full disk, and 20,000
  warnings sent to a slow reader.
- 1,500 questions with chained rules, 20,000 choices, and a cell of 900,000 pieces.

## 2027-01-08, at 60b975e
A second review of the same code, which looked where the first didn't. It found no wrong answer, and two
more bugs in speed. The times are the release build's. The bug above hasn't been mended.

### Bug 1: one flagged cell before a grid of ratings takes minutes
**Input.** Users rate 25 features from 1 to 5. A follow-up is for those who gave a 1 or a 2, but anyone
who gave a 1 skips it, so it also has the `not` rule that README.md prescribes. The export has one person.
Their answer to the grid's screening question has a curly apostrophe, and their only 1 is in the last row.

    import json
    rows = [f"f{i}" for i in range(25)]
    chose = lambda q, *ids: {"chose": {"question": q, "any_of": ids}}
    gave = lambda *ids: {"any": [chose(row, *ids) for row in rows]}
    ask = lambda id, **rest: dict(id=id, header=[id], kind="single", **rest)
    scale = {n: n for n in "12345"}
    questions = [ask("use", choices={"yes": "I'm a user", "no": "No"})]
    questions += [ask(row, choices=scale, shown_if=chose("use", "yes")) for row in rows]
    questions += [ask("stay", choices=scale, shown_if={"all": [gave("1", "2"), {"not": gave("1")}]})]
    json.dump(dict(header_rows=1, questions=questions), open("grid.json", "w"))
    open("Q1.csv", "w").write(f"use,{','.join(rows)},stay\nI’m a user,{'4,' * 24}1,\n")

**The right answer** is `stay` as `not_shown`, at once. It takes milliseconds if the apostrophe is
straight, if the 1 is in the first row, or if the rule has `gave("2")` for `gave("1", "2")`, which means
the same here. README.md's limit, which the owner accepted, is for a contrived rule that "entangles 20 or
so of a person's ambiguous cells". This export has no ambiguous cell, and just one that's unrecognized.

**What it did.** `untangle counts grid.json Q1.csv` gave that answer after 177 seconds, and `answers` is as
slow. Each row about doubles the time: 20 rows take 4 seconds, 22 take 17, and 24 take 76. With 300 people
who rated at random, a tenth of them with that apostrophe, `counts` took 64 seconds, against 0.005 with
the other wording of the rule.

### Bug 2: `answers` takes minutes on a long dropdown
**Input.** One `single` question offers 41,000 ZIP codes, and a million people each picked one at random.

**The right answer** is a million records, in seconds. README.md gives about 6 seconds for a million people
and nine questions, and `counts` takes 1.2 seconds on this export.

**What it did.** `answers` printed its million records in 226 seconds. For 100,000 people it took 26
seconds, against 0.2 for `counts`. So it only matters if both the list and the export are very long.

### For the owner to decide
Each of these was seen, with exit code 0 and nothing on standard error. Should it be refused or warned of?
- **Choices joined by `;` are lost if `separator` isn't given.** `Search;Reports` is one write-in, so both
  choices get 0.0%, and there's no warning of write-ins that look like a choice.
- **A question that's spread over columns loses all but the first,** if the others have no header of their
  own. `ID,Q,⏎r1,Search,Reports⏎r2,,Reports` gives Reports 0, and r2 `skipped`. NOTES.md says that such a
  column is ignored, even if it has answers.
- **Blank rows at the end of an export are people,** if there's no `respondent`. One person who chose Search,
  and then three rows of `,`, give Search 25.0%. NOTES.md says so. A last row such as `Total,1` is a person
  even with ids.
- **A list of labels that grows moves a follow-up's base.** If the choice that opens it is `"iOS"` in Q1 and
  `["iOS", "Android"]` in Q2, the same two rows give it a base of 1 and then 2. The ticket asks for no
  warning when lists differ, but doesn't mention follow-ups.
- **`--spreadsheet` marks `$5`, but not `£5`, `£1.50`, `€1,000` or `5 €`.** Excel probably takes those for
  numbers, which README.md says are marked. There was no Excel here to try them in.

### What was tried, with no other bug found
- 3,300 random runs of one to four quarters, with changing questions, rules, lists and `finished`, six
  settings of `separator`, retyped labels and `--finished-only`. A model written for this review matched
  the `splits` column, also with over 16 splits, the whole table of `counts` with its labels and
  percentages, and each line on standard error, in order. It took the statuses from `answers`.
- Files in the wrong order, a folder, names that aren't UTF-8 or that look like a formula, and `columns`
  with a missing file. Exports with CR line endings, semicolons, a `sep=` line or a last Ctrl-Z are refused.
- Row numbers as ids, across empty lines and line breaks in cells. A questionnaire with a byte-order mark,
  no questions, the largest `header_rows` or `occurrence`, or a rule nested 100,000 deep.
- 16,000 columns under merged headers, 200 quarters, 300 chained rules that are all in doubt, a cell of
  40 MB under `--spreadsheet`, and a reader of the output that stalls for 70 seconds.
