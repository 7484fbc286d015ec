# Reviews

## 2027-01-08, at b88c747

### Bug: with long lists of labels, seconds of work take minutes
**Input.** A `multiple` question with `write_in` offers the 249 ISO countries, and lists of labels put
them in 10 regions. No label has a comma or overlaps another. The questionnaire has `Côte d'Ivoire`,
and the export has `Côte d’Ivoire`. Of 5,000 people, one in ten ticked every country, and the rest five.

**The right answer** is the counts, with 591 cells flagged, in seconds. The ticket says that a label in a
list "is matched just as a label is today", and with each country as its own choice, the same export
takes 7 seconds and 28 MB. README.md warns only of overlapping labels and entangled rules.

**What it did.** The release build flagged the 591 cells, but took 272 seconds and 367 MB.

This writes a case that needs no list of countries:

    import json
    labels = [f"Country {i}" for i in range(250)]
    lists = {f"region{k}": labels[k::5] for k in range(5)}
    for name, choices in ("lists", lists), ("plain", dict(zip(labels, labels))):
        question = dict(id="q", header=["Q"], kind="multiple", write_in=True, choices=choices)
        json.dump(dict(header_rows=1, questions=[question]), open(f"{name}.json", "w"))
    open("Q1.csv", "w").write("Q\n" + f'"my own, {", ".join(labels)}"\n' * 200)

`untangle counts lists.json Q1.csv` takes 138 seconds and 450 MB. With `plain.json`, it takes 0.7 seconds
and 8 MB. With 500 labels, one such cell takes 8 seconds and 3.5 GB. It isn't noticeable with 50 labels,
or if the unknown text comes last.

### For the owner to decide
Each of these was seen, with exit code 0 and nothing on standard error. Should it be refused or warned of?
- **A column that's gone can be replaced by another question's.** Q1 has `Comments` and
  `Sales > Comments`, and Q2 has only the second. With one questionnaire, the header `["Comments"]`
  reads the general comments in Q1, and the sales comments in Q2. Likewise, `"occurrence": 2` reads
  another question's answers if Q2 gains an earlier `Comments`. Both follow README.md, but sit badly with
  rule 6 of NOTES.md.
- **A header among the rows is a person,** as when two exports are pasted together.
  `ID,Q⏎r1,Search⏎ID,Q⏎r2,Search` gives a base of 3, one write-in, and Search 66.7%.
- **A file that's cut short in its last column is accepted,** if the cell isn't quoted. `Reports` cut to
  `Rep` is a write-in, and the rows after it are lost. The only sign is that the last line has no ending,
  which CSV allows.

README.md or NOTES.md already gives these gaps, and earlier tickets accepted most of them. Each can
still move a count with no warning:
- Someone who only typed `Search, but faster` is counted for Search, and is in the base of its follow-up.
- A reworded label that isn't listed is a write-in, and its follow-up is `not_shown`. With the labels
  `Sales` and `Sales, operations`, the cell `Sales, Operations` counts for Sales.
- With `header_rows` one too large, a first respondent who has `Search, mine` is lost. With it one too
  small, the last header row is a person.
- With only `"no": ["Flase"]`, those who quit have `skipped`.
- A change of `same_page` between quarters moves a base, though the rows are the same.

One more is flagged, but bends "counted for it, whichever of its labels their cell has":
`iOS, my own, Android` adds to no count, though both of its splits have the one choice that lists both
labels. SPEC.md's rule on two splits calls for that.

### What was tried, with no other bug found
- 1,500 random surveys of 30 people, with lists of overlapping labels, five settings of `separator`,
  nested rules, pages and quitters. The records and counts all matched a model written for this review.
  It didn't compare `splits`, percentages or warnings.
- Empty, repeated, nested and mistyped lists, a repeated JSON key, and malformed rules. Later labels in
  the last header row and in lookalike write-ins, and lists that differ between quarters.
- Line breaks, NUL and byte-order marks in write-ins, stray and unclosed quotes, other encodings, an
  empty file, headers such as `C`, `C++` and `C#`, and formulas and numbers under `--spreadsheet`.
- A link, a pipe, the same export twice, the program's own output as input, a full disk, and 20,000
  warnings sent to a slow reader.
- 1,500 questions with chained rules, 20,000 choices, and a cell of 900,000 pieces.
