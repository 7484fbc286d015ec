#!/usr/bin/env python3
"""Has 100,000 made-up people take a branching survey, which one in four quit, exports what they did,
and checks that the built program recovers every record and count from the export."""
import collections
import csv
import itertools
import json
import os
import random
import subprocess

PEOPLE = 100_000
SECTIONS = 3
PAGES = [page for n in range(SECTIONS) for page in ([3 * n], [3 * n + 1, 3 * n + 2])]
USES = {"yes": ["Yes, often", "Daily"], "no": "No"}
TOOLS = {"mail": "Mail", "io": ["Import, export", "Sync"], "a": "Sales", "b": "Ads", "ab": "Sales, Ads"}
TYPED = ["mine", " a,  b ", 'say "hi",\r\nbye\n', "=1+1", "é, 日本", "x, Mail, y"]
rng = random.Random(1)


def questions(n):
    def question(name, kind, **rest):
        return {"id": f"{name}{n}", "header": [f"Part {n}", name], "kind": kind, **rest}

    def chose(name, choice):
        return {"chose": {"question": f"{name}{n}", "any_of": [choice]}}

    return [
        question("uses", "single", choices=USES),
        question("tools", "multiple", choices=TOOLS, write_in=True, shown_if=chose("uses", "yes")),
        question("why", "text", shown_if={"not": chose("tools", "a")}, same_page=True),
    ]


def some_labels(labels, most):
    return labels if isinstance(labels, str) else ", ".join(rng.sample(labels, rng.randint(1, most)))


def take_section(patience):
    """Yields the cell, status, choices and write-in for each of a section's questions. The person
    quits after `patience` of them, but the statuses are only those that the rules give."""
    uses = rng.choice(["yes", "yes", "no", None]) if patience > 0 else None
    if uses:
        yield some_labels(USES[uses], 1), "answered", [uses], ""
    else:
        yield "", "skipped", [], ""

    # Some people fill this in and then go back, which leaves a stray answer.
    ticked, typed = [], ""
    if patience > 1 and (uses == "yes" or rng.random() < 0.1):
        ticked = [tool for tool in ["mail", "io"] if rng.random() < 0.5]
        ticked += rng.choice([[], ["a"], ["b"], ["a", "b"], ["ab"], ["a", "ab"]])
        typed = rng.choice(TYPED) if rng.random() < 0.3 else ""
    cell = ", ".join([some_labels(TOOLS[tool], 2) for tool in ticked] + ([typed] if typed else []))
    in_doubt = uses == "yes" and set(ticked) - {"mail", "io"} in ({"a", "b"}, {"ab"})
    if uses != "yes":
        yield cell, "stray" if cell else "not_shown", [], ""
    elif in_doubt:
        yield cell, "ambiguous", [], ""
    else:
        yield cell, "answered" if cell else "skipped", ticked, typed

    shown = not (uses == "yes" and "a" in ticked)
    why = rng.choice(TYPED + [""]) if shown and patience > 2 else ""
    if in_doubt:
        yield why, "maybe_shown", [], ""
    else:
        yield why, "answered" if why else "skipped" if shown else "not_shown", [], why


def cut_short(taken):
    """Goes back from the last page to the last answer. Here, a maybe_shown cell always shares its
    page with an ambiguous one, so no page is in doubt."""
    for page in reversed(PAGES):
        if any(taken[index][1] in ("answered", "ambiguous") for index in page):
            return
        for index in page:
            if not taken[index][0]:
                taken[index] = "", "not_reached", [], ""


def run(*command):
    with open("out.csv", "wb") as out:
        subprocess.run([os.environ["PROGRAM"], *command, "s.json", "Q.csv"], stdout=out, check=True)
    with open("out.csv", newline="", encoding="utf-8") as out:
        yield from itertools.islice(csv.reader(out), 1, None)


survey = [question for n in range(SECTIONS) for question in questions(n)]
with open("s.json", "w") as file:
    ending = {"header": ["Finished"], "yes": ["True"], "no": ["False"]}
    json.dump({"header_rows": 2, "respondent": ["ID"], "finished": ending, "questions": survey}, file)

records, counts_by_finished = [], {True: collections.Counter(), False: collections.Counter()}
with open("Q.csv", "w", newline="", encoding="utf-8-sig") as file:
    export = csv.writer(file)
    parts = [cell for n in range(SECTIONS) for cell in [f"Part {n}", "", ""]]
    export.writerow(["ID", "Finished"] + parts)
    export.writerow(["", ""] + ["uses", "tools", "why"] * SECTIONS)
    for person in map(str, range(PEOPLE)):
        finished = rng.random() < 0.75
        patience = len(survey) if finished else rng.randint(0, len(survey))
        taken = [answer for n in range(SECTIONS) for answer in take_section(patience - 3 * n)]
        export.writerow([person, finished] + [answer[0] for answer in taken])
        if not finished:
            cut_short(taken)
        counts = counts_by_finished[finished]
        for question, (cell, status, choices, typed) in zip(survey, taken):
            name = question["id"]
            counts[name, status, ""] += 1
            counts[name, "base", ""] += status in ("answered", "skipped", "ambiguous")
            for choice in choices:
                counts[name, "choice", choice] += 1
                records.append((person, name, status, choice, "", ""))
            if typed:
                counts[name, "write_in", ""] += 1
                records.append((person, name, status, "", typed, ""))
            if status != "answered":
                records.append((person, name, status, "", "", cell))

for row, record in zip(run("answers"), records, strict=True):
    assert (*row[1:5], *row[6:8]) == record, (row, record)

for options, counts in [
    ([], counts_by_finished[True] + counts_by_finished[False]),
    (["--finished-only"], counts_by_finished[True]),
]:
    printed = collections.Counter({tuple(row[:3]): int(row[4]) for row in run("counts", *options)})
    assert +printed == +counts, (printed - counts, counts - printed)
