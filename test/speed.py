#!/usr/bin/env python3
"""Checks that the built program is quick with a rule on a grid that's in doubt, and with long lists
of labels. Each run takes a second or less, so its limit leaves room for a slow machine."""
import csv
import json
import os
import random
import subprocess

rng = random.Random(1)


def ask(name, choices, kind="single", **rest):
    return {"id": name, "header": [name], "kind": kind, "choices": choices, **rest}


def chose(name, *choices):
    return {"chose": {"question": name, "any_of": choices}}


def last_statuses(questions, rows):
    with open("s.json", "w") as file:
        json.dump({"header_rows": 1, "questions": questions}, file)
    with open("Q.csv", "w", newline="", encoding="utf-8") as file:
        csv.writer(file).writerows([[question["id"] for question in questions], *rows])
    command = [os.environ["PROGRAM"], "answers", "s.json", "Q.csv"]
    output = subprocess.run(command, capture_output=True, encoding="utf-8", check=True, timeout=30)
    records = csv.reader(output.stdout.splitlines())
    return [record[3] for record in records if record[2] == questions[-1]["id"]]


features = [f"f{n}" for n in range(25)]
scale = {rating: rating for rating in "12345"}
low, lowest = ({"any": [chose(feature, *ids) for feature in features]} for ids in ("12", "1"))
grid = [
    ask("use", {"yes": "I'm a user", "no": "No"}),
    *(ask(feature, scale, shown_if=chose("use", "yes")) for feature in features),
    ask("stay", scale, shown_if={"all": [low, {"not": lowest}]}),
]
people = [rng.choices(rng.choice(["12345", "1345", "14", "1"]), k=25) for _ in range(2000)]
assert last_statuses(grid, [["I’m a user", *ratings, ""] for ratings in people]) == [
    "maybe_shown" if "2" in ratings else "not_shown" for ratings in people
]

labels = [f"Country {n}" for n in range(250)]
for lists in 5, 125:
    where = ask("where", {f"r{n}": labels[n::lists] for n in range(lists)}, "multiple", write_in=True)
    assert last_statuses([where], [[", ".join(["my own", *labels])]] * 200) == ["ambiguous"] * 200
