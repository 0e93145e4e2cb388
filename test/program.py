"""Runs the built program, $PROGRAM, and reads what it prints."""
import csv
import json
import os
import re
import subprocess
from fractions import Fraction

from drawing import rng


def run(course, rows, *options):
    with open("course.json", "w") as file:
        json.dump(course, file)
    with open("scores.csv", "w", newline="") as file:
        writer = csv.DictWriter(file, ["Student", *rng.sample(list(rows[0]), len(rows[0]))])
        writer.writeheader()
        writer.writerows({"Student": f"s{n}", **row} for n, row in enumerate(rows))
    command = [os.environ["PROGRAM"], *options, "course.json", "scores.csv"]
    return subprocess.run(command, capture_output=True, text=True)


def statements(course, rows, *options):
    result = run(course, rows, *options)
    assert result.returncode == 0, result.stderr
    texts = result.stdout.split("-" * 60)
    assert len(texts) == len(rows)
    return texts


def stated_grade(text):
    found = re.search(r"^Grade.*: ([\d.]+)% \((.+)\)$", text, re.M)
    return found and (Fraction(found[1]), found[2])


def stated_goals(text):
    found = re.findall(r"^  (\S+) +([\d.]+|out)(?: of|%)", text.partition("Score needed")[2], re.M)
    return {letter: None if score == "out" else Fraction(score) for letter, score in found}
