#!/usr/bin/env python3
"""Runs the built program, $PROGRAM, on random classes, and checks what it prints.

Small courses are checked against every choice of drops. A large one is checked by giving each
student the exam score that their statement names, and then one point less.
"""
import csv
import itertools
import json
import math
import os
import random
import re
import subprocess
from fractions import Fraction

LETTERS = {"A": 90, "A-": 86.5, "B": 80, "C": 70, "D": 60, "F": 0}
BOUNDARIES = {letter: Fraction(str(boundary)) for letter, boundary in LETTERS.items()}
rng = random.Random(1)


def random_course(category_count, most_assignments, most_drops):
    categories = [
        {
            "name": f"c{c}",
            "weight": rng.randint(1, 40),
            "drops": rng.randint(0, most_drops),
            "assignments": [
                {"name": f"a{c}.{a}", "points": rng.choice([5, 20, 100, 250]), "protected": rng.random() < 0.25}
                for a in range(rng.randint(1, most_assignments))
            ],
        }
        for c in range(category_count)
    ]
    exam = rng.choice(rng.choice(categories)["assignments"])["name"]
    return {"name": "Course", "categories": categories, "remaining_exam": exam, "letters": LETTERS}


def random_row(course):
    skill = rng.uniform(0.5, 1)
    row = {}
    for category in course["categories"]:
        for assignment in category["assignments"]:
            share = min(max(rng.gauss(skill, 0.2), 0), 1.05)
            row[assignment["name"]] = "excused" if rng.random() < 0.1 else f"{share * assignment['points']:.2f}"
    return {**row, course["remaining_exam"]: ""}


def statements(course, rows):
    with open("course.json", "w") as file:
        json.dump(course, file)
    with open("scores.csv", "w", newline="") as file:
        writer = csv.DictWriter(file, ["Student", *rows[0]])
        writer.writeheader()
        writer.writerows({"Student": f"s{n}", **row} for n, row in enumerate(rows))
    output = subprocess.check_output([os.environ["PROGRAM"], "course.json", "scores.csv"], text=True)
    texts = output.split("-" * 60)
    assert len(texts) == len(rows)
    return texts


def stated_grade(text):
    found = re.search(r"^Grade.*: ([\d.]+)% \((.+)\)$", text, re.M)
    return found and (Fraction(found[1]), found[2])


def stated_goals(text):
    found = re.findall(r"^  (\S+) +(\d+|out) of", text.partition("Score needed")[2], re.M)
    return {letter: None if score == "out" else int(score) for letter, score in found}


def scored(category, row):
    return [each for each in category["assignments"] if row[each["name"]] not in ("", "excused")]


def average(kept, row):
    return sum(Fraction(row[each["name"]]) for each in kept) / sum(each["points"] for each in kept)


def allowed_choices(category, row):
    """Returns each list of assignments that may be left after the drops."""
    work = scored(category, row)
    return [
        list(kept)
        for size in range(max(len(work) - category["drops"], 1), len(work) + 1)
        for kept in itertools.combinations(work, size)
        if all(each in kept for each in work if each["protected"])
    ]


def exact_grade(course, row):
    parts = [
        (category["weight"], max(average(kept, row) for kept in allowed_choices(category, row)))
        for category in course["categories"]
        if scored(category, row)
    ]
    return 100 * sum(weight * best for weight, best in parts) / sum(weight for weight, _ in parts) if parts else None


def check_against_every_choice(course, row, text):
    grade = exact_grade(course, row)
    higher = [letter for letter in LETTERS if grade is None or grade < BOUNDARIES[letter]]
    letter = next((letter for letter in LETTERS if letter not in higher), None)
    assert stated_grade(text) == (letter and (Fraction(math.floor(grade * 100), 100), letter)), text

    dropped = re.findall(r"^  (\S+) .* dropped", text, re.M)
    for category in course["categories"]:
        if choices := allowed_choices(category, row):
            kept = [each for each in scored(category, row) if each["name"] not in dropped]
            assert kept in choices and average(kept, row) == max(average(each, row) for each in choices), text

    exam = course["remaining_exam"]
    [most] = [a["points"] for c in course["categories"] for a in c["assignments"] if a["name"] == exam]
    assert list(stated_goals(text)) == higher[::-1], text
    for letter, score in stated_goals(text).items():
        def earns(points):
            return exact_grade(course, {**row, exam: points}) >= BOUNDARIES[letter]

        if score is None:
            assert not earns(most), text
        else:
            assert score <= most and earns(score) and (score == 0 or not earns(score - 1)), text


def check_promises_are_kept(course, rows):
    exam = course["remaining_exam"]
    promises = [
        (row, letter, score)
        for row, text in zip(rows, statements(course, rows))
        for letter, score in stated_goals(text).items()
        if score is not None
    ]
    assert len(promises) > 100
    for shortfall in [0, 1]:
        finals = statements(course, [{**row, exam: score - shortfall} for row, _, score in promises])
        for (_, letter, _), text in zip(promises, finals):
            assert (BOUNDARIES[stated_grade(text)[1]] >= BOUNDARIES[letter]) == (shortfall == 0), text


for _ in range(30):
    small = random_course(rng.randint(1, 3), most_assignments=6, most_drops=3)
    rows = [random_row(small) for _ in range(15)]
    for row, text in zip(rows, statements(small, rows)):
        check_against_every_choice(small, row, text)

large = random_course(6, most_assignments=60, most_drops=15)
large["categories"].append({"name": "Exam", "weight": 50, "assignments": [{"name": "Final", "points": 200}]})
large["remaining_exam"] = "Final"
check_promises_are_kept(large, [random_row(large) for _ in range(500)])
