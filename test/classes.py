#!/usr/bin/env python3
"""Runs the built program, $PROGRAM, on random classes, and checks what it prints.

A small course's statements are checked against every choice of drops. A large one is checked by
giving each student the scores that their statement names, and then one point or one percent less.
"""
import collections
import csv
import itertools
import json
import math
import os
import random
import re
import subprocess
from fractions import Fraction

LETTERS = {"A": 90, "A-": 86.5, "B": 80, "C": 70, "D": 60, "F": 0}
BOUNDARIES = {letter: Fraction(str(boundary)) for letter, boundary in LETTERS.items()}
POINTS = [5, 20, 100, 250, 0.5, 7.25, 37.5, 99.99]
rng = random.Random(1)
seen = collections.Counter()


def random_course(category_count, most_assignments, most_drops, all_points=POINTS):
    categories = [
        {
            "name": f"c{c}",
            "weight": rng.choice([0, rng.randint(1, 40), rng.randint(1, 40), rng.randint(1, 4000) / 100]),
            "drops": rng.randint(0, most_drops),
            "assignments": [
                {"name": f"a{c}.{a}", "points": rng.choice(all_points), "protected": rng.random() < 0.25}
                for a in range(rng.randint(1, most_assignments))
            ],
        }
        for c in range(category_count)
    ]
    if not any(category["weight"] for category in categories):
        rng.choice(categories)["weight"] = 0.01  # A course with no weight at all is refused.
    exam = rng.choice(rng.choice(categories)["assignments"])["name"]
    letters = dict(sorted(LETTERS.items(), key=lambda letter: letter[1], reverse=rng.random() < 0.5))
    return {"name": "Course", "categories": categories, "remaining_exam": exam, "letters": letters}


def random_row(course, exam_is_to_come=True, in_halves=False):
    """With `in_halves`, each score is none, half or all of its points, so that ties are common."""
    skill = rng.uniform(0.5, 1)
    row = {}
    for category in course["categories"]:
        for assignment in category["assignments"]:
            share = rng.choice([0, 0.5, 1]) if in_halves else min(max(rng.gauss(skill, 0.2), 0), 1.05)
            row[assignment["name"]] = "excused" if rng.random() < 0.1 else f"{share * assignment['points']:.2f}"
    return {**row, course["remaining_exam"]: ""} if exam_is_to_come else row


def assignments(course):
    return [each for category in course["categories"] for each in category["assignments"]]


def mid_term_rows(course, count):
    """Nobody has done half of the assignments, and one of those has no column. Some have extensions."""
    names = [each["name"] for each in assignments(course)]
    future = rng.sample(names, len(names) // 2)
    rows = [random_row(course, exam_is_to_come=False) for _ in range(count)]
    for row, name in itertools.product(rows, names):
        if name in future[:1]:
            del row[name]
        elif rng.random() < 0.05:
            row[name] = "to come"
        elif name in future and row[name] != "excused":
            row[name] = ""
    return rows


def to_come(course, row):
    """Returns the points of each assignment to come, by its name."""
    return {a["name"]: exact(a["points"]) for a in assignments(course) if row.get(a["name"], "") in ("", "to come")}


def finished(course, row, percent):
    return {**row, **{name: short(math.ceil(most * percent) / 100) for name, most in to_come(course, row).items()}}


def exact(number):
    return Fraction(str(number))


def run(course, rows, *options):
    with open("course.json", "w") as file:
        json.dump(course, file)
    with open("scores.csv", "w", newline="") as file:
        writer = csv.DictWriter(file, ["Student", *rng.sample(list(rows[0]), len(rows[0]))])
        writer.writeheader()
        writer.writerows({"Student": f"s{n}", **row} for n, row in enumerate(rows))
    command = [os.environ["PROGRAM"], *options, "course.json", "scores.csv"]
    return subprocess.run(command, capture_output=True, text=True)


def statements(course, rows, *options):
    result = run(course, rows, *options)
    assert result.returncode == 0, result.stderr
    texts = result.stdout.split("-" * 60)
    assert len(texts) == len(rows)
    return texts


def stated_grade(text):
    found = re.search(r"^Grade.*: ([\d.]+)% \((.+)\)$", text, re.M)
    return found and (Fraction(found[1]), found[2])


def stated_goals(text):
    found = re.findall(r"^  (\S+) +([\d.]+|out)(?: of|%)", text.partition("Score needed")[2], re.M)
    return {letter: None if score == "out" else Fraction(score) for letter, score in found}


def scored(category, row):
    return [each for each in category["assignments"] if row[each["name"]] not in ("", "to come", "excused")]


def zero_counts_as(category, assignment):
    return Fraction(math.ceil(exact(assignment["points"]) * category.get("zero_counts_as", 0)), 100)


def typed_in(category, row):
    """Returns the row with what each of the category's scores counts as in its place."""
    counted = {a["name"]: max(Fraction(row[a["name"]]), zero_counts_as(category, a)) for a in scored(category, row)}
    return {**row, **counted}


def totals(kept, row):
    return sum(Fraction(row[each["name"]]) for each in kept), sum(exact(each["points"]) for each in kept)


def average(kept, row):
    return Fraction(*totals(kept, row))


def allowed_choices(category, row):
    """Returns each list of assignments that may be left after the drops."""
    work = scored(category, row)
    return [
        list(kept)
        for size in range(max(len(work) - category["drops"], 1), len(work) + 1)
        for kept in itertools.combinations(work, size)
        if all(each in kept for each in work if each["protected"])
    ]


def best_average(category, row):
    return max(average(kept, row) for kept in allowed_choices(category, row))


def exact_grade(course, row):
    parts = [
        (exact(category["weight"]), best_average(category, typed_in(category, row)))
        for category in course["categories"]
        if scored(category, row)
    ]
    weights = sum(weight for weight, _ in parts)
    return 100 * sum(weight * best for weight, best in parts) / weights if weights else None


def right_choice(category, row):
    """Returns what's left after the best drops. README.md says which, if several are as good."""
    choices = allowed_choices(category, row)
    best = best_average(category, row)
    best_choices = [kept for kept in choices if average(kept, row) == best]
    most_kept = max(len(kept) for kept in best_choices)
    seen["a drop that changes nothing"] += any(len(kept) < most_kept for kept in best_choices)
    finalists = [kept for kept in best_choices if len(kept) == most_kept]
    seen["a tie between drops"] += len(finalists) > 1
    return max(finalists, key=lambda kept: [category["assignments"].index(each) for each in kept])


def short(number):
    return f"{float(number):.2f}".rstrip("0").rstrip(".")


def rounded_down(percent):
    return "{}.{:02}%".format(*divmod(math.floor(percent * 100), 100))


def category_lines(category, row):
    kept, summary = [], "no scores, so it's left out"
    counted = typed_in(category, row)
    if scored(category, row):
        kept = right_choice(category, counted)
        earned, possible = totals(kept, counted)
        summary = f"{short(earned)} of {short(possible)}, {rounded_down(100 * earned / possible)}"
    yield f"{category['name']} (weight {short(category['weight'])}): {summary}"

    for each in category["assignments"]:
        cell, is_scored = row[each["name"]], each in scored(category, row)
        notes = {
            "dropped": is_scored and each not in kept,
            "protected": each["protected"],
            "extra credit": is_scored and Fraction(cell) > exact(each["points"]),
        }
        if each in kept and counted[each["name"]] != Fraction(cell):
            notes[f"counts as {short(counted[each['name']])}"] = True
            seen["a lifted score" if Fraction(cell) else "a lifted zero"] += 1
        mark = f"{short(cell)} of {short(each['points'])}" if is_scored else cell or "to come"
        yield f"{each['name']} {mark} {', '.join(note for note in notes if notes[note])}".strip()


def letters_above(grade):
    return [letter for letter in LETTERS if grade is None or grade < BOUNDARIES[letter]]


def grade_line(label, grade):
    if grade is None:
        return f"{label}: none, as no work counts"
    letter = next(letter for letter in LETTERS if grade >= BOUNDARIES[letter])
    return f"{label}: {rounded_down(grade)} ({letter})"


def outlook_lines(course, row, goals):
    """Checks the stated goals, and returns the lines that should end the statement."""
    lowest, highest = (exact_grade(course, finished(course, row, percent)) for percent in [0, 100])
    lines = [
        grade_line("Final grade with 0 on all that's to come", lowest),
        grade_line("Final grade with full marks on it", highest),
    ]
    higher = letters_above(lowest)
    if not higher:
        return lines + ["There's no higher letter."]
    pending = list(to_come(course, row).items())
    if len(pending) == 1:
        return lines + points_lines(course, row, higher, goals, *pending[0])
    return lines + percent_lines(course, row, higher, goals)


def percent_lines(course, row, higher, goals):
    lines = [f"Score needed on each of the {len(to_come(course, row))} assignments to come:"]
    for letter in reversed(higher):
        def earns(percent):
            return letter not in letters_above(exact_grade(course, finished(course, row, percent)))

        percent = goals[letter]
        if percent is None:
            assert not earns(100), (course, row, letter)
            lines.append(f"{letter} out of reach")
        else:
            assert percent in range(1, 101) and earns(percent) and not earns(percent - 1), (course, row, letter)
            seen["a target in percent"] += 1
            lines.append(f"{letter} {percent}%")
    return lines


def points_lines(course, row, higher, goals, exam, most):
    lines = [f"Score needed on {exam}:"]
    for letter in reversed(higher):
        def earns(points):
            grade = exact_grade(course, {**row, exam: points})
            return points >= 0 and grade is not None and grade >= BOUNDARIES[letter]

        score = goals[letter]
        if score is None:
            assert not earns(most), (course, row, letter)
            lines.append(f"{letter} out of reach")
        else:
            assert score == most or (score < most and score.denominator == 1), (course, row, letter)
            assert earns(score) and not earns(score - 1) and not earns(math.ceil(score) - 1), (course, row, letter)
            seen["a target that isn't a whole number"] += score.denominator > 1
            lines.append(f"{letter} {short(score)} of {short(most)}")
    return lines


def check_against_every_choice(course, student, row, text):
    """Compares every word of the statement. test/run.sh checks how they're spaced."""
    exam_cell = row[course["remaining_exam"]].replace("to come", "")
    seen[{"": "a pending exam", "excused": "an excused exam"}.get(exam_cell, "a scored exam")] += 1
    seen["no grade"] += exact_grade(course, row) is None
    seen["a weight of 0"] += any(category["weight"] == 0 for category in course["categories"])

    label = "Grade so far" if to_come(course, row) else "Grade"
    expected = [f"{student}, Course", grade_line(label, exact_grade(course, row))]
    for category in course["categories"]:
        expected += category_lines(category, row)
    if to_come(course, row):
        expected += outlook_lines(course, row, stated_goals(text))
    assert [" ".join(line.split()) for line in text.splitlines() if line] == expected, (text, expected)


def check_promises_are_kept(course, rows):
    exam = course["remaining_exam"]
    promises = [
        (row, letter, score)
        for row, text in zip(rows, statements(course, rows))
        for letter, score in stated_goals(text).items()
        if score is not None
    ]
    assert len(promises) > 100
    for shortfall in [0, 1]:
        finals = statements(course, [{**row, exam: short(score - shortfall)} for row, _, score in promises])
        for (_, letter, _), text in zip(promises, finals):
            assert (BOUNDARIES[stated_grade(text)[1]] >= BOUNDARIES[letter]) == (shortfall == 0), text


def check_mid_term_promises_are_kept(course, rows):
    texts = statements(course, rows, "--in-progress")
    for percent, label in [(0, "0 on all that's to come"), (100, "full marks on it")]:
        for text, final in zip(texts, statements(course, [finished(course, row, percent) for row in rows])):
            grade, letter = stated_grade(final)
            assert f"Final grade with {label}: {rounded_down(grade)} ({letter})\n" in text, (text, final)

    promises = [
        (row, letter, percent)
        for row, text in zip(rows, texts)
        for letter, percent in stated_goals(text).items()
        if percent is not None
    ]
    assert len(promises) > 1000
    boundaries = course["letters"]
    for shortfall in [0, 1]:
        finals = statements(course, [finished(course, row, percent - shortfall) for row, _, percent in promises])
        for (_, letter, _), text in zip(promises, finals):
            assert (boundaries[stated_grade(text)[1]] >= boundaries[letter]) == (shortfall == 0), text


def check_limits(course):
    """Gives some assignments a max_score, and tries scores at their limits and just above."""
    rows = [random_row(course, in_halves=True) for _ in range(3)]
    before = statements(course, rows)
    limits = {}
    for category in course["categories"]:
        for each in category["assignments"]:
            if rng.random() < 0.5:
                each["max_score"] = round(each["points"] + rng.choice([0, 0.01, 3, 500]), 2)
            limits[each["name"]] = exact(each.get("max_score", 2 * each["points"]))

    assert statements(course, rows) == before, course

    at_limits = {name: short(limit) for name, limit in limits.items()}
    check_against_every_choice(course, "s0", at_limits, statements(course, [at_limits])[0])

    name = rng.choice(list(limits))
    score = short(limits[name] + exact(0.01))
    result = run(course, [*rows, {**at_limits, name: score}])
    assert (result.returncode, result.stdout) == (1, ""), (course, name)
    assert result.stderr == (
        f'gradebook: scores.csv: line 5: "s3" has {score} for {name}, which is above its limit of {at_limits[name]}'
        " (max_score in the course sets the limit)\n"
    ), result.stderr


def check_letter_order(course):
    """Shuffles the letters. Falling or rising, they give the same statements, and otherwise none."""
    rows = [random_row(course) for _ in range(3)]
    falling = statements({**course, "letters": LETTERS}, rows)
    assert statements({**course, "letters": dict(reversed(LETTERS.items()))}, rows) == falling, course

    order = rng.sample(list(LETTERS), len(LETTERS))
    turns = [three for three in zip(order, order[1:], order[2:]) if sorted(three, key=LETTERS.get)[1] != three[1]]
    result = run({**course, "letters": {letter: LETTERS[letter] for letter in order}}, rows)
    if turns:
        assert (result.returncode, result.stdout) == (1, ""), order
        assert "the letters {}, {} and {} are out of order".format(*turns[0]) in result.stderr.replace('"', ""), order
    else:
        assert result.stdout.split("-" * 60) == falling, order


def with_softened_zeros(course, percents):
    return {**course, "categories": [{**each, "zero_counts_as": rng.choice(percents)} for each in course["categories"]]}


def with_missed_work(row):
    return {name: "0" if cell[:1].isdigit() and rng.random() < 0.25 else cell for name, cell in row.items()}


def check_softened_zeros(plain):
    """Checks every word, and then compares with the statements for other scores and other courses."""
    def texts(course, rows):
        return statements(course, rows, "--in-progress")

    def grades(course, rows):
        return [stated_grade(text) for text in texts(course, rows)]

    course = with_softened_zeros(plain, [0, 1, 33, 50, 50, 67, 100])
    rows = [with_missed_work(row) for row in mid_term_rows(course, 4)]
    blanks = {each["name"]: "" for each in assignments(course)}
    for n, (row, text) in enumerate(zip(rows, texts(course, rows))):
        check_against_every_choice(course, f"s{n}", {**blanks, **row}, text)

    assert texts(with_softened_zeros(plain, [0]), rows) == texts(plain, rows), plain

    floors = {a["name"]: short(zero_counts_as(c, a)) for c in course["categories"] for a in c["assignments"]}
    by_hand = [{name: floors[name] if cell == "0" else cell for name, cell in row.items()} for row in rows]
    missed = grades(course, rows)
    assert grades(course, by_hand) == missed, (course, rows)

    handed_in = [{name: "0.01" if cell == "0" else cell for name, cell in row.items()} for row in rows]
    for before, after in zip(missed, grades(course, handed_in)):
        assert before == after or before[0] < after[0], (course, rows)


for number in range(80):
    is_coarse = number % 4 == 0
    small = random_course(rng.randint(1, 3), 6, 3, all_points=[2, 4] if is_coarse else POINTS)
    rows = [random_row(small, exam_is_to_come=n < 15, in_halves=is_coarse) for n in range(20)]
    for n, (row, text) in enumerate(zip(rows, statements(small, rows))):
        check_against_every_choice(small, f"s{n}", row, text)

for _ in range(30):
    small = random_course(rng.randint(1, 3), 5, 3)
    rows = mid_term_rows(small, 8)
    blanks = {each["name"]: "" for each in assignments(small)}
    for n, (row, text) in enumerate(zip(rows, statements(small, rows, "--in-progress"))):
        check_against_every_choice(small, f"s{n}", {**blanks, **row}, text)

# A change to the drawing mustn't lose one of the rarer cases unnoticed.
assert len(seen) == 9 and min(seen.values()) >= 10, seen

large = random_course(6, most_assignments=60, most_drops=15)
large["categories"].append({"name": "Exam", "weight": 50, "assignments": [{"name": "Final", "points": 200}]})
large["remaining_exam"] = "Final"
check_promises_are_kept(large, [random_row(large) for _ in range(500)])

for _ in range(20):
    check_limits(random_course(rng.randint(1, 3), 6, 3))

# A class of 300, with 40 assignments half done and ten letters.
term = random_course(5, most_assignments=1, most_drops=0)
for c, category in enumerate(term["categories"]):
    category["drops"] = 2
    category["assignments"] += [{"name": f"a{c}.{a}", "points": rng.choice(POINTS)} for a in range(1, 8)]
term["letters"] = {"F": 0, **{f"L{boundary}": boundary for boundary in range(50, 95, 5)}}
check_mid_term_promises_are_kept(term, mid_term_rows(term, 300))

for _ in range(30):
    check_softened_zeros(random_course(rng.randint(1, 3), 6, 3))
assert seen["a lifted zero"] >= 10 and seen["a lifted score"] >= 10, seen

check_mid_term_promises_are_kept(
    with_softened_zeros(term, [0, 33, 50]), [with_missed_work(row) for row in mid_term_rows(term, 300)]
)

for _ in range(10):
    check_letter_order(random_course(rng.randint(1, 3), 6, 3))
