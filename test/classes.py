#!/usr/bin/env python3
"""Runs the built program, $PROGRAM, on random classes, and checks what it prints.

- Each word of a small course's statements is compared with a model that tries every choice of drops.
- A course that's too large for that is checked by giving each student the scores that their statement
  names, and then one point or one percent less.
- Scores are tried at their limits and above, zeros are softened, and the letters are shuffled.

`main` lists the checks. They all draw from one seed, so a new one goes last, or it changes the classes
of those after it.
"""
import contextlib

from drawing import (
    large_course, mid_term_rows, random_row, rng, small_course, term_course, with_missed_work, with_softened_zeros,
)
from expected import category_lines, grade_line, outlook_lines, rounded_down, seen
from model import LETTERS, assignments, at_target, exact, exact_grade, finished, short, to_come, zero_counts_as
from program import run, stated_goals, stated_grade, statements


@contextlib.contextmanager
def covering(*cases):
    """Fails unless each case comes up ten times in the block, so that a change to the drawing can't lose one."""
    seen.clear()
    yield
    assert all(seen[case] >= 10 for case in cases), (cases, seen)


def check_against_every_choice(course, student, row, text):
    """Compares every word of the statement. test/run.sh checks how they're spaced."""
    exam_cell = row[course["remaining_exam"]].replace("to come", "")
    seen[{"": "a pending exam", "excused": "an excused exam"}.get(exam_cell, "a scored exam")] += 1
    seen["no grade"] += exact_grade(course, row) is None
    seen["a weight of 0"] += any(category["weight"] == 0 for category in course["categories"])

    label = "Grade so far" if to_come(course, row) else "Grade"
    expected = [f"{student}, Course", grade_line(label, exact_grade(course, row))]
    for category in course["categories"]:
        expected += category_lines(category, row)
    if to_come(course, row):
        expected += outlook_lines(course, row, stated_goals(text))
    assert [" ".join(line.split()) for line in text.splitlines() if line] == expected, (text, expected)


def check_every_word(course, rows, *options):
    blanks = {each["name"]: "" for each in assignments(course)}
    for n, (row, text) in enumerate(zip(rows, statements(course, rows, *options))):
        check_against_every_choice(course, f"s{n}", {**blanks, **row}, text)


def check_targets_are_kept(course, rows, texts, more_than):
    """Gives each student each of their targets, and then one point or one percent less."""
    promises = [
        (row, letter, target)
        for row, text in zip(rows, texts)
        for letter, target in stated_goals(text).items()
        if target is not None
    ]
    assert len(promises) > more_than
    boundaries = course["letters"]
    for shortfall in [0, 1]:
        finals = statements(course, [at_target(course, row, target - shortfall) for row, _, target in promises])
        for (_, letter, _), text in zip(promises, finals):
            assert (boundaries[stated_grade(text)[1]] >= boundaries[letter]) == (shortfall == 0), text


def check_mid_term_promises(course, rows):
    """Gives each student zeros, full marks and each target on the work to come."""
    texts = statements(course, rows, "--in-progress")
    for percent, label in [(0, "0 on all that's to come"), (100, "full marks on it")]:
        for text, final in zip(texts, statements(course, [finished(course, row, percent) for row in rows])):
            grade, letter = stated_grade(final)
            assert f"Final grade with {label}: {rounded_down(grade)} ({letter})\n" in text, (text, final)

    check_targets_are_kept(course, rows, texts, more_than=1000)


def check_limits(course):
    """Gives some assignments a max_score, and tries scores at their limits and just above."""
    rows = [random_row(course, in_halves=True) for _ in range(3)]
    before = statements(course, rows)
    limits = {}
    for category in course["categories"]:
        for each in category["assignments"]:
            if rng.random() < 0.5:
                each["max_score"] = round(each["points"] + rng.choice([0, 0.01, 3, 500]), 2)
            limits[each["name"]] = exact(each.get("max_score", 2 * each["points"]))

    assert statements(course, rows) == before, course

    at_limits = {name: short(limit) for name, limit in limits.items()}
    check_every_word(course, [at_limits])

    name = rng.choice(list(limits))
    score = short(limits[name] + exact(0.01))
    result = run(course, [*rows, {**at_limits, name: score}])
    assert (result.returncode, result.stdout) == (1, ""), (course, name)
    assert result.stderr == (
        f'gradebook: scores.csv: line 5: "s3" has {score} for {name}, which is above its limit of {at_limits[name]}'
        " (max_score in the course sets the limit)\n"
    ), result.stderr


def check_letter_order(course):
    """Shuffles the letters. Falling or rising, they give the same statements, and otherwise none."""
    rows = [random_row(course) for _ in range(3)]
    falling = statements({**course, "letters": LETTERS}, rows)
    assert statements({**course, "letters": dict(reversed(LETTERS.items()))}, rows) == falling, course

    order = rng.sample(list(LETTERS), len(LETTERS))
    turns = [three for three in zip(order, order[1:], order[2:]) if sorted(three, key=LETTERS.get)[1] != three[1]]
    result = run({**course, "letters": {letter: LETTERS[letter] for letter in order}}, rows)
    if turns:
        assert (result.returncode, result.stdout) == (1, ""), order
        assert "the letters {}, {} and {} are out of order".format(*turns[0]) in result.stderr.replace('"', ""), order
    else:
        assert result.stdout.split("-" * 60) == falling, order


def check_softened_zeros(plain):
    """Checks every word, and then compares with the statements for other scores and other courses."""
    def texts(course, rows):
        return statements(course, rows, "--in-progress")

    def grades(course, rows):
        return [stated_grade(text) for text in texts(course, rows)]

    course = with_softened_zeros(plain, [0, 1, 33, 50, 50, 67, 100])
    rows = [with_missed_work(row) for row in mid_term_rows(course, 4)]
    check_every_word(course, rows, "--in-progress")

    assert texts(with_softened_zeros(plain, [0]), rows) == texts(plain, rows), plain

    floors = {a["name"]: short(zero_counts_as(c, a)) for c in course["categories"] for a in c["assignments"]}
    by_hand = [{name: floors[name] if cell == "0" else cell for name, cell in row.items()} for row in rows]
    missed = grades(course, rows)
    assert grades(course, by_hand) == missed, (course, rows)

    handed_in = [{name: "0.01" if cell == "0" else cell for name, cell in row.items()} for row in rows]
    for before, after in zip(missed, grades(course, handed_in)):
        assert before == after or before[0] < after[0], (course, rows)


def check_small_classes():
    with covering(
        "a pending exam", "an excused exam", "a scored exam", "no grade", "a weight of 0",
        "a tie between drops", "a drop that changes nothing",
        "a target in percent", "a target that isn't a whole number",
    ):
        for number in range(80):
            is_coarse = number % 4 == 0
            course = small_course(all_points=[2, 4]) if is_coarse else small_course()
            rows = [random_row(course, exam_is_to_come=n < 15, in_halves=is_coarse) for n in range(20)]
            check_every_word(course, rows)

        for _ in range(30):
            course = small_course(most_assignments=5)
            check_every_word(course, mid_term_rows(course, 8), "--in-progress")


def check_large_class():
    course = large_course()
    rows = [random_row(course) for _ in range(500)]
    check_targets_are_kept(course, rows, statements(course, rows), more_than=100)


def check_softened_mid_term(plain):
    course = with_softened_zeros(plain, [0, 33, 50])
    check_mid_term_promises(course, [with_missed_work(row) for row in mid_term_rows(course, 300)])


def main():
    check_small_classes()
    check_large_class()
    for _ in range(20):
        check_limits(small_course())

    term = term_course()
    check_mid_term_promises(term, mid_term_rows(term, 300))

    with covering("a lifted zero", "a lifted score"):
        for _ in range(30):
            check_softened_zeros(small_course())
    check_softened_mid_term(term)

    for _ in range(10):
        check_letter_order(small_course())


if __name__ == "__main__":
    main()
