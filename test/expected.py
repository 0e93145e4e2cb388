"""Writes the lines that a statement should have, going by the model."""
import collections
import math
from fractions import Fraction

from model import (
    BOUNDARIES, LETTERS, allowed_choices, average, best_average, exact, exact_grade, finished,
    letters_above, scored, short, to_come, totals, typed_in,
)

# How often each of the rarer cases has come up.
seen = collections.Counter()


def right_choice(category, row):
    """Returns what's left after the best drops. README.md says which, if several are as good."""
    choices = allowed_choices(category, row)
    best = best_average(category, row)
    best_choices = [kept for kept in choices if average(kept, row) == best]
    most_kept = max(len(kept) for kept in best_choices)
    seen["a drop that changes nothing"] += any(len(kept) < most_kept for kept in best_choices)
    finalists = [kept for kept in best_choices if len(kept) == most_kept]
    seen["a tie between drops"] += len(finalists) > 1
    return max(finalists, key=lambda kept: [category["assignments"].index(each) for each in kept])


def rounded_down(percent):
    return "{}.{:02}%".format(*divmod(math.floor(percent * 100), 100))


def category_lines(category, row):
    kept, summary = [], "no scores, so it's left out"
    counted = typed_in(category, row)
    if scored(category, row):
        kept = right_choice(category, counted)
        earned, possible = totals(kept, counted)
        summary = f"{short(earned)} of {short(possible)}, {rounded_down(100 * earned / possible)}"
    yield f"{category['name']} (weight {short(category['weight'])}): {summary}"

    for each in category["assignments"]:
        cell, is_scored = row[each["name"]], each in scored(category, row)
        notes = {
            "dropped": is_scored and each not in kept,
            "protected": each["protected"],
            "extra credit": is_scored and Fraction(cell) > exact(each["points"]),
        }
        if each in kept and counted[each["name"]] != Fraction(cell):
            notes[f"counts as {short(counted[each['name']])}"] = True
            seen["a lifted score" if Fraction(cell) else "a lifted zero"] += 1
        mark = f"{short(cell)} of {short(each['points'])}" if is_scored else cell or "to come"
        yield f"{each['name']} {mark} {', '.join(note for note in notes if notes[note])}".strip()


def grade_line(label, grade):
    if grade is None:
        return f"{label}: none, as no work counts"
    letter = next(letter for letter in LETTERS if grade >= BOUNDARIES[letter])
    return f"{label}: {rounded_down(grade)} ({letter})"


def outlook_lines(course, row, goals):
    """Checks the stated goals, and returns the lines that should end the statement."""
    lowest, highest = (exact_grade(course, finished(course, row, percent)) for percent in [0, 100])
    lines = [
        grade_line("Final grade with 0 on all that's to come", lowest),
        grade_line("Final grade with full marks on it", highest),
    ]
    higher = letters_above(lowest)
    if not higher:
        return lines + ["There's no higher letter."]
    pending = list(to_come(course, row).items())
    if len(pending) == 1:
        return lines + points_lines(course, row, higher, goals, *pending[0])
    return lines + percent_lines(course, row, higher, goals)


def percent_lines(course, row, higher, goals):
    lines = [f"Score needed on each of the {len(to_come(course, row))} assignments to come:"]
    for letter in reversed(higher):
        def earns(percent):
            return letter not in letters_above(exact_grade(course, finished(course, row, percent)))

        percent = goals[letter]
        if percent is None:
            assert not earns(100), (course, row, letter)
            lines.append(f"{letter} out of reach")
        else:
            assert percent in range(1, 101) and earns(percent) and not earns(percent - 1), (course, row, letter)
            seen["a target in percent"] += 1
            lines.append(f"{letter} {percent}%")
    return lines


def points_lines(course, row, higher, goals, exam, most):
    lines = [f"Score needed on {exam}:"]
    for letter in reversed(higher):
        def earns(points):
            grade = exact_grade(course, {**row, exam: points})
            return points >= 0 and grade is not None and grade >= BOUNDARIES[letter]

        score = goals[letter]
        if score is None:
            assert not earns(most), (course, row, letter)
            lines.append(f"{letter} out of reach")
        else:
            assert score == most or (score < most and score.denominator == 1), (course, row, letter)
            assert earns(score) and not earns(score - 1) and not earns(math.ceil(score) - 1), (course, row, letter)
            seen["a target that isn't a whole number"] += score.denominator > 1
            lines.append(f"{letter} {short(score)} of {short(most)}")
    return lines
