"""Writes the lines that a statement should have, going by the model."""
import collections
import math
from fractions import Fraction

from model import (
    BOUNDARIES, LETTERS, allowed_choices, at_target, average, best_average, exact, exact_grade, finished,
    letters_above, scored, short, to_come, totals, typed_in,
)

# How often each of the rarer cases has come up. `covering` in classes.py reads this.
seen = collections.Counter()


def right_choice(category, row):
    """Returns what's left after the best drops. README.md says which, if several are as good."""
    choices = allowed_choices(category, row)
    best = best_average(category, row)
    best_choices = [kept for kept in choices if average(kept, row) == best]
    most_kept = max(len(kept) for kept in best_choices)
    seen["a drop that changes nothing"] += any(len(kept) < most_kept for kept in best_choices)
    finalists = [kept for kept in best_choices if len(kept) == most_kept]
    seen["a tie between drops"] += len(finalists) > 1
    return max(finalists, key=lambda kept: [category["assignments"].index(each) for each in kept])


def rounded_down(percent):
    return "{}.{:02}%".format(*divmod(math.floor(percent * 100), 100))


def category_lines(category, row):
    kept, summary = [], "no scores, so it's left out"
    counted = typed_in(category, row)
    if scored(category, row):
        kept = right_choice(category, counted)
        earned, possible = totals(kept, counted)
        summary = f"{short(earned)} of {short(possible)}, {rounded_down(100 * earned / possible)}"
    yield f"{category['name']} (weight {short(category['weight'])}): {summary}"

    for each in category["assignments"]:
        cell, is_scored = row[each["name"]], each in scored(category, row)
        notes = {
            "dropped": is_scored and each not in kept,
            "protected": each["protected"],
            "extra credit": is_scored and Fraction(cell) > exact(each["points"]),
        }
        if each in kept and counted[each["name"]] != Fraction(cell):
            notes[f"counts as {short(counted[each['name']])}"] = True
            seen["a lifted score" if Fraction(cell) else "a lifted zero"] += 1
        mark = f"{short(cell)} of {short(each['points'])}" if is_scored else cell or "to come"
        yield f"{each['name']} {mark} {', '.join(note for note in notes if notes[note])}".strip()


def grade_line(label, grade):
    if grade is None:
        return f"{label}: none, as no work counts"
    letter = next(letter for letter in LETTERS if grade >= BOUNDARIES[letter])
    return f"{label}: {rounded_down(grade)} ({letter})"


def outlook_lines(course, row, goals):
    """Checks the stated goals, and returns the lines that should end the statement."""
    lowest, highest = (exact_grade(course, finished(course, row, percent)) for percent in [0, 100])
    lines = [
        grade_line("Final grade with 0 on all that's to come", lowest),
        grade_line("Final grade with full marks on it", highest),
    ]
    higher = letters_above(lowest)
    if not higher:
        return lines + ["There's no higher letter."]
    pending = list(to_come(course, row))
    subject = pending[0] if len(pending) == 1 else f"each of the {len(pending)} assignments to come"
    lines.append(f"Score needed on {subject}:")
    return lines + [goal_line(course, row, letter, goals[letter]) for letter in reversed(higher)]


def goal_line(course, row, letter, target):
    """Checks that the stated target is the lowest that earns the letter, and returns its line."""
    def earns(score):
        return score >= 0 and letter not in letters_above(exact_grade(course, at_target(course, row, score)))

    points = list(to_come(course, row).values())
    is_in_points = len(points) == 1
    full_marks = points[0] if is_in_points else 100
    case = (course, row, letter)
    if target is None:
        assert not earns(full_marks), case
        return f"{letter} out of reach"

    assert target == full_marks or (0 < target < full_marks and target.denominator == 1), case
    assert earns(target) and not any(earns(lower) for lower in {target - 1, math.ceil(target) - 1}), case
    seen["a target in percent"] += not is_in_points
    seen["a target that isn't a whole number"] += target.denominator > 1
    return f"{letter} {short(target)} of {short(full_marks)}" if is_in_points else f"{letter} {target}%"
