"""Works out a grade by trying every choice of drops. This shares no code with the program.

A course is its JSON, and a row has a student's cell for each assignment, by the assignment's name.
"""
import itertools
import math
from fractions import Fraction

LETTERS = {"A": 90, "A-": 86.5, "B": 80, "C": 70, "D": 60, "F": 0}
BOUNDARIES = {letter: Fraction(str(boundary)) for letter, boundary in LETTERS.items()}


def exact(number):
    return Fraction(str(number))


def short(number):
    return f"{float(number):.2f}".rstrip("0").rstrip(".")


def assignments(course):
    return [each for category in course["categories"] for each in category["assignments"]]


def to_come(course, row):
    """Returns the points of each assignment to come, by its name."""
    return {a["name"]: exact(a["points"]) for a in assignments(course) if row.get(a["name"], "") in ("", "to come")}


def finished(course, row, percent):
    return {**row, **{name: short(math.ceil(most * percent) / 100) for name, most in to_come(course, row).items()}}


def at_target(course, row, target):
    """Scores the target on all that's to come. It's points for one assignment, and a percentage for several."""
    names = list(to_come(course, row))
    return {**row, names[0]: short(target)} if len(names) == 1 else finished(course, row, target)


def scored(category, row):
    return [each for each in category["assignments"] if row[each["name"]] not in ("", "to come", "excused")]


def zero_counts_as(category, assignment):
    return Fraction(math.ceil(exact(assignment["points"]) * category.get("zero_counts_as", 0)), 100)


def typed_in(category, row):
    """Returns the row with what each of the category's scores counts as in its place."""
    counted = {a["name"]: max(Fraction(row[a["name"]]), zero_counts_as(category, a)) for a in scored(category, row)}
    return {**row, **counted}


def totals(kept, row):
    return sum(Fraction(row[each["name"]]) for each in kept), sum(exact(each["points"]) for each in kept)


def average(kept, row):
    return Fraction(*totals(kept, row))


def allowed_choices(category, row):
    """Returns each list of assignments that may be left after the drops."""
    work = scored(category, row)
    return [
        list(kept)
        for size in range(max(len(work) - category["drops"], 1), len(work) + 1)
        for kept in itertools.combinations(work, size)
        if all(each in kept for each in work if each["protected"])
    ]


def best_average(category, row):
    return max(average(kept, row) for kept in allowed_choices(category, row))


def exact_grade(course, row):
    parts = [
        (exact(category["weight"]), best_average(category, typed_in(category, row)))
        for category in course["categories"]
        if scored(category, row)
    ]
    weights = sum(weight for weight, _ in parts)
    return 100 * sum(weight * best for weight, best in parts) / weights if weights else None


def letters_above(grade):
    return [letter for letter in LETTERS if grade is None or grade < BOUNDARIES[letter]]
