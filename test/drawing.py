"""Draws random courses and rows. The seed is fixed, so each run draws the same ones."""
import itertools
import random

from model import LETTERS, assignments

POINTS = [5, 20, 100, 250, 0.5, 7.25, 37.5, 99.99]
rng = random.Random(1)


def random_course(category_count, most_assignments, most_drops, all_points=POINTS):
    categories = [
        {
            "name": f"c{c}",
            "weight": rng.choice([0, rng.randint(1, 40), rng.randint(1, 40), rng.randint(1, 4000) / 100]),
            "drops": rng.randint(0, most_drops),
            "assignments": [
                {"name": f"a{c}.{a}", "points": rng.choice(all_points), "protected": rng.random() < 0.25}
                for a in range(rng.randint(1, most_assignments))
            ],
        }
        for c in range(category_count)
    ]
    if not any(category["weight"] for category in categories):
        rng.choice(categories)["weight"] = 0.01  # A course with no weight at all is refused.
    exam = rng.choice(rng.choice(categories)["assignments"])["name"]
    letters = dict(sorted(LETTERS.items(), key=lambda letter: letter[1], reverse=rng.random() < 0.5))
    return {"name": "Course", "categories": categories, "remaining_exam": exam, "letters": letters}


def small_course(most_assignments=6, all_points=POINTS):
    """This is small enough for the model to try every choice of drops."""
    return random_course(rng.randint(1, 3), most_assignments, most_drops=3, all_points=all_points)


def large_course():
    """This has up to 360 assignments, and a final exam that weighs enough to change a letter."""
    course = random_course(6, most_assignments=60, most_drops=15)
    course["categories"].append({"name": "Exam", "weight": 50, "assignments": [{"name": "Final", "points": 200}]})
    return {**course, "remaining_exam": "Final"}


def term_course():
    """This has 40 assignments and ten letters."""
    course = random_course(5, most_assignments=1, most_drops=0)
    for c, category in enumerate(course["categories"]):
        category["drops"] = 2
        category["assignments"] += [{"name": f"a{c}.{a}", "points": rng.choice(POINTS)} for a in range(1, 8)]
    return {**course, "letters": {"F": 0, **{f"L{boundary}": boundary for boundary in range(50, 95, 5)}}}


def with_softened_zeros(course, percents):
    return {**course, "categories": [{**each, "zero_counts_as": rng.choice(percents)} for each in course["categories"]]}


def random_row(course, exam_is_to_come=True, in_halves=False):
    """With `in_halves`, each score is none, half or all of its points, so that ties are common."""
    skill = rng.uniform(0.5, 1)
    row = {}
    for category in course["categories"]:
        for assignment in category["assignments"]:
            share = rng.choice([0, 0.5, 1]) if in_halves else min(max(rng.gauss(skill, 0.2), 0), 1.05)
            row[assignment["name"]] = "excused" if rng.random() < 0.1 else f"{share * assignment['points']:.2f}"
    return {**row, course["remaining_exam"]: ""} if exam_is_to_come else row


def mid_term_rows(course, count):
    """Nobody has done half of the assignments, and one of those has no column. Some have extensions."""
    names = [each["name"] for each in assignments(course)]
    future = rng.sample(names, len(names) // 2)
    rows = [random_row(course, exam_is_to_come=False) for _ in range(count)]
    for row, name in itertools.product(rows, names):
        if name in future[:1]:
            del row[name]
        elif rng.random() < 0.05:
            row[name] = "to come"
        elif name in future and row[name] != "excused":
            row[name] = ""
    return rows


def with_missed_work(row):
    return {name: "0" if cell[:1].isdigit() and rng.random() < 0.25 else cell for name, cell in row.items()}
