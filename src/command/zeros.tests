// A category's `zero_counts_as`.
import server/scenarios { CommandResult }
import ./helpers { failure, run }

// Returns the course with this field, or none, among the homework's.
fn anatomy_with(field: Str) -> Text {
  source = `
    {"name": "Anatomy", "categories": [
      {"name": "Homework", "weight": 40, FIELD "assignments": [
        {"name": "Cells", "points": 100}, {"name": "Genes", "points": 100},
        {"name": "Plants", "points": 100}]},
      {"name": "Exams", "weight": 60, "assignments": [{"name": "Midterm", "points": 100}]}],
    "letters": {"A": 90, "B": 80, "C": 70, "D": 60, "F": 0}}
    `
  source.replace("FIELD", field)
}

const anatomy = anatomy_with(`"zero_counts_as": 50,`)
const header = "Student,Cells,Genes,Plants,Midterm\n"

test "a zero is softened in its own category, and still shown" with scenarios {
  scores = header + "Ada,0,90,90,85\nBen,excused,80,0,0\n"
  stdout = """
    Ada, Anatomy
    Grade: 81.66% (B)

    Homework (weight 40): 230 of 300, 76.66%
      Cells    0 of 100  counts as 50
      Genes   90 of 100
      Plants  90 of 100

    Exams (weight 60): 85 of 100, 85.00%
      Midterm  85 of 100

    ------------------------------------------------------------

    Ben, Anatomy
    Grade: 26.00% (F)

    Homework (weight 40): 130 of 200, 65.00%
      Cells     excused
      Genes   80 of 100
      Plants   0 of 100  counts as 50

    Exams (weight 60): 0 of 100, 0.00%
      Midterm  0 of 100

    """
  expect run(anatomy, scores) == CommandResult { stdout }
}

test "a score below what a zero counts as is lifted too, and says so" with scenarios {
  stdout = """
    Ada, Anatomy
    Grade: 32.00% (F)

    Homework (weight 40): 150.01 of 300, 50.00%
      Cells      20 of 100  counts as 50
      Genes      50 of 100
      Plants  50.01 of 100

    Exams (weight 60): 20 of 100, 20.00%
      Midterm  20 of 100

    """
  expect run(anatomy, header + "Ada,20,50,50.01,20\n") == CommandResult { stdout }
}

test "what a zero counts as is rounded up, on protected work too" with scenarios {
  forestry = `
    {"name": "Forestry", "categories": [
      {"name": "Homework", "weight": 40, "zero_counts_as": 33, "assignments": [
        {"name": "Cells", "points": 12.5}, {"name": "Genes", "points": 20, "protected": true},
        {"name": "Plants", "points": 10}]},
      {"name": "Exams", "weight": 60, "assignments": [{"name": "Midterm", "points": 100}]}],
    "letters": {"A": 90, "B": 80, "C": 70, "D": 60, "F": 0}}
    `
  scores = header + "Ada,0.00,0,11,80\n"
  stdout = """
    Ada, Forestry
    Grade: 68.45% (D)

    Homework (weight 40): 21.73 of 42.5, 51.12%
      Cells   0 of 12.5  counts as 4.13
      Genes     0 of 20  protected, counts as 6.6
      Plants   11 of 10  extra credit

    Exams (weight 60): 80 of 100, 80.00%
      Midterm  80 of 100

    """
  expect run(forestry, scores) == CommandResult { stdout }
}

test "a softened zero may be kept, and if it's dropped says only that" with scenarios {
  nutrition = `
    {"name": "Nutrition", "categories": [
      {"name": "Homework", "weight": 40, "zero_counts_as": 50, "drops": 1, "assignments": [
        {"name": "Cells", "points": 30}, {"name": "Genes", "points": 50},
        {"name": "Plants", "points": 100}]},
      {"name": "Exams", "weight": 60, "assignments": [{"name": "Midterm", "points": 100}]}],
    "letters": {"A": 90, "B": 80, "C": 70, "D": 60, "F": 0}}
    `
  scores = header + "Ada,0,30,95,80\nBen,27,0,0,80\n"
  stdout = """
    Ada, Nutrition
    Grade: 81.84% (B)

    Homework (weight 40): 110 of 130, 84.61%
      Cells     0 of 30  counts as 15
      Genes    30 of 50  dropped
      Plants  95 of 100

    Exams (weight 60): 80 of 100, 80.00%
      Midterm  80 of 100

    ------------------------------------------------------------

    Ben, Nutrition
    Grade: 74.00% (C)

    Homework (weight 40): 52 of 80, 65.00%
      Cells   27 of 30
      Genes    0 of 50  counts as 25
      Plants  0 of 100  dropped

    Exams (weight 60): 80 of 100, 80.00%
      Midterm  80 of 100

    """
  expect run(nutrition, scores) == CommandResult { stdout }
}

test "a zero on work to come would be softened too" with scenarios {
  scores = header + "Ada,0,90,to come,85\n"
  stdout = """
    Ada, Anatomy
    Grade so far: 79.00% (C)

    Homework (weight 40): 140 of 200, 70.00%
      Cells    0 of 100  counts as 50
      Genes   90 of 100
      Plants    to come

    Exams (weight 60): 85 of 100, 85.00%
      Midterm  85 of 100

    Final grade with 0 on all that's to come: 76.33% (C)
    Final grade with full marks on it: 83.00% (B)

    Score needed on Plants:
      B     78 of 100
      A  out of reach

    """
  expect run(anatomy, scores) == CommandResult { stdout }
}

test "in the middle of term, only the zeros in that category would be" with scenarios {
  virology = `
    {"name": "Virology", "categories": [
      {"name": "Homework", "weight": 40, "zero_counts_as": 50, "assignments": [
        {"name": "Cells", "points": 100}, {"name": "Genes", "points": 100},
        {"name": "Plants", "points": 100}]},
      {"name": "Exams", "weight": 60, "assignments": [
        {"name": "Midterm", "points": 100}, {"name": "Final", "points": 100}]}],
    "remaining_exam": "Final", "letters": {"A": 90, "B": 80, "C": 70, "D": 60, "F": 0}}
    `
  scores = "Student,Cells,Genes,Midterm\nAda,0,70,65\n"
  stdout = """
    Ada, Virology
    Grade so far: 63.00% (D)

    Homework (weight 40): 120 of 200, 60.00%
      Cells    0 of 100  counts as 50
      Genes   70 of 100
      Plants    to come

    Exams (weight 60): 65 of 100, 65.00%
      Midterm  65 of 100
      Final      to come

    Final grade with 0 on all that's to come: 42.16% (F)
    Final grade with full marks on it: 78.83% (C)

    Score needed on each of the 2 assignments to come:
      D           57%
      C           80%
      B  out of reach
      A  out of reach

    """
  expect run(virology, scores, "--in-progress") == CommandResult { stdout }
}

test "zero_counts_as of 0 is the same as none" with scenarios {
  course = anatomy_with(each(`"zero_counts_as": 0,`, ""))
  stdout = """
    Ada, Anatomy
    Grade: 75.00% (C)

    Homework (weight 40): 180 of 300, 60.00%
      Cells    0 of 100
      Genes   90 of 100
      Plants  90 of 100

    Exams (weight 60): 85 of 100, 85.00%
      Midterm  85 of 100

    """
  expect run(course, header + "Ada,0,90,90,85\n") == CommandResult { stdout }
}

test "a wrong zero_counts_as is named, and a wrong cell isn't softened" with scenarios {
  expect run(anatomy_with(`"zero_counts_as": 101,`), header + "Ada,0,90,90,85\n")
    == failure(`course.json: "categories[0].zero_counts_as": must be 0 to 100`)
  expect run(anatomy, header + "Ada,0,B+,90,85\n") == failure(
    `scores.csv: line 2: the score for Genes is "B+", and not excused, to come or 0 to 1000000 with up to 2 decimal places`
  )
}
