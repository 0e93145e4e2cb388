// The limit on each assignment's score.
import server/scenarios { CommandResult }
import ./helpers { failure, run }

const biology = `
  {"name": "Biology", "categories": [
    {"name": "Homework", "weight": 40, "drops": 1, "assignments": [
      {"name": "Cells", "points": 12.5}, {"name": "Plants", "points": 20}]},
    {"name": "Exams", "weight": 60, "assignments": [
      {"name": "Midterm", "points": 100}, {"name": "Final", "points": 100}]}],
  "remaining_exam": "Final", "letters": {"A": 90, "B": 80, "C": 70, "D": 60, "F": 0}}
  `

const biology_header = "Student,Cells,Plants,Midterm,Final\n"
const limit_hint = "(max_score in the course sets the limit)"

test "a score over its limit stops the run, whoever was asked for" with scenarios {
  expect run(biology, biology_header + "Ada,10,15,700,\n") == failure(
    "scores.csv: line 2: \"Ada\" has 700 for Midterm, which is above its limit of 200 {limit_hint}"
  )

  scores = biology_header + "Ada,10,15,70,\nBen,25.01,15,70,\n"
  expect run(biology, scores, "--student Ada") == failure(
    "scores.csv: line 3: \"Ben\" has 25.01 for Cells, which is above its limit of 25 {limit_hint}"
  )
}

test "a score of exactly its limit counts in full" with scenarios {
  stdout = """
    Ada, Biology
    Grade so far: 86.00% (B)

    Homework (weight 40): 25 of 12.5, 200.00%
      Cells   25 of 12.5  extra credit
      Plants    15 of 20  dropped

    Exams (weight 60): 10 of 100, 10.00%
      Midterm  10 of 100
      Final      to come

    Final grade with 0 on all that's to come: 83.00% (B)
    Final grade with full marks on it: 113.00% (A)

    Score needed on Final:
      A  24 of 100

    """
  expect run(biology, biology_header + "Ada,25,15,10,\n") == CommandResult { stdout }
}

test "a max_score allows a bonus, and no target above full marks" with scenarios {
  botany = `
    {"name": "Botany", "categories": [
      {"name": "Homework", "weight": 40, "drops": 1, "assignments": [
        {"name": "Cells", "points": 12.5}, {"name": "Plants", "points": 20},
        {"name": "Bonus", "points": 1, "protected": true, "max_score": 5}]},
      {"name": "Exams", "weight": 60, "assignments": [
        {"name": "Midterm", "points": 100}, {"name": "Final", "points": 100, "max_score": 120}]}],
    "remaining_exam": "Final", "letters": {"A": 90, "B": 80, "C": 70, "D": 60, "F": 0}}
    `
  stdout = """
    Ada, Botany
    Grade so far: 79.00% (C)

    Homework (weight 40): 21 of 21, 100.00%
      Cells   5 of 12.5  dropped
      Plants   16 of 20
      Bonus      5 of 1  protected, extra credit

    Exams (weight 60): 65 of 100, 65.00%
      Midterm  65 of 100
      Final      to come

    Final grade with 0 on all that's to come: 59.50% (F)
    Final grade with full marks on it: 89.50% (B)

    Score needed on Final:
      D      2 of 100
      C     35 of 100
      B     69 of 100
      A  out of reach

    """
  expect run(botany, "Student,Cells,Plants,Bonus,Midterm,Final\nAda,5,16,5,65,\n")
    == CommandResult { stdout }
}

test "a max_score can rule out extra credit" with scenarios {
  zoology = `
    {"name": "Zoology", "categories": [
      {"name": "Homework", "weight": 40, "drops": 1, "assignments": [
        {"name": "Cells", "points": 12.5}, {"name": "Plants", "points": 20}]},
      {"name": "Exams", "weight": 60, "assignments": [
        {"name": "Midterm", "points": 100}, {"name": "Final", "points": 100, "max_score": 100}]}],
    "remaining_exam": "Final", "letters": {"A": 90, "B": 80, "C": 70, "D": 60, "F": 0}}
    `
  expect run(zoology, "Student,Cells,Plants,Midterm,Final\nAda,10,15,70,100.01\n") == failure(
    "scores.csv: line 2: \"Ada\" has 100.01 for Final, which is above its limit of 100 {limit_hint}"
  )
}

test "but it can't rule out full marks" with scenarios {
  ecology = `
    {"name": "Ecology", "categories": [
      {"name": "Homework", "weight": 40, "drops": 1, "assignments": [
        {"name": "Cells", "points": 12.5}, {"name": "Plants", "points": 20}]},
      {"name": "Exams", "weight": 60, "assignments": [
        {"name": "Midterm", "points": 100, "max_score": 99.99}, {"name": "Final", "points": 100}]}],
    "remaining_exam": "Final", "letters": {"A": 90, "B": 80, "C": 70, "D": 60, "F": 0}}
    `
  expect run(ecology, "Student,Cells,Plants,Midterm,Final\nAda,10,15,70,\n")
    == failure("course.json: the max_score for Midterm is below its points")
}
