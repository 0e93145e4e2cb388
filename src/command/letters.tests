// Letters that would mislead stop the run.
import server/scenarios
import ./helpers { example_course, example_scores, failure, run }

test "a slip in a boundary can't give a weaker student a better letter" with scenarios {
  expect run(example_course.replace(`"A": 90`, `"A": 75`), example_scores) == failure(
    "course.json: the letters A, B and C are out of order, so list the boundaries all falling or all rising"
  )
}

test "boundaries written as fractions or points can't give everyone one letter" with scenarios {
  letters = each(`"A": 0.9, "B": 0.8, "C": 0.7, "D": 0.6`, `"A": 450, "B": 400, "C": 350, "D": 300`)
  geology = `
    {"name": "Geology", "categories": [
      {"name": "Homework", "weight": 40, "drops": 1, "assignments": [
        {"name": "Cells", "points": 12.5}, {"name": "Plants", "points": 20}]},
      {"name": "Exams", "weight": 60, "assignments": [
        {"name": "Midterm", "points": 100}, {"name": "Final", "points": 100}]}],
    "remaining_exam": "Final", "letters": {LETTERS, "F": 0}}
    `.replace("LETTERS", letters)
  expect run(geology, "Student,Cells,Plants,Midterm,Final\nAda,10,15,70,\n") == failure(
    "course.json: boundaries are percentages, such as 90, so at least one has to be above 1 and at most 100"
  )
}
