// Whose statements are printed, and the grades and drops in them.
import server/scenarios { CommandResult }
import ./helpers { example_course, example_scores, example_statements, failure, run, run_with_rows }

test "the example's statements" with scenarios {
  expect run(example_course, example_scores) == CommandResult { stdout: example_statements }
}

test "one student's statement shows nobody else's" with scenarios {
  ben = example_statements.split_text("\n{"-".repeat(60)}\n\n").list()[1]
  expect run(example_course, example_scores, "--student 'ben ruiz'")
    == CommandResult { stdout: ben }
  expect run(example_course, example_scores, "--student Ben")
    == failure("there's no student named Ben")
}

test "a student with the top letter, and one with no grade" with scenarios {
  expect run_with_rows("Ann,10,100,100,50,20,20,100,").stdout
    .ends_with("Score needed on Final:\n  B   50 of 150\n  A  100 of 150\n")
  expect run_with_rows("Ann,10,100,100,50,20,20,200,").stdout
    .ends_with("There's no higher letter.\n")
  expect run_with_rows("Ann,ex,ex,ex,ex,ex,ex,ex,ex").stdout
    .contains("Grade: none, as no work counts\n")
}

test "a tie drops the first score, and a drop that wouldn't help isn't used" with scenarios {
  chemistry = `
    {"name": "Chemistry", "categories": [
      {"name": "Homework", "weight": 50, "drops": 1, "assignments": [
        {"name": "Atoms", "points": 10}, {"name": "Bonds", "points": 10},
        {"name": "Gases", "points": 10}]},
      {"name": "Labs", "weight": 25, "drops": 2, "assignments": [
        {"name": "Lab 1", "points": 10, "protected": true}, {"name": "Lab 2", "points": 10}]},
      {"name": "Quizzes", "weight": 25, "drops": 5, "assignments": [
        {"name": "Quiz 1", "points": 10}, {"name": "Quiz 2", "points": 10},
        {"name": "Quiz 3", "points": 10}]}],
    "letters": {"A": 90, "B": 80, "C": 70, "D": 60, "F": 0}}
    `
  scores = "Student,Atoms,Bonds,Gases,Lab 1,Lab 2,Quiz 1,Quiz 2,Quiz 3\nAda,9,5,5,5,9,1,3,2\n"
  stdout = """
    Ada, Chemistry
    Grade: 60.00% (D)

    Homework (weight 50): 14 of 20, 70.00%
      Atoms  9 of 10
      Bonds  5 of 10  dropped
      Gases  5 of 10

    Labs (weight 25): 14 of 20, 70.00%
      Lab 1  5 of 10  protected
      Lab 2  9 of 10

    Quizzes (weight 25): 3 of 10, 30.00%
      Quiz 1  1 of 10  dropped
      Quiz 2  3 of 10
      Quiz 3  2 of 10  dropped

    """
  expect run(chemistry, scores) == CommandResult { stdout }
}

test "the best two drops can leave out the best single one" with scenarios {
  algebra = `
    {"name": "Algebra", "categories": [
      {"name": "Quizzes", "weight": 1, "drops": 1, "assignments": [
        {"name": "Quiz 1", "points": 100}, {"name": "Quiz 2", "points": 91},
        {"name": "Quiz 3", "points": 55}, {"name": "Quiz 4", "points": 38}]},
      {"name": "Tests", "weight": 1, "drops": 2, "assignments": [
        {"name": "Test 1", "points": 100}, {"name": "Test 2", "points": 91},
        {"name": "Test 3", "points": 55}, {"name": "Test 4", "points": 38}]}],
    "letters": {"A": 90, "B": 80, "C": 70, "D": 60, "F": 0}}
    `
  header = "Student,Quiz 1,Quiz 2,Quiz 3,Quiz 4,Test 1,Test 2,Test 3,Test 4\n"
  stdout = """
    Ada, Algebra
    Grade: 69.02% (D)

    Quizzes (weight 1): 156 of 246, 63.41%
      Quiz 1  100 of 100
      Quiz 2    42 of 91
      Quiz 3    14 of 55
      Quiz 4     3 of 38  dropped

    Tests (weight 1): 103 of 138, 74.63%
      Test 1  100 of 100
      Test 2    42 of 91  dropped
      Test 3    14 of 55  dropped
      Test 4     3 of 38

    """
  expect run(algebra, header + "Ada,100,42,14,3,100,42,14,3\n") == CommandResult { stdout }
}

const history = `
  {"name": "History", "categories": [
    {"name": "Essays", "weight": 1, "assignments": [{"name": "Essay", "points": 30}]},
    {"name": "Exams", "weight": 1, "assignments": [{"name": "Final", "points": 37.5}]}],
  "remaining_exam": "Final", "letters": {"A": 90, "B": 80, "C": 70, "D": 60, "F": 0}}
  `

test "a spreadsheet's export is read as it is, and a target may be 37.5" with scenarios {
  scores = "\u{feff},,\r\nName, FINAL ,essay\r\n\"Okafor, Ada\",,24\r\n,,\r\nBen,29.99,30\r\n\r\n"
  stdout = """
    Okafor, Ada, History
    Grade so far: 80.00% (B)

    Essays (weight 1): 24 of 30, 80.00%
      Essay  24 of 30

    Exams (weight 1): no scores, so it's left out
      Final  to come

    Final grade with 0 on all that's to come: 40.00% (F)
    Final grade with full marks on it: 90.00% (A)

    Score needed on Final:
      D    15 of 37.5
      C    23 of 37.5
      B    30 of 37.5
      A  37.5 of 37.5

    ------------------------------------------------------------

    Ben, History
    Grade: 89.98% (B)

    Essays (weight 1): 30 of 30, 100.00%
      Essay  30 of 30

    Exams (weight 1): 29.99 of 37.5, 79.97%
      Final  29.99 of 37.5

    """
  expect run(history, scores) == CommandResult { stdout }
}

test "--student needs the whole name" with scenarios {
  expect run(history, "Student,Essay,Final\nAda Okafor,24,\n", "--student Ada")
    == failure("there's no student named Ada")
}
