// How a mistake in a file or in the command line stops the run.
import server/scenarios
import ./helpers {
  example_course, example_header, example_scores, failure, run, run_with_arguments, run_with_rows,
}

test "a missing file or argument" with scenarios {
  expect run_with_arguments(example_course, example_scores, "course.json x")
    == failure(`"x": no such file or folder`, exit_code: 2)
  expect run_with_arguments(example_course, example_scores, "course.json").exit_code == 2
}

test "a file that isn't UTF-8 can't be read" with scenarios {
  expect run(example_course, example_scores.bytes.replace("Wei", [0xe9]))
    == failure(`"scores.csv": it isn't UTF-8 text`, exit_code: 2)
}

test "a mistake in either file is named, and nothing is printed" with scenarios {
  rows = "Ann,1,1,1,1,1,1,1,\nBo,1,,1,1,1,1,1,"
  expect run_with_rows(rows) == failure(
    "scores.csv: line 3: for Bo, the score for Motion is blank, so write a number, excused or to come"
  )

  // If both have a mistake, the course's is named.
  expect run(example_course.replace("Quiz 2", "Motion"), example_header + rows)
    == failure("course.json: the name Motion is used twice")
}

test "a mistake in another student's row stops --student too" with scenarios {
  expect run_with_rows("Ann,1,1,1,1,1,1,1,\nBo,1,B+,1,1,1,1,1,", "--student Ann") == failure(
    `scores.csv: line 3: the score for Motion is "B+", and not excused, to come or 0 to 1000000 with up to 2 decimal places`
  )
}

test "a sheet with no students is a mistake, even with --student" with scenarios {
  expect run_with_rows(each("", ",,,,\n"), each("", "--student Ada"))
    == failure("scores.csv: line 1: there are no students")
}

// Returns a course whose max_score, remaining exam and order of letters are wrong, whatever else
// is.
fn civics(weight: Int, last_assignment: Str) -> Text {
  source = `
    {"name": "Civics", "categories": [
      {"name": "Essays", "weight": WEIGHT, "assignments": [
        {"name": "Essay", "points": 30, "max_score": 20}]},
      {"name": "Exams", "weight": WEIGHT, "assignments": [{"name": "LAST", "points": 37.5}]}],
    "remaining_exam": "Finale", "letters": {"A": 75, "B": 80, "F": 0}}
    `
  source.replace("WEIGHT", "{weight}").replace("LAST", last_assignment)
}

test "a repeated name comes before a lack of weight, and that before an unknown exam"
    with scenarios {
  scores = "Student,Essay,Final\nAda Okafor,24,\n"
  expect run(civics(weight: 0, last_assignment: "ESSAY"), scores)
    == failure("course.json: the name ESSAY is used twice")
  expect run(civics(weight: 0, last_assignment: "Final"), scores)
    == failure("course.json: no assignment is in a category with a weight above 0")
  expect run(civics(weight: 1, last_assignment: "Final"), scores)
    == failure("course.json: the remaining exam, Finale, isn't one of the assignments")
}

test "a repeated column comes before a later unknown one, a missing one and a bad score"
    with scenarios {
  economics = `
    {"name": "Economics", "categories": [
      {"name": "Essays", "weight": 1, "assignments": [{"name": "Essay", "points": 30}]},
      {"name": "Exams", "weight": 1, "assignments": [{"name": "Final", "points": 37.5}]}],
    "remaining_exam": "Final", "letters": {"A": 90, "B": 80, "C": 70, "D": 60, "F": 0}}
    `
  expect run(economics, "Student,Final,final,Quiz\nAda Okafor,30,30,B+\n")
    == failure("scores.csv: line 1: there are two columns for final")
}
