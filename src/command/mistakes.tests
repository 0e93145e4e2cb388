// How a mistake in a file or in the command line stops the run.
import server/scenarios
import ./helpers {
  example_course, example_header, example_scores, failure, run, run_with_arguments, run_with_rows,
}

test "a missing file or argument" with scenarios {
  expect run_with_arguments(example_course, example_scores, "course.json x")
    == failure(`"x": no such file or folder`, exit_code: 2)
  expect run_with_arguments(example_course, example_scores, "course.json").exit_code == 2
}

test "a file that isn't UTF-8 can't be read" with scenarios {
  expect run(example_course, example_scores.bytes.replace("Wei", [0xe9]))
    == failure(`"scores.csv": it isn't UTF-8 text`, exit_code: 2)
}

test "a mistake in either file is named, and nothing is printed" with scenarios {
  rows = "Ann,1,1,1,1,1,1,1,\nBo,1,,1,1,1,1,1,"
  expect run_with_rows(rows) == failure(
    "scores.csv: line 3: for Bo, the score for Motion is blank, so write a number, excused or to come"
  )

  // If both have a mistake, the course's is named.
  expect run(example_course.replace("Quiz 2", "Motion"), example_header + rows)
    == failure("course.json: the name Motion is used twice")
}

test "a mistake in another student's row stops --student too" with scenarios {
  expect run_with_rows("Ann,1,1,1,1,1,1,1,\nBo,1,B+,1,1,1,1,1,", "--student Ann") == failure(
    `scores.csv: line 3: the score for Motion is "B+", and not excused, to come or 0 to 1000000 with up to 2 decimal places`
  )
}

test "a sheet with no students is a mistake, even with --student" with scenarios {
  expect run_with_rows(each("", ",,,,\n"), each("", "--student Ada"))
    == failure("scores.csv: line 1: there are no students")
}
