// Whose statements are printed, and the grades and drops in them.
import server/scenarios { CommandResult }
import ./helpers { example_course, example_scores, example_statements, failure, run, run_with_rows }

test "the example's statements" with scenarios {
  expect run(example_course, example_scores) == CommandResult { stdout: example_statements }
}

test "one student's statement shows nobody else's" with scenarios {
  ben = example_statements.split_text("\n{"-".repeat(60)}\n\n").list()[1]
  expect run(example_course, example_scores, "--student 'ben ruiz'")
    == CommandResult { stdout: ben }
  expect run(example_course, example_scores, "--student Ben")
    == failure("there's no student named Ben")
}

test "a student with the top letter, and one with no grade" with scenarios {
  expect run_with_rows("Ann,10,100,100,50,20,20,100,").stdout
    .ends_with("Score needed on Final:\n  B   50 of 150\n  A  100 of 150\n")
  expect run_with_rows("Ann,10,100,100,50,20,20,200,").stdout
    .ends_with("There's no higher letter.\n")
  expect run_with_rows("Ann,ex,ex,ex,ex,ex,ex,ex,ex").stdout
    .contains("Grade: none, as no work counts\n")
}
