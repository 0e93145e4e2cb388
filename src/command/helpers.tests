// The tests in this folder run the real main on a simulated machine.
//
// Each of their courses has a name of its own, and is written out in the file that runs it. The
// exception is Physics 101, which is in example/.
import server/scenarios { CommandResult, run_command }
import ../main

pub const example_course: Str = embed "../../example/course.json"
pub const example_scores: Str = embed "../../example/scores.csv"
pub const example_statements: Str = embed "../../example/statements.txt"
pub const example_header = "Student,Warm-up,Motion,Energy,Lab report,Quiz 1,Quiz 2,Midterm,Final\n"

// Each run has a new machine, which has only these two files.
pub fn run_with_arguments(course: [u8], scores: [u8], arguments: Str) -> CommandResult {
  files = [("course.json", course), ("scores.csv", scores)]
  var outcome: CommandResult? = none
  scenarios.run(main.main, autostart: false, files: files, () => {
    outcome = run_command(arguments)
  })

  outcome else panic("the scene has run")
}

pub fn run(course: [u8], scores: [u8], options: Str = "") -> CommandResult {
  run_with_arguments(course, scores, "{options} course.json scores.csv")
}

// Runs the example's course and headings, with these rows in place of its students.
pub fn run_with_rows(rows: Str, options: Str = "") -> CommandResult {
  run(example_course, example_header + rows, options)
}

// How a run ends if it stops with this message, and prints no statement.
pub fn failure(message: Str, exit_code: Int = 1) -> CommandResult {
  CommandResult { exit_code, stderr: "gradebook: {message}\n" }
}
