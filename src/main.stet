// gradebook [--in-progress] [--student NAME] COURSE SCORES
//
// Prints a statement for each student.
import cli
import io
import ./average { WrongDrops }
import ./course { Course }
import ./names { is_same_name, key_of }
import ./report
import ./sheet
import ./statement { Statement }
import ./work { Student }

// Prints each student's grade, what was dropped, and what each letter takes on the work to come.
data Options {
  course: cli.File,   // the categories, weights, drops and letters, as JSON
  scores: cli.File,   // a row for each student, as CSV
  student: Text?,     // print only this student's statement
  in_progress: Bool,  // if nobody has a number for an assignment, its blanks are to come
}

Options is cli.Cli {
  course as "COURSE",
  scores as "SCORES",
  student as "--student NAME",
  in_progress as "--in-progress"
}

table Fault   | exit_code: u8 {
  bad_input   | 1
  unreadable  | 2
  output_lost | 3
  wrong_drops | 4
}

data Failure { fault: Fault, message: LogLine }

fn read_file(file: cli.File) -> Text {
  io.read_text(file.path()) catch e { fail Failure { fault: :unreadable, message: "{e}" } }
}

// With a name, that student is asked for and nobody else is.
spec fn asked_for(students: [Student], wanted: Text?) -> [Student] {
  name = wanted else return students
  students.filter(student => is_same_name(student.name, name))
}

fn chosen(take students: List<Student>, wanted: Text?) -> List<Student> {
  claim if succeeds { result == asked_for(old students, wanted) }

  name = wanted else return students
  students.retain(student => key_of(student.name) == key_of(name))
  if students.is_empty() {
    fail Failure { fault: :bad_input, message: "there's no student named {name}" }
  }

  students
}

fn statement_text(student: Student, course: Course) -> Text {
  claim if succeeds { result.size > 0 }

  statement = Statement.of(student, course.scale.letters) catch WrongDrops(_) {
    fail Failure {
      fault: :wrong_drops,
      message: "the drops for {student.name} failed their check, which is a bug",
    }
  }

  report.render(statement, course.name)
}

fn run(options: Options) {
  // Statements are made for the students who were asked for, in the order that they were read with
  // this course, and by its letters.
  claim before Statement.of(student, letters) {
    any sheet.read(_, course, _) returned students {
      asked_for(students, options.student).get(Statement.of.calls.size) == student
        and letters == course.scale.letters
    }
  }

  // None of them is left out.
  claim if succeeds {
    any sheet.read(_, _, _) returned students {
      Statement.of.calls.size == asked_for(students, options.student).size
    }
  }

  // A run that makes no statement, or prints nothing, can't pass for success.
  claim if succeeds { Statement.of.calls.size > 0 }
  claim if succeeds { io.printed() is some(output) and output.size > 0 }

  // More blanks are allowed just when the teacher asks for that.
  claim before sheet.read(_, _, in_progress) { in_progress == options.in_progress }

  rules = read_file(options.course)
  course = Course.read(rules) catch e {
    fail Failure { fault: :bad_input, message: "{options.course}: {e}" }
  }

  scores = read_file(options.scores)
  students = sheet.read(scores, course, options.in_progress) catch e {
    fail Failure { fault: :bad_input, message: "{options.scores}: {e}" }
  }

  // Nothing is printed until every statement is ready, so a failure can't leave a partial class.
  statements = chosen(students, options.student).map(student => statement_text(student, course))
  io.write_stdout(statements.join("\n{"-".repeat(60)}\n\n")) catch e {
    fail Failure { fault: :output_lost, message: "the output is incomplete: {e}" }
  }
}

fn main() -> u8 {
  options = cli.read<Options>("gradebook") catch e { return cli.report(e) }
  run(options) catch failure {
    return io.report(failure.fault.exit_code, "gradebook: {failure.message}")
  }

  0
}
