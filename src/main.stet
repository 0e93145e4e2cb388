// gradebook [--student NAME] COURSE SCORES
//
// Prints a statement for each student.
import cli
import io
import unicode
import ./average { WrongDrops }
import ./course { Course, is_same_name }
import ./report
import ./sheet
import ./statement { Statement }
import ./work { Student, is_one_pending_at_most }

// Prints each student's grade, what was dropped, and the exam score needed for each higher letter.
data Options {
  course: cli.File,  // the categories, weights, drops and letters, as JSON
  scores: cli.File,  // a row for each student, as CSV
  student: Text?,    // print only this student's statement
}

Options is cli.Cli {
  course as "COURSE", scores as "SCORES", student as "--student NAME"
}

table Fault   | exit_code: u8 {
  bad_input   | 1
  unreadable  | 2
  output_lost | 3
  wrong_drops | 4
}

data Failure { fault: Fault, message: LogLine }

fn read_file(file: cli.File) -> Text {
  io.read_text(file.path()) catch e { fail Failure { fault: :unreadable, message: "{e}" } }
}

fn chosen(take students: List<Student>, wanted: Text?) -> List<Student> {
  // With a name, that student is chosen and nobody else is.
  claim if succeeds {
    result == (old students).filter(student => {
      if wanted is some(name) { is_same_name(student.name, name) } else { true }
    })
  }

  name = wanted else return students
  students.retain(student => unicode.name_key(student.name) == unicode.name_key(name))
  if students.is_empty() {
    fail Failure { fault: :bad_input, message: "there's no student named {name}" }
  }

  students
}

fn statement_text(student: Student, course: Course) -> Text {
  proved require is_one_pending_at_most(student.work)

  statement = Statement.of(student, course.letters) catch WrongDrops(_) {
    fail Failure {
      fault: :wrong_drops,
      message: "the drops for {student.name} failed their check, which is a bug",
    }
  }

  report.render(statement, course.name)
}

fn run(options: Options) {
  // A statement is only made for a student who was read with this course, and by its letters.
  claim before Statement.of(student, letters) {
    any sheet.read(_, course) returned students {
      students.has(student) and letters == course.letters
    }
  }

  rules = read_file(options.course)
  course = Course.read(rules) catch e {
    fail Failure { fault: :bad_input, message: "{options.course}: {e}" }
  }

  scores = read_file(options.scores)
  students = sheet.read(scores, course) catch e {
    fail Failure { fault: :bad_input, message: "{options.scores}: {e}" }
  }

  // Nothing is printed until every statement is ready, so a failure can't leave a partial class.
  statements = chosen(students, options.student).map(student => statement_text(student, course))
  io.write_stdout(statements.join("\n{"-".repeat(60)}\n\n")) catch e {
    fail Failure { fault: :output_lost, message: "the output is incomplete: {e}" }
  }
}

fn main() -> u8 {
  options = cli.read<Options>("gradebook") catch e { return cli.report(e) }
  run(options) catch failure {
    return io.report(failure.fault.exit_code, "gradebook: {failure.message}")
  }

  0
}
