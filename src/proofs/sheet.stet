// Why the students are the sheet's: first what each column is, and then a row at a time.
part of sheet

spec fn are_columns_of(columns: Map<Text, Column>, headings: [Text], course: Course) -> Bool {
  every rules in course.categories, assignment in rules.assignments {
    columns.get(assignment.name) is some(column)
      and is_column_of(column, assignment.name, headings, course.remaining_exam)
  }
}

spec fn is_column_of(column: Column, name: Str, headings: [Text], remaining_exam: Text?) -> Bool {
  column.may_be_pending == (remaining_exam is some(exam) and is_same_name(exam, name))
    and (every at in 1..headings.size {
      is_same_name(headings[at], name) == (column.position == at)
    })
    and if column.position is some(at) {
      1 <= at < headings.size and is_same_name(headings[at], name)
    } else {
      column.may_be_pending
    }
}

proof fn same_cells(one: [Text], other: [Text], cells: List<List<u8>>) {
  require csv.has_same_cells([one], [cells]), csv.has_same_cells([other], [cells])
  claim one == other
}

// The first `done` rows have given these headings and students.
spec fn is_read_up_to(
  text: Str,
  done: Int,
  headings: [Text],
  students: [Student],
  course: Course,
) -> Bool {
  every rows: List<List<Text>> {
    if meaning.are_rows_of(rows, text) {
      0 < done <= rows.size
        and rows[0] == headings
        and meaning.is_class_of(students, rows[..done], course)
    }
  }
}

proof fn headings_are_read(text: Str, headings: [Text], course: Course) {
  require meaning.table_of(text).size > 0,
    csv.has_same_cells([headings], [meaning.table_of(text)[0]])
  require meaning.are_headings_of(headings, course)
  claim is_read_up_to(text, 1, headings, [], course)
}

proof fn class_grows(
  students: [Student],
  rows: [List<Text>],
  done: Int,
  course: Course,
  student: Student,
) {
  require 0 < done < rows.size, meaning.is_class_of(students, rows[..done], course)
  require meaning.is_filled(rows[done]), meaning.is_student_of(student, rows[done], rows[0], course)
  claim meaning.is_class_of(students + [student], rows[..done + 1], course)

  prove every at in 1..=done { rows[..done + 1][1..at] == rows[..done][1..at] }
}

proof fn class_stays(students: [Student], rows: [List<Text>], done: Int, course: Course) {
  require 0 < done < rows.size, meaning.is_class_of(students, rows[..done], course)
  require not meaning.is_filled(rows[done])
  claim meaning.is_class_of(students, rows[..done + 1], course)
}

// An empty row gives no student.
proof fn row_is_read(
  text: Str,
  done: Int,
  headings: [Text],
  students: [Student],
  course: Course,
  row: [Text],
  found: Student?,
) {
  require is_read_up_to(text, done, headings, students, course)
  require 0 < done < meaning.table_of(text).size,
    csv.has_same_cells([row], [meaning.table_of(text)[done]])
  require meaning.is_filled(row) == (found is not none)
  require if found is some(student) { meaning.is_student_of(student, row, headings, course) }
  claim is_read_up_to(
    text,
    done + 1,
    headings,
    if found is some(student) { students + [student] } else { students },
    course,
  )

  prove every rows: List<List<Text>> {
    if meaning.are_rows_of(rows, text) {
      meaning.is_class_of(
        if found is some(student) { students + [student] } else { students },
        rows[..done + 1],
        course,
      )
    }
  } by {
    same_cells(rows[done], row, meaning.table_of(text)[done])
    if found is some(student) {
      class_grows(students, rows, done, course, student)
    } else {
      class_stays(students, rows, done, course)
    }
  }
}

// A pending item has the remaining exam's name, and no two assignments share a name.
proof fn only_the_exam_is_pending(student: Student, row: [Text], headings: [Text], course: Course) {
  require meaning.is_student_of(student, row, headings, course)
  claim is_one_pending_at_most(student.work)
}
