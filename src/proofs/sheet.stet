// What `find_columns` learns from the headings, and each row then relies on.
part of sheet

spec fn are_columns_of(columns: Map<Text, Column>, headings: [Text], course: Course) -> Bool {
  every rules in course.categories, assignment in rules.assignments {
    columns.get(assignment.name) is some(column)
      and is_column_of(column, assignment.name, headings, course.remaining_exam)
  }
}

spec fn is_column_of(column: Column, name: Str, headings: [Text], remaining_exam: Text?) -> Bool {
  column.may_be_pending == (remaining_exam is some(exam) and is_same_name(exam, name))
    and (every at in 1..headings.size {
      is_same_name(headings[at], name) == (column.position == at)
    })
    and if column.position is some(at) {
      1 <= at < headings.size and is_same_name(headings[at], name)
    } else {
      column.may_be_pending
    }
}
