// What the two files say about a student. `sheet` is proved to read just this, so nothing here may
// call it.
import csv
import unicode
import ./course { Assignment, Course, has_assignment }
import ./names { is_same_name }
import ./work { Item, Mark, Number, Student, WholePercent }

// The rows are the text's, as RFC 4180 divides it, without the empty ones.
pub spec fn are_rows_of(rows: [List<Text>], text: Str) -> Bool {
  csv.has_same_cells(rows, table_of(text))
}

pub spec fn table_of(text: Str) -> [List<List<u8>>] { filled_rows(csv.without_bom(text, true)) }

pub spec fn filled_rows(text: [u8]) -> [List<List<u8>>] {
  csv.table_of(text, ',').filter(row => is_filled(row))
}

pub spec fn is_filled(row: [List<u8>]) -> Bool {
  any cell in row, char in utf8_chars(cell) { not is_blank_char(char) }
}

// **Each score is its own student's.** After the headings, each row gives one student, in order.
pub spec fn is_class_of(students: [Student], rows: [List<Text>], course: Course) -> Bool {
  rows.size == students.size + 1
    and rows[0].size > 1
    and are_headings_of(rows[0], course)
    and every at, student in students { is_student_of(student, rows[at + 1], rows[0], course) }
}

// The name is the row's, and the work is the course's, with the row's marks.
pub spec fn is_student_of(student: Student, row: [Text], headings: [Text], course: Course) -> Bool {
  row.size > 0
    and student.name == unicode.trim(row[0])
    and student.work.size == course.categories.size
    and every c, rules in course.categories {
      category = student.work[c]
      category.name == rules.name
        and category.weight == rules.weight
        and category.allowance == rules.drops
        and category.items.size == rules.assignments.size
        and every i, assignment in rules.assignments {
          is_item_of(category.items[i], assignment, row, headings)
            and has_floor_of(category.items[i], rules.zero_counts_as)
        }
    }
}

// **Protected work is protected, and a mark comes from the assignment's own column.** With no such
// column, it's to come.
pub spec fn is_item_of(item: Item, assignment: Assignment, row: [Text], headings: [Text]) -> Bool {
  item.name == assignment.name
    and item.possible == assignment.points
    and item.is_protected == assignment.protected
    and is_within_limit(item.mark, assignment)
    and row.size == headings.size
    and (every at in 1..headings.size {
      if is_same_name(headings[at], assignment.name) { says(unicode.trim(row[at]), item.mark) }
    })
    and (item.mark is :pending
      or any at in 1..headings.size { is_same_name(headings[at], assignment.name) })
}

// **A zero counts as its category's percentage of the points,** rounded up to a hundredth. So with
// a percentage of 0, it counts as 0.
pub spec fn has_floor_of(item: Item, percent: WholePercent) -> Bool {
  (item.floor.units - 1) * 100 < percent * item.possible.units <= item.floor.units * 100
}

// **Every student has something written for each assignment,** unless it's one that may be blank.
pub spec fn are_blanks_allowed(rows: [List<Text>], course: Course, in_progress: Bool) -> Bool {
  every r in 1..rows.size, rules in course.categories, assignment in rules.assignments {
    is_written(assignment.name, rows[r], rows[0])
      or may_be_blank(assignment.name, rows, course, in_progress)
  }
}

pub spec fn is_written(name: Str, row: [Text], headings: [Text]) -> Bool {
  row.size == headings.size
    and (any at in 1..headings.size { is_same_name(headings[at], name) })
    and every at in 1..headings.size {
      if is_same_name(headings[at], name) { unicode.trim(row[at]) != "" }
    }
}

// The remaining exam always may. With --in-progress, so may any for which nobody has a number.
pub spec fn may_be_blank(name: Str, rows: [List<Text>], course: Course, in_progress: Bool) -> Bool {
  if course.remaining_exam is some(exam) and is_same_name(exam, name) { return true }
  in_progress and rows.size > 0 and every at in 1..rows[0].size {
    if is_same_name(rows[0][at], name) { not has_number_in(rows, at) }
  }
}

pub spec fn has_number_in(rows: [List<Text>], column: Int) -> Bool {
  any r in 1..rows.size {
    rows[r].size == rows[0].size
      and 0 <= column < rows[r].size
      and Number.read(unicode.trim(rows[r][column])) is not none
  }
}

// **A forgotten score can't pass for work to come.** Once anyone has a number in a column that
// isn't the remaining exam's, no blank there is allowed, with or without --in-progress.
pub proof fn no_score_is_forgotten(
  rows: [List<Text>],
  course: Course,
  in_progress: Bool,
  column: Size,
  scored: Size,
  blank: Size,
) {
  require 1 <= scored < rows.size, 1 <= blank < rows.size, 1 <= column < rows[0].size
  require rows[scored].size == rows[0].size, rows[blank].size == rows[0].size
  require has_assignment(course.categories, rows[0][column])
  require not (course.remaining_exam is some(exam) and is_same_name(exam, rows[0][column]))
  require Number.read(unicode.trim(rows[scored][column])) is not none
  require unicode.trim(rows[blank][column]) == ""

  claim not are_blanks_allowed(rows, course, in_progress)
}

// **An excused cell is excused,** and neither it nor work to come is ever a score.
pub spec fn says(cell: Str, mark: Mark) -> Bool {
  if cell == "" or cell.lower_ascii() == "to come" { return mark is :pending }
  if cell.lower_ascii() == "excused" or cell.lower_ascii() == "ex" { return mark is :excused }
  mark is :scored(points) and Number.read(cell) is some(number) and number == points
}

// **No score is above its limit.** By `says`, it's the cell's own number, so it wasn't cut to fit.
pub spec fn is_within_limit(mark: Mark, assignment: Assignment) -> Bool {
  :scored(score) = mark else return true
  if assignment.max_score is some(max_score) { return score <= max_score }
  score.units <= 2 * assignment.points.units
}

// No column's scores are left out of the grades. The first column has the names, so it's no
// assignment's, and every other is.
pub spec fn are_headings_of(headings: [Text], course: Course) -> Bool {
  every at, heading in headings { has_assignment(course.categories, heading) == (at > 0) }
}

// **No name spans lines of the sheet,** so none can hold another student's row.
pub spec fn is_on_one_line(name: Str) -> Bool {
  every byte in name.bytes { byte != '\n' and byte != '\r' }
}
