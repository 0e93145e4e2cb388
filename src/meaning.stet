// What the two files say about a student. `sheet` is proved to read just this, so nothing here may
// call it.
import unicode
import ./course { Assignment, Course, has_assignment, is_same_name }
import ./work { Item, Mark, Number, Student }

// The name is the row's, and the work is the course's, with the row's marks.
pub spec fn is_student_of(student: Student, row: [Text], headings: [Text], course: Course) -> Bool {
  row.size > 0
    and student.name == unicode.trim(row[0])
    and student.work.size == course.categories.size
    and every c, rules in course.categories {
      category = student.work[c]
      category.name == rules.name
        and category.weight == rules.weight
        and category.allowance == rules.drops
        and category.items.size == rules.assignments.size
        and every i, assignment in rules.assignments {
          is_item_of(category.items[i], assignment, row, headings, course.remaining_exam)
        }
    }
}

// **Protected work is protected, and a mark comes from the assignment's own column.** Only the
// remaining exam can be pending, and it has to be if there's no such column.
pub spec fn is_item_of(
  item: Item,
  assignment: Assignment,
  row: [Text],
  headings: [Text],
  remaining_exam: Text?,
) -> Bool {
  item.name == assignment.name
    and item.possible == assignment.points
    and item.is_protected == assignment.protected
    and row.size == headings.size
    and (every at in 1..headings.size {
      if is_same_name(headings[at], assignment.name) { says(unicode.trim(row[at]), item.mark) }
    })
    and if item.mark is :pending {
      remaining_exam is some(exam) and is_same_name(exam, assignment.name)
    } else {
      any at in 1..headings.size { is_same_name(headings[at], assignment.name) }
    }
}

// **An excused cell is excused,** and neither it nor a blank is ever a score.
pub spec fn says(cell: Str, mark: Mark) -> Bool {
  if cell == "" { return mark is :pending }
  if cell.lower_ascii() == "excused" or cell.lower_ascii() == "ex" { return mark is :excused }
  mark is :scored(points) and Number.read(cell) is some(number) and number == points
}

// No column's scores are left out of the grades.
pub spec fn are_all_assignments(headings: [Text], course: Course) -> Bool {
  every at in 1..headings.size { has_assignment(course.categories, headings[at]) }
}
