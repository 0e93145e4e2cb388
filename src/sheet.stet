// The scores, which come from a CSV file with a row for each student. The first column has their
// names, and each of the others is headed by an assignment's name.
import csv
import unicode
import ./course { Assignment, Course }
import ./meaning
import ./names { NameKey, are_distinct, is_same_name, key_of }
import ./work { Category, Item, Mark, Number, Points, Student, WholePercent, share_of, short }

part proofs/sheet

pub data SheetError { line: Size, problem: Problem }

pub type Problem =
  | malformed(csv.ErrorKind)
  | no_header
  | scores_for_names(assignment: Text)
  | no_columns
  | blank_heading(column: Int)
  | unknown_column(Text)
  | repeated_column(Text)
  | missing_column(Text)
  | no_students
  | no_name
  | line_break_in_name
  | repeated_student(Text)
  | blank_score(student: Text, assignment: Text)
  | bad_score(assignment: Text, cell: Text)
  | over_limit(student: Text, assignment: Text, score: Points, limit: Number)

SheetError is Shown {
  fn text(self) -> LogLine { "line {@line}: {describe(@problem)}" }
}

fn describe(problem: Problem) -> LogLine {
  match problem {
    :malformed(kind) => "{kind.message()}"
    :no_header => "there are no headings"
    :scores_for_names(name) => "the first column is for the students' names, and not for {name}"
    :no_columns => "there are no columns of scores"
    :blank_heading(column) => "column {column} has no heading"
    :unknown_column(name) => "the course has no assignment named {name}"
    :repeated_column(name) => "there are two columns for {name}"
    :missing_column(name) => "there's no column for {name}"
    :no_students => "there are no students"
    :no_name => "the student has no name"
    :line_break_in_name => "the student's name has a line break in it, so look for a stray quote"
    :repeated_student(name) => "there are two rows for {name}"
    :blank_score(student, name) =>
      "for {student}, the score for {name} is blank, so write a number, excused or to come"
    :bad_score(name, cell) => "the score for {name} is {cell}, and not excused, to come or 0 to 1000000 with up to 2 decimal places"
    :over_limit(student, name, score, limit) => "{student} has {short(score)} for {name}, which is above its limit of {short(limit)} (max_score in the course sets the limit)"
  }
}

pub fn read(text: Str, course: Course, in_progress: Bool = false) -> List<Student> {
  claim every rows: List<List<Text>> {
    if succeeds and meaning.are_rows_of(rows, text) {
      meaning.is_class_of(result, rows, course)
        and meaning.are_blanks_allowed(rows, course, in_progress)
    }
  }

  claim if succeeds {
    result.size > 0 and are_distinct(result.map(student => student.name))
  }

  claim if succeeds {
    every student in result { meaning.is_on_one_line(student.name) }
  }

  Table { rows, lines, damage } = read_table(text)
  headings = rows.first() else fail (damage else SheetError { line: 1, problem: :no_header })
  columns = find_columns(rows, course, in_progress) catch problem {
    fail SheetError { line: lines[0], problem }
  }

  var students = List<Student>(), names = Set<NameKey>()
  for at in 1..rows.size {
    invariant students.size == at - 1
    invariant every i, student in students {
      meaning.is_student_of(student, rows[i + 1], headings, course)
    }

    // `blanks_are_allowed` needs this of every row.
    invariant every r in 1..at {
      rows[r].size == headings.size and has_required_cells(columns, rows[r], course)
    }

    invariant every student in students { names.has(key_of(student.name)) }

    line = lines[at]
    if rows[at].size != headings.size {
      fail SheetError { line, problem: :malformed(:wrong_cell_count) }
    }

    student = read_student(rows[at], headings, columns, course) catch problem {
      fail SheetError { line, problem }
    }

    if not names.add(key_of(student.name)) {
      fail SheetError { line, problem: :repeated_student(student.name) }
    }

    students.push(student)
  }

  if damage is some(error) { fail error }
  if students.is_empty() { fail SheetError { line: lines[0], problem: :no_students } }

  prove meaning.is_class_of(students, rows, course)
  proof blanks_are_allowed(columns, rows, course, in_progress)
  students
}

// The rows that aren't empty, and the line on which each starts. If the CSV is broken, they stop
// there. That's kept for later, since a row above it may have an earlier mistake.
data Table { rows: List<List<Text>>, lines: List<Size>, damage: SheetError? }

fn read_table(text: Str) -> Table {
  claim every row in result.rows { row.size > 0 }
  claim every rows: List<List<Text>> {
    if result.damage is none and meaning.are_rows_of(rows, text) { result.rows == rows }
  }

  var reader = csv.reader(text, ','), filled = List<List<Text>>(), lines = List<Size>()
  spec table = meaning.table_of(text)
  loop {
    invariant filled.size <= table.size
      and table[filled.size..] == meaning.filled_rows(reader.remaining())
    invariant is_read_so_far(text, filled)
    decreases reader.remaining().size

    has_row = next_filled_row(edit reader) catch e {
      damage = SheetError { line: e.line, problem: :malformed(e.kind) }
      return Table { rows: filled, lines, damage }
    }

    if not has_row { return Table { rows: filled, lines, damage: none } }
    filled.push(reader.row)
    lines.push(reader.line)
  }
}

// Like `reader.next()`, but it skips empty rows, which a spreadsheet saves as lines of commas.
fn next_filled_row(edit reader: csv.Reader) -> Bool {
  proved require reader.separator_byte() == ',' and not reader.is_exact()
  spec rows = meaning.filled_rows((old reader).remaining())
  claim reader.separator_byte() == ',' and not reader.is_exact()
  claim if succeeds { result == (rows.size > 0) }
  claim if succeeds and result { reader.remaining().size < (old reader).remaining().size }
  claim if succeeds and result {
    csv.has_same_cells([reader.row], [rows[0]])
      and meaning.filled_rows(reader.remaining()) == rows[1..]
  }

  while reader.next() {
    invariant reader.separator_byte() == ',' and not reader.is_exact()
    invariant meaning.filled_rows(reader.remaining()) == rows
    invariant reader.remaining().size <= (old reader).remaining().size

    if not reader.row.all(cell => cell.is_blank()) { return true }
  }

  false
}

// Where an assignment's scores are. Only one that may be blank can be without a position.
data Column { position: Size?, may_be_blank: Bool }

// Returns each assignment's column, by the name that the course gives it.
fn find_columns(rows: [List<Text>], course: Course, in_progress: Bool) -> Map<Text, Column> {
  proved require rows.size > 0, rows[0].size > 0
  claim if succeeds { are_columns_of(result, rows[0], course) }
  claim if succeeds { say_which_may_be_blank(result, rows, course, in_progress) }
  claim if succeeds {
    rows[0].size > 1 and meaning.are_headings_of(rows[0], course)
  }

  positions = read_headings(rows[0], course)
  assignments = course.assignments()
  var columns = Map<Text, Column>()
  for i, assignment in assignments {
    invariant every earlier in assignments[..i] { columns.has(earlier.name) }
    invariant every name, column in columns { is_column_of(column, name, rows[0]) }
    invariant say_which_may_be_blank(columns, rows, course, in_progress)

    position = positions.get(key_of(assignment.name))
    may_be_blank = allows_blanks(assignment, position, rows, course, in_progress)
    if position is none and not may_be_blank { fail Problem.missing_column(assignment.name) }
    columns[assignment.name] = Column { position, may_be_blank }
  }

  columns
}

// Returns where each heading is, apart from the names'. A column that the course doesn't know is
// refused, since its scores would otherwise be left out of every grade.
fn read_headings(headings: [Text], course: Course) -> Map<NameKey, Size> {
  proved require headings.size > 0
  claim if succeeds {
    headings.size > 1 and meaning.are_headings_of(headings, course)
  }

  claim if succeeds { are_positions_of(result, headings) }

  known = course.assignment_keys()
  if known.has(key_of(headings[0])) { fail Problem.scores_for_names(headings[0]) }

  // In a bare list of names, the first student would be taken for a heading.
  if headings.size == 1 { fail Problem.no_columns }

  var positions = Map<NameKey, Size>()
  for position in 1..headings.size {
    invariant meaning.are_headings_of(headings[..position], course)
    invariant are_positions_of(positions, headings[..position])

    key = key_of(headings[position])
    if key.is_empty() { fail Problem.blank_heading(position + 1) }
    if not known.has(key) { fail Problem.unknown_column(headings[position]) }
    if positions.has(key) { fail Problem.repeated_column(headings[position]) }
    positions[key] = position
  }

  positions
}

// The remaining exam may always be blank. With --in-progress, so may work that nobody has done yet.
fn allows_blanks(
  assignment: Assignment,
  position: Size?,
  rows: [List<Text>],
  course: Course,
  in_progress: Bool,
) -> Bool {
  proved require rows.size > 0, is_position_of(position, assignment.name, rows[0])
  claim result == meaning.may_be_blank(assignment.name, rows, course, in_progress)

  course.is_remaining_exam(assignment) or (in_progress and is_unscored(rows, position))
}

// Nobody has a number at this position, or there's no such column. A row of another width doesn't
// count, since it's a mistake of its own, and its cells may be under the wrong headings.
fn is_unscored(rows: [List<Text>], position: Size?) -> Bool {
  proved require rows.size > 0, if position is some(at) { at < rows[0].size }
  claim result == if position is some(at) { not meaning.has_number_in(rows, at) } else { true }

  column = position else return true
  rows[1..].all(row => row.size != rows[0].size or Number.read(unicode.trim(row[column])) is none)
}

fn read_student(
  row: [Text],
  headings: [Text],
  columns: Map<Text, Column>,
  course: Course,
) -> Student {
  require row.size == headings.size
  proved require are_columns_of(columns, headings, course)
  claim if succeeds { meaning.is_student_of(result, row, headings, course) }
  claim if succeeds { has_required_cells(columns, row, course) }
  claim if succeeds { meaning.is_on_one_line(result.name) }

  name = unicode.trim(row[0])
  if name.is_blank() { fail Problem.no_name }

  // Two stray quotes make one valid cell of all that's between them, even other students' rows.
  if name.has('\n') or name.has('\r') { fail Problem.line_break_in_name }

  work = course.categories.map(rules => Category {
    name: rules.name,
    weight: rules.weight,
    allowance: rules.drops,
    items: rules.assignments.map(assignment => {
      read_item(name, row, columns, assignment, rules.zero_counts_as)
    }),
  })

  Student { name, work }
}

fn read_item(
  student: Str,
  row: [Text],
  columns: Map<Text, Column>,
  assignment: Assignment,
  zero_counts_as: WholePercent,
) -> Item {
  claim every headings: List<Text> {
    if succeeds
        and row.size == headings.size
        and columns.get(assignment.name) is some(column)
        and is_column_of(column, assignment.name, headings) {
      meaning.is_item_of(result, assignment, row, headings) and is_cell_allowed(column, row)
    }
  }

  claim if succeeds { meaning.has_floor_of(result, zero_counts_as) }

  // Only a score that's over its limit is refused for that.
  claim if fails Problem.over_limit(_, _, score, _) {
    not meaning.is_within_limit(:scored(score), assignment)
  }

  name = assignment.name
  column = columns.get(name) else panic("every assignment has a Column")
  cell = if column.position is some(position) { unicode.trim(row[position]) } else { "" }

  // A blank could mean a zero, an excuse or an oversight, so don't guess.
  if cell.is_empty() and not column.may_be_blank { fail Problem.blank_score(student, name) }
  mark = read_mark(cell) else fail Problem.bad_score(name, cell)
  if mark is :scored(score) and score > assignment.limit() {
    fail Problem.over_limit(student, name, score, assignment.limit())
  }

  floor = share_of(assignment.points, zero_counts_as)
  Item { name, possible: assignment.points, floor, is_protected: assignment.protected, mark }
}

fn read_mark(cell: Str) -> Mark? {
  claim every mark: Mark { (result == mark) == meaning.says(cell, mark) }

  word = cell.lower_ascii()
  if word is "" | "to come" { return :pending }
  if word is "excused" | "ex" { return :excused }
  :scored(try Points.of(try Number.read(cell)))
}
