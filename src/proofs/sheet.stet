// Why the students are the sheet's: first what each column is, and then a row at a time.
part of sheet

spec fn are_columns_of(columns: Map<Text, Column>, headings: [Text], course: Course) -> Bool {
  every rules in course.categories, assignment in rules.assignments {
    columns.get(assignment.name) is some(column) and is_column_of(column, assignment.name, headings)
  }
}

spec fn is_column_of(column: Column, name: Str, headings: [Text]) -> Bool {
  is_position_of(column.position, name, headings)
    and if column.position is none { column.may_be_blank }
}

// After the names' heading, this one alone has the name. With no position, none has it.
spec fn is_position_of(position: Size?, name: Str, headings: [Text]) -> Bool {
  (every at in 1..headings.size { is_same_name(headings[at], name) == (position == at) })
    and if position is some(at) { 1 <= at < headings.size and is_same_name(headings[at], name) }
}

// `positions` says where each heading after the names' is, and has nothing else.
spec fn are_positions_of(positions: Map<NameKey, Size>, headings: [Text]) -> Bool {
  (every at in 1..headings.size { positions.get(key_of(headings[at])) == at })
    and every key, at in positions { 1 <= at < headings.size and key_of(headings[at]) == key }
}

// Each column's `may_be_blank` is what the rule in `meaning` says for its assignment.
spec fn say_which_may_be_blank(
  columns: Map<Text, Column>,
  rows: [List<Text>],
  course: Course,
  in_progress: Bool,
) -> Bool {
  every name, column in columns {
    column.may_be_blank == meaning.may_be_blank(name, rows, course, in_progress)
  }
}

// The row has something written for every assignment, apart from those that may be blank.
spec fn has_required_cells(columns: Map<Text, Column>, row: [Text], course: Course) -> Bool {
  every rules in course.categories, assignment in rules.assignments {
    columns.get(assignment.name) is some(column) and is_cell_allowed(column, row)
  }
}

spec fn is_cell_allowed(column: Column, row: [Text]) -> Bool {
  column.may_be_blank
    or (column.position is some(at) and at < row.size and unicode.trim(row[at]) != "")
}

proof fn blanks_are_allowed(
  columns: Map<Text, Column>,
  rows: [List<Text>],
  course: Course,
  in_progress: Bool,
) {
  require rows.size > 0, are_columns_of(columns, rows[0], course)
  require say_which_may_be_blank(columns, rows, course, in_progress)
  require every r in 1..rows.size {
    rows[r].size == rows[0].size and has_required_cells(columns, rows[r], course)
  }

  claim meaning.are_blanks_allowed(rows, course, in_progress)
}

// These are the text's first rows.
spec fn is_read_so_far(text: Str, first: [List<Text>]) -> Bool {
  every rows: List<List<Text>> {
    if meaning.are_rows_of(rows, text) { first.size <= rows.size and rows[..first.size] == first }
  }
}
