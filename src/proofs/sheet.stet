// Why the students are the sheet's: first what each column is, and then a row at a time.
part of sheet

spec fn are_columns_of(columns: Map<Text, Column>, headings: [Text], course: Course) -> Bool {
  every rules in course.categories, assignment in rules.assignments {
    columns.get(assignment.name) is some(column)
      and is_column_of(column, assignment.name, headings)
      and column.may_be_blank == meaning.may_be_blank(assignment.name, course)
  }
}

spec fn is_column_of(column: Column, name: Str, headings: [Text]) -> Bool {
  (every at in 1..headings.size { is_same_name(headings[at], name) == (column.position == at) })
    and if column.position is some(at) {
      1 <= at < headings.size and is_same_name(headings[at], name)
    } else {
      column.may_be_blank
    }
}

// These are the text's first rows.
spec fn is_read_so_far(text: Str, first: [List<Text>]) -> Bool {
  every rows: List<List<Text>> {
    if meaning.are_rows_of(rows, text) { first.size <= rows.size and rows[..first.size] == first }
  }
}

proof fn row_is_read(text: Str, first: [List<Text>], row: List<Text>) {
  spec table = meaning.table_of(text)
  spec at = first.size

  require is_read_so_far(text, first)
  require at < table.size, csv.has_same_cells([row], [table[at]])

  claim is_read_so_far(text, first + [row])

  // The reader's row and the text's have the same bytes, so they're the same row.
  prove every rows: List<List<Text>> {
    if meaning.are_rows_of(rows, text) { rows[at] == row }
  }
}
