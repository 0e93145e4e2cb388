import random

const rules = `
  {
    "name": "Art",
    "categories": [
      {"name": "Studio", "weight": 3, "drops": 1, "assignments": [
        {"name": "Étude", "points": 10}, {"name": "Mural", "points": 50, "protected": true}]},
      {"name": "Exam", "weight": 1, "assignments": [{"name": "Final", "points": 100}]}],
    "remaining_exam": "Final",
    "letters": {"P": 50, "F": 0}
  }
  `

const header = "Name,Étude,Mural,Final\n"

fn students(text: Str) -> List<Student> { read(text, Course.read(rules)) }

fn marks_of(student: Student) -> List<Mark> {
  student.work.flat_map(category => category.items.map(item => item.mark))
}

fn marks(text: Str) -> List<Mark> { marks_of(students(text)[0]) }

fn problem(text: Str) -> Text {
  _ = students(text) catch e { return "{e}" }
  "nothing"
}

test "a row is combined with the course's rules" {
  [student] = students(header + "\"Lee, Ann\",7.25,55,80\n") else panic("there's one row")
  expect student.name == "Lee, Ann"
  expect student.work[0] == Category {
    name: "Studio",
    weight: 3,
    allowance: 1,
    items: [
      Item { name: "Étude", possible: 10, floor: 0, is_protected: false, mark: :scored(7.25) },
      Item { name: "Mural", possible: 50, floor: 0, is_protected: true, mark: :scored(55) },
    ],
  }
}

test "a floor is its own category's percentage of the points, rounded up" {
  for (percent, points, floor) in [
    (33, "12.5", 413),
    (32, "12.5", 400),
    (1, "0.01", 1),
    (100, "1000000", 100_000_000),
  ] {
    source = rules
      .replace(`"drops": 1`, "\"zero_counts_as\": {percent}")
      .replace(`"points": 50`, "\"points\": {points}")
    [student] = read(header + "Ann,0,0,0", Course.read(source)) else panic("there's one row")
    expect student.work[0].items[1].floor.units == floor and student.work[1].items[0].floor == 0
    expect marks_of(student) == [:scored(0), :scored(0), :scored(0)]
  }
}

test "columns are found by name, in any order or case" {
  expect marks("Who, final ,MURAL,éTUDE\r\nAnn, 3 ,2,1\r\n") == [:scored(1), :scored(2), :scored(3)]
}

test "a heading may be wrapped, but not run together or broken by an invisible character" {
  course = Course.read(rules.replace("Mural", "Wall art"))
  expect marks_of(read("Name,Étude,\"Wall{each("\n", " \r\n")}art\"\nAnn,1,2", course)[0])
    == [:scored(1), :scored(2), :pending]
  heading = each("Wallart", "Wall\u{200b}art", "Wall \u{feff}art")
  expect read("Name,Étude,{heading}\nAnn,1,2", course) fails SheetError {
    line: 1,
    problem: :unknown_column(_),
  }
}

test "excused work isn't read as a zero" {
  expect marks(header + "Ann,{each("excused", "Excused", "EX")},0,ex")
    == [:excused, :scored(0), :excused]
}

test "any cell may say that the work is to come" {
  cell = each("to come", " To Come ", "TO COME")
  expect marks(header + "Ann,{cell},2,{cell}\nBo,1,2,3") == [:pending, :scored(2), :pending]
}

test "the remaining exam may be blank, or have no column" {
  expect marks(header + "Ann,1,2, ")[2] == :pending
  expect marks("Name,Étude,Mural\nAnn,1,2")[2] == :pending
}

test "nothing may be blank if the course has no remaining exam" {
  course = Course.read(rules.replace(`"remaining_exam": "Final",`, ""))
  expect read(header + "Ann,1,2,", course) fails SheetError {
    line: 2,
    problem: :blank_score("Ann", "Final"),
  }

  expect read("Name,Étude,Mural\n", course) fails SheetError {
    line: 1,
    problem: :missing_column("Final"),
  }
}

test "the remaining exam's name is matched like any other" {
  course = Course.read(rules.replace(`_exam": "Final"`, `_exam": " FINAL"`))
  expect marks_of(read(header + "Ann,1,2,", course)[0])[2] == :pending
}

test "empty rows are skipped" {
  expect students(header + ",,,\n\nAnn,1,2,3\n,,,\n").size == 1
}

test "a sheet has to have a student" {
  expect problem(header + each("", "\n", ",,,\n \n,\n")) == "line 1: there are no students"
  expect problem(header.trim()) == "line 1: there are no students"
  expect problem(",,,\n" + header) == "line 2: there are no students"
}

test "an empty row may be above the headings, or of another width" {
  expect students(",,,\n" + header + "Ann,1,2,3\n").size == 1
  expect students(header + "Ann,1,2,3\n \n,\n,,,,,\n").size == 1
}

test "empty rows still count toward a mistake's line" {
  expect problem(",,,\n\nName,Étude\n") == "line 3: there's no column for Mural"
  expect problem(",,,\n" + header + " \nAnn,1,2\n")
    == "line 4: a row has a different number of cells than the header"
}

test "any other blank is refused" {
  expect problem(header + "Ann,1,,3")
    == "line 2: for Ann, the score for Mural is blank, so write a number, excused or to come"
  expect problem(header + " ,1,2,3") == "line 2: the student has no name"
}

test "a name that can't be seen is no name" {
  name = each("\u{a0}", "\u{200b}", " \u{feff}\u{2060}")
  expect problem(header + "{name},1,2,3") == "line 2: the student has no name"
}

test "a line break may be at either end of a name, or in the names' heading" {
  gap = each("\n", "\r", "\r\n", " \n\u{a0}")
  text = "\"Full{gap}name\",Étude,Mural\n\"{gap}Ann Lee\",1,2\n\"Bo{gap}\",1,2"
  expect students(text).map(student => student.name) == ["Ann Lee", "Bo"]
}

test "a score that's out of range, or would be rounded, is refused" {
  cell = each("-1", "1000000.01", "7.125", "99999999999999999999", "80%", "B+", "1/2", "to  come")
  expect students(header + "Ann,1,{cell},3") fails SheetError {
    line: 2,
    problem: :bad_score("Mural", _),
  }
}

test "a score may be twice its points, and no more" {
  expect marks(header + "Ann,20,100,200") == [:scored(20), :scored(100), :scored(200)]
  expect problem(header + "Ann,1,2,3\n\n Bo ,20.01,2,3")
    == `line 4: "Bo" has 20.01 for "Étude", which is above its limit of 20 (max_score in the course sets the limit)`
  expect students(header + "Ann,1,2,200.01") fails SheetError {
    line: 2,
    problem: :over_limit("Ann", "Final", _, _),
  }
}

// Returns the course with these fields in place of the mural's 50 points.
fn with_mural(fields: Str) -> Course { Course.read(rules.replace(`"points": 50`, fields)) }

test "a max_score is the limit, whether it's below twice the points or above" {
  limit = each(50, 75, 500)
  course = with_mural("\"points\": 50, \"max_score\": {limit}")
  expect marks_of(read(header + "Ann,20,{limit},200", course)[0])
    == [:scored(20), :scored(Points(limit)), :scored(200)]
  expect read(header + "Ann,1,{limit}.01,3", course) fails SheetError {
    line: 2,
    problem: :over_limit("Ann", "Mural", _, _),
  }
}

test "a score above 1,000,000 is refused, even within twice the points" {
  course = with_mural(`"points": 1000000`)
  expect marks_of(read(header + "Ann,1,1000000,3", course)[0])[1] == :scored(1_000_000)
  expect read(header + "Ann,1,1000000.01,3", course) fails SheetError {
    line: 2,
    problem: :bad_score("Mural", _),
  }
}

test "the columns have to be the course's assignments" {
  expect problem(each("", " \n,,\n")) == "line 1: there are no headings"
  expect problem("Name,Étude,Mural,,\n") == "line 1: column 4 has no heading"
  expect problem("Name,Étude,Mural,Finale\n") == "line 1: the course has no assignment named Finale"
  expect problem("Name,Étude,Mural,mural\n") == "line 1: there are two columns for mural"
  expect problem("Name,Étude,Mural,Mural\n") == "line 1: there are two columns for Mural"
  expect problem("Name,Étude,Final\n") == "line 1: there's no column for Mural"
}

test "a bare list of names is refused, even if the exam is all that there is" {
  expect problem(each("Ann\nBo\n", "Name")) == "line 1: there are no columns of scores"

  only_exam = `
    {"name": "Art", "remaining_exam": "Final", "letters": {"F": 0}, "categories": [
      {"name": "Exam", "weight": 1, "assignments": [{"name": "Final", "points": 100}]}]}
    `
  expect read("Ann\nBo\n", Course.read(only_exam)) fails SheetError {
    line: 1,
    problem: :no_columns,
  }
}

test "an assignment's scores aren't taken for the students' names" {
  expect problem("Final,Étude,Mural\n80,1,2")
    == "line 1: the first column is for the students' names, and not for Final"
  expect problem("mural,Étude,Final\n2,1,80")
    == "line 1: the first column is for the students' names, and not for mural"
}

test "a student has just one row, with a cell for each column" {
  expect problem(header + "Ann,1,2,3\nBo,1,2,3\nANN,1,2,3") == "line 4: there are two rows for ANN"
  expect students(header + "Ann,1,2") fails SheetError {
    line: 2,
    problem: :malformed(:wrong_cell_count),
  }
}

test "broken CSV is reported where it is, unless a mistake comes before it" {
  for i, above in ["", header, header + "Ann,1,2,3\n"] {
    expect problem(above + "\"Bo,1,2,3") == "line {i + 1}: {csv.ErrorKind.unclosed_quote.message()}"
  }

  expect problem(header + " ,1,2,3\n\"Bo,1,2,3") == "line 2: the student has no name"
}

// The quotes go before any two bytes, so between them there may be part of a cell or several rows.
test "two stray quotes are refused or change nothing, wherever they are" {
  course = Course.read(rules)
  text =
    "Name,Mural,Étude,Final\nAnn Lee,1,2,\nBo,ex,5,6\nCy,7,8,\n".replace("\n", each("\n", "\r\n"))
  expected = read(text, course)
  for first in 0..=text.size {
    for second in first..=text.size {
      bytes = text.bytes
      damaged = concat([bytes[..first], "\"", bytes[first..second], "\"", bytes[second..]])
      quoted = damaged.utf8() else continue  // One of them is inside the É.
      found = read(quoted, course) catch SheetError(_) { continue }
      expect found == expected
    }
  }
}

data DrawnRow { etude: Points?, mural: Points?, final: Mark, follows_empty_row: Bool }

fn scored_or_excused(points: Points?) -> Mark {
  if points is some(score) { :scored(score) } else { :excused }
}

fn cell_for(mark: Mark) -> Text {
  match mark {
    :scored(points) => "{points}"
    :excused => "excused"
    :pending => ""
  }
}

// The claims only cover a sheet that's accepted. This shows that a valid one is.
test "any valid sheet reads back, whatever the order of its columns" (
  drawn: List<DrawnRow>,
  seed: u64,
) {
  var order: List<Int> = [0, 1, 2], rng = random.new(seed)
  rng.shuffle(edit order)
  headings = ["ÉTUDE", " mural", "\"Final\""]
  var text = "\u{feff}Name,{order.map(at => Text(headings[at])).join(",")}\r\n"
  var expected = List<(Text, List<Mark>)>()
  for n, row in drawn {
    written: List<Mark> = [scored_or_excused(row.etude), scored_or_excused(row.mural), row.final]
    if row.follows_empty_row { text.add(", ,,\n") }
    text.add("\"Lee, {n}\",{order.map(at => cell_for(written[at])).join(",")}\n")
    expected.push(("Lee, {n}", written))
  }

  // These limits allow every score that can be drawn.
  course = Course.read(rules.replace(`"points"`, `"max_score": 1000000, "points"`))
  if drawn.is_empty() {
    expect read(text, course) fails SheetError { line: 1, problem: :no_students }
  } else {
    expect read(text, course).map(student => (student.name, marks_of(student))) == expected
  }
}

data EmptyRow { place: u8, cells: FewCells }
type Spaces = Int where 0 <= it <= 2
type FewCells = List<Spaces> where it.size <= 6

test "empty rows make no difference, whatever their place and shape" (empty_rows: List<EmptyRow>) {
  var lines: List<Text> = [header, "Ann,1,2,3\n", "Bo,ex,5,\n"]
  expected = students(lines.join(""))
  for row in empty_rows {
    cells = row.cells.map(spaces => " ".repeat(spaces))
    lines.insert(Int(row.place) % (lines.size + 1), cells.join(",") + "\n")
  }

  expect students(lines.join("")) == expected
}

fn marks_in_progress(text: Str) -> List<List<Mark>> {
  read(text, Course.read(rules), in_progress: true).map(student => marks_of(student))
}

test "in progress, a column is refused just when it has both a blank and a number" {
  cells = ["", " ", "to come", "ex", "0", "7.5"]
  meant: List<Mark> = [:pending, :pending, :pending, :excused, :scored(0), :scored(7.5)]
  (ann, bo) = (each(0..6), each(0..6))
  text = "Name,Mural,Final\nAnn,{cells[ann]},\nBo,{cells[bo]},80"
  if ann < 2 and bo >= 4 {
    expect marks_in_progress(text) fails SheetError {
      line: 2,
      problem: :blank_score("Ann", "Mural"),
    }
  } else if bo < 2 and ann >= 4 {
    expect marks_in_progress(text) fails SheetError {
      line: 3,
      problem: :blank_score("Bo", "Mural"),
    }
  } else {
    expect marks_in_progress(text)
      == [[:pending, meant[ann], :pending], [:pending, meant[bo], :scored(80)]]
  }
}

test "in progress, the first mistake is still the one that's reported" {
  expect marks_in_progress(header + "Ann,1,,\nBo,B+,,\nCy,1,2,\n\"Di") fails SheetError {
    line: 2,
    problem: :blank_score("Ann", "Mural"),
  }

  // None of these rows gives the mural a number, so Ann's blank isn't blamed.
  row = each("Lee, Bo,1,,", "Bo", "Bo,1,B+,", "\"Bo,1,2,")
  expect marks_in_progress(header + "Ann,1,,\n{row}") fails SheetError { line: 3, .. }
}

test "a heading or a name that's a number isn't a score" {
  course = Course.read(rules.replace("Mural", "2"))
  expect marks_of(read("Id,2\n17,", course, in_progress: true)[0]) == [:pending, :pending, :pending]
}
