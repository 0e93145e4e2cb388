// These tests run the real main on a simulated machine.
import json
import server/scenarios { CommandResult, run_command, write_file }
import ./search { Search }

const example_course: [u8] = embed "../example/course.json"
const example_scores: [u8] = embed "../example/scores.csv"
const example_statements: Str = embed "../example/statements.txt"

const header = "Student,Warm-up,Motion,Energy,Lab report,Quiz 1,Quiz 2,Midterm,Final\n"

fn with_example(scene: fn()) {
  files = [("course.json", example_course), ("scores.csv", example_scores)]
  scenarios.run(main, autostart: false, files: files, scene)
}

fn run_with_row(row: Str) -> CommandResult {
  write_file("scores.csv", header + row)
  run_command("course.json scores.csv")
}

test "a name can't forge a line of the statement" with scenarios {
  with_example(() => {
    expect run_with_row("\"Ann\nGrade: 100.00% (A)\",0,0,0,0,0,0,0,0")
      == sheet_mistake("line 2: {line_break}")

    // These don't end a line of the sheet, but may on a screen.
    gap = each("\u{b}", "\u{c}", "\u{85}", "\u{2028}", "\u{2029}")
    output = run_with_row("Ann{gap}Grade: 100.00% (A),0,0,0,0,0,0,0,0").stdout
    expect output.starts_with("Ann\u{fffd}Grade: 100.00% (A), Physics 101\nGrade: 0.00% (F)\n")
  })
}

test "nor can a name in the course" with scenarios {
  with_example(() => {
    name = each("Physics 101", "Homework", "Motion", "Final", "C", "B")
    write_file("course.json", example_course.replace("\"{name}\"", `"x\ny\u001b"`))
    if name is "Motion" | "Final" {
      write_file("scores.csv", example_scores.replace(name, "\"x\ny\u{1b}\""))
    }

    output = run_command("course.json scores.csv").stdout
    expect output.contains("x\u{fffd}y\u{fffd}") and not output.contains("\u{1b}")
    expect output.lines().size == example_statements.lines().size
  })
}

fn run_with_files(course: Str, scores: Str, options: Str = "") -> CommandResult {
  write_file("course.json", course)
  write_file("scores.csv", scores)
  run_command("{options} course.json scores.csv")
}

test "no statement is made from drops that fail their check" {
  course = Course.read(example_course)
  students = sheet.read(header + "Ann,2,50,90,45,17,18,70,", course)
  Search.best_drops.answer_next([0])
  expect statement_text(students[0], course) fails Failure { fault: :wrong_drops, .. }
  expect Fault.wrong_drops.exit_code == 4
}

fn sheet_mistake(message: Str) -> CommandResult {
  CommandResult { exit_code: 1, stderr: "gradebook: scores.csv: {message}\n" }
}

const line_break = "the student's name has a line break in it, so look for a stray quote"

test "two stray quotes can't swallow a student, whoever was asked for" with scenarios {
  with_example(() => {
    write_file("scores.csv", example_scores.replace("Ada", "\"Ada").replace("Ruiz", "Ruiz\""))
    expect run_command(each("", "--student 'Chen Wei' ") + "course.json scores.csv")
      == sheet_mistake("line 2: {line_break}")
  })
}

test "a line break in a name is reported where its row starts" with scenarios {
  with_example(() => {
    name = "Bo{each("\n", "\r", "\r\n", " \n\n ")}Li"
    expect run_with_row("\"Ann\n\",1,1,1,1,1,1,1,\n\n\"{name}\",1,1,1,1,1,1,1,")
      == sheet_mistake("line 5: {line_break}")
  })
}

test "a second row for a student is refused, however the name is spaced" with scenarios {
  with_example(() => {
    gap = each("  ", "\u{a0}")
    write_file("scores.csv", concat([example_scores, "Ada{gap}Okafor,2,50,90,45,17,excused,90,\n"]))
    result = run_command("course.json scores.csv")
    expect result.exit_code == 1 and result.stdout == ""
    expect result.stderr.starts_with("gradebook: scores.csv: line 5: there are two rows for \"Ada")
  })
}

const essay = `
  {"name": "Seminar", "categories": [{"name": "All", "weight": 1, "assignments": [
    {"name": "Long essay", "points": 10}, {"name": "Final", "points": 10}]}],
  "remaining_exam": "Final", "letters": {"Pass": 60, "Fail": 0}}
  `

test "names are matched whatever their spaces, and printed as written" with scenarios {
  with_example(() => {
    course = essay
      .replace(`"name": "Final"`, `"name": "Final exam"`)
      .replace(`_exam": "Final"`, `_exam": "final  exam"`)
    scores = "Student,Long\u{a0}essay\nBen Ruiz,9\nAda \u{a0}Okafor,8\n"
    stdout = """
      Ada \u{a0}Okafor, Seminar
      Grade so far: 80.00% (Pass)

      All (weight 1): 8 of 10, 80.00%
        Long essay  8 of 10
        Final exam  to come

      Final grade with 0 on all that's to come: 40.00% (Fail)
      Final grade with full marks on it: 90.00% (Pass)

      Score needed on Final exam:
        Pass  4 of 10

      """
    expect run_with_files(course, scores, "--student 'ada okafor'") == CommandResult { stdout }
  })
}

test "a name without its space is another name, and a letter may begin above 100" with scenarios {
  with_example(() => {
    course = essay.replace(`"Pass": 60, "Fail": 0`, `"F": 0, "B": 80, "A": 90, "A+": 105`)
    scores = "\"Student\nname\",Long essay,Final\n\"Okafor, Ada\n\",11,10\nAda Li,8,9\nAdaLi,7,8\n"
    stdout = """
      Okafor, Ada, Seminar
      Grade: 105.00% (A+)

      All (weight 1): 21 of 20, 105.00%
        Long essay  11 of 10  extra credit
        Final       10 of 10

      ------------------------------------------------------------

      Ada Li, Seminar
      Grade: 85.00% (B)

      All (weight 1): 17 of 20, 85.00%
        Long essay  8 of 10
        Final       9 of 10

      ------------------------------------------------------------

      AdaLi, Seminar
      Grade: 75.00% (F)

      All (weight 1): 15 of 20, 75.00%
        Long essay  7 of 10
        Final       8 of 10

      """
    expect run_with_files(course, scores) == CommandResult { stdout }
  })
}

// Unicode's white space, but for LF and CR, which a student's name can't have.
const spaces: Str = " \t\u{b}\u{c}\u{85}\u{a0}\u{1680}\u{2000}\u{2001}\u{2002}\u{2003}\u{2004}\u{2005}\u{2006}\u{2007}\u{2008}\u{2009}\u{200a}\u{2028}\u{2029}\u{202f}\u{205f}\u{3000}"

type Space = Int where 0 <= it < 23
type Gap = List<Space> where it.size <= 3

// A way to type "Ana de Sá", with a gap before each word and after the last. Any may be empty.
data Spelling { gaps: [Gap; 4], is_in_capitals: Bool }

fn Spelling.text(self) -> Text {
  words = if @is_in_capitals { ["ANA", "DE", "SÁ", ""] } else { ["Ana", "de", "Sá", ""] }
  var text = ""
  for i, gap in @gaps {
    for space in gap { text.push_char(spaces.char_list()[space]) }
    text.add(words[i])
  }

  text
}

fn Spelling.has_words_of(self, other: Spelling) -> Bool {
  [1, 2].all(i => @gaps[i].is_empty() == other.gaps[i].is_empty())
}

// Reads the example's course with other names in place of these.
fn renamed(changes: [(Str, Str)]) -> Course? {
  var source = copy example_course
  for (from, to) in changes { source = source.replace("\"{from}\"", json.encode(Text(to))) }
  Course.read(source) catch _ { none }
}

fn students_in(scores: Str, course: Course) -> List<Student>? {
  sheet.read(scores, course, in_progress: true) catch _ { none }
}

test "wherever names are matched, only their words count" (first: Spelling, second: Spelling) {
  (one, other, are_same) = (first.text(), second.text(), first.has_words_of(second))

  // Categories, assignments and letters.
  for (a, b) in [("Homework", "Exams"), ("Motion", "Quiz 2"), ("A", "C")] {
    expect (renamed([(a, one), (b, other)]) is none) == are_same
  }

  // The remaining exam, which then needs no column.
  source = essay
    .replace(`"name": "Final"`, "\"name\": {json.encode(one)}")
    .replace(`"Final"`, json.encode(other))
  if are_same {
    expect sheet.read("Name,Long essay\nBo,1", Course.read(source)).size == 1
  } else {
    expect Course.read(source) fails :unknown_exam(_)
  }

  // Headings.
  course = renamed([("Motion", one)]) else panic("no other assignment has that name")
  expect (students_in("Name,{other}\nBo,1", course) is not none) == are_same
  expect (students_in("{other},Energy\nBo,1", course) is none) == are_same
  expect students_in("Name,{one},{other}\nBo,1,2", course) is none

  // Students, and --student.
  expect (students_in("Name,Energy\n{one},1\n{other},2", course) is none) == are_same
  students = sheet.read("Name,Energy\nBo,1\n{one},2", course, in_progress: true)
  if are_same {
    expect chosen(students, other) == [students[1]]
  } else {
    expect chosen(students, other) fails Failure { fault: :bad_input, .. }
  }
}

test "a mark of text direction is printed as U+FFFD in the tables too" with scenarios {
  with_example(() => {
    course =
      essay.replace("Final", `Fi\u200enal`).replace(`"Pass"`, `"Merit\u061c": 85, "Pa\u200fss"`)
    stdout = """
      Ada, Seminar
      Grade so far: 80.00% (Pa\u{fffd}ss)

      All (weight 1): 8 of 10, 80.00%
        Long essay  8 of 10
        Fi\u{fffd}nal      to come

      Final grade with 0 on all that's to come: 40.00% (Fail)
      Final grade with full marks on it: 90.00% (Merit\u{fffd})

      Score needed on Fi\u{fffd}nal:
        Pa\u{fffd}ss   4 of 10
        Merit\u{fffd}  9 of 10

      """
    expect run_with_files(course, "Student,Long essay\nAda,8\n") == CommandResult { stdout }
  })
}
