// These tests call main.stet's helpers directly. Those in src/command/ run the whole command.
import json
import ./search { Search }

const example_course: [u8] = embed "../example/course.json"

const header = "Student,Warm-up,Motion,Energy,Lab report,Quiz 1,Quiz 2,Midterm,Final\n"

test "no statement is made from drops that fail their check" {
  course = Course.read(example_course)
  students = sheet.read(header + "Ann,2,50,90,45,17,18,70,", course)
  Search.best_drops.answer_next([0])
  expect statement_text(students[0], course) fails Failure { fault: :wrong_drops, .. }
  expect Fault.wrong_drops.exit_code == 4
}

const essay = `
  {"name": "Seminar", "categories": [{"name": "All", "weight": 1, "assignments": [
    {"name": "Long essay", "points": 10}, {"name": "Final", "points": 10}]}],
  "remaining_exam": "Final", "letters": {"Pass": 60, "Fail": 0}}
  `

// Unicode's white space, but for LF and CR, which a student's name can't have.
const spaces: Str = " \t\u{b}\u{c}\u{85}\u{a0}\u{1680}\u{2000}\u{2001}\u{2002}\u{2003}\u{2004}\u{2005}\u{2006}\u{2007}\u{2008}\u{2009}\u{200a}\u{2028}\u{2029}\u{202f}\u{205f}\u{3000}"

type Space = Int where 0 <= it < 23
type Gap = List<Space> where it.size <= 3

// A way to type "Ana de Sá", with a gap before each word and after the last. Any may be empty.
data Spelling { gaps: [Gap; 4], is_in_capitals: Bool }

fn Spelling.text(self) -> Text {
  words = if @is_in_capitals { ["ANA", "DE", "SÁ", ""] } else { ["Ana", "de", "Sá", ""] }
  var text = ""
  for i, gap in @gaps {
    for space in gap { text.push_char(spaces.char_list()[space]) }
    text.add(words[i])
  }

  text
}

fn Spelling.has_words_of(self, other: Spelling) -> Bool {
  [1, 2].all(i => @gaps[i].is_empty() == other.gaps[i].is_empty())
}

// Reads the example's course with other names in place of these.
fn renamed(changes: [(Str, Str)]) -> Course? {
  var source = copy example_course
  for (from, to) in changes { source = source.replace("\"{from}\"", json.encode(Text(to))) }
  Course.read(source) catch _ { none }
}

fn students_in(scores: Str, course: Course) -> List<Student>? {
  sheet.read(scores, course, in_progress: true) catch _ { none }
}

test "wherever names are matched, only their words count" (first: Spelling, second: Spelling) {
  (one, other, are_same) = (first.text(), second.text(), first.has_words_of(second))

  // Categories, assignments and letters.
  for (a, b) in [("Homework", "Exams"), ("Motion", "Quiz 2"), ("A", "C")] {
    expect (renamed([(a, one), (b, other)]) is none) == are_same
  }

  // The remaining exam, which then needs no column.
  source = essay
    .replace(`"name": "Final"`, "\"name\": {json.encode(one)}")
    .replace(`"Final"`, json.encode(other))
  if are_same {
    expect sheet.read("Name,Long essay\nBo,1", Course.read(source)).size == 1
  } else {
    expect Course.read(source) fails :unknown_exam(_)
  }

  // Headings.
  course = renamed([("Motion", one)]) else panic("no other assignment has that name")
  expect (students_in("Name,{other}\nBo,1", course) is not none) == are_same
  expect (students_in("{other},Energy\nBo,1", course) is none) == are_same
  expect students_in("Name,{one},{other}\nBo,1,2", course) is none

  // Students, and --student.
  expect (students_in("Name,Energy\n{one},1\n{other},2", course) is none) == are_same
  students = sheet.read("Name,Energy\nBo,1\n{one},2", course, in_progress: true)
  if are_same {
    expect chosen(students, other) == [students[1]]
  } else {
    expect chosen(students, other) fails Failure { fault: :bad_input, .. }
  }
}
