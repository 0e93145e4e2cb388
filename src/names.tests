import json
import ./course { Course }
import ./sheet
import ./work { Student }

const example_course: [u8] = embed "../example/course.json"

// Unicode's white space, but for LF and CR, which a student's name can't have.
const spaces: Str = " \t\u{b}\u{c}\u{85}\u{a0}\u{1680}\u{2000}\u{2001}\u{2002}\u{2003}\u{2004}\u{2005}\u{2006}\u{2007}\u{2008}\u{2009}\u{200a}\u{2028}\u{2029}\u{202f}\u{205f}\u{3000}"

type Space = Int where 0 <= it < 23
type Gap = List<Space> where it.size <= 3

// A way to type "Ana de Sá", with a gap before each word and after the last. Any may be empty.
pub data Spelling { gaps: [Gap; 4], is_in_capitals: Bool }

pub fn Spelling.text(self) -> Text {
  words = if @is_in_capitals { ["ANA", "DE", "SÁ", ""] } else { ["Ana", "de", "Sá", ""] }
  var text = ""
  for i, gap in @gaps {
    for space in gap { text.push_char(spaces.char_list()[space]) }
    text.add(words[i])
  }

  text
}

pub fn Spelling.has_words_of(self, other: Spelling) -> Bool {
  [1, 2].all(i => @gaps[i].is_empty() == other.gaps[i].is_empty())
}

// Reads the example's course with other names in place of these.
fn renamed(changes: [(Str, Str)]) -> Course? {
  var source = copy example_course
  for (from, to) in changes { source = source.replace("\"{from}\"", json.encode(Text(to))) }
  Course.read(source) catch _ { none }
}

fn students_in(scores: Str, course: Course) -> List<Student>? {
  sheet.read(scores, course, in_progress: true) catch _ { none }
}

test "wherever the files' names are matched, only their words count" (
  first: Spelling,
  second: Spelling,
) {
  (one, other, are_same) = (first.text(), second.text(), first.has_words_of(second))

  // Categories, assignments and letters.
  for (a, b) in [("Homework", "Exams"), ("Motion", "Quiz 2"), ("A", "C")] {
    expect (renamed([(a, one), (b, other)]) is none) == are_same
  }

  // The remaining exam, which then needs no column.
  writing = `
    {"name": "Writing", "categories": [{"name": "All", "weight": 1, "assignments": [
      {"name": "Long essay", "points": 10}, {"name": ONE, "points": 10}]}],
    "remaining_exam": OTHER, "letters": {"Pass": 60, "Fail": 0}}
    `
    .replace("ONE", json.encode(one))
    .replace("OTHER", json.encode(other))
  if are_same {
    expect sheet.read("Name,Long essay\nBo,1", Course.read(writing)).size == 1
  } else {
    expect Course.read(writing) fails :unknown_exam(_)
  }

  // Headings.
  course = renamed([("Motion", one)]) else panic("no other assignment has that name")
  expect (students_in("Name,{other}\nBo,1", course) is not none) == are_same
  expect (students_in("{other},Energy\nBo,1", course) is none) == are_same
  expect students_in("Name,{one},{other}\nBo,1,2", course) is none

  // Students. main.tests does the same for --student.
  expect (students_in("Name,Energy\n{one},1\n{other},2", course) is none) == are_same
}
