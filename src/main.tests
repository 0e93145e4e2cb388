// These tests call main.stet's helpers directly. Those in src/command/ run the whole command.
import ./names { Spelling }
import ./search { Search }

const example_course: [u8] = embed "../example/course.json"
const header = "Student,Warm-up,Motion,Energy,Lab report,Quiz 1,Quiz 2,Midterm,Final\n"

test "no statement is made from drops that fail their check" {
  course = Course.read(example_course)
  students = sheet.read(header + "Ann,2,50,90,45,17,18,70,", course)
  Search.best_drops.answer_next([0])
  expect statement_text(students[0], course) fails Failure { fault: :wrong_drops, .. }
  expect Fault.wrong_drops.exit_code == 4
}

test "--student goes only by a name's words" (first: Spelling, second: Spelling) {
  course = Course.read(example_course)
  students = sheet.read("Name,Energy\nBo,1\n{first.text()},2", course, in_progress: true)
  if first.has_words_of(second) {
    expect chosen(students, second.text()) == [students[1]]
  } else {
    expect chosen(students, second.text()) fails Failure { fault: :bad_input, .. }
  }
}
