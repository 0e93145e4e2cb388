import ./samples { category, item }
import ./work { Mark }

const scale: List<Letter> = [
  Letter { name: "A", boundary: 90 },
  Letter { name: "B", boundary: 80 },
  Letter { name: "F", boundary: 0 },
]

fn statement(homework: Mark, exam: Mark) -> Statement {
  work = [category([item(homework, 100)]), category([item(exam, 100)])]
  Statement.of(Student { name: "Ann", work }, scale)
}

fn Statement.goals(self) -> List<(Text, Target?)> {
  outlook = @outlook else panic("the exam is pending")
  outlook.goals.map(goal => (goal.letter.name, goal.score))
}

test "each higher letter has a goal" {
  ann = statement(:scored(70), :pending)
  expect ann.letter == scale[2] and ann.goals() == [("B", :points(90)), ("A", none)]
  expect statement(:scored(90), :pending).goals() == []
}

test "two letters share a target if one point crosses both boundaries" {
  work = [category([item(:pending, 4)]), category([item(:scored(80), 100)])]
  close = [Letter { name: "B+", boundary: 85 }] + scale
  expect Statement.of(Student { name: "Ann", work }, close).goals()
    == [("B+", :points(4)), ("A", :points(4))]
}

test "with no grade yet, every letter has one" {
  ann = statement(:excused, :pending)
  expect ann.letter is none
    and ann.goals() == [("F", :points(0)), ("B", :points(80)), ("A", :points(90))]
}

test "a grade of 0 has a letter" { expect statement(:scored(0), :scored(0)).letter == scale[2] }

test "once the exam is taken or excused, there's nothing to aim for" {
  ann = statement(:scored(85), each(Mark.scored(80), Mark.excused))
  expect ann.letter == scale[1] and ann.outlook is none
}
