// What a student is told: the grade, its letter, and what each higher letter would take.
import ./grade { Grade }
import ./letters { Letter, begins_at_zero, letter_for, letters_above }
import ./target { Place }
import ./work { Points, Student, is_one_pending_at_most }

pub type Statement {
  pub readonly student: Text,
  pub readonly grade: Grade,
  pub readonly letter: Letter?,
  pub readonly outlook: Outlook?,
}
  // Every grade has a letter, and there's no letter without a grade.
  claim (@letter is none) == (@grade.percent is none)
  claim if @outlook is some(outlook) { target.has_place(@grade.work(), outlook.exam) }

// This is only there while the exam is still to be taken.
pub data Outlook { exam: Place, goals: List<Goal> }

// With no score, even full marks wouldn't earn the letter.
pub data Goal { letter: Letter, score: Points? }

pub fn Statement.of(student: Student, letters: [Letter]) -> Statement {
  proved require begins_at_zero(letters), is_one_pending_at_most(student.work)
  claim if succeeds {
    result.student == student.name and result.grade.work() == student.work
  }

  claim if succeeds and result.grade.percent is some(percent) {
    result.letter == letter_for(letters, percent)
  }

  // There's an outlook whenever an exam is pending, and it's about that exam.
  claim if succeeds { result.outlook?.exam == target.find_pending(student.work) }

  // Each score is beside the letter that it's right for.
  claim if succeeds and result.outlook is some(outlook) {
    outlook.goals.map(goal => goal.letter) == letters_above(letters, result.grade.percent)
      and every goal in outlook.goals {
        target.is_right(goal.score, student.work, outlook.exam, goal.letter.boundary)
      }
  }

  grade = Grade.of(student.work)
  letter = if grade.percent is some(percent) { letter_for(letters, percent) } else { none }
  exam = target.find_pending(student.work)
    else return Statement { student: student.name, grade, letter, outlook: none }

  higher = letters_above(letters, grade.percent)
  var goals = List<Goal>()
  for aim in higher {
    goals.push(Goal { letter: aim, score: target.score_needed(grade, exam, aim.boundary) })
  }

  Statement { student: student.name, grade, letter, outlook: Outlook { exam, goals } }
}
