// What a student is told: the grade, its letter, and what each higher letter would take.
import ./grade { Grade }
import ./letters { Letter, begins_at_zero, letter_for, letters_above }
import ./target { Target }
import ./work { Item, Student }

pub type Statement {
  pub readonly student: Text,
  pub readonly grade: Grade,
  pub readonly letter: Letter?,
  pub readonly outlook: Outlook?,
}
  // Every grade has a letter, and there's no letter without a grade.
  claim (@letter is none) == (@grade.percent is none)
  claim if @outlook is some(outlook) { target.has_all_pending(outlook.to_come, @grade.work()) }

// This is only there while some work is still to come.
pub data Outlook { to_come: List<Item>, goals: List<Goal> }

// With no score, even full marks wouldn't earn the letter.
pub data Goal { letter: Letter, score: Target? }

pub fn Statement.of(student: Student, letters: [Letter]) -> Statement {
  proved require begins_at_zero(letters)
  claim if succeeds {
    result.student == student.name and result.grade.work() == student.work
  }

  claim if succeeds and result.grade.percent is some(percent) {
    result.letter == letter_for(letters, percent)
  }

  // There's an outlook whenever work is to come, and it's about all of that work.
  claim if succeeds {
    pending = target.find_pending(student.work)
    if result.outlook is some(outlook) {
      outlook.to_come == pending and pending.size > 0
    } else {
      pending.size == 0
    }
  }

  // Each score is beside the letter that it's right for.
  claim if succeeds and result.outlook is some(outlook) {
    outlook.goals.map(goal => goal.letter) == letters_above(letters, result.grade.percent)
      and every goal in outlook.goals {
        target.is_right(goal.score, student.work, outlook.to_come, goal.letter.boundary)
      }
  }

  grade = Grade.of(student.work)
  letter = if grade.percent is some(percent) { letter_for(letters, percent) } else { none }
  to_come = target.find_pending(student.work)
  if to_come.is_empty() {
    return Statement { student: student.name, grade, letter, outlook: none }
  }

  higher = letters_above(letters, grade.percent)
  var goals = List<Goal>()
  for aim in higher {
    goals.push(Goal { letter: aim, score: target.score_needed(grade, to_come, aim.boundary) })
  }

  Statement { student: student.name, grade, letter, outlook: Outlook { to_come, goals } }
}
