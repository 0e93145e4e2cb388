// What a student is told: the grade, how low or high it can end, and what each letter would take.
import ./grade { Grade }
import ./letters { Letter, begins_at_zero, letter_for, letters_above }
import ./target { Target }
import ./work { Item, Student }

pub type Statement {
  pub readonly student: Text,
  pub readonly so_far: Standing,
  pub readonly outlook: Outlook?,
}
  claim if @outlook is some(outlook) {
    target.has_all_pending(outlook.to_come, @so_far.grade.work())
  }

pub type Standing { pub readonly grade: Grade, pub readonly letter: Letter? }
  // Every grade has a letter, and there's no letter without a grade.
  claim (@letter is none) == (@grade.percent is none)

// This is only there while some work is still to come.
pub data Outlook {
  to_come: List<Item>,
  with_zeros: Standing,
  with_full_marks: Standing,
  goals: List<Goal>,
}

// With no score, even full marks wouldn't earn the letter.
pub data Goal { letter: Letter, score: Target? }

pub fn Statement.of(student: Student, letters: [Letter]) -> Statement {
  proved require begins_at_zero(letters)
  claim if succeeds {
    result.student == student.name and result.so_far.grade.work() == student.work
  }

  claim if succeeds { result.so_far.is_by(letters) }

  // There's an outlook whenever work is to come, and it's about all of that work.
  claim if succeeds {
    pending = target.find_pending(student.work)
    if result.outlook is some(outlook) {
      outlook.to_come == pending and pending.size > 0
    } else {
      pending.size == 0
    }
  }

  claim if succeeds and result.outlook is some(outlook) {
    outlook.with_zeros.is_by(letters)
      and outlook.with_full_marks.is_by(letters)
      and target.is_range_of(
        outlook.with_zeros.grade.percent, outlook.with_full_marks.grade.percent, student.work,
      )
  }

  // Each score is beside the letter that it's the target for.
  claim if succeeds and result.outlook is some(outlook) {
    outlook.goals.map(goal => goal.letter)
        == letters_above(letters, outlook.with_zeros.grade.percent)
      and every goal in outlook.goals {
        target.is_lowest_target(goal.score, student.work, outlook.to_come, goal.letter.boundary)
      }
  }

  so_far = Standing.of(Grade.of(student.work), letters)
  to_come = target.find_pending(student.work)
  if to_come.is_empty() {
    return Statement { student: student.name, so_far, outlook: none }
  }

  with_zeros = Standing.of(target.final_grade(so_far.grade, :percent(0)), letters)
  with_full_marks = Standing.of(target.final_grade(so_far.grade, :percent(100)), letters)
  higher = letters_above(letters, with_zeros.grade.percent)
  var goals = List<Goal>()
  for aim in higher {
    goals.push(Goal {
      letter: aim,
      score: target.score_needed(so_far.grade, to_come, aim.boundary),
    })
  }

  outlook = Outlook { to_come, with_zeros, with_full_marks, goals }
  Statement { student: student.name, so_far, outlook }
}

fn Standing.of(take grade: Grade, letters: [Letter]) -> Standing {
  proved require begins_at_zero(letters)
  claim result.grade == old grade and result.is_by(letters)

  letter = if grade.percent is some(percent) { letter_for(letters, percent) } else { none }
  Standing { grade, letter }
}

spec fn Standing.is_by(self, letters: [Letter]) -> Bool {
  if @grade.percent is some(percent) { @letter == letter_for(letters, percent) }
}
