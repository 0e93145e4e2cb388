// The letters that a course gives, and where each begins.
import ./grade { Percent }

pub type Boundary = Percent where it >= 0
pub data Letter { name: Text, boundary: Boundary }

pub spec fn begins_at_zero(letters: [Letter]) -> Bool {
  any letter in letters { letter.boundary == 0 }
}

pub spec fn have_own_boundaries(letters: [Letter]) -> Bool {
  every i in 0..letters.size, j in 0..i { letters[i].boundary != letters[j].boundary }
}

// The boundaries all fall or all rise, so each lies between those of the letters on either side.
pub spec fn are_in_order(letters: [Letter]) -> Bool {
  (every i in 0..letters.size, j in 0..i { letters[j].boundary > letters[i].boundary })
    or every i in 0..letters.size, j in 0..i { letters[j].boundary < letters[i].boundary }
}

// If there's a choice of letters, a student with 1% and one with full marks get different ones.
pub spec fn tell_students_apart(letters: [Letter]) -> Bool {
  letters.size < 2 or letter_for(letters, 1) != letter_for(letters, 100)
}

// Returns the highest letter that this grade reaches. The letters may be in any order.
pub fn letter_for(letters: [Letter], percent: Percent) -> Letter? {
  claim (result is none) == letters.all(letter => percent < letter.boundary)
  claim if result is some(earned) {
    letters.has(earned) and earned.boundary <= percent and every letter in letters {
      letter.boundary <= earned.boundary or letter.boundary > percent
    }
  }

  letters.filter(letter => letter.boundary <= percent).max_by(letter => letter.boundary)
}

// Returns the letters that this grade doesn't reach, nearest first. With no grade, that's all.
pub fn letters_above(letters: [Letter], percent: Percent?) -> List<Letter> {
  claim every letter: Letter {
    result.has(letter)
      == (letters.has(letter) and if percent is some(grade) { grade < letter.boundary })
  }

  claim every i in 1..result.size { result[i - 1].boundary <= result[i].boundary }

  letters
    .filter(letter => not reaches(percent, letter.boundary))
    .sorted_by(letter => letter.boundary)
}

pub fn reaches(percent: Percent?, boundary: Boundary) -> Bool {
  percent is some(grade) and grade >= boundary
}
