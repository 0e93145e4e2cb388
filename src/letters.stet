// The letters that a course gives, and where each begins.
import ./grade { Percent }
import ./names { are_distinct, check_distinct }

pub type Boundary = Percent where it >= 0
pub data Letter { name: Text, boundary: Boundary }

// A course's letters, in the order that the teacher listed them.
pub type Scale { pub readonly letters: List<Letter> }
  // Every grade has just one letter.
  claim begins_at_zero(@letters) and have_own_boundaries(@letters)

  // And a letter has just one boundary, so a score below its target can't earn its namesake.
  claim are_distinct(@letters.map(letter => letter.name))

  // The teacher's list says which letter is better, and the boundaries agree with it.
  claim are_in_order(@letters)

  // The letters are on the same scale as the grades, or the whole class would get the same one.
  claim tell_students_apart(@letters)

// **A weaker student never gets a better letter,** which is one that the teacher listed further
// from the letter that begins at 0.
pub proof fn weaker_is_never_better(scale: Scale, weak: Percent, strong: Percent) {
  require weak <= strong

  spec letters = scale.letters
  claim every lowest in 0..letters.size, i in 0..letters.size, j in 0..letters.size {
    if letters[lowest].boundary == 0
        and letter_for(letters, weak) == letters[i]
        and letter_for(letters, strong) == letters[j] {
      lowest <= i <= j or j <= i <= lowest
    }
  }
}

pub spec fn begins_at_zero(letters: [Letter]) -> Bool {
  any letter in letters { letter.boundary == 0 }
}

spec fn have_own_boundaries(letters: [Letter]) -> Bool {
  every i in 0..letters.size, j in 0..i { letters[i].boundary != letters[j].boundary }
}

// The boundaries all fall or all rise, so each lies between those of the letters on either side.
spec fn are_in_order(letters: [Letter]) -> Bool {
  (every i in 0..letters.size, j in 0..i { letters[j].boundary > letters[i].boundary })
    or every i in 0..letters.size, j in 0..i { letters[j].boundary < letters[i].boundary }
}

// If there's a choice of letters, a student with 1% and one with full marks get different ones.
spec fn tell_students_apart(letters: [Letter]) -> Bool {
  letters.size < 2 or letter_for(letters, 1) != letter_for(letters, 100)
}

pub type ScaleError =
  | shared_boundary(Text, Text)
  | no_lowest_letter
  | out_of_order(Text, Text, Text)
  | not_percentages

ScaleError is Shown {
  fn text(self) -> LogLine {
    match self {
      :shared_boundary(a, b) => "the letters {a} and {b} have the same boundary"
      :no_lowest_letter => "one letter has to begin at 0, so that every grade has a letter"
      :out_of_order(a, b, c) => "the letters {a}, {b} and {c} are out of order, so list the boundaries all falling or all rising"
      :not_percentages =>
        "boundaries are percentages, such as 90, so at least one has to be above 1 and at most 100"
    }
  }
}

pub fn Scale.checked(take letters: List<Letter>) -> Scale {
  claim if succeeds { result.letters == old letters }

  // Only the first mistake is reported, so a teacher would notice a change to this order.
  _ = check_distinct(letters.map(letter => letter.name))
  check_own_boundaries(letters)
  check_begins_at_zero(letters)
  check_order(letters)
  check_percentages(letters)
  Scale { letters }
}

fn check_own_boundaries(letters: [Letter]) {
  claim succeeds == have_own_boundaries(letters)

  var names = Map<Int, Text>()
  for i, letter in letters {
    invariant every units: Int {
      names.has(units) == any earlier in letters[..i] { earlier.boundary.units == units }
    }

    if names.get(letter.boundary.units) is some(other) {
      fail ScaleError.shared_boundary(other, letter.name)
    }

    names[letter.boundary.units] = letter.name
  }
}

fn check_begins_at_zero(letters: [Letter]) {
  claim succeeds == begins_at_zero(letters)

  if not letters.any(letter => letter.boundary == 0) { fail ScaleError.no_lowest_letter }
}

fn check_order(letters: [Letter]) {
  proved require have_own_boundaries(letters)
  claim succeeds == are_in_order(letters)

  for i, last in letters {
    // If no three in a row have turned so far, then all of those letters go the same way.
    invariant are_in_order(letters[..i])

    [.., first, middle] = letters[..i] else continue
    if (first.boundary < middle.boundary) != (middle.boundary < last.boundary) {
      fail ScaleError.out_of_order(first.name, middle.name, last.name)
    }
  }
}

// Catches boundaries that were written as fractions, as weights may be, or as points.
fn check_percentages(letters: [Letter]) {
  claim succeeds == tell_students_apart(letters)

  if letters.size >= 2 and not letters.any(letter => 1 < letter.boundary <= 100) {
    fail ScaleError.not_percentages
  }
}

// Returns the highest letter that this grade reaches. The letters may be in any order.
pub fn letter_for(letters: [Letter], percent: Percent) -> Letter? {
  claim (result is none) == letters.all(letter => percent < letter.boundary)
  claim if result is some(earned) {
    letters.has(earned) and earned.boundary <= percent and every letter in letters {
      letter.boundary <= earned.boundary or letter.boundary > percent
    }
  }

  letters.filter(letter => letter.boundary <= percent).max_by(letter => letter.boundary)
}

// Returns the letters that this grade doesn't reach, nearest first. With no grade, that's all.
pub fn letters_above(letters: [Letter], percent: Percent?) -> List<Letter> {
  claim every letter: Letter {
    result.has(letter)
      == (letters.has(letter) and if percent is some(grade) { grade < letter.boundary })
  }

  claim every i in 1..result.size { result[i - 1].boundary <= result[i].boundary }

  letters
    .filter(letter => not reaches(percent, letter.boundary))
    .sorted_by(letter => letter.boundary)
}

pub fn reaches(percent: Percent?, boundary: Boundary) -> Bool {
  percent is some(grade) and grade >= boundary
}
