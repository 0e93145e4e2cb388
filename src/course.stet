// The teacher's rules for a course, which come from a JSON file.
import json { Json }
import unicode
import ./letters { Boundary, Letter }
import ./work { Possible, Weight }

pub type Name = Text where not unicode.trim(it).is_empty(), "can't be blank"

pub data Assignment { name: Name, points: Possible, protected: Bool = false }

pub data CategoryRules {
  name: Name,
  weight: Weight,
  drops: Size = 0,
  assignments: List<Assignment>,
}

data CourseFile {
  name: Name,
  categories: List<CategoryRules>,
  remaining_exam: Name? = none,
  letters: Map<Name, Boundary>,
}

CourseFile is Json

pub type Course {
  pub readonly name: Text,
  pub readonly categories: List<CategoryRules>,
  pub readonly remaining_exam: Text?,
  pub readonly letters: List<Letter>,
}

pub type CourseError =
  | malformed(json.Error)
  | repeated_name(Text)
  | unknown_exam(Text)
  | no_weight
  | shared_boundary(Text, Text)
  | no_lowest_letter

CourseError is Shown {
  fn text(self) -> LogLine {
    match self {
      :malformed(reason) => "{reason}"
      :repeated_name(name) => "the name {name} is used twice"
      :unknown_exam(name) => "the remaining exam, {name}, isn't one of the assignments"
      :no_weight => "no assignment is in a category with a weight above 0"
      :shared_boundary(a, b) => "the letters {a} and {b} have the same boundary"
      :no_lowest_letter => "one letter has to begin at 0, so that every grade has a letter"
    }
  }
}

// An unknown field is refused, since a misspelled "protected" would otherwise be ignored.
pub fn Course.read(source: [u8]) -> Course {
  file = json.decode_strict<CourseFile>(source) catch e { fail CourseError.malformed(e) }
  course = Course {
    name: file.name,
    categories: file.categories,
    remaining_exam: file.remaining_exam,
    letters: file.letters.map((name, boundary) => Letter { name, boundary }),
  }

  course.check_assignments()
  course.check_letters()
  course
}

pub fn Course.assignments(self) -> List<Assignment> {
  @categories.flat_map(category => category.assignments)
}

pub fn Course.is_remaining_exam(self, assignment: Assignment) -> Bool {
  @remaining_exam is some(exam) and unicode.name_key(exam) == unicode.name_key(assignment.name)
}

fn Course.check_assignments(self) {
  assignments = @assignments()
  check_unique(@categories.map(category => category.name))
  check_unique(assignments.map(assignment => assignment.name))
  if not @categories.any(category => category.weight > 0 and category.assignments.size > 0) {
    fail CourseError.no_weight
  }

  if @remaining_exam is some(exam) and not assignments.any(each => @is_remaining_exam(each)) {
    fail CourseError.unknown_exam(exam)
  }
}

fn Course.check_letters(self) {
  var names = Map<Int, Text>()
  for letter in @letters {
    if names.get(letter.boundary.units) is some(other) {
      fail CourseError.shared_boundary(other, letter.name)
    }

    names[letter.boundary.units] = letter.name
  }

  if not names.has(0) { fail CourseError.no_lowest_letter }
}

fn check_unique(names: [Name]) {
  var seen = Set<Text>()
  for name in names {
    if not seen.add(unicode.name_key(name)) { fail CourseError.repeated_name(name) }
  }
}
