// The teacher's rules for a course, which come from a JSON file.
import json { Json }
import ./letters { Boundary, Letter, Scale }
import ./names { NameKey, are_distinct, check_distinct, is_same_name, key_of }
import ./work { Number, Possible, Weight, WholePercent }

pub type Name = Text where not it.is_blank(), "can't be blank"

// The lower bound is the assignment's points, which `check_max_scores` tests.
pub type MaxScore = Number where it <= 1_000_000

pub data Assignment {
  name: Name,
  points: Possible,
  protected: Bool = false,
  max_score: MaxScore? = none,
}

Assignment is Json { null_is_none = false }

// A score above this is taken for a slip.
pub fn Assignment.limit(self) -> Number { @max_score else (@points * 2) }

pub data CategoryRules {
  name: Name,
  weight: Weight,
  drops: Size = 0,
  zero_counts_as: WholePercent = 0,
  assignments: List<Assignment>,
}

data CourseFile {
  name: Name,
  categories: List<CategoryRules>,
  remaining_exam: Name? = none,
  letters: Map<Name, Boundary>,
}

CourseFile is Json

pub type Course {
  pub readonly name: Text,
  pub readonly categories: List<CategoryRules>,
  pub readonly remaining_exam: Text?,
  pub readonly scale: Scale,
}
  // A name can only mean one assignment, so a column or the remaining exam can't stand for two.
  claim are_distinct(assignment_names(@categories))
  claim if @remaining_exam is some(exam) { has_assignment(@categories, exam) }

  // No limit refuses full marks, so none refuses a score that a statement gave as a target.
  claim allow_full_marks(@categories)

spec fn assignment_names(categories: [CategoryRules]) -> [Text] {
  categories.flat_map(category => category.assignments.map(each => each.name))
}

pub spec fn has_assignment(categories: [CategoryRules], name: Str) -> Bool {
  any category in categories, each in category.assignments { is_same_name(each.name, name) }
}

spec fn allow_full_marks(categories: [CategoryRules]) -> Bool {
  every category in categories, each in category.assignments {
    if each.max_score is some(max_score) { each.points <= max_score }
  }
}

pub type CourseError =
  | malformed(json.Error)
  | unknown_exam(Text)
  | low_max_score(assignment: Text)
  | no_weight

CourseError is Shown {
  fn text(self) -> LogLine {
    match self {
      :malformed(reason) => "{reason}"
      :unknown_exam(name) => "the remaining exam, {name}, isn't one of the assignments"
      :low_max_score(name) => "the max_score for {name} is below its points"
      :no_weight => "no assignment is in a category with a weight above 0"
    }
  }
}

// An unknown field is refused, since a misspelled "protected" would otherwise be ignored.
pub fn Course.read(source: [u8]) -> Course {
  // The course is what the file says.
  claim if succeeds {
    any file: CourseFile {
      json.means_strictly(json.unmarked(source), file) and result.is_from(file)
    }
  }

  file = json.decode_strict<CourseFile>(source) catch e { fail CourseError.malformed(e) }

  // Only the first mistake is reported, so a teacher would notice a change to this order.
  _ = check_distinct(file.categories.map(category => category.name))
  assignment_keys = check_assignment_names(file.categories)
  check_something_has_weight(file.categories)
  if file.remaining_exam is some(exam) { check_remaining_exam(exam, assignment_keys) }
  check_max_scores(file.categories)
  scale = Scale.checked(file.letters.map((name, boundary) => Letter { name, boundary }))
  Course {
    name: file.name,
    categories: file.categories,
    remaining_exam: file.remaining_exam,
    scale,
  }
}

spec fn Course.is_from(self, file: CourseFile) -> Bool {
  @name == file.name
    and @categories == file.categories
    and @remaining_exam == file.remaining_exam
    and @scale.letters
      == file.letters.entry_list().map(entry => Letter { name: entry.key, boundary: entry.value })
}

pub fn Course.assignments(self) -> List<Assignment> {
  claim every rules in @categories, each in rules.assignments { result.has(each) }
  claim every each in result {
    any rules in @categories { rules.assignments.has(each) }
  }

  @categories.flat_map(category => category.assignments)
}

pub fn Course.assignment_keys(self) -> Set<NameKey> {
  claim every name: Text {
    result.has(key_of(name)) == has_assignment(@categories, name)
  }

  Set.of(@categories.flat_map(category => category.assignments.map(each => key_of(each.name))))
}

pub fn Course.is_remaining_exam(self, assignment: Assignment) -> Bool {
  @remaining_exam is some(exam) and key_of(exam) == key_of(assignment.name)
}

// Returns the names' keys.
fn check_assignment_names(categories: [CategoryRules]) -> Set<NameKey> {
  claim succeeds == are_distinct(assignment_names(categories))
  claim every name: Text {
    if succeeds { result.has(key_of(name)) == has_assignment(categories, name) }
  }

  check_distinct(categories.flat_map(category => category.assignments.map(each => each.name)))
}

fn check_something_has_weight(categories: [CategoryRules]) {
  if not categories.any(category => category.weight > 0 and category.assignments.size > 0) {
    fail CourseError.no_weight
  }
}

fn check_remaining_exam(exam: Str, assignment_keys: Set<NameKey>) {
  if not assignment_keys.has(key_of(exam)) { fail CourseError.unknown_exam(exam) }
}

fn check_max_scores(categories: [CategoryRules]) {
  claim succeeds == allow_full_marks(categories)

  for category in categories {
    for assignment in category.assignments {
      if assignment.max_score is some(max_score) and max_score < assignment.points {
        fail CourseError.low_max_score(assignment.name)
      }
    }
  }
}
