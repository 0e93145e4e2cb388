// The score that a student needs on the remaining exam.
//
// The exam's score can change which drops are best, and may itself be dropped, so there's no
// formula. But a higher score never gives a lower grade, so a binary search finds it.
import ./average { Average }
import ./fairness
import ./grade { Grade }
import ./letters { Boundary, reaches }
import ./work { Category, Item, Points, is_one_pending_at_most }

part proofs/target

// Where the exam is among a student's work.
pub data Place { category: Size, item: Size }

pub fn find_pending(work: [Category]) -> Place? {
  proved require is_one_pending_at_most(work)
  claim if result is some(place) {
    has_place(work, place) and work[place.category].items[place.item].mark is :pending
  }

  // Nothing else is to come, so the grade that a target promises is the final one.
  claim if result is some(place) {
    every c, category in work, i, item in category.items {
      if item.mark is :pending { c == place.category and i == place.item }
    }
  }

  claim (result is none) == work.all(category => category.items.all(item => item.mark != :pending))

  for at, category in work {
    item = category.items.find_where(item => item.mark is :pending) else continue
    return Place { category: at, item }
  }

  none
}

// Returns the lowest score that reaches the boundary, among whole numbers and full marks. Returns
// none if full marks aren't enough.
pub fn score_needed(so_far: Grade, exam: Place, boundary: Boundary) -> Points? {
  proved require has_place(so_far.work(), exam)
  claim if succeeds { is_right(result, so_far.work(), exam, boundary) }

  var enough: Points = so_far.averages[exam.category].category.items[exam.item].possible
  if not is_enough(so_far, exam, enough, boundary) { return none }

  var untried = 0
  while untried * 100 < enough.units {
    // `enough` always earns the letter.
    invariant earns_from(so_far.work(), exam, enough.units, boundary)

    // It starts at full marks, and only moves to whole numbers.
    invariant enough.units % 100 == 0 or enough == full_marks(so_far.work(), exam)

    // Every whole number below `untried` is too little.
    invariant misses_up_to(so_far.work(), exam, (untried - 1) * 100, boundary)
    decreases enough.units - untried * 100

    middle = (untried + enough.units / 100) / 2
    if is_enough(so_far, exam, Points(middle), boundary) {
      enough = Points(middle)
    } else {
      untried = middle + 1
    }
  }

  enough
}

fn is_enough(so_far: Grade, exam: Place, score: Points, boundary: Boundary) -> Bool {
  proved require has_place(so_far.work(), exam)
  claim if succeeds and result { earns_from(so_far.work(), exam, score.units, boundary) }
  claim if succeeds and not result { misses_up_to(so_far.work(), exam, score.units, boundary) }

  // Only the exam's own category needs a new search.
  var category = copy so_far.averages[exam.category].category
  category.items[exam.item].mark = :scored(score)
  var averages = copy so_far.averages
  averages[exam.category] = Average.best(category)
  grade = Grade.from_averages(averages)

  proof one_grade_decides(so_far.work(), exam, score, grade, boundary)
  reaches(grade.percent, boundary)
}

// **A target earns the letter, and one point less doesn't.** It's a whole number or full marks, and
// no whole number below it is enough. With no target, full marks aren't enough.
pub spec fn is_right(target: Points?, work: [Category], exam: Place, boundary: Boundary) -> Bool {
  most = full_marks(work, exam)
  score = target else return misses_up_to(work, exam, most.units, boundary)
  whole_number_below = (score.units.ceil_div(100) - 1) * 100
  score <= most
    and (score.units % 100 == 0 or score == most)
    and earns_from(work, exam, score.units, boundary)
    and misses_up_to(work, exam, score.units - 100, boundary)
    and misses_up_to(work, exam, whole_number_below, boundary)
}

// With a score of at least this many hundredths of a point, the final grade reaches the boundary.
pub spec fn earns_from(work: [Category], exam: Place, hundredths: Int, boundary: Boundary) -> Bool {
  every score: Points, final: Grade {
    if score.units >= hundredths and final.work() == with_score(work, exam, score) {
      final.percent is some(percent) and percent >= boundary
    }
  }
}

// With a score of at most this many, it doesn't.
pub spec fn misses_up_to(
  work: [Category],
  exam: Place,
  hundredths: Int,
  boundary: Boundary,
) -> Bool {
  every score: Points, final: Grade {
    if score.units <= hundredths and final.work() == with_score(work, exam, score) {
      if final.percent is some(percent) { percent < boundary }
    }
  }
}

pub spec fn has_place(work: [Category], place: Place) -> Bool {
  place.category < work.size and place.item < work[place.category].items.size
}

pub spec fn full_marks(work: [Category], exam: Place) -> Points {
  if has_place(work, exam) { work[exam.category].items[exam.item].possible } else { 0 }
}

pub spec fn with_score(work: [Category], exam: Place, score: Points) -> [Category] {
  if not has_place(work, exam) { return work }
  category = work[exam.category]
  taken = Item { ..category.items[exam.item], mark: :scored(score) }
  work.with_item_at(exam.category, Category {
    ..category,
    items: category.items.with_item_at(exam.item, taken),
  })
}
