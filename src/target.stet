// What a student needs on the work that's still to come.
//
// Those scores can change which drops are best, and may themselves be dropped, so there's no
// formula. But a higher score never gives a lower grade, so a binary search finds the target.
import ./average { Average }
import ./fairness
import ./grade { Grade, Percent }
import ./letters { Boundary, reaches }
import ./work { Category, Item, Points, Possible, WholePercent, share_of }

part proofs/target

// A score for each assignment to come.
pub type Target = points(Points) | percent(WholePercent)

fn Target.score(self, possible: Possible) -> Points {
  claim is_at_least(result, possible, self) and is_at_most(result, possible, self)

  match self {
    :points(points) => points
    :percent(percent) => share_of(possible, percent)
  }
}

pub fn find_pending(work: [Category]) -> List<Item> {
  claim every category in work, item in category.items {
    if item.mark is :pending { result.has(item) }
  }

  claim every item in result {
    item.mark is :pending and any category in work { category.items.has(item) }
  }

  claim result.size == work.sum(category => category.items.count(item => item.mark is :pending))

  work.flat_map(category => category.items.filter(item => item.mark is :pending))
}

// Returns the final grade of a student who scores just the target on all that's to come.
pub fn final_grade(so_far: Grade, target: Target) -> Grade {
  claim if succeeds { scores_exactly(so_far.work(), result.work(), target) }
  claim if succeeds { is_grade_for(result.percent, so_far.work(), target) }

  // Only a category with work to come needs a new search.
  grade = Grade.from_averages(so_far.averages.map(average => {
    if average.category.items.all(item => item.mark != :pending) { return average }
    Average.best(with_scores(average.category, target))
  }))

  proof all_are_scored(so_far.work(), grade.work(), target)
  proof one_grade_decides(so_far.work(), target, grade)
  grade
}

fn with_scores(take category: Category, target: Target) -> Category {
  claim is_scored_at(old category, result, target)

  for edit item in category.items {
    if item.mark is :pending { item.mark = :scored(target.score(item.possible)) }
  }

  category
}

// Returns the lowest target that reaches the boundary, or none if full marks aren't enough.
pub fn score_needed(so_far: Grade, to_come: [Item], boundary: Boundary) -> Target? {
  proved require has_all_pending(to_come, so_far.work())
  claim if succeeds { is_lowest_target(result, so_far.work(), to_come, boundary) }

  var enough = last_step(to_come)
  if not is_enough(so_far, target_at(to_come, enough), boundary) { return none }

  var untried = 0
  while untried < enough {
    // `enough` always earns the letter, and every step below `untried` is too little.
    invariant earns_from(so_far.work(), target_at(to_come, enough), boundary)
    invariant untried == 0 or misses_up_to(so_far.work(), target_at(to_come, untried - 1), boundary)
    decreases enough - untried

    middle = (untried + enough) / 2
    if is_enough(so_far, target_at(to_come, middle), boundary) {
      enough = middle
    } else {
      untried = middle + 1
    }
  }

  target_at(to_come, enough)
}

// Targets go up in steps, of a point for one assignment and a percent for several. The last step is
// full marks, even if they aren't a whole number.
fn target_at(to_come: [Item], step: Int) -> Target {
  require 0 <= step <= last_step(to_come)

  [only] = to_come else return :percent(step)
  :points(if step == last_step(to_come) { only.possible } else { Points(step) })
}

fn last_step(to_come: [Item]) -> Int {
  if to_come is [only] { only.possible.units.ceil_div(100) } else { 100 }
}

fn is_enough(so_far: Grade, target: Target, boundary: Boundary) -> Bool {
  claim if succeeds and result { earns_from(so_far.work(), target, boundary) }
  claim if succeeds and not result { misses_up_to(so_far.work(), target, boundary) }

  reaches(final_grade(so_far, target).percent, boundary)
}

// **A target earns the letter, and one point or one percent less doesn't.** For one assignment,
// it's a whole number of points or full marks, and no whole number below it is enough. With no
// target, full marks aren't enough.
pub spec fn is_lowest_target(
  needed: Target?,
  work: [Category],
  to_come: [Item],
  boundary: Boundary,
) -> Bool {
  target = needed else return misses_up_to(work, :percent(100), boundary)
  earns_from(work, target, boundary) and match target {
    :points(score) => to_come is [only]
      and score <= only.possible
      and (score.units % 100 == 0 or score == only.possible)
      and every lower: Points {
        if lower.units <= score.units - 100 or (lower < score and lower.units % 100 == 0) {
          misses_up_to(work, :points(lower), boundary)
        }
      }
    :percent(percent) =>
      to_come.size != 1 and (percent == 0 or misses_up_to(work, :percent(percent - 1), boundary))
  }
}

// With at least the target on each assignment to come, the final grade reaches the boundary.
pub spec fn earns_from(work: [Category], target: Target, boundary: Boundary) -> Bool {
  every final: Grade {
    if scores_at_least(work, final.work(), target) {
      final.percent is some(percent) and percent >= boundary
    }
  }
}

// With at most the target on each, it doesn't.
pub spec fn misses_up_to(work: [Category], target: Target, boundary: Boundary) -> Bool {
  every final: Grade {
    if scores_at_most(work, final.work(), target) and final.percent is some(percent) {
      percent < boundary
    }
  }
}

// **Any scores from 0 to full marks give a final grade between these two.** Zeros give just the
// first, and full marks the second.
pub spec fn is_range_of(lowest: Percent?, highest: Percent?, work: [Category]) -> Bool {
  every final: Grade {
    if scores_at_most(work, final.work(), :percent(100)) {
      is_grade_at_most(lowest, final.percent)
        and is_grade_at_most(final.percent, highest)
        and (if scores_at_most(work, final.work(), :points(0)) { final.percent == lowest })
        and if scores_at_least(work, final.work(), :percent(100)) { final.percent == highest }
    }
  }
}

// Scores of at least the target give at least this grade, and those of at most the target at most
// it.
pub spec fn is_grade_for(percent: Percent?, work: [Category], target: Target) -> Bool {
  every final: Grade {
    (if scores_at_least(work, final.work(), target) { is_grade_at_most(percent, final.percent) })
      and if scores_at_most(work, final.work(), target) { is_grade_at_most(final.percent, percent) }
  }
}

// The first grade is no higher than the second, or else neither exists.
pub spec fn is_grade_at_most(first: Percent?, second: Percent?) -> Bool {
  if first is some(low) and second is some(high) { low <= high } else { first == second }
}

pub spec fn has_all_pending(to_come: [Item], work: [Category]) -> Bool {
  every category in work, item in category.items {
    if item.mark is :pending { to_come.has(item) }
  }
}

// All that was to come has been scored, and nothing else has changed.
pub spec fn is_finished(work: [Category], final: [Category]) -> Bool {
  work.size == final.size and every c, category in work { is_category_finished(category, final[c]) }
}

spec fn is_category_finished(category: Category, final: Category) -> Bool {
  fairness.have_same_rules(category, final)
    and final.items.size == category.items.size
    and every i, item in category.items {
      done = final.items[i]
      done.possible == item.possible
        and done.floor == item.floor
        and done.is_protected == item.is_protected
        and if item.mark is :pending { done.mark is :scored(_) } else { done.mark == item.mark }
    }
}

pub spec fn scores_at_least(work: [Category], final: [Category], target: Target) -> Bool {
  is_finished(work, final) and every c, category in work, i, item in category.items {
    if item.mark is :pending and final[c].items[i].mark is :scored(score) {
      is_at_least(score, item.possible, target)
    }
  }
}

pub spec fn scores_at_most(work: [Category], final: [Category], target: Target) -> Bool {
  is_finished(work, final) and every c, category in work, i, item in category.items {
    if item.mark is :pending and final[c].items[i].mark is :scored(score) {
      is_at_most(score, item.possible, target)
    }
  }
}

pub spec fn scores_exactly(work: [Category], final: [Category], target: Target) -> Bool {
  scores_at_least(work, final, target) and scores_at_most(work, final, target)
}

spec fn is_at_least(score: Points, possible: Possible, target: Target) -> Bool {
  match target {
    :points(points) => score >= points
    :percent(percent) => score.units * 100 >= percent * possible.units
  }
}

// A percentage's score is rounded up, so it's the last from which a hundredth less falls short.
spec fn is_at_most(score: Points, possible: Possible, target: Target) -> Bool {
  match target {
    :points(points) => score <= points
    :percent(percent) => (score.units - 1) * 100 < percent * possible.units
  }
}
