// SPEC.md's rules, worked out in the slowest and most obvious way. This calls none of the program.
import ./work { Category, Item, Points }

pub data Ratio { top: i128, bottom: i128 }

pub fn Ratio.is_below(self, other: Ratio) -> Bool { @top * other.bottom < other.top * @bottom }

pub fn Ratio.equals(self, other: Ratio) -> Bool { @top * other.bottom == other.top * @bottom }

// Returns the score that the teacher would otherwise have had to type in, in hundredths.
pub fn typed_in(item: Item, points: Points) -> Int {
  if points == 0 or points < item.floor { item.floor.units } else { points.units }
}

// Returns the average that these drops leave, or none if they aren't allowed or leave nothing.
pub fn average_without(category: Category, drops: [Int]) -> Ratio? {
  if drops.size > category.allowance { return none }
  var sum = Ratio { top: 0, bottom: 0 }
  for i, item in category.items {
    if drops.has(i) {
      if item.is_protected or item.mark is not :scored(_) { return none }
    } else if item.mark is :scored(points) {
      sum.top += typed_in(item, points)
      sum.bottom += item.possible.units
    }
  }

  if sum.bottom == 0 { none } else { sum }
}

pub fn subsets(size: Size) -> List<List<Int>> {
  var all: List<List<Int>> = [[]]
  for i in 0..size { all.append(all.map(subset => subset + [i])) }
  all
}

pub fn best_average(category: Category) -> Ratio? {
  var best: Ratio? = none
  for drops in subsets(category.items.size) {
    average = average_without(category, drops) else continue
    if best is some(so_far) and not so_far.is_below(average) { continue }
    best = average
  }

  best
}

// Returns each best choice that also keeps to README.md: only a score below the average is
// dropped, and of two that fall equally short, the first.
pub fn right_choices(category: Category) -> List<List<Int>> {
  best = best_average(category) else return [[]]
  shortfalls = category.items.map(item => {
    if item.mark is :scored(points) and not item.is_protected {
      best.top * item.possible.units - best.bottom * typed_in(item, points)
    } else {
      i128(0)
    }
  })

  subsets(category.items.size).filter(drops => {
    average_without(category, drops) is some(average) and average.equals(best) and drops.all(i => {
      shortfalls[i] > 0
        and shortfalls[..i].count(earlier => earlier == shortfalls[i])
          == drops.count(j => j < i and shortfalls[j] == shortfalls[i])
    })
  })
}

// Returns the exact grade as a percentage.
pub fn exact_grade(work: [Category]) -> Ratio? {
  var sum = Ratio { top: 0, bottom: 1 }, weights = 0
  for category in work {
    average = best_average(category) else continue
    sum = Ratio {
      top: sum.top * average.bottom + average.top * category.weight.units * sum.bottom,
      bottom: sum.bottom * average.bottom,
    }

    weights += category.weight.units
  }

  if weights == 0 { none } else { Ratio { top: 100 * sum.top, bottom: sum.bottom * weights } }
}

// Returns the work with this percentage, rounded up to a hundredth, on each assignment to come.
pub fn finished(take work: List<Category>, percent: Int) -> List<Category> {
  for edit category in work {
    for edit item in category.items {
      if item.mark != :pending { continue }
      item.mark = :scored(Points.units((item.possible.units * percent + 99) / 100))
    }
  }

  work
}
