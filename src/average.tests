import ./model { Ratio }
import ./samples { SmallCategory, category, item, protected, scored }

fn Average.ratio(self) -> Ratio { Ratio { top: @earned, bottom: @possible } }

test "excused and pending work is left out, and uses no drop" {
  items = [item(:excused, 50), scored(3, 10), item(:pending, 50), scored(8.5, 10)]
  average = Average.best(category(items, allowance: 1))
  expect average.dropped == [false, true, false, false]
  expect (average.earned, average.possible) == (850, 1000)
}

test "the average is the best of all the choices" (small: SmallCategory) {
  average = Average.best(small.category())
  if model.best_average(small.category()) is some(best) {
    expect average.possible > 0 and average.ratio().equals(best)
  } else {
    expect average.possible == 0
  }
}

// The check is proved to refuse wrong answers. This also shows that it accepts all the right ones.
test "the check accepts just the best choices" (small: SmallCategory) {
  work = small.category()
  best = model.best_average(work) else return
  for drops in model.subsets(work.items.size) {
    is_best = model.average_without(work, drops) is some(average) and average.equals(best)
    dropped = List.filled_by(work.items.size, i => drops.has(i))
    expect (Average.checked(work, dropped) is not none) == is_best
  }
}

test "a wrong answer from Python is refused" {
  items = [scored(2, 10), scored(50, 100), scored(90, 100), protected(scored(0, 100))]
  wrong_answers: List<List<Int>> = [[], [1], [3], [0, 1], [4], [-1]]
  Search.best_drops.answer_next(wrong_answers[each(0..wrong_answers.size)])
  expect Average.best(category(items, allowance: 1)) fails WrongDrops {}
}

test "the largest scores don't overflow" {
  items = List.filled(5000, scored(1_000_000, 1_000_000)) + [scored(999_999.99, 1_000_000)]
  average = Average.best(category(items, allowance: 2500))
  expect average.earned == average.possible and average.dropped.count(is_dropped => is_dropped) == 1
}
