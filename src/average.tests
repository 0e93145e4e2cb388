import ./model { Ratio }
import ./samples { SmallCategory, category, floored, item, protected, scored }

fn Average.ratio(self) -> Ratio { Ratio { top: @earned, bottom: @possible } }

test "excused and pending work is left out, and uses no drop" {
  items = [item(:excused, 50), scored(3, 10), item(:pending, 50), scored(8.5, 10)]
  average = Average.best(category(items, allowance: 1))
  expect average.dropped == [false, true, false, false]
  expect (average.earned, average.possible) == (850, 1000)
}

test "a score below the floor counts as the floor, and any other as itself" {
  for (score, counted) in [(0, 5000), (1, 5000), (4999, 5000), (5000, 5000), (5001, 5001)] {
    expect Average.best(category([floored(scored(Points.units(score), 100), 50)])).earned == counted
  }
}

test "a floor gives nothing for work that's excused or to come" {
  items = [floored(item(each(:excused, :pending), 100), 50), scored(9, 10)]
  average = Average.best(category(items))
  expect (average.earned, average.possible) == (900, 1000)
}

test "the drops go by what a zero counts as" {
  others: List<Item> = [scored(30, 50), scored(95, 100)]
  expect Average.best(category([scored(0, 30)] + others, allowance: 1)).dropped
    == [true, false, false]
  expect Average.best(category([floored(scored(0, 30), 15)] + others, allowance: 1)).dropped
    == [false, true, false]
}

test "the average is the best of all the choices" (small: SmallCategory) {
  average = Average.best(small.category())
  if model.best_average(small.category()) is some(best) {
    expect average.possible > 0 and average.ratio().equals(best)
  } else {
    expect average.possible == 0
  }
}

// The check is proved to refuse wrong answers. This also shows that there's just one right answer,
// that Python finds it, and that the check accepts it.
fn expect_only_the_right_drops(work: Category) {
  choices = model.right_choices(work)
  expect choices.size == 1
  for drops in model.subsets(work.items.size) {
    dropped = List.filled_by(work.items.size, i => drops.has(i))
    expect (Average.checked(work, dropped) is not none) == (drops == choices[0])
  }

  expect Average.best(work).dropped == List.filled_by(work.items.size, i => choices[0].has(i))
}

test "the check accepts just the right choice" (small: SmallCategory) {
  expect_only_the_right_drops(small.category())
}

// Against an average of 50%, 0 of 2 and 1 of 4 are each a point short, and 1 of 2 is level.
test "every way for four scores to tie" {
  kinds = [scored(0, 2), scored(1, 4), scored(1, 2), scored(2, 2), protected(scored(0, 2))]
  allowance = each(1..=3)
  for n in 0..kinds.size.pow(4) {
    items = List.filled_by(4, i => kinds[n / kinds.size.pow(i) % kinds.size])
    expect_only_the_right_drops(category(items, allowance))
  }
}

test "an answer that gives the best average is still refused if it breaks a tie wrongly" {
  Search.best_drops.answer_next([2])
  expect Average.best(
    category([scored(9, 10), scored(5, 10), scored(5, 10)], allowance: 1)
  ) fails WrongDrops {}
  Search.best_drops.answer_next([0])
  expect Average.best(category([scored(8, 10), scored(16, 20)], allowance: 1)) fails WrongDrops {}
}

test "a wrong answer from Python is refused" {
  items = [scored(2, 10), scored(50, 100), scored(90, 100), protected(scored(0, 100))]
  wrong_answers: List<List<Int>> = [[], [1], [3], [0, 1], [4], [-1]]
  Search.best_drops.answer_next(wrong_answers[each(0..wrong_answers.size)])
  expect Average.best(category(items, allowance: 1)) fails WrongDrops {}
}

test "the largest scores don't overflow" {
  items = List.filled(5000, scored(1_000_000, 1_000_000)) + [scored(999_999.99, 1_000_000)]
  average = Average.best(category(items, allowance: 2500))
  expect average.earned == average.possible and average.dropped.count(is_dropped => is_dropped) == 1
}
