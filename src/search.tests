// These tests call the real Python.

fn scores(marks: [(Int, Int)], protected: [Int] = []) -> List<Score> {
  List.filled_by(marks.size, id => {
    Score { id, earned: marks[id].0, possible: marks[id].1, is_protected: protected.has(id) }
  })
}

test "the best drop needn't be the lowest percentage" {
  // Without the 20% the average is 70%, and without the 50% it's 83.6%.
  expect Search.best_drops(scores([(2, 10), (50, 100), (90, 100)]), 1) == [1]
}

// This example is from "Dropping Lowest Grades", by Daniel Kane and Jonathan Kane.
test "the best two drops needn't include the best single one" {
  quizzes = scores([(100, 100), (42, 91), (14, 55), (3, 38)])
  expect Search.best_drops(quizzes, 1) == [3]
  expect Search.best_drops(quizzes, 2) == [1, 2]
}

test "a protected score stays, however low" {
  expect Search.best_drops(scores([(0, 10), (5, 10), (10, 10), (10, 10)], protected: [0]), 1) == [1]
}

test "a drop that wouldn't help isn't used" {
  expect Search.best_drops(scores([(5, 10), (9, 10)], protected: [0]), 1) == []
  expect Search.best_drops(scores([(8, 10), (16, 20)]), 1) == []
}

test "the earlier of two equal scores is dropped" {
  expect Search.best_drops(scores([(9, 10), (5, 10), (5, 10)]), 1) == [1]
}

test "one score is left, however large the allowance" {
  expect Search.best_drops(scores([(1, 10), (3, 10), (2, 10)]), 99) == [0, 2]
  expect Search.best_drops(scores([(0, 10), (0, 10)]), 99) == []
  expect Search.best_drops([], 99) == []
}

test "a difference that a float would lose still counts" {
  large = 1 << 60
  expect Search.best_drops(scores([(large, large + 1), (large - 1, large)]), 1) == [1]
}
