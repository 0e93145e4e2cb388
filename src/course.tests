const example: [u8] = embed "../example/course.json"

fn problem_in(source: [u8]) -> Text {
  _ = Course.read(source) catch e { return "{e}" }
  "nothing"
}

// Returns what's wrong with the example once this change is made to it.
fn problem_after(from: Str, to: Str) -> Text { problem_in(example.replace(from, to)) }

test "the example is read, with its defaults" {
  course = Course.read(example)
  expect course.categories.map(category => category.drops) == [1, 1, 0]
  expect course.assignments().filter(each => each.protected).map(each => each.name)
    == ["Lab report"]
  expect course.assignments().filter(each => course.is_remaining_exam(each)).size == 1
  expect course.scale.letters[1] == Letter { name: "B", boundary: 80 }
}

test "a course needn't have a remaining exam" {
  expect problem_after(`"remaining_exam": "Final",`, "") == "nothing"
}

test "a misspelled field is refused" {
  expect problem_after("protected", "protect")
    == `"categories[0].assignments[3]": line 12: protect isn't allowed here. Did you mean protected?`
}

test "a number that's out of range, or would be rounded, is refused" {
  expect problem_after(`"points": 10 `, `"points": 0`)
    == `"categories[0].assignments[0].points": must be more than 0 and at most 1000000`
  expect problem_after(`"points": 10 `, `"points": 1000001`)
    == `"categories[0].assignments[0].points": must be more than 0 and at most 1000000`
  expect problem_after(`"weight": 30`, `"weight": -1`)
    == `"categories[0].weight": must be 0 to 1000000`
  expect problem_after(`"drops": 1`, `"drops": -1`)
    == `"categories[0].drops": must be at least 0, and not too large`
  expect problem_after(`"A": 90`, `"A": 89.995`)
    == `"letters.*, line 34": must have at most 2 digits after the point`
}

// The warm-up is worth 10 points.
fn problem_with_max_score(value: Str) -> Text {
  problem_after(`"Warm-up",`, "\"Warm-up\", \"max_score\": {value},")
}

test "a max_score goes from the assignment's points to 1,000,000" {
  expect problem_with_max_score(each("10", "10.01", "25", "1000000")) == "nothing"
  expect problem_with_max_score(each("9.99", "0", "-1"))
    == "the max_score for Warm-up is below its points"
  expect problem_with_max_score("1000000.01")
    == `"categories[0].assignments[0].max_score": must be at most 1000000`
}

test "a max_score is a number with up to two decimal places" {
  expect problem_with_max_score(each("10.001", "1e30", "null", `"lots"`, "true", "[20]"))
    .starts_with(`"categories[0].assignments[0].max_score": `)

  // As with points, the number may be in quotes.
  expect problem_with_max_score(`"20"`) == "nothing"
  expect problem_with_max_score(`"9"`) == "the max_score for Warm-up is below its points"
}

fn problem_with_zero_counts_as(value: Str) -> Text {
  problem_after(`"weight": 30,`, "\"weight\": 30, \"zero_counts_as\": {value},")
}

test "zero_counts_as is a whole percentage" {
  expect problem_with_zero_counts_as(each("0", "1", "50", "100")) == "nothing"
  expect problem_with_zero_counts_as(each("-1", "101"))
    == `"categories[0].zero_counts_as": must be 0 to 100`
  expect problem_with_zero_counts_as(
    each("50.5", "0.5", "50.0", "1e30", "99999999999999999999", "null", `"50"`, "true")
  ).starts_with(`"categories[0].zero_counts_as": `)
}

test "names have to be there, and to differ" {
  expect problem_after("Motion", " ") == `"categories[0].assignments[1].name": can't be blank`
  expect problem_after("Motion", "QUIZ 1") == `the name "Quiz 1" is used twice`
  expect problem_after("Motion", " warm-UP") == `the name " warm-UP" is used twice`
  expect problem_after("Quizzes", "Exams") == "the name Exams is used twice"
  expect problem_after(`"B": 80`, `"A": 80`) == `"letters.*, line 34": appears twice`
}

test "a name that can't be seen is blank" {
  name = each("\u{a0}", "\u{200b}", " \u{feff}\u{2060}")
  expect problem_after("Motion", name) == `"categories[0].assignments[1].name": can't be blank`
  expect problem_after(`"B"`, "\"{name}\"") == problem_after(`"B"`, `" "`)
  expect problem_after(`"B"`, `" "`).ends_with("can't be blank")
}

test "a letter can't have two boundaries, however it's typed" {
  expect problem_after(`"B": 80`, `"C ": 80`) == "the name C is used twice"
  expect problem_after(`"B": 80`, `"a": 80`) == "the name a is used twice"
  expect problem_after(`"B": 80`, `"A-": 80`) == "nothing"
}

test "the remaining exam has to be an assignment" {
  expect problem_after(`_exam": "Final"`, `_exam": "Finale"`)
    == "the remaining exam, Finale, isn't one of the assignments"
}

test "every grade has to have just one letter" {
  expect problem_after(`"B": 80`, `"B": 90.0`) == "the letters A and B have the same boundary"
  expect problem_after(`"F": 0`, `"F": 50`)
    == "one letter has to begin at 0, so that every grade has a letter"
}

fn problem_with_letters(letters: Str) -> Text {
  source = `
    {"name": "Art", "letters": {LETTERS}, "categories": [
      {"name": "All", "weight": 1, "assignments": [{"name": "Sketch", "points": 1}]}]}
    `
  problem_in(source.replace("LETTERS", letters))
}

test "the boundaries have to fall or rise, even if the letters are in alphabetical order" {
  expect problem_with_letters(`"B+": 87, "B": 83, "B-": 80, "F": 0`) == "nothing"
  expect problem_with_letters(`"F": 0, "B-": 80, "B": 83, "B+": 87`) == "nothing"
  expect problem_with_letters(`"A": 90, "B": 83, "B+": 87, "B-": 80, "F": 0`)
    .starts_with(`the letters A, B and "B+" are out of order`)
  expect problem_with_letters(`"A": 90, "B": 80, "C": 70, "F": 0, "D": 60`)
    .starts_with("the letters C, F and D are out of order")
}

test "the other mistakes in the letters come before their order" {
  expect problem_with_letters(`"A": 75, "B": 80, "F": 0, "a": 95`) == "the name a is used twice"
  expect problem_with_letters(`"A": 75, "B": 80, "F": 0, "D": 75`)
    == "the letters A and D have the same boundary"
  expect problem_with_letters(`"A": 75, "B": 80, "F": 50`)
    == "one letter has to begin at 0, so that every grade has a letter"
}

test "with two or more letters, some boundary is above 1 and at most 100" {
  expect problem_with_letters(`"P": 0`) == "nothing"
  expect problem_with_letters("\"P\": {each("1.01", "60", "100")}, \"F\": 0") == "nothing"
  expect problem_with_letters(`"A+": 105, "A": 90, "D": 0.5, "F": 0`) == "nothing"
  expect problem_with_letters(
    each(`"P": 1, "F": 0`, `"F": 0, "P": 100.01`, `"A": 450, "B": 0.8, "F": 0`)
  ).starts_with("boundaries are percentages")
}

test "the other mistakes in the letters come before their scale" {
  expect problem_with_letters(`"A": 0.9, "a": 0.8, "F": 0`) == "the name a is used twice"
  expect problem_with_letters(`"A": 0.9, "B": 0.9, "F": 0`)
    == "the letters A and B have the same boundary"
  expect problem_with_letters(each(`"A": 450, "B": 400`, `"P": 0.5`, ""))
    == "one letter has to begin at 0, so that every grade has a letter"
  expect problem_with_letters(`"A": 0.75, "B": 0.8, "F": 0`)
    .starts_with("the letters A, B and F are out of order")
}

test "a category's name comes before an assignment's, and a max_score before the letters" {
  expect problem_in(example.replace("Quizzes", "Exams").replace("Energy", "Motion"))
    == "the name Exams is used twice"
  low_max_score = example.replace(`"Warm-up",`, `"Warm-up", "max_score": 9,`)
  expect problem_in(low_max_score.replace(`"B": 80`, `"a": 80`))
    == "the max_score for Warm-up is below its points"
}

test "something has to count" {
  expect Course.read(`{"name": "Art", "categories": [], "letters": {"P": 0}}`) fails :no_weight

  // One category has the weight, and another the assignments.
  expect Course.read(`
    {"name": "Art", "letters": {"P": 0}, "categories": [
      {"name": "Empty", "weight": 1, "assignments": []},
      {"name": "Practice", "weight": 0, "assignments": [{"name": "Sketch", "points": 1}]}]}
    `) fails :no_weight
}
