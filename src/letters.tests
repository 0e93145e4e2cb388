const unsorted: List<Letter> = [
  Letter { name: "B", boundary: 79.5 },
  Letter { name: "A", boundary: 90 },
  Letter { name: "F", boundary: 0 },
]

fn name_for(percent: Percent) -> Text? { letter_for(unsorted, percent).map(letter => letter.name) }

fn names_above(percent: Percent?) -> Text {
  letters_above(unsorted, percent).map(letter => letter.name).join(" ")
}

test "a letter begins exactly at its boundary" {
  expect name_for(0) == "F" and name_for(79.49) == "F"
  expect name_for(79.5) == "B" and name_for(89.99) == "B"
  expect name_for(90) == "A" and name_for(120) == "A"
}

test "the higher letters come nearest first" {
  expect names_above(none) == "F B A"
  expect names_above(79.49) == "B A"
  expect names_above(79.5) == "A"
  expect names_above(90) == ""
}
