import ./letters { Letter }
import ./samples { category, item, scored }
import ./work { Category, Student }

// Gives this name to everything that can have one, which prints it in eight places.
fn lines_with(name: Str) -> List<Text> {
  items = [scored(8, 10), Item { ..item(:pending, 10), name }]
  student = Student { name, work: [Category { ..category(items), name }] }
  letters = [
    Letter { name: "F", boundary: 0 },
    Letter { name: "Pass", boundary: 60 },
    Letter { name, boundary: 80 },
  ]
  render(Statement.of(student, letters), name).lines().map(line => Text(line))
}

fn expect_one_spelling(char: Char) {
  shown = if char.is_unsafe_to_print() { "x\u{fffd}y" } else { "x{char}y" }
  lines = lines_with("x{char}y")
  expect lines.sum(line => line.count(shown)) == 8

  // The scores are aligned right, so both rows of a table end in the same column.
  widths = lines.filter(line => line.starts_with("  ")).map(line => unicode.display_width(line))
  expect widths.size == 4 and widths[0] == widths[1] and widths[2] == widths[3]
}

test "a name is printed in one way, and lined up, whatever character is in it" (char: Char) {
  expect_one_spelling(char)
}

// Those are too rare to be drawn.
test "so is one with any control, format or space character" {
  for kind in ["Cc", "Cf", "Z"] {
    ranges = unicode.category_ranges(kind) else panic("Unicode has that category")
    for range in ranges.chunks(2) {
      for code in range[0]..=range[1] {
        expect_one_spelling(Char.of(u32(code)) else panic("it's a character"))
      }
    }
  }
}
