// Writes a statement as plain text.
import big { Integer }
import printf
import unicode
import ./average { Average }
import ./grade { percent_of }
import ./statement { Outlook, Standing, Statement }
import ./work { Item, Number, short }

pub fn render(statement: Statement, course_name: Str) -> Text {
  claim result.size > 0

  label = if statement.outlook is none { "Grade" } else { "Grade so far" }
  var lines: List<Text> = [
    "{statement.student}, {course_name}",
    grade_line(label, statement.so_far),
  ]
  for average in statement.so_far.grade.averages { lines.append(category_lines(average)) }
  if statement.outlook is some(outlook) { lines.append(outlook_lines(outlook)) }

  // Names come from the files, and mustn't start a line of their own or control the terminal.
  lines.map(line => printf.replace_control_chars(line) + "\n").join("")
}

fn grade_line(label: Str, standing: Standing) -> Text {
  claim never panics

  percent = standing.grade.percent else return "{label}: none, as no work counts"
  letter = standing.letter else panic("a Standing with a grade has a letter")
  "{label}: {percent}% ({letter.name})"
}

fn category_lines(average: Average) -> List<Text> {
  category = average.category
  heading = "{category.name} (weight {short(category.weight)}): {summary(average)}"
  rows = List.filled_by(category.items.size, i => item_row(category.items[i], average.dropped[i]))
  [Text(""), heading] + indented_table(rows, [:left, :right])
}

fn summary(average: Average) -> Text {
  if average.possible == 0 { return "no scores, so it's left out" }
  percent = percent_of(Integer.from_int(average.earned), Integer.from_int(average.possible))
  "{short(Number.units(average.earned))} of {short(Number.units(average.possible))}, {percent}%"
}

fn item_row(item: Item, is_dropped: Bool) -> List<Text> {
  var notes = List<Text>()
  if is_dropped { notes.push("dropped") }
  if item.is_protected { notes.push("protected") }
  if item.mark is :scored(points) {
    counted = item.counts_as(points)
    if counted != points and not is_dropped { notes.push("counts as {short(counted)}") }
    if points > item.possible { notes.push("extra credit") }
  }

  mark: Text = match item.mark {
    :scored(points) => "{short(points)} of {short(item.possible)}"
    :excused => "excused"
    :pending => "to come"
  }

  [item.name, mark, notes.join(", ")]
}

fn outlook_lines(outlook: Outlook) -> List<Text> {
  lowest = grade_line("Final grade with 0 on all that's to come", outlook.with_zeros)
  highest = grade_line("Final grade with full marks on it", outlook.with_full_marks)
  [Text(""), lowest, highest] + goal_lines(outlook)
}

fn goal_lines(outlook: Outlook) -> List<Text> {
  if outlook.goals.is_empty() { return ["", "There's no higher letter."] }
  subject: Text = match outlook.to_come {
    [only] => only.name
    else => "each of the {outlook.to_come.size} assignments to come"
  }

  rows = outlook.goals.map(goal => {
    needed: Text = match goal.score {
      some(:points(score)) => "{short(score)} of {short(outlook.to_come[0].possible)}"
      some(:percent(percent)) => "{percent}%"
      none => "out of reach"
    }

    row: List<Text> = [goal.letter.name, needed]
    row
  })

  [Text(""), "Score needed on {subject}:"] + indented_table(rows, [:left, :right])
}

fn indented_table(rows: [List<Text>], alignments: [unicode.Align]) -> List<Text> {
  // Left to itself, format_table would leave out some direction marks that other lines replace.
  shown = rows.map(row => row.map(cell => printf.replace_control_chars(cell)))
  unicode.format_table(shown, alignments).lines().map(line => "  {line.trim_end()}")
}
