// How names are matched and printed, and which ones are refused.
import server/scenarios { CommandResult }
import ./helpers { example_course, example_scores, example_statements, failure, run, run_with_rows }

const line_break = "the student's name has a line break in it, so look for a stray quote"

test "names are matched whatever their spaces, and printed as written" with scenarios {
  poetry = `
    {"name": "Poetry", "categories": [{"name": "All", "weight": 1, "assignments": [
      {"name": "Long essay", "points": 10}, {"name": "Final exam", "points": 10}]}],
    "remaining_exam": "final  exam", "letters": {"Pass": 60, "Fail": 0}}
    `
  scores = "Student,Long\u{a0}essay\nBen Ruiz,9\nAda \u{a0}Okafor,8\n"
  stdout = """
    Ada \u{a0}Okafor, Poetry
    Grade so far: 80.00% (Pass)

    All (weight 1): 8 of 10, 80.00%
      Long essay  8 of 10
      Final exam  to come

    Final grade with 0 on all that's to come: 40.00% (Fail)
    Final grade with full marks on it: 90.00% (Pass)

    Score needed on Final exam:
      Pass  4 of 10

    """
  expect run(poetry, scores, "--student 'ada okafor'") == CommandResult { stdout }
}

test "a name without its space is another name, and a letter may begin above 100" with scenarios {
  drama = `
    {"name": "Drama", "categories": [{"name": "All", "weight": 1, "assignments": [
      {"name": "Long essay", "points": 10}, {"name": "Final", "points": 10}]}],
    "remaining_exam": "Final", "letters": {"F": 0, "B": 80, "A": 90, "A+": 105}}
    `
  scores = "\"Student\nname\",Long essay,Final\n\"Okafor, Ada\n\",11,10\nAda Li,8,9\nAdaLi,7,8\n"
  stdout = """
    Okafor, Ada, Drama
    Grade: 105.00% (A+)

    All (weight 1): 21 of 20, 105.00%
      Long essay  11 of 10  extra credit
      Final       10 of 10

    ------------------------------------------------------------

    Ada Li, Drama
    Grade: 85.00% (B)

    All (weight 1): 17 of 20, 85.00%
      Long essay  8 of 10
      Final       9 of 10

    ------------------------------------------------------------

    AdaLi, Drama
    Grade: 75.00% (F)

    All (weight 1): 15 of 20, 75.00%
      Long essay  7 of 10
      Final       8 of 10

    """
  expect run(drama, scores) == CommandResult { stdout }
}

test "a second row for a student is refused, however the name is spaced" with scenarios {
  gap = each("  ", "\u{a0}")
  result = run(example_course, example_scores + "Ada{gap}Okafor,2,50,90,45,17,excused,90,\n")
  expect result.exit_code == 1 and result.stdout == ""
  expect result.stderr.starts_with("gradebook: scores.csv: line 5: there are two rows for \"Ada")
}

test "two stray quotes can't swallow a student, whoever was asked for" with scenarios {
  scores = example_scores.replace("Ada", "\"Ada").replace("Ruiz", "Ruiz\"")
  expect run(example_course, scores, each("", "--student 'Chen Wei'"))
    == failure("scores.csv: line 2: {line_break}")
}

test "a line break in a name is reported where its row starts" with scenarios {
  name = "Bo{each("\n", "\r", "\r\n", " \n\n ")}Li"
  expect run_with_rows("\"Ann\n\",1,1,1,1,1,1,1,\n\n\"{name}\",1,1,1,1,1,1,1,")
    == failure("scores.csv: line 5: {line_break}")
}

test "a name can't forge a line of the statement" with scenarios {
  expect run_with_rows("\"Ann\nGrade: 100.00% (A)\",0,0,0,0,0,0,0,0")
    == failure("scores.csv: line 2: {line_break}")

  // These don't end a line of the sheet, but may on a screen.
  gap = each("\u{b}", "\u{c}", "\u{85}", "\u{2028}", "\u{2029}")
  output = run_with_rows("Ann{gap}Grade: 100.00% (A),0,0,0,0,0,0,0,0").stdout
  expect output.starts_with("Ann\u{fffd}Grade: 100.00% (A), Physics 101\nGrade: 0.00% (F)\n")
}

test "nor can a name in the course" with scenarios {
  name = each("Physics 101", "Homework", "Motion", "Final", "C", "B")
  course = example_course.replace("\"{name}\"", `"x\ny\u001b"`)
  scores: Text = match name {
    "Motion" | "Final" => example_scores.replace(name, "\"x\ny\u{1b}\"")
    else => example_scores
  }

  output = run(course, scores).stdout
  expect output.contains("x\u{fffd}y\u{fffd}") and not output.contains("\u{1b}")
  expect output.lines().size == example_statements.lines().size
}

test "a mark of text direction is printed as U+FFFD in the tables too" with scenarios {
  journalism = `
    {"name": "Journalism", "categories": [{"name": "All", "weight": 1, "assignments": [
      {"name": "Long essay", "points": 10}, {"name": "Fi\u200enal", "points": 10}]}],
    "remaining_exam": "Fi\u200enal", "letters": {"Merit\u061c": 85, "Pa\u200fss": 60, "Fail": 0}}
    `
  stdout = """
    Ada, Journalism
    Grade so far: 80.00% (Pa\u{fffd}ss)

    All (weight 1): 8 of 10, 80.00%
      Long essay  8 of 10
      Fi\u{fffd}nal      to come

    Final grade with 0 on all that's to come: 40.00% (Fail)
    Final grade with full marks on it: 90.00% (Merit\u{fffd})

    Score needed on Fi\u{fffd}nal:
      Pa\u{fffd}ss   4 of 10
      Merit\u{fffd}  9 of 10

    """
  expect run(journalism, "Student,Long essay\nAda,8\n") == CommandResult { stdout }
}
