import ./priorities { Preset }
import ./tokens { scan }

fn watched(text: Str, preset: Preset = :standard) -> List<Text> {
  write(text, Lesson(scan(text), preset.priorities())).split('\n').list().map(line => Text(line))
}

test "the working is whole, whichever step is showing" {
  var lesson = Lesson(scan("1 + 2 * 3"), Preset.standard.priorities())
  lesson.go_to(each(0..=8))
  expect write("1 + 2 * 3", lesson) == """
    Expression: 1 + 2 * 3
    Priorities: 6 ^ right; 5 neg left; 4 * / % left; 2 + - left
    1. Plant 1 as a tree | stack: (empty) | trees: 1
    2. Push + | stack: + | trees: 1
    3. Plant 2 as a tree | stack: + | trees: 1 2
    4. Push * | stack: + * | trees: 1 2
    5. Plant 3 as a tree | stack: + * | trees: 1 2 3
    6. Pop * and join two trees | stack: + | trees: 1 2 3 *
    7. Pop + and join two trees | stack: (empty) | trees: 1 2 3 * +
    8. Finish | stack: (empty) | trees: 1 2 3 * +
    Bracketed: (1 + (2 * 3))
    Postfix: 1 2 3 * +
    Value: 7
    """
}

test "malformed input ends with the Stop's reason" {
  found = watched("(1 + 2")
  expect found.size == 9 and found[2] == "1. Push ( | stack: ( | trees: (empty)"
  expect found[7..] == [
    "6. Stop at the end | stack: ( | trees: 1 2 +",
    "Stopped: ( is still on the stack, and no ) came to close it.",
  ]
}

test "the expression is as typed, and the steps spell operators as the table does" {
  found = watched("max(1, −2)×pi")
  expect found.size == 16 and found[0] == "Expression: max(1, −2)×pi"
  expect found[5] == "4. Push - as neg | stack: max( neg | trees: 1"
  expect found[9] == "8. Push * | stack: * | trees: 1 2 neg max:2"
  expect found[13..]
    == ["Bracketed: (max(1, (-2)) * pi)", "Postfix: 1 2 neg max:2 pi *", "Value: ≈ 3.141593"]
}

test "a long name is whole" {
  name = "a_rather_long_name_indeed"
  found = watched("{name} / 2")
  expect found[2] == "1. Plant {name} as a tree | stack: (empty) | trees: {name}"
  expect found.last() == "Value: None, since {name} is unknown."
}

test "typed spaces and backticks stay in the expression" {
  found = watched("  1  ` ")
  expect found[0] == "Expression:   1  ` "
  expect found[3] == "2. Stop at the backtick | stack: (empty) | trees: 1"
}

test "a pasted line break doesn't split the expression's line" {
  blank = each("\u{b}", "\u{c}", "\u{85}", "\u{2028}", "\u{2029}")
  expect watched("1{blank}{blank}+ 2") == watched("1  + 2")
}

fn levels_of(preset: Preset) -> Text { watched("1", preset: preset)[1] }

test levels_of {
  :spreadsheet => "Priorities: 6 neg left; 5 ^ left; 4 * / % left; 2 + - left"
  :leftward    => "Priorities: 5 neg left; 4 + - * / % ^ left"
  :rightward   => "Priorities: 4 + - * / % ^ neg right"
}

test "the top and the bottom level are given when they're in use" {
  expect priorities_line(
    Preset.rightward.priorities().moved(:negate, 1).moved(:add, 7).regrouped(7)
  ) == "Priorities: 7 + left; 4 - * / % ^ right; 1 neg right"
}
