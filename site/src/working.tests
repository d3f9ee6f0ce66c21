import ./choices { Choice }
import ./helpers { lesson_on }
import ./model { FewGrowths, grown, model_reading }
import ./priorities { Operator, Preset }

fn copied(text: Str, lesson: Lesson) -> List<Text> {
  write(text, lesson).split('\n').list().map(line => Text(line))
}

fn copied_in_watch(text: Str) -> List<Text> { copied(text, lesson_on(text)) }

// Any word that isn't a choice is Show me.
fn after_answers(text: Str, answers: Str) -> Lesson {
  var lesson = lesson_on(text, mode: :practise)
  for word in answers.words() {
    lesson.answer(if Choice.from_name(word) is some(choice) { :choose(choice) } else { :show_me })
  }

  lesson
}

test "the working is whole, whichever step is showing" {
  var lesson = lesson_on("1 + 2 * 3")
  lesson.go_to(each(0..=8))
  expect write("1 + 2 * 3", lesson) == """
    Expression: 1 + 2 * 3
    Priorities: 6 ^ right; 5 neg left; 4 * / % left; 2 + - left
    1. Plant 1 as a tree | stack: (empty) | trees: 1
    2. Push + | stack: + | trees: 1
    3. Plant 2 as a tree | stack: + | trees: 1 2
    4. Push * | stack: + * | trees: 1 2
    5. Plant 3 as a tree | stack: + * | trees: 1 2 3
    6. Pop * and join two trees | stack: + | trees: 1 2 3 *
    7. Pop + and join two trees | stack: (empty) | trees: 1 2 3 * +
    8. Finish | stack: (empty) | trees: 1 2 3 * +
    Bracketed: (1 + (2 * 3))
    Postfix: 1 2 3 * +
    Value: 7
    """
}

test "malformed input ends with the Stop's reason" {
  found = copied_in_watch("(1 + 2")
  expect found.size == 9 and found[2] == "1. Push ( | stack: ( | trees: (empty)"
  expect found[7..] == [
    "6. Stop at the end | stack: ( | trees: 1 2 +",
    "Stopped: ( is still on the stack, and no ) came to close it.",
  ]
}

test "the expression is as typed, and the steps spell operators as the table does" {
  found = copied_in_watch("max(1, −2)×pi")
  expect found.size == 16 and found[0] == "Expression: max(1, −2)×pi"
  expect found[5] == "4. Push - as neg | stack: max( neg | trees: 1"
  expect found[9] == "8. Push * | stack: * | trees: 1 2 neg max:2"
  expect found[13..]
    == ["Bracketed: (max(1, (-2)) * pi)", "Postfix: 1 2 neg max:2 pi *", "Value: ≈ 3.141593"]
}

test "a long name is whole" {
  name = "a_rather_long_name_indeed"
  found = copied_in_watch("{name} / 2")
  expect found[2] == "1. Plant {name} as a tree | stack: (empty) | trees: {name}"
  expect found.last() == "Value: None, since {name} is unknown."
}

test "typed spaces and backticks stay in the expression" {
  found = copied_in_watch("  1  ` ")
  expect found[0] == "Expression:   1  ` "
  expect found[3] == "2. Stop at the backtick | stack: (empty) | trees: 1"
}

test "a pasted line break doesn't split the expression's line" {
  blank = each("\u{b}", "\u{c}", "\u{85}", "\u{2028}", "\u{2029}")
  expect copied_in_watch("1{blank}{blank}+ 2") == copied_in_watch("1  + 2")
}

fn levels_of(preset: Preset) -> Text {
  copied("1", lesson_on("1", priorities: preset.priorities()))[1]
}

test levels_of {
  :spreadsheet => "Priorities: 6 neg left; 5 ^ left; 4 * / % left; 2 + - left"
  :leftward    => "Priorities: 5 neg left; 4 + - * / % ^ left"
  :rightward   => "Priorities: 4 + - * / % ^ neg right"
}

test "the top and the bottom level are given when they're in use" {
  expect priorities_line(
    Preset.rightward.priorities().moved(:negate, 1).moved(:add, 7).regrouped(7)
  ) == "Priorities: 7 + left; 4 - * / % ^ right; 1 neg right"
}

test "a finished attempt has its marks and its score, whichever step is showing" {
  var lesson = after_answers("8 - 3", "plant show plant finish pop finish")
  lesson.go_to(each(0..=5))
  expect write("8 - 3", lesson) == """
    Expression: 8 - 3
    Priorities: 6 ^ right; 5 neg left; 4 * / % left; 2 + - left
    1. Plant 8 as a tree | stack: (empty) | trees: 8 | right
    2. Push - | stack: - | trees: 8 | shown
    3. Plant 3 as a tree | stack: - | trees: 8 3 | right
    4. Pop - and join two trees | stack: (empty) | trees: 8 3 - | missed
    5. Finish | stack: (empty) | trees: 8 3 - | right
    Bracketed: (8 - 3)
    Postfix: 8 3 -
    Value: 5
    Score: 3 of 5 right first time
    """
}

test "an unfinished attempt has just the steps made, and no miss on the step being asked" {
  expect copied("8 - 3", after_answers("8 - 3", each("", "pop")))[2..]
    == ["Score: 0 of 0 right first time (unfinished)"]

  var lesson = after_answers("8 - 3", "plant show finish")
  lesson.go_to(each(0..=2))
  expect copied("8 - 3", lesson)[2..] == [
    "1. Plant 8 as a tree | stack: (empty) | trees: 8 | right",
    "2. Push - | stack: - | trees: 8 | shown",
    "Score: 1 of 2 right first time (unfinished)",
  ]
}

test "a mistake in the expression is copied only once the Stop has been made" {
  first = "1. Plant 1 as a tree | stack: (empty) | trees: 1 | right"
  expect copied("1)", after_answers("1)", "plant"))[2..]
    == [first, "Score: 1 of 1 right first time (unfinished)"]
  expect copied("1)", after_answers("1)", "plant drop stop"))[2..] == [
    first,
    "2. Stop at ) | stack: (empty) | trees: 1 | missed",
    "Stopped: There's no opening bracket on the stack for it to close.",
    "Score: 1 of 2 right first time",
  ]
}

test "steps that a change of table lost aren't copied, and neither is the result" {
  var lesson = after_answers("8 - 3 - 2", "plant show plant pop push plant pop finish")
  lesson.change_table(Preset.rightward.priorities())
  expect copied("8 - 3 - 2", lesson)[1..] == [
    "Priorities: 4 + - * / % ^ neg right",
    "1. Plant 8 as a tree | stack: (empty) | trees: 8 | right",
    "2. Push - | stack: - | trees: 8 | shown",
    "3. Plant 3 as a tree | stack: - | trees: 8 3 | right",
    "Score: 2 of 3 right first time (unfinished)",
  ]
}

test "the steps made are copied alike, whatever is still to come" {
  text = "-1 + 2" + each(" * 3", " - -3", " $", ")", " +")
  answers = "show ".repeat(each(0..=5))
  expect copied(text, after_answers(text, answers))[1..]
    == copied("-1 + 2", after_answers("-1 + 2", answers))[1..]
}

// A teacher has only the text, so this reads the table back from its second line.
fn table_in(line: Str) -> Priorities {
  var found = Priorities { levels: [1; 7], groupings: [:left; 7] }, seen = 0
  for part in line.replace("Priorities: ", "").split(';') {
    words = part.words().list()
    level = words[0].to_int() else panic("a level begins with its number")
    found.groupings[level - 1] = if words.last() == "left" { :left } else { :right }
    for operator in Operator.all.filter(operator => words.has(operator.symbol)) {
      found.levels[Int(operator)] = level
      seen += 1
    }
  }

  expect seen == Operator.all.size
  found
}

test "the forms are what the model makes of the copied expression and table" (
  growths: FewGrowths,
  priorities: Priorities,
) {
  text = grown(growths)
  var lesson = lesson_on(text)
  lesson.change_table(priorities)
  found = copied(text, lesson)
  :forms(bracketed, postfix) = model_reading(
    found[0].replace("Expression: ", ""),
    table_in(found[1]),
  ) else panic("the expression is well formed")
  steps = found.size - 5
  expect found[steps + 1..steps + 4] == [
    "{steps}. Finish | stack: (empty) | trees: {postfix}",
    "Bracketed: {bracketed}",
    "Postfix: {postfix}",
  ]
}
