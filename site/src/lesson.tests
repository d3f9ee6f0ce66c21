import ./helpers { lesson_on }
import ./model { FewGrowths, grown }
import ./onlooker { expect_words_to_match_the_picture }
import ./priorities { Preset }

test "a step past either end stays at that end" {
  var lesson = lesson_on("1 + 2")
  lesson.go_to(each(6, Int.max_value()))
  expect lesson.step == 5
  lesson.go_to(each(-1, Int.min_value()))
  expect lesson.step == 0
}

test "a table that shortens a malformed parse takes the step back with it" {
  var lesson = lesson_on("1 * 2 * 3 + $")
  lesson.go_to(99)
  expect lesson.step == 9
  lesson.change_table(Preset.rightward.priorities())
  expect lesson.step == 4 and lesson.frames.size == 8
}

test "each change is compared with the table just before it" {
  var lesson = lesson_on("1 + 2 * 3")
  lesson.change_table(Preset.leftward.priorities())
  expect lesson.differing_step == 4
  lesson.go_to(7)
  lesson.change_table(Preset.leftward.priorities().moved(:add, 7))
  expect lesson.differing_step is none and lesson.step == 7
}

test "each step's words name what moved in its picture" (
  growths: FewGrowths,
  priorities: Priorities,
) {
  expect_words_to_match_the_picture(lesson_on(grown(growths), priorities: priorities))
}

test "the words and the picture spell an operator alike, however it was typed" (
  growths: FewGrowths,
) {
  (minus, times) = each(("−", "×"), ("–", "·"))
  typed =
    grown(growths).replace("-", minus).replace("*", times).replace("/", "÷").replace("^", "**")
  expect_words_to_match_the_picture(lesson_on(typed))
}

test "a What if changes the tree, and jumps no further than the step that offered it" (
  growths: FewGrowths,
  priorities: Priorities,
) {
  start = lesson_on(grown(growths), priorities: priorities)
  for step, frame in start.frames {
    (waiting, incoming) = frame.contest() else continue
    var lesson = copy start
    lesson.change_table(priorities.overturned(waiting, incoming))
    expect 0 < lesson.step <= step and lesson.run.outcome != start.run.outcome
  }
}

// Takes the What if at step 7, and gives the step that it jumps to and the new bracketed form.
fn after_what_if(text: Str) -> (Int, Text) {
  var lesson = lesson_on(text)
  (waiting, incoming) = lesson.frames[7].contest() else panic("the table decides step 7")
  lesson.change_table(lesson.run.priorities.overturned(waiting, incoming))
  :parsed(tree) = lesson.run.outcome else panic("the expression is well formed")
  (lesson.step, tree.bracketed(lesson.run.tokens))
}

test after_what_if {
  "8 / 4 / 2 ^ 2" => (7, "(((8 / 4) / 2) ^ 2)")
  "1 - 2 + 3 * 4" => (7, "(((1 - 2) + 3) * 4)")
}
