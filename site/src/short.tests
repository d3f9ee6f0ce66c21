// site/test/javascript.sh runs this as JavaScript too.
import ./helpers { lesson_on }
import ./model { model_reading, reading_of }
import ./onlooker { expect_words_to_match_the_picture }
import ./priorities { Preset }

const words: List<Text> = ["1", "-", "^", "(", "f(", ",", ")", "$"]
const most_words = 7

test "every short expression is read, told and compared as the model says" {
  set_time_limit(120s)
  expect try_from("", 0) == 37_809
}

// Tries this text, and all that begin with it unless it already has a mistake. Returns how many.
fn try_from(text: Str, size: Int) -> Int {
  (standard, changed) = (Preset.standard.priorities(), Preset.spreadsheet.priorities())
  (expected, expected_after) = (model_reading(text, standard), model_reading(text, changed))
  var lesson = lesson_on(text)
  expect reading_of(lesson.run) == expected
  expect_words_to_match_the_picture(lesson)

  stacks = lesson.frames.map(frame => frame.stack)
  lesson.change_table(changed)
  expect reading_of(lesson.run) == expected_after
  expect_words_to_match_the_picture(lesson)
  steps = List.filled_by(stacks.size, step => step)
  expect lesson.differing_step
    == steps.find_where(step => lesson.frames[step].stack != stacks[step])

  has_mistake = expected is :refused(at, _) and at < size
  if has_mistake or size == most_words { return 1 }
  1 + words.sum(word => try_from("{text} {word}", size + 1))
}
