import ./model { Growth, grown, model_reading }
import ./priorities { Preset, Priorities }
import ./run { parse }
import ./tokens { scan }

test first_difference {
  [], []                                  => none
  [:plant, :finish], [:plant, :finish]    => none
  [:plant, :finish], [:plant, :push_sign] => 1
  [:plant], [:plant, :finish]             => 1
  [:plant, :finish], []                   => 0
}

fn step_from_standard(text: Str, preset: Preset) -> Size? {
  tokens = scan(text)
  differing_step(parse(tokens, Preset.standard.priorities()), parse(tokens, preset.priorities()))
}

test step_from_standard {
  "1 * 2 + 3 * 4", :leftward  => 7
  "1 * 2 + 3 * 4", :rightward => 4
  "-2 ^ 2", :spreadsheet      => 3
  "(1 * 2) + 3", :rightward   => none
  "", :rightward              => none
  // A malformed expression can differ before its mistake, but not after it.
  "1 * 2 + $", :rightward     => 4
  "$ * 2 + 3", :rightward     => none
}

test "no step differs just when the model reads an expression the same way" (
  growths: List<Growth>,
  one: Priorities,
  other: Priorities,
) {
  text = grown(growths)
  step = differing_step(parse(scan(text), one), parse(scan(text), other))
  expect (step is none) == (model_reading(text, one) == model_reading(text, other))
}
