// The page's JavaScript has been seen to differ from the native build, which is the one that these
// tests run in. So they read the page back, and compare it with a native Lesson.
import random
import test_tabs { BrowserTab, css, open_tab }
import ./frames { Place, record }
import ./helpers { lesson_on, shuffled, unquoted }
import ./model { Growth, Reading, grown, model_reading }
import ./priorities { Operator }

with test_tabs

fn expect_page_to_show(tab: BrowserTab, expected: Lesson) {
  shown = expected.frames[expected.step]
  expect tab.texts(css(".count")) == ["Step {expected.step} of {expected.frames.size - 1}"]
  words: Str = if shown.move is none { Mode.watch.opening } else { shown.reason }
  expect tab.texts(css(".narration :is(h2, p)")) == [unquoted(shown.action), unquoted(words)]

  names = token_labels(expected.run.tokens, expected.frames)
  var chips = List<(Size, Text)>()
  for at, token in expected.run.tokens {
    label: Text = match shown.place_of(at) {
      :input => token.text
      :tree => names[at].replace("(", "")
      else => names[at]
    }

    chips.push((at, label))
  }

  for place in Place.all {
    expect tab.texts(css(".in-{place.name}"))
      == labels_where(chips, at => shown.place_of(at) == place)
  }

  expect tab.texts(css(".token.subject")) == labels_where(chips, at => shown.subject == at)
  expect tab.texts(css(".token.rival")) == labels_where(chips, at => shown.rival == at)
}

fn labels_where(chips: [(Size, Text)], is_wanted: fn(Size) -> Bool) -> List<Text> {
  chips.filter(chip => is_wanted(chip.0)).map(chip => chip.1)
}

test "every kind of move and of mistake is shown as it is natively" {
  set_time_limit(240s)
  tab = open_tab("/")

  // Only the first of these is well formed.
  for expression in [
    "-a * f(1 + 2 ^ 3, g()) - (4 % 5)",
    "1 * 2 + $",
    "1.2.3",
    "-(1 + )",
    "* 1",
    "1 + 2 x",
    "2 * sin pi",
    "f((1 - 2, 3))",
    "1 / 2)",
    "(1 * f(2 + 3",
  ] {
    tab.type("Expression", expression)
    var expected = lesson_on(expression)
    expect_page_to_show(tab, expected)
    for _ in 0..expected.run.moves.size {
      tab.click("Next")
      expected.go_to(expected.step + 1)
      expect_page_to_show(tab, expected)
    }
  }
}

test "a change of table jumps and compares as it does natively" {
  set_time_limit(240s)
  var dice = random.new(1), same = 0, different = 0
  tab = open_tab("/")
  for round in 0..12 {
    start = shuffled(Preset.standard.priorities(), edit dice)

    // Every third one ends in a mistake.
    expression = random_expression(edit dice) + if round % 3 == 0 { " ^ $" } else { "" }
    tab.visit("/?expression=&table={link.write_table(start)}")
    tab.paste("Expression", expression)
    var expected = lesson_on(expression, priorities: start)
    for preset in Preset.all {
      readings = [expected.run.priorities, preset.priorities()].map(
        table => model_reading(expression, table)
      )
      tab.click(preset.label)
      expected.change_table(preset.priorities())
      expect_page_to_show(tab, expected)
      expect_comparison_to_show(tab, expected, readings)
      if expected.differing_step is none { same += 1 } else { different += 1 }
    }
  }

  expect same >= 10 and different >= 10
}

fn expect_comparison_to_show(tab: BrowserTab, expected: Lesson, readings: [Reading]) {
  heading = tab.texts(css("#comparison h2"))
  at = expected.differing_step else {
    expect heading == ["No difference"]
    return
  }

  before = record(expected.earlier else panic("the table has changed"))[at]
  expect heading == ["First difference: step {at}"]
  expect tab.texts(css("#comparison p"))
    == ["Before: {unquoted(before.action)}", "Now: {unquoted(expected.frames[at].action)}"]

  var forms = List<Text>()
  for reading in readings {
    if reading is :forms(bracketed, postfix) { forms.extend([bracketed, postfix]) }
  }

  expect tab.texts(css("#comparison dd:not(:last-child)")) == forms
}

fn random_expression(edit dice: random.Rng) -> Text {
  var growths = List<Growth>()
  for _ in 0..7 {
    operator = Operator.all[dice.below(Int(Operator.negate))]
    choices: List<Growth> = [
      :append(operator),
      :append_negative(operator),
      :prepend(operator),
      :negate,
      :bracket,
      :pass,
    ]
    growths.push(choices[dice.below(choices.size)])
  }

  grown(growths)
}
