import random
import test_tabs { css, open_tab, wait }
import ./helpers { shuffled }
import ./link { write_table }
import ./model { model_reading }
import ./page_helpers { click_each, enter, lit, text_of }
import ./priorities { Preset }
import ./tokens { scan }

with test_tabs

test "README.md's example runs as shown" {
  set_time_limit(120s)
  tab = open_tab("/")
  tab.type("Expression", "1 + 2 * 3")
  expect tab.is_visible("Step 0 of 8")
  click_each(tab, "Next, Next, Next, Next")
  expect text_of(tab, ".narration h2") == "Push *"
  expect text_of(tab, ".narration p").starts_with("* on level 4 binds tighter than + on level 2")
  tab.click("Last step")
  expect text_of(tab, "#outcome dd") == "(1 + (2 * 3)) | 1 2 3 * + | 7"

  tab.click("Left to right")
  expect tab.is_visible("Step 4 of 8")
  expect tab.texts(css("#comparison :is(h2, p, dd)")) == [
    "First difference: step 4",
    "Before: Push *", "(1 + (2 * 3))", "1 2 3 * +", "7",
    "Now: Pop + and join two trees", "((1 + 2) * 3)", "1 2 + 3 *", "9",
  ]
  tab.click("Switch back")
  expect lit(tab) == "Maths"
}

test "tokens move from the input, by the stack, into trees, and back" {
  set_time_limit(120s)
  tab = open_tab("/")
  tab.type("Expression", "-(1 + 2) * 3")
  expect tab.is_disabled("Back") and tab.is_visible("Step 0 of 12")
  for _ in 0..5 { tab.click("Next") }
  expect tab.texts(css(".in-input")) == [")", "*", "3"]
  expect tab.texts(css(".in-stack")) == ["neg", "(", "+"]
  expect tab.texts(css(".in-tree")) == ["1", "2"] and tab.count(css(".branch")) == 0

  tab.click("Next")
  expect tab.texts(css(".narration h2")) == ["Pop + and join two trees"]
  expect tab.texts(css(".in-tree")) == ["1", "+", "2"] and tab.count(css(".branch")) == 2
  expect tab.texts(css(".subject")) == ["+"]

  tab.click("Back")
  expect tab.texts(css(".in-stack")) == ["neg", "(", "+"]
  tab.type("Expression", "7")
  expect tab.is_visible("Step 0 of 2")
}

test "malformed input stops with the offending token marked" {
  set_time_limit(120s)
  tab = open_tab("/")
  tab.type("Expression", "1 + * 2")
  for _ in 0..3 { tab.click("Next") }
  expect tab.is_disabled("Next") and tab.texts(css(".offender")) == ["*"]
  expect tab.texts(css(".narration p")) == ["A value has to follow +, and * can't begin one."]

  tab.type("Expression", "f(1")
  for _ in 0..3 { tab.click("Next") }
  expect tab.texts(css(".offender")) == ["end", "f("]
}

test "Play runs to the end, and can be paused, sped up and replayed" {
  set_time_limit(120s)
  tab = open_tab("/")
  tab.type("Expression", "1 + 2")
  tab.click("Play")
  wait(2500ms)
  tab.click("Pause")
  wait(5s)
  expect tab.is_visible("Step 2 of 5")

  tab.click("Play")
  tab.type("Speed", "Fast")
  wait(1500ms)
  expect tab.is_visible("Step 5 of 5")
  tab.click("Replay")
  expect tab.is_visible("Step 0 of 5") and tab.is_visible("Pause")
}

test "a link with an unknown mode opens in Watch, where Slow takes four seconds a step" {
  set_time_limit(120s)
  tab = open_tab("/?expression=1%2B2&mode=exam")
  expect tab.is_visible("Step 0 of 5")
  tab.type("Speed", "Slow")
  tab.click("Play")
  wait(3500ms)
  expect tab.is_visible("Step 1 of 5")
  wait(1s)
  expect tab.is_visible("Step 2 of 5")
}

test "typing a shorter expression stops the playing" {
  set_time_limit(120s)
  tab = open_tab("/")
  tab.type("Step", "20")
  tab.click("Play")
  tab.type("Expression", "1")
  wait(5s)
  expect tab.is_visible("Step 0 of 2") and tab.is_visible("Play")
}

test "an arrow key makes one step, except while typing" {
  set_time_limit(120s)
  tab = open_tab("/")
  tab.type("Expression", "1 + 2")
  tab.press_in("Expression", "right")
  expect tab.is_visible("Step 0 of 5")
  tab.press_in("Step", "right")
  expect tab.is_visible("Step 1 of 5")
  tab.click("Last step")
  tab.press("right")
  tab.press("left")
  expect tab.is_visible("Step 4 of 5")
  tab.click("First step")
  tab.press("p")
  expect tab.is_visible("Step 1 of 5") and tab.is_visible("Pause")
}

test "postfix grows with the trees, and the other forms come at the end" {
  set_time_limit(120s)
  tab = open_tab("/")
  tab.type("Step", "8")
  expect tab.texts(css("#outcome dd")) == ["1 2 3 2 ^"]
  tab.click("Last step")
  expect tab.texts(css("#outcome dd")) == [
    "((1 + (2 * (3 ^ 2))) - (abs((-4)) / (7 - 5)))",
    "1 2 3 2 ^ * + 4 neg abs:1 7 5 - / -",
    "17",
  ]
}

test "a malformed expression gets no forms, and a way to its mistake" {
  set_time_limit(120s)
  tab = open_tab("/")
  tab.type("Expression", "1 + 2 $ 3")
  tab.click("See why")
  expect tab.is_visible("Step 4 of 4") and tab.texts(css("#outcome dd")) == ["1 2"]
  expect tab.has_text(css(".narration"), "This isn't a number, a name")
}

test "an empty field and an overlong one each get a sentence, and an example recovers" {
  set_time_limit(120s)
  tab = open_tab("/")
  tab.type("Expression", " ")
  expect tab.has_text(css(".empty"), "Type an expression") and tab.count(css("#stage")) == 0
  enter(tab, "1".repeat(301))
  expect tab.has_text(css(".empty"), "Keep it to 300 characters.")
  tab.click("Quadratic formula")
  tab.click("Last step")
  expect tab.texts(css("#outcome dd")) == [
    "(((-b) + sqrt(((b ^ 2) - ((4 * a) * c)))) / (2 * a))",
    "b neg b 2 ^ 4 a * c * - sqrt:1 + 2 a * /",
    "None, since b is unknown.",
  ]
}

test "the limit on an expression counts characters, and not bytes" {
  set_time_limit(120s)
  tab = open_tab("/?expression=")
  tab.paste("Expression", "π".repeat(300))
  expect tab.is_visible("Step 0 of 2")
  tab.paste("Expression", "π")
  expect tab.has_text(css(".empty"), "Keep it to 300 characters.")
}

test "the widest and the deepest expressions that fit are drawn whole" {
  set_time_limit(120s)
  tab = open_tab("/")
  enter(tab, each("-1" + "+1".repeat(149), "-".repeat(299) + "1"))
  tab.click("Last step")
  expect tab.count(css(".in-tree")) == 300 and tab.count(css(".branch")) == 299
}

test "a reload and a copied link both bring back the expression and the table" {
  set_time_limit(120s)
  tab = open_tab("/")
  tab.type("Expression", "1 + 2 % 3 # &")
  wait(1s)
  tab.reload()
  expect tab.value("Expression") == "1 + 2 % 3 # &"

  tab.click("Spreadsheet")
  tab.click("Copy link")
  address = tab.copied() else ""
  expect address.starts_with("http")
  friend = open_tab("/?{address.cut('?').1 else ""}", browser: "friend")
  expect friend.value("Expression") == "1 + 2 % 3 # &"
  expect lit(friend) == "Spreadsheet"
}

test "a link with a damaged table gets the standard one" {
  set_time_limit(120s)
  tab = open_tab("/?expression=1&table=99")
  expect lit(tab) == "Maths"
}

// The model runs natively, and the page as JavaScript.
test "the page reads an expression as the model does, under shuffled tables" {
  set_time_limit(240s)
  text = "1 ^ -2 * 3 - 4 - f(-5 % 6 + 7, 8) / (9 + a) ^ b ^ c"
  var priorities = Preset.standard.priorities(), dice = random.new(1)
  tab = open_tab("/")
  for _ in 0..10 {
    priorities = shuffled(priorities, edit dice)
    tab.visit("/?expression=&table={write_table(priorities)}")
    tab.paste("Expression", text)
    tab.click("Last step")
    forms = tab.texts(css("#outcome dd"))
    expect model_reading(text, priorities) == :forms(forms[0], forms[1])
  }
}

test "the page fits a phone" {
  set_time_limit(120s)
  tab = open_tab("/")
  tab.resize(360, 740)
  tab.click("Left to right")
  tab.click("Last step")
  tab.click(css("summary"))
  expect not tab.overflows_horizontally(css("html"))
}

test "a value of 40 digits fits a phone" {
  set_time_limit(120s)
  tab = open_tab("/")
  tab.resize(390, 800)
  tab.type("Expression", "10 ^ 40 - 1")
  tab.click("Right to left")
  tab.click("Maths")
  tab.click("Last step")
  expect tab.texts(css("dd:last-child")) == ["9".repeat(40), "1" + "0".repeat(39), "9".repeat(40)]
  expect not tab.overflows_horizontally(css("html, dd"))
}

test "random use doesn't break the page" {
  set_time_limit(240s)
  open_tab("/").run_random_steps(60)
}

test "a link's line break is a space in the field, as it is to the parser" {
  set_time_limit(120s)
  expect open_tab("/?expression=1%0A2").value("Expression") == "1 2"
}

test "whatever blank or control character a link holds, the tokens are those of the field" {
  set_time_limit(120s)
  var escaped = "0%C2%85a%C2%A0b%E2%80%A8c%E2%80%A9d%EF%BB%BFe%7Ff"
  for code in 0..=32 { escaped.add("%{code.hex(2)}{code}") }
  tab = open_tab("/?expression={escaped}")
  expect tab.texts(css(".token.value"))
    == scan(tab.value("Expression"))
      .filter(token => token.kind is :number | :name)
      .map(token => token.text)
}

test "an operator is as typed in the input and in a Stop, and as in the table elsewhere" {
  set_time_limit(120s)
  tab = open_tab("/")
  tab.type("Expression", "2 ** 3 × 4")
  tab.click(css("summary"))
  expect tab.texts(css(".in-input")) == ["2", "**", "3", "×", "4"]
  for (step, stack) in [("2", "^"), ("5", "*")] {
    tab.type("Step", step)
    expect tab.texts(css(".in-stack")) == [stack]
    expect tab.texts(css(".log tr:has([aria-current]) .tokens"))[0] == stack
  }

  tab.click("Last step")
  expect tab.texts(css(".in-tree")) == ["2", "^", "3", "*", "4"]
  expect tab.texts(css(".spent")) == ["2", "**", "3", "×", "4"]

  tab.type("Expression", "2 × × 3")
  tab.click("Last step")
  expect tab.texts(css(".narration :is(h2, p)"))
    == ["Stop at ×", "A value has to follow ×, and × can't begin one."]
}
