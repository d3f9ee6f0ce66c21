import test_tabs { css, open_tab }

with test_tabs

test "tokens move from the input, by the stack, into trees, and back" {
  tab = open_tab("/")
  tab.type("Expression", "-(1 + 2) * 3")
  expect tab.is_disabled("Back") and tab.is_visible("Step 0 of 12")
  for _ in 0..5 { tab.click("Next") }
  expect tab.texts(css(".in-input")) == [")", "*", "3"]
  expect tab.texts(css(".in-stack")) == ["neg", "(", "+"]
  expect tab.texts(css(".in-tree")) == ["1", "2"] and tab.count(css(".branch")) == 0

  tab.click("Next")
  expect tab.texts(css(".narration h2")) == ["Pop + and join two trees"]
  expect tab.texts(css(".in-tree")) == ["1", "+", "2"] and tab.count(css(".branch")) == 2
  expect tab.texts(css(".subject")) == ["+"]

  tab.click("Back")
  expect tab.texts(css(".in-stack")) == ["neg", "(", "+"]
  tab.type("Expression", "7")
  expect tab.is_visible("Step 0 of 2")
}

test "malformed input stops with the offending token marked" {
  tab = open_tab("/")
  tab.type("Expression", "1 + * 2")
  for _ in 0..3 { tab.click("Next") }
  expect tab.is_disabled("Next") and tab.texts(css(".offender")) == ["*"]
  expect tab.texts(css(".narration p")) == ["A value has to follow +, and * can't begin one."]

  tab.type("Expression", "f(1")
  for _ in 0..3 { tab.click("Next") }
  expect tab.texts(css(".offender")) == ["end", "f("]
}
