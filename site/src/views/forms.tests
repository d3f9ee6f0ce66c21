import test_tabs { BrowserTab, css, open_tab }

with test_tabs

test "brackets stay in order round names that are written from right to left" {
  set_time_limit(120s)
  tab = open_tab("/?expression=")
  tab.paste("Expression", "\u{5d0} - \u{5d1} / 2 - 3")
  tab.click("Last step")
  lefts = tab.bounding_boxes(css("#outcome b")).map(box => box.x)
  expect lefts.size == 6 and lefts == lefts.sorted()
}

test "every row of tokens is drawn from left to right, in any alphabet" {
  set_time_limit(120s)
  for name in ["\u{5d0}\u{5d1}", "\u{633}", "x"] {
    tab = open_tab("/?expression=")
    tab.type("Expression", "{name}-{name}(1)/2")
    tab.click("Left to right")
    tab.click(css("summary"))
    tab.type("Step", "4")
    expect_left_to_right(tab, "#outcome dd")
    tab.click("Last step")
    for row in 1..=2 {
      expect_left_to_right(tab, "#outcome dd:nth-of-type({row})")
      expect_left_to_right(tab, ".version + .version dd:nth-of-type({row})")
      expect_left_to_right(tab, "tr:has([aria-label='Go to step 4']) :nth-child({row} of .tokens)")
    }
  }
}

// Each token has a box of its own, which is to the right of the one before.
fn expect_left_to_right(tab: BrowserTab, row: Str) {
  pieces = css("{row} :not(:has(*))")
  expect tab.texts(pieces).join("") == tab.texts(css(row))[0].replace(" ", "")
  lefts = tab.bounding_boxes(pieces).map(box => box.x)
  expect lefts.size > 1 and lefts == lefts.sorted()
}
