import test_tabs { css, open_tab }

with test_tabs

test "brackets stay in order round names that are written from right to left" {
  set_time_limit(120s)
  tab = open_tab("/?expression=")
  tab.paste("Expression", "\u{5d0} - \u{5d1} / 2 - 3")
  tab.click("Last step")
  lefts = tab.bounding_boxes(css("#outcome b")).map(box => box.x)
  expect lefts.size == 6 and lefts == lefts.sorted()
}
