import test_tabs { css, open_tab }

test "the log lists each step's stack and trees, and leads to the step" with test_tabs {
  set_time_limit(120s)
  tab = open_tab("/")
  tab.type("Expression", "1 * -2")
  tab.click(css("summary"))
  expect tab.texts(css(".log td")).filter(cell => cell != "").join(" | ")
    == [
      "1 | Plant 1 as a tree | 1",
      "2 | Push * | * | 1",
      "3 | Push - as neg | * neg | 1",
      "4 | Plant 2 as a tree | * neg | 1 2",
      "5 | Pop neg onto the last tree | * | 1 2 neg",
      "6 | Pop * and join two trees | 1 2 neg *",
      "7 | Finish | 1 2 neg *",
    ].join(" | ")
  tab.click("Go to step 3")
  expect tab.is_visible("Step 3 of 7") and tab.texts(css(".log [aria-current]")) == ["3"]
}
