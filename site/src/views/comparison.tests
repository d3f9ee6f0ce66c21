// What the page says of a change of table, in each mode.
import test_tabs { BrowserTab }
import ../page_helpers { click_each, copy_from, open_page, text_of }

with test_tabs

fn comparison(tab: BrowserTab) -> Text { text_of(tab, "#comparison :is(h2, p, div > button)") }

test "Watch says when the steps are the same" {
  set_time_limit(120s)
  tab = open_page(expression: "1 + 2")
  tab.click("Spreadsheet")
  expect comparison(tab)
    == "No difference | This expression takes the same steps as it did before that change. | Switch back"
}

test "an empty field has no steps to compare, in either mode" {
  set_time_limit(120s)
  tab = open_page(expression: "", mode: each(:watch, :practise))
  tab.click("Spreadsheet")
  expect comparison(tab) == "No steps to compare | Switch back"
}

test "a change that alters no step leaves a finished attempt, and the step that's showing" {
  set_time_limit(120s)
  tab = open_page(expression: "1 + 2", mode: :practise)
  click_each(tab, "Plant, Push, Plant, Pop, Finish, Back, Right to left")
  expect text_of(tab, ".count, .score strong") == "5 of 5 right first time | Step 4"
  expect comparison(tab)
    == "No difference so far | The steps that you've made are the same under both tables. | Switch back"
  lines = copy_from(tab).lines()
  expect lines[1] == "Priorities: 4 + - * / % ^ neg right"
  expect lines[lines.size - 2..] == ["Value: 3", "Score: 5 of 5 right first time"]
}

test "Practise names the step that differs, and only Watch shows both readings" {
  set_time_limit(120s)
  tab = open_page(expression: "1 + 2 * 3", mode: :practise)
  click_each(tab, "Plant, Push, Plant, Push, Left to right")
  expect text_of(tab, ".count") == "Step 3"
  expect comparison(tab)
    == "First difference: step 4 | This table decides step 4 differently. Earlier marks are kept. | Switch back"
  click_each(tab, "Back, Watch")
  expect text_of(tab, ".count") == "Step 2 of 8"
  expect text_of(tab, "#comparison p") == "Before: Push * | Now: Pop + and join two trees"
}
