// Copy the steps, as a student uses it. The page's text is compared with the native build's, which
// working.tests spells out.
import test_tabs { css, wait }
import ./helpers { lesson_on }
import ./page_helpers { click_each, copy_from, open_page }
import ./working

with test_tabs

fn native_copy(expression: Str) -> Text { working.write(expression, lesson_on(expression)) }

test "the whole working is copied from step 0, and the list stays closed" {
  set_time_limit(120s)
  tab = open_page(expression: "1 + 2 * 3")
  expect copy_from(tab) == native_copy("1 + 2 * 3") and tab.is_visible("Copied the steps.")
  expect tab.is_visible("Step 0 of 8") and tab.count(css("details[open]")) == 0
  tab.click(css("summary"))
  expect copy_from(tab) == native_copy("1 + 2 * 3") and tab.count(css("details[open]")) == 1
}

test "a copy follows the table, and leaves the verdict and Switch back" {
  set_time_limit(120s)
  tab = open_page(expression: "1 + 2 * 3")
  tab.click("Left to right")
  lines = copy_from(tab).lines()
  expect lines[1] == "Priorities: 5 neg left; 4 + - * / % ^ left"
  expect lines[5] == "4. Pop + and join two trees | stack: (empty) | trees: 1 2 +"
  expect lines[10..] == ["Bracketed: ((1 + 2) * 3)", "Postfix: 1 2 + 3 *", "Value: 9"]
  expect tab.texts(css("#comparison h2")) == ["First difference: step 4"]
  expect tab.is_visible("Step 4 of 8")
  tab.click("Switch back")
  expect copy_from(tab) == native_copy("1 + 2 * 3")
}

test "a copy follows the field, and is worded as the list and the last step are" {
  set_time_limit(120s)
  expression = each("(1 + 2", "max(1, −2)×pi", "a_rather_long_name_indeed / 2", " neg ** `")
  tab = open_page(expression: "1")
  tab.type("Expression", expression)
  tab.type("Step", "2")
  copied = copy_from(tab)
  expect copied == native_copy(expression)

  tab.click(css("summary"))
  cells = tab.texts(css(".log td")).map(cell => if cell == "" { Text("(empty)") } else { cell })
  var shown = List<Text>()
  for row in cells.chunks(4) {
    shown.push("{row[0]}. {row[1]} | stack: {row[2]} | trees: {row[3]}")
  }

  tab.click("Last step")
  if tab.count(css(".stopped")) == 1 {
    shown.push("Stopped: {tab.texts(css(".narration p"))[0]}")
  } else {
    forms = tab.texts(css("#outcome dd"))
    for at, title in tab.texts(css("#outcome dt")) { shown.push("{title}: {forms[at]}") }
  }

  expect copied.lines()[2..].join("\n") == shown.join("\n")
}

test "a value that rounding could change is refused on the page and in the copy" {
  set_time_limit(120s)
  tab = open_page(expression: "7 ^ 360 % 10")
  tab.click("Last step")
  expect tab.texts(css("#outcome dd"))
    == ["((7 ^ 360) % 10)", "7 360 ^ 10 %", "None, since rounding could change it."]
  expect copy_from(tab).lines().last() == "Value: None, since rounding could change it."
}

test "an empty field and an overlong one have no button" {
  set_time_limit(120s)
  tab = open_page(expression: "1".repeat(300))
  expect tab.is_visible("Copy the steps")
  tab.paste("Expression", "1")
  expect not tab.is_visible("Copy the steps")
  for blank in ["", " "] {
    tab.type("Expression", blank)
    expect not tab.is_visible("Copy the steps")
  }
}

test "Play goes on through a copy, at its own pace" {
  set_time_limit(120s)
  tab = open_page(expression: "1 + 2 * 3")
  tab.click("Play")
  wait(1500ms)
  expect copy_from(tab) == native_copy("1 + 2 * 3") and tab.is_visible("Step 1 of 8")
  wait(1s)
  expect tab.is_visible("Step 2 of 8") and tab.is_visible("Pause")
}

test "Practise copies the steps made with their marks and score, and Watch copies neither" {
  set_time_limit(120s)
  tab = open_page(expression: "8 - 3")
  click_each(tab, "Practise, Plant, Show me, Plant, Finish")
  start = [
    "Expression: 8 - 3",
    "Priorities: 6 ^ right; 5 neg left; 4 * / % left; 2 + - left",
    "1. Plant 8 as a tree | stack: (empty) | trees: 8 | right",
    "2. Push - | stack: - | trees: 8 | shown",
    "3. Plant 3 as a tree | stack: - | trees: 8 3 | right",
  ].join("\n")
  expect copy_from(tab) == "{start}\nScore: 2 of 3 right first time (unfinished)"
  expect tab.has_text(css(".reply"), "Can't finish")

  click_each(tab, "Pop, Finish")
  whole = [
    start,
    "4. Pop - and join two trees | stack: (empty) | trees: 8 3 - | missed",
    "5. Finish | stack: (empty) | trees: 8 3 - | right",
    "Bracketed: (8 - 3)",
    "Postfix: 8 3 -",
    "Value: 5",
    "Score: 3 of 5 right first time",
  ].join("\n")
  expect copy_from(tab) == whole
  tab.click("Missed step 4")
  expect copy_from(tab) == whole and tab.texts(css(".count")) == ["Step 4"]
  tab.click("Watch")
  expect copy_from(tab) == native_copy("8 - 3")
}

test "a copied score says that it's unfinished until Finish or Stop has been made" {
  set_time_limit(120s)
  tab = open_page(expression: "8 - 3")
  tab.click("Practise")
  expect copy_from(tab).lines()[2..] == ["Score: 0 of 0 right first time (unfinished)"]
  click_each(tab, "Plant, Push, Plant")
  expect copy_from(tab).lines()[5..] == ["Score: 3 of 3 right first time (unfinished)"]
  click_each(tab, "Pop, Finish, Back")
  expect copy_from(tab).lines().last() == "Score: 5 of 5 right first time"

  tab.type("Expression", "1 +")
  click_each(tab, "Plant, Push, Stop")
  expect copy_from(tab).lines().last() == "Score: 3 of 3 right first time"
}

test "the button is beside All the steps, and clear of it and of the list" {
  set_time_limit(120s)
  tab = open_page(expression: "1 + 2")
  tab.resize(each(320, 1366), 800)
  tab.click(css("summary"))
  (button, summary) = (tab.bounding_box("Copy the steps"), tab.bounding_box(css("summary")))
  expect button.x >= summary.x + summary.width
  expect summary.y <= button.y and button.y + button.height <= summary.y + summary.height
}

test "the widest and the deepest expressions that fit are copied whole" {
  set_time_limit(120s)
  (expression, steps) = each(("-1" + "+1".repeat(149), 451), ("-".repeat(299) + "1", 600))
  copied = copy_from(open_page(expression: expression))
  expect copied == native_copy(expression) and copied.lines().size == steps + 5
}
