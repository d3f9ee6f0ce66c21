import test_tabs { BrowserTab, css, open_tab, wait }
import ../page_helpers { click_each, copy_from, open_page, text_of }

with test_tabs

fn score(tab: BrowserTab) -> Text { text_of(tab, ".score strong, .review > *") }

test "each mode has its own opening words" {
  set_time_limit(120s)
  tab = open_page(mode: :practise)
  expect text_of(tab, ".narration :is(h2, p)")
    == "Ready to parse | You make the moves. Look at the next token and the top of the stack, and choose."
  tab.click("Watch")
  expect text_of(tab, ".narration :is(h2, p)")
    == "Ready to parse | Press Play or Next to move the first token. Dotted lines show where branches will grow."
}

test "right choices make the moves, and nothing shows before it's made" {
  set_time_limit(120s)
  tab = open_page(expression: "1 + 2 * 3", mode: :practise)
  tab.click(css("summary"))
  expect tab.count(css(".log td button")) == 0 and not tab.screen().contains("Play")
  click_each(tab, "Plant, Push, Plant")
  expect tab.count(css(".planned, .bud")) == 0 and not tab.screen().contains("of 8")
  expect text_of(tab, ".log td button") == "1 | 2 | 3" and text_of(tab, "#outcome dd") == "1 2"
  expect tab.attribute("Step", "max") == "3" and tab.value("Step") == "3"

  click_each(tab, "Push, Plant, Pop, Pop")
  expect text_of(tab, "#outcome dt") == "Postfix so far"
  click_each(tab, "Finish")
  expect text_of(tab, "#outcome dd") == "(1 + (2 * 3)) | 1 2 3 * + | 7"
  expect score(tab) == "8 of 8 right first time"
}

test "a wrong choice moves nothing, and is told why" {
  set_time_limit(120s)
  tab = open_page(expression: "1 + 2 * 3", mode: :practise)
  click_each(tab, "Plant, Push, Plant, Pop")
  expect text_of(tab, ".count") == "Step 3" and text_of(tab, ".in-stack") == "+"
  expect text_of(tab, ".reply")
    == "Can't pop: * on level 4 binds tighter than + on level 2, so + has to wait on the stack."
  click_each(tab, "Plant")
  expect text_of(tab, ".reply") == "Can't plant: * isn't a number or a name."
  click_each(tab, "Push")
  expect text_of(tab, ".said") == "Step 4: missed What's the next move?"
  expect text_of(tab, ".narration p").ends_with("So the new * goes on top, and will leave first.")
}

test "keys 1 to 6 choose, except in the field or while they're held" {
  set_time_limit(120s)
  tab = open_page(mode: :practise)
  tab.type("Expression", "max(1 + 2, -3)")
  expect text_of(tab, ".count") == "Step 0" and tab.count(css(".reply")) == 0
  tab.focus("Show me")
  tab.key_down("2")
  tab.key_repeat("2")
  tab.key_up("2")
  expect text_of(tab, ".count") == "Step 1" and tab.count(css(".reply")) == 0
  for key in "1 2 1 3 4 2 1 3 3 5".words() { tab.press(key) }
  expect text_of(tab, ".narration h2") == "Finish"

  tab.type("Expression", "2 * (3 + 4)")
  click_each(tab, "Plant, Push, Push, Plant, Pop")
  expect text_of(tab, ".reply").contains("the ( on top of the stack is a wall")
  tab.press("6")
  expect text_of(tab, ".reply").starts_with("Can't stop")
}

test "a mistake in the expression is the student's to find" {
  set_time_limit(120s)
  tab = open_page(expression: "(1 + 2", mode: :practise)
  click_each(tab, "Push, Plant, Push, Plant")
  expect not tab.screen().contains("malformed")
  click_each(tab, "Stop")
  expect text_of(tab, ".reply").ends_with("+ has to leave the stack first.")
  click_each(tab, "Pop, Finish")
  expect text_of(tab, ".reply") == "Can't finish: ( is still on the stack."
  click_each(tab, "Stop")
  expect text_of(tab, ".narration p") == "( is still on the stack, and no ) came to close it."
  expect score(tab) == "4 of 6 right first time | Missed | 5 | 6"
}

test "a long name is whole in a heading and a reason, and cut in the picture and a reply" {
  set_time_limit(120s)
  tab = open_page(expression: "celsius_to_kelvin(1", mode: :practise)
  tab.click("Push")
  expect text_of(tab, ".narration h2") == "Push celsius_to_kelvin("
  expect text_of(tab, ".in-stack") == "celsius…elvin("
  click_each(tab, "Plant, Drop")
  expect text_of(tab, ".reply") == "Can't drop: the input has ended, with no ) for celsius…elvin(."
  tab.click("Stop")
  expect text_of(tab, ".narration :is(h2, p)")
    == "Stop at the end | celsius_to_kelvin( is still on the stack, and no ) came to close it."
  expect copy_from(tab).lines().last() == "Score: 2 of 3 right first time"
}

test "a token that can't be read isn't red until the Stop" {
  set_time_limit(120s)
  tab = open_page(expression: "1 $ 1.2.3", mode: :practise)
  click_each(tab, "Plant")
  expect tab.count(css(".unreadable, .offender")) == 0
  click_each(tab, "Stop")
  expect text_of(tab, ".offender") == "$"
  tab.click("Watch")
  expect tab.count(css(".unreadable")) == 2 and tab.screen().contains("malformed")
}

test "looking back takes no answer, and nothing goes past the latest step" {
  set_time_limit(120s)
  tab = open_page(expression: "1 + 2 * 3", mode: :practise)
  click_each(tab, "Plant, Push, Plant, Back, Back")
  for key in 1..=6 { tab.press("{key}") }
  expect text_of(tab, ".count") == "Step 1"
    and tab.is_disabled("Push")
    and tab.is_disabled("Show me")
  tab.click("Last step")
  for key in ["right", "p"] { tab.press(key) }
  wait(5s)
  expect text_of(tab, ".count") == "Step 3" and tab.is_disabled("Next")
  click_each(tab, "Push")
  expect text_of(tab, ".said .badge") == "Step 4: right"
}

test "a link keeps the mode and no moves, and Watch keeps the step" {
  set_time_limit(120s)
  tab = open_page(expression: "1 + 2 * 3", mode: :practise)
  click_each(tab, "Plant, Push, Plant, Practise, Copy link")
  friend = open_tab("/?{(tab.copied() else "").cut('?').1 else ""}", browser: "friend")
  expect friend.value("Expression") == "1 + 2 * 3" and text_of(friend, ".count") == "Step 0"
  expect text_of(friend, ".segmented [aria-pressed=true]") == "Practise"

  tab.click("Watch")
  tab.press("2")
  expect text_of(tab, ".count") == "Step 3 of 8" and tab.count(css(".planned")) == 4
  wait(1s)
  expect not tab.address().contains("mode")
  click_each(tab, "Play, Practise")
  wait(5s)
  expect text_of(tab, ".count") == "Step 0" and tab.address().ends_with("&mode=practise")

  tab.visit("/?expression=1%2B2&table=2244465lllllrl")
  expect text_of(tab, ".segmented [aria-pressed=true]") == "Watch"
}

test "the score counts first answers, and leads to each missed or shown step" {
  set_time_limit(120s)
  tab = open_page(expression: "1 + 2 * 3", mode: :practise)
  click_each(tab, "Plant, Push, Plant, Pop, Plant, Push, Show me, Pop, Pop")
  expect score(tab) == ""
  click_each(tab, "Finish, Missed step 4")
  expect text_of(tab, ".narration h2") == "Push *"
  click_each(tab, "Shown step 5")
  expect text_of(tab, ".narration h2") == "Plant 3 as a tree"
  expect score(tab) == "6 of 8 right first time | Missed | 4 | Shown | 5"
}

test "Try again, typing and an example each start a fresh attempt" {
  set_time_limit(120s)
  tab = open_page(expression: "-3 ^ 2", mode: :practise)
  for _ in 0..7 { tab.click("Show me") }
  for way in ["Try again", "typing", "-3 ^ 2"] {
    if way == "typing" { tab.type("Expression", "-3 ^ 2") } else { tab.click(way) }
    expect text_of(tab, ".count") == "Step 0" and score(tab) == "" and tab.is_disabled("Next")
    click_each(tab, "Push, Plant, Push, Plant, Pop, Pop, Stop, Show me")
    expect score(tab) == "6 of 7 right first time | Missed | 7"
  }
}

test "a table that alters a step that's been made asks for it again" {
  set_time_limit(120s)
  tab = open_page(expression: "8 - 3 - 2", mode: :practise)
  click_each(tab, "Plant, Show me, Plant, Pop, Push, Plant, Level 2 groups left")
  expect text_of(tab, "#comparison h2") == "First difference: step 4"
  expect text_of(tab, ".count") == "Step 3" and tab.count(css(".version")) == 0
  click_each(tab, "Push, Plant, Pop, Pop, Finish")
  expect text_of(tab, "dd") == "(8 - (3 - 2)) | 8 3 2 - - | 7"
  expect score(tab) == "7 of 8 right first time | Shown | 2"
}

test "a difference that's still to come isn't told until its step is made" {
  set_time_limit(120s)
  tab = open_page(expression: "1 + 2 * 3", mode: :practise)
  click_each(tab, "Plant, Push, Plant, Level 6 groups right")
  with_none_coming = text_of(tab, "#comparison > *, .narration")
  click_each(tab, "Maths, Pop, Left to right")
  expect text_of(tab, "#comparison h2") == "No difference so far" and tab.count(css(".reply")) == 0
  expect text_of(tab, "#comparison > *, .narration") == with_none_coming
  click_each(tab, "Pop")
  expect text_of(tab, "#comparison h2") == "First difference: step 4"
  click_each(tab, "Push, Plant, Pop, Finish")
  expect text_of(tab, "dd") == "((1 + 2) * 3) | 1 2 + 3 * | 9"
  expect score(tab) == "7 of 8 right first time | Missed | 4"
}

test "a What if loses its step for good, and Watch's comparison doesn't follow into Practise" {
  set_time_limit(120s)
  tab = open_page(expression: "1 + 2 * 3", mode: :practise)
  click_each(tab, "Plant, Push, Plant, Show me, Stop, What if their levels swapped?")
  expect text_of(tab, ".narration .badge") == "First difference: step 4"
  expect text_of(tab, ".count") == "Step 3" and tab.count(css(".reply")) == 0
  click_each(tab, "Switch back")
  expect text_of(tab, "#comparison h2") == "No difference so far" and tab.is_disabled("Next")
  click_each(tab, "Push, Plant, Pop, Pop, Finish")
  expect score(tab) == "8 of 8 right first time"

  click_each(tab, "Left to right")
  expect score(tab) == "" and tab.is_enabled("Pop")
  click_each(tab, "Watch")
  expect tab.count(css(".version")) == 2
  click_each(tab, "Practise")
  expect tab.count(css("#comparison")) == 0
}

test "random use doesn't break Practise" {
  set_time_limit(240s)
  open_tab("/?expression=1-2-3&mode=practise").run_random_steps(60)
}
