// The verdict on a change of table is in sight, however the change was made.
import test_tabs { css, wait }
import ../../page_helpers { chip, enter, rung, scroll_page, usual_screens }
import ./visit { Visit }

with test_tabs

// It may be in the comparison, or beside the reason.
fn expect_verdict(visit: Visit, verdict: Str) {
  targets = ["#comparison h2", ".narration .badge"].map(place => css(place, text: verdict))
  seen = targets.filter(
    target => visit.tab.count(target) > 0 and visit.is_in_window(visit.tab.bounding_box(target))
  )
  expect not seen.is_empty()
  visit.expect_in_sight(seen[0])
  if verdict != "No difference" {
    if seen[0] == targets[0] { visit.tab.click(css("#comparison h2 button")) }
    visit.expect_move_in_sight()
  }
}

test "on a phone, a ready-made table says what it did, and one press shows the step" {
  set_time_limit(120s)
  visit = Visit(:phone)
  visit.tab.click("Left to right")
  expect visit.tab.texts(css("#comparison h2")) == ["First difference: step 4"]
  visit.expect_in_sight(css("#comparison h2"))
  visit.tab.click("step 4")
  expect visit.move() == ["Pop + and join two trees", "*", "", "+"]
  visit.expect_move_in_sight()
}

test "each way to change the table says what it did, in sight, on each screen" {
  set_time_limit(240s)
  visit = Visit(each(usual_screens))
  tab = visit.tab

  // The longer ending makes a tall picture, and a comparison that's taller than the window.
  enter(tab, "1 + 2 * 3" + each("", "-1".repeat(90)))
  tab.type("Step", "4")
  for (button, verdict) in [
    ("What if their levels swapped?", "First difference: step 4"),
    ("Switch back", "First difference: step 4"),
    ("Level 6 groups right", "No difference"),
    ("Left to right", "First difference: step 4"),
    ("What if they grouped right?", "First difference: step 4"),
    ("Level 5 groups left", "No difference"),
  ] {
    tab.click(button)
    expect_verdict(visit, verdict)
  }

  tab.drag(chip("+"), rung(7))
  expect_verdict(visit, "First difference: step 4")
  wait(1s)
  tab.press_in("Move plus", "space")
  for key in ["down", "space"] { tab.press(key) }
  expect_verdict(visit, "No difference")
}

test "a picture that grows above the table doesn't push the verdict off a phone" {
  set_time_limit(120s)
  visit = Visit(:phone)
  tab = visit.tab
  tab.type("Expression", "1^2*3^4+5^6*7^8")
  button = tab.bounding_box("Left to right")
  scroll_page(tab, button.y + button.height - 790.0)
  tab.click("Left to right")
  expect_verdict(visit, "First difference: step 7")
}
