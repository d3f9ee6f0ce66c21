// Practise's question, its reply and its score are in sight with the move.
import test_tabs { css, wait }
import ../../page_helpers {
  Screen, click_each, scroll_page, tightest_screens, to_bottom, to_top, usual_screens,
}
import ./visit { Visit }

with test_tabs

test "Practise's first question comes with the first token in sight, also after a reload" {
  set_time_limit(120s)
  visit = Visit(:shorter_phone, has_touch: true)
  visit.tab.click("Practise")
  for _ in 0..2 {
    wait(1s)
    expect visit.move() == ["Ready to parse", "1", "", ""]
    visit.expect_question_in_sight()
    visit.tab.reload()
  }
}

test "a link to Practise opens at its first question, wherever the page had been scrolled" {
  set_time_limit(240s)
  visit = Visit(each(tightest_screens), has_touch: true)
  visit.tab.visit("/?mode=practise")
  visit.expect_step_to_fit()
  scroll_page(visit.tab, to_bottom)
  visit.tab.reload()
  wait(1s)
  visit.expect_step_to_fit()
}

test "a reply is in sight with its two operators, the choices and the table" {
  set_time_limit(120s)
  visit = Visit(each(usual_screens))
  click_each(visit.tab, "Practise, Plant, Push, Plant, Push, Plant, Push, Plant, Push")
  expect visit.tab.has_text(css(".reply"), "^ on level 6 binds tighter than - on level 2")
  expect visit.move() == ["Plant 2 as a tree", "-", "^", "2"]
  expect visit.tab.texts(css(".levels li")).map(level => level.replace("Level ", ""))
    == ["6 ^ right", "5 neg left", "4 * / % left", "2 + - left"]
  visit.expect_question_in_sight()

  // The first two of these keys are wrong.
  for (distance, key) in [(to_bottom, "1"), (to_top, "2"), (to_bottom, "3"), (to_top, "3")] {
    scroll_page(visit.tab, distance)
    visit.tab.press(key)
    visit.expect_question_in_sight()
  }

  visit.tab.click("What if their levels swapped?")
  visit.expect_in_sight(css(".narration .badge", text: "First difference: step 4"))
  visit.expect_question_in_sight()
}

// These have the longest reason, the longest reply and the most steps to review.
test "the choices stay under the pointer, and each answer is in sight, however long the words" {
  set_time_limit(240s)
  visit = Visit(each(usual_screens))
  tab = visit.tab
  tab.visit("/?expression=&table=1234567rrrrrrr&mode=practise")
  tab.paste(
    "Expression",
    each("1 + {"w".repeat(200)} {"w".repeat(90)}", "({"-".repeat(21)}1) {"w".repeat(275)}"),
  )
  start = tab.bounding_box(css(".choices")).y
  var step = 0
  while tab.is_enabled("Show me") {
    for button in ["Finish", "Show me"] {
      tab.click(button)
      expect (tab.bounding_box(css(".choices")).y - start).abs() < 1.0
      if step < 4 or step % 22 == 0 or tab.is_disabled("Show me") {
        visit.expect_question_in_sight()
      }
    }

    step += 1
  }

  visit.expect_in_sight(css(".score strong"))
}

test "a long score doesn't crowd out a step that's being reviewed" {
  set_time_limit(240s)
  visit = Visit(each(Screen.least_short_upright, Screen.least_sideways), has_touch: true)
  visit.tab.visit("/?expression={"-".repeat(24)}1&mode=practise")
  for _ in 0..50 { visit.tab.click("Show me") }
  visit.expect_in_sight(css(".score strong"))
  visit.tab.click("Shown step 40")
  visit.expect_step_to_fit()
}
