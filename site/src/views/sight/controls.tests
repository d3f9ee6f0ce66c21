// The controls stay under the pointer, and cover no token that matters.
import test_tabs { css, wait }
import ../../page_helpers { Screen, click_each, open_page, scroll_page, to_top, usual_screens }
import ./visit { Visit }

with test_tabs

test "Next stays under the pointer from the first step to the last" {
  set_time_limit(120s)
  tab = Visit(each(usual_screens)).tab
  tab.click(each("8 - 3 - 2", "Quadratic formula"))
  tab.hover("Next")
  for _ in 0..31 {
    tab.pointer_down()
    tab.pointer_up()
  }

  expect tab.texts(css(".narration h2")) == ["Finish"]
}

test "Back stays under the pointer as the forms come and go, in a window of any height" {
  set_time_limit(120s)
  tab = Visit(:desktop).tab
  for height in [650, 720, 800, 1200] {
    tab.resize(1280, height)
    click_each(tab, "8 - 3 - 2, Next")
    start = tab.bounding_box("Back").y
    for button in ["Last step", "Back"] {
      tab.click(button)
      expect (tab.bounding_box("Back").y - start).abs() < 1.0
    }
  }
}

test "the controls keep still on a touch screen, where the words and buttons are larger" {
  set_time_limit(120s)
  tab = open_page(screen: :phone, has_touch: true)
  tab.click("Next")
  start = tab.bounding_box(css(".controls")).y
  while tab.is_enabled("Next") {
    tab.click("Next")
    expect (tab.bounding_box(css(".controls")).y - start).abs() < 1.0
  }
}

test "however the page has been scrolled, the controls cover no token that a move depends on" {
  set_time_limit(240s)
  screen =
    each(Screen.least_short_upright, Screen.shorter_phone, Screen.least_sideways, Screen.laptop)
  visit = Visit(screen, has_touch: true)
  tab = visit.tab
  for presses in [
    "8 - 3 - 2",
    "Level 2 groups left",
    "Practise, 8 - 3 - 2",
    "Plant, Push, Plant, Push",
    "Maths",
  ] {
    click_each(tab, presses)
    scroll_page(tab, to_top)
    for _ in 0..4 {
      controls = tab.bounding_box(css(".controls"))
      expect not visit.token_boxes().any(box => box.overlaps(controls))
      scroll_page(tab, 80.0)
    }
  }

  for text in ["", "1 + 2"] {
    tab.type("Expression", text)
    wait(1s)
    visit.expect_in_sight("Expression")
  }
}

test "the controls float at the start, and after a change of table wait for the next step" {
  set_time_limit(120s)
  visit = Visit(:laptop)
  tab = visit.tab
  controls = tab.bounding_box(css(".controls"))
  expect (controls.y + controls.height - 650.0).abs() < 1.0

  title = tab.bounding_box(css("h1"))
  tab.click("Left to right")
  expect tab.bounding_box(css("h1")) == title
  expect not visit.is_in_window(tab.bounding_box(css(".controls")))

  tab.click("step 4")
  expect tab.is_visible("Step 4 of 26")
  visit.expect_move_in_sight()
}
