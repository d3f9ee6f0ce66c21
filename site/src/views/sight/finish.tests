// The forms and the value are in sight at the finish.
import test_tabs { css }
import ../../page_helpers {
  Screen, click_each, enter, scroll_page, to_bottom, to_top, usual_screens,
}
import ./visit { Visit }

with test_tabs

fn expect_forms_in_sight(visit: Visit) {
  for row in 1..=3 { visit.expect_in_sight(css("#outcome dd:nth-of-type({row})")) }
  forms = visit.tab.bounding_box(css("#outcome dl"))
  for cover in [".narration", ".controls"] {
    expect not forms.overlaps(visit.tab.bounding_box(css(cover)))
  }

  visit.expect_move_in_sight()
}

test "at the finish, the forms and the value are in sight with the controls" {
  set_time_limit(120s)
  visit = Visit(each(usual_screens))
  tab = visit.tab
  click_each(tab, "Practise, Plant, Watch, Last step")
  expect tab.texts(css("#outcome dd")) == [
    "((1 + (2 * (3 ^ 2))) - (abs((-4)) / (7 - 5)))",
    "1 2 3 2 ^ * + 4 neg abs:1 7 5 - / -",
    "17",
  ]
  expect_forms_in_sight(visit)
  for expression in ["1", "1{"+1".repeat(12)}", "{"-".repeat(24)}{"w".repeat(276)}"] {
    enter(tab, expression)
    tab.click("Last step")
    expect_forms_in_sight(visit)
    for distance in [to_top, to_bottom] {
      scroll_page(tab, distance)
      tab.press("right")
      expect_forms_in_sight(visit)
    }
  }
}

test "the longest forms are in sight with the longest score" {
  set_time_limit(240s)
  visit = Visit(each(Screen.laptop, Screen.phone), has_touch: true)
  tab = visit.tab
  tab.visit("/?expression={"-".repeat(24)}{"w".repeat(each(16, 76, 276))}&mode=practise")
  tab.press("6")
  for _ in 0..50 { tab.click("Show me") }
  expect_forms_in_sight(visit)
  visit.expect_in_sight(css(".score strong", text: "0 of 50 right first time"))
}
