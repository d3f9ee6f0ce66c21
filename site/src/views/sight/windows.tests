// Where one layout gives way to the next, to the pixel.
import test_tabs { css }
import ../../page_helpers { click_each, open_page, text_of }

with test_tabs

test "the badge gives the verdict just when the table is below the picture" {
  set_time_limit(120s)
  (width, is_beside, badge) =
    each((993, true, "First step that differs"), (992, false, "First difference: step 4"))
  tab = open_page(expression: "1 + 2 * 3")
  tab.resize(width, 800)
  click_each(tab, "Left to right, step 4")
  (picture, table) = (tab.bounding_box(css("#stage")), tab.bounding_box(css("aside")))
  expect (table.x >= picture.x + picture.width) == is_beside
  expect (table.y >= picture.y + picture.height) == not is_beside
  expect text_of(tab, ".narration .badge") == badge
}

test "only a short window has no subtitle" {
  set_time_limit(120s)
  tab = open_page()
  for (width, height, is_shown) in [
    (640, 656, true),
    (641, 655, true),
    (641, 576, true),
    (640, 655, false),
    (641, 575, false),
    (1366, 575, false),
  ] {
    tab.resize(width, height)
    expect tab.is_visible(css("hgroup p")) == is_shown
  }
}
