// Each step brings its move into sight.
import test_tabs { css, wait }
import ../../page_helpers {
  Screen, click_each, enter, scroll_page, tightest_screens, to_bottom, to_top, usual_screens,
}
import ./visit { Visit }

with test_tabs

test "nine steps into the quadratic formula, the move is in sight" {
  set_time_limit(120s)
  visit = Visit(each(Screen.laptop, Screen.phone))
  visit.tab.click("Quadratic formula")
  for _ in 0..9 { visit.tab.click("Next") }
  expect visit.move() == ["Plant 2 as a tree", "-", "^", "2"]
  visit.expect_move_in_sight()
}

test "the first join of a long sum is in sight, and so is its root" {
  set_time_limit(120s)
  visit = Visit(:desktop)
  visit.tab.type("Expression", "1+2+3+4+5+6+7+8+9+10+11+12")
  for (step, next) in [("4", "+"), ("34", "")] {
    visit.tab.type("Step", step)
    expect visit.move() == ["Pop + and join two trees", next, "", "+"]
    visit.expect_move_in_sight()
  }
}

// Of up to 25 tokens, these have the deepest stack, the widest tree and the longest words.
test "every move of the most awkward expressions is in sight, on each screen" {
  set_time_limit(240s)
  visit = Visit(each(usual_screens))
  expression = each(
    "{"-".repeat(22)}(1)",
    "a_long_function({"a_rather_long_name * ".repeat(10)}1, 2)",
    "{"(".repeat(23)}{"w".repeat(20)} {"w".repeat(256)}",
    "1 + x {"w".repeat(294)}",
  )
  enter(visit.tab, expression)
  while visit.tab.is_enabled("Next") {
    visit.tab.click("Next")
    visit.expect_move_in_sight()
  }
}

test "each way to step brings the move into sight, from either end of the page" {
  set_time_limit(240s)
  visit = Visit(each(usual_screens))
  tab = visit.tab
  tab.click("Quadratic formula")
  tab.click(css("summary"))
  for distance in [to_top, to_bottom] {
    for way in ["slider", "right", "left", "Last step", "Back", "Go to step 2", "p", "playing"] {
      scroll_page(tab, distance)
      match way {
        "slider" => tab.type("Step", "9")
        "right" | "left" | "p" => tab.press(way)
        "playing" => wait(2100ms)
        else => tab.click(way)
      }

      visit.expect_move_in_sight()
    }
  }
}

test "in a short window, three moves leave the stack and the new leaf in sight" {
  set_time_limit(120s)
  visit = Visit(
    each(Screen.sideways_phone, Screen.least_sideways, Screen.least_short_upright),
    has_touch: true,
  )
  tab = visit.tab
  tab.type("Expression", "1 + 2 * 3")
  for presses in ["Next, Next, Next", "Practise, Plant, Push, Plant", "Pop"] {
    click_each(tab, presses)
    expect visit.move() == ["Plant 2 as a tree", "*", "+", "2"]
    visit.expect_move_in_sight()
  }

  expect tab.has_text(css(".reply"), "Can't pop")
  visit.expect_question_in_sight()
}

test "in the tightest windows, every step fits and the controls keep still, however long the words" {
  set_time_limit(240s)
  visit = Visit(each(tightest_screens), has_touch: true)
  tab = visit.tab
  name = "w".repeat(130)
  for (mode, presses) in [("watch", "Next"), ("practise", "Finish, Show me")] {
    // This has the longest summary of a table, a contest, and the longest heading, reason and
    // reply.
    tab.visit(
      "/?table=1234567rrrrrrr&expression=-1*{name}(2,(3))^{name}%20{"w".repeat(20)}&mode={mode}"
    )
    button = if mode == "watch" { "Next" } else { "Show me" }
    start = tab.bounding_box(button).y
    while tab.is_enabled(button) {
      for label in presses.split(',') {
        tab.click(label.trim())
        visit.expect_step_to_fit()

        // The page scrolls by whole pixels, once to follow the controls and once to show the rest.
        expect (tab.bounding_box(button).y - start).abs() < 2.0
      }
    }

    visit.expect_move_in_sight()
    tab.click("Back")
    visit.expect_step_to_fit()
  }
}

test "the first screen has the first token and Play, in the tightest windows" {
  set_time_limit(240s)
  Visit(each(tightest_screens), has_touch: true).expect_step_to_fit()
}

test "the picture follows a change in the window's height" {
  set_time_limit(120s)
  visit = Visit(:laptop)
  visit.tab.resize(1366, 1200)
  visit.tab.type("Expression", "{"-".repeat(14)}1")
  expect not visit.tab.is_visible("Whole picture")
  visit.tab.resize(1366, 650)
  expect visit.tab.is_visible("Whole picture")
}

test "typing never scrolls the field away" {
  set_time_limit(120s)
  visit = Visit(each(usual_screens))
  visit.tab.click("Play")
  for text in ["1+2+3+4+5+6+7+8+9", "", "-----------1"] {
    visit.tab.type("Expression", text)
    wait(3s)
    visit.expect_in_sight("Expression")
  }
}
