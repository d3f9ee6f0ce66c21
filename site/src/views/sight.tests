// What a student can see without scrolling by hand.
import test_tabs { BoundingBox, BrowserTab, css, wait }
import ../page_helpers {
  Screen, chip, click_each, enter, open_page, rung, scroll_page, tightest_screens, to_bottom,
  to_top, usual_screens,
}

with test_tabs

const next_token = "svg > :nth-child(1 of :has(> .in-input)) > .token"
const top_of_stack = "svg > :nth-last-child(1 of :has(> .in-stack)) > .token"
const moved_token = ".token.subject:not(.in-dropped)"

// A token of this height, with its halo, has letters of 12 pixels.
const readable_height = 31.4

type Visit { tab: BrowserTab, screen: Screen }

// Tokens don't travel, so each is in its place as soon as a step has been taken.
fn Visit.new(screen: Screen, has_touch: Bool = false) -> Visit {
  tab = open_page(screen: screen, has_touch: has_touch)
  tab.set_reduced_motion(true)
  Visit { tab, screen }
}

fn Visit.is_in_window(self, box: BoundingBox) -> Bool {
  -1.0 < box.x < F64(@screen.width + 1) - box.width
    and -1.0 < box.y < F64(@screen.height + 1) - box.height
}

// A hover fails if the target is covered or cut off, unless it can scroll to uncover it.
fn Visit.expect_in_sight(self, target: Str) {
  box = @tab.bounding_box(target)
  expect @is_in_window(box)
  @tab.hover(target)
  expect @tab.bounding_box(target) == box
}

fn Visit.expect_move_in_sight(self) {
  for part in [".controls", ".narration h2", ".narration p"] { @expect_in_sight(css(part)) }
  for token in [next_token, top_of_stack, moved_token] {
    if @tab.count(css(token)) == 0 { continue }
    @expect_in_sight(css(token))
    expect @tab.bounding_box(css(token)).height >= readable_height
  }
}

// Gives the heading, the next token, the top of the stack and the token that moved.
fn Visit.move(self) -> List<Text> {
  [".narration h2", next_token, top_of_stack, moved_token].map(
    part => @tab.texts(css(part)).join("")
  )
}

test "nine steps into the quadratic formula, the move is in sight" {
  set_time_limit(120s)
  visit = Visit(each(Screen.laptop, Screen.phone))
  visit.tab.click("Quadratic formula")
  for _ in 0..9 { visit.tab.click("Next") }
  expect visit.move() == ["Plant 2 as a tree", "-", "^", "2"]
  visit.expect_move_in_sight()
}

test "the first join of a long sum is in sight, and so is its root" {
  set_time_limit(120s)
  visit = Visit(:desktop)
  visit.tab.type("Expression", "1+2+3+4+5+6+7+8+9+10+11+12")
  for (step, next) in [("4", "+"), ("34", "")] {
    visit.tab.type("Step", step)
    expect visit.move() == ["Pop + and join two trees", next, "", "+"]
    visit.expect_move_in_sight()
  }
}

// Of up to 25 tokens, these have the deepest stack, the widest tree and the longest words.
test "every move of the most awkward expressions is in sight, on each screen" {
  set_time_limit(240s)
  visit = Visit(each(usual_screens))
  expression = each(
    "{"-".repeat(22)}(1)",
    "a_long_function({"a_rather_long_name * ".repeat(10)}1, 2)",
    "{"(".repeat(23)}{"w".repeat(20)} {"w".repeat(256)}",
    "1 + x {"w".repeat(294)}",
  )
  enter(visit.tab, expression)
  while visit.tab.is_enabled("Next") {
    visit.tab.click("Next")
    visit.expect_move_in_sight()
  }
}

test "each way to step brings the move into sight, from either end of the page" {
  set_time_limit(240s)
  visit = Visit(each(usual_screens))
  tab = visit.tab
  tab.click("Quadratic formula")
  tab.click(css("summary"))
  for distance in [to_top, to_bottom] {
    for way in ["slider", "right", "left", "Last step", "Back", "Go to step 2", "p", "playing"] {
      scroll_page(tab, distance)
      match way {
        "slider" => tab.type("Step", "9")
        "right" | "left" | "p" => tab.press(way)
        "playing" => wait(2100ms)
        else => tab.click(way)
      }

      visit.expect_move_in_sight()
    }
  }
}

test "Next stays under the pointer from the first step to the last" {
  set_time_limit(120s)
  tab = Visit(each(usual_screens)).tab
  tab.click(each("8 - 3 - 2", "Quadratic formula"))
  tab.hover("Next")
  for _ in 0..31 {
    tab.pointer_down()
    tab.pointer_up()
  }

  expect tab.texts(css(".narration h2")) == ["Finish"]
}

test "typing never scrolls the field away" {
  set_time_limit(120s)
  visit = Visit(each(usual_screens))
  visit.tab.click("Play")
  for text in ["1+2+3+4+5+6+7+8+9", "", "-----------1"] {
    visit.tab.type("Expression", text)
    wait(3s)
    visit.expect_in_sight("Expression")
  }
}

test "the controls keep still on a touch screen, where the words and buttons are larger" {
  set_time_limit(120s)
  tab = open_page(screen: :phone, has_touch: true)
  tab.click("Next")
  start = tab.bounding_box(css(".controls")).y
  while tab.is_enabled("Next") {
    tab.click("Next")
    expect (tab.bounding_box(css(".controls")).y - start).abs() < 1.0
  }
}

test "the picture follows a change in the window's height" {
  set_time_limit(120s)
  visit = Visit(:laptop)
  visit.tab.resize(1366, 1200)
  visit.tab.type("Expression", "{"-".repeat(14)}1")
  expect not visit.tab.is_visible("Whole picture")
  visit.tab.resize(1366, 650)
  expect visit.tab.is_visible("Whole picture")
}

test "on a phone, a ready-made table says what it did, and one press shows the step" {
  set_time_limit(120s)
  visit = Visit(:phone)
  visit.tab.click("Left to right")
  expect visit.tab.texts(css("#comparison h2")) == ["First difference: step 4"]
  visit.expect_in_sight(css("#comparison h2"))
  visit.tab.click("step 4")
  expect visit.move() == ["Pop + and join two trees", "*", "", "+"]
  visit.expect_move_in_sight()
}

test "each way to change the table says what it did, in sight, on each screen" {
  set_time_limit(240s)
  visit = Visit(each(usual_screens))
  tab = visit.tab

  // The longer ending makes a tall picture, and a comparison that's taller than the window.
  enter(tab, "1 + 2 * 3" + each("", "-1".repeat(90)))
  tab.type("Step", "4")
  for (button, verdict) in [
    ("What if their levels swapped?", "First difference: step 4"),
    ("Switch back", "First difference: step 4"),
    ("Level 6 groups right", "No difference"),
    ("Left to right", "First difference: step 4"),
    ("What if they grouped right?", "First difference: step 4"),
    ("Level 5 groups left", "No difference"),
  ] {
    tab.click(button)
    visit.expect_verdict(verdict)
  }

  tab.drag(chip("+"), rung(7))
  visit.expect_verdict("First difference: step 4")
  wait(1s)
  tab.press_in("Move plus", "space")
  for key in ["down", "space"] { tab.press(key) }
  visit.expect_verdict("No difference")
}

test "a picture that grows above the table doesn't push the verdict off a phone" {
  set_time_limit(120s)
  visit = Visit(:phone)
  tab = visit.tab
  tab.type("Expression", "1^2*3^4+5^6*7^8")
  button = tab.bounding_box("Left to right")
  scroll_page(tab, button.y + button.height - 790.0)
  tab.click("Left to right")
  visit.expect_verdict("First difference: step 7")
}

// It may be in the comparison, or beside the reason.
fn Visit.expect_verdict(self, verdict: Str) {
  targets = ["#comparison h2", ".narration .badge"].map(place => css(place, text: verdict))
  seen =
    targets.filter(target => @tab.count(target) > 0 and @is_in_window(@tab.bounding_box(target)))
  expect not seen.is_empty()
  @expect_in_sight(seen[0])
  if verdict != "No difference" {
    if seen[0] == targets[0] { @tab.click(css("#comparison h2 button")) }
    @expect_move_in_sight()
  }
}

// Besides the move, that's the choices, the reply or the score, and the table while a move is
// asked.
fn Visit.expect_question_in_sight(self) {
  for part in [".choices", ".said"] { @expect_in_sight(css(part)) }
  if @tab.is_enabled("Show me") { @expect_in_sight(css(".levels")) }
  @expect_move_in_sight()
}

test "a reply is in sight with its two operators, the choices and the table" {
  set_time_limit(120s)
  visit = Visit(each(usual_screens))
  click_each(visit.tab, "Practise, Plant, Push, Plant, Push, Plant, Push, Plant, Push")
  expect visit.tab.has_text(css(".reply"), "^ on level 6 binds tighter than - on level 2")
  expect visit.move() == ["Plant 2 as a tree", "-", "^", "2"]
  expect visit.tab.texts(css(".levels li")).map(level => level.replace("Level ", ""))
    == ["6 ^ right", "5 neg left", "4 * / % left", "2 + - left"]
  visit.expect_question_in_sight()

  // The first two of these keys are wrong.
  for (distance, key) in [(to_bottom, "1"), (to_top, "2"), (to_bottom, "3"), (to_top, "3")] {
    scroll_page(visit.tab, distance)
    visit.tab.press(key)
    visit.expect_question_in_sight()
  }

  visit.tab.click("What if their levels swapped?")
  visit.expect_in_sight(css(".narration .badge", text: "First difference: step 4"))
  visit.expect_question_in_sight()
}

// These have the longest reason, the longest reply and the most steps to review.
test "the choices stay under the pointer, and each answer is in sight, however long the words" {
  set_time_limit(240s)
  visit = Visit(each(usual_screens))
  tab = visit.tab
  tab.visit("/?expression=&table=1234567rrrrrrr&mode=practise")
  tab.paste(
    "Expression",
    each("1 + {"w".repeat(200)} {"w".repeat(90)}", "({"-".repeat(21)}1) {"w".repeat(275)}"),
  )
  start = tab.bounding_box(css(".choices")).y
  var step = 0
  while tab.is_enabled("Show me") {
    for button in ["Finish", "Show me"] {
      tab.click(button)
      expect (tab.bounding_box(css(".choices")).y - start).abs() < 1.0
      if step < 4 or step % 22 == 0 or tab.is_disabled("Show me") {
        visit.expect_question_in_sight()
      }
    }

    step += 1
  }

  visit.expect_in_sight(css(".score strong"))
}

fn Visit.expect_forms_in_sight(self) {
  for row in 1..=3 { @expect_in_sight(css("#outcome dd:nth-of-type({row})")) }
  forms = @tab.bounding_box(css("#outcome dl"))
  for cover in [".narration", ".controls"] {
    expect not forms.overlaps(@tab.bounding_box(css(cover)))
  }

  @expect_move_in_sight()
}

test "at the finish, the forms and the value are in sight with the controls" {
  set_time_limit(120s)
  visit = Visit(each(usual_screens))
  tab = visit.tab
  click_each(tab, "Practise, Plant, Watch, Last step")
  expect tab.texts(css("#outcome dd")) == [
    "((1 + (2 * (3 ^ 2))) - (abs((-4)) / (7 - 5)))",
    "1 2 3 2 ^ * + 4 neg abs:1 7 5 - / -",
    "17",
  ]
  visit.expect_forms_in_sight()
  for expression in ["1", "1{"+1".repeat(12)}", "{"-".repeat(24)}{"w".repeat(276)}"] {
    enter(tab, expression)
    tab.click("Last step")
    visit.expect_forms_in_sight()
    for distance in [to_top, to_bottom] {
      scroll_page(tab, distance)
      tab.press("right")
      visit.expect_forms_in_sight()
    }
  }
}

test "the longest forms are in sight with the longest score" {
  set_time_limit(240s)
  visit = Visit(each(Screen.laptop, Screen.phone), has_touch: true)
  tab = visit.tab
  tab.visit("/?expression={"-".repeat(24)}{"w".repeat(each(16, 76, 276))}&mode=practise")
  tab.press("6")
  for _ in 0..50 { tab.click("Show me") }
  visit.expect_forms_in_sight()
  visit.expect_in_sight(css(".score strong", text: "0 of 50 right first time"))
}

test "Back stays under the pointer as the forms come and go, in a window of any height" {
  set_time_limit(120s)
  tab = Visit(:desktop).tab
  for height in [650, 720, 800, 1200] {
    tab.resize(1280, height)
    click_each(tab, "8 - 3 - 2, Next")
    start = tab.bounding_box("Back").y
    for button in ["Last step", "Back"] {
      tab.click(button)
      expect (tab.bounding_box("Back").y - start).abs() < 1.0
    }
  }
}

test "in a short window, three moves leave the stack and the new leaf in sight" {
  set_time_limit(120s)
  visit =
    Visit(each(Screen.sideways_phone, Screen.least_sideways, Screen.least_upright), has_touch: true)
  tab = visit.tab
  tab.type("Expression", "1 + 2 * 3")
  for presses in ["Next, Next, Next", "Practise, Plant, Push, Plant", "Pop"] {
    click_each(tab, presses)
    expect visit.move() == ["Plant 2 as a tree", "*", "+", "2"]
    visit.expect_move_in_sight()
  }

  expect tab.has_text(css(".reply"), "Can't pop")
  visit.expect_question_in_sight()
}

test "Practise's first question comes with the first token in sight, also after a reload" {
  set_time_limit(120s)
  visit = Visit(:shorter_phone, has_touch: true)
  visit.tab.click("Practise")
  for _ in 0..2 {
    wait(1s)
    expect visit.move() == ["Ready to parse", "1", "", ""]
    visit.expect_question_in_sight()
    visit.tab.reload()
  }
}

// The boxes of the next token, the top of the stack and the token that moved.
fn Visit.token_boxes(self) -> List<BoundingBox> {
  @tab.bounding_boxes(css("{next_token}, {top_of_stack}, {moved_token}, .terminus.offender"))
}

// This goes by boxes alone, which is quick enough for every step.
fn Visit.expect_step_to_fit(self) {
  [narration, controls] = @tab.bounding_boxes(css(".narration, .controls")) else panic("both show")
  expect @is_in_window(narration) and @is_in_window(controls)
  for box in @token_boxes() {
    expect narration.y + narration.height <= box.y and box.y + box.height <= controls.y
    expect @is_in_window(box) and box.height >= readable_height
  }

  // Each has room for a line at least.
  for box in @tab.bounding_boxes(css(".narration :is(h2, p, button), .said > *")) {
    holder = if box.y < controls.y { narration } else { controls }
    expect box.height >= 17.0 and holder.y <= box.y <= holder.y + holder.height - box.height
  }
}

test "in the tightest windows, every step fits and the controls keep still, however long the words" {
  set_time_limit(240s)
  visit = Visit(each(tightest_screens), has_touch: true)
  tab = visit.tab
  name = "w".repeat(130)
  for (mode, presses) in [("watch", "Next"), ("practise", "Finish, Show me")] {
    // This has the longest summary of a table, a contest, and the longest heading, reason and
    // reply.
    tab.visit(
      "/?table=1234567rrrrrrr&expression=-1*{name}(2,(3))^{name}%20{"w".repeat(20)}&mode={mode}"
    )
    button = if mode == "watch" { "Next" } else { "Show me" }
    start = tab.bounding_box(button).y
    while tab.is_enabled(button) {
      for label in presses.split(',') {
        tab.click(label.trim())
        visit.expect_step_to_fit()

        // The page scrolls by whole pixels, once to follow the controls and once to show the rest.
        expect (tab.bounding_box(button).y - start).abs() < 2.0
      }
    }

    visit.expect_move_in_sight()
    tab.click("Back")
    visit.expect_step_to_fit()
  }
}

test "a long score doesn't crowd out a step that's being reviewed" {
  set_time_limit(240s)
  visit = Visit(each(Screen.least_upright, Screen.least_sideways), has_touch: true)
  visit.tab.visit("/?expression={"-".repeat(24)}1&mode=practise")
  for _ in 0..50 { visit.tab.click("Show me") }
  visit.expect_in_sight(css(".score strong"))
  visit.tab.click("Shown step 40")
  visit.expect_step_to_fit()
}

test "the first screen has the first token and Play, in the tightest windows" {
  set_time_limit(240s)
  Visit(each(tightest_screens), has_touch: true).expect_step_to_fit()
}

test "a link to Practise opens at its first question, wherever the page had been scrolled" {
  set_time_limit(240s)
  visit = Visit(each(tightest_screens), has_touch: true)
  visit.tab.visit("/?mode=practise")
  visit.expect_step_to_fit()
  scroll_page(visit.tab, to_bottom)
  visit.tab.reload()
  wait(1s)
  visit.expect_step_to_fit()
}

test "however the page has been scrolled, the controls cover no token that a move depends on" {
  set_time_limit(240s)
  screen = each(Screen.least_upright, Screen.shorter_phone, Screen.least_sideways, Screen.laptop)
  visit = Visit(screen, has_touch: true)
  tab = visit.tab
  for presses in [
    "8 - 3 - 2",
    "Level 2 groups left",
    "Practise, 8 - 3 - 2",
    "Plant, Push, Plant, Push",
    "Maths",
  ] {
    click_each(tab, presses)
    scroll_page(tab, to_top)
    for _ in 0..4 {
      controls = tab.bounding_box(css(".controls"))
      expect not visit.token_boxes().any(box => box.overlaps(controls))
      scroll_page(tab, 80.0)
    }
  }

  for text in ["", "1 + 2"] {
    tab.type("Expression", text)
    wait(1s)
    visit.expect_in_sight("Expression")
  }
}
