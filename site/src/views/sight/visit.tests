// How the tests in this folder tell what a student can see without scrolling by hand.
import test_tabs { BoundingBox, BrowserTab, css }
import ../../page_helpers { Screen, open_page }

const next_token = "svg > :nth-child(1 of :has(> .in-input)) > .token"
const top_of_stack = "svg > :nth-last-child(1 of :has(> .in-stack)) > .token"
const moved_token = ".token.subject:not(.in-dropped)"

// With its halo a token is 42 pixels high, and its letters are 16. So at three quarters of that,
// less a little for rounding, they're 12 pixels.
const readable_height = 31.4

pub type Visit { pub tab: BrowserTab, screen: Screen }

// Tokens don't travel, so each is in its place as soon as a step has been taken.
pub fn Visit.new(screen: Screen, has_touch: Bool = false) -> Visit {
  tab = open_page(screen: screen, has_touch: has_touch)
  tab.set_reduced_motion(true)
  Visit { tab, screen }
}

pub fn Visit.is_in_window(self, box: BoundingBox) -> Bool {
  -1.0 < box.x < F64(@screen.width + 1) - box.width
    and -1.0 < box.y < F64(@screen.height + 1) - box.height
}

// A hover fails if the target is covered or cut off, unless it can scroll to uncover it.
pub fn Visit.expect_in_sight(self, target: Str) {
  box = @tab.bounding_box(target)
  expect @is_in_window(box)
  @tab.hover(target)
  expect @tab.bounding_box(target) == box
}

pub fn Visit.expect_move_in_sight(self) {
  for part in [".controls", ".narration h2", ".narration p"] { @expect_in_sight(css(part)) }
  for token in [next_token, top_of_stack, moved_token] {
    if @tab.count(css(token)) == 0 { continue }
    @expect_in_sight(css(token))
    expect @tab.bounding_box(css(token)).height >= readable_height
  }
}

// Gives the heading, the next token, the top of the stack and the token that moved.
pub fn Visit.move(self) -> List<Text> {
  [".narration h2", next_token, top_of_stack, moved_token].map(
    part => @tab.texts(css(part)).join("")
  )
}

// Besides the move, that's the choices, the reply or the score, and the table while a move is
// asked.
pub fn Visit.expect_question_in_sight(self) {
  for part in [".choices", ".said"] { @expect_in_sight(css(part)) }
  if @tab.is_enabled("Show me") { @expect_in_sight(css(".levels")) }
  @expect_move_in_sight()
}

// The boxes of the next token, the top of the stack and the token that moved.
pub fn Visit.token_boxes(self) -> List<BoundingBox> {
  @tab.bounding_boxes(css("{next_token}, {top_of_stack}, {moved_token}, .terminus.offender"))
}

// This goes by boxes alone, which is quick enough for every step.
pub fn Visit.expect_step_to_fit(self) {
  [narration, controls] = @tab.bounding_boxes(css(".narration, .controls")) else panic("both show")
  expect @is_in_window(narration) and @is_in_window(controls)
  for box in @token_boxes() {
    expect narration.y + narration.height <= box.y and box.y + box.height <= controls.y
    expect @is_in_window(box) and box.height >= readable_height
  }

  // Each has room for a line at least.
  for box in @tab.bounding_boxes(css(".narration :is(h2, p, button), .said > *")) {
    holder = if box.y < controls.y { narration } else { controls }
    expect box.height >= 17.0 and holder.y <= box.y <= holder.y + holder.height - box.height
  }
}
