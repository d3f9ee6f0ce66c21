// Keeps the reason, the picture and the controls in the window together, and the table still
// while it's being edited.
import browser
import page
import ../layout { least_room_height }
import ../priorities { Priorities }
import ../session

// What the reason and the controls leave of the window, for the picture.
pub var room_width = 800
pub var room_height = 600

// What the controls and the least picture leave for the heading and the reason. Even in a window
// that's too short for them all, it's a line of each.
pub var narration_room = 600
const least_narration_room = 56

// At the finish, the forms go above the controls if the window has no room for them below.
var has_room_below = true
pub live are_forms_raised = session.is_finish_showing and not @has_room_below

fn measure() {
  narration = page.rect(".narration") else return
  controls = page.rect(".controls") else return
  @room_width = narration.width.to_int_clamped(240, 4000)
  above_controls = window_height() - controls.height
  @narration_room =
    (above_controls - F64(least_room_height)).floor().to_int_clamped(least_narration_room, 4000)
  @room_height = (above_controls - narration.height).floor().to_int_clamped(least_room_height, 4000)
}

// Unlike the window's own size, this doesn't change as a phone's address bar comes and goes.
fn window_height() -> F64 { F64(document.document_element.client_height) }

task watch_player { await page.watch_rect("#player", _ => measure()) }

task watch_window {
  loop {
    await Window.wait_for(["resize"])
    measure()
  }
}

// The controls' height settles the reason's, and that settles the picture's.
fn settle() {
  for _ in 0..2 {
    await next_draw()
    measure()
  }

  await next_draw()
}

// Typing and editing the table request no scroll, since the student is then looking elsewhere.
task follow_steps {
  run while session.scroll_requests > 0
  restart on session.scroll_requests

  controls_bottom = bottom_of(page.rect(".controls") else return)
  await settle()
  if session.is_finish_showing { await place_forms(controls_bottom) }
  player = page.rect("#player") else return

  // If what's above the controls has grown or shrunk, this keeps them under the pointer.
  window.scroll_by(0, bottom_of(player) - controls_bottom)
  if player.height <= window_height() {
    Window.scroll_into_view(
      if session.is_finish_showing and not @are_forms_raised { "parse" } else { "player" }
    )
  } else if session.is_finish_showing {
    window.scroll_by(0, bottom_of(page.rect("#player") else return) - window_height())
  } else {
    Window.scroll_to("player")
  }
}

// The choices keep below the next token, so that's in sight if they and the heading are.
task show_first_question {
  run while session.mode is :practise

  await settle()
  player = page.rect("#player") else return
  controls = page.rect(".controls") else return
  if player.y < 0.0 or bottom_of(controls) > window_height() + 0.5 {
    Window.scroll_into_view("player")
  }
}

fn place_forms(controls_bottom: F64) {
  forms = page.rect("#outcome") else return
  whole = page.rect("#parse") else return
  @has_room_below = max(controls_bottom + forms.height, whole.height) < window_height()
  await next_draw()
}

fn bottom_of(box: page.Rect) -> F64 { box.y + box.height }

// On a phone the picture is above the table, and a change in its height could push the table and
// its comparison out of the window.
pub action change_table_in_place(changed: Priorities) {
  restart if running

  before = table_top()
  session.change_table(changed)
  await settle()
  window.scroll_by(0, table_top() - before)
}

fn table_top() -> F64 {
  (page.rect("aside") else panic("the table is always drawn")).y
}
