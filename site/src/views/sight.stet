// Keeps the reason, the picture and the controls in the window together, and the table still
// while it's being edited.
import browser
import page
import ../priorities { Priorities }
import ../session

// What the reason and the controls leave of the window, for the picture.
pub var room_width = 800
pub var room_height = 600

fn measure() {
  narration = page.rect(".narration") else return
  controls = page.rect(".controls") else return
  @room_width = narration.width.to_int_clamped(240, 4000)
  @room_height =
    (window_height() - narration.height - controls.height).floor().to_int_clamped(240, 4000)
}

// Unlike the window's own size, this doesn't change as a phone's address bar comes and goes.
fn window_height() -> F64 { F64(document.document_element.client_height) }

task watch_player { await page.watch_rect("#player", _ => measure()) }

task watch_window {
  loop {
    await Window.wait_for(["resize"])
    measure()
  }
}

// A longer reason leaves less room, so the picture may have to be drawn twice.
fn settle() {
  await next_draw()
  measure()
  await next_draw()
}

// Typing and editing the table don't count as steps, since the student is then looking elsewhere.
task follow_steps {
  run while session.steps_taken > 0
  restart on session.steps_taken

  controls = page.rect(".controls") else return
  await settle()
  player = page.rect("#player") else return

  // If what's above the controls has grown or shrunk, this keeps them under the pointer.
  window.scroll_by(0, player.y + player.height - (controls.y + controls.height))
  if player.height > window_height() {
    Window.scroll_to("player")
  } else {
    Window.scroll_into_view("player")
  }
}

// On a phone the picture is above the table, and a change in its height could push the table and
// its comparison out of the window.
pub action change_table_in_place(changed: Priorities) {
  restart if running

  before = table_top()
  session.change_table(changed)
  await settle()
  window.scroll_by(0, table_top() - before)
}

fn table_top() -> F64 {
  (page.rect("aside") else panic("the table is always drawn")).y
}
