// Scrolls the page to keep the reason, the picture and the controls in the window together.
import browser
import page
import ../../session
import ./finish
import ./room { settle, window_height }

// Typing and editing the table request no scroll, since the student is then looking elsewhere.
// This notes where the controls are before the step is drawn, which a view's own task couldn't.
task follow_steps {
  run while session.scroll_requests > 0
  restart on session.scroll_requests

  controls_bottom = bottom_of(page.rect(".controls") else return)
  await settle()
  if session.is_finish_showing { await finish.place_forms(controls_bottom) }
  player = page.rect("#player") else return

  // If what's above the controls has grown or shrunk, this keeps them under the pointer.
  window.scroll_by(0, bottom_of(player) - controls_bottom)
  if player.height <= window_height() {
    Window.scroll_into_view(
      if session.is_finish_showing and not finish.are_forms_raised { "parse" } else { "player" }
    )
  } else if session.is_finish_showing {
    window.scroll_by(0, bottom_of(page.rect("#player") else return) - window_height())
  } else {
    Window.scroll_to("player")
  }
}

// The choices keep below the next token, so that's in sight if they and the heading are.
task show_first_question {
  run while session.mode is :practise

  await settle()
  player = page.rect("#player") else return
  controls = page.rect(".controls") else return
  if player.y < 0.0 or bottom_of(controls) > window_height() + 0.5 {
    Window.scroll_into_view("player")
  }
}

fn bottom_of(box: page.Rect) -> F64 { box.y + box.height }
