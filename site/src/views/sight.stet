// Keeps the reason, the picture and the controls in the window together.
import page
import ../session

// Typing and changing the table don't scroll, since the student is then looking elsewhere.
task follow_steps {
  run while session.steps_taken > 0
  restart on session.steps_taken

  await next_draw()
  player = page.rect("#player") else return
  if player.height > F64(Window.size().1) {
    Window.scroll_to("player")
  } else {
    Window.scroll_into_view("player")
  }
}
