// At the finish, the forms go above the controls if the window has no room for them below.
import page
import ../../session
import ./room { window_height }

var has_room_below = true
pub live are_forms_raised = session.is_finish_showing and not @has_room_below

pub fn place_forms(controls_bottom: F64) {
  forms = page.rect("#outcome") else return
  whole = page.rect("#parse") else return
  @has_room_below = max(controls_bottom + forms.height, whole.height) < window_height()
  await next_draw()
}
