// Keeps the table of priorities where it is in the window while it's being edited.
import browser
import page
import ../../priorities { Priorities, top_level }
import ../../session
import ./room { settle }

// On a phone the picture is above the table, and a change in its height could push the table and
// its comparison out of the window.
pub action change_table_in_place(changed: Priorities) {
  restart if running

  before = table_top()
  session.change_table(changed)
  await settle()
  window.scroll_by(0, table_top() - before)
}

// Lets nothing move under an operator, from when it's pressed until it's let go. A press may turn
// out to be a click or a scroll, so it only makes Play wait, and it takes a lift to pause it.
pub helper hold(is_pressed: Bool, is_lifted: Bool) {
  // If a level gained or lost a line during a drag, those below it would move under the pointer.
  // So during a press this has the height that each is to keep, from the top down.
  pub var rung_heights = List<F64>()

  task keep_still {
    restart on is_lifted, is_pressed

    session.set_operator_held(is_lifted or is_pressed)
    @rung_heights = if is_pressed { List.filled_by(top_level, height_of) } else { [] }
    if is_lifted { session.pause() }
  }
}

fn table_top() -> F64 {
  (page.rect("aside") else panic("the table is always drawn")).y
}

fn height_of(rung: Int) -> F64 {
  (page.rect(".rung:nth-child({rung + 1}) .operators") else panic("every level is drawn")).height
}
