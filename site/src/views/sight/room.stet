// Shares out the window's height. The controls take what they need, then the heading and the
// reason, and the picture has the rest. windows.css says how the first two look in each window.
import browser
import page
import ../../layout { least_room_height }

// What the reason and the controls leave of the window, for the picture.
pub var picture_width = 800
pub var picture_height = 600

// What the controls and the least picture leave for the heading and the reason. Even in a window
// that's too short for them all, it's a line of each.
pub var narration_height = 600
const least_narration_height = 56

const least_picture_width = 240
const most_pixels = 4000

task watch_player { await page.watch_rect("#player", _ => measure()) }

task watch_window {
  loop {
    await Window.wait_for(["resize"])
    measure()
  }
}

fn measure() {
  narration = page.rect(".narration") else return
  controls = page.rect(".controls") else return
  above_controls = window_height() - controls.height
  @picture_width = pixels(narration.width, least_picture_width)
  @narration_height = pixels(above_controls - F64(least_room_height), least_narration_height)
  @picture_height = pixels(above_controls - narration.height, least_room_height)
}

fn pixels(length: F64, least: Int) -> Int { length.floor().to_int_clamped(least, most_pixels) }

// Waits until a change has been drawn at its final size. That takes two rounds, since the controls'
// height settles the reason's, and that settles the picture's.
pub fn settle() {
  for _ in 0..2 {
    await next_draw()
    measure()
  }

  await next_draw()
}

// Unlike the window's own size, this doesn't change as a phone's address bar comes and goes.
pub fn window_height() -> F64 { F64(document.document_element.client_height) }
