// The page's state: an expression, a table, and the step that's being looked at.
import ./frames { Frame, record }
import ./priorities { Preset }
import ./tokens { scan }

pub var text = "3 + 4 * -2 ^ 2 / max(1, 7 - 5)"
pub var priorities = Preset.standard.priorities()
pub var step = 0

pub live tokens = scan(@text)
pub live frames = record(@tokens, @priorities)
pub live last_step = @frames.size - 1
pub live frame: Frame = @frames[@step]

pub fn enter(expression: Str) {
  @text = expression
  go_to(0)
}

pub fn go_to(wanted: Int) { @step = wanted.clamp(0, @last_step) }
