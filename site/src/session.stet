// The page's state: an expression, a table, the step that's being looked at, and any answers.
import router
import ./attempt { Answer, Attempt }
import ./frames { Frame, token_labels }
import ./lesson { Lesson, Mode }
import ./link
import ./priorities { Preset, Priorities }
import ./run { Run }
import ./tokens { Token, scan }
import ./working

// Every step is kept and every token is drawn, so a much longer expression would be slow.
pub const longest_expression = 300
pub const first_expression = "1 + 2 * 3 ^ 2 - abs(-4) / (7 - 5)"

pub table Speed | label: Str | pause: Duration {
  slow          | "Slow"     | 4s
  normal        | "Normal"   | 2s
  fast          | "Fast"     | 600ms
}

pub var text: Text = linked_expression()

var lesson = Lesson(
  tokens_of(@text),
  link.read_table(router.query("table") else "") else Preset.standard.priorities(),
  mode: Mode.from_name(router.query("mode") else "") else :watch,
)

pub var is_playing = false
pub var speed = Speed.normal

// A step scrolls the page, so none may come from when an operator is pressed until it's let go.
pub var is_operator_held = false

// Each rise in this count asks the views to scroll to the step that's showing.
pub var scroll_requests = 0

// Views read these and not the whole lesson, so that a step redraws only what it changes.
pub live is_too_long = @text.char_count() > longest_expression
pub live run: Run = @lesson.run
pub live tokens: List<Token> = @run.tokens
pub live priorities = @run.priorities
pub live frames: List<Frame> = @lesson.frames
pub live labels = token_labels(@tokens, @frames)
pub live step: Int = @lesson.step
pub live last_step = @lesson.last_step()
pub live is_at_end = @step == @last_step
pub live frame: Frame = @frames[@step]
pub live reason: Text = if @step == 0 { @mode.opening } else { @frame.reason }
pub live is_finish_showing = @frame.move is some(:finish)
pub live earlier: Run? = @lesson.earlier
pub live mode: Mode = @lesson.mode()
pub live attempt: Attempt? = @lesson.attempt
pub live is_asking = @lesson.is_asking()
pub live is_attempt_over = @lesson.is_attempt_over()

// Views aren't given the lesson's `differing_step`, since in Practise that could give a step away.
pub live known_difference: Int? = @lesson.known_difference()

tested claim @tokens == tokens_of(@text)

fn tokens_of(expression: Str) -> List<Token> {
  scan(if expression.char_count() > longest_expression { "" } else { expression })
}

// This isn't a live value, since only a copy needs it.
pub fn working_text() -> Text { working.write(@text, @lesson) }

pub fn enter(expression: Str) {
  @is_playing = false
  @text = expression
  @lesson = Lesson(tokens_of(expression), @priorities, mode: @mode)
}

pub fn set_mode(chosen: Mode) {
  if chosen == @mode { return }
  @is_playing = false
  match chosen {
    :watch => @lesson.end_attempt()
    :practise => @lesson = Lesson(@tokens, @priorities, mode: :practise)
  }
}

pub fn answer(given: Answer) {
  if not @is_asking { return }
  @lesson.answer(given)
  request_scroll()
}

pub fn try_again() {
  enter(@text)
  request_scroll()
}

pub fn change_table(changed: Priorities) {
  if changed.is_same_as(@priorities) { return }
  @is_playing = false
  @lesson.change_table(changed)
}

pub fn go_to(wanted: Int) {
  @is_playing = false
  take_step(wanted)
}

fn take_step(wanted: Int) {
  @lesson.go_to(wanted)
  request_scroll()
}

pub fn request_scroll() { @scroll_requests += 1 }

// Play makes its first move at once, and starts over if the parse has ended.
pub fn play_or_pause() {
  if @mode is :practise { return }
  if @is_playing {
    pause()
    request_scroll()
  } else {
    take_step(if @is_at_end { 0 } else { @step + 1 })
    @is_playing = not @is_at_end
  }
}

pub fn pause() { @is_playing = false }

pub fn set_operator_held(is_held: Bool) { @is_operator_held = is_held }

pub fn set_speed(chosen: Speed) { @speed = chosen }

task play {
  run while @is_playing and not @is_operator_held
  restart on @speed

  while not @is_at_end {
    await sleep(@speed.pause)
    take_step(@step + 1)
  }

  @is_playing = false
}

// Text that's too long might not fit in an address, so that keeps the expression that it had.
pub fn update_address() {
  expression = if @is_too_long { linked_expression() } else { @text }
  table = link.write_table(@priorities)
  match @mode {
    :watch => router.replace("?expression={expression}&table={table}")
    :practise => router.replace("?expression={expression}&table={table}&mode=practise")
  }
}

// The field would drop a line break, and so run together two tokens that the parser keeps apart.
fn linked_expression() -> Text {
  (router.query("expression") else first_expression).replace("\n", " ").replace("\r", " ")
}

// Browsers limit how often an address may change, so this waits for a pause in the typing.
task keep_address {
  restart on @text, @priorities, @mode

  await sleep(400ms)
  update_address()
}
