// The page's state: an expression, a table, and the step that's being looked at.
import router
import ./difference
import ./frames { Frame, record, token_labels }
import ./link
import ./priorities { Preset, Priorities }
import ./run { parse }
import ./tokens { scan }

// Every step is kept and every token is drawn, so a much longer expression would be slow.
pub const longest_expression = 300
pub const first_expression = "1 + 2 * 3 ^ 2 - abs(-4) / (7 - 5)"

pub table Speed | label: Str | pause: Duration {
  slow          | "Slow"     | 4s
  normal        | "Normal"   | 2s
  fast          | "Fast"     | 600ms
}

pub var text: Text = router.query("expression") else first_expression

pub var priorities =
  link.read_table(router.query("table") else "") else Preset.standard.priorities()

pub var earlier_priorities: Priorities? = none
pub var step = 0
pub var is_playing = false
pub var speed = Speed.normal

pub live is_too_long = @text.char_count() > longest_expression
pub live tokens = scan(if @is_too_long { "" } else { @text })
pub live run = parse(@tokens, @priorities)
pub live frames = record(@run)
pub live labels = token_labels(@tokens, @frames)
pub live last_step = @frames.size - 1
pub live is_at_end = @step == @last_step
pub live frame: Frame = @frames[@step]

pub live differing_step: Int? = if @earlier_priorities is some(earlier) {
  now = @run
  difference.differing_step(parse(now.tokens, earlier), now)
} else {
  none
}

pub fn enter(expression: Str) {
  @text = expression
  @earlier_priorities = none
  go_to(0)
}

pub fn change_table(changed: Priorities) {
  if changed == @priorities { return }
  @earlier_priorities = @priorities
  @priorities = changed
  go_to(@differing_step else @step)
}

pub fn go_to(wanted: Int) {
  @is_playing = false
  @step = wanted.clamp(0, @last_step)
}

// Play makes its first move at once, and starts over if the parse has ended.
pub fn play_or_pause() {
  if @is_playing { return go_to(@step) }
  @step = if @is_at_end { 0 } else { @step + 1 }
  @is_playing = not @is_at_end
}

pub fn set_speed(chosen: Speed) { @speed = chosen }

task play {
  run while @is_playing
  restart on @speed

  while not @is_at_end {
    await sleep(@speed.pause)
    @step += 1
  }

  @is_playing = false
}

pub fn update_address() {
  if not @is_too_long {
    router.replace("?expression={@text}&table={link.write_table(@priorities)}")
  }
}

// Browsers limit how often an address may change, so this waits for a pause in the typing.
task keep_address {
  restart on @text, @priorities

  await sleep(400ms)
  update_address()
}
