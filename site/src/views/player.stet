// The step that's showing: its reason, its picture, and the controls that move to another.
import icons { Icon }
import ../layout { first_line_bottom }
import ../priorities { Operator, Priorities }
import ../session
import ./forms { Outcome }
import ./practice { Question }
import ./prose { Prose }
import ./sight/finish
import ./sight/room
import ./stage { Stage }

// The inner box is as far as the controls can float. player.css says when they do.
pub view Player() {
  <div id="player">
    <Narration/>
    <div
      class.at-start={session.step == 0}
      class.at-finish={session.is_finish_showing}
      style.--first-line-bottom="{first_line_bottom}px"
    >
      <Stage/>
      if finish.are_forms_raised { <Outcome/> }
      <Controls/>
    </div>
  </div>
}

view Controls() {
  <div class="controls" class.with-choices={session.mode is :practise}>
    if session.attempt is some(attempt) { <Question attempt={attempt}/> }
    <Stepper/>
  </div>
}

view Stepper() {
  <div class="stepper">
    if session.mode is :practise {
      <button class="play" disabled={not session.is_asking} on.click={session.answer(:show_me)}>
        "Show me"
      </button>
    } else {
      <PlayButton/>
    }
    <button
      class="ghost icon wide-only"
      aria-label="First step"
      disabled={session.step == 0}
      on.click={session.go_to(0)}
    >
      <Icon name={icons.chevron_first}/>
    </button>
    <button disabled={session.step == 0} on.click={session.go_to(session.step - 1)}>
      <Icon name={icons.chevron_left}/>"Back"
    </button>
    <button disabled={session.is_at_end} on.click={session.go_to(session.step + 1)}>
      "Next"<Icon name={icons.chevron_right}/>
    </button>
    <button
      class="ghost icon"
      aria-label="Last step"
      disabled={session.is_at_end}
      on.click={session.go_to(session.last_step)}
    >
      <Icon name={icons.chevron_last}/>
    </button>
    <input
      type="range"
      aria-label="Step"
      min="0"
      max={session.last_step}
      value={session.step}
      on.input={session.go_to(value)}
    />
    if session.mode is :watch {
      <span class="count">"Step {session.step} of {session.last_step}"</span>
      <select aria-label="Speed" value={session.speed} on.change={session.set_speed(value)}>
        for speed in session.Speed.all { <option value={speed.name}>{speed.label}</option> }
      </select>
    } else {
      <span class="count">"Step {session.step}"</span>
    }
  </div>
}

view PlayButton() {
  <button class="primary play" on.click={session.play_or_pause()}>
    if session.is_playing {
      <Icon name={icons.pause}/>"Pause"
    } else if session.is_at_end {
      <Icon name={icons.rotate_ccw}/>"Replay"
    } else {
      <Icon name={icons.play}/>"Play"
    }
  </button>
}

view Narration() {
  <div
    class="narration"
    class.practising={session.mode is :practise}
    class.crowded={finish.are_forms_raised}
    class.stopped={session.frame.move is some(:stop(_))}
    style.--narration-room="{room.narration_height}px"
  >
    <div role="status">
      <div class="row">
        <h2 key={session.frame.action}><Prose text={session.frame.action}/></h2>
        <DifferenceBadge/>
      </div>
      <p key={session.reason}><Prose text={session.reason}/></p>
    </div>
    if session.frame.contest() is some((waiting, incoming)) {
      <WhatIf waiting={waiting} incoming={incoming}/>
    }
  </div>
}

// Marks the first step that differs, while that's showing or being asked. Where the comparison is
// out of sight below, the badge repeats its verdict.
view DifferenceBadge() {
  step = session.known_difference else return
  is_showing = step == session.step

  if is_showing or (session.is_asking and step == session.step + 1) {
    <span class="badge primary">
      if is_showing {
        <span class="beside-comparison">"First step that differs"</span>
      }
      <span class.above-comparison={is_showing}>"First difference: step {step}"</span>
    </span>
  }
}

// Offers the change to the table that would settle this step's contest the other way.
view WhatIf(waiting: Operator, incoming: Operator) {
  changed = session.priorities.overturned(waiting, incoming)
  level = changed.level(waiting)

  <button class="what-if" on.click={try_table(changed)}>
    <Icon name={icons.split}/>
    if level == changed.level(incoming) {
      "What if they grouped {changed.grouping(level).name}?"
    } else {
      "What if their levels swapped?"
    }
  </button>
}

// Unlike an edit in the table itself, this is made beside the picture, so the page follows the
// jump.
fn try_table(changed: Priorities) {
  session.change_table(changed)
  session.request_scroll()
}
