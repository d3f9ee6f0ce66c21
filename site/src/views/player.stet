// The controls that move through the steps, and the reason for the one that's showing.
import icons { Icon }
import ../session
import ./prose { Prose }

pub view Controls() {
  <div class="controls">
    <button disabled={session.step == 0} on.click={session.go_to(session.step - 1)}>
      <Icon name={icons.chevron_left}/>"Back"
    </button>
    <button disabled={session.step == session.last_step} on.click={session.go_to(session.step + 1)}>
      "Next"<Icon name={icons.chevron_right}/>
    </button>
    <span class="count">"Step {session.step} of {session.last_step}"</span>
  </div>
}

pub view Narration() {
  <div class="narration" class.stopped={session.frame.move is some(:stop(_))}>
    <div role="status">
      <h2><Prose text={session.frame.action}/></h2>
      <p><Prose text={session.frame.reason}/></p>
    </div>
  </div>
}
