// What the latest change to the table did. In Practise, the two readings would give the tree away.
import icons { Icon }
import ../frames { Frame, record }
import ../run { Outcome }
import ../session
import ./forms { Forms }
import ./prose { Prose }
import ./sight

pub view Comparison() {
  earlier = session.earlier else return

  <section id="comparison">
    <h2 class="panel">
      if session.known_difference is some(step) {
        "First difference: "
        <button class="link" on.click={session.go_to(step)}>"step {step}"</button>
      } else if session.tokens.is_empty() {
        "No steps to compare"
      } else if session.mode is :practise {
        "No difference so far"
      } else {
        "No difference"
      }
    </h2>
    <div class="panel padded">
      if session.mode is :practise {
        if session.known_difference is some(step) {
          <p class="muted">"This table decides step {step} differently. Earlier marks are kept."</p>
        } else if not session.tokens.is_empty() {
          <p class="muted">"The steps that you've made are the same under both tables."</p>
        }
      } else if session.known_difference is some(step) {
        <Side title="Before" frame={record(earlier)[step]} outcome={earlier.outcome}/>
        <Side title="Now" frame={session.frames[step]} outcome={session.run.outcome}/>
      } else if not session.tokens.is_empty() {
        <p class="muted">"This expression takes the same steps as it did before that change."</p>
      }
      <button on.click={sight.change_table_in_place(earlier.priorities)}>
        <Icon name={icons.arrow_left_right}/>"Switch back"
      </button>
    </div>
  </section>
}

view Side(title: Str, frame: Frame, outcome: Outcome) {
  <div class="version">
    <p><strong>"{title}: "</strong><Prose text={frame.action}/></p>
    if outcome is :parsed(tree) { <Forms tree={tree}/> }
  </div>
}
