// What the latest change to the table did.
import icons { Icon }
import ../frames { Frame, record }
import ../run { Outcome }
import ../session
import ./forms { Forms }
import ./prose { Prose }

pub view Comparison() {
  earlier = session.earlier else return

  <section id="comparison" class="panel padded">
    if session.differing_step is some(step) {
      <h2>
        "First difference: "
        <button class="link" on.click={session.go_to(step)}>"step {step}"</button>
      </h2>
      <Side title="Before" frame={record(earlier)[step]} outcome={earlier.outcome}/>
      <Side title="Now" frame={session.frames[step]} outcome={session.run.outcome}/>
    } else if session.tokens.is_empty() {
      <h2>"No steps to compare"</h2>
    } else {
      <h2>"No difference"</h2>
      <p class="muted">"This expression takes the same steps as it did before that change."</p>
    }
    <button on.click={session.change_table(earlier.priorities)}>
      <Icon name={icons.arrow_left_right}/>"Switch back"
    </button>
  </section>
}

view Side(title: Str, frame: Frame, outcome: Outcome) {
  <div class="version">
    <p><strong>"{title}: "</strong><Prose text={frame.action}/></p>
    if outcome is :parsed(tree) { <Forms tree={tree}/> }
  </div>
}
