// What the latest change to the table did. In Practise, the two readings would give the tree away.
import icons { Icon }
import ../frames { Frame, record }
import ../lesson { Mode }
import ../run { Outcome }
import ../session
import ./forms { Forms }
import ./prose { Prose }
import ./sight/stillness

type Verdict = differs(step: Int) | decided_differently(step: Int) | same | same_so_far | no_steps

table verdict_on(has_steps: Bool, mode: Mode, known_difference: Int?) -> Verdict {
  false | _         | _          => :no_steps
  true  | :watch    | some(step) => :differs(step)
  true  | :watch    | none       => :same
  true  | :practise | some(step) => :decided_differently(step)
  true  | :practise | none       => :same_so_far
}

pub view Comparison() {
  live verdict = verdict_on(not session.tokens.is_empty(), session.mode, session.known_difference)
  earlier = session.earlier else return

  <section id="comparison">
    <h2 class="panel">
      match @verdict {
        :differs(step) | :decided_differently(step) => {
          "First difference: "
          <button class="link" on.click={session.go_to(step)}>"step {step}"</button>
        }
        :same => "No difference"
        :same_so_far => "No difference so far"
        :no_steps => "No steps to compare"
      }
    </h2>
    <div class="panel padded">
      match @verdict {
        :differs(step) => {
          <Side title="Before" frame={record(earlier)[step]} outcome={earlier.outcome}/>
          <Side title="Now" frame={session.frames[step]} outcome={session.run.outcome}/>
        }
        :decided_differently(step) => <p class="muted">
          "This table decides step {step} differently. Earlier marks are kept."
        </p>
        :same => <p class="muted">
          "This expression takes the same steps as it did before that change."
        </p>
        :same_so_far => <p class="muted">
          "The steps that you've made are the same under both tables."
        </p>
        :no_steps => {}
      }
      <button on.click={stillness.change_table_in_place(earlier.priorities)}>
        <Icon name={icons.arrow_left_right}/>"Switch back"
      </button>
    </div>
  </section>
}

view Side(title: Str, frame: Frame, outcome: Outcome) {
  <div class="version">
    <p><strong>"{title}: "</strong><Prose text={frame.action}/></p>
    if outcome is :parsed(tree) { <Forms tree={tree}/> }
  </div>
}
