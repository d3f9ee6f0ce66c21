// What Practise adds to the controls.
import icons { Icon }
import ../attempt { Attempt, Mark }
import ../choices { Choice }
import ../session
import ./prose { Prose }

table tone_of(mark: Mark) -> Literal {
  :right  => "success"
  :missed => "danger"
  :shown  => "warning"
}

pub view Question(attempt: Attempt) {
  <div class="question" tabindex="-1">
    <div class="said" role="status">
      if session.is_attempt_over { <Score attempt={attempt}/> } else { <Prompt attempt={attempt}/> }
    </div>
    if not session.is_attempt_over { <TableSummary/> }
    <div class="choices" role="group" aria-label="Your move">
      for choice in Choice.all {
        <button
          aria-label={choice.label}
          aria-keyshortcuts="{choice.digit()}"
          title="{choice.label} {choice.hint}"
          disabled={not session.is_asking}
          on.click={session.answer(:choose(choice))}
        >
          <kbd class="wide-only">"{choice.digit()}"</kbd>{choice.label}
        </button>
      }
    </div>
  </div>
}

view Prompt(attempt: Attempt) {
  if session.is_asking and attempt.reply is some(reply) {
    <p class="reply" key={reply}><Prose text={reply}/></p>
  } else {
    <p>
      if attempt.marks.get(session.step - 1) is some(mark) {
        <span class="badge {tone_of(mark)}">"Step {session.step}: {mark.name}"</span>" "
      }
      if not session.is_asking {
        "You're looking back. Go to the last step to answer."
      } else if session.step == 0 {
        "What's the first move? "
        <span class="muted">"Pop is for {Choice.pop.hint}, and Drop for {Choice.drop.hint}."</span>
      } else {
        "What's the next move?"
      }
    </p>
  }
}

// The ladder is out of sight on a phone, and may be on a laptop.
view TableSummary() {
  <ul class="levels" aria-label="Priorities, tightest first">
    for level in session.priorities.levels_in_use() {
      <li>
        <span class="wide-only">"Level "</span>"{level} "
        <code>{session.priorities.symbols_on(level)}</code>
        " {session.priorities.grouping(level).name}"
      </li>
    }
  </ul>
}

// This stays while the student looks back, so that each step to review is one press away.
view Score(attempt: Attempt) {
  <div class="score">
    <strong>{attempt.score()}</strong>
    <button class="primary small" on.click={session.try_again()}>
      <Icon name={icons.rotate_ccw}/>"Try again"
    </button>
    <div class="review">
      <Marked attempt={attempt} mark={:missed} title="Missed"/>
      <Marked attempt={attempt} mark={:shown} title="Shown"/>
    </div>
  </div>
}

view Marked(attempt: Attempt, mark: Mark, title: Str) {
  steps = attempt.steps_marked(mark)

  if not steps.is_empty() { <span class="badge {tone_of(mark)}">{title}</span> }
  for step in steps {
    <button
      class="link"
      aria-label="{title} step {step}"
      aria-current={if step == session.step { "step" }}
      on.click={session.go_to(step)}
    >
      "{step}"
    </button>
  }
}
