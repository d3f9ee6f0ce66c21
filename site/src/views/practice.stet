// What Practise adds to the controls.
import ../attempt { Attempt, Mark }
import ../choices { Choice }
import ../session
import ./prose { Prose }

table tone_of(mark: Mark) -> Literal {
  :right  => "success"
  :missed => "danger"
  :shown  => "warning"
}

pub view Question(attempt: Attempt) {
  <div class="question">
    <div class="said" role="status"><Prompt attempt={attempt}/></div>
    <div class="choices" role="group" aria-label="Your move">
      for choice in Choice.all {
        <button
          aria-label={choice.label}
          aria-keyshortcuts="{choice.digit()}"
          title="{choice.label} {choice.hint}"
          disabled={not session.is_asking}
          on.click={session.answer(:choose(choice))}
        >
          <kbd class="wide-only">"{choice.digit()}"</kbd>{choice.label}
        </button>
      }
    </div>
  </div>
}

view Prompt(attempt: Attempt) {
  if session.is_asking and attempt.reply is some(reply) {
    <p class="reply"><Prose text={reply}/></p>
  } else {
    <p>
      if attempt.marks.get(session.step - 1) is some(mark) {
        <span class="badge {tone_of(mark)}">"Step {session.step}: {mark.name}"</span>" "
      }
      if not session.is_asking {
        "You're looking back. Go to the last step to answer."
      } else if session.step == 0 {
        "What's the first move? "
        <span class="muted">"Pop is for {Choice.pop.hint}, and Drop for {Choice.drop.hint}."</span>
      } else {
        "What's the next move?"
      }
    </p>
  }
}
