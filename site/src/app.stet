import browser
import icons { Icon }
import widgets/shortcuts { Command }
import widgets/toasts
import widgets/tooltips { Tooltips }
import ./choices { Choice }
import ./lesson { Mode }
import ./session
import ./views/comparison { Comparison }
import ./views/entry { Entry }
import ./views/forms { Outcome }
import ./views/ladder { Ladder }
import ./views/log { StepLog }
import ./views/player { Player }
import ./views/sight/finish
import ./views/sight/scrolling  // Its tasks start with the page.

type Shortcut = back | next | play | choose(Choice)

const stepping: List<Command<Shortcut>> = [
  Command { id: Shortcut.back, label: "Back", keys: "left" },
  Command { id: Shortcut.next, label: "Next", keys: "right" },
  Command { id: Shortcut.play, label: "Play", keys: "p" },
]

const commands = stepping + Choice.all.map(choice => Command {
  id: Shortcut.choose(choice),
  label: choice.label,
  keys: "{choice.digit()}",
})

// A key that's held down would go on to answer steps that the student hasn't seen.
fn follow(shortcut: Shortcut, is_held: Bool) {
  if session.is_operator_held { return }
  match shortcut {
    :back => session.go_to(session.step - 1)
    :next => session.go_to(session.step + 1)
    :play => session.play_or_pause()
    :choose(choice) => if not is_held { session.answer(:choose(choice)) }
  }
}

action copy_link() {
  skip if running

  session.update_address()
  if await Clipboard.write(window.location.href) {
    toasts.show("Copied a link to this expression and table.", kind: :success)
  } else {
    toasts.show("This browser wouldn't copy it. The link is in the address bar.", kind: :error)
  }
}

// A press isn't skipped while the browser is busy, since the working may have changed.
action copy_steps() {
  restart if running

  if await Clipboard.write(session.working_text()) {
    toasts.show("Copied the steps.", kind: :success)
  } else {
    toasts.show("This browser wouldn't copy the steps.", kind: :error)
  }
}

view Page() {
  var listener = shortcuts.Listener()

  <main
    on.keydown={
      if @listener.press(event, commands) is some(shortcut) { follow(shortcut, event.repeat) }
    }
  >
    <Masthead/>
    <div class="lane">
      <Entry/>
      if session.is_too_long {
        <p class="panel empty" role="status">
          "That's too long to draw. Keep it to {session.longest_expression} characters."
        </p>
      } else if session.tokens.is_empty() {
        <p class="panel empty">
          "Type an expression with numbers, names, + - * / % ^, brackets and calls such as max(1, 2)."
        </p>
      } else {
        <Parse/>
      }
    </div>
    <aside>
      <Ladder/>
      <Comparison/>
    </aside>
    <Tooltips/>
    <toasts.ToastList/>
  </main>
}

view Masthead() {
  <header>
    <hgroup>
      <h1>"From Expression to " <em>"Tree"</em></h1>
      <p>"Type some arithmetic, watch the shunting yard parse it, then change the rules."</p>
    </hgroup>
    <small class="muted wide-only">
      <kbd>"←"</kbd>" "<kbd>"→"</kbd>" to step, "
      match session.mode {
        :watch => { <kbd>"P"</kbd>" to play" }
        :practise => { <kbd>"1–6"</kbd>" to pick" }
      }
    </small>
    <div class="segmented" role="group" aria-label="Mode">
      for mode in Mode.all {
        <button aria-pressed={session.mode == mode} on.click={session.set_mode(mode)}>
          {mode.label}
        </button>
      }
    </div>
    <button class="ghost" disabled={session.is_too_long} on.click={copy_link()}>
      <Icon name={icons.link}/>"Copy link"
    </button>
  </header>
}

view Parse() {
  <section id="parse" class="panel" aria-label="The parse">
    <Player/>
    if not finish.are_forms_raised { <Outcome/> }
  </section>
  <div class="all-steps">
    <button class="ghost small" on.click={copy_steps()}>
      <Icon name={icons.clipboard_copy}/>"Copy the steps"
    </button>
    <details class="panel">
      <summary>"All the steps"</summary>
      <StepLog/>
    </details>
  </div>
}
