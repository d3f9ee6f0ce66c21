import ../session
import ../tree { Tree }
import ../value { describe }
import ./formula { Bracketed, Formula }

// What the parse has come to. The postfix form grows with the trees, and the rest wait for the end.
pub view Outcome() {
  size = if session.is_finish_showing { session.text.size } else { 0 }

  <div id="outcome" class="outcome" class.long={size > 40} class.longest={size > 100}>
    match session.run.outcome {
      :parsed(tree) if session.is_finish_showing => <Forms tree={tree}/>
      :stopped(_, _) if session.mode is :watch => {
        <SoFar/>
        <p>
          "This expression is malformed, and stops at step {session.last_step}. "
          if not session.is_at_end {
            <button class="link" on.click={session.go_to(session.last_step)}>"See why"</button>
          }
        </p>
      }
      else => <SoFar/>
    }
  </div>
}

pub view Forms(tree: Tree) {
  <dl>
    <dt>"Bracketed"</dt>
    <dd><Bracketed text={tree.bracketed(session.tokens)}/></dd>
    <dt>"Postfix"</dt>
    <dd><Formula text={tree.postfix(session.tokens)}/></dd>
    <dt>"Value"</dt>
    <dd>{describe(tree, session.tokens)}</dd>
  </dl>
}

view SoFar() {
  <dl>
    <dt>"Postfix so far"</dt>
    <dd>
      if session.frame.postfix.is_empty() { "…" } else { <Formula text={session.frame.postfix}/> }
    </dd>
  </dl>
}
