// The picture of the yard. Each token is one element for the whole parse, so that a CSS transition
// carries it from the input to the stack and on to its tree.
import page
import extra/zoomable { Zoomable }
import ../frames { Frame }
import ../layout { Layout, Point, arrange, level_height, margin, shortened, token_height, width_of }
import ../session
import ../tokens { Kind }

table color_of(kind: Kind) -> Literal {
  :number or :name          => "value"
  :operator(_)              => "operator"
  :call                     => "function"
  :open or :comma or :close => "punctuation"
  :bad_number or :unknown   => "unreadable"
}

pub view Stage() {
  var room = 800
  live plan = arrange(session.tokens, session.labels, session.frames, @room)

  task measure {
    await page.watch_rect("#stage", rect => {
      if rect is some(box) and box.width > 0.0 { @room = box.width.to_int_clamped(240, 4000) }
    })
  }

  <div id="stage" key={session.text}>
    // A picture that has to shrink by more than a quarter can be zoomed, at least to its full size.
    if @plan.width * 3 > @room * 4 {
      <Zoomable class="shrunk" label="The yard" most={F64(@plan.width.ceil_div(@room))}>
        <Picture plan={@plan} frame={session.frame}/>
      </Zoomable>
    } else {
      <Picture plan={@plan} frame={session.frame}/>
    }
  </div>
}

view Picture(plan: Layout, frame: Frame) {
  stack = frame.stack_text(session.labels)

  <svg
    viewBox="0 0 {plan.width} {plan.ground + 40}"
    role="img"
    aria-label="Stack, from the bottom: {stack}. Trees, in postfix: {frame.postfix}."
  >
    <Scenery plan={plan}/>
    <Input plan={plan} frame={frame}/>
    <Branches plan={plan} frame={frame}/>
    for at, token in session.tokens key at {
      place = frame.place_of(at)
      point = plan.routes[at].point(place)
      <g
        class="token {color_of(token.kind)} in-{place.name}"
        class.subject={frame.subject == at}
        class.rival={frame.rival == at}
        class.offender={frame.move is some(:stop(_)) and (frame.subject == at or frame.rival == at)}
        style.transform="translate({point.x}px, {point.y}px)"
      >
        <Chip
          label={match place {
            :input => token.text
            :tree if token.kind is :call => token.name()
            else => session.labels[at]
          }}
        />
      </g>
    }
  </svg>
}

view Chip(label: Str) {
  width = width_of(label)

  <rect
    class="halo"
    x={-width / 2 - 4}
    y={-token_height / 2 - 4}
    width={width + 8}
    height={token_height + 8}
  />
  <rect class="body" x={-width / 2} y={-token_height / 2} width={width} height={token_height}/>
  <text class.symbol={label.char_count() == 1}>{shortened(label)}</text>
}

view Scenery(plan: Layout) {
  for line in plan.lines {
    y = line + token_height / 2 + 3
    <path class="sleepers" d="M 0 {y + 3} H {plan.width}"/>
    <path class="rail" d="M 0 {y} H {plan.width}"/>
  }
  <rect class="soil" x="0" y={plan.ground} width={plan.width} height="40"/>
  <path class="grass" d="M {plan.stack_width} {plan.ground} H {plan.width}"/>
  <path
    class="siding"
    d="M 9 {plan.top + margin} V {plan.ground} H {plan.stack_width - 9} V {plan.top + margin}"
  />
  <text class="caption first" x={margin} y="20">"Input"</text>
  <text class="caption" x={plan.stack_width / 2} y={plan.ground + 21}>"Stack"</text>
  <text class="caption" x={(plan.stack_width + plan.width) / 2} y={plan.ground + 21}>"Trees"</text>
}

// The input keeps a faint copy of each token that has left it.
view Input(plan: Layout, frame: Frame) {
  for at, token in session.tokens[..frame.next] key at {
    <text class="spent" x={plan.routes[at].input.x} y={plan.routes[at].input.y}>
      {shortened(token.text)}
    </text>
  }
  <g
    class="terminus"
    class.offender={frame.subject == session.tokens.size}
    transform="translate({plan.end.x} {plan.end.y})"
  >
    <Chip label="end"/>
  </g>
}

// Branches that are yet to grow are dotted, so the shape that the table gives is always in sight.
view Branches(plan: Layout, frame: Frame) {
  for branch in plan.branches {
    (from, to) = (plan.routes[branch.child].tree, plan.routes[branch.parent].tree)
    <Curve class="planned" from={from} to={to}/>
    <circle class="bud" cx={from.x} cy={from.y} r="4"/>
    <circle class="bud" cx={to.x} cy={to.y} r="4"/>
    if frame.place_of(branch.parent) == :tree {
      <Curve class="branch" pathLength="1" key={(from.x, from.y, to.x, to.y)} from={from} to={to}/>
    }
  }
}

// A branch rises straight, and bends only in its last level, so it can't cross a taller neighbor.
view Curve(from: Point, to: Point, ...path) {
  <path d="M {from.x} {from.y} V {to.y + level_height} Q {from.x} {to.y + 8} {to.x} {to.y}" .../>
}
