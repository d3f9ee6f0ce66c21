// The picture of the yard. Each token is one element for the whole parse, so that a CSS transition
// carries it from the input to the stack and on to its tree.
import extra/zoomable { Zoomable }
import ../frames { Frame, Place }
import ../layout {
  Layout, Point, arrange, halo_gap, level_height, margin, shortened, soil_height, token_height,
  longest_readable, width_of,
}
import ../lesson { Mode }
import ../session
import ../tokens { Kind }
import ./sight/room

// In Practise, it's for the student to notice a token that can't be read.
table color_of(kind: Kind, mode: Mode) -> Literal {
  :number or :name          | _         => "value"
  :operator(_)              | _         => "operator"
  :call                     | _         => "function"
  :open or :comma or :close | _         => "punctuation"
  :bad_number or :unknown   | :watch    => "unreadable"
  :bad_number               | :practise => "value"
  :unknown                  | :practise => "operator"
}

table clip_to(place: Place) -> Literal {
  :input             => "url(#pane-input)"
  :stack or :dropped => "url(#pane-stack)"
  :tree              => "url(#pane-tree)"
}

pub view Stage() {
  var wants_whole = false
  live width = room.picture_width
  live fitted = arrange(
    session.tokens,
    session.labels,
    session.frames,
    @width,
    room_height: room.picture_height,
  )
  live whole = arrange(session.tokens, session.labels, session.frames, @width)

  task return_to_move {
    restart on session.scroll_requests, session.text

    @wants_whole = false
  }

  <div id="stage" key={session.text} style.--fitted-height="{@fitted.height_in(@width)}px">
    // Nothing moves at the finish, so that shows the whole tree.
    if not (@fitted.is_cropped and (@wants_whole or session.is_finish_showing)) {
      <Picture plan={@fitted} frame={session.frame}/>
    } else if @whole.width > longest_readable(@width) {
      // It can be zoomed at least to its full size.
      <Zoomable class="shrunk" label="The yard" most={F64(@whole.width.ceil_div(@width))}>
        <Picture plan={@whole} frame={session.frame}/>
      </Zoomable>
    } else {
      <Picture plan={@whole} frame={session.frame}/>
    }
    if @fitted.is_cropped and not session.is_finish_showing {
      <button
        class="small whole"
        aria-pressed={@wants_whole}
        on.click={@wants_whole = not @wants_whole}
      >
        "Whole picture"
      </button>
    }
  </div>
}

view Picture(plan: Layout, frame: Frame) {
  live slides = plan.slides(frame)
  stack = frame.stack_text(session.labels)

  <svg
    viewBox="0 0 {plan.width} {plan.height()}"
    role="img"
    aria-label="Stack, from the bottom: {stack}. Trees, in postfix: {frame.postfix}."
  >
    <Scenery plan={plan}/>
    <Sliding place={:input} by={@slides.input}><Input plan={plan} frame={frame}/></Sliding>
    <Sliding place={:tree} by={@slides.tree}><Branches plan={plan} frame={frame}/></Sliding>
    for at, token in session.tokens key at {
      place = frame.place_of(at)
      point = plan.routes[at].point(place).plus(@slides.point(place))
      label: Str = match place {
        :input => token.text
        :tree if token.kind is :call => token.name()
        else => session.labels[at]
      }

      // A token that's inside its pane isn't clipped, so that it can be seen on its way there.
      <g
        class="carriage"
        clip-path={if not plan.pane(place).holds(point, width_of(label)) { clip_to(place) }}
      >
        <g
          class="token {color_of(token.kind, session.mode)} in-{place.name}"
          class.distant={plan.is_distant(point)}
          class.subject={frame.subject == at}
          class.rival={frame.rival == at}
          class.offender={
            frame.move is some(:stop(_)) and (frame.subject == at or frame.rival == at)
          }
          style.transform="translate({point.x}px, {point.y}px)"
        >
          <Chip label={label}/>
        </g>
      </g>
    }
  </svg>
}

view Sliding(place: Place, by: Point, children: view()) {
  <g clip-path={clip_to(place)}>
    <g class="sliding" style.transform="translate({by.x}px, {by.y}px)">children()</g>
  </g>
}

view Chip(label: Str) {
  width = width_of(label)

  <rect
    class="halo"
    x={-width / 2 - halo_gap}
    y={-token_height / 2 - halo_gap}
    width={width + 2 * halo_gap}
    height={token_height + 2 * halo_gap}
  />
  <rect class="body" x={-width / 2} y={-token_height / 2} width={width} height={token_height}/>
  <text class.symbol={label.char_count() == 1}>{shortened(label)}</text>
}

view Scenery(plan: Layout) {
  for place in [Place.input, Place.stack, Place.tree] {
    pane = plan.pane(place)
    <clipPath id="pane-{place.name}">
      <rect
        x={pane.left}
        y={pane.top}
        width={pane.right - pane.left}
        height={pane.bottom - pane.top}
      />
    </clipPath>
  }
  for line in plan.lines {
    y = line + token_height / 2 + 3
    <path class="sleepers" d="M 0 {y + 3} H {plan.width}"/>
    <path class="rail" d="M 0 {y} H {plan.width}"/>
  }
  <rect class="soil" x="0" y={plan.ground} width={plan.width} height={soil_height}/>
  <path class="grass" d="M {plan.stack_width} {plan.ground} H {plan.width}"/>
  <path
    class="siding"
    d="M 9 {plan.top + margin} V {plan.ground} H {plan.stack_width - 9} V {plan.top + margin}"
  />
  <text class="caption first" x={margin} y="20">"Input"</text>
  <text class="caption" x={plan.stack_width / 2} y={plan.ground + 21}>"Stack"</text>
  <text class="caption" x={(plan.stack_width + plan.width) / 2} y={plan.ground + 21}>"Trees"</text>
}

// The input keeps a faint copy of each token that has left it.
view Input(plan: Layout, frame: Frame) {
  for at, token in session.tokens[..frame.next] key at {
    <text class="spent" x={plan.routes[at].input.x} y={plan.routes[at].input.y}>
      {shortened(token.text)}
    </text>
  }
  <g
    class="terminus"
    class.offender={frame.subject == session.tokens.size}
    transform="translate({plan.end.x} {plan.end.y})"
  >
    <Chip label="end"/>
  </g>
}

// In Watch, branches that are yet to grow are dotted, to show the shape that the table gives.
view Branches(plan: Layout, frame: Frame) {
  for branch in plan.branches {
    (from, to) = (plan.routes[branch.child].tree, plan.routes[branch.parent].tree)
    if session.mode is :watch {
      <Curve class="planned" from={from} to={to}/>
      <circle class="bud" cx={from.x} cy={from.y} r="4"/>
      <circle class="bud" cx={to.x} cy={to.y} r="4"/>
    }
    if frame.place_of(branch.parent) == :tree {
      <Curve class="branch" pathLength="1" key={(from.x, from.y, to.x, to.y)} from={from} to={to}/>
    }
  }
}

// A branch rises straight, and bends only in its last level, so it can't cross a taller neighbor.
view Curve(from: Point, to: Point, ...path) {
  <path d="M {from.x} {from.y} V {to.y + level_height} Q {from.x} {to.y + 8} {to.x} {to.y}" .../>
}
