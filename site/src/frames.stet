// A parse as the page shows it: a frame for the start, and then one for each move.
import ./priorities { Operator }
import ./reasons
import ./rules/picture
import ./rules/steps
import ./run { Run }
import ./tokens { Token }
import ./tree { Node }
import ./yard { Move, Yard }

pub type Place = input | stack | tree | dropped

// Tokens go by their positions in the input. `subject` is the one that the move was about, and
// `rival` is the one that the table weighed it against. The start has no move, and so no reason.
pub data Frame {
  move: Move? = none,
  action: Text,
  reason: Text = "",
  subject: Int? = none,
  rival: Int? = none,
  next: Size = 0,
  stack: List<Size> = [],
  trees: List<Node> = [],
  postfix: Text = "",
}

// Goes through the run again, to see the yard at each of its moves.
pub fn record(run: Run) -> List<Frame> {
  claim are_frames_of(result, run)

  var yard = Yard(run.tokens, run.priorities)
  var frames: List<Frame> = [Frame { action: "Ready to parse" }]
  for made in 0..run.moves.size {
    invariant frames.size == made + 1 and identical(yard, run.yards[made])
    invariant every at in 0..made { frames[at + 1].tells(run.moves[at], run.yards[at]) }
    invariant every at, frame in frames { frame.shows(run.yards[at]) }
    invariant every frame in frames { frame.has_each_once(run.tokens) }

    before = copy yard
    move = yard.step()
    proof steps.only_one_step(before, move, yard, run.moves[made], run.yards[made + 1])
    frames.push(frame_of(before, move, yard))
  }

  frames
}

pub spec fn are_frames_of(frames: [Frame], run: Run) -> Bool {
  frames.size == run.moves.size + 1
    and every at, move in run.moves { frames[at + 1].tells(move, run.yards[at]) }
    and every at, frame in frames { frame.shows(run.yards[at]) }
    and every frame in frames { frame.has_each_once(run.tokens) }
}

// The frame has this move's words, and marks the tokens that it dealt with in `before`.
pub spec fn Frame.tells(self, move: Move, before: Yard) -> Bool {
  next: Int? = some(before.position)
  top: Int? = steps.top_token(before)
  @move == some(move)
    and @action == reasons.action(move, before)
    and @reason == reasons.reason(move, before)
    and match move {
      :pop(_, _, some(_)) => @subject == top and @rival == next
      :pop(_, _, none) | :close_call(_, _) => @subject == top and @rival is none
      :push(_, some(_)) | :stop(:unclosed(_)) => @subject == next and @rival == top
      :finish => @subject is none and @rival is none
      else => @subject == next and @rival is none
    }
}

// The frame has this yard's input, stack and trees.
pub spec fn Frame.shows(self, yard: Yard) -> Bool {
  @next == yard.position
    and @stack == yard.stack.map(entry => picture.token_of(entry))
    and picture.draws_each(@trees, picture.row(yard.stack, yard.value))
}

// Each number, name, function and operator is in just one place: the input, the stack or a tree.
pub spec fn Frame.has_each_once(self, tokens: [Token]) -> Bool {
  every at, token in tokens {
    if picture.belongs_in_tree(token) { @times_shown(at) == 1 }
  }
}

spec fn Frame.times_shown(self, at: Int) -> Int {
  in_input = if at >= @next { 1 } else { 0 }
  in_input + @stack.count(waiting => waiting == at) + picture.times_drawn(@trees, at)
}

fn frame_of(before: Yard, move: Move, after: Yard) -> Frame {
  proved require steps.fits(move, before)
  claim result.tells(move, before) and result.shows(after)
  claim result.has_each_once(after.tokens) by { each_is_shown_once(result, after) }

  trees = after.trees()
  Frame {
    move,
    action: reasons.action(move, before),
    reason: reasons.reason(move, before),
    subject: match move {
      :pop(at, _, _) | :close_call(at, _) => at
      :finish => none
      else => before.position
    },
    rival: match move {
      :pop(_, _, some(_)) => before.position
      :push(_, some(_)) | :stop(:unclosed(_)) => before.stack[before.stack.size - 1].at()
      else => none
    },
    next: after.position,
    stack: after.stack.map(waiting => waiting.at()),
    trees: trees.map(tree => tree.root()),
    postfix: trees.map(tree => tree.postfix(after.tokens)).join(" "),
  }
}

proof fn each_is_shown_once(frame: Frame, yard: Yard) {
  require frame.shows(yard)
  claim frame.has_each_once(yard.tokens)

  prove every at, token in yard.tokens {
    if picture.belongs_in_tree(token) { frame.times_shown(at) == 1 }
  } by {
    picture.drawn_once(yard, frame.trees, at)
  }
}

pub fn Frame.place_of(self, at: Size) -> Place {
  claim match result {
    :input => at >= @next
    :stack => at < @next and @stack.has(at)
    :tree => at < @next and picture.times_drawn(@trees, at) > 0
    :dropped => at < @next and not @stack.has(at) and picture.times_drawn(@trees, at) == 0
  }

  if at >= @next { return :input }
  if @stack.has(at) { return :stack }
  if holds(@trees, at) { :tree } else { :dropped }
}

pub fn Frame.stack_text(self, names: [Text]) -> Text { @stack.map(at => names[at]).join(" ") }

// The waiting operator and the incoming one, if the table decided this move.
pub fn Frame.contest(self) -> (Operator, Operator)? {
  match @move {
    some(:push(incoming, some(waiting)) | :pop(_, waiting, some(incoming))) => (waiting, incoming)
    else => none
  }
}

pub fn Frame.weighs(self, operator: Operator) -> Bool {
  @contest() is some((waiting, incoming)) and (operator == waiting or operator == incoming)
}

fn holds(nodes: [Node], at: Size) -> Bool {
  claim result == (picture.times_drawn(nodes, at) > 0)

  nodes.any(node => node.at == at or holds(node.children, at))
}

// What each token is called once it has left the input. An operator is spelled as in the table.
pub fn token_labels(tokens: [Token], frames: [Frame]) -> List<Text> {
  var found = tokens.map(token => match token.kind {
    :operator(operator) => Text(operator.symbol)
    else => token.text
  })

  for frame in frames {
    if frame.move is some(:push_sign) { found[frame.next - 1] = Operator.negate.symbol }
  }

  found
}
