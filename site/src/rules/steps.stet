// What each move means. A step's reason is worded from its move, so the move has to name what the
// step really dealt with. This reads the stack for itself, and uses none of the parser's helpers.
import ../priorities { Operator, Priorities }
import ../stack { Waiting }
import ../tokens { Token }
import ../tree { Tree }
import ../yard { Move, Yard }
import ./grammar
import ./order

pub spec fn is_start(yard: Yard, tokens: [Token], priorities: Priorities) -> Bool {
  identical(yard.tokens[..], tokens)
    and identical(yard.priorities, priorities)
    and yard.position == 0
    and yard.stack.is_empty()
    and yard.value is none
}

// `move` is the one that's due in `before`, and it gives `after`.
pub spec fn is_step(before: Yard, move: Move, after: Yard) -> Bool {
  identical(after.tokens, before.tokens)
    and identical(after.priorities, before.priorities)
    and is_due(move, before)
    and leads_to(move, before, after)
}

pub spec fn is_due(move: Move, yard: Yard) -> Bool {
  next = yard.tokens.get(yard.position)?.kind
  fits(move, yard)
    and (move is :pop(_, _, _))
      == order.must_leave(yard.stack, yard.value is not none, next, yard.priorities)
}

// These terms leave the parser no choice, so any two loops that follow them agree.
pub proof fn only_one_step(before: Yard, move: Move, after: Yard, other_move: Move, other: Yard) {
  require is_step(before, move, after), is_step(before, other_move, other)
  claim move == other_move and identical(after, other)
}

// All that the move names is there in the yard that it's made in.
pub spec fn fits(move: Move, yard: Yard) -> Bool {
  next = yard.tokens.get(yard.position)?.kind
  top = yard.stack.last()
  has_value = yard.value is not none
  match move {
    :plant => not has_value and next is some(:number | :name)
    :push_sign => not has_value and next is some(:operator(:subtract))
    :push_bracket => not has_value and next is some(:open)
    :push_call => not has_value and next is some(:call)
    :push(operator, rival) =>
      has_value and incoming(yard) == some(operator) and rival == waiting(yard)
    :pop(at, operator, rival) => has_value
      and top_token(yard) == some(at)
      and waiting(yard) == some(operator)
      and rival == incoming(yard)
    :end_argument => has_value and next is some(:comma) and top is some(:call(_, _))
    :close_bracket(at) => has_value and next is some(:close) and top == some(:bracket(at))
    :close_call(at, count) => next is some(:close)
      and top_token(yard) == some(at)
      and top is some(:call(_, earlier))
      and if has_value { count == earlier.size + 1 } else { count == 0 and earlier.is_empty() }
    :finish => has_value and next is none and top is none
    :stop(problem) => grammar.problem_at(yard.tokens, yard.position) == some(problem)
  }
}

// Making the move in `before` gives this position, stack and newest tree, whatever the table is.
pub spec fn leads_to(move: Move, before: Yard, after: Yard) -> Bool {
  here = before.position
  is_read = move is not :pop(_, _, _) | :finish | :stop(_)
  if after.position != (if is_read { here + 1 } else { here }) { return false }

  match (move, before.stack.last(), before.value) {
    (:plant, _, _) => after.stack == before.stack and after.value == some(:leaf(here))
    (:push_sign, _, _) => pushes(:sign(here), before, after)
    (:push_bracket, _, _) => pushes(:bracket(here), before, after)
    (:push_call, _, _) => pushes(:call(here, []), before, after)
    (:push(operator, _), _, some(left)) => pushes(:infix(here, operator, left), before, after)
    (:pop(at, operator, _), some(:infix(_, _, left)), some(right)) =>
      builds(:binary(at, operator, left, right), before, after)
    (:pop(at, _, _), some(:sign(_)), some(operand)) => builds(:negation(at, operand), before, after)
    (:close_bracket(at), _, some(inner)) => builds(:group(at, inner), before, after)
    (:close_call(at, _), _, none) => builds(:call(at, []), before, after)
    (:close_call(at, _), some(:call(_, earlier)), some(last)) => after.value
        is some(:call(_, arguments))
      and arguments == earlier + [last]
      and builds(:call(at, arguments), before, after)
    (:end_argument, some(:call(at, earlier)), some(last)) => after.stack.last()
        is some(:call(_, arguments))
      and arguments == earlier + [last]
      and after.stack == below_top(before) + [Waiting.call(at, arguments)]
      and after.value is none
    (:finish | :stop(_), _, _) => after.stack == before.stack and after.value == before.value
    else => false
  }
}

// The operator that's next in the input, if one is.
pub spec fn incoming(yard: Yard) -> Operator? {
  if yard.tokens.get(yard.position)?.kind is some(:operator(found)) { some(found) } else { none }
}

// The operator that's on top of the stack, if one is.
pub spec fn waiting(yard: Yard) -> Operator? {
  match yard.stack.last() {
    some(:infix(_, operator, _)) => some(operator)
    some(:sign(_)) => some(Operator.negate)
    else => none
  }
}

pub spec fn top_token(yard: Yard) -> Size? {
  match yard.stack.last() {
    some(:infix(at, _, _) | :sign(at) | :bracket(at) | :call(at, _)) => some(at)
    none => none
  }
}

spec fn pushes(entry: Waiting, before: Yard, after: Yard) -> Bool {
  after.stack == before.stack + [entry] and after.value is none
}

// The top entry leaves, and becomes this tree.
spec fn builds(tree: Tree, before: Yard, after: Yard) -> Bool {
  after.stack == below_top(before) and after.value == some(tree)
}

spec fn below_top(yard: Yard) -> [Waiting] { yard.stack[..max(yard.stack.size - 1, 0)] }
