// The terms of the second rule: an operator leaves the stack only as the table and brackets
// dictate.
import ../priorities { Operator, Priorities }
import ../stack { Waiting, top_operator }
import ../tokens { Kind }
import ../tree { Tree }

// The rule for one move. Nothing leaves before it has its right operand. After that, it leaves at
// the end of its brackets, its argument or the input, or for an operator that it outranks.
pub spec fn must_leave(
  stack: [Waiting],
  has_operand: Bool,
  next: Kind?,
  priorities: Priorities,
) -> Bool {
  waiting = top_operator(stack) else return false
  level = priorities.level(waiting)
  has_operand and match next {
    some(:comma | :close) | none => true
    some(:operator(incoming)) => level > priorities.level(incoming)
      or (level == priorities.level(incoming) and priorities.grouping(level) == :left)
    else => false
  }
}

// The harm would be a tree that contradicts the table, such as one with an unbracketed + just under
// a * that binds tighter. This says that there's no such place, without any mention of a stack. A
// minus sign has no value on its left to contest, so it may be under any operator that it follows.
pub spec fn obeys(tree: Tree, priorities: Priorities) -> Bool {
  match tree {
    :leaf(_) => true
    :negation(_, operand) =>
      obeys(operand, priorities) and may_follow(some(Operator.negate), operand, priorities)
    :binary(_, operator, left, right) => obeys(left, priorities)
      and may_precede(left, operator, priorities)
      and obeys(right, priorities)
      and may_follow(some(operator), right, priorities)
    :call(_, arguments) => arguments.all(argument => obeys(argument, priorities))
    :group(_, inner) => obeys(inner, priorities)
  }
}

// Every unbracketed operator down the tree's right edge goes before the one that comes next.
pub spec fn may_precede(tree: Tree, next: Operator, priorities: Priorities) -> Bool {
  match tree {
    :negation(_, operand) =>
      priorities.goes_first(:negate, next) and may_precede(operand, next, priorities)
    :binary(_, operator, _, right) =>
      priorities.goes_first(operator, next) and may_precede(right, next, priorities)
    else => true
  }
}

// Every unbracketed operator down the tree's left edge goes before the previous one, if there is
// one.
pub spec fn may_follow(previous: Operator?, tree: Tree, priorities: Priorities) -> Bool {
  match tree {
    :binary(_, operator, left, _) =>
      waits_for(previous, operator, priorities) and may_follow(previous, left, priorities)
    else => true
  }
}

pub spec fn waits_for(previous: Operator?, operator: Operator, priorities: Priorities) -> Bool {
  waiting = previous else return true
  not priorities.goes_first(waiting, operator)
}

// Each entry on the stack will obey the table once it's completed.
pub spec fn stack_obeys(stack: [Waiting], priorities: Priorities) -> Bool {
  top = stack.last() else return true
  rest = stack[..stack.size - 1]
  below = top_operator(rest)
  stack_obeys(rest, priorities) and match top {
    :infix(_, operator, left) => obeys(left, priorities)
      and may_precede(left, operator, priorities)
      and waits_for(below, operator, priorities)
      and may_follow(below, left, priorities)
    :call(_, arguments) => arguments.all(argument => obeys(argument, priorities))
    else => true
  }
}
