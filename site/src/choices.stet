// The six choices that a student has at every step.
import ./rules/steps
import ./yard { Move, Yard }

pub table Choice | label: Str | hint: Str {
  plant          | "Plant"    | "a number or a name"
  push           | "Push"     | "onto the stack"
  pop            | "Pop"      | "an operator or a finished call"
  drop           | "Drop"     | "a pair of brackets or a comma"
  finish         | "Finish"   | "with one tree"
  stop           | "Stop"     | "at a mistake"
}

// The key that makes this choice.
pub fn Choice.digit(self) -> Int { Int(self) + 1 }

pub table choice_for(move: Move) -> Choice {
  :plant                             => :plant
  :push_sign or :push_bracket or :push_call or :push(_, _) => :push
  :pop(_, _, _) or :close_call(_, _) => :pop
  :end_argument or :close_bracket(_) => :drop
  :finish                            => :finish
  :stop(_)                           => :stop
}

// The harm would be to mark a student wrong for naming what the picture then does. So this tells
// the choice from the yards on either side of a step, without looking at the move.
pub proof fn names_what_happens(before: Yard, move: Move, after: Yard) {
  require steps.is_step(before, move, after)
  claim choice_for(move) == seen_between(before, after)
}

spec fn seen_between(before: Yard, after: Yard) -> Choice {
  next = before.tokens.get(before.position)?.kind
  if after.stack.size > before.stack.size { return :push }
  if after.stack.size < before.stack.size {
    return if before.stack.last() is some(:bracket(_)) { :drop } else { :pop }
  }

  if after.position > before.position {
    return if next is some(:comma) { :drop } else { :plant }
  }

  if next is none and before.stack.is_empty() and before.value is not none {
    :finish
  } else {
    :stop
  }
}
