// A whole parse, from the first move to the last.
import ./priorities { Priorities }
import ./rules/contents
import ./rules/grammar
import ./rules/order
import ./tokens { Token }
import ./tree { Tree }
import ./yard { Move, Problem, Yard }

// A parse that stops at the end of the input has an `at` that's one past the last token.
pub type Outcome = parsed(Tree) | stopped(at: Size, problem: Problem)

pub data Run { moves: List<Move>, outcome: Outcome }

pub fn parse(tokens: [Token], priorities: Priorities) -> Run {
  claim terminates
  claim never panics
  claim match result.outcome {
    :parsed(_) => every at in 0..=tokens.size { grammar.problem_at(tokens, at) is none }
    :stopped(at, problem) => grammar.problem_at(tokens, at) == some(problem)
      and every earlier in 0..at { grammar.problem_at(tokens, earlier) is none }
  }

  // The tree spells out just what was typed, so it can't get around the table by adding brackets.
  claim if result.outcome is :parsed(tree) {
    contents.of_tree(tree) == contents.typed(tokens, tokens.size)
  }

  claim if result.outcome is :parsed(tree) { order.obeys(tree, priorities) }

  var yard = Yard(tokens, priorities), moves = List<Move>()
  loop {
    decreases yard.work_left()

    move = yard.step()
    moves.push(move)
    match move {
      :finish => return Run { moves, outcome: :parsed(yard.value else never) }
      :stop(problem) => return Run { moves, outcome: :stopped(yard.position, problem) }
      else => continue
    }
  }
}

// The position of the first move at which two parses do something different.
pub fn first_difference(one: [Move], other: [Move]) -> Size? {
  spec shared = min(one.size, other.size)
  claim every at in 0..(result else shared) { one[at] == other[at] }
  claim if result is some(at) { at < shared and one[at] != other[at] }

  for at in 0..min(one.size, other.size) {
    if one[at] != other[at] { return at }
  }

  none
}
