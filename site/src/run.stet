// A whole parse, from the first move to the last.
import ./priorities { Priorities }
import ./rules/contents
import ./rules/order
import ./tokens { Token }
import ./tree { Tree }
import ./yard { Move, Problem, Yard }

// A parse that stops at the end of the input has an `at` that's one past the last token.
pub type Outcome = parsed(Tree) | stopped(at: Int, problem: Problem)

pub data Run { moves: List<Move>, outcome: Outcome }

pub fn parse(tokens: [Token], priorities: Priorities) -> Run {
  claim if result.outcome is :parsed(tree) {
    contents.of_tree(tree) == contents.typed(tokens, tokens.size)
  }

  claim if result.outcome is :parsed(tree) { order.obeys(tree, priorities) }

  var yard = Yard(tokens, priorities), moves = List<Move>()
  loop {
    move = yard.step()
    moves.push(move)
    match move {
      :finish => return Run { moves, outcome: :parsed(yard.value else never) }
      :stop(problem) => return Run { moves, outcome: :stopped(yard.position, problem) }
      else => continue
    }
  }
}
