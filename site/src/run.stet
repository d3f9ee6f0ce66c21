// A whole parse, from the first move to the last.
import ./priorities { Priorities }
import ./rules/contents
import ./rules/grammar
import ./rules/order
import ./rules/steps
import ./tokens { Token }
import ./tree { Tree }
import ./yard { Move, Problem, Yard }

// A parse that stops at the end of the input has an `at` that's one past the last token.
pub type Outcome = parsed(Tree) | stopped(at: Size, problem: Problem)

// `yards` has the yard at the start, and after each move.
pub type Run {
  pub readonly tokens: List<Token>,
  pub readonly priorities: Priorities,
  pub readonly moves: List<Move>,
  pub readonly outcome: Outcome,
  pub readonly yards: ProofOnly<List<Yard>>,
}
  claim @moves.size > 0 and @yards.size == @moves.size + 1
  claim steps.is_start(@yards[0], @tokens, @priorities)
  claim every at, move in @moves { steps.is_step(@yards[at], move, @yards[at + 1]) }
  // The last move ends the parse with this outcome, and no earlier move ends it.
  claim every at in 0..@moves.size - 1 { @moves[at] is not :finish | :stop(_) }
  claim match @outcome {
    :parsed(tree) => @moves.last() is some(:finish) and @yards[@moves.size].value == some(tree)
    :stopped(at, problem) =>
      @moves.last() == some(:stop(problem)) and @yards[@moves.size].position == at
  }

pub spec fn Run.is_of(self, tokens: [Token], priorities: Priorities) -> Bool {
  identical(@tokens[..], tokens) and identical(@priorities, priorities)
}

// The yards aren't kept, so this makes the moves again.
pub fn Run.yard_after(self, made: Size) -> Yard {
  proved require made <= @moves.size
  claim identical(result, @yards[made])

  var yard = Yard(@tokens, @priorities)
  for at in 0..made {
    invariant identical(yard, @yards[at])

    move = yard.step()
    proof steps.only_one_step(@yards[at], move, yard, @moves[at], @yards[at + 1])
  }

  yard
}

pub fn parse(tokens: [Token], priorities: Priorities) -> Run {
  claim terminates
  claim never panics
  claim result.is_of(tokens, priorities)
  claim match result.outcome {
    :parsed(_) => every at in 0..=tokens.size { grammar.problem_at(tokens, at) is none }
    :stopped(at, problem) => grammar.problem_at(tokens, at) == some(problem)
      and every earlier in 0..at { grammar.problem_at(tokens, earlier) is none }
  }

  // The tree spells out just what was typed, so it can't get around the table by adding brackets.
  claim if result.outcome is :parsed(tree) {
    contents.of_tree(tree) == contents.typed(tokens, tokens.size)
  }

  claim if result.outcome is :parsed(tree) { order.obeys(tree, priorities) }

  var yard = Yard(tokens, priorities), moves = List<Move>()
  spec var yards: List<Yard> = [yard]
  loop {
    invariant yards.size == moves.size + 1 and identical(yards[moves.size], yard)
    invariant every at, made in moves { steps.is_step(yards[at], made, yards[at + 1]) }
    decreases yard.work_left()

    move = yard.step()
    moves.push(move)
    spec yards = yards + [yard]
    outcome: Outcome = match move {
      :finish => :parsed(yard.value else never)
      :stop(problem) => :stopped(yard.position, problem)
      else => continue
    }

    return Run { tokens, priorities, moves, outcome, yards: proof_only(yards) }
  }
}
