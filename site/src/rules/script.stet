// The moves that a tree calls for, worked out from the tree alone. No table comes into it, so two
// parses that end in the same tree can't have differed on the way.
import ../priorities { Operator }
import ../run { Run }
import ../stack { Waiting, top_operator }
import ../tree { Tree }
import ../yard { Move, Yard }
import ./steps

part proofs/script

// `previous` and `next` are the operators on either side of the tree, if no bracket is between.
pub spec fn of_tree(tree: Tree, previous: Operator?, next: Operator?) -> [Move] {
  match tree {
    :leaf(_) => [Move.plant]
    :negation(at, operand) =>
      [Move.push_sign] + of_tree(operand, some(:negate), next) + [Move.pop(at, :negate, next)]
    :binary(at, operator, left, right) => of_tree(left, previous, some(operator))
      + [Move.push(operator, previous)]
      + of_tree(right, some(operator), next)
      + [Move.pop(at, operator, next)]
    :call(at, arguments) => {
      listed = arguments.flat_map(argument => of_tree(argument, none, none) + [Move.end_argument])
      [Move.push_call] + listed[..max(listed.size - 1, 0)] + [Move.close_call(at, arguments.size)]
    }
    :group(at, inner) => [Move.push_bracket] + of_tree(inner, none, none) + [Move.close_bracket(at)]
  }
}

pub proof fn is_followed(run: Run) {
  claim if run.outcome is :parsed(tree) { run.moves == of_tree(tree, none, none) + [Move.finish] }

  is_followed_so_far(run, run.moves.size - 1)
}
