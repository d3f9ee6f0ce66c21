// The terms of the first rule: every number, name, function and operator is in the tree exactly
// once. A part is its token's position, with the operator that was typed there if it is one.
import ../priorities { Operator }
import ../stack { Waiting }
import ../tokens { Token }
import ../tree { Tree }

// The parts among the first `count` tokens, which are all but the brackets and commas.
pub spec fn typed(tokens: [Token], count: Int) -> [(Int, Operator?)] {
  if count <= 0 or count > tokens.size { return [] }

  match tokens[count - 1].kind {
    :open | :comma | :close => typed(tokens, count - 1)
    :operator(operator) => typed(tokens, count - 1) + [(count - 1, some(operator))]
    else => typed(tokens, count - 1) + [(count - 1, none)]
  }
}

// The parts of a tree, read from left to right.
pub spec fn of_tree(tree: Tree) -> [(Int, Operator?)] {
  match tree {
    :leaf(at) => [(at, none)]
    :negation(at, operand) => [(at, some(Operator.subtract))] + of_tree(operand)
    :binary(at, operator, left, right) => of_tree(left) + [(at, some(operator))] + of_tree(right)
    :call(at, arguments) => [(at, none)] + arguments.flat_map(argument => of_tree(argument))
    :group(inner) => of_tree(inner)
  }
}

pub spec fn of_waiting(waiting: Waiting) -> [(Int, Operator?)] {
  match waiting {
    :infix(at, operator, left) => of_tree(left) + [(at, some(operator))]
    :sign(at) => [(at, some(Operator.subtract))]
    :bracket(_) => []
    :call(at, arguments) => [(at, none)] + arguments.flat_map(argument => of_tree(argument))
  }
}

pub spec fn of_yard(stack: [Waiting], value: Tree?) -> [(Int, Operator?)] {
  waiting = stack.flat_map(entry => of_waiting(entry))
  if value is some(tree) { waiting + of_tree(tree) } else { waiting }
}
