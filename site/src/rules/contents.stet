// The terms of the first rule: every number, name, function and operator is in the tree exactly
// once. Brackets and commas count as parts too, so a tree can't add, drop or move any of those.
import ../priorities { Operator }
import ../stack { Waiting }
import ../tokens { Token }
import ../tree { Tree }

// `at` is a token's position. No tree has an `unreadable` part.
pub spec type Part =
  | value(at: Int)
  | operator(at: Int, operator: Operator)
  | call(at: Int)
  | open(at: Int)
  | comma
  | close
  | unreadable

// A part for each of the first `count` tokens.
pub spec fn typed(tokens: [Token], count: Int) -> [Part] {
  if count <= 0 or count > tokens.size { return [] }

  at = count - 1
  part: Part = match tokens[at].kind {
    :number | :name => :value(at)
    :operator(operator) => :operator(at, operator)
    :call => :call(at)
    :open => :open(at)
    :comma => :comma
    :close => :close
    :bad_number | :unknown => :unreadable
  }

  typed(tokens, at) + [part]
}

// What you'd type to get this tree.
pub spec fn of_tree(tree: Tree) -> [Part] {
  match tree {
    :leaf(at) => [Part.value(at)]
    :negation(at, operand) => [Part.operator(at, :subtract)] + of_tree(operand)
    :binary(at, operator, left, right) =>
      of_tree(left) + [Part.operator(at, operator)] + of_tree(right)
    :call(at, []) => [Part.call(at), Part.close]
    :call(at, arguments) => {
      // The closing bracket takes the place of the last argument's comma.
      listed = arguments.flat_map(argument => of_tree(argument) + [Part.comma])
      [Part.call(at)] + listed[..max(listed.size - 1, 0)] + [Part.close]
    }
    :group(at, inner) => [Part.open(at)] + of_tree(inner) + [Part.close]
  }
}

pub spec fn of_waiting(waiting: Waiting) -> [Part] {
  match waiting {
    :infix(at, operator, left) => of_tree(left) + [Part.operator(at, operator)]
    :sign(at) => [Part.operator(at, :subtract)]
    :bracket(at) => [Part.open(at)]
    :call(at, arguments) =>
      [Part.call(at)] + arguments.flat_map(argument => of_tree(argument) + [Part.comma])
  }
}

pub spec fn of_yard(stack: [Waiting], value: Tree?) -> [Part] {
  waiting = stack.flat_map(entry => of_waiting(entry))
  if value is some(tree) { waiting + of_tree(tree) } else { waiting }
}
