// The first rule is about the trees that a student sees, which are made from the parser's. These
// are the terms for saying that nothing is lost, repeated or moved on the way.
import ../stack { Waiting }
import ../tokens { Token }
import ../tree { Node, Tree }
import ../yard { Yard }
import ./contents { Part }

part proofs/picture

// The node has the tree's tokens, in the tree's shape. Brackets aren't drawn.
pub spec fn draws(node: Node, tree: Tree) -> Bool {
  match tree {
    :leaf(at) => node.at == at and node.children.is_empty()
    :negation(at, operand) => node.at == at and node.children is [only] and draws(only, operand)
    :binary(at, _, left, right) => node.at == at
      and node.children is [first, second]
      and draws(first, left)
      and draws(second, right)
    :call(at, arguments) => node.at == at
      and node.children.size == arguments.size
      and every index, argument in arguments { draws(node.children[index], argument) }
    :group(_, inner) => draws(node, inner)
  }
}

pub spec fn draws_each(nodes: [Node], trees: [Tree]) -> Bool {
  nodes.size == trees.size and every index, tree in trees { draws(nodes[index], tree) }
}

// The stack's trees come first, from the bottom up, and then the newest one.
pub spec fn row(stack: [Waiting], value: Tree?) -> [Tree] {
  held = stack.flat_map(entry => held_by(entry))
  if value is some(newest) { held + [newest] } else { held }
}

spec fn held_by(entry: Waiting) -> [Tree] {
  match entry {
    :infix(_, _, left) => [left]
    :call(_, arguments) => arguments
    else => []
  }
}

pub spec fn token_of(entry: Waiting) -> Size {
  match entry {
    :infix(at, _, _) | :sign(at) | :bracket(at) | :call(at, _) => at
  }
}

pub spec fn belongs_in_tree(token: Token) -> Bool {
  token.kind is :number | :name | :operator(_) | :call
}

// How many nodes of these trees have the token at `at`.
pub spec fn times_drawn(nodes: [Node], at: Int) -> Int { nodes.sum(node => times_under(node, at)) }

spec fn times_under(node: Node, at: Int) -> Int {
  claim result >= 0

  (if node.at == at { 1 } else { 0 }) + node.children.sum(child => times_under(child, at))
}

// Once such a token has been read, it's drawn just once, on the stack or in a tree.
pub proof fn drawn_once(yard: Yard, nodes: [Node], at: Size) {
  require draws_each(nodes, row(yard.stack, yard.value))
  require at < yard.tokens.size and belongs_in_tree(yard.tokens[at])
  claim yard.stack.count(entry => token_of(entry) == at) + times_drawn(nodes, at)
    == if at < yard.position { 1 } else { 0 }

  typed_once(yard.tokens, yard.position, at)
  stack_keeps_parts(yard.stack, at)
  row_keeps_parts(nodes, row(yard.stack, yard.value), at)
}
