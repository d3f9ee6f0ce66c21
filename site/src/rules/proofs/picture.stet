// Counts a token in what was typed, then in the stack and the trees, and then in the drawing.
part of picture

spec fn times_among(parts: [Part], at: Int) -> Int {
  parts.count(part => part is :value(own) | :operator(own, _) | :call(own) and own == at)
}

spec fn times_in(trees: [Tree], at: Int) -> Int {
  trees.sum(tree => times_among(contents.of_tree(tree), at))
}

proof fn typed_once(tokens: [Token], count: Size, at: Size) {
  require count <= tokens.size and at < tokens.size and belongs_in_tree(tokens[at])
  claim times_among(contents.typed(tokens, count), at) == if at < count { 1 } else { 0 }
  claim not contents.typed(tokens, count).has(:open(at))

  if count > 0 { typed_once(tokens, count - 1, at) }
}

proof fn stack_keeps_parts(stack: [Waiting], at: Int) {
  spec parts = stack.flat_map(entry => contents.of_waiting(entry))

  require not parts.has(:open(at))

  claim times_among(parts, at)
    == stack.count(entry => token_of(entry) == at) + times_in(row(stack, none), at)

  if stack.last() is some(top) {
    stack_keeps_parts(stack[..stack.size - 1], at)
    commas_add_nothing(held_by(top), at)
  }
}

proof fn commas_add_nothing(arguments: [Tree], at: Int) {
  spec listed = arguments.flat_map(argument => contents.of_tree(argument) + [Part.comma])
  claim times_among(listed, at) == times_in(arguments, at)
  claim times_among(listed[..max(listed.size - 1, 0)], at) == times_in(arguments, at)

  if arguments.size > 0 { commas_add_nothing(arguments[..arguments.size - 1], at) }
}

proof fn row_keeps_parts(nodes: [Node], trees: [Tree], at: Int) {
  require draws_each(nodes, trees)
  claim times_drawn(nodes, at) == times_in(trees, at)

  prove every index, tree in trees {
    times_under(nodes[index], at) == times_among(contents.of_tree(tree), at)
  } by {
    node_keeps_parts(nodes[index], tree, at)
  }
}

proof fn node_keeps_parts(node: Node, tree: Tree, at: Int) {
  require draws(node, tree)
  claim times_under(node, at) == times_among(contents.of_tree(tree), at)

  if tree is :negation(_, operand) { node_keeps_parts(node.children[0], operand, at) }
  if tree is :group(_, inner) { node_keeps_parts(node, inner, at) }
  if tree is :binary(_, _, left, right) {
    node_keeps_parts(node.children[0], left, at)
    node_keeps_parts(node.children[1], right, at)
  }

  if tree is :call(_, arguments) {
    prove every index, argument in arguments {
      times_under(node.children[index], at) == times_among(contents.of_tree(argument), at)
    } by {
      node_keeps_parts(node.children[index], argument, at)
    }

    commas_add_nothing(arguments, at)
  }
}
