// At each step, the moves so far are the ones that the yard's unfinished trees call for.
part of script

spec fn of_stack(stack: [Waiting]) -> [Move] {
  top = stack.last() else return []
  rest = stack[..stack.size - 1]
  own: [Move] = match top {
    :infix(_, operator, left) =>
      of_tree(left, top_operator(rest), some(operator)) + [Move.push(operator, top_operator(rest))]
    :sign(_) => [Move.push_sign]
    :bracket(_) => [Move.push_bracket]
    :call(_, arguments) => [Move.push_call]
      + arguments.flat_map(argument => of_tree(argument, none, none) + [Move.end_argument])
  }

  of_stack(rest) + own
}

spec fn of_yard(yard: Yard) -> [Move] {
  tree = yard.value else return of_stack(yard.stack)
  of_stack(yard.stack) + of_tree(tree, steps.waiting(yard), steps.incoming(yard))
}

proof fn is_followed_so_far(run: Run, made: Size) {
  require made < run.moves.size
  claim run.moves[..made] == of_yard(run.yards[made])

  if made > 0 {
    is_followed_so_far(run, made - 1)
    step_adds_its_move(run.yards[made - 1], run.moves[made - 1], run.yards[made])
  }
}

proof fn step_adds_its_move(before: Yard, move: Move, after: Yard) {
  require steps.is_step(before, move, after) and move is not :finish | :stop(_)
  claim of_yard(after) == of_yard(before) + [move]
}
