// The shunting-yard method, one move at a time.
import ./priorities { Operator, Priorities }
import ./rules/contents
import ./rules/grammar
import ./rules/order
import ./rules/steps
import ./stack { Waiting, top_operator }
import ./tokens { Kind, Token }
import ./tree { Tree }

pub type Problem =
  | unreadable
  | missing_value
  | missing_operator
  | stray_comma
  | unopened
  | unclosed(at: Size)

// A `rival` is the other operator, if the table had to decide between two. Each `at` is the token
// that leaves the stack.
pub type Move =
  | plant
  | push_sign
  | push_bracket
  | push_call
  | push(operator: Operator, rival: Operator?)
  | pop(at: Size, operator: Operator, rival: Operator?)
  | end_argument
  | close_bracket(at: Size)
  | close_call(at: Size, arguments: Int)
  | finish
  | stop(Problem)

// The next token is at `position`. `value` is the newest tree, until something on the stack takes
// it, so a value is what has to come next whenever that's none.
pub type Yard {
  pub readonly tokens: List<Token>,
  pub readonly priorities: Priorities,
  pub readonly position: Size = 0,
  pub readonly stack: List<Waiting> = [],
  pub readonly value: Tree? = none,
}
  claim @position <= @tokens.size
  // All that has been read is on the stack or in a tree, once, and in the order that it was typed.
  claim contents.of_yard(@stack, @value) == contents.typed(@tokens, @position)
  // All that has been built obeys the table, and can be joined to the operators on either side.
  claim order.stack_obeys(@stack, @priorities)
  claim if @value is some(tree) {
    order.obeys(tree, @priorities) and order.may_follow(top_operator(@stack), tree, @priorities)
  }
  claim if @value is some(tree) and @tokens.get(@position)?.kind is some(:operator(next)) {
    order.may_precede(tree, next, @priorities)
  }
  // All that has been read is well formed, and the stack knows what may come next.
  claim every at in 0..@position { grammar.problem_at(@tokens, at) is none }
  claim (@value is none) == grammar.needs_value(@tokens, @position)
  claim grammar.stacked_brackets(@stack) == grammar.open_brackets(@tokens, @position)
  claim grammar.follows_call(@tokens, @position)
    == (@value is none and @stack.last() is some(:call(_, [])))

pub fn Yard.new(tokens: [Token], priorities: Priorities) -> Yard { Yard { tokens, priorities } }

// This is none at the end of the input.
pub fn Yard.next_kind(self) -> Kind? { @tokens.get(@position)?.kind }

// The row of trees, from left to right.
pub fn Yard.trees(self) -> List<Tree> {
  var trees = @stack.flat_map(waiting => waiting.trees())
  if @value is some(newest) { trees.push(newest) }
  trees
}

// A token is read once, and leaves the stack at most once.
pub spec fn Yard.work_left(self) -> Int { 2 * (@tokens.size - @position) + @stack.size }

// Makes one move. To finish or to stop changes nothing.
pub fn Yard.step(edit self) -> Move {
  claim identical(@tokens, old @tokens) and identical(@priorities, old @priorities)
  claim if result is :finish | :stop(_) { identical(self, old self) }
  claim if result == :finish {
    @position == @tokens.size and @stack.is_empty() and @value is not none
  }

  // The move names the token, the operator, the rival and the arguments that were dealt with.
  claim steps.is_step(old self, result, self)

  // The top operator is popped just when it's due, and no other operator ever leaves.
  spec is_due =
    order.must_leave(old @stack, old @value is not none, old @next_kind(), old @priorities)
  claim (result is :pop(_, _, _)) == is_due
  claim if is_due { identical(@stack[..], (old @stack)[..old @stack.size - 1]) }
  claim if not is_due {
    every depth, entry in old @stack {
      entry.operator() is none or (depth < @stack.size and identical(@stack[depth], entry))
    }
  }

  // It stops only at an offending token. Operators may be popped first, since that's how the
  // method finds out that a bracket is missing.
  spec offence = grammar.problem_at(old @tokens, old @position)
  claim if result is :stop(problem) { offence == some(problem) }
  claim if result == :finish { offence is none }
  claim result is :finish | :stop(_) or @work_left() < (old self).work_left()

  if @next_kind() is some(:bad_number | :unknown) { return :stop(:unreadable) }
  value = copy @value else return @begin_value()

  match @next_kind() {
    some(:operator(incoming)) => @meet_operator(incoming, value)
    some(:comma | :close) | none => @meet_ending(value)
    else => :stop(:missing_operator)
  }
}

fn Yard.begin_value(edit self) -> Move {
  proved require @value is none

  move: Move = match @next_kind() {
    some(:number | :name) => {
      @value = :leaf(@position)
      :plant
    }
    some(:operator(:subtract)) => {
      @stack.push(:sign(@position))
      :push_sign
    }
    some(:open) => {
      @stack.push(:bracket(@position))
      :push_bracket
    }
    some(:call) => {
      @stack.push(:call(@position, []))
      :push_call
    }
    some(:close) if @stack.last() is some(:call(_, [])) => {
      at = take_top(edit @stack).at()
      @value = :call(at, [])
      :close_call(at, 0)
    }
    else => return :stop(:missing_value)
  }

  @position += 1
  move
}

fn Yard.meet_operator(edit self, incoming: Operator, take value: Tree) -> Move {
  proved require identical(@value, some(value)) and @next_kind() == some(:operator(incoming))

  rival = top_operator(@stack)
  if rival is some(waiting) and @priorities.goes_first(waiting, incoming) {
    top = take_top(edit @stack)
    @value = top.completed(value)
    return :pop(top.at(), waiting, incoming)
  }

  @stack.push(:infix(@position, incoming, value))
  @value = none
  @position += 1
  :push(incoming, rival)
}

// A comma, a closing bracket and the end of the input each clear the stack down to a bracket.
fn Yard.meet_ending(edit self, take value: Tree) -> Move {
  proved require identical(@value, some(value)) and @next_kind() is some(:comma | :close) | none

  if top_operator(@stack) is some(waiting) {
    top = take_top(edit @stack)
    @value = top.completed(value)
    return :pop(top.at(), waiting, none)
  }

  match @next_kind() {
    some(:comma) => @end_argument(value)
    some(_) => @close(value)
    none => if @stack.last() is some(bracket) { :stop(:unclosed(bracket.at())) } else { :finish }
  }
}

fn Yard.end_argument(edit self, take value: Tree) -> Move {
  proved require identical(@value, some(value)) and @next_kind() is some(:comma)

  if @stack.last() is not some(:call(_, _)) { return :stop(:stray_comma) }
  :call(at, arguments) = take_top(edit @stack) else never
  @stack.push(:call(at, arguments + [value]))
  @value = none
  @position += 1
  :end_argument
}

fn Yard.close(edit self, take value: Tree) -> Move {
  proved require identical(@value, some(value)) and @next_kind() is some(:close)
  proved require top_operator(@stack) is none

  top = @stack.pop() else return :stop(:unopened)
  @value = top.completed(value)
  @position += 1
  if top is :call(at, earlier) {
    :close_call(at, earlier.size + 1)
  } else {
    :close_bracket(top.at())
  }
}

fn take_top(edit entries: List<Waiting>) -> Waiting {
  proved require not entries.is_empty()

  entries.pop() else never
}
