// The shunting-yard method, one move at a time.
import ./priorities { Operator, Priorities }
import ./tokens { Kind, Token }
import ./tree { Tree }
import ./stack { Waiting }

pub type Problem =
  | unreadable
  | missing_value
  | missing_operator
  | stray_comma
  | unopened
  | unclosed(at: Int)

// A `rival` is the other operator, if the table had to decide between two. Each `at` is the token
// that leaves the stack.
pub type Move =
  | plant
  | push_sign
  | push_bracket
  | push_call
  | push(operator: Operator, rival: Operator?)
  | pop(at: Int, operator: Operator, rival: Operator?)
  | end_argument
  | close_bracket(at: Int)
  | close_call(at: Int, arguments: Int)
  | finish
  | stop(Problem)

// The next token is at `position`. `value` is the newest tree, until something on the stack takes
// it, so a value is what has to come next whenever that's none.
pub type Yard {
  pub readonly tokens: List<Token>,
  pub readonly priorities: Priorities,
  pub readonly position: Size = 0,
  pub readonly stack: List<Waiting> = [],
  pub readonly value: Tree? = none,
}

pub fn Yard.new(tokens: [Token], priorities: Priorities) -> Yard { Yard { tokens, priorities } }

// This is none at the end of the input.
pub fn Yard.next_kind(self) -> Kind? { @tokens.get(@position)?.kind }

// The row of trees, from left to right.
pub fn Yard.trees(self) -> List<Tree> {
  var trees = @stack.flat_map(waiting => waiting.trees())
  if @value is some(newest) { trees.push(newest) }
  trees
}

// Makes one move. To finish or to stop changes nothing.
pub fn Yard.step(edit self) -> Move {
  if @next_kind() is some(:bad_number | :unknown) { return :stop(:unreadable) }
  value = copy @value else return @begin_value()

  match @next_kind() {
    some(:operator(incoming)) => @meet_operator(incoming, value)
    some(:comma | :close) | none => @meet_ending(value)
    else => :stop(:missing_operator)
  }
}

fn Yard.begin_value(edit self) -> Move {
  match (@next_kind(), @stack.last()) {
    (some(:number | :name), _) => {
      @value = :leaf(@position)
      @position += 1
      :plant
    }
    (some(:operator(:subtract)), _) => {
      @stack.push(:sign(@position))
      @position += 1
      :push_sign
    }
    (some(:open), _) => {
      @stack.push(:bracket(@position))
      @position += 1
      :push_bracket
    }
    (some(:call), _) => {
      @stack.push(:call(@position, []))
      @position += 1
      :push_call
    }
    (some(:close), some(:call(at, []))) => {
      _ = @stack.pop()
      @value = :call(at, [])
      @position += 1
      :close_call(at, 0)
    }
    else => :stop(:missing_value)
  }
}

fn Yard.meet_operator(edit self, incoming: Operator, take value: Tree) -> Move {
  rival = stack.top_operator(@stack)
  if rival is some(waiting) and @priorities.goes_first(waiting, incoming) {
    return :pop(@pop_operator(value), waiting, incoming)
  }

  @stack.push(:infix(@position, incoming, value))
  @value = none
  @position += 1
  :push(incoming, rival)
}

// A comma, a closing bracket and the end of the input each clear the stack down to a bracket.
fn Yard.meet_ending(edit self, take value: Tree) -> Move {
  if stack.top_operator(@stack) is some(waiting) {
    return :pop(@pop_operator(value), waiting, none)
  }

  top = copy @stack.last()
  match (@next_kind(), top) {
    (none, none) => :finish
    (none, some(bracket)) => :stop(:unclosed(bracket.at()))
    (some(:comma), some(:call(at, arguments))) => {
      _ = @stack.pop()
      @stack.push(:call(at, arguments + [value]))
      @value = none
      @position += 1
      :end_argument
    }
    (some(:comma), _) => :stop(:stray_comma)
    (some(:close), some(:bracket(at))) => {
      _ = @stack.pop()
      @value = :group(value)
      @position += 1
      :close_bracket(at)
    }
    (some(:close), some(:call(at, arguments))) => {
      _ = @stack.pop()
      @value = :call(at, arguments + [value])
      @position += 1
      :close_call(at, arguments.size + 1)
    }
    else => :stop(:unopened)
  }
}

// Makes the top operator the root of a tree, and returns where its token is.
fn Yard.pop_operator(edit self, take operand: Tree) -> Int {
  match @stack.pop() {
    some(:sign(at)) => {
      @value = :negation(at, operand)
      at
    }
    some(:infix(at, operator, left)) => {
      @value = :binary(at, operator, left, operand)
      at
    }
    else => never
  }
}
