// What waits on the stack.
import ./priorities { Operator }
import ./tree { Tree }

// Each entry keeps the trees that are already its own. So an operator can never come off the stack
// and find that an operand is missing.
pub type Waiting =
  | infix(at: Size, operator: Operator, left: Tree)
  | sign(at: Size)
  | bracket(at: Size)
  | call(at: Size, arguments: List<Tree>)

pub fn Waiting.at(self) -> Size {
  match self {
    :infix(at, _, _) | :sign(at) | :bracket(at) | :call(at, _) => at
  }
}

pub fn Waiting.operator(self) -> Operator? {
  match self {
    :infix(_, operator, _) => operator
    :sign(_) => Operator.negate
    :bracket(_) | :call(_, _) => none
  }
}

pub fn Waiting.trees(self) -> List<Tree> {
  match self {
    :infix(_, _, left) => [left]
    :call(_, arguments) => arguments
    :sign(_) | :bracket(_) => []
  }
}

// The tree that this entry becomes when it's given its last operand.
pub fn Waiting.completed(self, take last: Tree) -> Tree {
  match self {
    :infix(at, operator, left) => :binary(at, operator, left, last)
    :sign(at) => :negation(at, last)
    :bracket(at) => :group(at, last)
    :call(at, arguments) => :call(at, arguments + [last])
  }
}

// This is none if the stack is empty, or has a bracket on top.
pub fn top_operator(stack: [Waiting]) -> Operator? { (try stack.last()).operator() }
