// An expression's tree, and the two ways to write one out.
import ./priorities { Operator }
import ./rules/picture
import ./tokens { Token }

// `at` is the position of a node's token in the input. A `group` records that its tree was typed in
// brackets. Its token is the opening one, and it isn't drawn.
pub type Tree =
  | leaf(at: Size)
  | negation(at: Size, operand: Tree)
  | binary(at: Size, operator: Operator, left: Tree, right: Tree)
  | call(at: Size, arguments: List<Tree>)
  | group(at: Size, inner: Tree)

// A tree as it's drawn, with just a token at each node.
pub data Node { at: Size, children: List<Node> }

pub fn Tree.root(self) -> Node {
  claim picture.draws(result, self)

  match self {
    :leaf(at) => Node { at, children: [] }
    :negation(at, operand) => Node { at, children: [operand.root()] }
    :binary(at, _, left, right) => Node { at, children: [left.root(), right.root()] }
    :call(at, arguments) => Node { at, children: arguments.map(argument => argument.root()) }
    :group(_, inner) => inner.root()
  }
}

// Each operator gets one pair of brackets, whichever ones were typed.
pub fn Tree.bracketed(self, tokens: [Token]) -> Text {
  match self {
    :leaf(at) => tokens[at].text
    :negation(_, operand) => "(-{operand.bracketed(tokens)})"
    :binary(_, operator, left, right) =>
      "({left.bracketed(tokens)} {operator.symbol} {right.bracketed(tokens)})"
    :call(at, arguments) =>
      "{tokens[at].text}{arguments.map(argument => argument.bracketed(tokens)).join(", ")})"
    :group(_, inner) => inner.bracketed(tokens)
  }
}

// Postfix has no brackets to tell how many operands something takes. So a minus sign is written
// "neg", and a function has its number of arguments, as in "max:2". A name is put in quotes if it
// would pass for a minus sign.
pub fn Tree.postfix(self, tokens: [Token]) -> Text {
  match self {
    :leaf(at) if tokens[at].text == Operator.negate.symbol => "'{tokens[at].text}'"
    :leaf(at) => tokens[at].text
    :negation(_, operand) => "{operand.postfix(tokens)} {Operator.negate.symbol}"
    :binary(_, operator, left, right) =>
      "{left.postfix(tokens)} {right.postfix(tokens)} {operator.symbol}"
    :call(at, arguments) => {
      operands = arguments.map(argument => "{argument.postfix(tokens)} ").join("")
      "{operands}{tokens[at].name()}:{arguments.size}"
    }
    :group(_, inner) => inner.postfix(tokens)
  }
}
