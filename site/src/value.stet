// Works out what a tree comes to, which is the plainest way to see that its shape matters.
import ./priorities { Operator }
import ./tokens { Token }
import ./tree { Tree }

// From 2^53 on, a float can't hold every whole number.
const first_inexact_integer = 9007199254740992.0

type NoValue { why: Text }

// Gives the number, or says why there isn't one.
pub fn describe(tree: Tree, tokens: [Token]) -> Text {
  exact = evaluate(tree, tokens) catch failure { return "None, since {failure.why}." }
  if exact == 0.0 { return "0" }
  rounded = if 0.001 <= exact.abs() < 1e9 { exact.round_to(6) } else { exact }
  printed = "{rounded}"
  digits = printed.strip_suffix(".0") else printed
  if rounded == exact and exact.abs() < first_inexact_integer { digits } else { "≈ {digits}" }
}

fn evaluate(tree: Tree, tokens: [Token]) -> F64 fails NoValue {
  value = match tree {
    :leaf(at) => leaf_value(tokens[at])
    :negation(_, operand) => -evaluate(operand, tokens)
    :binary(_, operator, left, right) =>
      combine(operator, evaluate(left, tokens), evaluate(right, tokens))
    :call(at, arguments) =>
      apply(tokens[at].name(), arguments.map(argument => evaluate(argument, tokens)))
    :group(_, inner) => evaluate(inner, tokens)
  }

  if not value.is_finite() { fail NoValue { why: "part of it is undefined or too large" } }
  value
}

fn leaf_value(token: Token) -> F64 {
  if token.kind == :number { return token.text.to_float() else F64.infinity() }
  match token.text {
    "pi" | "π" => 3.141592653589793
    "e" => 2.718281828459045
    else => fail NoValue { why: "{token.text} is unknown" }
  }
}

fn combine(operator: Operator, left: F64, right: F64) -> F64 {
  match operator {
    :divide | :remainder if right == 0.0 => fail NoValue { why: "it divides by zero" }
    :add => left + right
    :subtract => left - right
    :multiply => left * right
    :divide => left / right
    :remainder => left.floor_mod(right)
    :power => left.pow(right)
    :negate => panic("a minus sign has only one operand")
  }
}

fn apply(name: Str, arguments: [F64]) -> F64 {
  found: F64? = match (name, arguments) {
    ("min", _) => arguments.min()
    ("max", _) => arguments.max()
    ("abs", [x]) => x.abs()
    ("sqrt", [x]) => x.sqrt()
    ("floor", [x]) => x.floor()
    ("ceil", [x]) => x.ceil()
    ("exp", [x]) => x.exp()
    ("ln", [x]) => x.ln()
    ("sin", [x]) => x.sin()
    ("cos", [x]) => x.cos()
    ("tan", [x]) => x.tan()
    ("pow", [x, y]) => x.pow(y)
    else => none
  }

  count = arguments.size.with_noun("argument", "arguments")
  found else fail NoValue { why: "this page knows no {name} with {count}" }
}
