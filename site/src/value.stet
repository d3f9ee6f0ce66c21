// Works out what a tree comes to, which is the plainest way to see that its shape matters.
import ./fraction { Fraction }
import ./priorities { Operator }
import ./tokens { Token }
import ./tree { Tree }

const most_whole_digits = 40
const rounding_margin = 1e-12

// Any name can be called, but only these give a value.
pub type Function = abs | sqrt | min | max | pow | floor | ceil | exp | ln | sin | cos | tan

type NoValue { why: Text }

// `exact` is none once anything that went into the value has been rounded.
type Value { near: F64, exact: Fraction? }

// The estimate is only used if there's no exact answer.
fn Value.new(estimate: F64, exact: Fraction? = none) -> Value {
  near = exact?.to_float() else estimate
  if not near.is_finite() { fail NoValue { why: "part of it is undefined or too large" } }
  Value { near, exact }
}

// `floor`, `ceil` and `%` jump where an argument or a quotient is whole, so near there the least
// rounding would ruin them. A quotient that has overflowed is as near as any other huge one.
fn Value.unless_near_jump(self, deciding: F64) -> Value {
  is_clear = deciding.is_finite()
    and (deciding - deciding.round()).abs() > rounding_margin * max(deciding.abs(), 1.0)
  if @exact is none and not is_clear { fail NoValue { why: "rounding could change it" } }
  self
}

// Gives the number, or says why there isn't one. It has a ≈ unless it's known to be just right.
pub fn describe(tree: Tree, tokens: [Token]) -> Text {
  value = evaluate(tree, tokens) catch failure { return "None, since {failure.why}." }
  if value.exact?.to_integer() is some(whole) and whole.abs().decimal().size <= most_whole_digits {
    return whole.decimal()
  }

  digits = digits_of(value.near)
  if value.exact is some(exact) and Fraction.read(digits) == exact { digits } else { "≈ {digits}" }
}

fn digits_of(number: F64) -> Text {
  if number == 0.0 { return "0" }
  printed = "{if 0.001 <= number.abs() < 1e9 { number.round_to(6) } else { number }}"
  printed.strip_suffix(".0") else printed
}

fn evaluate(tree: Tree, tokens: [Token]) -> Value fails NoValue {
  match tree {
    :leaf(at) => leaf_value(tokens[at])
    :negation(_, operand) => {
      inner = evaluate(operand, tokens)
      Value(-inner.near, inner.exact?.negated())
    }
    :binary(_, operator, left, right) =>
      combine(operator, evaluate(left, tokens), evaluate(right, tokens))
    :call(at, arguments) =>
      apply(tokens[at].name(), arguments.map(argument => evaluate(argument, tokens)))
    :group(_, inner) => evaluate(inner, tokens)
  }
}

fn leaf_value(token: Token) -> Value {
  if token.kind == :number {
    return Value(token.text.to_float() else F64.infinity(), Fraction.read(token.text))
  }

  match token.text {
    "pi" | "π" => Value(3.141592653589793)
    "e" => Value(2.718281828459045)
    else => fail NoValue { why: "{token.text} is unknown" }
  }
}

fn combine(operator: Operator, left: Value, right: Value) -> Value {
  (x, y) = (left.near, right.near)
  match operator {
    :divide | :remainder if y == 0.0 and right.exact is not none => fail NoValue {
      why: "it divides by zero",
    }
    :add => Value(x + y, exactly(left, right, (a, b) => a.plus(b)))
    :subtract => Value(x - y, exactly(left, right, (a, b) => a.minus(b)))
    :multiply => Value(x * y, exactly(left, right, (a, b) => a.times(b)))
    :divide => Value(x / y, exactly(left, right, (a, b) => a.over(b)))
    :remainder =>
      Value(x.floor_mod(y), exactly(left, right, (a, b) => a.floor_mod(b))).unless_near_jump(x / y)
    :power => Value(x.pow(y), exactly(left, right, (a, b) => a.raised(try b.to_int())))
    :negate => panic("a minus sign has only one operand")
  }
}

fn exactly(left: Value, right: Value, operation: fn(Fraction, Fraction) -> Fraction?) -> Fraction? {
  operation(try left.exact, try right.exact)
}

fn apply(name: Str, arguments: [Value]) -> Value fails NoValue {
  match (Function.from_name(name), arguments) {
    (some(:min | :max), [x]) => x
    (some(:min), [x, ..]) => lesser(x, apply(name, arguments[1..]))
    (some(:max), [x, ..]) => greater(x, apply(name, arguments[1..]))
    (some(:abs), [x]) => Value(x.near.abs(), x.exact?.abs())
    (some(:sqrt), [x]) => Value(x.near.sqrt(), x.exact?.sqrt())
    (some(:floor), [x]) => Value(x.near.floor(), x.exact?.floor()).unless_near_jump(x.near)
    (some(:ceil), [x]) => Value(x.near.ceil(), x.exact?.ceil()).unless_near_jump(x.near)
    (some(:exp), [x]) => Value(x.near.exp())
    (some(:ln), [x]) => Value(x.near.ln())
    (some(:sin), [x]) => Value(x.near.sin())
    (some(:cos), [x]) => Value(x.near.cos())
    (some(:tan), [x]) => Value(x.near.tan())
    (some(:pow), [x, y]) => combine(:power, x, y)
    else => {
      count = arguments.size.with_noun("argument", "arguments")
      fail NoValue { why: "this page knows no {name} with {count}" }
    }
  }
}

fn lesser(x: Value, y: Value) -> Value {
  Value(min(x.near, y.near), exactly(x, y, (a, b) => if a.is_below(b) { a } else { b }))
}

fn greater(x: Value, y: Value) -> Value {
  Value(max(x.near, y.near), exactly(x, y, (a, b) => if a.is_below(b) { b } else { a }))
}
