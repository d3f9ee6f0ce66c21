import ./priorities { Operator, Preset }
import ./tokens { Kind, scan }

fn run_of(text: Str, preset: Preset = :standard) -> Run { parse(scan(text), preset.priorities()) }

fn bracketed(text: Str, preset: Preset = :standard) -> Text {
  :parsed(tree) = run_of(text, preset).outcome else return "stopped"
  tree.bracketed(scan(text))
}

fn postfix(text: Str) -> Text {
  :parsed(tree) = run_of(text).outcome else return "stopped"
  tree.postfix(scan(text))
}

test "the moves are the textbook's" {
  expect run_of("1 + 2 * 3 - 4").moves == [
    :plant, :push(:add, none), :plant, :push(:multiply, :add), :plant,
    :pop(3, :multiply, :subtract), :pop(1, :add, :subtract), :push(:subtract, none), :plant,
    :pop(5, :subtract, none), :finish,
  ]
  expect run_of("f(-x, (1))").moves == [
    :push_call, :push_sign, :plant, :pop(1, :negate, none), :end_argument, :push_bracket, :plant,
    :close_bracket(4), :close_call(0, 2), :finish,
  ]
}

test "the standard table reads expressions as at school" {
  expect bracketed("8 - 3 - 2") == "((8 - 3) - 2)"
  expect bracketed("2 ^ 3 ** 2") == "(2 ^ (3 ^ 2))"
  expect bracketed("-2 ^ 2") == "(-(2 ^ 2))"
  expect bracketed("2 ^ -3 * 4") == "((2 ^ (-3)) * 4)"
  expect bracketed("1 - --x") == "(1 - (-(-x)))"
  expect bracketed("(((7)))") == "7"
  expect bracketed("f() + g(1 + 2, h(3))") == "(f() + g((1 + 2), h(3)))"
}

test "another table gives another tree" {
  expect bracketed("-2 ^ 3 ^ 2", :spreadsheet) == "(((-2) ^ 3) ^ 2)"
  expect bracketed("1 + 2 * 3", :leftward) == "((1 + 2) * 3)"
  expect bracketed("-1 * 2 + 3", :rightward) == "(-(1 * (2 + 3)))"
  expect bracketed("(1 * 2) + 3", :rightward) == "((1 * 2) + 3)"
}

test "postfix tells a sign from a subtraction, and counts arguments" {
  expect postfix("3 + 4 * 2 / (1 - 5) ^ 2 ^ 3") == "3 4 2 * 1 5 - 2 3 ^ ^ / +"
  expect postfix("-a - b") == "a neg b -"
  expect postfix("max(1, min(2, 3), f())") == "1 2 3 min:2 f:0 max:3"
}

test "malformed input stops at the offending token" {
  expect run_of("").outcome == :stopped(0, :missing_value)
  expect run_of("1 +").outcome == :stopped(2, :missing_value)
  expect run_of("1 + * 2 $").outcome == :stopped(2, :missing_value)
  expect run_of("()").outcome == :stopped(1, :missing_value)
  expect run_of("f(1,)").outcome == :stopped(3, :missing_value)
  expect run_of("f(,1)").outcome == :stopped(1, :missing_value)
  expect run_of("2 x").outcome == :stopped(1, :missing_operator)
  expect run_of("(1)(2)").outcome == :stopped(3, :missing_operator)
  expect run_of("1 + 2) * 3").outcome == :stopped(3, :unopened)
  expect run_of("1 * (2 + (3)").outcome == :stopped(8, :unclosed(2))
  expect run_of("f((1, 2))").outcome == :stopped(3, :stray_comma)
  expect run_of("1, 2").outcome == :stopped(1, :stray_comma)
  expect run_of("1 $ 2").outcome == :stopped(1, :unreadable)
  expect run_of("1 + 1.2.3").outcome == :stopped(2, :unreadable)
}

// The model is a parser of another kind, which climbs priorities by recursion and has no stack. It
// gives the bracketed form, or fails with `at` on the token that it can't take.
type Model { tokens: List<Token>, priorities: Priorities, at: Int = 0 }
type Refused {}

fn Model.eat(edit self, kind: Kind) -> Bool {
  is_next = @tokens.get(@at)?.kind == kind
  if is_next { @at += 1 }
  is_next
}

fn Model.expression(edit self, lowest: Int) -> Text fails Refused {
  var text = @operand()
  while @tokens.get(@at)?.kind is some(:operator(operator))
      and @priorities.level(operator) >= lowest {
    @at += 1
    text = "({text} {operator.symbol} {@right_of(operator)})"
  }

  text
}

fn Model.right_of(edit self, operator: Operator) -> Text fails Refused {
  level = @priorities.level(operator)
  @expression(if @priorities.grouping(level) == :left { level + 1 } else { level })
}

fn Model.operand(edit self) -> Text fails Refused {
  if @eat(:number) or @eat(:name) { return @tokens[@at - 1].text }
  if @eat(:operator(:subtract)) { return "(-{@right_of(:negate)})" }
  if @eat(:call) { return @rest_of_call() }
  if not @eat(:open) { fail Refused {} }
  inner = @expression(0)
  if not @eat(:close) { fail Refused {} }
  inner
}

fn Model.rest_of_call(edit self) -> Text fails Refused {
  start = copy @tokens[@at - 1].text
  if @eat(:close) { return "{start})" }
  var arguments: List<Text> = [@expression(0)]
  while @eat(:comma) { arguments.push(@expression(0)) }
  if not @eat(:close) { fail Refused {} }
  "{start}{arguments.join(", ")})"
}

fn expect_same_as_model(text: Str, priorities: Priorities) {
  tokens = scan(text)
  var model = Model { tokens, priorities }
  form = some(model.expression(0)) catch _ { none }
  expected = if model.at == tokens.size { form } else { none }
  match parse(tokens, priorities).outcome {
    :parsed(tree) => expect expected == tree.bracketed(tokens)
    :stopped(at, _) => expect expected is none and at == model.at
  }
}

type Infix = Operator where it != :negate
type Growth = append(Infix) | append_negative(Infix) | prepend(Infix) | negate | bracket | pass

fn grown(growths: [Growth]) -> Text {
  var text = "x"
  for number, growth in growths {
    text = match growth {
      :append(operator) => "{text} {operator.symbol} {number}"
      :append_negative(operator) => "{text} {operator.symbol} - {number}"
      :prepend(operator) => "{number} {operator.symbol} {text}"
      :negate => "- {text}"
      :bracket => "( {text} )"
      :pass => "f( {number} , {text} , g( ) )"
    }
  }

  text
}

test "any expression under any table gets the model's tree" (
  growths: List<Growth>,
  priorities: Priorities,
) {
  expect parse(scan(grown(growths)), priorities).outcome is :parsed(_)
  expect_same_as_model(grown(growths), priorities)
}

test "a damaged expression stops where the model does" (
  growths: List<Growth>,
  place: u8,
  priorities: Priorities,
) {
  var words = scan(grown(growths)).map(token => token.text)
  words[Int(place) % words.size] = each("", "(", ")", ",", "-", "*", "1", "h(", "$")
  expect_same_as_model(words.join(" "), priorities)
}
