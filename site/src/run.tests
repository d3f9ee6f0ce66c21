import ./model { Growth, grown, model_reading, reading_of }
import ./priorities { Preset }
import ./tokens { scan }

fn run_of(text: Str, preset: Preset = :standard) -> Run { parse(scan(text), preset.priorities()) }

fn bracketed(text: Str, preset: Preset = :standard) -> Text {
  :parsed(tree) = run_of(text, preset).outcome else return "stopped"
  tree.bracketed(scan(text))
}

fn postfix(text: Str) -> Text {
  :parsed(tree) = run_of(text).outcome else return "stopped"
  tree.postfix(scan(text))
}

test "the moves are the textbook's" {
  expect run_of("1 + 2 * 3 - 4").moves == [
    :plant, :push(:add, none), :plant, :push(:multiply, :add), :plant,
    :pop(3, :multiply, :subtract), :pop(1, :add, :subtract), :push(:subtract, none), :plant,
    :pop(5, :subtract, none), :finish,
  ]
  expect run_of("f(-x, (1))").moves == [
    :push_call, :push_sign, :plant, :pop(1, :negate, none), :end_argument, :push_bracket, :plant,
    :close_bracket(4), :close_call(0, 2), :finish,
  ]
}

test "the standard table reads expressions as at school" {
  expect bracketed("8 - 3 - 2") == "((8 - 3) - 2)"
  expect bracketed("2 ^ 3 ** 2") == "(2 ^ (3 ^ 2))"
  expect bracketed("-2 ^ 2") == "(-(2 ^ 2))"
  expect bracketed("2 ^ -3 * 4") == "((2 ^ (-3)) * 4)"
  expect bracketed("1 - --x") == "(1 - (-(-x)))"
  expect bracketed("(((7)))") == "7"
  expect bracketed("f() + g(1 + 2, h(3))") == "(f() + g((1 + 2), h(3)))"
}

test "the tree keeps each typed bracket and argument where it was" {
  expect run_of("1 * (2)").outcome == :parsed(:binary(1, :multiply, :leaf(0), :group(2, :leaf(3))))
  expect run_of("f(1) + 2").outcome == :parsed(:binary(3, :add, :call(0, [:leaf(1)]), :leaf(4)))
  expect run_of("f(g(), 1)").outcome == :parsed(:call(0, [:call(1, []), :leaf(4)]))
}

test "another table gives another tree" {
  expect bracketed("-2 ^ 3 ^ 2", :spreadsheet) == "(((-2) ^ 3) ^ 2)"
  expect bracketed("1 + 2 * 3", :leftward) == "((1 + 2) * 3)"
  expect bracketed("-1 * 2 + 3", :rightward) == "(-(1 * (2 + 3)))"
  expect bracketed("(1 * 2) + 3", :rightward) == "((1 * 2) + 3)"
}

test "a minus sign that binds loosely carries its whole operand under a tighter operator" {
  tokens = scan("2 * -3 + 4")
  run = parse(tokens, Preset.standard.priorities().moved(:negate, 1))
  expect reading_of(run) == :forms("(2 * (-(3 + 4)))", "2 3 4 + neg *")
}

test "postfix tells a sign from a subtraction, and counts arguments" {
  expect postfix("3 + 4 * 2 / (1 - 5) ^ 2 ^ 3") == "3 4 2 * 1 5 - 2 3 ^ ^ / +"
  expect postfix("-a - b") == "a neg b -"
  expect postfix("max(1, min(2, 3), f())") == "1 2 3 min:2 f:0 max:3"
}

test "malformed input stops at the offending token" {
  expect run_of("").outcome == :stopped(0, :missing_value)
  expect run_of("1 +").outcome == :stopped(2, :missing_value)
  expect run_of("1 + * 2 $").outcome == :stopped(2, :missing_value)
  expect run_of("()").outcome == :stopped(1, :missing_value)
  expect run_of("f(1,)").outcome == :stopped(3, :missing_value)
  expect run_of("f(,1)").outcome == :stopped(1, :missing_value)
  expect run_of("2 x").outcome == :stopped(1, :missing_operator)
  expect run_of("(1)(2)").outcome == :stopped(3, :missing_operator)
  expect run_of("1 + 2) * 3").outcome == :stopped(3, :unopened)
  expect run_of("1 * (2 + (3)").outcome == :stopped(8, :unclosed(2))
  expect run_of("f((1, 2))").outcome == :stopped(3, :stray_comma)
  expect run_of("1, 2").outcome == :stopped(1, :stray_comma)
  expect run_of("1 $ 2").outcome == :stopped(1, :unreadable)
  expect run_of("1 + 1.2.3").outcome == :stopped(2, :unreadable)
}

fn expect_same_as_model(text: Str, priorities: Priorities) {
  expect reading_of(parse(scan(text), priorities)) == model_reading(text, priorities)
}

test "any expression under any table gets the model's tree" (
  growths: List<Growth>,
  priorities: Priorities,
) {
  expect parse(scan(grown(growths)), priorities).outcome is :parsed(_)
  expect_same_as_model(grown(growths), priorities)
}

test "a damaged expression stops where the model does" (
  growths: List<Growth>,
  place: u8,
  priorities: Priorities,
) {
  var words = scan(grown(growths)).map(token => token.text)
  words[Int(place) % words.size] = each("", "(", ")", ",", "-", "*", "1", "h(", "$")
  expect_same_as_model(words.join(" "), priorities)
}

test "postfix tells a minus sign from a name that's spelled neg" {
  expect postfix("-a + neg") == "a neg 'neg' +"
  expect postfix("a + -neg") == "a 'neg' neg +"
}
