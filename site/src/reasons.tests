import unicode
import ./helpers { unquoted }
import ./priorities { Preset }
import ./run { parse }
import ./tokens { scan }
import ./value { describe }

// Says what happens at a step, counted from 1. A parse that has ended repeats its last step.
fn said(text: Str, step: Int = 99) -> Text {
  var yard = Yard(scan(text), Preset.standard.priorities())
  for _ in 1..step { _ = yard.step() }
  before = copy yard
  move = yard.step()
  unquoted("{action(move, before)}: {reason(move, before)}")
}

test "a choice between operators cites the table" {
  expect said("1+2*3", 4)
    == "Push *: * on level 4 binds tighter than + on level 2. So the new * goes on top, and will leave first."
  expect said("1*2+3", 4)
    == "Pop * and join two trees: * on level 4 binds tighter than + on level 2. So the waiting * goes first."
  expect said("1-2+3", 4)
    .contains("- ties with + on level 2, which groups to the left. So the waiting -")
  expect said("1^2^3", 4)
    .contains("^ ties with ^ on level 6, which groups to the right. So the new ^")
}

test "a move that the table doesn't decide says what does" {
  expect said("1+2", 2).starts_with("Push +: The stack is empty")
  expect said("(1+2)", 3).starts_with("Push +: A bracket is on top")
  expect said("-1", 1).starts_with("Push - as neg: There's no value on its left")
  expect said("-1", 3).starts_with("Pop neg onto the last tree: The input has ended")
  expect said("(1+2)", 5).contains("A closing bracket is next")
  expect said("f(1+2,3)", 5).contains("A comma ends")
  expect said("f(1,2)", 5).starts_with("Pop f( with 2 arguments")
  expect said("f()", 2).ends_with("a tree by itself.")
}

test "each kind of mistake has its reason" {
  expect said("") == "Stop at the end: There's nothing to parse."
  expect said("*1").starts_with("Stop at *: An expression has to begin with a value")
  expect said("1+") == "Stop at the end: A value has to follow +, and nothing does."
  expect said("1+/2") == "Stop at /: A value has to follow +, and / can't begin one."
  expect said("2x").starts_with("Stop at x: An operator is missing between 2 and x.")
  expect said("1,5").starts_with("Stop at ,: A comma only belongs")
  expect said("1)").starts_with("Stop at ): There's no opening bracket")
  expect said("2*f(1").starts_with("Stop at the end: f( is still on the stack")
  expect said("1..2").starts_with("Stop at 1..2: A number needs")
  expect said("[1]").starts_with("Stop at [: This isn't a number")
  expect said("`").starts_with("Stop at the backtick:")
}

test "an offender that can't be seen is named" {
  expect said("1 +\u{200b} 2").starts_with("Stop at the non-printing character U+200B:")
}

test "every control or format character is skipped as a blank, or named by its code" {
  for code in 0..0x20000 {
    character = Char.of(code) else continue
    if unicode.category(character).label is not "Cc" | "Cf" { continue }
    heading = if scan("{character}").is_empty() {
      "Finish"
    } else {
      "Stop at the non-printing character U+{code.hex(4).upper_ascii()}"
    }

    expect said("1 +{character} 2").starts_with("{heading}:")
  }
}

test "a function without its brackets is told that it needs them" {
  expect said("sqrt 4", 2) == "Stop at 4: sqrt is a function, so it needs brackets: sqrt(…)."
  expect said("2 * sin pi", 4) == "Stop at pi: sin is a function, so it needs brackets: sin(…)."
  expect said(each("pi 2", "2 sqrt(4)")).ends_with("To multiply, write *.")
}

test "a name is told to take brackets just if calling it would give a value" {
  for name in "abs sqrt min max pow floor ceil exp ln sin cos tan pi e x neg log Sin sqrt2".words() {
    is_known = has_value("{name}(1)") or has_value("{name}(1, 1)")
    for next in ["4", "x", "cos", "cos("] {
      advice = if is_known {
        "{name} is a function, so it needs brackets: {name}(…)."
      } else {
        "An operator is missing between {name} and {next}. To multiply, write *."
      }

      for start in ["", "1 + -", "max(1, "] {
        expect said("{start}{name} {next}") == "Stop at {next}: {advice}"
        expect said("{start}{name}(1) {next}").ends_with("To multiply, write *.")
      }
    }
  }
}

fn has_value(text: Str) -> Bool {
  :parsed(tree) = parse(scan(text), Preset.standard.priorities()).outcome else return false
  not describe(tree, scan(text)).starts_with("None")
}
