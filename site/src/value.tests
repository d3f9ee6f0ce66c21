import random
import unicode
import ./priorities { Preset }
import ./run { parse }
import ./tokens { scan }

fn value_of(text: Str) -> Text {
  :parsed(tree) = parse(scan(text), Preset.standard.priorities()).outcome else return "malformed"
  describe(tree, scan(text))
}

expect value_of("1 + 2 * 3 ^ 2 - abs(-4) / (7 - 5)") == "17"
expect value_of("-7 % 3") == "2"
expect value_of("7 % -3") == "-2"
expect value_of(".5 + 5. + 1e2") == "105.5"
expect value_of("-0") == "0"
expect value_of("2 / 3") == "≈ 0.666667"
expect value_of("1 / 10000") == "0.0001"
expect value_of("2 ^ 40") == "1099511627776"
expect value_of("2 ^ 53 + 1") == "9007199254740993"
expect value_of("max(1, 9, 3) - min(4, 2) + sqrt(16) * pow(2, 3)") == "39"
expect value_of("floor(2.5) * 10 + ceil(2.5)") == "23"
expect value_of("sin(pi / 2) + 2 * cos(0) + tan(0) + 4 * ln(e) + 8 * exp(0)") == "≈ 15"
expect value_of("max(1, pi) - min(e, 4) / abs(-pi) % 0.5 + floor(e) ^ ceil(e)") == "≈ 10.776337"
expect value_of("1.0001 ^ 1000") == "≈ 1.105165"
expect value_of(each("1 / sin(0)", "1 % sin(0)", "0 ^ -1")).ends_with("undefined or too large.")
expect value_of(each("1 / 0", "1 % 0")) == "None, since it divides by zero."
expect value_of(each("sqrt(-1)", "9 ^ 9 ^ 9", "1e999")).ends_with("undefined or too large.")
expect value_of("inf + 1") == "None, since inf is unknown."
expect value_of("sqrt(1, 2)") == "None, since this page knows no sqrt with 2 arguments."

test value_of {
  "3 ^ 40 % 10"           => "1"
  "2 ^ 53 + 1 - 2 ^ 53"   => "1"
  "floor(0.29 * 100)"     => "29"
  "0.1 + 0.2 - 0.3"       => "0"
  "1 % 0.1"               => "0"
  "1 / 3000"              => "≈ 0.0003333333333333333"
  "exp(-1000)"            => "≈ 0"
  "sin(pi)"               => "≈ 1.2246467991473532e-16"
  "1 / (0.1 + 0.2 - 0.3)" => "None, since it divides by zero."
  "1 / 1e-400"            => "None, since part of it is undefined or too large."
}

// A whole part and three decimal places, which the page can show in full.
data Short { whole: u16, thousandths: u8 }

fn Short.typed(self) -> Text {
  places = unicode.split_suffix_where(@thousandths.zero_pad(3), digit => digit == '0').0
  if places == "" { "{@whole}" } else { "{@whole}.{places}" }
}

test "arithmetic that undoes itself gives just what it began with" (
  start: Short,
  digits: u32,
  exponent: i8,
) {
  (x, y) = (start.typed(), "{Int(digits) + 1}e{exponent / 4}")
  undone = each(
    "{x} + {y} - {y}",
    "-({y} - {x}) + {y}",
    "{x} / -{y} * -{y}",
    "{x} * {y} ^ 3 * pow(-{y}, -2) / {y}",
    "({x} - ceil({y}) * ({x} + {y})) % ({x} + {y})",
    "sqrt(({x} + {y}) ^ 2) - abs(-{y})",
    "max({y}, {x} + {y}, -1) - min({x} + {y}, {y})",
    "floor({x} * 1000 + {y} / ({y} + 1)) / 1000",
    "ceil({x} * 1000 - {y} / ({y} + 1)) / 1000",
  )
  expect value_of(undone) == x
}

test "a value that no digits could show in full is marked, however near it comes" (
  start: Short,
  exponent: i8,
) {
  endless = each("1 / 3", "sqrt(2)", "2 ^ 0.5", "pi", "e", "ln(2)", "exp(1)", "sin(1)", "max(0, e)")
  expect value_of("{start.typed()} + {endless} * 1e{exponent}").starts_with("≈ ")
}

test "a whole value is written in full, up to 40 digits" {
  expect value_of("2 ^ 63 - 1") == "9223372036854775807"
  expect value_of("-2 ^ 64") == "-18446744073709551616"
  expect value_of("10 ^ 40 - 1") == "9".repeat(40)
  expect value_of("10 ^ 40") == "1e+40"
  expect value_of("10 ^ 40 + 1") == "≈ 1e+40"
  expect value_of("1 / 3") == "≈ 0.333333"
}

test "a whole number of each length keeps every digit up to 40, and is marked beyond" {
  var dice = random.new(1), digits = ""
  for length in 1..=45 {
    digits.add("{1 + dice.below(9)}")
    for number in [digits, "-{digits}"] {
      for text in [number, "{number}.0", "{number} / 7 * 7", "floor({number} + 0.5)"] {
        if length <= 40 {
          expect value_of(text) == number
        } else {
          expect value_of(text).starts_with("≈ ")
        }
      }

      expect value_of("{number} + 1 / 3").starts_with("≈ ")
    }

    if length < 40 { expect value_of("10 ^ {length}") == "1" + "0".repeat(length) }
  }
}

const too_near = "None, since rounding could change it."

test "a floor, a ceil or a remainder that rounding could change has no value" {
  text = each(
    "floor(ln(1000) / ln(10))",
    "floor(1000 ^ (1/3))",
    "7 ^ 360 % 10",
    "ceil(sqrt(2) ^ 2)",
    "1 + floor(ln(e))",
  )
  expect value_of(text) == too_near
}

test "one that's exact, or clear of a whole number, keeps its value" {
  (text, value) = each(
    ("floor(sqrt(10))", "≈ 3"),
    ("floor(pi * 10 ^ 9)", "≈ 3141592653"),
    ("7 % pi", "≈ 0.716815"),
    ("sqrt(2) ^ 2", "≈ 2"),
    ("floor(6 / 2)", "3"),
    ("7 ^ 300 % 10", "1"),
  )
  expect value_of(text) == value
}

// Each of these is the number itself, but worked out in floating point.
fn roundabout_ways(number: Str) -> List<Text> {
  [
    "({number} * pi / pi)",
    "({number} * sqrt(2) ^ 2 / 2)",
    "({number} * ln(1000) / ln(10) / 3)",
    "({number} * 1000 ^ (1/3) / 10)",
    "({number} * (7 ^ 360 / 7 ^ 359 / 7))",
  ]
}

test "a roundabout floor, ceil or remainder is the exact one, or is refused at a whole number" (
  quarters: i16,
  negated: Bool,
) {
  number = "({quarters} / 4)"
  divisor = if negated { "-0.125" } else { "0.125" }
  for form in ["floor(x)", "ceil(x)", "x * {divisor} % {divisor}"] {
    exact = value_of(form.replace("x", number))
    for way in roundabout_ways(number) {
      found = value_of(form.replace("x", way))
      expect found == if quarters % 4 == 0 { Text(too_near) } else { "≈ {exact}" }
    }
  }
}

test "too near is within 1e-12 of a number's size, or of 1 if that's more" {
  (whole, inside, outside) = each(
    (0, "0.99e-12", "1.01e-12"),
    (1, "0.99e-12", "1.01e-12"),
    (-1000, "0.99e-9", "1.01e-9"),
    (1_000_000_000, "0.99e-3", "1.01e-3"),
  )
  form = each("floor(x)", "ceil(x)", "x * 8 % 8", "x / 8 % -0.125")
  start = "({whole} * cos(0) {each("+", "-")}"
  expect value_of(form.replace("x", "{start} {inside})")) == too_near
  expect value_of(form.replace("x", "{start} {outside})")).starts_with("≈ ")
}

// The operands are exact, but the quotient is too long to keep, or too large even for a float.
expect value_of(each("1e200 % 7e-105", "1e200 % 7e-200")) == too_near

test "of two reasons for no value, the first from the left is given" {
  expect value_of("floor(ln(e)) + x") == too_near
  expect value_of("1 / 0 + x") == "None, since it divides by zero."
  expect value_of(each("x + floor(ln(e))", "x + 1 / 0")) == "None, since x is unknown."
}
