fn texts(text: Str) -> List<Text> { scan(text).map(token => token.text) }

fn kinds(text: Str) -> List<Kind> { scan(text).map(token => token.kind) }

test "an expression is cut into its tokens" {
  expect texts("max (x_1,-2.5)**3") == ["max(", "x_1", ",", "-", "2.5", ")", "**", "3"]
  expect kinds("f(x,(2))") == [:call, :name, :comma, :open, :number, :close, :close]
  expect texts(" \t\u{a0}").is_empty()
}

test "each operator has its spellings" {
  expect kinds("+/÷%")
    == [:operator(:add), :operator(:divide), :operator(:divide), :operator(:remainder)]
  expect kinds(each("-", "−", "–")) == [:operator(:subtract)]
  expect kinds(each("*", "×", "·")) == [:operator(:multiply)]
  expect kinds(each("^", "**")) == [:operator(:power)]
}

test "a number may have a point and an exponent" {
  number = each("7", "007", "1.5", ".5", "5.", "1e3", "2.5E-10", "6e+2")
  expect scan(number) == [Token { kind: :number, text: number }]
}

test "an e without digits is a name" { expect texts("2e-x") == ["2", "e", "-", "x"] }

test "what can't be read is kept as a token" {
  expect kinds("1.2.3 . $ 🌳 π") == [:bad_number, :bad_number, :unknown, :unknown, :name]
}

// The model parser uses `scan` too, so it wouldn't notice a token that's cut in the wrong place.
const samples: List<Token> = [
  Token { kind: :number, text: "12" },
  Token { kind: :number, text: "3.5e-20" },
  Token { kind: :name, text: "e" },
  Token { kind: :name, text: "_x2" },
  Token { kind: :call, text: "log10(" },
  Token { kind: :bad_number, text: "1.2." },
  Token { kind: :close, text: ")" },
]

test "an operand is cut the same on either side of any operator, with or without blanks" {
  (left, right) = (each(samples), each(samples))
  (symbol, blank) = (each("+", "-", "*", "**", "/", "%", "^", ","), each("", " "))
  expect scan([left.text[..], symbol, right.text].join(blank)) == [left, scan(symbol)[0], right]
}

test "nothing but blanks is lost, and nothing is repeated" (text: Text) {
  var kept = ""
  for character in text.chars { kept.add(unicode.trim("{character}")) }
  expect texts(text).join("") == kept
}
