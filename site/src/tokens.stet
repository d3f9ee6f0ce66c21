// Cuts typed text into tokens. This never fails. What can't be read becomes a token too, so that
// the parser can work up to it and stop there.
import unicode
import ./priorities { Operator }

// A function's name and its opening bracket are one token, a `call`. A "-" is always `subtract`
// here, since only the parser can tell when it's a sign.
pub type Kind =
  | number
  | name
  | operator(Operator)
  | open
  | call
  | comma
  | close
  | bad_number
  | unknown

pub data Token { kind: Kind, text: Text }

// The token's text, without a call's opening bracket.
pub fn Token.name(self) -> Str {
  if @kind == :call { @text.cut('(').0 } else { @text }
}

pub fn scan(text: Str) -> List<Token> {
  claim terminates
  claim never panics
  claim every token in result { token.kind is not :operator(:negate) }

  var characters = List<Char>(), tokens = List<Token>()
  for character in text.chars { characters.push(character) }

  var start = skip(characters, 0, is_blank)
  while start < characters.size {
    decreases characters.size - start

    (kind, size) = first_token(characters[start..])
    tokens.push(Token { kind, text: without_blanks(characters[start..start + size]) })
    start = skip(characters, start + size, is_blank)
  }

  tokens
}

// Gives the kind of the token that `rest` begins with, and how many characters it takes up.
fn first_token(rest: [Char]) -> (Kind, Int) {
  claim 1 <= result.1 <= rest.size

  match rest {
    ['*', '*', ..] => (:operator(:power), 2)
    [first, ..] if is_numeric(first) => number_token(rest)
    [first, ..] if is_letter(first) => word_token(rest)
    else => (symbol_kind(rest[0]), 1)
  }
}

// All the digits and points are taken, so that "1.2.3" is one bad number and not two good ones.
fn number_token(rest: [Char]) -> (Kind, Int) {
  size = skip(rest, 0, is_numeric)
  points = rest[..size].count(character => character == '.')
  if points > 1 or points == size { return (:bad_number, size) }

  (:number, size + exponent_size(rest[size..]))
}

fn exponent_size(rest: [Char]) -> Int {
  match rest {
    ['e' | 'E', '0'..='9', ..] | ['e' | 'E', '+' | '-', '0'..='9', ..] =>
      skip(rest, 2, character => character.is_digit())
    else => 0
  }
}

fn word_token(rest: [Char]) -> (Kind, Int) {
  size = skip(rest, 0, character => is_letter(character) or character.is_digit())
  next = skip(rest, size, is_blank)
  if rest.get(next) == '(' { (:call, next + 1) } else { (:name, size) }
}

// The signs that a textbook prints are accepted too, since expressions get pasted.
table symbol_kind(character: Char) -> Kind {
  '+'               => :operator(:add)
  '-' or '−' or '–' => :operator(:subtract)
  '*' or '×' or '·' => :operator(:multiply)
  '/' or '÷'        => :operator(:divide)
  '%'               => :operator(:remainder)
  '^'               => :operator(:power)
  '('               => :open
  ','               => :comma
  ')'               => :close
  else              => :unknown
}

// Returns where a run of matching characters ends.
fn skip(characters: [Char], from: Int, matches: fn(Char) -> Bool) -> Int {
  var at = from
  while at < characters.size and matches(characters[at]) { at += 1 }
  at
}

fn without_blanks(characters: [Char]) -> Text {
  var text = ""
  for character in characters {
    if not is_blank(character) { text.push_char(character) }
  }

  text
}

fn is_blank(character: Char) -> Bool { unicode.trim("{character}").is_empty() }

fn is_numeric(character: Char) -> Bool { character.is_digit() or character == '.' }

fn is_letter(character: Char) -> Bool { unicode.is_letter(character) or character == '_' }
