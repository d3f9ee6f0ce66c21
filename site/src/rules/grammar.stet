// The terms of the third rule: malformed input stops at the offending token. Whether a token
// offends depends only on the one before it and on the brackets that are open, and never on the
// table.
import ../stack { Waiting }
import ../tokens { Kind, Token }
import ../yard { Problem }

// What's wrong with the token at `at`, or with ending there, if all before it was well formed.
pub spec fn problem_at(tokens: [Token], at: Size) -> Problem? {
  kind = tokens.get(at)?.kind
  if kind is some(:bad_number | :unknown) { return some(:unreadable) }

  if needs_value(tokens, at) {
    starts_value = kind is some(:number | :name | :open | :call | :operator(:subtract))
    ends_empty_call = kind is some(:close) and follows_call(tokens, at)
    return if starts_value or ends_empty_call { none } else { some(:missing_value) }
  }

  match (kind, open_brackets(tokens, at).last()) {
    (some(:operator(_)), _) => none
    (some(:comma), some((_, :call))) => none
    (some(:comma), _) => some(:stray_comma)
    (some(:close), some(_)) => none
    (some(:close), none) => some(:unopened)
    (some(_), _) => some(:missing_operator)
    (none, some((bracket, _))) => some(:unclosed(bracket))
    (none, none) => none
  }
}

pub spec fn needs_value(tokens: [Token], at: Int) -> Bool {
  at == 0 or tokens.get(at - 1)?.kind is some(:operator(_) | :open | :call | :comma)
}

pub spec fn follows_call(tokens: [Token], at: Int) -> Bool {
  tokens.get(at - 1)?.kind is some(:call)
}

// The position and kind of each bracket that the first `count` tokens leave open, innermost last.
pub spec fn open_brackets(tokens: [Token], count: Size) -> [(Size, Kind)] {
  if count == 0 or count > tokens.size { return [] }

  earlier = open_brackets(tokens, count - 1)
  kind = tokens[count - 1].kind
  match kind {
    :open | :call => earlier + [(count - 1, kind)]
    :close if earlier.size > 0 => earlier[..earlier.size - 1]
    else => earlier
  }
}

pub spec fn stacked_brackets(stack: [Waiting]) -> [(Size, Kind)] {
  stack.flat_map(entry => bracket_of(entry))
}

spec fn bracket_of(entry: Waiting) -> [(Size, Kind)] {
  match entry {
    :bracket(at) => [(at, Kind.open)]
    :call(at, _) => [(at, Kind.call)]
    else => []
  }
}
