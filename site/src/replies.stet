// Says why a choice is wrong. A reply speaks only of the yard as it stands and of the next token,
// so it's true however the input goes on. Tokens stand between backticks, as in a reason.
import ./backticks { quoted }
import ./choices { Choice }
import ./layout { shortened }
import ./reasons { ruling }
import ./stack { Waiting }
import ./yard { Move, Yard }

// In this file, `due` is the move that `yard` calls for, which isn't the one that was chosen.
pub fn reply(wrong: Choice, due: Move, yard: Yard) -> Text {
  claim not result.is_empty()

  why = match wrong {
    :plant => why_not_plant(yard)
    :push => why_not_push(due, yard)
    :pop => why_not_pop(due, yard)
    :drop => why_not_drop(due, yard)
    :finish => why_not_finish(yard)
    :stop => why_not_stop(due, yard)
  }

  "Can't {wrong.name}: {why}."
}

fn why_not_plant(yard: Yard) -> Text {
  match yard.next_kind() {
    none => "the input has ended"
    some(:number | :name) => lacks_operator(yard)
    some(:call) => "{short_next(yard)} begins a call, which isn't a value until it's closed"
    some(:bad_number) => "{short_next(yard)} isn't a well-formed number"
    else => "{short_next(yard)} isn't a number or a name"
  }
}

fn why_not_push(due: Move, yard: Yard) -> Text {
  if due is :pop(_, waiting, some(incoming)) {
    cause = ruling(waiting, incoming, yard.priorities)
    return "{cause}, so `{waiting.symbol}` has to leave the stack first"
  }

  match yard.next_kind() {
    none => "the input has ended"
    some(:number | :name) => "{short_next(yard)} is a value, and values never go on the stack"
    some(:operator(_)) => "{short_next(yard)} needs a value just before it, and has none"
    some(:open | :call) => lacks_operator(yard)
    else => "{short_next(yard)} isn't an operator from the table, a `(` or a call"
  }
}

fn why_not_pop(due: Move, yard: Yard) -> Text {
  entry = yard.stack.last() else return "the stack is empty"
  if due is :push(incoming, some(waiting)) {
    cause = ruling(incoming, waiting, yard.priorities)
    return "{cause}, so `{waiting.symbol}` has to wait on the stack"
  }

  top = stacked(entry, yard)
  match entry {
    :bracket(_) if due is :close_bracket(_) =>
      "{top} and `)` are a pair of brackets, which have no place in a tree"
    :call(_, _) if yard.next_kind() is some(:close) => "{top} needs an argument between `,` and `)`"
    :bracket(_) => "the {top} on top of the stack is a wall, and no operator is above it"
    :call(_, _) => "the call {top} on top of the stack is a wall until a `)` finishes it"
    _ if yard.value is none => "{top} is still waiting for the operand on its right"
    else => "{top} leaves only for an operator from the table, a comma, a `)` or the end, "
      + "and {short_next(yard)} is next"
  }
}

fn why_not_drop(due: Move, yard: Yard) -> Text {
  if due is :stop(:unclosed(at)) {
    return "the input has ended, with no `)` for {short_token(yard, at)}"
  }

  kind = yard.next_kind() else return "the input has ended, so no `)` or comma is next"
  next = short_next(yard)
  if kind is not :comma | :close { return "{next} is next, and it isn't a `)` or a comma" }

  match due {
    :pop(_, waiting, _) => "with {next} next, `{waiting.symbol}` has to leave the stack"
    :close_call(at, _) =>
      "{next} finishes the call {short_token(yard, at)}, which belongs in a tree"
    :stop(:unopened) => "there's no `(` on the stack to pair with {next}"
    :stop(:stray_comma) => "{next} isn't directly inside a call"
    else => "{next} stands where a value is needed"
  }
}

fn why_not_finish(yard: Yard) -> Text {
  if yard.next_kind() is not none { return "{short_next(yard)} is still in the input" }
  top = yard.stack.last() else return "there's no tree"
  "{stacked(top, yard)} is still on the stack"
}

// Operators are popped even on the way to a mistake, so that reply doesn't say if there is one.
fn why_not_stop(due: Move, yard: Yard) -> Text {
  match due {
    :pop(_, waiting, _) => "whatever follows, `{waiting.symbol}` has to leave the stack first"
    :finish => "the input has ended with an empty stack and one tree, so there's no mistake"
    else => "{short_next(yard)} is allowed here, so there's a move to make"
  }
}

fn lacks_operator(yard: Yard) -> Text {
  "there's no operator between {short_token(yard, yard.position - 1)} and {short_next(yard)}"
}

fn stacked(entry: Waiting, yard: Yard) -> Text {
  if entry.operator() is some(operator) {
    "`{operator.symbol}`"
  } else {
    short_token(yard, entry.at())
  }
}

fn short_next(yard: Yard) -> Text { short_token(yard, yard.position) }

// A long name is cut as it is in the picture, so that a reply leaves room for that. There has to be
// a token at `at`, so each reply deals with the end of the input before it names the next one.
fn short_token(yard: Yard, at: Int) -> Text { quoted(shortened(yard.tokens[at].text)) }
