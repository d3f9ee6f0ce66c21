// Puts each move into words. Tokens stand between backticks, as backticks.stet describes.
import ./backticks { quoted }
import ./priorities { Operator, Priorities }
import ./value { Function }
import ./yard { Move, Problem, Yard }

// In this file, `yard` is as it was before the move.
pub fn action(move: Move, yard: Yard) -> Text {
  claim terminates
  claim never panics
  claim not result.is_empty()

  match move {
    :plant => "Plant {next_or_end(yard)} as a tree"
    :push_sign => "Push `-` as `neg`"
    :push_bracket | :push_call => "Push {next_or_end(yard)}"
    :push(operator, _) => "Push `{operator.symbol}`"
    :pop(_, :negate, _) => "Pop `neg` onto the last tree"
    :pop(_, operator, _) => "Pop `{operator.symbol}` and join two trees"
    :end_argument => "End an argument at `,`"
    :close_bracket(_) => "Drop the pair of brackets"
    :close_call(at, count) =>
      "Pop {token_or_end(yard, at)} with {count.with_noun("argument", "arguments")}"
    :finish => "Finish"
    :stop(_) => "Stop at {next_or_end(yard)}"
  }
}

pub fn reason(move: Move, yard: Yard) -> Text {
  claim terminates
  claim never panics
  claim not result.is_empty()

  match move {
    :plant => "A value has nothing to wait for, so it goes straight to the row of trees."
    :push_sign =>
      "There's no value on its left, so this minus is a sign. It waits for its one operand."
    :push_bracket =>
      "An opening bracket is a wall. Nothing below it can leave the stack until it's closed."
    :push_call =>
      "A name and a bracket begin a call. It walls off the stack, and waits for its arguments."
    :push(_, none) if yard.stack.is_empty() =>
      "The stack is empty, so it has no rival. It waits there for its right operand."
    :push(_, none) =>
      "A bracket is on top of the stack, so it has no rival. It waits there for its right operand."
    :push(incoming, some(waiting)) => ruling(incoming, waiting, yard.priorities)
      + ". So the new `{incoming.symbol}` goes on top, and will leave first."
    :pop(_, waiting, some(incoming)) =>
      ruling(waiting, incoming, yard.priorities) + ". So the waiting `{waiting.symbol}` goes first."
    :pop(_, _, none) => ending(yard)
    :end_argument =>
      "The argument is now one tree. The comma is dropped, and the call waits for another."
    :close_bracket(_) =>
      "All that was between them is now one tree, so the brackets have done their job."
    :close_call(_, 0) =>
      "The call is closed with nothing in it, so the function is a tree by itself."
    :close_call(_, _) => "The call is closed, so the function becomes the root over its arguments."
    :finish =>
      "The input is used up, the stack is empty, and one tree is left. It's written out below."
    :stop(problem) => complaint(problem, yard)
  }
}

pub fn ruling(winner: Operator, loser: Operator, priorities: Priorities) -> Text {
  (level, other) = (priorities.level(winner), priorities.level(loser))
  if level != other {
    return "`{winner.symbol}` on level {level} binds tighter than `{loser.symbol}` on level {other}"
  }

  side = priorities.grouping(level).name
  "`{winner.symbol}` ties with `{loser.symbol}` on level {level}, which groups to the {side}"
}

fn ending(yard: Yard) -> Text {
  match yard.next_kind() {
    none => "The input has ended, so the waiting operators leave, from the top down."
    some(:comma) => "A comma ends what's before it, so operators leave until a bracket is on top."
    else => "A closing bracket is next, so operators leave until an opening one is on top."
  }
}

fn complaint(problem: Problem, yard: Yard) -> Text {
  match problem {
    :unreadable if yard.next_kind() is some(:bad_number) =>
      "A number needs at least one digit, and can have only one decimal point."
    :unreadable =>
      "This isn't a number, a name, a round bracket, a comma or an operator from the table."
    :missing_value => missing_value(yard)
    :missing_operator => missing_operator(yard)
    :stray_comma => "A comma only belongs between a function's arguments, as in `max(1, 2)`."
    :unopened => "There's no opening bracket on the stack for it to close."
    :unclosed(at) => "{token_or_end(yard, at)} is still on the stack, and no `)` came to close it."
  }
}

fn missing_value(yard: Yard) -> Text {
  if yard.tokens.is_empty() { return "There's nothing to parse." }
  if yard.position == 0 {
    return "An expression has to begin with a value, and {next_or_end(yard)} can't begin one."
  }

  found = if yard.next_kind() is none {
    "nothing does"
  } else {
    "{next_or_end(yard)} can't begin one"
  }

  "A value has to follow {previous_token(yard)}, and {found}."
}

fn missing_operator(yard: Yard) -> Text {
  if yard.tokens.get(yard.position - 1) is some(name)
      and Function.from_name(name.text) is not none {
    return "`{name.text}` is a function, so it needs brackets: `{name.text}(…)`."
  }

  "An operator is missing between {previous_token(yard)} and {next_or_end(yard)}. To multiply, write `*`."
}

fn previous_token(yard: Yard) -> Text { token_or_end(yard, yard.position - 1) }

fn next_or_end(yard: Yard) -> Text { token_or_end(yard, yard.position) }

// Unlike in a reply, a long name is whole.
fn token_or_end(yard: Yard, at: Int) -> Text {
  found = yard.tokens.get(at) else return "the end"
  quoted(found.text)
}
