// An onlooker sees only where the tokens are in each frame, and never a Move. From that it works
// out what the frame ought to say.
import ./frames { Frame, token_labels }
import ./lesson { Lesson }
import ./priorities { Operator, Priorities }
import ./tokens { Token }

pub fn expect_words_to_match_the_picture(lesson: Lesson) {
  tokens = lesson.run.tokens
  labels = token_labels(tokens, lesson.frames)
  var output = List<Text>()
  for step in 1..lesson.frames.size - 1 {
    before = lesson.frames[step - 1]
    after = lesson.frames[step]
    (action, written) = what_happened(tokens, before, after)
    expect after.action == action
    if written is some(word) { output.push(word) }
    expect after.postfix == output.join(" ")
    expect after.stack_text(labels) == after.stack.map(at => label_of(tokens, at)).join(" ")

    contest = contest_in(tokens, before)
    expect after.contest() == contest
    if contest is some((waiting, incoming)) {
      is_popped = after.next == before.next
      expect after.reason == ruling(waiting, incoming, is_popped, lesson.run.priorities)
    } else {
      expect not after.reason.contains("level")
    }
  }
}

// Gives the step's heading, and what a textbook's shunting yard would write to its output.
fn what_happened(tokens: [Token], before: Frame, after: Frame) -> (Text, Text?) {
  if after.stack.size < before.stack.size {
    top = before.stack[before.stack.size - 1]
    label = label_of(tokens, top)
    count = after.trees[after.trees.size - 1].children.size
    return match tokens[top].kind {
      :open => ("Drop the pair of brackets", none)
      :call if count == 1 => ("Pop `{label}` with 1 argument", label.replace("(", ":1"))
      :call => ("Pop `{label}` with {count} arguments", label.replace("(", ":{count}"))
      _ if label == "neg" => ("Pop `neg` onto the last tree", label)
      else => ("Pop `{label}` and join two trees", label)
    }
  }

  match label_of(tokens, before.next) {
    "neg" => ("Push `-` as `neg`", none)
    "," => ("End an argument at `,`", none)
    label if after.stack.size > before.stack.size => ("Push `{label}`", none)
    label => ("Plant `{label}` as a tree", label)
  }
}

fn contest_in(tokens: [Token], frame: Frame) -> (Operator, Operator)? {
  waiting = try operator_at(tokens, try frame.stack.last())
  incoming = try operator_at(tokens, frame.next)
  if incoming is :negate { none } else { (waiting, incoming) }
}

fn ruling(waiting: Operator, incoming: Operator, is_popped: Bool, priorities: Priorities) -> Text {
  (winner, loser) = if is_popped { (waiting, incoming) } else { (incoming, waiting) }
  (level, other) = (priorities.level(winner), priorities.level(loser))
  side = if is_popped { "left" } else { "right" }
  cause = if level > other {
    "`{winner.symbol}` on level {level} binds tighter than `{loser.symbol}` on level {other}."
  } else {
    "`{winner.symbol}` ties with `{loser.symbol}` on level {other}, which groups to the {side}."
  }

  if is_popped {
    return "{cause} So the waiting `{waiting.symbol}` goes first."
  }

  "{cause} So the new `{incoming.symbol}` goes on top, and will leave first."
}

// A minus is a sign unless a value ends just before it.
fn operator_at(tokens: [Token], at: Int) -> Operator? {
  some(:operator(typed)) = tokens.get(at)?.kind else return none
  if tokens.get(at - 1)?.kind is some(:number | :name | :close) { typed } else { Operator.negate }
}

fn label_of(tokens: [Token], at: Int) -> Text {
  if operator_at(tokens, at) is some(operator) { operator.symbol } else { tokens[at].text }
}
