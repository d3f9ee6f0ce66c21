// The working as plain text, for a student to keep or hand in.
import ./backticks { plain }
import ./frames { Frame, token_labels }
import ./lesson { Lesson }
import ./priorities { Priorities }
import ./value { describe }

// `expression` is the text that the lesson's tokens were cut from.
pub fn write(expression: Str, lesson: Lesson) -> Text { lines(expression, lesson).join("\n") }

// In Practise this goes only as far as the student has, or it would give the answers away.
fn lines(expression: Str, lesson: Lesson) -> List<Text> {
  spec made = if lesson.attempt is some(mine) { mine.marks.size } else { lesson.run.moves.size }
  spec ending_size = if made == lesson.run.moves.size { ending(lesson).size } else { 0 }

  // The harm would be for an unfinished attempt to have a line for a later step, or for the result.
  claim result.size == 2 + made + ending_size + if lesson.attempt is none { 0 } else { 1 }

  claim result[0] == expression_line(expression)
  claim result[1] == priorities_line(lesson.run.priorities)
  claim every step in 1..=made { is_line_of(result[step + 1], lesson, step) }
  claim every at in 0..ending_size { result[2 + made + at] == ending(lesson)[at] }

  // The harm would be for a teacher to take part of an attempt for all of it, or the reverse.
  claim if lesson.attempt is some(mine) {
    if lesson.run.moves[..made].any(move => move is :finish | :stop(_)) {
      result.last() == "Score: {mine.score()}"
    } else {
      result.last() == "Score: {mine.score()} (unfinished)"
    }
  }

  labels = token_labels(lesson.run.tokens, lesson.frames)
  var found: List<Text> = [expression_line(expression), priorities_line(lesson.run.priorities)]
  for step in 1..=lesson.last_step() {
    line = step_line(step, lesson.frames[step], labels)
    found.push(
      if lesson.attempt is some(mine) { "{line} | {mine.marks[step - 1].name}" } else { line }
    )
  }

  if lesson.attempt is none or lesson.is_attempt_over() { found.append(ending(lesson)) }
  if lesson.attempt is some(mine) {
    caveat = if lesson.is_attempt_over() { "" } else { " (unfinished)" }
    found.push("Score: {mine.score()}{caveat}")
  }

  found
}

// The line is worded from that step's frame, and in Practise has that step's mark.
spec fn is_line_of(line: Str, lesson: Lesson, step: Int) -> Bool {
  words = step_line(step, lesson.frames[step], token_labels(lesson.run.tokens, lesson.frames))
  match lesson.attempt {
    some(mine) => line == "{words} | {mine.marks[step - 1].name}"
    none => line == words
  }
}

// The field keeps these blanks if they're pasted, and an editor would start a new line at each.
fn expression_line(expression: Str) -> Text {
  var line = "Expression: "
  for character in expression.chars {
    is_break = character is '\n'..='\r' | '\u{85}' | '\u{2028}' | '\u{2029}'
    line.push_char(if is_break { ' ' } else { character })
  }

  line
}

fn priorities_line(priorities: Priorities) -> Text {
  levels = priorities.levels_in_use()
    .map(level => "{level} {priorities.symbols_on(level)} {priorities.grouping(level).name}")
  "Priorities: {levels.join("; ")}"
}

fn step_line(step: Int, frame: Frame, labels: [Text]) -> Text {
  stack = or_empty(frame.stack_text(labels))
  "{step}. {plain(frame.action)} | stack: {stack} | trees: {or_empty(frame.postfix)}"
}

fn ending(lesson: Lesson) -> List<Text> {
  tokens = lesson.run.tokens
  match lesson.run.outcome {
    :parsed(tree) => [
      "Bracketed: {tree.bracketed(tokens)}",
      "Postfix: {tree.postfix(tokens)}",
      "Value: {describe(tree, tokens)}",
    ]
    :stopped(_, _) => ["Stopped: {plain(lesson.frames[lesson.run.moves.size].reason)}"]
  }
}

fn or_empty(row: Str) -> Str {
  if row.is_empty() { "(empty)" } else { row }
}
