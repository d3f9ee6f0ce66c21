// A sentence in which whatever stands between backticks is drawn as code.
pub view Prose(text: Str) {
  for index, part in text.split('`').list() key index {
    if index % 2 == 1 { <code>{part}</code> } else { {part} }
  }
}
