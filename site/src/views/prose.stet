import ../backticks { spans }

// A heading, a reason or a reply, with its tokens drawn as code.
pub view Prose(text: Str) {
  for index, span in spans(text) key index {
    if span.is_code { <code>{span.text}</code> } else { {span.text} }
  }
}
