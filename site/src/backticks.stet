// The markup of headings, reasons and replies: whatever stands between backticks is drawn as code.
import unicode

pub data Span { text: Str, is_code: Bool }

// A token's text as it stands in a sentence. A typed backtick is named, so every other is markup.
pub fn quoted(text: Str) -> Text {
  if text.char_list() is [character]
      and (unicode.is_default_ignorable(character) or not unicode.is_printable(character)) {
    return "the non-printing character U+{Int(character).hex(4).upper_ascii()}"
  }

  if text == "`" { "the backtick" } else { "`{text}`" }
}

pub fn spans(prose: Str) -> List<Span> {
  var found = List<Span>()
  for text in prose.split('`') { found.push(Span { text, is_code: found.size % 2 == 1 }) }
  found
}

pub fn plain(prose: Str) -> Text { prose.replace("`", "") }

expect spans("Push `-` as `neg`").filter(span => span.is_code).map(span => span.text)
  == ["-", "neg"]

expect plain("Push `-` as `neg`") == "Push - as neg"
