// A row of tokens. Each is set apart, so that a name that's written from right to left can't make
// the browser reorder its neighbors.
pub view Formula(text: Str) {
  for index, piece in pieces(text) key index { <Piece text={piece}/> }
}

// A formula in which the two brackets of a pair have the same color.
pub view Bracketed(text: Str) {
  for index, (piece, depth) in nesting(text) key index {
    if piece is "(" | ")" {
      <b class="depth-{depth % 3}">{piece}</b>
    } else {
      <Piece text={piece}/>
    }
  }
}

view Piece(text: Str) {
  if text == " " { " " } else { <bdi dir="ltr">{text}</bdi> }
}

// Each space, bracket and comma is a piece, and so is whatever stands between them.
fn pieces(text: Str) -> List<Text> {
  var found = List<Text>(), is_in_word = false
  for character in text.chars {
    is_separator = character is ' ' | '(' | ',' | ')'
    if is_separator or not is_in_word { found.push("") }
    found[found.size - 1].push_char(character)
    is_in_word = not is_separator
  }

  found
}

fn nesting(text: Str) -> List<(Text, Int)> {
  var found = List<(Text, Int)>(), depth = 0
  for piece in pieces(text) {
    if piece == ")" { depth -= 1 }
    found.push((piece, depth))
    if piece == "(" { depth += 1 }
  }

  found
}
