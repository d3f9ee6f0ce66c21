import ./model { Growth, grown }
import ./priorities { Priorities }
import ./run { parse }
import ./tokens { scan }

// Follows a postfix form with a stack, as a student would, and gives what it says in brackets.
fn followed(postfix: Str) -> List<Text> {
  var stack = List<Text>()
  for word in postfix.words() {
    (name, count) = word.cut(':')
    form: Text = if word == "neg" {
      "(-{take_last(edit stack, 1)[0]})"
    } else if Operator.all.any(operator => operator.symbol == word) {
      "({take_last(edit stack, 2).join(" {word} ")})"
    } else if count?.to_int() is some(arguments) {
      "{name}({take_last(edit stack, arguments).join(", ")})"
    } else {
      word.replace("'", "")
    }

    stack.push(form)
  }

  stack
}

fn take_last(edit stack: List<Text>, count: Int) -> List<Text> {
  expect count <= stack.size
  taken: List<Text> = stack[stack.size - count..]
  stack.truncate(stack.size - count)
  taken
}

test "the postfix form leads back to its tree, whatever the names are" (
  growths: List<Growth>,
  priorities: Priorities,
) {
  // A name may be spelled like any operator's word.
  symbol = each(Operator.all).symbol
  name = if scan(symbol)[0].kind is :name { symbol } else { "x" }
  tokens = scan(grown(growths).replace("x", name).replace("f(", "{name}("))
  :parsed(tree) = parse(tokens, priorities).outcome else panic("it's well formed")
  expect followed(tree.postfix(tokens)) == [tree.bracketed(tokens)]
}
