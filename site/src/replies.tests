import ./choices { choice_for }
import ./helpers { unquoted }
import ./model { FewGrowths, grown }
import ./priorities { Preset, Priorities }
import ./stack { top_operator }
import ./tokens { scan }

// The reply to a wrong choice, once this many moves have been made.
fn told(text: Str, made: Int, wrong: Choice) -> Text {
  var yard = Yard(scan(text), Preset.standard.priorities())
  for _ in 0..made { _ = yard.step() }
  before = copy yard
  due = yard.step()
  expect choice_for(due) != wrong
  said = unquoted(reply(wrong, due, before))
  said.strip_prefix("Can't {wrong.name}: ") else panic("a reply begins with the choice")
}

test told {
  "1", 1, :plant              => "the input has ended."
  "2 x", 1, :plant            => "there's no operator between 2 and x."
  "f(1)", 0, :plant           => "f( begins a call, which isn't a value until it's closed."
  "1.2.3", 0, :plant          => "1.2.3 isn't a well-formed number."
  "1 × 2", 1, :plant          => "× isn't a number or a name."
  "`", 0, :plant              => "the backtick isn't a number or a name."
  "\u{200b}", 0, :plant       => "the non-printing character U+200B isn't a number or a name."
  "1 ** 2 − 3", 3, :push      => "^ on level 6 binds tighter than - on level 2, so ^ has to leave the stack first."
  "1 - 2 + 3", 3, :push       => "- ties with + on level 2, which groups to the left, so - has to leave the stack first."
  "1 +", 2, :push             => "the input has ended."
  "temperature_max", 0, :push => "tempera…re_max is a value, and values never go on the stack."
  "1 + * 2", 2, :push         => "* needs a value just before it, and has none."
  "(1)(2)", 3, :push          => "there's no operator between ) and (."
  "(1)", 2, :push             => ") isn't an operator from the table, a ( or a call."
  "[1]", 0, :push             => "[ isn't an operator from the table, a ( or a call."
  "1 + 2", 1, :pop            => "the stack is empty."
  "-1 ^ 2", 2, :pop           => "^ on level 6 binds tighter than neg on level 5, so neg has to wait on the stack."
  "1 ^ 2 ^ 3", 3, :pop        => "^ ties with ^ on level 6, which groups to the right, so ^ has to wait on the stack."
  "(1)", 2, :pop              => "( and ) are a pair of brackets, which have no place in a tree."
  "()", 1, :pop               => "the ( on top of the stack is a wall, and no operator is above it."
  "f(1,)", 3, :pop            => "f( needs an argument between , and )."
  "f(1, 2)", 2, :pop          => "the call f( on top of the stack is a wall until a ) finishes it."
  "1 ^ -2", 2, :pop           => "^ is still waiting for the operand on its right."
  "1 * + 2", 2, :pop          => "* is still waiting for the operand on its right."
  "1 + 2 $", 3, :pop          => "+ leaves only for an operator from the table, a comma, a ) or the end, and $ is next."
  "f(1", 2, :drop             => "the input has ended, with no ) for f(."
  "(1 + 2", 4, :drop          => "the input has ended, so no ) or comma is next."
  "(1)", 0, :drop             => "( is next, and it isn't a ) or a comma."
  "1 + 2)", 3, :drop          => "with ) next, + has to leave the stack."
  "f()", 1, :drop             => ") finishes the call f(, which belongs in a tree."
  "1)", 1, :drop              => "there's no ( on the stack to pair with )."
  "f((1, 2))", 3, :drop       => ", isn't directly inside a call."
  "(1 + )", 3, :drop          => ") stands where a value is needed."
  "1 $", 1, :finish           => "$ is still in the input."
  "-1", 2, :finish            => "neg is still on the stack."
  "", 0, :finish              => "there's no tree."
  "1 + 2", 3, :stop           => "whatever follows, + has to leave the stack first."
  "(1 + 2", 4, :stop          => "whatever follows, + has to leave the stack first."
  "1", 1, :stop               => "the input has ended with an empty stack and one tree, so there's no mistake."
  "1 + $", 1, :stop           => "+ is allowed here, so there's a move to make."
}

test "a reply cites the table just when it decides, and knows nothing past the next token" (
  growths: FewGrowths,
  place: u8,
  damage: u8,
  priorities: Priorities,
) {
  var words = scan(grown(growths)).map(found => found.text)
  damages: List<Text> = ["", "(", ")", ",", "-", "*", "1", "h(", "$", "."]
  words[Int(place) % words.size] = damages[Int(damage) % damages.size]
  tokens = scan(words.join(" "))

  var yard = Yard(tokens, priorities)
  for made in 0..=2 * tokens.size {
    var cut = Yard(tokens[..min(yard.position + 1, tokens.size)], priorities)
    for _ in 0..made { _ = cut.step() }
    before = copy yard
    due = yard.step()
    for wrong in Choice.all.filter(choice => choice != choice_for(due)) {
      said = reply(wrong, due, before)
      expect said == reply(wrong, due, cut)
      expect_table_in(said, wrong, before)
    }

    if due is :finish | :stop(_) { break }
  }
}

fn expect_table_in(said: Str, wrong: Choice, yard: Yard) {
  if wrong is :push | :pop
      and yard.value is not none
      and top_operator(yard.stack) is some(waiting)
      and yard.next_kind() is some(:operator(incoming)) {
    levels =
      [waiting, incoming].map(operator => (yard.priorities.level(operator), Text(operator.symbol)))
    [(low, loose), (high, tight)] = levels.sorted() else panic("there are two")
    expect said.contains(
      if low == high {
        "on level {low}, which groups to the {yard.priorities.grouping(low).name}"
      } else {
        "`{tight}` on level {high} binds tighter than `{loose}` on level {low}"
      }
    )
  } else {
    expect not said.contains("level")
  }
}
