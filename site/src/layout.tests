import ./frames { record, token_labels }
import ./priorities { Preset, Priorities }
import ./run { parse }
import ./tokens { scan }

test "no token covers another or leaves the picture, at any step" (priorities: Priorities) {
  text = each("a_very_long_function(1) * -b(2, -3) ^ 4 - 5", "((((((((((-1", "")
  expect_tokens_to_have_room(text, priorities, each(300, 900))
}

test "a name of any length and alphabet has room, and keeps both its ends" {
  name = each("", "a") + each("w", "ж", "漢", "𝑥").repeat(each(1..20))
  expect_tokens_to_have_room(
    "{name}() + {name}() - {name}(1) * {name}",
    Preset.standard.priorities(),
    300,
  )

  label = "abc{name}xyz("
  expect shortened(label).starts_with("abc") and shortened(label).ends_with("xyz(")
  expect unicode.display_width(shortened(label)) <= longest_label
  expect (shortened(label) == label) == (unicode.display_width(label) <= longest_label)
}

fn expect_tokens_to_have_room(text: Str, priorities: Priorities, room: Int) {
  tokens = scan(text)
  frames = record(parse(tokens, priorities))
  names = token_labels(tokens, frames)
  layout = arrange(tokens, names, frames, room)
  for frame in frames {
    var drawn = List<(Point, Int)>()
    for at, token in tokens {
      place = frame.place_of(at)
      if place == :dropped { continue }
      point = layout.routes[at].point(place)
      label: Text = match place {
        :input => token.text
        :tree => names[at].replace("(", "")
        else => names[at]
      }

      reach = width_of(label) / 2
      expect reach <= point.x <= layout.width - reach and point.y < layout.ground
      expect (point.y < layout.top) == (place == :input)
      for (other, other_reach) in drawn {
        expect (point.x - other.x).abs() > reach + other_reach
          or (point.y - other.y).abs() > token_height
      }

      drawn.push((point, reach))
    }
  }
}
