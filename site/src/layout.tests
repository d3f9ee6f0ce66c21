import ./frames { record, token_labels }
import ./model { FewGrowths, grown }
import ./priorities { Preset, Priorities }
import ./run { parse }
import ./tokens { scan }

test "no token covers another or leaves the picture, at any step" (priorities: Priorities) {
  text = each("a_very_long_function(1) * -b(2, -3) ^ 4 - 5", "((((((((((-1", "")
  expect_tokens_to_have_room(text, priorities, each(300, 900))
}

test "a name of any length and alphabet has room, and keeps both its ends" {
  name = each("", "a") + each("w", "ж", "漢", "𝑥").repeat(each(1..20))
  expect_tokens_to_have_room(
    "{name}() + {name}() - {name}(1) * {name}",
    Preset.standard.priorities(),
    300,
  )

  label = "abc{name}xyz("
  expect shortened(label).starts_with("abc") and shortened(label).ends_with("xyz(")
  expect unicode.display_width(shortened(label)) <= longest_label
  expect (shortened(label) == label) == (unicode.display_width(label) <= longest_label)
}

fn expect_tokens_to_have_room(text: Str, priorities: Priorities, room: Int) {
  tokens = scan(text)
  frames = record(parse(tokens, priorities))
  names = token_labels(tokens, frames)
  layout = arrange(tokens, names, frames, room)
  for frame in frames {
    var drawn = List<(Point, Int)>()
    for at, token in tokens {
      place = frame.place_of(at)
      if place == :dropped { continue }
      point = layout.routes[at].point(place)
      label: Text = match place {
        :input => token.text
        :tree => names[at].replace("(", "")
        else => names[at]
      }

      reach = width_of(label) / 2
      expect reach <= point.x <= layout.width - reach and point.y < layout.ground
      expect (point.y < layout.top) == (place == :input)
      for (other, other_reach) in drawn {
        expect (point.x - other.x).abs() > reach + other_reach
          or (point.y - other.y).abs() > token_height
      }

      drawn.push((point, reach))
    }
  }
}

test "a fitted picture shows every move, in a room of any size" (
  growths: FewGrowths,
  priorities: Priorities,
  wider: u8,
  taller: u8,
) {
  text = grown(growths).replace("x", each("x", "a_very_long_name", "x x"))
  expect_moves_to_show(text, priorities, 300 + 4 * Int(wider), 180 + 9 * Int(taller) / 4)
}

test "a fitted picture shows every move of a deep stack, a tall tree and a wide one" {
  text = each(
    "{"-".repeat(24)}1",
    "(".repeat(25),
    "{"(".repeat(12)}1{")".repeat(12)}",
    "1{"+1".repeat(12)}",
    "1{"^1".repeat(12)}",
    "a_very_long_function({"a_very_long_name,".repeat(11)}-1)",
  )
  expect_moves_to_show(text, Preset.standard.priorities(), each(300, 364, 936), each(180, 240, 500))
}

fn expect_moves_to_show(text: Str, priorities: Priorities, room: Int, room_height: Int) {
  tokens = scan(text)
  frames = record(parse(tokens, priorities))
  names = token_labels(tokens, frames)
  layout = arrange(tokens, names, frames, room, room_height: room_height)
  expect room <= layout.width and layout.width * 3 <= room * 4
  expect layout.height() * room <= room_height * layout.width

  for frame in frames {
    slides = layout.slides(frame)
    expect layout.is_cropped or slides == Route { input: Point {} }
    if frame.next == tokens.size {
      expect layout.pane(:input).holds(layout.end.plus(slides.input), width_of("end"))
    }

    for at, token in tokens {
      is_in_move =
        at == frame.next or frame.stack.last() == at or frame.subject == at or frame.rival == at
      if layout.is_cropped and not is_in_move { continue }
      place = frame.place_of(at)
      middle = layout.routes[at].point(place).plus(slides.point(place))
      label: Text = if place == :input { token.text } else { names[at] }
      expect layout.pane(place).holds(middle, width_of(label))
    }
  }
}
