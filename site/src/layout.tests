import ./frames { record, token_labels }
import ./priorities { Priorities }
import ./run { parse }
import ./tokens { scan }

test "no token covers another or leaves the picture, at any step" (priorities: Priorities) {
  tokens = scan(each("a_very_long_function(1) * -b(2, -3) ^ 4 - 5", "((((((((((-1", ""))
  frames = record(parse(tokens, priorities))
  names = token_labels(tokens, frames)
  layout = arrange(tokens, names, frames, each(300, 900))
  for frame in frames {
    var drawn = List<(Point, Int)>()
    for at, token in tokens {
      place = frame.place_of(at)
      if place == :dropped { continue }
      point = layout.routes[at].point(place)
      reach = width_of(if place == :input { token.text } else { names[at] }) / 2
      expect reach <= point.x <= layout.width - reach and point.y < layout.ground
      expect (point.y < layout.top) == (place == :input)
      for (other, other_reach) in drawn {
        expect (point.x - other.x).abs() > reach + other_reach
          or (point.y - other.y).abs() > token_height
      }

      drawn.push((point, reach))
    }
  }
}
