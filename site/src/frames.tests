import ./priorities { Preset }
import ./run { parse }
import ./tokens { scan }

test "a frame says where each token is, and which two were compared" {
  tokens = scan("(1)*-2-3")
  frames = record(parse(tokens, Preset.standard.priorities()))
  frame = frames[7]
  places = List.filled_by(tokens.size, at => frame.place_of(at))
  expect places == [:dropped, :tree, :dropped, :stack, :tree, :tree, :input, :input]
  expect frame.subject == 4 and frame.rival == 6 and frame.postfix == "1 2 neg"
  expect token_labels(tokens, frames).join(" ") == "( 1 ) * neg 2 - 3"
}
