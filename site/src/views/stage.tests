import test_tabs { BrowserTab, css, open_tab }

with test_tabs

// Gives the middle of the token with this label, as the picture has it.
fn middle(tab: BrowserTab, label: Str) -> (Int, Int) {
  found = numbers(tab.attribute(css(".token", text: label), "style") else "")
  (found[0], found[1])
}

fn numbers(text: Str) -> List<Int> {
  text.replace("(", " ").replace("px", " ").words().list().filter_map(word => word.to_int())
}

// Names the tokens at the two ends of each branch.
fn branches(tab: BrowserTab) -> List<Text> {
  labels = Map.of(tab.texts(css(".in-tree")), label => (middle(tab, label), copy label))
  List.filled_by(tab.count(css(".branch")), index => {
    path = numbers(tab.attribute(css(":nth-child({index + 1} of .branch)"), "d") else "")
    child = labels.get((path[0], path[1])) else "nothing"
    parent = labels.get((path[path.size - 2], path[path.size - 1])) else "nothing"
    "{child} under {parent}"
  })
}

test "the drawn branches join the right tokens, and follow the table" {
  set_time_limit(120s)
  tab = open_tab("/")
  tab.type("Expression", "1 + 2 * f(3, -4)")
  tab.click("Last step")
  call: List<Text> = ["3 under f", "4 under neg", "neg under f"]
  expect branches(tab).sorted()
    == (call + ["1 under +", "* under +", "2 under *", "f under *"]).sorted()
  expect middle(tab, "1").0 < middle(tab, "2").0 < middle(tab, "3").0 < middle(tab, "4").0
  expect middle(tab, "+").1 < middle(tab, "*").1

  tab.click("Left to right")
  tab.click("Last step")
  expect branches(tab).sorted()
    == (call + ["1 under +", "2 under +", "+ under *", "f under *"]).sorted()
}

test "the stack is drawn with its newest entry on top, and the rival is marked" {
  set_time_limit(120s)
  tab = open_tab("/")
  tab.type("Expression", "1 + 2 * 3 ^ 4")
  tab.type("Step", "6")
  expect middle(tab, "^").1 < middle(tab, "*").1 < middle(tab, "+").1
  expect middle(tab, "^").0 == middle(tab, "+").0 and middle(tab, "+").0 < middle(tab, "1").0
  expect tab.texts(css(".subject")) == ["^"] and tab.texts(css(".rival")) == ["*"]
}

test "functions with long names don't cover each other in the tree" {
  set_time_limit(120s)
  tab = open_tab("/?expression=")
  tab.set_reduced_motion(true)
  tab.paste("Expression", "преобразование(1) + преобразование(2) * 3 - 4 / 5")
  tab.click("Last step")
  boxes = tab.bounding_boxes(css(".function .body"))
  expect boxes.size == 2 and not boxes[0].overlaps(boxes[1])
}

test "a long token keeps its end, where an exponent or a bracket is" {
  set_time_limit(120s)
  tab = open_tab("/?expression=")
  tab.paste(
    "Expression",
    "6.62607015123e-34 * celsius_to_kelvin(temperature_max - temperature_min)",
  )
  expect tab.texts(css(".token:is(.value, .function)"))
    == ["6.62607…23e-34", "celsius…elvin(", "tempera…re_max", "tempera…re_min"]
}

test "a wide tree can be zoomed to its full size on any screen, and stays in sight" {
  set_time_limit(120s)
  tab = open_tab("/?expression=")
  tab.set_reduced_motion(true)
  tab.resize(each(360, 700, 1280), 740)
  tab.paste(
    "Expression",
    each("f(1{",1".repeat(148)})", "f(1{",1".repeat(40)})", "1{"+1".repeat(149)}"),
  )
  tab.click("Last step")
  while tab.is_enabled("Zoom in") { tab.click("Zoom in") }
  frame = tab.bounding_box(css("#stage"))
  seen = tab.bounding_boxes(css(".in-tree .body")).filter(box => box.overlaps(frame))
  expect seen.any(box => box.height >= F64(token_height))
}

test "a cropped picture is whole on request until the next step, and at the finish" {
  set_time_limit(120s)
  tab = open_tab("/")
  tab.set_reduced_motion(true)
  tab.type("Expression", "{"-".repeat(24)}1")
  tab.type("Step", "48")
  expect not has_leaf_above_ground(tab)
  tab.click("Whole picture")
  expect has_leaf_above_ground(tab)
  tab.click("Next")
  expect not has_leaf_above_ground(tab)
  tab.click("Next")
  expect has_leaf_above_ground(tab) and tab.is_visible("Finish")
}

fn has_leaf_above_ground(tab: BrowserTab) -> Bool {
  tab.bounding_box(css(".token.value")).y < tab.bounding_box(css(".soil")).y
}
