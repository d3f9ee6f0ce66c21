// Where everything is drawn. It's worked out once for a whole parse, so nothing shifts between
// steps except the token that moves. But if the picture is cropped, the input, the stack and the
// trees each slide behind a pane of their own, to keep the move in sight.
import unicode
import ./frames { Frame, Place }
import ./tokens { Token }
import ./tree { Node }

pub const token_height = 34
pub const level_height = 54
pub const margin = 16
pub const soil_height = 40

// Drawn as small as can be read, this has a line of the input and the top two places on the stack.
pub const least_room_height = 180

const character_width = 10
const longest_label = 14
const line_height = 48
const slot_height = 40
const least_gap = 6
const widest_gap = 64
const least_depth = 4 * level_height
const height_for_two_lines = least_room_height * 4 / 3 + line_height

pub data Point { x: Int = 0, y: Int = 0 }

// A token's middle, in each of the places where it can be.
pub data Route { input: Point, stack: Point = Point {}, tree: Point = Point {} }

pub data Pane { left: Int, top: Int, right: Int, bottom: Int }

pub data Branch { parent: Size, key child: Size }

// `end` is where the end of the input is marked, `top` is where the stack and the trees begin, and
// `ground` is the line that both stand on. The trees end at `full_width`, even if it's cropped.
pub data Layout {
  width: Int,
  full_width: Int = 0,
  is_cropped: Bool = false,
  ground: Int = 0,
  top: Int = 0,
  stack_width: Int,
  end: Point = Point {},
  lines: List<Int> = [],
  routes: List<Route> = [],
  branches: List<Branch> = [],
}

pub fn Point.plus(self, other: Point) -> Point { Point { x: @x + other.x, y: @y + other.y } }

pub fn Pane.holds(self, middle: Point, width: Int) -> Bool {
  @left + width / 2 <= middle.x <= @right - width / 2
    and @top + token_height / 2 <= middle.y <= @bottom - token_height / 2
}

// A bracket or a comma that's dropped fades away on the stack, where its partner is.
pub fn Route.point(self, place: Place) -> Point {
  match place {
    :input => @input
    :stack | :dropped => @stack
    :tree => @tree
  }
}

// A long label loses its middle, since its end may be an exponent or a call's bracket.
pub fn shortened(label: Str) -> Text {
  if unicode.display_width(label) <= longest_label { return label }
  half = longest_label / 2
  unicode.truncate(label, half, ellipsis: "") + unicode.truncate_start(label, half)
}

pub fn width_of(label: Str) -> Int {
  max(token_height, unicode.display_width(shortened(label)) * character_width + 16)
}

// A picture that has shrunk by more than a quarter is hard to read.
pub fn widest_readable(room: Int) -> Int { room * 4 / 3 }

// The layout is `room` wide, unless its trees need more. Given a `room_height`, it fits the room
// both ways at a size that can be read, and is cropped if that's what it takes.
pub fn arrange(
  tokens: [Token],
  labels: [Text],
  frames: [Frame],
  room: Int,
  room_height: Int? = none,
) -> Layout {
  trees = frames[frames.size - 1].trees

  // A call is drawn without its bracket in a tree, and may be wider there if less of it is cut.
  widths = List.filled_by(tokens.size, at => max(width_of(labels[at]), width_of(tokens[at].name())))
  stacked = frames.filter_map(frame => widths[try frame.stack.last()])
  stack_width = max(stacked.max() else 0, 48) + 2 * margin
  least_width = stack_width + row_width(trees, widths, least_gap) + margin
  deepest_stack = frames.map(frame => frame.stack.size).max() else 0
  depth = max(deepest_stack * slot_height + margin, levels(trees) * level_height)

  var layout = Layout(tokens, max(room, least_width), stack_width, depth)
  if room_height is some(height) {
    // A wider layout is drawn smaller.
    widest = widest_readable(room)
    while layout.width != widest and (layout.width > widest or layout.height_in(room) > height) {
      layout = Layout(tokens, min(layout.width + room / 40, widest), stack_width, depth)
    }

    layout.crop(height * layout.width / room)
  }

  layout.full_width = max(layout.width, least_width)
  if layout.full_width > layout.width { layout.is_cropped = true }
  layout.place_stack(frames)

  gap = min(least_gap + (layout.full_width - least_width) / (leaves(trees) + 1), widest_gap)
  left = (stack_width + layout.full_width - row_width(trees, widths, gap)) / 2
  layout.place_trees(trees, left, widths, gap)
  layout
}

pub fn Layout.height(self) -> Int { @ground + soil_height }

// How tall the picture is when it's drawn `room` wide.
pub fn Layout.height_in(self, room: Int) -> Int { (@height() * room).ceil_div(@width) }

// Whether a point has slid a long way out of the picture.
pub fn Layout.is_distant(self, point: Point) -> Bool {
  (point.x - @width / 2).abs() > @width or (point.y - @height() / 2).abs() > @height()
}

pub fn Layout.pane(self, place: Place) -> Pane {
  // The halo of a token on the ground dips below it.
  bottom = @ground + 3
  match place {
    :input => Pane {
      left: 0,
      top: @lines[0] - line_height / 2,
      right: @width,
      bottom: @last_line() + line_height / 2,
    }
    :stack | :dropped => Pane { left: 0, top: @top + margin, right: @stack_width, bottom }
    :tree => Pane { left: @stack_width, top: @top, right: @width, bottom }
  }
}

// How far each place has slid in this frame, to show the next token, the top of the stack and the
// root of the newest tree. Whichever token moved is one of those, or a bracket that's just been
// dropped.
pub fn Layout.slides(self, frame: Frame) -> Route {
  latest_line = if frame.next == 0 { @lines[0] } else { @routes[frame.next - 1].input.y }
  next_line = @routes.get(frame.next)?.input.y else @end.y
  slots = frame.stack.size + if frame.move is some(:close_bracket(_)) { 1 } else { 0 }
  var slides = Route {
    input: Point {
      y: (@lines[0] - latest_line).clamp(@last_line() - @end.y, @last_line() - next_line),
    },
    stack: Point { y: @drop_to_show(@height_of(slots, slot_height)) },
  }

  if frame.trees.last() is some(newest) {
    root = @routes[newest.at].tree
    to_middle = (@stack_width + @width) / 2 - root.x
    slides.tree = Point { x: to_middle.clamp(@width - @full_width, 0), y: @drop_to_show(root.y) }
  }

  slides
}

fn Layout.drop_to_show(self, y: Int) -> Int { max(@top + margin + token_height - y, 0) }

fn Layout.last_line(self) -> Int { @lines[@lines.size - 1] }

// Has the input and the ground, with nothing on it yet.
fn Layout.new(tokens: [Token], width: Int, stack_width: Int, depth: Int) -> Layout {
  var layout = Layout { width, stack_width }
  layout.place_input(tokens)
  layout.ground = layout.top + margin + max(depth, least_depth)
  layout
}

// The input gives up its lines first, since most of it is spent or still far off.
fn Layout.crop(edit self, height: Int) {
  excess = @height() - height
  if excess <= 0 { return }
  @is_cropped = true
  least_lines = if height >= height_for_two_lines { 2 } else { 1 }
  @lines.truncate(max(@lines.size - excess.ceil_div(line_height), least_lines))
  @top = @last_line() + token_height
  @ground = height - soil_height
}

fn Layout.place_input(edit self, tokens: [Token]) {
  var pen = Point { x: margin, y: 54 }
  @lines.push(pen.y)
  for token in tokens {
    input = @write(edit pen, width_of(token.text))
    @routes.push(Route { input })
  }

  @end = @write(edit pen, width_of("end"))
  @top = pen.y + token_height
}

// Finds the next spot in the input, on a new line if this one is full.
fn Layout.write(edit self, edit pen: Point, width: Int) -> Point {
  if pen.x + width > @width - margin {
    pen = Point { x: margin, y: pen.y + line_height }
    @lines.push(pen.y)
  }

  middle = Point { x: pen.x + width / 2, y: pen.y }
  pen.x += width + least_gap
  middle
}

fn Layout.place_stack(edit self, frames: [Frame]) {
  for step in 1..frames.size {
    before = frames[step - 1]
    after = frames[step]
    if after.next == before.next { continue }
    slots = max(before.stack.size, after.stack.size)
    @routes[before.next].stack = Point { x: @stack_width / 2, y: @height_of(slots, slot_height) }
  }
}

// Leaves stand on the ground in the order that they were typed, and each root is above its
// children.
fn Layout.place_trees(edit self, nodes: [Node], from: Int, widths: [Int], gap: Int) {
  var left = from
  for node in nodes {
    below = row_width(node.children, widths, gap)
    own = widths[node.at] + gap
    width = max(own, below)
    @place_trees(node.children, left + (width - below) / 2, widths, gap)
    for child in node.children { @branches.push(Branch { parent: node.at, child: child.at }) }

    middle = @middle_of(node.children) else (left + width / 2)
    @routes[node.at].tree = Point {
      x: middle.clamp(left + own / 2, left + width - own / 2),
      y: @height_of(levels(node.children) + 1, level_height),
    }

    left += width
  }
}

fn Layout.middle_of(self, nodes: [Node]) -> Int? {
  (@routes[(try nodes.first()).at].tree.x + @routes[(try nodes.last()).at].tree.x) / 2
}

// Rows are counted upward, and the first is on the ground.
fn Layout.height_of(self, row: Int, row_height: Int) -> Int {
  @ground - slot_height / 2 - (row - 1) * row_height
}

fn row_width(nodes: [Node], widths: [Int], gap: Int) -> Int {
  nodes.sum(node => max(widths[node.at] + gap, row_width(node.children, widths, gap)))
}

fn levels(nodes: [Node]) -> Int { nodes.map(node => 1 + levels(node.children)).max() else 0 }

fn leaves(nodes: [Node]) -> Int { nodes.sum(node => max(1, leaves(node.children))) }
