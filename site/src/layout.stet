// Where everything is drawn. It's worked out once for a whole parse, so nothing shifts between
// steps except the token that moves. But if the picture is cropped, the input, the stack and the
// trees each slide behind a pane of their own, to keep the move in sight.
import unicode
import ./frames { Frame, Place }
import ./tokens { Token }
import ./tree { Node }

// views/stage.css rounds a token and its halo by half their heights, and sets letters that are
// `character_width` wide. So it has to change with those.
pub const token_height = 34
pub const halo_gap = 4
const character_width = 10

pub const level_height = 54
pub const margin = 16
pub const soil_height = 40

// Drawn as small as can be read, this has a line of the input and the top two places on the stack.
// The 33rem in views/practice.css includes it.
pub const least_room_height = 180

const longest_label = 14
const line_height = 48
const slot_height = 40
const least_gap = 6
const widest_gap = 64
const least_depth = 4 * level_height
const height_for_two_lines = longest_readable(least_room_height) + line_height

// The middle of the input's first line, which leaves room above for its caption.
const first_line = 54

// Where the tokens on that line end, with their halos and a pixel for the halos' stroke.
pub const first_line_bottom = first_line + token_height / 2 + halo_gap + 1

// The stack is at least this wide inside its margins, so that its caption fits below it.
const least_slot_width = 48

// The search for a width adds the room's width over this at each try. So it takes about 14 tries at
// most, and shrinks the picture by no more than 2.5% beyond what's needed.
const width_steps = 40

pub data Point { x: Int = 0, y: Int = 0 }

// A token's middle, in each of the places where it can be.
pub data Route { input: Point, stack: Point = Point {}, tree: Point = Point {} }

pub data Pane { left: Int, top: Int, right: Int, bottom: Int }

pub data Branch { parent: Size, key child: Size }

// `end` is where the end of the input is marked, `top` is where the stack and the trees begin, and
// `ground` is the line that both stand on. The trees end at `full_width`, even if it's cropped.
pub data Layout {
  width: Int,
  full_width: Int,
  is_cropped: Bool,
  ground: Int = 0,
  top: Int = 0,
  stack_width: Int,
  end: Point = Point {},
  lines: List<Int> = [],
  routes: List<Route> = [],
  branches: List<Branch> = [],
}

// What a parse takes up in any room. `width` is for the stack and the trees at their closest, and
// `depth` is for whichever of them grows taller.
type Needs { token_widths: List<Int>, stack_width: Int, width: Int, depth: Int }

pub fn Point.plus(self, other: Point) -> Point { Point { x: @x + other.x, y: @y + other.y } }

pub fn Pane.holds(self, middle: Point, width: Int) -> Bool {
  @left + width / 2 <= middle.x <= @right - width / 2
    and @top + token_height / 2 <= middle.y <= @bottom - token_height / 2
}

// A bracket or a comma that's dropped fades away on the stack, where its partner is.
pub fn Route.point(self, place: Place) -> Point {
  match place {
    :input => @input
    :stack | :dropped => @stack
    :tree => @tree
  }
}

// A long label loses its middle, since its end may be an exponent or a call's bracket.
pub fn shortened(label: Str) -> Text {
  if unicode.display_width(label) <= longest_label { return label }
  half = longest_label / 2
  unicode.truncate(label, half, ellipsis: "") + unicode.truncate_start(label, half)
}

pub fn width_of(label: Str) -> Int {
  max(token_height, unicode.display_width(shortened(label)) * character_width + 16)
}

// How much of a layout fits in this many pixels, across or down. A picture that has shrunk by more
// than a quarter is hard to read.
pub fn longest_readable(pixels: Int) -> Int { pixels * 4 / 3 }

// The layout is `room` wide, unless its trees need more. Given a `room_height`, it fits the room
// both ways at a size that can be read, and is cropped if that's what it takes.
pub fn arrange(
  tokens: [Token],
  labels: [Text],
  frames: [Frame],
  room: Int,
  room_height: Int? = none,
) -> Layout {
  needs = Needs(tokens, labels, frames)
  var layout = Layout(tokens, needs, max(room, needs.width))
  if room_height is some(height) {
    layout.shrink_to_fit(tokens, needs, room, height)
    layout.crop(height * layout.width / room)
  }

  layout.place_stack(frames)
  layout.spread_trees(last_trees(frames), needs)
  layout
}

pub fn Layout.height(self) -> Int { @ground + soil_height }

// How tall the picture is when it's drawn `room` wide.
pub fn Layout.height_in(self, room: Int) -> Int { (@height() * room).ceil_div(@width) }

// Whether a point has slid a long way out of the picture.
pub fn Layout.is_distant(self, point: Point) -> Bool {
  (point.x - @width / 2).abs() > @width or (point.y - @height() / 2).abs() > @height()
}

pub fn Layout.pane(self, place: Place) -> Pane {
  // The halo of a token on the ground dips below it.
  bottom = @ground + 3
  match place {
    :input => Pane {
      left: 0,
      top: @lines[0] - line_height / 2,
      right: @width,
      bottom: @last_line() + line_height / 2,
    }
    :stack | :dropped => Pane { left: 0, top: @top + margin, right: @stack_width, bottom }
    :tree => Pane { left: @stack_width, top: @top, right: @width, bottom }
  }
}

// How far each place has slid in this frame, to show the next token, the top of the stack and the
// root of the newest tree. Whichever token moved is one of those, or a bracket that's just been
// dropped.
pub fn Layout.slides(self, frame: Frame) -> Route {
  latest_line = if frame.next == 0 { @lines[0] } else { @routes[frame.next - 1].input.y }
  next_line = @routes.get(frame.next)?.input.y else @end.y
  slots = frame.stack.size + if frame.move is some(:close_bracket(_)) { 1 } else { 0 }
  var slides = Route {
    input: Point {
      y: (@lines[0] - latest_line).clamp(@last_line() - @end.y, @last_line() - next_line),
    },
    stack: Point { y: @drop_to_show(@height_of(slots, slot_height)) },
  }

  if frame.trees.last() is some(newest) {
    root = @routes[newest.at].tree
    to_middle = (@stack_width + @width) / 2 - root.x
    slides.tree = Point { x: to_middle.clamp(@width - @full_width, 0), y: @drop_to_show(root.y) }
  }

  slides
}

fn Layout.drop_to_show(self, y: Int) -> Int { max(@top + margin + token_height - y, 0) }

fn Layout.last_line(self) -> Int { @lines[@lines.size - 1] }

fn Needs.new(tokens: [Token], labels: [Text], frames: [Frame]) -> Needs {
  trees = last_trees(frames)

  // A call is drawn without its bracket in a tree, and may be wider there if less of it is cut.
  widths = List.filled_by(tokens.size, at => max(width_of(labels[at]), width_of(tokens[at].name())))
  stacked = frames.filter_map(frame => widths[try frame.stack.last()])
  stack_width = max(stacked.max() else 0, least_slot_width) + 2 * margin
  width = stack_width + row_width(trees, widths, least_gap) + margin
  deepest_stack = frames.map(frame => frame.stack.size).max() else 0
  depth = max(deepest_stack * slot_height + margin, levels(trees) * level_height)
  Needs { token_widths: widths, stack_width, width, depth }
}

// Has the input and the ground, with nothing on it yet.
fn Layout.new(tokens: [Token], needs: Needs, width: Int) -> Layout {
  var layout = Layout {
    width,
    full_width: max(width, needs.width),
    is_cropped: needs.width > width,
    stack_width: needs.stack_width,
  }

  layout.place_input(tokens)
  layout.ground = layout.top + margin + max(needs.depth, least_depth)
  layout
}

// A wider layout is drawn smaller, and has fewer lines of input. This takes the first that's short
// enough, or else the widest that can be read.
fn Layout.shrink_to_fit(edit self, tokens: [Token], needs: Needs, room: Int, room_height: Int) {
  widest = longest_readable(room)
  while @width != widest and (@width > widest or @height_in(room) > room_height) {
    self = Layout(tokens, needs, min(@width + room / width_steps, widest))
  }
}

// The input gives up its lines first, since most of it is spent or still far off.
fn Layout.crop(edit self, height: Int) {
  excess = @height() - height
  if excess <= 0 { return }
  @is_cropped = true
  least_lines = if height >= height_for_two_lines { 2 } else { 1 }
  @lines.truncate(max(@lines.size - excess.ceil_div(line_height), least_lines))
  @top = @last_line() + token_height
  @ground = height - soil_height
}

fn Layout.place_input(edit self, tokens: [Token]) {
  var pen = Point { x: margin, y: first_line }
  @lines.push(pen.y)
  for token in tokens {
    input = @write(edit pen, width_of(token.text))
    @routes.push(Route { input })
  }

  @end = @write(edit pen, width_of("end"))
  @top = pen.y + token_height
}

// Finds the next spot in the input, on a new line if this one is full.
fn Layout.write(edit self, edit pen: Point, width: Int) -> Point {
  if pen.x + width > @width - margin {
    pen = Point { x: margin, y: pen.y + line_height }
    @lines.push(pen.y)
  }

  middle = Point { x: pen.x + width / 2, y: pen.y }
  pen.x += width + least_gap
  middle
}

fn Layout.place_stack(edit self, frames: [Frame]) {
  for step in 1..frames.size {
    before = frames[step - 1]
    after = frames[step]
    if after.next == before.next { continue }
    slots = max(before.stack.size, after.stack.size)
    @routes[before.next].stack = Point { x: @stack_width / 2, y: @height_of(slots, slot_height) }
  }
}

// The leaves share out any spare width, and the trees stand in the middle of what's left.
fn Layout.spread_trees(edit self, trees: [Node], needs: Needs) {
  gap = min(least_gap + (@full_width - needs.width) / (leaves(trees) + 1), widest_gap)
  left = (@stack_width + @full_width - row_width(trees, needs.token_widths, gap)) / 2
  @place_trees(trees, left, needs.token_widths, gap)
}

// Leaves stand on the ground in the order that they were typed, and each root is above its
// children.
fn Layout.place_trees(edit self, nodes: [Node], from: Int, widths: [Int], gap: Int) {
  var left = from
  for node in nodes {
    below = row_width(node.children, widths, gap)
    own = widths[node.at] + gap
    width = max(own, below)
    @place_trees(node.children, left + (width - below) / 2, widths, gap)
    for child in node.children { @branches.push(Branch { parent: node.at, child: child.at }) }

    middle = @middle_of(node.children) else (left + width / 2)
    @routes[node.at].tree = Point {
      x: middle.clamp(left + own / 2, left + width - own / 2),
      y: @height_of(levels(node.children) + 1, level_height),
    }

    left += width
  }
}

fn Layout.middle_of(self, nodes: [Node]) -> Int? {
  (@routes[(try nodes.first()).at].tree.x + @routes[(try nodes.last()).at].tree.x) / 2
}

// Rows are counted upward, and the first is on the ground.
fn Layout.height_of(self, row: Int, row_height: Int) -> Int {
  @ground - slot_height / 2 - (row - 1) * row_height
}

fn last_trees(frames: [Frame]) -> [Node] { frames[frames.size - 1].trees }

fn row_width(nodes: [Node], widths: [Int], gap: Int) -> Int {
  nodes.sum(node => max(widths[node.at] + gap, row_width(node.children, widths, gap)))
}

fn levels(nodes: [Node]) -> Int { nodes.map(node => 1 + levels(node.children)).max() else 0 }

fn leaves(nodes: [Node]) -> Int { nodes.sum(node => max(1, leaves(node.children))) }
