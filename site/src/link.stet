// A table as it's written in the page's address, such as "2244465lllllrl". That's each operator's
// level, and then each level's grouping.
import ./priorities { Level, Operator, Preset, Priorities, top_level }

pub fn write_table(priorities: Priorities) -> Text {
  var code = ""
  for level in priorities.levels { code.add("{level}") }
  for grouping in priorities.groupings { code.add(grouping.name.first_bytes(1)) }
  code
}

pub fn read_table(code: Str) -> Priorities? {
  operators = Operator.all.size
  if code.size != operators + top_level { return none }

  var found = Preset.standard.priorities()
  for at in 0..operators { found.levels[at] = try Level.of(try code[at].to_digit(10)) }
  for at in 0..top_level {
    found.groupings[at] = match code[operators + at] {
      'l' => :left
      'r' => :right
      else => return none
    }
  }

  found
}
