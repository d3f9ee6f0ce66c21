// The table that a student edits, and the one question that the parser asks of it.

pub table Operator | symbol: Str | title: Str {
  add              | "+"         | "plus"
  subtract         | "-"         | "minus"
  multiply         | "*"         | "times"
  divide           | "/"         | "divide"
  remainder        | "%"         | "remainder"
  power            | "^"         | "power"
  negate           | "neg"       | "minus sign"
}

// There are as many levels as operators, so that they can be put in any order.
pub const top_level = 7

// An operator on a higher level binds tighter.
pub type Level = Int where 1 <= it <= top_level
pub type Grouping = left | right

// Grouping belongs to a level and not to an operator, so two that tie can't disagree about it.
pub data Priorities { levels: [Level; 7], groupings: [Grouping; 7] }

pub table Preset | label: Str      | hint: Str {
  standard       | "Maths"         | "As in school, and in Python"
  spreadsheet    | "Spreadsheet"   | "A minus sign beats a power, and powers group left"
  leftward       | "Left to right" | "As on a pocket calculator, and in Smalltalk"
  rightward      | "Right to left" | "As in APL"
}

pub fn Preset.priorities(self) -> Priorities {
  match self {
    :standard =>
      Priorities { levels: [2, 2, 4, 4, 4, 6, 5], groupings: [:left; 7] }.with_grouping(6, :right)
    :spreadsheet => Priorities { levels: [2, 2, 4, 4, 4, 5, 6], groupings: [:left; 7] }
    :leftward => Priorities { levels: [4, 4, 4, 4, 4, 4, 5], groupings: [:left; 7] }
    :rightward => Priorities { levels: [4; 7], groupings: [:right; 7] }
  }
}

pub fn Priorities.level(self, operator: Operator) -> Level { @levels[Int(operator)] }

pub fn Priorities.grouping(self, level: Level) -> Grouping { @groupings[level - 1] }

// The tightest comes first.
pub fn Priorities.levels_in_use(self) -> List<Level> {
  claim every operator: Operator { result.has(@level(operator)) }
  claim every level in result { @levels.has(level) }
  claim every at in 1..result.size { result[at - 1] > result[at] }

  var found = List<Level>()
  for level in reverse 1..=top_level {
    if @levels.has(level) { found.push(level) }
  }

  found
}

// Unlike `==`, this ignores how an empty level groups, which is never shown or used.
pub fn Priorities.is_same_as(self, other: Priorities) -> Bool {
  claim result == every one: Operator {
    other.level(one) == @level(one) and other.grouping(other.level(one)) == @grouping(@level(one))
  }

  // The harm would be to ignore a change of table that could change a parse.
  claim if result {
    every left: Operator {
      every right: Operator { other.goes_first(left, right) == @goes_first(left, right) }
    }
  }

  @levels == other.levels and @levels.all(level => @grouping(level) == other.grouping(level))
}

pub fn Priorities.symbols_on(self, level: Level) -> Text {
  Operator.all
    .filter(operator => @level(operator) == level)
    .map(operator => operator.symbol)
    .join(" ")
}

fn Priorities.with_level(self, operator: Operator, level: Level) -> Priorities {
  claim every other: Operator {
    result.level(other) == if other == operator { level } else { @level(other) }
  }

  claim result.groupings == @groupings

  var changed = self
  changed.levels[Int(operator)] = level
  changed
}

fn Priorities.with_grouping(self, level: Level, grouping: Grouping) -> Priorities {
  claim every other: Level {
    result.grouping(other) == if other == level { grouping } else { @grouping(other) }
  }

  claim result.levels == @levels

  var changed = self
  changed.groupings[level - 1] = grouping
  changed
}

// An operator that's moved to an empty level goes on grouping as it did.
pub fn Priorities.moved(self, operator: Operator, level: Level) -> Priorities {
  claim result.level(operator) == level
  claim every other: Operator { other == operator or result.level(other) == @level(other) }
  claim every used in @levels { result.grouping(used) == @grouping(used) }

  // The harm would be to change how two other operators compare.
  claim every left: Operator {
    every right: Operator {
      left == operator
        or right == operator
        or result.goes_first(left, right) == @goes_first(left, right)
    }
  }

  claim if not @levels.has(level) { result.grouping(level) == @grouping(@level(operator)) }

  grouping = @grouping(if @levels.has(level) { level } else { @level(operator) })
  @with_level(operator, level).with_grouping(level, grouping)
}

pub fn Priorities.regrouped(self, level: Level) -> Priorities {
  claim result.levels == @levels
  claim every other: Level {
    (result.grouping(other) != @grouping(other)) == (other == level)
  }

  @with_grouping(level, if @grouping(level) == :left { :right } else { :left })
}

// Two operators want the value that stands between them. Does the one on its left get it?
pub fn Priorities.goes_first(self, left: Operator, right: Operator) -> Bool {
  claim if @level(left) > @level(right) { result }
  claim if @level(left) < @level(right) { not result }
  claim if @level(left) == @level(right) { result == (@grouping(@level(right)) == :left) }

  match @grouping(@level(left)) {
    :left => @level(left) >= @level(right)
    :right => @level(left) > @level(right)
  }
}

// A table like this one, in which the other of the two operators would win.
pub fn Priorities.overturned(self, left: Operator, right: Operator) -> Priorities {
  claim result.goes_first(left, right) != @goes_first(left, right)

  // The harm would be to make or break a tie, or for a swap to change how an operator groups.
  claim every one: Operator {
    every other: Operator {
      (result.level(one) == result.level(other)) == (@level(one) == @level(other))
    }
  }

  claim if @level(left) != @level(right) {
    every one: Operator { result.grouping(result.level(one)) == @grouping(@level(one)) }
  }

  // It does just what its button says: their two levels swap whole, or the one that they share is
  // regrouped.
  claim every one: Operator {
    result.level(one)
      == if @level(one) == @level(left) {
        @level(right)
      } else if @level(one) == @level(right) {
        @level(left)
      } else {
        @level(one)
      }
  }

  claim every level: Level {
    level == @level(left) or level == @level(right) or result.grouping(level) == @grouping(level)
  }

  (first, second) = (@level(left), @level(right))
  if first == second { return @regrouped(first) }

  var swapped = @with_grouping(first, @grouping(second)).with_grouping(second, @grouping(first))
  for edit level in swapped.levels {
    if level == first { level = second } else if level == second { level = first }
  }

  swapped
}
