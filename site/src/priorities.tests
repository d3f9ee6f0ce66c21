test "the standard table is the one from school" {
  standard = Preset.standard.priorities()
  expect standard.goes_first(:multiply, :add) and not standard.goes_first(:add, :multiply)
  expect standard.goes_first(:subtract, :add) and standard.goes_first(:add, :subtract)
  expect not standard.goes_first(:power, :power)
  expect standard.goes_first(:negate, :multiply) and not standard.goes_first(:negate, :power)
}

// Lists the levels that are in use, from the loosest.
fn ladder(preset: Preset) -> List<Text> {
  var rungs = List<Text>()
  for level in 1..=top_level {
    operators = Operator.all.filter(operator => preset.priorities().level(operator) == level)
    symbols = operators.map(operator => operator.symbol).join(" ")
    if symbols != "" {
      rungs.push("{symbols} {preset.priorities().grouping(level).name}")
    }
  }

  rungs
}

// The claims and the model both read a table through `level` and `grouping`, as the parser does.
test ladder {
  :standard    => ["+ - left", "* / % left", "neg left", "^ right"]
  :spreadsheet => ["+ - left", "* / % left", "^ left", "neg left"]
  :leftward    => ["+ - * / % ^ left", "neg left"]
  :rightward   => ["+ - * / % ^ neg right"]
}

test "a spreadsheet negates before it raises, and groups powers to the left" {
  sheet = Preset.spreadsheet.priorities()
  expect sheet.goes_first(:negate, :power) and sheet.goes_first(:power, :power)
}

test "the flat tables go one way, whatever the operators" (left: Operator, right: Operator) {
  expect right == :negate or Preset.leftward.priorities().goes_first(left, right)
  expect not Preset.rightward.priorities().goes_first(left, right)
}

test "a move to an empty level is another table, and the move back is the same one" (
  start: Priorities,
  operator: Operator,
) {
  for level in 1..=top_level {
    if start.levels.has(level) { continue }
    away = start.moved(operator, level)
    expect not away.is_same_as(start)
    expect away.moved(operator, start.level(operator)).is_same_as(start)
  }
}
