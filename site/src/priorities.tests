test "the standard table is the one from school" {
  standard = Preset.standard.priorities()
  expect standard.goes_first(:multiply, :add) and not standard.goes_first(:add, :multiply)
  expect standard.goes_first(:subtract, :add) and standard.goes_first(:add, :subtract)
  expect not standard.goes_first(:power, :power)
  expect standard.goes_first(:negate, :multiply) and not standard.goes_first(:negate, :power)
}

test "a spreadsheet negates before it raises, and groups powers to the left" {
  sheet = Preset.spreadsheet.priorities()
  expect sheet.goes_first(:negate, :power) and sheet.goes_first(:power, :power)
}

test "the flat tables go one way, whatever the operators" (left: Operator, right: Operator) {
  expect right == :negate or Preset.leftward.priorities().goes_first(left, right)
  expect not Preset.rightward.priorities().goes_first(left, right)
}
