test "any table reads back the same" (priorities: Priorities) {
  expect read_table(write_table(priorities)) == priorities
}

// Links that have been shared have to go on meaning the same table.
expect read_table("2244465lllllrl") == Preset.standard.priorities()
expect Operator.all.map(operator => operator.symbol).join(" ") == "+ - * / % ^ neg"

expect read_table(each("", "2244465", "0244465lllllrl", "8244465lllllrl", "2244465lllllrx")) is none
