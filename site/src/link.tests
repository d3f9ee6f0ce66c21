test "any table reads back the same" (priorities: Priorities) {
  expect read_table(write_table(priorities)) == priorities
}

expect read_table(each("", "2244465", "0244465lllllrl", "8244465lllllrl", "2244465lllllrx")) is none
