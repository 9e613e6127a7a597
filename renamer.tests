test "a run returns its values, its events and its totals" {
  result = run(assemble("set r1, 7\nmove r2, r1\nadd r1, r1, 1"))
  expect result.value_of(:r1) == 8 and result.value_of(:r2) == 7
  expect result.events.size == 8 and result.stats.moves_eliminated == 1
}
