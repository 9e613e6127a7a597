import ./renamer { Config, assemble, run }

test "the summary puts each total beside its own label" {
  // No two totals are the same, so none can stand in for another.
  stats = Stats {
    cycles: 111,
    renamed: 110,
    retired: 100,
    moves_eliminated: 3,
    zeroings_eliminated: 4,
    register_stalls: 5,
    window_stalls: 6,
    restores: 7,
    walks: 8,
    walk_cycles: 9,
    discarded: 10,
  }

  expect format_summary(stats) == """
    111  cycles
    100  instructions retired
      3  moves eliminated
      4  zeroings eliminated
      5  cycles stalled for a register
      6  cycles stalled for the window
      7  checkpoints restored
      8  backward walks
      9  cycles spent walking
     10  instructions thrown away

    """
}

test "a report's summary has the totals of its run" {
  source = "div r1, r0, 0\nbne r1, 0, end\nmove r2, r1\nend: zero r1"
  result = run(assemble(source), Config { window: 3 })
  expect result.summary() == """
    16  cycles
     3  instructions retired
     0  moves eliminated
     1  zeroings eliminated
     0  cycles stalled for a register
    13  cycles stalled for the window
     1  checkpoints restored
     0  backward walks
     0  cycles spent walking
     1  instructions thrown away

    """
}
