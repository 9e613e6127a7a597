test "a run returns its values, its events and its totals" {
  result = run(assemble("set r1, 7\nmove r2, r1\nadd r1, r1, 1"))
  expect result.value_of(:r1) == 8 and result.value_of(:r2) == 7
  expect result.events.size == 8 and result.stats.moves_eliminated == 1
}

test "a run may use all of max_events, and no more" {
  expect run([:set(:r1, 1)], max_events: 3).events.size == 3
  expect run([:set(:r1, 1)], max_events: 2) fails TooLong { max_events: 2 }
}

test "max_events is a million by default" {
  expect run([:jump(0)]) fails TooLong { max_events: 1_000_000 }
}

test "an endless loop is stopped, however large the core" {
  config = Config { registers: 1 << 16, window: Size.largest(), width: 64 }
  expect run([:jump(0)], config, max_events: 1000) fails TooLong { max_events: 1000 }
}

test "a core's sizes have the ranges and the defaults that README.md gives" {
  expect [2, 3, 9, 10, 65_536, 65_537].filter_map(size => RegisterCount.of(size))
    == [3, 9, 10, 65_536]
  expect [0, 1, 64, 65].filter_map(size => Width.of(size)) == [1, 64]
  expect [0, 1].filter_map(size => WindowSize.of(size)) == [1]
  expect Config {}
    == Config { registers: 32, checkpoints: 4, window: 32, width: 4, eliminates: true }
}
