// The ranges that README.md gives, its way to ask for no limit, and what max_events stops.

import renamer { Config, Core, RegisterCount, TooLong, Width, WindowSize, report_so_far }
import ./helpers { core_after, numbers }

const no_limit = Size.largest()

test "a core's sizes have the ranges and the defaults that README.md gives" {
  expect [2, 3, 9, 10, 65_536, 65_537].filter_map(size => RegisterCount.of(size))
    == [3, 9, 10, 65_536]
  expect [0, 1, 64, 65].filter_map(size => Width.of(size)) == [1, 64]
  expect [0, 1].filter_map(size => WindowSize.of(size)) == [1]
  expect Config {}
    == Config { registers: 32, checkpoints: 4, window: 32, width: 4, eliminates: true }
}

test "a number can be checked before it's used as a setting or a limit" {
  largest = 1 << 56
  numbers = [Int.min_value(), -1, 0, 1, largest, largest + 1, Int.max_value()]
  expect no_limit == largest
  expect numbers.filter_map(number => Size.of(number)) == [0, 1, largest]
  expect numbers.filter_map(number => WindowSize.of(number)) == [1, largest]
  expect numbers.filter_map(number => Width.of(number)) == [1]
  expect numbers.all(number => RegisterCount.of(number) is none)
}

test "the window, the checkpoints, the events and the cycles can all have no limit" {
  program = renamer.assemble("set r1, 1")
  config = Config { window: no_limit, checkpoints: no_limit }
  report = renamer.run(program, config, max_events: no_limit)
  expect report.stats.cycles == 3

  var core = Core(program, config)
  core.run(no_limit)
  expect core.is_done() and core.stats.cycles == 3
  expect report_so_far(core, max_events: no_limit) == report
}

test "a limit of 0 allows no cycles, or no events" {
  var core = Core(renamer.assemble("set r1, 1"))
  core.run(0)
  expect core.stats.cycles == 0 and report_so_far(core, max_events: 0).events.is_empty()
  expect renamer.run(core.program, max_events: 0) fails TooLong { max_events: 0 }
}

test "a run may use all of max_events, and no more" {
  expect renamer.run([:set(:r1, 1)], max_events: 3).events.size == 3
  expect renamer.run([:set(:r1, 1)], max_events: 2) fails TooLong { max_events: 2 }
}

test "max_events is a million by default" {
  expect renamer.run([:jump(0)]) fails TooLong { max_events: 1_000_000 }
}

test "an endless loop is stopped, however large the core" {
  config = Config { registers: 1 << 16, window: Size.largest(), width: 64 }
  expect renamer.run([:jump(0)], config, max_events: 1000) fails TooLong { max_events: 1000 }
}

test "a report so far may use all of max_events, which is a million by default" {
  core = core_after(2, "set r1, 1")
  expect report_so_far(core, max_events: 2).events.size == 2
  expect report_so_far(core, max_events: 1) fails TooLong { max_events: 1 }
  expect report_so_far(core_after(200_000, "jump @0")) fails TooLong { max_events: 1_000_000 }
}
