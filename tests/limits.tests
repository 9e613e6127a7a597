// The ranges that README.md gives, and its way to ask for no limit.

import renamer { Config, Core, RegisterCount, Width, WindowSize }
import ./helpers { numbers }

const no_limit = Size.largest()

test "a number can be checked before it's used as a setting or a limit" {
  largest = 1 << 56
  numbers = [Int.min_value(), -1, 0, 1, largest, largest + 1, Int.max_value()]
  expect no_limit == largest
  expect numbers.filter_map(number => Size.of(number)) == [0, 1, largest]
  expect numbers.filter_map(number => WindowSize.of(number)) == [1, largest]
  expect numbers.filter_map(number => Width.of(number)) == [1]
  expect numbers.all(number => RegisterCount.of(number) is none)
}

test "the window, the checkpoints, the events and the cycles can all have no limit" {
  program = renamer.assemble("set r1, 1")
  config = Config { window: no_limit, checkpoints: no_limit }
  report = renamer.run(program, config, max_events: no_limit)
  expect report.stats.cycles == 3

  var core = Core(program, config)
  core.run(no_limit)
  expect core.is_done() and core.stats.cycles == 3
  expect renamer.report_so_far(core, max_events: no_limit) == report
}

test "a limit of 0 allows no cycles, or no events" {
  var core = Core(renamer.assemble("set r1, 1"))
  core.run(0)
  expect core.stats.cycles == 0 and renamer.report_so_far(core, max_events: 0).events.is_empty()
  expect renamer.run(core.program, max_events: 0) fails renamer.TooLong { max_events: 0 }
}
