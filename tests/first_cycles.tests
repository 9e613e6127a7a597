// Reports of a run's first cycles.

import renamer { Config, Event, Report }
import ./cases { core_after, slow_division }

fn report_after(cycles: Size, source: Str, config: Config = Config {}) -> Report {
  var core = core_after(0, source, config), events = List<Event>()
  for _ in 0..cycles { events.append(core.step()) }
  Report { program: core.program, events, stats: core.stats, values: [] }
}

test "a stalled core's listing has the instructions that are still in the window" {
  report = report_after(5, slow_division, Config { registers: 10 })
  expect report.listing().size == 9
}
