// Which cycles a report covers, and the values and views that it has when the run isn't over.

import renamer { Config, Freed, report_so_far }
import ./helpers { core_after, numbers, report_after, report_of, story }
import ./programs { endless, slow_division, sum_of_two, wrong_branch }

test "a stalled core's lives, charges and values are those so far" {
  report = report_after(5, slow_division, Config { registers: 10 })
  expect report.lives().size == 9 and report.lives().all(life => life.freed is none)
  expect numbers(report.charges) == [(1, 3, 0)]
  expect report.value_of(:r1) == 9 and report.value_of(:r2) == 0 and report.value_of(:r3) == 0
}

test "a name has the value that has retired, even if a wrong path has changed the map" {
  core = core_after(6, wrong_branch, Config { width: 2, checkpoints: 0 })
  report = report_so_far(core)
  expect core.register_of(:r2) == 0
  expect report.value_of(:r1) == 42 and report.value_of(:r2) == 7
}

test "a core that's done has the report of the whole run" {
  config = Config { width: 2, checkpoints: 0 }
  report = report_after(each(9, 100), wrong_branch, config)
  expect report == report_of(wrong_branch, config)
  expect report.listing().size == 8 and report.value_of(:r4) == 7
}

test "an endless loop has a report of its first cycles" {
  report = report_after(4, endless, Config { width: 2 })
  rows = report.listing()
  expect rows.size == 8 and report.value_of(:r1) == 2
  expect rows.filter(row => row.departure?.exit == :retired).map(row => row.id) == [0, 1, 2, 3]
  expect rows[4].as_renamed() == "add p3, p2, 1" and rows[4].finished_at == 4
  expect rows[6].as_renamed() == "add p4, p3, 1" and rows[6].finished_at is none
  expect report.listing_table().lines()[7].contains("not yet")
  expect report.lives().map(life => (life.register, life.freed))
    == [(1, Freed { cycle: 4, id: 2, cause: :retirement }), (2, none), (3, none), (4, none)]
}

test "a report of no cycles is empty, and every name is 0" {
  report = report_after(0, endless, Config { width: 2 })
  expect report.listing().is_empty() and report.lives().is_empty() and report.charges.is_empty()
  expect report.values == [0; 8] and report.timeline().lines().size == 1
}

test "a refused core has a report of the cycles that it could run" {
  var core = core_after(0, sum_of_two, Config { registers: 3 })
  expect core.run(100) fails refusal and refusal.address == 2

  report = report_so_far(core)
  expect report.stats.cycles == 3 and report.timeline().lines()[1..].size == 8
  expect report.listing().map(story)
    == [("set p1, 1", 1, 2, 3, :retired), ("set p2, 2", 1, 2, 3, :retired)]

  expect numbers(report.charges) == [(0, 2, 0)]
  expect report.value_of(:r1) == 1 and report.value_of(:r2) == 2 and report.value_of(:r3) == 0
}

test "a report starts at cycle 1, however the core got to where it is" {
  config = Config { registers: 10 }
  var core = core_after(5, slow_division, config)
  _ = core.step()
  core.run(8)
  events = report_of(slow_division, config).events.filter(event => event.cycle <= 14)
  expect report_so_far(core).events == events
}

test "cycles in which nothing happens count too" {
  report = report_after(7, "div r1, r0, 1")
  expect report.events.size == 1 and report.stats.cycles == 7
}
