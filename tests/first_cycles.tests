// Reports of a run's first cycles.

import renamer { Config, Freed, TooLong, report_so_far }
import ./helpers { core_after, numbers, report_after, report_of, story }
import ./programs { endless, slow_division, sum_of_two, wrong_branch }

const zeros = [0; 8]

test "a stalled core's listing has the instructions that are still in the window" {
  report = report_after(5, slow_division, Config { registers: 10 })
  expect report.listing().size == 9
  expect report.listing_table() == """
    #  at  as written     as renamed     renamed  finished  left  how
    0  @0  set r1, 9      set p1, 9            1         2     3  retired
    1  @1  div r2, r1, 2  div p2, p1, 2        1   not yet        still in the window
    2  @2  add r3, r3, 1  add p3, p0, 1        1         2        still in the window
    3  @3  add r3, r3, 1  add p4, p3, 1        1         3        still in the window
    4  @4  add r3, r3, 1  add p5, p4, 1        2         4        still in the window
    5  @5  add r3, r3, 1  add p6, p5, 1        2         5        still in the window
    6  @6  add r3, r3, 1  add p7, p6, 1        2   not yet        still in the window
    7  @7  add r3, r3, 1  add p8, p7, 1        2   not yet        still in the window
    8  @8  add r3, r3, 1  add p9, p8, 1        3   not yet        still in the window

    """
}

test "an instruction is still in the window until a walk reaches it" {
  report = report_after(6, wrong_branch, Config { width: 2, checkpoints: 0 })
  expect report.listing_table() == """
    #  at  as written     as renamed     renamed  finished  left  how
    0  @0  set r1, 7      set p1, 7            1         2     3  retired
    1  @1  move r2, r1    shares p1            1         1     3  retired
    2  @2  mul r1, r1, 6  mul p2, p1, 6        2         5     6  retired
    3  @3  bne r1, 0, @6  bne p2, 0, @6        2         6        still in the window
    4  @4  zero r2        shares p0            3         3        still in the window
    5  @5  add r3, r1, 1  add p3, p2, 1        3     never     6  undone
    6  @6  move r4, r2    shares p0            4         4     6  undone

    """
}

test "an unfinished instruction that a walk is going to undo reads 'not yet' until it leaves" {
  config = Config { width: 1, checkpoints: 0 }
  source = "mul r1, r0, 1; beq r1, 0, end; div r2, r1, 1; div r3, r1, 1; end:"
  expect report_after(5, source, config).listing_table().lines()[3..] == [
    "2  @2  div r2, r1, 1  div p2, p1, 1        3   not yet        still in the window",
    "3  @3  div r3, r1, 1  div p3, p1, 1        4     never     5  undone",
  ]
}

test "a stalled core's lives, charges and values are those so far" {
  report = report_after(5, slow_division, Config { registers: 10 })
  expect report.lives().size == 9 and report.lives().all(life => life.freed is none)
  expect numbers(report.charges) == [(1, 3, 0)]
  expect report.value_of(:r1) == 9 and report.value_of(:r2) == 0 and report.value_of(:r3) == 0
}

test "a name has the value that has retired, even if a wrong path has changed the map" {
  core = core_after(6, wrong_branch, Config { width: 2, checkpoints: 0 })
  report = report_so_far(core)
  expect core.register_of(:r2) == 0
  expect report.value_of(:r1) == 42 and report.value_of(:r2) == 7
}

test "a core that's done has the report of the whole run" {
  config = Config { width: 2, checkpoints: 0 }
  report = report_after(each(9, 100), wrong_branch, config)
  expect report == report_of(wrong_branch, config)
  expect report.listing().size == 8 and report.value_of(:r4) == 7
}

test "an endless loop has a report of its first cycles" {
  report = report_after(4, endless, Config { width: 2 })
  rows = report.listing()
  expect rows.size == 8 and report.value_of(:r1) == 2
  expect rows.filter(row => row.departure?.exit == :retired).map(row => row.id) == [0, 1, 2, 3]
  expect rows[4].as_renamed() == "add p3, p2, 1" and rows[4].finished_at == 4
  expect rows[6].as_renamed() == "add p4, p3, 1" and rows[6].finished_at is none
  expect report.listing_table().lines()[7].contains("not yet")
  expect report.lives().map(life => (life.register, life.freed))
    == [(1, Freed { cycle: 4, id: 2, cause: :retirement }), (2, none), (3, none), (4, none)]
}

test "a report of no cycles is empty, and every name is 0" {
  report = report_after(0, endless, Config { width: 2 })
  expect report.listing().is_empty() and report.lives().is_empty() and report.charges.is_empty()
  expect report.values == zeros and report.timeline().lines().size == 1
}

test "a refused core has a report of the cycles that it could run" {
  var core = core_after(0, sum_of_two, Config { registers: 3 })
  expect core.run(100) fails refusal and refusal.address == 2

  report = report_so_far(core)
  expect report.stats.cycles == 3 and report.timeline().lines()[1..].size == 8
  expect report.listing().map(story)
    == [("set p1, 1", 1, 2, 3, :retired), ("set p2, 2", 1, 2, 3, :retired)]

  expect numbers(report.charges) == [(0, 2, 0)]
  expect report.value_of(:r1) == 1 and report.value_of(:r2) == 2 and report.value_of(:r3) == 0
}

test "a report starts at cycle 1, however the core got to where it is" {
  config = Config { registers: 10 }
  var core = core_after(5, slow_division, config)
  _ = core.step()
  core.run(8)
  events = report_of(slow_division, config).events.filter(event => event.cycle <= 14)
  expect report_so_far(core).events == events
}

test "cycles in which nothing happens count too" {
  report = report_after(7, "div r1, r0, 1")
  expect report.events.size == 1 and report.stats.cycles == 7
}

test "a report so far may use all of max_events, which is a million by default" {
  core = core_after(2, "set r1, 1")
  expect report_so_far(core, max_events: 2).events.size == 2
  expect report_so_far(core, max_events: 1) fails TooLong { max_events: 1 }
  expect report_so_far(core_after(200_000, "jump @0")) fails TooLong { max_events: 1_000_000 }
}

test "a wide core's first cycle can rename fifty instructions, and finish none" {
  config = Config { registers: 64, window: 64, width: 64 }
  report = report_after(1, "div r1, r0, 1;".repeat(50), config)
  lines = report.listing_table().lines()[1..]
  expect report.listing().size == 50 and lines.size == 50
  expect lines.all(line => line.contains("not yet") and line.contains("still in the window"))
  expect report.lives().size == 50 and report.lives().all(life => life.computed is none)
  expect report.value_of(:r1) == 0
}
