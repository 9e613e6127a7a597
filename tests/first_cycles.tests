// Reports of a run's first cycles.

import renamer { Config, Event, Report }
import ./cases { core_after, slow_division, wrong_branch }

fn report_after(cycles: Size, source: Str, config: Config = Config {}) -> Report {
  var core = core_after(0, source, config), events = List<Event>()
  for _ in 0..cycles { events.append(core.step()) }
  Report { program: core.program, events, stats: core.stats, values: [] }
}

test "a stalled core's listing has the instructions that are still in the window" {
  report = report_after(5, slow_division, Config { registers: 10 })
  expect report.listing().size == 9
  expect report.listing_table() == """
    #  at  as written     as renamed     renamed  finished  left  how
    0  @0  set r1, 9      set p1, 9            1         2     3  retired
    1  @1  div r2, r1, 2  div p2, p1, 2        1   not yet        still in the window
    2  @2  add r3, r3, 1  add p3, p0, 1        1         2        still in the window
    3  @3  add r3, r3, 1  add p4, p3, 1        1         3        still in the window
    4  @4  add r3, r3, 1  add p5, p4, 1        2         4        still in the window
    5  @5  add r3, r3, 1  add p6, p5, 1        2         5        still in the window
    6  @6  add r3, r3, 1  add p7, p6, 1        2   not yet        still in the window
    7  @7  add r3, r3, 1  add p8, p7, 1        2   not yet        still in the window
    8  @8  add r3, r3, 1  add p9, p8, 1        3   not yet        still in the window

    """
}

test "an instruction is still in the window until a walk reaches it" {
  report = report_after(6, wrong_branch, Config { width: 2, checkpoints: 0 })
  expect report.listing_table() == """
    #  at  as written     as renamed     renamed  finished  left  how
    0  @0  set r1, 7      set p1, 7            1         2     3  retired
    1  @1  move r2, r1    shares p1            1         1     3  retired
    2  @2  mul r1, r1, 6  mul p2, p1, 6        2         5     6  retired
    3  @3  bne r1, 0, @6  bne p2, 0, @6        2         6        still in the window
    4  @4  zero r2        shares p0            3         3        still in the window
    5  @5  add r3, r1, 1  add p3, p2, 1        3     never     6  undone
    6  @6  move r4, r2    shares p0            4         4     6  undone

    """
}

test "an unfinished instruction that a walk is going to undo reads 'not yet' until it leaves" {
  config = Config { width: 1, checkpoints: 0 }
  source = "mul r1, r0, 1; beq r1, 0, end; div r2, r1, 1; div r3, r1, 1; end:"
  expect report_after(5, source, config).listing_table().lines()[3..] == [
    "2  @2  div r2, r1, 1  div p2, p1, 1        3   not yet        still in the window",
    "3  @3  div r3, r1, 1  div p3, p1, 1        4     never     5  undone",
  ]
}
