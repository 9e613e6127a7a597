import renamer { Config }
import ./helpers { core_after, numbers, report_of, story }
import ./programs { collatz, copy_then_add, euclid, slow_division }

test "a run with no stall has no charges" {
  expect report_of(each("", copy_then_add), Config { registers: 12 }).charges.is_empty()
}

test "a stall is charged to the oldest instruction, and not to the one that has to wait" {
  config = Config { registers: 10 }
  expect numbers(report_of(slow_division, config).charges) == [(1, 12, 0), (5, 1, 0)]

  core = core_after(5, slow_division, config)
  expect numbers(core.charges()) == [(1, 3, 0)]
  expect core.charges_table() == """
    at  instruction    for a register  for the window
    @1  div r2, r1, 2               3               0

    """
}

test "the largest charge comes first, and ties go to the lower address" {
  expect report_of(slow_division, Config { window: 4 }).charges_table() == """
    at  instruction    for a register  for the window
    @1  div r2, r1, 2               0              12
    @0  set r1, 9                   0               1
    @5  add r3, r3, 1               0               1
    @6  add r3, r3, 1               0               1
    @7  add r3, r3, 1               0               1

    """
}

test "a loop's passes are charged to the same addresses" {
  report = report_of(euclid, Config { registers: 12, checkpoints: 2 })
  expect numbers(report.charges) == [(2, 26, 0), (6, 6, 0), (7, 2, 0)]
}

test "a core that keeps only its totals has the same charges as a report" {
  config = Config { registers: 12 }
  charges = report_of(collatz, config).charges
  expect numbers(charges) == [(5, 4609, 0), (11, 3426, 0), (3, 412, 0), (7, 7, 0)]

  core = core_after(100_000, collatz, config)
  expect core.is_done() and core.charges() == charges
}

test "with the window full and no register free, the stall is the window's" {
  source = "div r1, r0, 0; set r2, 1; zero r2; set r2, 2"
  report = report_of(source, Config { registers: 3, window: 3 })
  expect report.stats.cycles == 16 and numbers(report.charges) == [(0, 0, 13)]
  expect story(report.listing()[3]) == ("set p2, 2", 14, 15, 16, :retired)
  expect report.value_of(:r1) == -1 and report.value_of(:r2) == 2
}
