// Exercises that are small enough to work by hand. Each follows one run through several views.

import renamer { Cause, Config, Departure, Exit, Freed, NoSuchRegister, Report }
import ./helpers { core_after, numbers, report_of, story }

fn stalled_cycles(report: Report) -> List<Int> {
  report.events.filter(event => event.action is :out_of_registers).map(event => event.cycle)
}

test "with 3 registers, one name's results take turns in p1 and p2" {
  source = "set r1, 5; add r1, r1, 1; add r1, r1, 1"
  config = Config { registers: 3 }
  report = report_of(source, config)
  expect report.stats.cycles == 6 and report.value_of(:r1) == 7
  expect stalled_cycles(report) == [1, 2, 3]
  expect report.listing().map(story) == [
    ("set p1, 5", 1, 2, 3, :retired),
    ("add p2, p1, 1", 1, 3, 4, :retired),
    ("add p1, p2, 1", 4, 5, 6, :retired),
  ]
  expect numbers(report.charges) == [(0, 2, 0), (1, 1, 0)]

  core = core_after(2, source, config)
  expect core.counts() == [9, 3, 2]
  expect core.holders(3) fails NoSuchRegister { register: 3 }
}

test "with 4 registers, eliminating a move saves three stalls" {
  source = "set r1, 7; move r2, r1; add r1, r1, 1; add r2, r2, r1"
  config = Config { registers: 4 }
  report = report_of(source, config)
  expect report.stats.cycles == 5 and report.charges.is_empty()
  expect report.value_of(:r1) == 8 and report.value_of(:r2) == 15
  expect core_after(1, source, config).counts() == [9, 6, 3, 2]

  plain = report_of(source, Config { ..config, eliminates: false })
  expect plain.values == report.values
  expect plain.stats.cycles == 6 and plain.stats.register_stalls == 3
  expect story(plain.listing()[3]) == ("add p1, p2, p3", 4, 5, 6, :retired)
}

test "with 4 registers, five instructions show a stall behind a division" {
  source = "set r1, 9; div r1, r1, 2;" + "add r2, r2, 1;".repeat(3)
  report = report_of(source, Config { registers: 4 })
  expect report.stats.cycles == 19 and report.value_of(:r1) == 4 and report.value_of(:r2) == 3
  expect numbers(report.charges) == [(1, 12, 0), (0, 2, 0), (3, 2, 0)]

  lives = report.lives()
  expect lives.map(life => life.register) == [1, 2, 3, 1, 3]
  expect lives[0].freed == Freed { cycle: 15, id: 1, cause: :retirement }
  expect lives[3].taken_by == 3 and lives[3].taken_at == 15
}

const wrong_path_takes_the_last = "set r1, 7; mul r1, r1, 6; bne r1, 0, end;"
  + "add r2, r1, 1; add r2, r2, 1; add r2, r2, 1; end: move r2, r1"

// Checks all that's the same for either kind of recovery, and returns the report.
fn recovered(config: Config, exit: Exit, cause: Cause, freed_by: Size) -> Report {
  core = core_after(8, wrong_path_takes_the_last, config)
  expect core.is_done() and core.stats.cycles == 8
  expect core.register_of(:r1) == 2 and core.register_of(:r2) == 2 and core.value_of(:r2) == 42

  report = report_of(wrong_path_takes_the_last, config)
  row = report.listing()[3]
  expect row.as_renamed() == "add p3, p2, 1" and row.departure == Departure { cycle: 6, exit }

  life = report.lives()[2]
  expect life.register == 3 and life.freed == Freed { cycle: 6, id: freed_by, cause }
  report
}

test "with 4 registers, a restore frees what a wrong path took" {
  report = recovered(Config { registers: 4 }, :dropped, :restore, freed_by: 2)
  expect stalled_cycles(report) == [2, 3, 4, 5]
}

test "with 4 registers, a walk frees what a wrong path took" {
  report = recovered(Config { registers: 4, width: 1, checkpoints: 0 }, :undone, :undo, freed_by: 3)
  expect stalled_cycles(report) == [5]
}

test "Euclid's loop is as fast with 5 registers as with 9" {
  source =
    "set r1, 1071; set r2, 462; loop: rem r3, r1, r2; move r1, r2; move r2, r3;" + "bne r2, 0, loop"

  for (registers, discarded, lives, stalls) in [(5, 4, 6, 34), (9, 20, 10, 30)] {
    report = report_of(source, Config { registers })
    expect report.stats.cycles == 40 and report.value_of(:r1) == 21
    expect report.stats.retired == 14 and report.stats.discarded == discarded
    expect report.lives().size == lives and report.stats.register_stalls == stalls
    if registers == 5 { expect numbers(report.charges) == [(2, 34, 0)] }

    core = core_after(100, source, Config { registers })
    expect core.is_done() and core.stats == report.stats and core.charges() == report.charges
  }
}

test "an empty program is done at once on the smallest core" {
  core = core_after(0, "", Config { registers: 3 })
  expect core.is_done() and core.counts() == [9, 0, 0]
}
