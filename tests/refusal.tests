// A core refuses the programs that can't fit in it, and no others.

import renamer { Config, Name, TooFewRegisters }
import ./helpers { core_after, report_of }
import ./programs { sum_of_two }

const three = Config { registers: 3 }

const sum_refused = TooFewRegisters {
  registers: 3,
  address: 2,
  instruction: :compute(:add, :r3, :r1, :register(:r2)),
  enough: 5,
}

test "a program that can't fit is refused, in words that say what to do" {
  expect report_of(sum_of_two, three) fails TooFewRegisters(refusal) and refusal == sum_refused
  expect "{sum_refused}"
    == "3 registers are too few: `add r3, r1, r2` at @2 needs one for its result, "
      + "but p0 and the names hold them all. Ask for more: 5 are enough for this program"

  expect report_of(sum_of_two, Config { registers: each(4, 5) }).value_of(:r3) == 3
}

test "stepping gives every event up to the refusal, which changes nothing" {
  var core = core_after(2, sum_of_two, three)
  expect core.step().map(event => event.action) == [:retired(1), :retired(2)]

  stats = core.stats
  for _ in 0..2 {
    expect core.step() fails refusal and refusal == sum_refused
    expect core.run(100) fails again and again == sum_refused
    expect core.stats == stats and not core.is_done()
  }

  expect stats.cycles == 3 and stats.register_stalls == 2
  expect core.charges().map(charge => (charge.address, charge.total())) == [(0, 2)]
  expect core.holders(1) == [:name(:r1)] and core.holders(2) == [:name(:r2)]
}

test "a core that keeps only its totals is refused in the same place" {
  var core = core_after(0, sum_of_two, three)
  expect core.run(Size.largest()) fails refusal and refusal == sum_refused
  expect core.stats == core_after(3, sum_of_two, three).stats
}

test "a result needs a free register even if it replaces its name's value" {
  expect report_of("set r1, 1; set r2, 2; set r2, 3", three) fails TooFewRegisters {
    address: 2,
    enough: 4,
    ..,
  }
}

test "a full core still runs whatever takes no register" {
  source = "set r1, 1; set r2, 2; move r3, r2; blt r1, r2, on; on: jump last; last: zero r4"
  expect report_of(source, three).values == [0, 1, 2, 2, 0, 0, 0, 0]
}

test "a zeroing or a move makes room, but only if it's eliminated" {
  source = "set r1, 1; set r2, 2; {each("zero r1", "move r1, r2")}; add r3, r2, 1"
  expect report_of(source, three).value_of(:r3) == 3
  expect report_of(source, Config { ..three, eliminates: false }) fails TooFewRegisters {
    address: 2,
    ..,
  }
}

test "a wrong path that wouldn't fit only stalls" {
  source = "set r1, 1; div r2, r1, 1; bne r2, 0, end; set r3, 3; end:"
  report = report_of(source, Config { ..three, checkpoints: each(0, 1) })
  expect report.stats.retired == 3 and report.stats.register_stalls == 14
}

test "a refusal waits for a walk to end, even after its branch has retired" {
  source = "set r1, 1; div r2, r1, 1; bne r2, 0, end;" + "zero r1;".repeat(8) + "end: set r3, 3"
  var core = core_after(0, source, Config { ..three, checkpoints: 0, width: 1 })
  expect core.run(100) fails TooFewRegisters { address: 11, .. }
  expect core.stats.retired == 3 and core.counts() == [7, 1, 1]
}

test "each size below 10 can be too small" {
  registers = each(3..10)
  source = Name.all.map(name => "set {name.name}, 1;").join("") + "set r0, 2"
  expect report_of(source, Config { registers }) fails TooFewRegisters(refusal)
    and refusal.address == registers - 1
    and refusal.enough == 10
}
