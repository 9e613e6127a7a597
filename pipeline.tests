import ./assembler { assemble }
import ./renaming { Remap }
import ./tests/helpers { core_after }

fn finished(source: Str, config: Config = Config {}) -> Core {
  core = core_after(10_000, source, config)
  expect core.is_done()
  core
}

test "an empty program takes no cycles" { expect finished("").stats == Stats {} }

test "an instruction is renamed, runs for its latency and then retires" {
  expect finished("set r1, 6").stats.cycles == 3
  expect finished("set r1, 6; mul r2, r1, r1").stats.cycles == 6
  expect finished("set r1, 6; mul r2, r1, r1; div r3, r2, 4").stats.cycles == 18
}

test "instructions that only reuse a name don't wait for each other" {
  expect finished("div r1, r0, 1; div r1, r0, 2; div r1, r0, 3").stats.cycles == 14
}

test "a chain of moves adds no time and takes no register" {
  source = "mul r1, r0, 2; move r2, r1; move r3, r2; add r4, r3, 1"
  core = finished(source)
  expect core.stats.cycles == 6 and core.stats.moves_eliminated == 2
  expect core.renamer.map == [0, 1, 1, 1, 2, 0, 0, 0]

  plain = finished(source, Config { eliminates: false })
  expect plain.stats.cycles == 8 and plain.stats.moves_eliminated == 0
  expect plain.renamer.map == [0, 1, 2, 3, 4, 0, 0, 0]
}

test "zeroing doesn't wait for the value that it seems to read" {
  var core = Core(assemble("div r1, r0, 0\nxor r1, r1, r1\nadd r2, r1, 5"))
  core.run(1)
  expect core.value_of(:r1) == 0 and core.value_of(:r2) is none
  core.run(1)
  expect core.value_of(:r2) == 5
  core.run(100)
  expect core.stats.zeroings_eliminated == 1
}

test "overwriting one of two names that share a value leaves the other" {
  overwrite = each("set r1, 9", "zero r1", "add r1, r1, r2", "move r1, r3")
  expect finished("set r1, 7; move r2, r1; {overwrite}").value_of(:r2) == 7
}

test "results stall when the registers run out, and copies don't" {
  small = Config { registers: 10 }
  slow = "div r1, r0, 1;"

  // The tenth result is reached in cycle 3, and the first register comes free in cycle 14.
  expect finished(slow + "set r1, 1;".repeat(9), small).stats.register_stalls == 11
  expect finished(slow + "move r2, r1;".repeat(9), small).stats.register_stalls == 0
}

test "a full window is a different stall" {
  stats = finished("div r1, r0, 1; zero r2; zero r3", Config { window: 2 }).stats
  expect stats.window_stalls == 13 and stats.register_stalls == 0
}

test "a core of 10 registers runs on when every name has a register of its own" {
  fill = Name.all.map(name => "set {name.name}, 1;").join("")
  core = finished(fill + "add r1, r1, r2;".repeat(20), Config { registers: 10 })
  expect core.value_of(:r1) == 21
}

const fibonacci = """
        set r2, 1
        set r7, 20
  top:  beq r7, 0, end
        add r3, r1, r2
        move r1, r2
        move r2, r3
        sub r7, r7, 1
        jump top
  end:
  """

test "a loop computes the twentieth Fibonacci number" {
  core = finished(fibonacci, Config { registers: each(10, 32), width: each(1, 4) })
  expect core.value_of(:r1) == 6765
  expect core.stats.retired == 123 and core.stats.moves_eliminated == 40
}

// The branch is taken, against the guess, but that isn't known until the division has finished.
const late_branch = "set r1, 7; move r2, r1; div r3, r1, 1; bne r3, 0, end;"

test "a checkpoint undoes a wrong path in one cycle, and a walk takes longer" {
  source = late_branch + "zero r1; set r2, 1; move r4, r2;".repeat(4) + "end: add r5, r1, r2"
  saving = finished(source, Config { checkpoints: 1 })
  expect saving.stats.restores == 1 and saving.stats.walks == 0 and saving.stats.cycles == 18

  walking = finished(source, Config { checkpoints: 0 })
  expect walking.stats.restores == 0 and walking.stats.walks == 1
  expect walking.stats.walk_cycles == 4 and walking.stats.cycles == 21

  for core in [saving, walking] {
    expect core.renamer.map[..5] == [0, 1, 1, 2, 0] and core.value_of(:r5) == 14
    expect core.stats.discarded == 13  // The wrong path runs on through the last add.
    expect core.stats.moves_eliminated == 1 and core.stats.zeroings_eliminated == 0
  }
}

test "an older wrong branch takes over from a walk that has begun" {
  // The second branch is found wrong three cycles before the first.
  core = finished(
    "div r1, r0, 0; add r2, r1, 0; add r2, r2, 0; add r2, r2, 0; bne r2, 0, end; bne r1, 0, other;"
      + "set r3, 1;".repeat(20)
      + "other: set r4, 1; end:",
    Config { checkpoints: each(0, 1), width: 1 },
  )

  expect core.stats.restores == core.config.checkpoints
  expect core.stats.restores + core.stats.walks == 2
  expect core.renamer.map == [0, 1, 4, 0, 0, 0, 0, 0] and core.renamer.pool.free.size == 29
}

test "a result that was canceled never has a value, even while the walk has yet to reach it" {
  var core = Core(
    assemble("div r1, r0, 1\nbeq r1, 0, @99\nmul r2, r1, 1" + "\nzero r3".repeat(9)),
    Config { checkpoints: 0, width: 1 },
  )

  core.run(4)
  expect core.register_of(:r2) != 0
  while core.register_of(:r2) != 0 {
    expect core.value_of(:r2) is none
    core.run(1)
  }
}

fn Core.all_events(edit self) -> List<Event> {
  var events = List<Event>()
  while not @is_done() { events.append(@step()) }
  events
}

test "events follow a shared register from its allocation to its release" {
  var core = Core(assemble("set r1, 7\nmove r2, r1\nzero r1\nzero r2"))
  events = core.all_events()
  expect events.map(event => (event.cycle, event.id, event.action)) == [
    (1, 0, :renamed(remapping(:r1, 0, 1))),
    (1, 1, :eliminated(remapping(:r2, 0, 1))),
    (1, 2, :eliminated(remapping(:r1, 1, 0))),
    (1, 3, :eliminated(remapping(:r2, 1, 0))),
    (2, 0, :computed(1, 7)),
    (3, 0, :retired(7)),
    (3, 1, :retired(7)),
    (3, 2, :retired(0)),
    (3, 3, :retired(0)),
  ]

  expect events[1].map == [0, 1, 1, 0, 0, 0, 0, 0] and events[1].free_count == 30
  expect events[..8].all(event => event.freed.is_empty()) and events[8].freed == [1]
  expect core.step().is_empty() and core.stats.cycles == 3
}

fn remapping(name: Name, from: Hidden, to: Hidden) -> Entry {
  Entry { left: none, right: none, history: :remap(Remap { name, from, to }) }
}

test "a walk reports each instruction that it undoes, youngest first" {
  var core = Core(assemble("beq r0, 0, @3\nset r1, 1\nset r1, 2"), Config { checkpoints: 0 })
  _ = core.step()
  expect core.step().map(event => (event.id, event.action, event.map[1], event.freed))
    == [(0, :began_walk(2), 2, []), (2, :undone, 1, [2]), (1, :undone, 0, [1])]
}

test "a program that never ends runs for the cycles that it's given" {
  var core = Core([:jump(0)])
  core.run(50)
  expect not core.is_done() and core.stats.cycles == 50
}
