// A core that keeps no events needs memory for its window, however long it runs.

import random
import renamer { Config, Core }
import tasks

// Runs an endless loop for a million cycles, and stops the test if that takes more than 2 KB for
// each place in the window.
fn expect_bounded_memory(body: Str, checkpoints: Size) {
  config = Config { registers: 2048, checkpoints, window: 2048, width: 8 }
  program = renamer.assemble("top:\n{body}jump top")
  tasks.isolated(limits: tasks.Limits { memory: config.window * 2048 }, () => {
    var core = Core(program, config)
    core.run(1_000_000)
    expect core.stats.cycles == 1_000_000
  })
}

test "a loop whose results all come due at once doesn't fill the memory" {
  expect_bounded_memory("div r1, r1, 1\n".repeat(100) + "add r2, r1, 1\n".repeat(1500), 4)
}

// A stretch of one of these fills the window with one kind of work.
const fillers: List<Text> = [
  "div r1, r1, 1",  // These finish one at a time.
  "mul r1, r1, 3",
  "add r2, r1, 1",  // These finish together.
  "rem r3, r1, 7",
  "bne r1, 0, @99999",
  "move r4, r1",
  "zero r2",
]

test "no loop fills the memory, whatever it keeps in the window or throws away" {
  set_time_limit(120s)

  var rng = random.new(each(0..30)), body = ""
  for stretch in 0..2 + rng.below(5) {
    // This branch is taken, against the guess, so it puts the stretch on a wrong path.
    if rng.below(4) == 0 { body.add("beq r1, r1, after_{stretch}\n") }
    body.add("{fillers[rng.below(fillers.size)]}\n".repeat(1 + rng.below(1200)))
    body.add("after_{stretch}:\n")
  }

  expect_bounded_memory(body, rng.below(3))
}
