// A core that keeps no events needs memory for its window, however long it runs.

import renamer { Config, Core }
import tasks

// Runs an endless loop for a million cycles, and stops the test if that takes more than 2 KB for
// each place in the window.
fn expect_bounded_memory(body: Str, checkpoints: Size) {
  config = Config { registers: 2048, checkpoints, window: 2048, width: 8 }
  program = renamer.assemble("top:\n{body}jump top")
  tasks.isolated(limits: tasks.Limits { memory: config.window * 2048 }, () => {
    var core = Core(program, config)
    core.run(1_000_000)
    expect core.stats.cycles == 1_000_000
  })
}

test "a loop whose results all come due at once doesn't fill the memory" {
  expect_bounded_memory("div r1, r1, 1\n".repeat(100) + "add r2, r1, 1\n".repeat(1500), 4)
}
