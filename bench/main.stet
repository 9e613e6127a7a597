// Times a million cycles of a loop with unpredictable branches, on cores of several sizes.

import renamer { Config, Core }

const source = """
        set r1, 1
  top:  mul r1, r1, 6364136223846793005
        add r1, r1, 1442695040888963407
        move r2, r1
        xor r3, r3, r3
        blt r2, 0, skip
        add r4, r4, r2
        move r5, r4
  skip: add r6, r6, 1
        rem r7, r6, 7
        bne r7, 9, top
  """

const cores: List<(Text, Config)> = [
  ("default", Config {}),
  ("narrow", Config { registers: 10, checkpoints: 0, window: 4, width: 1 }),
  ("walking", Config { checkpoints: 0 }),
  ("large", Config { registers: 512, checkpoints: 64, window: 512, width: 8 }),
  ("largest", Config { registers: 1 << 16, checkpoints: 1 << 16, window: 1 << 20, width: 64 }),
]

fn main() {
  program = renamer.assemble(source)
  for (label, config) in cores {
    var core = Core(program, config)
    start = Clock.monotonic()
    core.run(1_000_000)
    elapsed = Clock.monotonic() - start
    nanoseconds = elapsed.float_seconds() * 1e9 / F64(core.stats.renamed)
    Console.print(
      "{label}: {core.stats.renamed} renamed in {elapsed}, {nanoseconds.to_fixed(1)} ns each"
    )
  }
}
