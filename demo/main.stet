// Shows one short program cycle by cycle, explains another's stall, and then runs a loop on cores
// with more or less of each thing.

import renamer { Config, Core }
import unicode

const short_program = """
        set r1, 7
        move r2, r1       # r1 and r2 share a register.
        mul r1, r1, 6     # r1 gets a new one, and r2 keeps the 7.
        bne r1, 0, end    # The core guesses that this isn't taken.
        zero r2           # So it starts on these, and has to take them back.
        add r3, r1, 1
  end:  move r4, r2
  """

const stalling_program = "set r1, 9\ndiv r2, r1, 2\n" + "add r3, r3, 1\n".repeat(10)

fn explain_stall() {
  program = renamer.assemble(stalling_program)
  config = Config { registers: 10 }
  report = renamer.run(program, config)
  var core = Core(program, config)
  core.run(5)

  Console.print("With 10 registers, a division and then ten additions stall. Why?\n")
  Console.print("The charges say that the core was waiting for the division:")
  Console.print(report.charges_table())
  Console.print("After cycle 5, additions that can't retire before it hold most of the registers:")
  Console.print(core.holders_table())
  Console.print(
    "They finish early, but leave only when the division does, and #9 waits until then:"
  )
  Console.print(report.listing_table())
  Console.print("In cycle 15, #3 retires and frees p3, which #9 takes:")
  Console.print(report.lives_table())
}

// Adds up the steps that 1 to 30 take to reach 1 in the Collatz sequence. The total is left in r0.
const collatz = """
        set r7, 30
  next: move r1, r7
        zero r6
  step: beq r1, 1, done
        add r6, r6, 1
        rem r2, r1, 2
        move r3, r1
        beq r2, 0, even
        mul r4, r3, 3
        add r1, r4, 1
        jump step
  even: div r1, r3, 2
        jump step
  done: add r0, r0, r6
        sub r7, r7, 1
        bne r7, 0, next
  """

const cores: List<(Text, Config)> = [
  ("the default", Config {}),
  ("no elimination", Config { eliminates: false }),
  ("1 checkpoint", Config { checkpoints: 1 }),
  ("no checkpoints", Config { checkpoints: 0 }),
  ("12 registers", Config { registers: 12 }),
  ("12, no elimination", Config { registers: 12, eliminates: false }),
]

fn comparison() -> Text {
  program = renamer.assemble(collatz)
  var rows: List<List<Text>> = [
    ["core", "answer", "cycles", "eliminated", "register stalls", "restores", "walks"],
  ]

  for (label, config) in cores {
    report = renamer.run(program, config)
    stats = report.stats
    rows.push([
      label,
      "{report.value_of(:r0)}",
      "{stats.cycles}",
      "{stats.moves_eliminated + stats.zeroings_eliminated}",
      "{stats.register_stalls}",
      "{stats.restores}",
      "{stats.walks}",
    ])
  }

  unicode.format_table(rows, [:left, :right, :right, :right, :right, :right, :right])
}

fn main() {
  program = renamer.assemble(short_program)
  Console.print("{short_program}\n")
  for checkpoints in [1, 0] {
    report = renamer.run(program, Config { checkpoints, width: 2 })
    Console.print("Two wide, with {checkpoints.with_noun("checkpoint")}:\n{report.timeline()}")
  }

  explain_stall()
  Console.print("A Collatz loop on six cores:\n{comparison()}")
}
