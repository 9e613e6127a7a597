// An out-of-order core that completes moves and zeroing by changing its register map.
//
//     report = renamer.run(renamer.assemble("set r1, 7\nmove r2, r1"))
//     Console.print(report.timeline())
//
// To watch a cycle at a time, or to run a long program without keeping its events, use a Core.

pub module

import ./assembler
import ./charges
import ./config
import ./counter { counter_is_full }
import ./events
import ./holders
import ./isa
import ./listing
import ./lives
import ./meaning { ends_after, state_after }
import ./pipeline
import ./pool
import ./renaming
import ./report
import ./sizing { written_names }
import ./stats

pub type Name = isa.Name
pub type Operation = isa.Operation
pub type Condition = isa.Condition
pub type Operand = isa.Operand
pub type Instruction = isa.Instruction
pub type AssemblyError = assembler.AssemblyError
pub type Mistake = assembler.Mistake
pub type FalseLineEnd = assembler.FalseLineEnd

pub type Config = config.Config
pub type RegisterCount = pool.RegisterCount
pub type WindowSize = config.WindowSize
pub type Width = config.Width
pub type Core = pipeline.Core
pub type TooFewRegisters = sizing.TooFewRegisters

pub type Report = report.Report
pub type TooLong = report.TooLong
pub type Stats = stats.Stats
pub type Event = events.Event
pub type Action = events.Action
pub type Hidden = pool.Hidden
pub type RegisterMap = renaming.RegisterMap
pub type Entry = renaming.Entry
pub type History = renaming.History
pub type Remap = renaming.Remap

pub type HeldRegister = holders.HeldRegister
pub type Holder = holders.Holder
pub type Hold = holders.Hold
pub type Role = renaming.Role
pub type NoSuchRegister = holders.NoSuchRegister
pub type Row = listing.Row
pub type Departure = listing.Departure
pub type Exit = listing.Exit
pub type Life = lives.Life
pub type Computed = lives.Computed
pub type Freed = lives.Freed
pub type Cause = lives.Cause
pub type Charge = charges.Charge

const default_max_events = 1_000_000

// Reads a program from assembly text, which README.md describes.
pub fn assemble(source: Str) -> List<Instruction> fails AssemblyError {
  claim never panics

  assembler.assemble(source)
}

// Runs a program to its end, and returns all that happened. Every event is kept, so max_events is
// what stops an endless loop from filling the memory.
pub fn run(
  program: [Instruction],
  config: Config = Config {},
  max_events: Size = default_max_events,
) -> Report fails TooLong | TooFewRegisters {
  claim never panics except [counter_is_full]

  // On any core, the program gives the answers that it would if it ran one instruction at a time.
  claim if succeeds {
    ends_after(program, result.stats.retired) and every name: Name {
      result.value_of(name) == state_after(program, result.stats.retired).value_of(name)
    }
  }

  // Two more registers than the names that a program writes are enough, so 10 always are.
  claim if fails TooFewRegisters(refusal) {
    config.registers < refusal.enough <= 10 and refusal.enough == written_names(program).size + 2
  }

  report.record(program, config, max_events)
}

// Returns all that has happened in a core's cycles so far, whether or not it's done or was refused.
// A core keeps no events, so this runs those cycles again on a new one.
pub fn report_so_far(core: Core, max_events: Size = default_max_events) -> Report fails TooLong {
  claim if succeeds { result.program == core.program }

  report.record_again(core, max_events)
}
