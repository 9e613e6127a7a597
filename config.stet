// The settings of a core, and their ranges.

import ./pool { RegisterCount }

pub type WindowSize = Size where it >= 1

// Without a limit, one cycle could go round an endless loop until the memory ran out. This one is
// several times the width of any real core.
pub type Width = Int where 1 <= it <= 64

pub data Config {
  // The number of hidden registers, including the one that always holds zero.
  registers: RegisterCount = 32,
  // The number of copies of the map that branches can hold at once.
  checkpoints: Size = 4,
  // The most instructions that can be renamed and not yet retired.
  window: WindowSize = 32,
  // The most instructions that are renamed, retired or undone in a cycle.
  width: Width = 4,
  // If this is false, moves and zeroing take a register and a cycle like any other instruction.
  eliminates: Bool = true,
}
