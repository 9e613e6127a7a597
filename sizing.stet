// Says why a core is too small for a program, and what size would do.

import ./isa { Address, Instruction, Name }
import ./pool { RegisterCount }

// The instruction at this address needs a register, and none will ever be free.
pub data TooFewRegisters {
  registers: RegisterCount,
  address: Address,
  instruction: Instruction,
  // The program fits in this many, whichever way its branches go. It may fit in fewer.
  enough: Int,
}

pub TooFewRegisters is Shown {
  fn text(self) -> Text {
    "{@registers} registers are too few: `{@instruction}` at @{@address} needs one for its result, "
      + "but p0 and the names hold them all. Ask for more: {@enough} are enough for this program"
  }
}

// That's p0, one for each name that the program writes, and one for the next result.
pub fn enough_registers(program: [Instruction]) -> Int {
  Name.all.count(name => program.any(instruction => instruction.written_name() == name)) + 2
}
