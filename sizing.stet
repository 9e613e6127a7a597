// Says why a core is too small for a program, and what size would do.

import ./isa { Address, Instruction, Name }
import ./pool { RegisterCount }

// The instruction at this address needs a register, and none will ever be free.
pub data TooFewRegisters {
  registers: RegisterCount,
  address: Address,
  instruction: Instruction,
  // The program fits in this many, whichever way its branches go. It may fit in fewer.
  enough: Int,
}

pub TooFewRegisters is Shown {
  fn text(self) -> Text {
    "{@registers} registers are too few: `{@instruction}` at @{@address} needs one for its result, "
      + "but p0 and the names hold them all. Ask for more: {@enough} are enough for this program"
  }
}

// That's p0, one for each name that the program writes, and one for the next result.
pub fn enough_registers(program: [Instruction]) -> Int {
  claim result == written_names(program).size + 2

  Name.all.count(name => program.any(instruction => instruction.written_name() == name)) + 2
}

// The claims about sizes are written in terms of these definitions, which are never compiled.

pub spec fn written_names(program: [Instruction]) -> [Name] {
  claim result.size <= 8
  claim every name: Name { result.has(name) == is_written(program, name) }

  Name.all.filter(name => is_written(program, name))
}

pub spec fn is_written(program: [Instruction], name: Name) -> Bool {
  any instruction in program { writes(instruction, name) }
}

pub spec fn writes(instruction: Instruction, name: Name) -> Bool {
  instruction is :set(written, _) | :zero(written) | :move(written, _) | :compute(_, written, _, _)
    and written == name
}
