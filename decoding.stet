// Works out what the core does with an instruction, as far as its text alone shows that.

import ./isa { Address, Instruction, Name, Operand }
import ./renaming { Request }

// How the core deals with an instruction. Only the first needs an execution unit.
pub type Handling = execute | eliminate_move | eliminate_zeroing | follow_jump

// What can be worked out about an instruction before the program runs.
pub data Decoded { request: Request, handling: Handling, latency: Size = 1 }

pub fn decode(instruction: Instruction, eliminates: Bool) -> Decoded {
  if eliminates and instruction.zeroed_name() is some(name) {
    return Decoded {
      request: Request { effect: :write(name, :zero) },
      handling: :eliminate_zeroing,
    }
  }

  match instruction {
    :move(name, source) if eliminates => Decoded {
      request: Request { effect: :write(name, :shared_with(source)) },
      handling: :eliminate_move,
    }
    :move(name, source) => Decoded {
      request: Request { effect: :write(name, :fresh), left: source },
      handling: :execute,
    }
    :set(name, _) | :zero(name) => Decoded {
      request: Request { effect: :write(name, :fresh) },
      handling: :execute,
    }
    :compute(operation, name, left, right) => Decoded {
      request: Request { effect: :write(name, :fresh), left, right: name_in(right) },
      handling: :execute,
      latency: operation.latency,
    }
    :branch(_, left, right, _) => Decoded {
      request: Request { effect: :branch, left, right: name_in(right) },
      handling: :execute,
    }
    :jump(_) => Decoded { request: Request { effect: :nothing }, handling: :follow_jump }
  }
}

fn name_in(operand: Operand) -> Name? {
  if operand is :register(name) { name } else { none }
}

// A branch that goes backward is probably a loop's.
pub fn is_guessed_taken(address: Address, target: Address) -> Bool { target <= address }

// Returns the address that renaming goes on from, after the instruction at this one.
pub fn guess_next_address(instruction: Instruction, address: Address) -> Address {
  match instruction {
    :jump(target) => target
    :branch(_, _, _, target) if is_guessed_taken(address, target) => target
    else => address + 1
  }
}
