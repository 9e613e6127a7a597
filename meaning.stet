// What a program means: its instructions run one at a time, with no renaming and no guessing. The
// core's claims are measured against this, and none of it is compiled.

import ./isa { Condition, Instruction, Name, Operand, Operation, name_count }

// What each name holds, indexed by Int(name). It isn't a spec type, so its numbers have 64 bits.
pub data Values { all: [Int; name_count] }

// The address is that of the next instruction to run.
pub spec data State { address: Int, values: Values }

// The state after a program's first instructions. One that has ended stays as it is.
pub spec fn state_after(program: [Instruction], count: Int) -> State {
  if count <= 0 {
    return State { address: 0, values: Values { all: [0; name_count] } }
  }

  state = state_after(program, count - 1)
  if 0 <= state.address < program.size { state.after(program[state.address]) } else { state }
}

// Whether a program ends after just this many instructions.
pub spec fn ends_after(program: [Instruction], count: Int) -> Bool {
  state_after(program, count).address >= program.size
    and (count == 0 or state_after(program, count - 1).address < program.size)
}

pub spec fn State.after(self, instruction: Instruction) -> State {
  match instruction {
    :set(name, number) => @writing(name, number)
    :zero(name) => @writing(name, 0)
    :move(name, source) => @writing(name, @value_of(source))
    :compute(operation, name, left, right) =>
      @writing(name, operation.apply(@value_of(left), @operand(right)))
    :branch(condition, left, right, target) => {
      is_taken = condition.holds(@value_of(left), @operand(right))
      State { ..self, address: if is_taken { target } else { @address + 1 } }
    }
    :jump(target) => State { ..self, address: target }
  }
}

pub spec fn State.value_of(self, name: Name) -> Int { @values.all[Int(name)] }

spec fn State.operand(self, operand: Operand) -> Int {
  match operand {
    :register(name) => @value_of(name)
    :number(number) => number
  }
}

spec fn State.writing(self, name: Name, value: Int) -> State {
  var values = @values
  values.all[Int(name)] = value
  State { address: @address + 1, values }
}
