// The invented instruction set: eight named registers of 64 bits, and no memory.

pub type Name = r0 | r1 | r2 | r3 | r4 | r5 | r6 | r7

pub const name_count = 8

// The latency is the number of cycles that an operation takes once its inputs are ready.
pub table Operation | latency: Size {
  add               | 1
  sub               | 1
  mul               | 3
  div               | 12
  rem               | 12
  xor               | 1
}

// No instruction takes longer to run than a division.
pub const longest_latency = Operation.div.latency

pub type Condition = beq | bne | blt | bge

pub type Operand = register(Name) | number(Int)

// An instruction's position in its program. Any address past the last one ends the program.
pub type Address = Size

// The name that an instruction writes comes first, as it does in assembly text.
pub type Instruction =
  | set(Name, Int)
  | zero(Name)
  | move(Name, Name)
  | compute(Operation, Name, Name, Operand)
  | branch(Condition, Name, Operand, Address)
  | jump(Address)

// Arithmetic wraps and division can't trap, as on RISC-V. That matters here, since the core runs
// instructions after a wrong branch on values that the program never meant them to see.
pub fn Operation.apply(self, left: Int, right: Int) -> Int {
  match self {
    :add => left +% right
    :sub => left -% right
    :mul => left *% right
    :div => if right == 0 { -1 } else if right == -1 { 0 -% left } else { left / right }
    :rem => if right == 0 { left } else if right == -1 { 0 } else { left % right }
    :xor => left ^ right
  }
}

// The core and meaning.stet both use apply, so it's checked here against exact arithmetic.
pub proof fn arithmetic_wraps(left: Int, right: Int) {
  claim (Operation.add.apply(left, right) - (left + right)) % (1 << 64) == 0
  claim (Operation.sub.apply(left, right) - (left - right)) % (1 << 64) == 0
  claim (Operation.mul.apply(left, right) - left * right) % (1 << 64) == 0
}

pub proof fn division_rounds_toward_zero(left: Int, right: Int) {
  spec quotient = Operation.div.apply(left, right)
  spec remainder = Operation.rem.apply(left, right)
  claim if right == 0 {
    quotient == -1 and remainder == left
  } else if left == Int.min_value() and right == -1 {
    quotient == left and remainder == 0
  } else {
    quotient * right + remainder == left
      and max(remainder, -remainder) < max(right, -right)
      and (remainder == 0 or (remainder < 0) == (left < 0))
  }
}

pub proof fn xor_marks_the_bits_that_differ(left: Int, right: Int) {
  claim every bit in 0..64 {
    has_bit(Operation.xor.apply(left, right), bit) == (has_bit(left, bit) != has_bit(right, bit))
  } by bits
}

spec fn has_bit(number: Int, bit: Int) -> Bool { (number >> bit) & 1 == 1 }

pub fn Condition.holds(self, left: Int, right: Int) -> Bool {
  match self {
    :beq => left == right
    :bne => left != right
    :blt => left < right
    :bge => left >= right
  }
}

// They both use holds too. The difference here is exact, so it can't wrap as a subtraction would.
pub proof fn comparisons_are_signed(left: Int, right: Int) {
  spec difference = left - right
  claim Condition.beq.holds(left, right) == (difference == 0)
  claim Condition.blt.holds(left, right) == (difference < 0)
  claim Condition.bne.holds(left, right) != Condition.beq.holds(left, right)
  claim Condition.bge.holds(left, right) != Condition.blt.holds(left, right)
}

pub fn Instruction.written_name(self) -> Name? {
  match self {
    :set(name, _) | :zero(name) | :move(name, _) | :compute(_, name, _, _) => name
    :branch(_, _, _, _) | :jump(_) => none
  }
}

// Returns the name that this sets to zero, if its text alone shows that it does.
pub fn Instruction.zeroed_name(self) -> Name? {
  match self {
    :zero(name) | :set(name, 0) => name
    :compute(:sub | :xor, name, left, :register(right)) if left == right => name
    else => none
  }
}

pub Operand is Shown {
  fn text(self) -> Text {
    match self {
      :register(name) => name.name
      :number(number) => "{number}"
    }
  }
}

pub Instruction is Shown {
  fn text(self) -> Text {
    match self {
      :set(name, number) => "set {name.name}, {number}"
      :zero(name) => "zero {name.name}"
      :move(name, source) => "move {name.name}, {source.name}"
      :compute(operation, name, left, right) => "{operation.name} {name.name}, {left.name}, {right}"
      :branch(condition, left, right, target) => "{condition.name} {left.name}, {right}, @{target}"
      :jump(target) => "jump @{target}"
    }
  }
}
