expect Name.all.size == name_count

test "arithmetic wraps" {
  expect Operation.add.apply(Int.max_value(), 1) == Int.min_value()
  expect Operation.sub.apply(Int.min_value(), 1) == Int.max_value()
  expect Operation.mul.apply(1 << 62, 4) == 0
  expect Operation.xor.apply(0b110, 0b011) == 0b101
}

test "division rounds toward zero, and has an answer for every divisor" {
  expect Operation.div.apply(-7, 2) == -3 and Operation.rem.apply(-7, 2) == -1
  expect Operation.div.apply(7, 0) == -1 and Operation.rem.apply(7, 0) == 7
  expect Operation.div.apply(Int.min_value(), -1) == Int.min_value()
}

test "a quotient and a remainder make up the dividend" (left: Int, right: Int) {
  expect Operation.div.apply(left, right) *% right +% Operation.rem.apply(left, right) == left
}

test "comparisons are signed" {
  expect Condition.all.filter(condition => condition.holds(-1, 1)) == [:bne, :blt]
  expect Condition.all.filter(condition => condition.holds(1, 1)) == [:beq, :bge]
  expect Condition.all.filter(condition => condition.holds(1, -1)) == [:bne, :bge]
}

test "there are four ways to write zeroing" {
  expect Instruction.zero(:r1).zeroed_name() == :r1
  expect Instruction.set(:r1, 0).zeroed_name() == :r1
  expect Instruction.compute(each(:sub, :xor), :r1, :r2, :register(:r2)).zeroed_name() == :r1
}

test "their near misses aren't zeroing" {
  expect Instruction.set(:r1, 1).zeroed_name() is none
  expect Instruction.compute(:xor, :r1, :r1, :register(:r2)).zeroed_name() is none
  expect Instruction.compute(:add, :r1, :r2, :register(:r2)).zeroed_name() is none
}

expect "{Instruction.compute(:add, :r1, :r2, :number(-3))}" == "add r1, r2, -3"
expect "{Instruction.branch(:blt, :r1, :register(:r2), 4)}" == "blt r1, r2, @4"
