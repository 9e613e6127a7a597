import renamer { Config, HeldRegister, Hold, Holder, NoSuchRegister, Role }
import ./helpers { core_after }
import ./programs { copy_then_add, euclid, wrong_branch }

// Until a branch is taken, an instruction's number is the same as its address.
fn by(id: Size, role: Role) -> Holder {
  :instruction(Hold { id, address: id, role, awaits_undo: false })
}

test "the table has each register that isn't free, with a holder for each reference" {
  expect core_after(1, copy_then_add, Config { registers: 12 }).holders_table() == """
    register     value  count  holders
    p0               0      9  permanent, r0, r3, r4, r5, r6, r7
                               #0 @0 displaced
                               #1 @1 displaced
    p1        none yet      5  r2
                               #0 @0 result
                               #1 @1 result
                               #2 @2 first input, displaced
    p2        none yet      2  r1
                               #2 @2 result

    """
}

test "a free register has no holders, and one that the core lacks is refused" {
  core = core_after(1, copy_then_add, Config { registers: 12 })
  expect core.holders(3).is_empty() and core.holders(11).is_empty()

  lacking = each(12, -1, 1 << 16, Int.min_value(), Int.max_value())
  expect core.holders(lacking) fails NoSuchRegister { .. }
  _ = core.holders(lacking) catch error {
    expect "{error}" == "the core has no register p{lacking}"
  }
}

test "a move that isn't eliminated holds its source as an input" {
  core = core_after(1, copy_then_add, Config { registers: 12, eliminates: false })
  expect core.holders(1)
    == [by(0, :result), by(1, :first_input), by(2, :first_input), by(2, :displaced)]
}

test "a checkpoint holds a register once for each name" {
  core = core_after(2, wrong_branch, Config { width: 2, checkpoints: 1 })
  expect core.holders(0).size == 15
  expect core.holders(1) == [
    :name(:r2),
    by(0, :result),
    by(1, :result),
    by(2, :first_input),
    by(2, :displaced),
    by(3, :checkpoint(:r2)),
  ]

  expect core.holders_table().contains("#3 @3 first input, r1 in checkpoint\n")
}

test "an instruction that a walk has yet to undo still holds its registers" {
  core = core_after(6, wrong_branch, Config { width: 2, checkpoints: 0 })
  hold = Hold { id: 4, address: 4, role: :displaced, awaits_undo: true }
  expect core.held_registers()[1]
    == HeldRegister { register: 1, value: 7, count: 1, holders: [:instruction(hold)] }

  expect core.holders_table()
    .contains("p1            7      1  #4 @4 displaced (yet to be undone)\n")
}

test "an instruction that reads a register twice is two of its holders" {
  core = core_after(2, euclid, Config { registers: 12, checkpoints: 2 })
  expect core.holders(3).filter(holder => holder is :instruction(hold) and hold.id == 6)
    == [by(6, :first_input), by(6, :second_input)]

  expect core.holders_table().contains("#6 @6 first input, second input\n")
}

test "the table gives an instruction's number and then its address" {
  expect core_after(1, "jump @2; zero r2; set r1, 5").holders_table().contains("#1 @2 result\n")
}

test "an empty program holds only p0" {
  expect core_after(each(0, 1), "").holders_table() == """
    register  value  count  holders
    p0            0      9  permanent, r0, r1, r2, r3, r4, r5, r6, r7

    """
}
