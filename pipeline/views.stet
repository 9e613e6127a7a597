// Shows a core as it is between cycles. Nothing here changes it.

part of pipeline

pub fn Core.register_of(self, name: Name) -> Hidden { @renamer.register_of(name) }

// Returns each hidden register's count of references. A register is free if its count is 0.
pub fn Core.counts(self) -> [Int] { @renamer.pool.counts }

// Returns the value in the register that a name has now, or none if it's yet to be computed.
pub fn Core.value_of(self, name: Name) -> Int? {
  claim never panics
  claim if @is_done() {
    result == state_after(@program, @stats.retired).value_of(name)
  }

  proof needs_are_counted(@renamer)
  @cells[@renamer.register_of(name)].value
}

// Returns the value that the retired instructions left in a name.
internal fn Core.retired_value_of(self, name: Name) -> Int {
  claim never panics
  claim result == state_after(@program, @stats.retired).value_of(name)

  proof retired_values_are_right(self, name)  // This is why the register has a value.
  @cells[@renamer.retired_register_of(name)].value else panic("a result retires with its value")
}

// Returns what the stalls so far were charged to, with the largest total first.
pub fn Core.charges(self) -> List<Charge> {
  claim never panics
  claim adds_up_to(result, @stats.register_stalls, @stats.window_stalls) and is_ranked(result)

  ranked(@ledger)
}

pub fn Core.charges_table(self) -> Text { format_charges(@charges()) }

// Returns a holder for each reference to a register. This searches the whole window, so to look at
// many registers, use held_registers.
pub fn Core.holders(self, register: Int) -> List<Holder> fails NoSuchRegister {
  claim never panics
  claim fails == not (0 <= register < @config.registers)
  claim if succeeds { @has_holders(Hidden(register), result) }

  if not (0 <= register < @config.registers) { fail NoSuchRegister { register } }
  @all_references()
    .filter(reference => reference.register == register)
    .map(reference => reference.holder)
}

// Returns each register that isn't free, in order, with its holders.
pub fn Core.held_registers(self) -> List<HeldRegister> {
  claim never panics
  claim every held in result { @is_shown_as(held) }
  claim every register: Hidden {
    result.count(held => held.register == register) == Int(@renamer.needs(register))
  }

  proof needs_are_counted(@renamer)
  var registers = List<HeldRegister>()
  for index, holders in take group_by_register(@all_references(), @config.registers) {
    invariant every register: Hidden {
      registers.count(held => held.register == register)
        == Int(register < index and @renamer.pool.count_of(register) > 0)
    }

    count = @renamer.pool.counts[index]
    if count == 0 { continue }
    registers.push(HeldRegister {
      register: Hidden(index),
      value: @cells[index].value,
      count,
      holders,
    })
  }

  registers
}

pub fn Core.holders_table(self) -> Text { format_holders(@held_registers()) }

// Returns every reference to any register: the core's own, the map's, and then the window's.
fn Core.all_references(self) -> List<Reference> {
  claim every register: Hidden {
    result.count(reference => reference.register == register) == @renamer.pool.count_of(register)
  }

  claim @lists_references(result, @slots.size)
  claim every reference in result { reference.register < @config.registers } by {
    prove result.count(other => other.register == reference.register) > 0
  }

  var references = references_in_map(@renamer.map)
  for position in 0..@slots.size {
    invariant @lists_references(references, position)
    invariant every register: Hidden {
      references.count(reference => reference.register == register)
        == reference_count(@renamer.map, @renamer.window.items()[..position], register)
    }

    references.append(@references_at(position))
  }

  references
}

fn Core.references_at(self, position: Size) -> List<Reference> {
  proved require position < @slots.size
  claim every register: Hidden {
    result.count(reference => reference.register == register)
      == @renamer.window.items()[position].references(register)
  }

  claim every register: Hidden {
    every holder: Holder {
      result.has(Reference { register, holder })
        == (holder is :instruction(hold) and @has_hold_at(position, register, hold))
    }
  }

  Slot { id, address, .. } = @slots[position]
  awaits_undo = position >= @uncanceled_count()
  @renamer.window[position].holds().map(((register, role)) => Reference {
    register,
    holder: :instruction(Hold { id, address, role, awaits_undo }),
  })
}
