// Finds out that a core is too small for its program.

part of pipeline

// Says whether the next instruction needs a register, with none free and nothing left to free one.
// With the window empty no guess is open, so the program really does get to that instruction.
fn Core.is_too_small(self) -> Bool {
  claim result == @cannot_go_on()

  proof full_idle_core_is_small(@renamer, Name.all)
  @slots.is_empty()
    and @renamer.pool.free.is_empty()
    and @decoded.get(@next_address)?.request.effect is some(:write(_, :fresh))
}

fn Core.refusal(self) -> TooFewRegisters {
  proved require @cannot_go_on()
  claim @is_explained_by(result)

  proof full_idle_core_is_small(@renamer, written_names(@program))
  TooFewRegisters {
    registers: @config.registers,
    address: @next_address,
    instruction: @program[@next_address],
    enough: enough_registers(@program),
  }
}
