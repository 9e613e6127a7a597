// The first stage: it puts instructions in the window in order, and says when each will finish.

part of pipeline

fn Core.rename_next(edit self) {
  proved require @recovery is :idle and @calendar.cycle == @stats.cycles + 1
  claim keeps_oldest(old self, self)
  claim (old self).is_done() or (old self).is_too_small() or @uncanceled() > 0

  for step in 0..@config.width {
    invariant keeps_oldest(old self, self)
    invariant if step == 0 { identical(self, old self) } else { @uncanceled() > 0 }
    invariant keeps_needed_values(old self, self)
    invariant every register: Hidden {
      if (old @renamer).needs(register) { @renamer.needs(register) }
    }

    if not @rename_one() { return }
  }
}

// Returns false if the program has run out, or the instruction has to wait.
fn Core.rename_one(edit self) -> Bool {
  proved require @recovery is :idle and @calendar.cycle == @stats.cycles + 1
  claim keeps_oldest(old self, self)
  claim (old self).is_done() or (old self).is_too_small() or @uncanceled() > 0
  claim if result { @uncanceled() > 0 }
  claim every register: Hidden {
    if (old @renamer).needs(register) { @renamer.needs(register) }
  }

  // Overwriting a name never changes another's value, even one that shared its register.
  claim every other: Name {
    (@program.get(old @next_address) is some(instruction) and writes(instruction, other))
      or @value_of(other) == (old self).value_of(other)
  }

  // A move or a zeroing needs only a place in the window. It shares a register, and never runs.
  claim if (old self).next_shares() is some((name, register)) {
    result and @register_of(name) == register and @slots[old @slots.size].is_finished
  }

  id = @stats.renamed
  address = @next_address
  if address >= @program.size { return false }
  if @slots.size == @config.window {
    @stall_for_window()
    return false
  }

  decoded = @decoded[address]
  entry = @renamer.rename(decoded.request) else {
    // With nothing to wait for, this isn't a stall. The next cycle is refused instead.
    if not @slots.is_empty() { @stall_for_register() }
    return false
  }

  spec state = @path[@slots.size].after(@program[address])
  is_finished = decoded.handling != :execute
  var finishes_at = @stats.cycles
  if not is_finished {
    item = @stats.retired + @slots.size
    finishes_at = plus(max(finishes_at, inputs_ready_at(@cells, entry)), decoded.latency)
    schedule(edit @calendar, edit @cells, entry, item, finishes_at, proof_only(state.values))
  }

  @slots.push_back(Slot { id, address, finishes_at, is_finished })
  increment(edit @stats.renamed)
  @next_address = guess_next_address(@program[address], address)
  @path = proof_only(@path + [State { ..state, address: @next_address }])
  proof renaming_keeps_values(old self, entry.history, @renamer.map, @cells)

  is_eliminated = decoded.handling is :eliminate_move | :eliminate_zeroing
  @note(id, address, if is_eliminated { :eliminated(entry) } else { :renamed(entry) })
  true
}

// Either kind of stall is charged to the oldest instruction, since the core is waiting for that.
inline fn Core.stall_for_window(edit self) {
  proved require @uncanceled() > 0

  increment(edit @stats.window_stalls)
  increment(edit @ledger[@slots[0].address].window_stalls)
  @note(@stats.renamed, @next_address, :window_full)
}

inline fn Core.stall_for_register(edit self) {
  proved require @uncanceled() > 0

  increment(edit @stats.register_stalls)
  increment(edit @ledger[@slots[0].address].register_stalls)
  @note(@stats.renamed, @next_address, :out_of_registers)
}

// Makes an instruction due in a cycle, and leaves its result's register with no value until then.
// The values are those that the names have once the instruction has run.
inline fn schedule(
  edit calendar: Calendar,
  edit cells: List<Cell>,
  entry: Entry,
  item: Size,
  cycle: Size,
  values: ProofOnly<Values>,
) {
  calendar.add(cycle, item)
  :remap(remap) = entry.history else return
  cells[remap.to] = Cell {
    value: none,
    ready_at: cycle,
    writer: proof_only(item),
    promised: proof_only(values.all[Int(remap.name)]),
  }
}

// Returns the cycle in which the last of an instruction's inputs has its value. That's known as
// soon as it's renamed, since they come from older instructions.
fn inputs_ready_at(cells: [Cell], entry: Entry) -> Size {
  var cycle: Size = 0
  if entry.left is some(register) { cycle = cells[register].ready_at }
  if entry.right is some(register) { cycle = max(cycle, cells[register].ready_at) }
  cycle
}
