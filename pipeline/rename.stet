// The first stage: it puts instructions in the window in order, and says when each will finish.

part of pipeline

fn Core.rename_next(edit self) {
  proved require @recovery is :idle and @calendar.cycle == @stats.cycles + 1
  claim keeps_oldest(old self, self)
  claim (old self).is_done() or (old self).is_too_small() or @live() > 0

  for step in 0..@config.width {
    invariant keeps_oldest(old self, self)
    invariant if step == 0 { identical(self, old self) } else { @live() > 0 }
    invariant keeps_needed_values(old self, self)
    invariant every register: Hidden {
      if (old @renamer).needs(register) { @renamer.needs(register) }
    }

    if not @rename_one() { return }
  }
}

// Returns false if the program has run out, or the instruction has to wait.
fn Core.rename_one(edit self) -> Bool {
  proved require @recovery is :idle and @calendar.cycle == @stats.cycles + 1
  claim keeps_oldest(old self, self)
  claim (old self).is_done() or (old self).is_too_small() or @live() > 0
  claim if result { @live() > 0 }

  // Overwriting a name never changes another's value, even one that shared its register.
  claim every other: Name {
    (@program.get(old @next_address) is some(instruction) and writes(instruction, other))
      or @value_of(other) == (old self).value_of(other)
  }

  // A move or a zeroing needs only a place in the window. It shares a register, and never runs.
  claim if (old self).next_shares() is some((name, register)) {
    result and @register_of(name) == register and @slots[old @slots.size].is_finished
  }

  id = @stats.renamed
  address = @next_address
  if address >= @program.size { return false }
  if @slots.size == @config.window {
    increment(edit @stats.window_stalls)
    increment(edit @ledger[@slots[0].address].window_stalls)
    @note(id, address, :window_full)
    return false
  }

  proof maps_are_needed(@renamer)
  decoded = @decoded[address]
  entry = @renamer.rename(decoded.request) else {
    // With nothing to wait for, this isn't a stall. The next cycle is refused instead.
    if @slots.is_empty() { return false }
    increment(edit @stats.register_stalls)
    increment(edit @ledger[@slots[0].address].register_stalls)
    @note(id, address, :out_of_registers)
    return false
  }

  spec maps = (old @renamer).maps
  spec last = @slots.size
  spec state = @path[last].after(@program[address])
  prove is_placed(entry.history, decoded.request.effect, old @renamer)
  proof decoding_is_right(@program[address], @config.eliminates, @path[last])

  is_finished = decoded.handling != :execute
  var finishes_at = @stats.cycles
  if not is_finished {
    item = @stats.retired + @slots.size
    finishes_at = plus(max(finishes_at, inputs_ready_at(@cells, entry)), decoded.latency)
    @calendar.add(finishes_at, item)
    if entry.history is :remap(remap) {
      @cells[remap.to] = Cell {
        value: none,
        ready_at: finishes_at,
        writer: proof_only(item),
        promised: proof_only(state.value_of(remap.name)),
      }
    }
  }

  @slots.push_back(Slot { id, address, finishes_at, is_finished })
  increment(edit @stats.renamed)
  @next_address = match @program[address] {
    :jump(target) => target
    :branch(_, _, _, target) if is_guessed_taken(address, target) => target
    else => address + 1
  }

  // A fresh register is in no earlier map, so they all keep their values.
  prove every position in 0..last + 1 {
    every at in 0..name_count {
      identical(@cells[maps[position][at]], (old @cells)[maps[position][at]])
    }
  }

  prove holds_values(@renamer.map, state, @cells) by {
    prove holds_values(maps[last], @path[last], @cells)
    prove if entry.history is :remap(remap) {
      @cells[remap.to].promised == state.value_of(remap.name)
    }
  }

  @path = proof_only(@path + [State { ..state, address: @next_address }])

  is_eliminated = decoded.handling is :eliminate_move | :eliminate_zeroing
  @note(id, address, if is_eliminated { :eliminated(entry) } else { :renamed(entry) })
  true
}

// Returns the cycle in which the last of an instruction's inputs has its value. That's known as
// soon as it's renamed, since they come from older instructions.
fn inputs_ready_at(cells: [Cell], entry: Entry) -> Size {
  var cycle: Size = 0
  if entry.left is some(register) { cycle = cells[register].ready_at }
  if entry.right is some(register) { cycle = max(cycle, cells[register].ready_at) }
  cycle
}
