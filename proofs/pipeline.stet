// The terms of the pipeline's claims, and their lemmas. None of this is compiled.

part of pipeline

// The number of instructions at the front of the window that haven't been canceled.
spec fn Core.uncanceled(self) -> Int {
  if @recovery is :walking(remaining) { @slots.size - remaining } else { @slots.size }
}

// The map that renaming will go on from. That's the map as it is now, unless a walk is under way.
spec fn Core.next_map(self) -> RegisterMap { @renamer.maps[@uncanceled()] }

// The instructions that were renamed before the recording began, or 0 if there's no recording.
spec fn Core.renamed_unrecorded(self) -> Int {
  if @recording is some(recording) { @stats.renamed - renamed_in(recording.events) } else { 0 }
}

spec fn Core.is_next_to_finish(self, position: Int) -> Bool {
  @calendar.is_due(@calendar.cycle, @stats.retired + position) and every item: Int {
    if @calendar.is_due(@calendar.cycle, item) { @stats.retired + position <= item }
  }
}

spec fn is_decoding(decoded: [Decoded], program: [Instruction], eliminates: Bool) -> Bool {
  decoded.size == program.size and every address, instruction in program {
    decoded[address] == decode(instruction, eliminates)
  }
}

spec fn has_right_entries(
  slots: [Slot],
  uncanceled: Int,
  renamer: Renamer,
  decoded: [Decoded],
) -> Bool {
  uncanceled <= slots.size
    and uncanceled <= renamer.window.size
    and every position in 0..uncanceled {
      slots[position].address < decoded.size
        and (slots[position].is_finished or decoded[slots[position].address].handling is :execute)
        and is_entry_for(
          renamer.window.items()[position],
          decoded[slots[position].address].request,
          renamer.maps[position],
        )
    }
}

spec fn is_entry_for(entry: Entry, request: Request, map: RegisterMap) -> Bool {
  entry.left == request.left.map(name => map[Int(name)])
    and entry.right == request.right.map(name => map[Int(name)])
    and if request.effect is :write(name, _) {
      entry.history is :remap(remap) and remap.name == name
    } else {
      entry.history is not :remap(_)
    }
}

// The calendar has each instruction that's still to run, in its cycle, and nothing else.
spec fn lists_unfinished(calendar: Calendar, slots: [Slot], uncanceled: Int, retired: Int) -> Bool {
  uncanceled <= slots.size
    and every position in 0..uncanceled {
      slots[position].is_finished
        or calendar.is_due(slots[position].finishes_at, retired + position)
    }
    and every cycle: Int {
      every item: Int {
        if calendar.is_due(cycle, item) {
          0 <= item - retired < uncanceled
            and not slots[item - retired].is_finished
            and slots[item - retired].finishes_at == cycle
        }
      }
    }
}

// Whether a calendar has lost every item from this one on, and nothing else.
spec fn is_cut_off_at(before: Calendar, after: Calendar, first_lost: Int) -> Bool {
  after.cycle == before.cycle and every cycle: Int {
    every item: Int {
      after.is_due(cycle, item) == (before.is_due(cycle, item) and item < first_lost)
    }
  }
}

spec fn Core.is_branch(self, position: Int) -> Bool {
  0 <= position < @uncanceled() and @program[@slots[position].address] is :branch(_, _, _, _)
}

// Each register in a map has its value, or will get it from an instruction that's before that map.
spec fn has_writers(
  cells: [Cell],
  slots: [Slot],
  uncanceled: Int,
  renamer: Renamer,
  retired: Int,
) -> Bool {
  uncanceled <= slots.size
    and uncanceled <= renamer.window.size
    and every position in 0..uncanceled + 1 {
      every at in 0..name_count {
        register = renamer.maps[position][at]
        register < cells.size
          and (cells[register].value is not none or {
            writer = cells[register].writer - retired
            0 <= writer < position
              and not slots[writer].is_finished
              and slots[writer].finishes_at == cells[register].ready_at
              and renamer.window.items()[writer].history is :remap(remap)
              and remap.to == register
          })
      }
    }
}

// Each instruction that's still to run is due after its inputs, and has its result's register to
// itself.
spec fn is_scheduled(
  cells: [Cell],
  slots: [Slot],
  uncanceled: Int,
  renamer: Renamer,
  retired: Int,
) -> Bool {
  uncanceled <= slots.size
    and uncanceled <= renamer.window.size
    and every position in 0..uncanceled {
      entry = renamer.window.items()[position]
      slots[position].is_finished
        or (ready_at(cells, entry.left) < slots[position].finishes_at
          and ready_at(cells, entry.right) < slots[position].finishes_at
          and if entry.history is :remap(remap) {
            remap.to < cells.size
              and cells[remap.to].value is none
              and cells[remap.to].writer == retired + position
          })
    }
}

spec fn ready_at(cells: [Cell], input: Hidden?) -> Int {
  if input is some(register) and register < cells.size { cells[register].ready_at } else { 0 }
}

spec fn Core.has_value(self, input: Hidden?) -> Bool {
  input is some(register) and register < @cells.size and @cells[register].value is not none
}

// An input's writer would be due in an earlier cycle, and nothing is.
proof fn inputs_have_values(core: Core, position: Int) {
  require core.calendar.is_due(core.calendar.cycle, core.stats.retired + position)
  claim 0 <= position < core.uncanceled()
  claim core.renamer.window.items()[position].left is none
    or core.has_value(core.renamer.window.items()[position].left)
  claim core.renamer.window.items()[position].right is none
    or core.has_value(core.renamer.window.items()[position].right)
}

// Each instruction leads to the next state, apart from the guess at a branch that's still to run.
spec fn follows_program(path: [State], slots: [Slot], program: [Instruction]) -> Bool {
  path.size <= slots.size + 1 and every position in 0..path.size - 1 {
    address = slots[position].address
    address == path[position].address and address < program.size and {
      next = path[position].after(program[address])
      path[position + 1].values == next.values
        and (path[position + 1].address == next.address
          or (not slots[position].is_finished
            and program[address] is :branch(_, _, _, target)
            and path[position + 1].address
              == if is_guessed_taken(address, target) { target } else { address + 1 }))
    }
  }
}

spec fn maps_hold_values(path: [State], maps: [RegisterMap], cells: [Cell]) -> Bool {
  path.size <= maps.size
    and every position in 0..path.size { holds_values(maps[position], path[position], cells) }
}

spec fn holds_values(map: RegisterMap, state: State, cells: [Cell]) -> Bool {
  every at in 0..name_count {
    map[at] < cells.size and cells[map[at]].promised == state.values.all[at]
  }
}

// At every point in a run, even an endless one, each name's register in the map of retired
// instructions has the value that running them one at a time would give that name.
proof fn retired_values_are_right(core: Core, name: Name) {
  claim core.cells[core.renamer.maps[0][Int(name)]].value
    == state_after(core.program, core.stats.retired).value_of(name)
}

// Whether an instruction was given the register that its effect asks for.
spec fn is_placed(history: History, effect: Effect, before: Renamer) -> Bool {
  :write(name, placement) = effect else return history is not :remap(_)
  history is :remap(remap) and remap.name == name and match placement {
    :fresh => not before.needs(remap.to)
    :shared_with(source) => remap.to == before.map[Int(source)]
    :zero => remap.to == 0
  }
}

spec fn keeps_values(before: [Cell], after: [Cell]) -> Bool {
  after.size == before.size
    and every register, cell in before { cell.value is none or after[register].value == cell.value }
}

spec fn keeps_needed_values(before: Core, after: Core) -> Bool {
  after.cells.size == before.cells.size and every register: Hidden {
    if before.renamer.needs(register) and before.has_value(register) {
      after.cells[register].value == before.cells[register].value
    }
  }
}

// Whether this is the way that the program really goes at a branch, and that's its target.
spec fn Core.goes(self, position: Int, is_taken: Bool, target: Int) -> Bool {
  @is_branch(position) and {
    address = @slots[position].address
    @program[address] is :branch(_, _, _, written)
      and written == target
      and @path[position].after(@program[address]).address
        == if is_taken { target } else { address + 1 }
  }
}

// Whether everything has retired, the names hold every register but p0, and the instruction that
// the program really runs next needs another.
spec fn Core.cannot_go_on(self) -> Bool {
  @slots.is_empty()
    and @renamer.names_hold_all()
    and @program.get(state_after(@program, @stats.retired).address) is some(instruction)
    and takes_a_register(instruction, @config.eliminates)
}

spec fn takes_a_register(instruction: Instruction, eliminates: Bool) -> Bool {
  match instruction {
    :branch(_, _, _, _) | :jump(_) => false
    :move(_, _) | :zero(_) | :set(_, 0) => not eliminates
    :compute(:xor | :sub, _, left, :register(right)) if left == right => not eliminates
    else => true
  }
}

// Whether a refusal names the right instruction, and a size that's larger than the core's.
spec fn Core.is_explained_by(self, refusal: TooFewRegisters) -> Bool {
  refusal.address == state_after(@program, @stats.retired).address
    and @program.get(refusal.address) == refusal.instruction
    and refusal.registers == @config.registers
    and refusal.enough == written_names(@program).size + 2
    and @config.registers < refusal.enough <= 10
}

// If the next instruction is to be eliminated now, this is its name and the register that it
// shares.
spec fn Core.next_shares(self) -> (Name, Hidden)? {
  if not @config.eliminates or @slots.size >= @config.window { return none }
  match try @program.get(@next_address) {
    :move(name, source) => (name, @register_of(source))
    :zero(name) | :set(name, 0) => (name, 0)
    :compute(:xor | :sub, name, left, :register(right)) if left == right => (name, 0)
    else => none
  }
}

// An instruction changes only the name that it's decoded to write, and one that's eliminated gives
// that name just what sharing a register would.
proof fn decoding_is_right(instruction: Instruction, eliminates: Bool, state: State) {
  spec decoded = decode(instruction, eliminates)
  spec next = state.after(instruction)
  claim if decoded.request.effect is :write(name, placement) {
    writes(instruction, name)
      and (placement is :fresh) == (decoded.handling is :execute)
      and every at in 0..name_count {
        at == Int(name) or next.values.all[at] == state.values.all[at]
      }
  } else {
    next.values == state.values
  }

  claim if decoded.request.effect is :write(name, :shared_with(source)) {
    next.value_of(name) == state.value_of(source)
  }

  claim if decoded.request.effect is :write(name, :zero) { next.value_of(name) == 0 }
}

// Renaming the next instruction changes no cell but a fresh register's, which is in no earlier map.
// So those maps keep their values, and the new map has the values that the instruction leaves.
proof fn renaming_keeps_values(before: Core, history: History, map: RegisterMap, cells: [Cell]) {
  require before.recovery is :idle and before.next_address < before.program.size

  spec maps = before.renamer.maps
  spec last = before.slots.size
  spec instruction = before.program[before.next_address]
  spec effect = before.decoded[before.next_address].request.effect
  spec state = before.path[last].after(instruction)

  require is_placed(history, effect, before.renamer) and history.links(before.renamer.map, map)
  require cells.size == before.cells.size
  require if effect is :write(name, :fresh) and history is :remap(remap) {
    remap.to < cells.size
      and cells[remap.to].promised == state.value_of(name)
      and every register in 0..cells.size {
        register == remap.to or identical(cells[register], before.cells[register])
      }
  } else {
    identical(cells, before.cells[..])
  }

  claim every position in 0..last + 1 {
    every at in 0..name_count {
      identical(cells[maps[position][at]], before.cells[maps[position][at]])
    }
  }

  claim holds_values(map, state, cells)

  maps_are_needed(before.renamer)
  decoding_is_right(instruction, before.config.eliminates, before.path[last])
}

// No instruction is due more than a division's time after it could start.
spec fn is_prompt(
  cells: [Cell],
  slots: [Slot],
  uncanceled: Int,
  renamer: Renamer,
  cycle: Int,
) -> Bool {
  uncanceled <= slots.size
    and uncanceled <= renamer.window.size
    and every position in 0..uncanceled {
      entry = renamer.window.items()[position]
      slots[position].is_finished
        or slots[position].finishes_at
          <= max(cycle, max(ready_at(cells, entry.left), ready_at(cells, entry.right)))
            + longest_latency
    }
}

// The most cycles until the oldest instruction has left the window. Its inputs are ready, so that's
// the calendar's own cycle, the latency that is_prompt allows after it, and a cycle to retire.
const longest_stay = 1 + longest_latency + 1

// If the window is empty, it takes one more cycle to rename an instruction first.
const longest_trip = 1 + longest_stay

// README.md promises this number, so a slower operation mustn't raise it unnoticed.
claim longest_trip == 15

// The most cycles that can pass before an instruction retires. Each cycle lowers it until one does.
// A recovery has to end before the trip starts, and a walk undoes at least one instruction a cycle.
spec fn Core.wait(self) -> Int {
  if @uncanceled() > 0 {
    return if @slots[0].is_finished { 1 } else { @slots[0].finishes_at - @calendar.cycle + 2 }
  }

  match @recovery {
    :idle => longest_trip
    :restored => 1 + longest_trip
    :walking(remaining) => max(remaining, 1) + longest_trip
  }
}

// The oldest instruction's inputs all have their values, so it has only its own latency to wait.
proof fn wait_is_short(core: Core) {
  claim 1 <= core.wait() <= core.config.window + longest_trip
  claim if core.uncanceled() > 0 { core.wait() <= longest_stay }
}

spec fn keeps_oldest(before: Core, after: Core) -> Bool {
  before.uncanceled() == 0
    or (after.uncanceled() > 0
      and after.slots[0].finishes_at == before.slots[0].finishes_at
      and (after.slots[0].is_finished or not before.slots[0].is_finished))
}

// Whether all that's still due in this cycle is younger than the instruction at this position.
spec fn Core.has_passed(self, position: Int) -> Bool {
  every item: Int {
    if @calendar.is_due(@calendar.cycle, item) { item > @stats.retired + position }
  }
}

// Whether these are just the things that refer to a register, and as many as its count.
spec fn Core.has_holders(self, register: Hidden, holders: [Holder]) -> Bool {
  holders.size == @renamer.pool.count_of(register) and every holder: Holder {
    holders.has(holder) == @is_held_by(register, holder, @slots.size)
  }
}

// Of the window, this looks only at the positions before `end`.
spec fn Core.is_held_by(self, register: Hidden, holder: Holder, end: Int) -> Bool {
  match holder {
    :permanent => register == 0
    :name(name) => @renamer.map[Int(name)] == register
    :instruction(hold) => any position in 0..end { @has_hold_at(position, register, hold) }
  }
}

spec fn Core.has_hold_at(self, position: Int, register: Hidden, hold: Hold) -> Bool {
  0 <= position < @slots.size
    and @slots[position].id == hold.id
    and @slots[position].address == hold.address
    and hold.awaits_undo == (position >= @uncanceled())
    and @renamer.window.items()[position].refers_to(register, hold.role)
}

spec fn Core.lists_references(self, references: [Reference], end: Int) -> Bool {
  every register: Hidden {
    every holder: Holder {
      references.has(Reference { register, holder }) == @is_held_by(register, holder, end)
    }
  }
}

spec fn Core.is_shown_as(self, held: HeldRegister) -> Bool {
  held.register < @cells.size
    and held.value == @cells[held.register].value
    and held.count == @renamer.pool.count_of(held.register)
    and @has_holders(held.register, held.holders)
}
