// The core: it renames instructions in order, runs each when its inputs are ready, and retires them
// in order. It guesses which way each branch goes. There are always enough execution units.

part pipeline/recording, pipeline/refusal, pipeline/views
part proofs/pipeline

import ./calendar { Calendar }
import ./charges {
  Charge, adds_up_to, blank_ledger, format_charges, is_ledger_for, is_ranked, ranked,
}
import ./config { Config }
import ./counter { counter_is_full, increment, plus }
import ./decoding { Decoded, decode, is_guessed_taken }
import ./events { Action, Event, renamed_in }
import ./holders {
  HeldRegister, Hold, Holder, NoSuchRegister, format_holders, group_by_register, map_holds,
}
import ./isa { Address, Instruction, Name, Operand, name_count }
import ./meaning { State, ends_after, state_after }
import ./pool { Hidden }
import ./renaming {
  Effect, Entry, History, RegisterMap, Renamer, Request, full_idle_core_is_small, maps_are_needed,
  needs_are_counted, references,
}
import ./sizing { TooFewRegisters, enough_registers, is_written, writes, written_names }
import ./stats { Stats }

// While the map is being brought back, nothing is renamed. A walk holds the number of instructions
// that it has yet to undo, which are the youngest in the window.
type Recovery = idle | restored | walking(Size)

// The progress of the instruction at the same position in the renamer's window.
type Slot { id: Size, address: Address, finishes_at: Size, is_finished: Bool }

// A hidden register's value, which is none from its allocation until the cycle ready_at.
type Cell {
  value: Int? = 0,
  ready_at: Size = 0,
  // The calendar's item for the last instruction that was given this register.
  writer: ProofOnly<Size> = proof_only(0),
  // The value that the register has, or will have.
  promised: ProofOnly<Int> = proof_only(0),
}

pub type Core {
  pub readonly config: Config,
  pub readonly program: List<Instruction>,
  pub readonly stats: Stats = Stats {},
  decoded: List<Decoded>,
  renamer: Renamer,
  slots: Deque<Slot> = Deque(),
  cells: List<Cell>,
  // Each item is a position in the window plus stats.retired, which retirement doesn't change.
  calendar: Calendar = Calendar(),
  next_address: Address = 0,
  recovery: Recovery = :idle,
  recording: Recording? = none,
  // The stalls that have been charged to each address.
  ledger: List<Charge>,
  // The program's state before each instruction that hasn't been canceled, and after the last.
  path: ProofOnly<List<State>>,
}
  // The core has the sizes that it was given, and never outgrows them.
  claim @cells.size == @config.registers and @renamer.pool.counts.size == @config.registers
  claim @renamer.checkpoint_limit == @config.checkpoints
  claim @slots.size == @renamer.window.size and @slots.size <= @config.window
  claim 0 <= @live() and @stats.retired + @slots.size <= @stats.renamed

  // The window has the right registers for each instruction, and the calendar has its cycle.
  claim is_decoding(@decoded, @program, @config.eliminates)
  claim has_right_entries(@slots.items(), @live(), @renamer, @decoded)
  claim lists_unfinished(@calendar, @slots.items(), @live(), @stats.retired)

  // A register with no value is waiting for one instruction, which finishes before any reader does.
  claim @cells[0].value == 0
  claim has_writers(@cells, @slots.items(), @live(), @renamer, @stats.retired)
  claim is_scheduled(@cells, @slots.items(), @live(), @renamer, @stats.retired)

  // Nothing is due later than it has to be, which is why a stall ends.
  claim is_prompt(@cells, @slots.items(), @live(), @renamer, @calendar.cycle)
  claim every cell in @cells { cell.value is none or cell.ready_at <= @calendar.cycle }

  // What has retired is just what the program would have done, one instruction at a time. The rest
  // goes on from there, except that a branch that's still to run may have been guessed wrong.
  claim @path.size == @live() + 1 and @path[@live()].address == @next_address
  claim @path[0] == state_after(@program, @stats.retired)
  claim @stats.retired == 0 or state_after(@program, @stats.retired - 1).address < @program.size
  claim follows_program(@path, @slots.items(), @program)

  // At each of those points, every name's register has that name's value, or will have.
  claim maps_hold_values(@path, @renamer.maps, @cells)
  claim every cell in @cells { cell.value is none or cell.value == cell.promised }

  // A name that the program never writes takes no register.
  claim every name: Name {
    is_written(@program, name) or @renamer.maps[0][Int(name)] == 0
  }

  // Each stalled cycle is charged once.
  claim is_ledger_for(@ledger, @program)
  claim adds_up_to(@ledger, @stats.register_stalls, @stats.window_stalls)

  // A register that's needed never loses its value. A whole cycle may free one and then reuse it,
  // so this is about each action in a cycle.
  claim every method except [run, step, run_cycle] { keeps_needed_values(old self, self) }

  // Only renaming and a wrong branch change the map that renaming will go on from, so a walk ends
  // with the one that resolve chose.
  claim every method except [
    run,
    step,
    run_cycle,
    finish_due,
    execute,
    resolve,
    cancel,
    rename_next,
    rename_one,
  ] { @next_map() == (old self).next_map() }

  // While step is recording, each instruction that's renamed has an event.
  claim every method except [step, note] {
    @renamed_unrecorded() == (old self).renamed_unrecorded()
  }

  claim every method { @program == old @program and @config == old @config }
  claim every method except [step] { (@recording is none) == (old @recording is none) }

// Returns a core that's about to run the program, with zero in every name.
pub fn Core.new(take program: List<Instruction>, config: Config = Config {}) -> Core {
  claim never panics
  claim result.program == program and result.config == config and result.stats == Stats {}

  Core {
    config,
    decoded: program.map(instruction => decode(instruction, config.eliminates)),
    ledger: blank_ledger(program),
    program,
    renamer: Renamer(config.registers, config.checkpoints),
    cells: List.filled(config.registers, Cell {}),
    path: proof_only([state_after(program, 0)]),
  }
}

// Says whether the program has ended, and all of its instructions have retired.
pub fn Core.is_done(self) -> Bool {
  claim result == (ends_after(@program, @stats.retired) and @slots.is_empty())

  @next_address >= @program.size and @slots.is_empty()
}

// Runs until the program is done, or for this many cycles if that comes first. If the core turns
// out to be too small for the program, this fails, and keeps the cycles that it could run.
pub fn Core.run(edit self, cycles: Size) fails TooFewRegisters {
  claim never panics except [counter_is_full]
  claim terminates

  // No stall lasts forever. At worst, a whole window is undone and then a division has to run.
  claim if succeeds and cycles >= @config.window + 15 {
    @is_done() or @stats.retired > old @stats.retired
  }

  claim if fails refusal { @cannot_go_on() and @is_explained_by(refusal) }
  claim if cycles > 0 and (old self).cannot_go_on() { fails and identical(self, old self) }
  claim if fails and cycles <= 1 { (old self).cannot_go_on() }

  for passed in 0..cycles {
    invariant if passed == 0 { identical(self, old self) } else { not (old self).cannot_go_on() }
    invariant @stats.retired >= old @stats.retired
    invariant @is_done()
      or @stats.retired > old @stats.retired
      or @wait() <= @config.window + 15 - passed

    if @is_done() { return }
    if @is_too_small() { fail @refusal() }
    @run_cycle()
  }

  proof wait_is_short(self)
}

// Runs one cycle, unless the program is done, and returns what happened in it. If the core is too
// small to go on, this fails and changes nothing.
pub fn Core.step(edit self) -> List<Event> fails TooFewRegisters {
  claim never panics except [counter_is_full]
  claim terminates
  claim fails == (old self).cannot_go_on()
  claim if fails refusal { identical(self, old self) and @is_explained_by(refusal) }
  claim if succeeds { renamed_in(result) == @stats.renamed - old @stats.renamed }

  if @is_too_small() { fail @refusal() }
  @recording = Recording { free_count: @renamer.pool.free.size }
  @run(1)
  (@recording.take() else panic("only step ends a recording")).events
}

// The stages run last to first, so that an instruction passes through at most one in a cycle.
fn Core.run_cycle(edit self) {
  claim @stats.retired >= old @stats.retired
  claim (old self).is_done()
    or (old self).is_too_small()
    or @stats.retired > old @stats.retired
    or @wait() < (old self).wait()

  @stats.cycles = @calendar.cycle
  @retire_finished()
  @finish_due()
  @calendar.advance()
  match @recovery {
    :idle => @rename_next()
    :restored => @recovery = :idle
    :walking(remaining) => @walk_back(remaining)
  }

  proof wait_is_short(self)
}

// Returns the number of instructions in the window that aren't waiting to be undone.
fn Core.live_count(self) -> Size {
  if @recovery is :walking(remaining) { @slots.size - remaining } else { @slots.size }
}

fn Core.retire_finished(edit self) {
  spec can_retire = (old self).live() > 0 and (old @slots)[0].is_finished
  claim if can_retire { @stats.retired > old @stats.retired } else { identical(self, old self) }

  for step in 0..@config.width {
    invariant if step == 0 {
      identical(self, old self)
    } else {
      can_retire and @stats.retired > old @stats.retired
    }

    if @live_count() == 0 or not @slots[0].is_finished { return }
    @retire_oldest()
  }
}

fn Core.retire_oldest(edit self) {
  proved require @live() > 0 and @slots[0].is_finished

  slot = @slots[0]
  history = @renamer.window[0].history
  proof needs_are_counted(@renamer)
  prove if history is :remap(remap) { @renamer.needs(remap.to) }
  match @decoded[slot.address].handling {
    :eliminate_move => increment(edit @stats.moves_eliminated)
    :eliminate_zeroing => increment(edit @stats.zeroings_eliminated)
    :execute | :follow_jump => {}
  }

  @slots.pop_front()
  @renamer.retire()
  @path = proof_only(@path[1..])
  increment(edit @stats.retired)
  value = if history is :remap(remap) { @cells[remap.to].value } else { none }
  @note(slot.id, slot.address, :retired(value))
}

fn Core.finish_due(edit self) {
  claim every item: Int { not @calendar.is_due(@calendar.cycle, item) }
  claim keeps_oldest(old self, self)
  claim if (old self).live() == 0 { identical(self, old self) }
  claim terminates

  // A wrong branch takes younger instructions out of the list as this goes through it.
  spec var reached = 0
  while @calendar.first_due() is some(item) {
    // This is why no needed register loses its value, whatever a wrong branch frees on the way.
    invariant keeps_values(old @cells, @cells)
    invariant every other: Int {
      if @calendar.is_due(@calendar.cycle, other) { other >= reached }
    }

    decreases @stats.renamed - reached

    @execute(item - @stats.retired)
    spec reached = item + 1
  }
}

fn Core.execute(edit self, position: Size) {
  proved require @is_next_to_finish(position)
  claim keeps_oldest(old self, self) and @has_passed(position)

  // A result never goes to a register that already has a value.
  claim keeps_values(old @cells, @cells)
  claim (old self).is_branch(position) or @next_map() == (old self).next_map()

  entry = @renamer.window[position]
  slot = @slots[position]
  proof inputs_have_values(self, position)
  prove @decoded[slot.address] == decode(@program[slot.address], @config.eliminates)
  value = match @program[slot.address] {
    :set(_, number) => number
    :zero(_) => 0
    :move(_, _) => @input(entry.left)
    :compute(operation, _, _, right) =>
      operation.apply(@input(entry.left), @operand(right, entry.right))
    :branch(condition, _, right, target) => {
      is_taken = condition.holds(@input(entry.left), @operand(right, entry.right))
      @resolve(position, is_taken, target)
      return
    }
    :jump(_) => panic("a jump is followed when it's renamed")
  }

  :remap(remap) = entry.history else panic("a result is given a register when it's renamed")
  prove value == @cells[remap.to].promised by {
    prove @path[position + 1].values == @path[position].after(@program[slot.address]).values
    prove @renamer.maps[position + 1][Int(remap.name)] == remap.to
    prove @cells[remap.to].promised == @path[position + 1].value_of(remap.name)
  }

  @cells[remap.to].value = value
  @calendar.remove_first(proof_only(@stats.retired + position))
  @slots[position].is_finished = true
  @note(slot.id, slot.address, :computed(remap.to, value))
}

inline fn Core.finish_branch(edit self, position: Size) {
  proved require @is_next_to_finish(position) and @is_branch(position)
  proved require @path[position + 1] == @path[position].after(@program[@slots[position].address])
  claim @has_passed(position)

  @calendar.remove_first(proof_only(@stats.retired + position))
  @slots[position].is_finished = true
}

fn Core.input(self, register: Hidden?) -> Int {
  proved require @has_value(register)
  claim never panics

  cell = @cells[register else panic("decode asks for each name that an instruction reads")]
  cell.value else panic("an instruction runs after its inputs are ready")
}

fn Core.operand(self, operand: Operand, register: Hidden?) -> Int {
  proved require operand is :number(_) or @has_value(register)

  if operand is :number(number) { number } else { @input(register) }
}

fn Core.resolve(edit self, position: Size, is_taken: Bool, target: Address) {
  proved require @is_next_to_finish(position) and @is_branch(position)
  proved require @goes(position, is_taken, target)
  claim keeps_oldest(old self, self) and @has_passed(position)

  // After a wrong branch, renaming goes on from the very map that the branch was renamed with.
  claim @next_map()
    == if is_taken == is_guessed_taken((old @slots)[position].address, target) {
      (old self).next_map()
    } else {
      (old @renamer).maps[position]
    }

  Slot { id, address, .. } = @slots[position]
  if is_taken == is_guessed_taken(address, target) {
    @finish_branch(position)
    @renamer.confirm(position)
    @note(id, address, :confirmed)
    return
  }

  // This may interrupt the walk for a younger branch, whose instructions are already canceled.
  for younger in reverse position + 1..@live_count() {
    invariant @live() == younger
    invariant @is_next_to_finish(position) and @is_branch(position)
    invariant @goes(position, is_taken, target) and @slots[position].address == address

    // Canceling touches no value, and never reaches the oldest instruction.
    invariant @cells == old @cells and keeps_oldest(old self, self)

    @cancel(younger)
  }

  @next_address = if is_taken { target } else { address + 1 }
  @path = proof_only(@path[..position + 1] + [@path[position].after(@program[address])])
  @finish_branch(position)

  // These steps keep the proof of the first two claims short.
  prove keeps_oldest(old self, self)
  prove @renamer.maps[position + 1] == (old @renamer).maps[position]

  wrong_count = @slots.size - position - 1
  if @renamer.restore(position) {
    spec slots = @slots.items()
    while @slots.size > position + 1 {
      invariant position < @slots.size and @slots.items() == slots[..@slots.size]

      @slots.pop_back()
    }

    prove @slots.items()[0] == slots[0]  // The branch stays, so the oldest instruction does.
    @recovery = :restored
    increment(edit @stats.restores)
    @note(id, address, :restored(wrong_count))
  } else {
    @recovery = :walking(wrong_count)
    increment(edit @stats.walks)
    @note(id, address, :began_walk(wrong_count))
  }
}

// Stops an instruction from ever running, and leaves it to be undone. The youngest has to be
// canceled first, since it's the last in its cycle's list.
fn Core.cancel(edit self, position: Size) {
  proved require position == @live() - 1

  @recovery = :walking(@slots.size - position)
  increment(edit @stats.discarded)
  slot = @slots[position]
  @next_address = slot.address
  @path = proof_only(@path[..position + 1])
  if slot.is_finished { return }
  @calendar.cancel_last(slot.finishes_at, proof_only(@stats.retired + position))
}

fn Core.walk_back(edit self, remaining: Size) {
  proved require @recovery == :walking(remaining)
  claim keeps_oldest(old self, self) and @live() == (old self).live()
  claim @recovery is :idle or (@recovery is :walking(left) and 0 < left < remaining)

  steps = min(remaining, @config.width)
  for step in 0..steps { @undo_youngest(remaining - step) }

  if steps == remaining { @recovery = :idle }
  increment(edit @stats.walk_cycles)
}

fn Core.undo_youngest(edit self, remaining: Size) {
  proved require @recovery == :walking(remaining) and remaining > 0

  slot = @slots.pop_back() else panic("a walk's instructions are in the window")
  @renamer.undo()
  @recovery = :walking(remaining - 1)
  @note(slot.id, slot.address, :undone)
}

fn Core.rename_next(edit self) {
  proved require @recovery is :idle and @calendar.cycle == @stats.cycles + 1
  claim keeps_oldest(old self, self)
  claim (old self).is_done() or (old self).is_too_small() or @live() > 0

  for step in 0..@config.width {
    invariant keeps_oldest(old self, self)
    invariant if step == 0 { identical(self, old self) } else { @live() > 0 }
    invariant keeps_needed_values(old self, self)
    invariant every register: Hidden {
      if (old @renamer).needs(register) { @renamer.needs(register) }
    }

    if not @rename_one() { return }
  }
}

// Returns false if the program has run out, or the instruction has to wait.
fn Core.rename_one(edit self) -> Bool {
  proved require @recovery is :idle and @calendar.cycle == @stats.cycles + 1
  claim keeps_oldest(old self, self)
  claim (old self).is_done() or (old self).is_too_small() or @live() > 0
  claim if result { @live() > 0 }

  // Overwriting a name never changes another's value, even one that shared its register.
  claim every other: Name {
    (@program.get(old @next_address) is some(instruction) and writes(instruction, other))
      or @value_of(other) == (old self).value_of(other)
  }

  // A move or a zeroing needs only a place in the window. It shares a register, and never runs.
  claim if (old self).next_shares() is some((name, register)) {
    result and @register_of(name) == register and @slots[old @slots.size].is_finished
  }

  id = @stats.renamed
  address = @next_address
  if address >= @program.size { return false }
  if @slots.size == @config.window {
    increment(edit @stats.window_stalls)
    increment(edit @ledger[@slots[0].address].window_stalls)
    @note(id, address, :window_full)
    return false
  }

  proof maps_are_needed(@renamer)
  decoded = @decoded[address]
  entry = @renamer.rename(decoded.request) else {
    // With nothing to wait for, this isn't a stall. The next cycle is refused instead.
    if @slots.is_empty() { return false }
    increment(edit @stats.register_stalls)
    increment(edit @ledger[@slots[0].address].register_stalls)
    @note(id, address, :out_of_registers)
    return false
  }

  spec maps = (old @renamer).maps
  spec last = @slots.size
  spec state = @path[last].after(@program[address])
  prove is_placed(entry.history, decoded.request.effect, old @renamer)
  proof decoding_is_right(@program[address], @config.eliminates, @path[last])

  is_finished = decoded.handling != :execute
  var finishes_at = @stats.cycles
  if not is_finished {
    item = @stats.retired + @slots.size
    finishes_at = plus(max(finishes_at, inputs_ready_at(@cells, entry)), decoded.latency)
    @calendar.add(finishes_at, item)
    if entry.history is :remap(remap) {
      @cells[remap.to] = Cell {
        value: none,
        ready_at: finishes_at,
        writer: proof_only(item),
        promised: proof_only(state.value_of(remap.name)),
      }
    }
  }

  @slots.push_back(Slot { id, address, finishes_at, is_finished })
  increment(edit @stats.renamed)
  @next_address = match @program[address] {
    :jump(target) => target
    :branch(_, _, _, target) if is_guessed_taken(address, target) => target
    else => address + 1
  }

  // A fresh register is in no earlier map, so they all keep their values.
  prove every position in 0..last + 1 {
    every at in 0..name_count {
      identical(@cells[maps[position][at]], (old @cells)[maps[position][at]])
    }
  }

  prove holds_values(@renamer.map, state, @cells) by {
    prove holds_values(maps[last], @path[last], @cells)
    prove if entry.history is :remap(remap) {
      @cells[remap.to].promised == state.value_of(remap.name)
    }
  }

  @path = proof_only(@path + [State { ..state, address: @next_address }])

  is_eliminated = decoded.handling is :eliminate_move | :eliminate_zeroing
  @note(id, address, if is_eliminated { :eliminated(entry) } else { :renamed(entry) })
  true
}

// Returns the cycle in which the last of an instruction's inputs has its value. That's known as
// soon as it's renamed, since they come from older instructions.
fn inputs_ready_at(cells: [Cell], entry: Entry) -> Size {
  var cycle: Size = 0
  if entry.left is some(register) { cycle = cells[register].ready_at }
  if entry.right is some(register) { cycle = max(cycle, cells[register].ready_at) }
  cycle
}
