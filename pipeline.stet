// The core: it renames instructions in order, runs each when its inputs are ready, and retires them
// in order. It guesses which way each branch goes. There are always enough execution units.
// This file has its state and its cycle, and each stage of a cycle is a part in pipeline/.

part pipeline/rename, pipeline/execute, pipeline/branches, pipeline/retire
part pipeline/recording, pipeline/refusal, pipeline/views
part proofs/pipeline

import ./calendar { Calendar }
import ./charges {
  Charge, adds_up_to, blank_ledger, format_charges, is_ledger_for, is_ranked, ranked,
}
import ./config { Config }
import ./counter { counter_is_full, increment, plus }
import ./decoding { Decoded, decode, guess_next_address, is_guessed_taken }
import ./events { Action, Event, renamed_in }
import ./holders {
  HeldRegister, Hold, Holder, NoSuchRegister, Reference, format_holders, group_by_register,
  references_in_map,
}
import ./isa { Address, Instruction, Name, Operand, longest_latency, name_count }
import ./meaning { State, Values, ends_after, state_after }
import ./pool { Hidden }
import ./renaming {
  Effect, Entry, History, RegisterMap, Renamer, Request, full_idle_core_is_small, maps_are_needed,
  needs_are_counted, reference_count,
}
import ./sizing { TooFewRegisters, enough_registers, is_written, writes, written_names }
import ./stats { Stats }

// While the map is being brought back, nothing is renamed. A walk holds the number of instructions
// that it has yet to undo, which are the youngest in the window.
type Recovery = idle | restored | walking(Size)

// The progress of the instruction at the same position in the renamer's window.
type Slot { id: Size, address: Address, finishes_at: Size, is_finished: Bool }

// A hidden register's value, which is none from its allocation until the cycle ready_at.
type Cell {
  value: Int? = 0,
  ready_at: Size = 0,
  // The calendar's item for the last instruction that was given this register.
  writer: ProofOnly<Size> = proof_only(0),
  // The value that the register has, or will have.
  promised: ProofOnly<Int> = proof_only(0),
}

pub type Core {
  pub readonly config: Config,
  pub readonly program: List<Instruction>,
  pub readonly stats: Stats = Stats {},
  decoded: List<Decoded>,
  renamer: Renamer,
  slots: Deque<Slot> = Deque(),
  cells: List<Cell>,
  // Each item is a position in the window plus stats.retired, which retirement doesn't change.
  calendar: Calendar = Calendar(),
  next_address: Address = 0,
  recovery: Recovery = :idle,
  recording: Recording? = none,
  // The stalls that have been charged to each address.
  ledger: List<Charge>,
  // The program's state before each instruction that hasn't been canceled, and after the last.
  path: ProofOnly<List<State>>,
}
  // The core has the sizes that it was given, and never outgrows them.
  claim @cells.size == @config.registers and @renamer.pool.counts.size == @config.registers
  claim @renamer.checkpoint_limit == @config.checkpoints
  claim @slots.size == @renamer.window.size and @slots.size <= @config.window
  claim 0 <= @uncanceled() and @stats.retired + @slots.size <= @stats.renamed

  // The window has the right registers for each instruction, and the calendar has its cycle.
  claim is_decoding(@decoded, @program, @config.eliminates)
  claim has_right_entries(@slots.items(), @uncanceled(), @renamer, @decoded)
  claim lists_unfinished(@calendar, @slots.items(), @uncanceled(), @stats.retired)

  // A register with no value is waiting for one instruction, which finishes before any reader does.
  claim @cells[0].value == 0
  claim has_writers(@cells, @slots.items(), @uncanceled(), @renamer, @stats.retired)
  claim is_scheduled(@cells, @slots.items(), @uncanceled(), @renamer, @stats.retired)

  // Nothing is due later than it has to be, which is why a stall ends.
  claim is_prompt(@cells, @slots.items(), @uncanceled(), @renamer, @calendar.cycle)
  claim every cell in @cells { cell.value is none or cell.ready_at <= @calendar.cycle }

  // What has retired is just what the program would have done, one instruction at a time. The rest
  // goes on from there, except that a branch that's still to run may have been guessed wrong.
  claim @path.size == @uncanceled() + 1 and @path[@uncanceled()].address == @next_address
  claim @path[0] == state_after(@program, @stats.retired)
  claim @stats.retired == 0 or state_after(@program, @stats.retired - 1).address < @program.size
  claim follows_program(@path, @slots.items(), @program)

  // At each of those points, every name's register has that name's value, or will have.
  claim maps_hold_values(@path, @renamer.maps, @cells)
  claim every cell in @cells { cell.value is none or cell.value == cell.promised }

  // A name that the program never writes takes no register.
  claim every name: Name {
    is_written(@program, name) or @renamer.maps[0][Int(name)] == 0
  }

  // Each stalled cycle is charged once.
  claim is_ledger_for(@ledger, @program)
  claim adds_up_to(@ledger, @stats.register_stalls, @stats.window_stalls)

  // A register that's needed never loses its value. A whole cycle may free one and then reuse it,
  // so this is about each action in a cycle.
  claim every method except [run, step, record_cycle, run_cycle] {
    keeps_needed_values(old self, self)
  }

  // Only renaming and a wrong branch change the map that renaming will go on from, so a walk ends
  // with the one that recover chose.
  claim every method except [
    run,
    step,
    record_cycle,
    run_cycle,
    finish_due,
    execute,
    resolve,
    recover,
    rename_next,
    rename_one,
  ] { @next_map() == (old self).next_map() }

  // While a cycle is being recorded, each instruction that's renamed has an event.
  claim every method except [step, record_cycle, note] {
    @renamed_unrecorded() == (old self).renamed_unrecorded()
  }

  claim every method { @program == old @program and @config == old @config }
  claim every method except [step, record_cycle] {
    (@recording is none) == (old @recording is none)
  }

// Returns a core that's about to run the program, with zero in every name.
pub fn Core.new(take program: List<Instruction>, config: Config = Config {}) -> Core {
  claim never panics
  claim result.program == program and result.config == config and result.stats == Stats {}

  Core {
    config,
    decoded: program.map(instruction => decode(instruction, config.eliminates)),
    ledger: blank_ledger(program),
    program,
    renamer: Renamer(config.registers, config.checkpoints),
    cells: List.filled(config.registers, Cell {}),
    path: proof_only([state_after(program, 0)]),
  }
}

// Says whether the program has ended, and all of its instructions have retired.
pub fn Core.is_done(self) -> Bool {
  claim result == (ends_after(@program, @stats.retired) and @slots.is_empty())

  @next_address >= @program.size and @slots.is_empty()
}

// Runs until the program is done, or for this many cycles if that comes first. If the core turns
// out to be too small for the program, this fails, and keeps the cycles that it could run.
pub fn Core.run(edit self, cycles: Size) fails TooFewRegisters {
  claim never panics except [counter_is_full]
  claim terminates

  // No stall lasts forever. At worst, a whole window is undone, and then a division makes the whole
  // trip from being renamed to retiring.
  claim if succeeds and cycles >= @config.window + longest_trip {
    @is_done() or @stats.retired > old @stats.retired
  }

  claim if fails refusal { @cannot_go_on() and @is_explained_by(refusal) }
  claim if cycles > 0 and (old self).cannot_go_on() { fails and identical(self, old self) }
  claim if fails and cycles <= 1 { (old self).cannot_go_on() }

  for passed in 0..cycles {
    invariant if passed == 0 { identical(self, old self) } else { not (old self).cannot_go_on() }
    invariant @stats.retired >= old @stats.retired
    invariant @is_done()
      or @stats.retired > old @stats.retired
      or @wait() <= @config.window + longest_trip - passed

    if @is_done() { return }
    if @is_too_small() { fail @refusal() }
    @run_cycle()
  }

  proof wait_is_short(self)
}

// Runs one cycle, unless the program is done, and returns what happened in it. If the core is too
// small to go on, this fails and changes nothing.
pub fn Core.step(edit self) -> List<Event> fails TooFewRegisters {
  claim never panics except [counter_is_full]
  claim terminates
  claim fails == (old self).cannot_go_on()
  claim if fails refusal { identical(self, old self) and @is_explained_by(refusal) }
  claim if succeeds { renamed_in(result) == @stats.renamed - old @stats.renamed }

  if @is_done() { return [] }
  if @is_too_small() { fail @refusal() }
  @record_cycle()
}

// The stages run last to first, so that an instruction passes through at most one in a cycle.
// This has two callers, so the compiler wouldn't choose to inline it, or its steps that retire,
// finish and advance. They're marked inline since those calls add about 4% to a narrow core's work.
inline fn Core.run_cycle(edit self) {
  claim @stats.retired >= old @stats.retired
  claim (old self).is_done()
    or (old self).is_too_small()
    or @stats.retired > old @stats.retired
    or @wait() < (old self).wait()

  @stats.cycles = @calendar.cycle
  @retire_finished()
  @finish_due()
  @calendar.advance()
  match @recovery {
    :idle => @rename_next()
    :restored => @recovery = :idle
    :walking(remaining) => @walk_back(remaining)
  }

  proof wait_is_short(self)
}

// Returns the number of instructions in the window that aren't waiting to be undone.
fn Core.uncanceled_count(self) -> Size {
  if @recovery is :walking(remaining) { @slots.size - remaining } else { @slots.size }
}
