// A slow, plain core to compare the real one with. It has no counts, free list or calendar, and it
// never reuses a register: each result gets a new tag, and it searches for whatever it needs.

import renamer {
  Action, Cause, Charge, Computed, Config, Departure, Entry, Event, Exit, Freed, Hidden, Hold,
  Holder, Instruction, Life, Name, Operand, RegisterMap, Remap, Role, Row, Stats,
}

// An index into Model.values. Tag 0 is the zero register. The model's events have tags where the
// core's have register numbers.
pub type Tag = Hidden

type InFlight {
  id: Int,
  address: Int,
  inputs: List<Tag>,
  // The tags that it displaced from the map and put in it, or nothing if it writes no name.
  outputs: List<Tag> = [],
  map_before: RegisterMap,
  has_checkpoint: Bool = false,
  is_eliminated: Bool = false,
  cycles_left: Int = 1,
  is_canceled: Bool = false,
  renamed_at: Int,
  finished_at: Size? = none,
  // What it referred to when it was renamed.
  entry: Entry = Entry { left: none, right: none },
}

pub type Model {
  program: List<Instruction>,
  config: Config,
  pub stats: Stats = Stats {},
  pub map: RegisterMap = [0; 8],
  pub values: List<Int?> = [0],
  window: List<InFlight> = [],
  next_address: Int = 0,
  events: List<Event> = [],
  // The tags that something referred to after the last event.
  in_use: Set<Tag> = Set.of([0]),
  // For each stalled cycle, the address of the oldest instruction and the kind of stall.
  stalls: List<(Int, Action)> = [],
  // A row for each instruction that has left the window, in the order that they left.
  departed: List<Row> = [],
  // Each tag but 0 is one life, so tag 1's comes first.
  pub lives: List<Life> = [],
  // The address of a result that found no register, and no instruction to wait for.
  pub refused_at: Int? = none,
}

pub fn Model.new(take program: List<Instruction>, config: Config) -> Model {
  Model { program, config }
}

pub fn Model.is_done(self) -> Bool { @next_address >= @program.size and @window.is_empty() }

pub fn Model.references(self) -> List<Tag> {
  var tags: List<Tag> = [0]
  tags.extend(@map)
  for held in @window {
    tags += held.inputs + held.outputs
    if held.has_checkpoint { tags.extend(held.map_before) }
  }

  tags
}

pub fn Model.holders(self, tag: Tag) -> List<Holder> {
  var holders: List<Holder> = if tag == 0 { [:permanent] } else { [] }
  for name in Name.all {
    if @map[Int(name)] == tag { holders.push(:name(name)) }
  }

  for held in @window {
    var roles = List<Role>()
    if held.inputs.get(0) == tag { roles.push(:first_input) }
    if held.inputs.get(1) == tag { roles.push(:second_input) }
    if held.outputs.get(1) == tag { roles.push(:result) }
    if held.outputs.get(0) == tag { roles.push(:displaced) }
    for name in Name.all {
      if held.has_checkpoint and held.map_before[Int(name)] == tag { roles.push(:checkpoint(name)) }
    }

    for role in roles {
      hold = Hold { id: held.id, address: held.address, role, awaits_undo: held.is_canceled }
      holders.push(:instruction(hold))
    }
  }

  holders
}

pub fn Model.charges(self) -> List<Charge> {
  var charges = List<Charge>()
  for address, instruction in @program {
    register_stalls = @stalls.count(stall => stall == (address, :out_of_registers))
    window_stalls = @stalls.count(stall => stall == (address, :window_full))
    total = register_stalls + window_stalls
    if total == 0 { continue }
    ahead = charges.count(other => other.register_stalls + other.window_stalls >= total)
    charges.insert(ahead, Charge { address, instruction, register_stalls, window_stalls })
  }

  charges
}

// Runs one cycle, and returns what happened in it.
pub fn Model.step(edit self) -> List<Event> {
  @run_cycle()
  replace(edit @events, [])
}

fn Model.note(edit self, id: Int, address: Int, action: Action) {
  references = @references()
  before = replace(edit @in_use, Set.of(references))
  for edit life in @lives {
    if life.freed is not none { continue }
    count = references.count(tag => tag == life.register)
    life.highest_count = max(life.highest_count, count)
    if count == 0 {
      life.freed = Freed { cycle: @stats.cycles, id, cause: cause_of(action) }
    }
  }

  @events.push(Event {
    cycle: @stats.cycles,
    id,
    address,
    action,
    map: @map,
    freed: before.difference(@in_use).keys(),
    free_count: @config.registers - @in_use.size,
  })
}

fn cause_of(action: Action) -> Cause {
  expect action is :retired(_) | :restored(_) | :undone
  if action is :retired(_) { :retirement } else if action is :undone { :undo } else { :restore }
}

fn Model.remove(edit self, position: Int, exit: Exit) {
  held = @window.remove(position)
  @departed.push(@row_of(held, Departure { cycle: @stats.cycles, exit }))
}

pub fn Model.rows(self) -> List<Row> {
  (@departed + @window.map(held => @row_of(held, none))).sorted_by(row => row.id)
}

fn Model.row_of(self, held: InFlight, departure: Departure?) -> Row {
  InFlight { id, address, entry, is_eliminated, renamed_at, finished_at, .. } = held
  Row {
    id,
    address,
    instruction: @program[address],
    entry,
    is_eliminated,
    renamed_at,
    finished_at,
    departure,
  }
}

fn Model.run_cycle(edit self) {
  @stats.cycles += 1
  for _ in 0..@config.width { @retire() }
  was_walking = @window.any(held => held.is_canceled)
  recovery = @execute()
  if recovery == :restored { return }
  if recovery == :walking or was_walking { return @walk() }
  for _ in 0..@config.width {
    if not @rename() { return }
  }
}

fn Model.retire(edit self) {
  oldest = @window.first() else return
  if oldest.cycles_left > 0 or oldest.is_canceled { return }
  if oldest.is_eliminated and @program[oldest.address] is :move(_, _) {
    @stats.moves_eliminated += 1
  } else if oldest.is_eliminated {
    @stats.zeroings_eliminated += 1
  }

  @stats.retired += 1
  @remove(0, :retired)
  value = if oldest.outputs is [_, tag] { @values[tag] } else { none }
  @note(oldest.id, oldest.address, :retired(value))
}

type Recovery = unneeded | restored | walking

// Gives a cycle of work to each instruction whose inputs were ready when the cycle began.
fn Model.execute(edit self) -> Recovery {
  ready = copy @values
  for position in 0..@window.size {
    held = @window[position]
    inputs = held.inputs.filter_map(tag => ready[tag])
    if held.is_canceled or held.cycles_left == 0 or inputs.size < held.inputs.size { continue }
    @window[position].cycles_left -= 1
    if held.cycles_left > 1 { continue }
    @window[position].finished_at = @stats.cycles

    instruction = @program[held.address]
    if instruction is not :branch(_, _, _, target) {
      value = result_of(instruction, inputs)
      @values[held.outputs[1]] = value
      @lives[held.outputs[1] - 1].computed = Computed { value, cycle: @stats.cycles }
      @note(held.id, held.address, :computed(held.outputs[1], value))
      continue
    }

    @window[position].has_checkpoint = false
    if is_taken(instruction, inputs) == (target <= held.address) {
      @note(held.id, held.address, :confirmed)
      continue
    }

    wrong_count = @window[position + 1..].size
    @next_address = if is_taken(instruction, inputs) { target } else { held.address + 1 }
    for edit younger in @window[position + 1..] {
      if not younger.is_canceled { @stats.discarded += 1 }
      younger.is_canceled = true
    }

    if not held.has_checkpoint {
      @stats.walks += 1
      @note(held.id, held.address, :began_walk(wrong_count))
      return :walking
    }

    @stats.restores += 1
    for _ in 0..wrong_count { @remove(position + 1, :dropped) }
    @map = held.map_before
    @note(held.id, held.address, :restored(wrong_count))
    return :restored
  }

  :unneeded
}

fn Model.walk(edit self) {
  @stats.walk_cycles += 1
  for _ in 0..@config.width {
    if copy @window.last() is some(youngest) and youngest.is_canceled {
      @map = youngest.map_before
      @remove(@window.size - 1, :undone)
      @note(youngest.id, youngest.address, :undone)
    }
  }
}

// Returns false if nothing more can be renamed in this cycle.
fn Model.rename(edit self) -> Bool {
  id = @stats.renamed
  address = @next_address
  instruction = @program.get(address) else return false
  if @window.size >= @config.window {
    @stats.window_stalls += 1
    @stalls.push((@window[0].address, :window_full))
    @note(id, address, :window_full)
    return false
  }

  inputs = names_read(instruction).map(name => @map[Int(name)])
  var held = InFlight { id, address, inputs, map_before: @map, renamed_at: @stats.cycles }
  if name_written(instruction) is some(name) {
    var tag = Tag(@values.size)
    if @config.eliminates and (is_zeroing(instruction) or instruction is :move(_, _)) {
      tag = if is_zeroing(instruction) { 0 } else { inputs[0] }
      held = InFlight { ..held, inputs: [], cycles_left: 0, is_eliminated: true }
      if instruction is :move(_, _) and tag != 0 { @lives[tag - 1].shared_by.push(id) }
    } else if Set.of(@references()).size == @config.registers {
      if @window.is_empty() {
        @refused_at = address
        return false
      }

      @stats.register_stalls += 1
      @stalls.push((@window[0].address, :out_of_registers))
      @note(id, address, :out_of_registers)
      return false
    } else {
      @values.push(none)
      @lives.push(Life { register: tag, taken_by: id, address, taken_at: @stats.cycles })
    }

    held.outputs = [@map[Int(name)], tag]
    @map[Int(name)] = tag
  }

  @next_address += 1
  match instruction {
    :compute(:mul, _, _, _) => held.cycles_left = 3
    :compute(:div | :rem, _, _, _) => held.cycles_left = 12
    :branch(_, _, _, target) => {
      held.has_checkpoint = @window.count(other => other.has_checkpoint) < @config.checkpoints
      if target <= address { @next_address = target }
    }
    :jump(target) => {
      held.cycles_left = 0
      @next_address = target
    }
    else => {}
  }

  if held.cycles_left == 0 { held.finished_at = @stats.cycles }
  entry = entry_of(held, instruction)
  @window.push(InFlight { ..held, entry })
  @stats.renamed += 1
  @note(id, address, if held.is_eliminated { :eliminated(entry) } else { :renamed(entry) })
  true
}

fn entry_of(held: InFlight, instruction: Instruction) -> Entry {
  var entry = Entry { left: held.inputs.get(0), right: held.inputs.get(1) }
  if held.has_checkpoint { entry.history = :checkpoint(held.map_before) }
  if name_written(instruction) is some(name) {
    entry.history = :remap(Remap { name, from: held.outputs[0], to: held.outputs[1] })
  }

  entry
}

// Runs a program one instruction at a time, with no renaming at all.
pub type Interpreter { pub values: List<Int> = List.filled(8, 0), pub address: Int = 0 }

pub fn Interpreter.new() -> Interpreter { Interpreter {} }

// Returns the value that the instruction wrote, if it wrote one.
pub fn Interpreter.step(edit self, program: [Instruction]) -> Int? {
  instruction = program[@address]
  inputs = names_read(instruction).map(name => @values[Int(name)])
  @address = match instruction {
    :jump(target) => target
    :branch(_, _, _, target) if is_taken(instruction, inputs) => target
    else => @address + 1
  }

  name = try name_written(instruction)
  @values[Int(name)] = result_of(instruction, inputs)
  @values[Int(name)]
}

// Returns the fewest registers that a program's first instructions fit in, by README.md's rule for
// choosing a size. This knows nothing of cycles, windows or guesses.
pub fn fewest_registers(program: [Instruction], eliminates: Bool, count: Int) -> Int {
  // Each name has the number of the step that made its result, or 0 for p0.
  var interpreter = Interpreter(), results = [0; 8], fewest = 3
  for step in 1..=count {
    instruction = program.get(interpreter.address) else break
    _ = interpreter.step(program)
    name = name_written(instruction) else continue
    if eliminates and is_zeroing(instruction) {
      results[Int(name)] = 0
    } else if eliminates and instruction is :move(_, source) {
      results[Int(name)] = results[Int(source)]
    } else {
      fewest = max(fewest, Set.of(results).count(result => result != 0) + 2)
      results[Int(name)] = step
    }
  }

  fewest
}

fn names_read(instruction: Instruction) -> List<Name> {
  match instruction {
    :compute(_, _, left, :register(right)) | :branch(_, left, :register(right), _) => [left, right]
    :compute(_, _, left, _) | :branch(_, left, _, _) | :move(_, left) => [left]
    else => []
  }
}

fn name_written(instruction: Instruction) -> Name? {
  match instruction {
    :set(name, _) | :zero(name) | :move(name, _) | :compute(_, name, _, _) => name
    else => none
  }
}

fn is_zeroing(instruction: Instruction) -> Bool {
  names = names_read(instruction)
  instruction is :zero(_) | :set(_, 0)
    or (instruction is :compute(:xor | :sub, _, _, _) and names.size == 2 and names[0] == names[1])
}

// The arithmetic itself is the package's, which isa.tests checks.
fn result_of(instruction: Instruction, inputs: [Int]) -> Int {
  match instruction {
    :set(_, number) => number
    :move(_, _) => inputs[0]
    :compute(operation, _, _, right) => operation.apply(inputs[0], second(right, inputs))
    else => 0
  }
}

fn is_taken(instruction: Instruction, inputs: [Int]) -> Bool {
  instruction is :branch(condition, _, right, _)
    and condition.holds(inputs[0], second(right, inputs))
}

fn second(operand: Operand, inputs: [Int]) -> Int {
  if operand is :number(number) { number } else { inputs[1] }
}
