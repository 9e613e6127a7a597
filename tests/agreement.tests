// Runs programs on the core, the plain model and the interpreter, and compares them each cycle.

import random
import renamer {
  Action, Config, Core, Entry, Event, HeldRegister, Hidden, Instruction, Life, Name, RegisterMap,
  Remap, Report, Row, Stats,
}
import ./model { Interpreter, Model, Tag, fewest_registers }
import ./random_programs { random_config, random_program }

// One program, run in all three ways at once.
type Runs {
  program: List<Instruction>,
  config: Config,
  core: Core,
  model: Model,
  interpreter: Interpreter = Interpreter(),
  numbering: Numbering,
  // The core's events so far, and the last cycle in which anything retired.
  log: List<Event> = [],
  last_retirement: Int = 0,
}

// Compares all that a caller can see of up to this many cycles, and returns their totals.
fn compare(program: [Instruction], config: Config, cycles: Size) -> Stats {
  var runs = Runs {
    program,
    config,
    core: Core(program, config),
    model: Model(program, config),
    numbering: Numbering(config.registers),
  }

  runs.step_together(cycles)
  expect fewest_registers(program, config.eliminates, runs.core.stats.retired) <= config.registers

  quiet = runs.expect_same_quiet_run(cycles)

  // Many of these programs never end, so this reports on the run so far.
  report = renamer.report_so_far(quiet)
  runs.expect_same_report(report)
  runs.expect_same_views(report)
  expect_lives_fill_the_registers(report, config.registers)
  runs.core.stats
}

fn Runs.step_together(edit self, cycles: Size) {
  for cycle in 1..=cycles {
    expect @core.is_done() == @model.is_done()
    if @core.is_done() { return @expect_same_answers() }
    if @model.refused_at is some(address) { return @expect_refusal(address) }
    @expect_same_cycle(cycle)
  }
}

fn Runs.expect_same_answers(self) {
  expect @interpreter.address >= @program.size
  for name in Name.all {
    expect @core.value_of(name) == @interpreter.values[Int(name)]
  }
}

fn Runs.expect_refusal(edit self, address: Int) {
  Config { registers, eliminates, .. } = @config
  expect @core.step() fails refusal
    and refusal.address == address
    and refusal.enough >= fewest_registers(@program, eliminates, 1000)

  expect address == @interpreter.address
  expect registers < fewest_registers(@program, eliminates, @core.stats.retired + 1)
  expect_same_state(@core, @model, @numbering)
}

fn Runs.expect_same_cycle(edit self, cycle: Int) {
  events = @core.step()
  expected = @model.step()
  expect events.size == expected.size
  for index, event in events {
    @numbering.expect_same(event, expected[index])
    :retired(value) = event.action else continue
    expect event.address == @interpreter.address
    expect value == @interpreter.step(@program)
    @last_retirement = cycle
  }

  // At worst, a whole window is undone, and then a division takes a cycle to be renamed, 12 to run
  // and one to retire.
  expect cycle - @last_retirement <= @config.window + 14

  @log.append(events)
  expect_same_state(@core, @model, @numbering)
  expect_same_holders(@core, @model, @numbering, asked: cycle % @config.registers)
}

// Neither recording events nor looking at the views makes any difference to a run. This returns a
// core that has done neither.
fn Runs.expect_same_quiet_run(self, cycles: Size) -> Core {
  var quiet = Core(@program, @config)
  if @model.refused_at is some(address) and @model.stats.cycles < cycles {
    expect quiet.run(cycles) fails refusal and refusal.address == address
  } else {
    quiet.run(cycles)
  }

  expect_same_state(quiet, @model, @numbering)
  expect quiet.held_registers() == @core.held_registers()
  expect @core.charges() == @model.charges() and quiet.charges() == @model.charges()
  quiet
}

fn Runs.expect_same_report(self, report: Report) {
  expect report.program == @program and report.events == @log
  expect report.values == @interpreter.values
  expect report.stats == @model.stats and report.charges == @model.charges()
}

fn Runs.expect_same_views(self, report: Report) {
  expect_same_listing(report, @model, @numbering)
  expect report.lives()
    == @model.lives.map(life => Life { ..life, register: @numbering.registers[life.register] })
}

// The register that each of the model's tags stands for, and those that are free, oldest first.
type Numbering { registers: List<Hidden> = [0], free: Deque<Hidden> }

fn Numbering.new(size: Int) -> Numbering {
  Numbering { free: Deque.of(List.filled_by(size - 1, index => Hidden(index + 1))) }
}

// Compares every part of an event with the model's. A new tag has to get the register that has been
// free for longest. The core chooses only the order of registers that are freed together.
fn Numbering.expect_same(edit self, event: Event, expected: Event) {
  if expected.map.has(Tag(@registers.size)) { @registers.push(@free.remove(0)) }
  expect Event { ..event, freed: event.freed.sorted() } == Event {
    ..expected,
    action: @action(expected.action),
    map: @map(expected.map),
    freed: expected.freed.map(tag => @registers[tag]).sorted(),
  }

  for register in event.freed { @free.push_back(register) }
}

fn Numbering.map(self, map: RegisterMap) -> RegisterMap {
  var registers = map
  for edit tag in registers { tag = @registers[tag] }
  registers
}

fn Numbering.action(self, action: Action) -> Action {
  match action {
    :renamed(entry) => :renamed(@entry(entry))
    :eliminated(entry) => :eliminated(@entry(entry))
    :computed(tag, value) => :computed(@registers[tag], value)
    else => action
  }
}

fn Numbering.entry(self, entry: Entry) -> Entry {
  Entry {
    left: entry.left.map(tag => @registers[tag]),
    right: entry.right.map(tag => @registers[tag]),
    history: match entry.history {
      :remap(remap) =>
        :remap(Remap { ..remap, from: @registers[remap.from], to: @registers[remap.to] })
      :checkpoint(saved) => :checkpoint(@map(saved))
      :nothing => :nothing
    },
  }
}

fn expect_same_state(core: Core, model: Model, numbering: Numbering) {
  expect core.stats == model.stats
  expect core.charges().sum(charge => charge.register_stalls) == core.stats.register_stalls
  expect core.charges().sum(charge => charge.window_stalls) == core.stats.window_stalls

  references = model.references()
  expect core.counts().sum() == references.size
  expect core.counts().count(count => count > 0) == Set.of(references).size
  for name in Name.all {
    tag = model.map[Int(name)]
    register = core.register_of(name)
    expect register == numbering.registers[tag]
    expect core.value_of(name) == model.values[tag]
    expect core.counts()[register] == references.count(other => other == tag)
    expect Name.all.all(
      other => (core.register_of(other) == register) == (model.map[Int(other)] == tag)
    )
  }
}

fn expect_same_holders(core: Core, model: Model, numbering: Numbering, asked: Int) {
  expected = Set.of(model.references()).map(tag => {
    holders = model.holders(tag)
    register = numbering.registers[tag]
    HeldRegister { register, value: model.values[tag], count: holders.size, holders }
  })

  expect core.held_registers() == expected.sorted_by(held => held.register)
  expect core.holders(asked)
    == expected.filter(held => held.register == asked).flat_map(held => held.holders)
}

fn expect_same_listing(report: Report, model: Model, numbering: Numbering) {
  rows = report.listing()
  expect rows.map(row => row.id) == List.filled_by(report.stats.renamed, id => id)
  expect rows == model.rows().map(row => Row { ..row, entry: numbering.entry(row.entry) })

  expect rows.count(row => row.departure?.exit == :retired) == report.stats.retired
  if model.is_done() {
    expect rows.size == report.stats.retired + report.stats.discarded
  }
}

// This goes by the report alone. No life begins while its register has another, and after every
// event, each register is p0, in one open life or free.
fn expect_lives_fill_the_registers(report: Report, size: Int) {
  var waiting = Deque.of(report.lives()), open = List<Life>()
  var free = Set.of(List.filled_by(size - 1, index => Hidden(index + 1)))
  for event in report.events {
    if event.action is :renamed(_) and waiting.first()?.taken_by == event.id {
      life = waiting.remove(0)
      expect life.taken_at == event.cycle and free.has(life.register)
      expect open.all(other => other.register != life.register)
      open.push(life)
      _ = free.swap_remove(life.register)
    }

    if event.action is :retired(_) | :restored(_) | :undone {
      open.retain(
        life => not (life.freed is some(freed)
          and freed.cycle == event.cycle
          and freed.id == event.id)
      )
    }

    free.extend(event.freed)
    expect open.all(life => life.register != 0 and not free.has(life.register))
    expect free.size == event.free_count and open.size + free.size + 1 == size
  }

  expect waiting.is_empty() and open.all(life => life.freed is none)
}

test "they agree on any program and core" (program: List<Instruction>, config: Config) {
  _ = compare(program, config, 10)
}

type Trial { program: List<Instruction>, config: Config, stats: Stats }

// Compares 3,000 random programs, each on a core with from `least` to `most` registers.
fn random_trials(seed: Int, least: Int, most: Int) -> List<Trial> {
  var rng = random.new(seed)
  trials = List.filled_by(3000, _ => {
    registers = least + rng.below(most - least + 1)
    config = random_config(edit rng, registers)
    program = random_program(edit rng)
    Trial { program, config, stats: compare(program, config, 120) }
  })

  // The programs have to reach the hard cases for the comparison to mean much.
  runs = trials.map(trial => trial.stats)
  expect runs.count(stats => stats.register_stalls > 0) > 100
  expect runs.count(stats => stats.register_stalls > 0 and stats.window_stalls > 0) > 30
  expect runs.count(stats => stats.restores > 0 and stats.walks > 0) > 30
  expect runs.count(stats => stats.walk_cycles > stats.walks) > 50
  trials
}

// Returns the fewest registers that this many of a trial's instructions fit in.
fn Trial.fewest(self, count: Int) -> Int { fewest_registers(@program, @config.eliminates, count) }

test "they agree in cores of 10 to 13 registers, which any program fits in" {
  set_time_limit(120s)

  _ = random_trials(seed: 1, least: 10, most: 13)
}

test "they agree in cores of 3 to 9 registers, which refuse just the programs that can't fit" {
  set_time_limit(120s)

  trials = random_trials(seed: 2, least: 3, most: 9)
  refused = trials.count(trial => trial.fewest(trial.stats.retired + 1) > trial.config.registers)
  just_fit = trials.count(trial => trial.fewest(1000) == trial.config.registers)
  expect refused > 300 and just_fit > 300
}

// Shows a core's run so far in every table, and returns the listing.
fn expect_every_table(core: Core) -> List<Row> {
  report = renamer.report_so_far(core)
  rows = report.listing()
  listing = report.listing_table()
  expect listing.lines()[1..].size == core.stats.renamed
  expect listing.count("still in the window") == rows.count(row => row.departure is none)
  expect report.lives_table().lines()[1..].size == report.lives().size
  expect report.charges_table() == core.charges_table()
  expect report.timeline().count("retired") == core.stats.retired
  rows
}

test "they agree on a run that's stopped at any cycle, and every table can show it" {
  set_time_limit(120s)

  var rng = random.new(3), in_a_walk = 0
  for _ in 0..500 {
    registers = 3 + rng.below(20)
    config = Config { ..random_config(edit rng, registers), checkpoints: rng.below(2) }
    program = random_program(edit rng)
    for cycles in 0..20 {
      if compare(program, config, cycles).cycles < cycles { break }
      var core = Core(program, config)
      core.run(cycles)
      rows = expect_every_table(core)
      thrown_away = rows.count(row => row.departure?.exit is some(:dropped | :undone))
      in_a_walk += Int(thrown_away < core.stats.discarded)
    }
  }

  expect in_a_walk > 30
}
