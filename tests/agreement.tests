// Runs programs on the core, the plain model and the interpreter, and compares them each cycle.

import random
import renamer { Condition, Config, Core, Instruction, Name, Operand, Operation, Stats }
import ./model { Interpreter, Model }

fn compare(program: [Instruction], config: Config, cycles: Size) -> Stats {
  var core = Core(program, config), model = Model(program, config), interpreter = Interpreter()
  var last_retirement = 0
  for cycle in 1..=cycles {
    expect core.is_done() == model.is_done()
    if core.is_done() {
      expect interpreter.address >= program.size
      for name in Name.all { expect core.value_of(name) == interpreter.values[Int(name)] }
      break
    }

    for event in core.step() {
      :retired(value) = event.action else continue
      expect event.address == interpreter.address
      expect value == interpreter.step(program)
      last_retirement = cycle
    }

    // At worst, a whole window is undone and then a division is renamed, runs and retires.
    expect cycle - last_retirement <= config.window + 14

    model.step()
    expect_same_state(core, model)
  }

  // Recording events makes no difference to a run.
  var quiet = Core(program, config)
  quiet.run(cycles)
  expect_same_state(quiet, model)
  core.stats
}

fn expect_same_state(core: Core, model: Model) {
  expect core.stats == model.stats

  references = model.references()
  expect core.counts().sum() == references.size
  expect core.counts().count(count => count > 0) == Set.of(references).size
  for name in Name.all {
    tag = model.map[Int(name)]
    register = core.register_of(name)
    expect core.value_of(name) == model.values[tag]
    expect core.counts()[register] == references.count(other => other == tag)
    expect Name.all.all(
      other => (core.register_of(other) == register) == (model.map[Int(other)] == tag)
    )
  }
}

test "they agree on any program and core" (program: List<Instruction>, config: Config) {
  _ = compare(program, config, 10)
}

// Generated programs seldom loop or share registers, so these use few names and nearby targets.
fn random_program(edit rng: random.Rng) -> List<Instruction> {
  size = 4 + rng.below(30)
  names = Name.all[..2 + rng.below(7)]
  List.filled_by(size, address => {
    name = pick(edit rng, names)
    left = pick(edit rng, names)
    number = rng.below(7) - 2
    right: Operand = if rng.below(2) == 0 {
      :register(pick(edit rng, names))
    } else {
      :number(number)
    }

    target = if rng.below(3) == 0 { rng.below(size) } else { address + 1 + rng.below(5) }
    match rng.below(20) {
      0..=1 => :set(name, number)
      2 => :zero(name)
      3..=6 => :move(name, left)
      7..=14 => :compute(pick(edit rng, Operation.all), name, left, right)
      15..=18 => :branch(pick(edit rng, Condition.all), left, right, target)
      else => :jump(target)
    }
  })
}

fn pick<T: Copy>(edit rng: random.Rng, choices: [T]) -> T { choices[rng.below(choices.size)] }

test "they agree on busy programs in small cores" {
  set_time_limit(120s)

  var rng = random.new(1), runs = List<Stats>()
  for _ in 0..3000 {
    config = Config {
      registers: 10 + rng.below(4),
      checkpoints: rng.below(4),
      window: 1 + rng.below(24),
      width: 1 + rng.below(4),
      eliminates: rng.below(5) > 0,
    }

    runs.push(compare(random_program(edit rng), config, 120))
  }

  // The programs have to reach the hard cases for this test to mean much.
  expect runs.count(stats => stats.register_stalls > 0) > 100
  expect runs.count(stats => stats.restores > 0 and stats.walks > 0) > 30
  expect runs.count(stats => stats.walk_cycles > stats.walks) > 50
}
