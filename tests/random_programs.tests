// Makes up programs and cores that are likely to stall, share registers and guess wrong.

import random
import renamer { Condition, Config, Instruction, Name, Operand, Operation }

// Generated programs seldom loop or share registers, so these use few names and nearby targets.
pub fn random_program(edit rng: random.Rng) -> List<Instruction> {
  size = 4 + rng.below(30)
  names = Name.all[..2 + rng.below(7)]
  List.filled_by(size, address => {
    name = pick(edit rng, names)
    left = pick(edit rng, names)
    number = rng.below(7) - 2
    right: Operand = if rng.below(2) == 0 {
      :register(pick(edit rng, names))
    } else {
      :number(number)
    }

    target = if rng.below(3) == 0 { rng.below(size) } else { address + 1 + rng.below(5) }
    match rng.below(20) {
      0..=1 => :set(name, number)
      2 => :zero(name)
      3..=6 => :move(name, left)
      7..=14 => :compute(pick(edit rng, Operation.all), name, left, right)
      15..=18 => :branch(pick(edit rng, Condition.all), left, right, target)
      else => :jump(target)
    }
  })
}

fn pick<T: Copy>(edit rng: random.Rng, choices: [T]) -> T { choices[rng.below(choices.size)] }

pub fn random_config(edit rng: random.Rng, registers: Int) -> Config {
  Config {
    registers,
    checkpoints: rng.below(4),
    window: 1 + rng.below(24),
    width: 1 + rng.below(4),
    eliminates: rng.below(5) > 0,
  }
}
