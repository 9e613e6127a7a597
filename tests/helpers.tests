// Runs a program whose lines are separated by semicolons, and shortens what a run returns.

import renamer { Charge, Config, Core, Exit, Instruction, Report, Row }

fn assemble(source: Str) -> List<Instruction> { renamer.assemble(source.replace(";", "\n")) }

pub fn report_of(source: Str, config: Config = Config {}) -> Report {
  renamer.run(assemble(source), config)
}

pub fn core_after(cycles: Size, source: Str, config: Config = Config {}) -> Core {
  var core = Core(assemble(source), config)
  core.run(cycles)
  core
}

pub fn report_after(cycles: Size, source: Str, config: Config = Config {}) -> Report {
  renamer.report_so_far(core_after(cycles, source, config))
}

// Returns each charge's address, its cycles for a register and its cycles for the window.
pub fn numbers(charges: [Charge]) -> List<(Int, Int, Int)> {
  charges.map(charge => (charge.address, charge.register_stalls, charge.window_stalls))
}

// Returns a row as renamed, the cycles when it was renamed, finished and left, and how it left.
pub fn story(row: Row) -> (Text, Int, Size?, Size?, Exit?) {
  (row.as_renamed(), row.renamed_at, row.finished_at, row.departure?.cycle, row.departure?.exit)
}
