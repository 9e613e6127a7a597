// A run from its first cycle, whole or in part. Each view of it is worked out in its own file.

import ./charges { Charge, adds_up_to, format_charges, is_ranked }
import ./config { Config }
import ./counter { counter_is_full }
import ./events { Event, renamed_in }
import ./isa { Instruction, Name, name_count }
import ./listing { Row, format_listing, rows_of }
import ./lives { Life, format_lives, lives_of }
import ./meaning { ends_after, state_after }
import ./pipeline { Core }
import ./sizing { TooFewRegisters, written_names }
import ./stats { Stats, format_summary }
import ./timeline { format_timeline }

// The views replay the events from cycle 1, and look up their addresses in the program. So that the
// parts always belong together, only `report_on` makes a Report, and nothing changes one.
pub type Report {
  pub readonly program: List<Instruction>,
  pub readonly events: List<Event>,
  pub readonly stats: Stats,
  // What the retired instructions left in each name, indexed by Int(name).
  pub readonly values: List<Int>,
  // What the stalls were charged to, as Core.charges returns it.
  pub readonly charges: List<Charge>,
}
  claim renamed_in(@events) == @stats.renamed
  claim @values.size == name_count and every name: Name {
    @values[Int(name)] == state_after(@program, @stats.retired).value_of(name)
  }

  claim adds_up_to(@charges, @stats.register_stalls, @stats.window_stalls) and is_ranked(@charges)

pub data TooLong { max_events: Size }

pub TooLong is Shown {
  fn text(self) -> Text {
    "the run has more events than max_events, which is {@max_events}"
  }
}

// Runs a program on a new core until it ends.
pub fn record(program: [Instruction], config: Config, max_events: Size) -> Report
    fails TooLong | TooFewRegisters {
  claim never panics except [counter_is_full]
  claim if succeeds {
    result.program == program and ends_after(program, result.stats.retired)
  }

  claim if fails TooFewRegisters(refusal) {
    config.registers < refusal.enough <= 10 and refusal.enough == written_names(program).size + 2
  }

  var core = Core(program, config), log = List<Event>()
  while not core.is_done() { keep(edit log, core.step(), max_events) }
  report_on(core, log)
}

// Runs a core's cycles again on a new one. The original got through them all, so unlike step, this
// doesn't ask before each whether the core is done or too small.
pub fn record_again(original: Core, max_events: Size) -> Report fails TooLong {
  claim never panics except [counter_is_full]
  claim if succeeds { result.program == original.program }

  var core = Core(original.program, original.config), log = List<Event>()
  for _ in 0..original.stats.cycles { keep(edit log, core.record_cycle(), max_events) }
  report_on(core, log)
}

fn keep(edit log: List<Event>, take events: List<Event>, max_events: Size) fails TooLong {
  log.append(events)
  if log.size > max_events { fail TooLong { max_events } }
}

// The events have to be all of the core's, from cycle 1.
fn report_on(core: Core, take events: List<Event>) -> Report {
  proved require renamed_in(events) == core.stats.renamed

  values = Name.all.map(name => core.retired_value_of(name))
  Report { program: core.program, events, stats: core.stats, values, charges: core.charges() }
}

pub fn Report.value_of(self, name: Name) -> Int {
  claim never panics
  claim result == state_after(@program, @stats.retired).value_of(name)

  @values[Int(name)]
}

// Returns a row for each instruction that was renamed, even on a wrong path, by number.
pub fn Report.listing(self) -> List<Row> {
  claim result.size == @stats.renamed

  rows_of(@program, @events)
}

pub fn Report.listing_table(self) -> Text { format_listing(@listing()) }

// Returns each use of a register by a new result, in the order that they began.
pub fn Report.lives(self) -> List<Life> { lives_of(@events) }

pub fn Report.lives_table(self) -> Text { format_lives(@program, @lives()) }

pub fn Report.charges_table(self) -> Text { format_charges(@charges) }

// Returns a table with a row for each event, or for each stall that lasts several cycles.
pub fn Report.timeline(self) -> Text { format_timeline(@program, @events) }

// Returns a line for each total.
pub fn Report.summary(self) -> Text { format_summary(@stats) }
