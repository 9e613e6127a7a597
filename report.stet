// A run from its first cycle, whole or in part, and how it's shown as a table.

import unicode
import ./charges { Charge, adds_up_to, format_charges, is_ranked }
import ./config { Config }
import ./counter { counter_is_full }
import ./events { Action, Event, renamed_in }
import ./isa { Instruction, Name, name_count }
import ./listing { Row, format_listing, rows_of }
import ./lives { Life, format_lives, lives_of }
import ./meaning { ends_after, state_after }
import ./pipeline { Core }
import ./pool { zero_register }
import ./renaming { Entry, RegisterMap }
import ./sizing { TooFewRegisters, written_names }
import ./stats { Stats }

// The views replay the events from cycle 1, and look up their addresses in the program. So that the
// parts always belong together, only `record` makes a Report, and nothing changes one.
pub type Report {
  pub readonly program: List<Instruction>,
  pub readonly events: List<Event>,
  pub readonly stats: Stats,
  // What the retired instructions left in each name, indexed by Int(name).
  pub readonly values: List<Int>,
  // What the stalls were charged to, as Core.charges returns it.
  pub readonly charges: List<Charge>,
}
  claim renamed_in(@events) == @stats.renamed
  claim @values.size == name_count and every name: Name {
    @values[Int(name)] == state_after(@program, @stats.retired).value_of(name)
  }

  claim adds_up_to(@charges, @stats.register_stalls, @stats.window_stalls) and is_ranked(@charges)

pub data TooLong { max_events: Size }

pub TooLong is Shown {
  fn text(self) -> Text {
    "the run has more events than max_events, which is {@max_events}"
  }
}

// Runs a program on a new core until it ends, or until last_cycle if that comes first.
pub fn record(
  program: [Instruction],
  config: Config,
  max_events: Size,
  last_cycle: Size? = none,
) -> Report fails TooLong | TooFewRegisters {
  claim never panics except [counter_is_full]
  claim if succeeds { result.program == program }
  claim if succeeds and last_cycle is none { ends_after(program, result.stats.retired) }
  claim if fails TooFewRegisters(refusal) {
    config.registers < refusal.enough <= 10 and refusal.enough == written_names(program).size + 2
  }

  var core = Core(program, config), log = List<Event>()
  while not core.is_done() and core.stats.cycles != last_cycle {
    log.append(core.step())
    if log.size > max_events { fail TooLong { max_events } }
  }

  values = Name.all.map(name => core.retired_value_of(name))
  Report { program, events: log, stats: core.stats, values, charges: core.charges() }
}

pub fn Report.value_of(self, name: Name) -> Int {
  claim never panics
  claim result == state_after(@program, @stats.retired).value_of(name)

  @values[Int(name)]
}

// Returns a row for each instruction that was renamed, even on a wrong path, by number.
pub fn Report.listing(self) -> List<Row> {
  claim result.size == @stats.renamed

  rows_of(@program, @events)
}

pub fn Report.listing_table(self) -> Text { format_listing(@listing()) }

// Returns each use of a register by a new result, in the order that they began.
pub fn Report.lives(self) -> List<Life> { lives_of(@events) }

pub fn Report.lives_table(self) -> Text { format_lives(@program, @lives()) }

pub fn Report.charges_table(self) -> Text { format_charges(@charges) }

// Returns a table with a row for each event. The map is shown where it changes, with a star on
// each name that changed, and a stall that lasts several cycles takes one row.
pub fn Report.timeline(self) -> Text {
  var heading: List<Text> = ["cycle", "#", "instruction", "what happened", "free"]
  for name in Name.all { heading.push(name.name) }
  heading.push("freed")

  var rows: List<List<Text>> = [heading], map = [zero_register; name_count], first_cycle = 0
  for index, event in @events {
    if index == 0 or not is_same_stall(@events[index - 1], event) { first_cycle = event.cycle }
    if @events.get(index + 1) is some(next) and is_same_stall(event, next) { continue }

    var row: List<Text> = [
      if first_cycle == event.cycle { "{event.cycle}" } else { "{first_cycle}-{event.cycle}" },
      "{event.id}",
      "{@program[event.address]}",
      describe(event.action),
      "{event.free_count}",
    ]

    row.append(map_cells(map, event.map))
    row.push(event.freed.map(register => "p{register}").join(" "))
    rows.push(row)
    map = event.map
  }

  unicode.format_table(rows, [:right, :right, :left, :left, :right])
}

fn is_same_stall(event: Event, next: Event) -> Bool {
  event.action is :out_of_registers | :window_full and next.action == event.action
}

fn map_cells(before: RegisterMap, after: RegisterMap) -> List<Text> {
  if after == before { return List.filled(name_count, "") }
  List.filled_by(name_count, at => "p{after[at]}{if after[at] == before[at] { "" } else { "*" }}")
}

fn describe(action: Action) -> Text {
  match action {
    :renamed(entry) => "renamed{history_text(entry)}"
    :eliminated(entry) => "eliminated{history_text(entry)}"
    :out_of_registers => "stalled, no free register"
    :window_full => "stalled, window full"
    :computed(register, value) => "computed p{register} = {value}"
    :confirmed => "guessed right"
    :restored(count) => "wrong, checkpoint drops {count}"
    :began_walk(count) => "wrong, walking back {count}"
    :undone => "undone"
    :retired(_) => "retired"
  }
}

fn history_text(entry: Entry) -> Text {
  match entry.history {
    :remap(remap) => ", {remap.name.name} is p{remap.to}"
    :checkpoint(_) => ", map saved"
    :nothing => ""
  }
}

// Returns a line for each total.
pub fn Report.summary(self) -> Text {
  totals = [
    ("cycles", @stats.cycles),
    ("instructions retired", @stats.retired),
    ("moves eliminated", @stats.moves_eliminated),
    ("zeroings eliminated", @stats.zeroings_eliminated),
    ("cycles stalled for a register", @stats.register_stalls),
    ("cycles stalled for the window", @stats.window_stalls),
    ("checkpoints restored", @stats.restores),
    ("backward walks", @stats.walks),
    ("cycles spent walking", @stats.walk_cycles),
    ("instructions thrown away", @stats.discarded),
  ]

  unicode.format_table(totals.map(((label, total)) => ["{total}", "{label}"]), [:right])
}
