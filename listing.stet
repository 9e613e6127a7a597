// Lists each instruction that a run renamed, with its hidden registers and what became of it.

import unicode
import ./events { Action, Event, renamed_in }
import ./isa { Address, Instruction, Operand }
import ./pool { Hidden }
import ./renaming { Entry }
import ./window_replay { WindowReplay }

// How an instruction left the window. It's dropped by a checkpoint, or undone by a walk.
pub type Exit = retired | dropped | undone

pub data Departure { cycle: Size, exit: Exit }

pub data Row {
  id: Size,
  address: Address,
  instruction: Instruction,
  // The hidden registers that it was given.
  entry: Entry,
  is_eliminated: Bool,
  // These two are cycles.
  renamed_at: Size,
  finished_at: Size? = none,
  // This is none while it's still in the window, even if a walk is going to undo it.
  departure: Departure? = none,
}

// Takes a run's events from its start, and returns a row for each instruction renamed, by number.
pub fn rows_of(program: [Instruction], events: [Event]) -> List<Row> {
  claim result.size == renamed_in(events)

  var rows = List<Row>(), replay = WindowReplay()
  for event in events {
    instruction = program[event.address]
    if event.action is :renamed(entry) | :eliminated(entry) {
      rows.push(Row {
        id: event.id,
        address: event.address,
        instruction,
        entry,
        is_eliminated: event.action is :eliminated(_),
        renamed_at: event.cycle,
      })
    }

    if is_finish(event.action, instruction) { rows[event.id].finished_at = event.cycle }
    for id in replay.follow(event) {
      rows[id].departure = Departure { cycle: event.cycle, exit: exit_of(event.action) }
    }
  }

  rows
}

fn is_finish(action: Action, instruction: Instruction) -> Bool {
  match action {
    :renamed(_) => instruction is :jump(_)
    :eliminated(_) | :computed(_, _) | :confirmed | :restored(_) | :began_walk(_) => true
    :out_of_registers | :window_full | :undone | :retired(_) => false
  }
}

fn exit_of(action: Action) -> Exit {
  match action {
    :retired(_) => :retired
    :restored(_) => :dropped
    :undone => :undone
    else => panic("nothing else takes an instruction out of the window")
  }
}

// Returns the instruction with hidden registers for its names, as in `add p2, p1, 1`.
pub fn Row.as_renamed(self) -> Text {
  if @is_eliminated { return "shares {@result_text()}" }
  match @instruction {
    :set(_, number) => "set {@result_text()}, {number}"
    :zero(_) => "zero {@result_text()}"
    :move(_, _) => "move {@result_text()}, {input_text(@entry.left)}"
    :compute(operation, _, _, right) => "{operation.name} {@result_text()}, {@inputs_text(right)}"
    :branch(condition, _, right, target) => "{condition.name} {@inputs_text(right)}, @{target}"
    :jump(target) => "jump @{target}"
  }
}

fn Row.result_text(self) -> Text {
  :remap(remap) = @entry.history else panic("a name that's written is given a register")
  "p{remap.to}"
}

fn Row.inputs_text(self, right: Operand) -> Text {
  second = if right is :number(number) { "{number}" } else { input_text(@entry.right) }
  "{input_text(@entry.left)}, {second}"
}

fn input_text(input: Hidden?) -> Text {
  register = input else panic("a name that's read is given a register")
  "p{register}"
}

pub fn format_listing(listing: [Row]) -> Text {
  var rows: List<List<Text>> = [
    ["#", "at", "as written", "as renamed", "renamed", "finished", "left", "how"],
  ]

  for row in listing {
    unfinished = if row.departure is none { "not yet" } else { "never" }
    rows.push([
      "{row.id}",
      "@{row.address}",
      "{row.instruction}",
      row.as_renamed(),
      "{row.renamed_at}",
      row.finished_at.map(cycle => "{cycle}") else unfinished,
      row.departure.map(departure => "{departure.cycle}") else "",
      row.departure?.exit.name else "still in the window",
    ])
  }

  unicode.format_table(rows, [:right, :right, :left, :left, :right, :right, :right])
}
