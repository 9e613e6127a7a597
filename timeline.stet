// Draws a run's events as a table, with the register map beside them.

import unicode
import ./events { Action, Event }
import ./isa { Instruction, Name, name_count }
import ./pool { zero_register }
import ./renaming { Entry, RegisterMap }

// Returns a table with a row for each event. The map is shown where it changes, with a star on
// each name that changed, and a stall that lasts several cycles takes one row.
pub fn format_timeline(program: [Instruction], events: [Event]) -> Text {
  var heading: List<Text> = ["cycle", "#", "instruction", "what happened", "free"]
  for name in Name.all { heading.push(name.name) }
  heading.push("freed")

  var rows: List<List<Text>> = [heading], map = [zero_register; name_count], first_cycle = 0
  for index, event in events {
    if index == 0 or not is_same_stall(events[index - 1], event) { first_cycle = event.cycle }
    if events.get(index + 1) is some(next) and is_same_stall(event, next) { continue }

    var row: List<Text> = [
      if first_cycle == event.cycle { "{event.cycle}" } else { "{first_cycle}-{event.cycle}" },
      "{event.id}",
      "{program[event.address]}",
      describe(event.action),
      "{event.free_count}",
    ]

    row.append(map_cells(map, event.map))
    row.push(event.freed.map(register => "p{register}").join(" "))
    rows.push(row)
    map = event.map
  }

  unicode.format_table(rows, [:right, :right, :left, :left, :right])
}

fn is_same_stall(event: Event, next: Event) -> Bool {
  event.action is :out_of_registers | :window_full and next.action == event.action
}

fn map_cells(before: RegisterMap, after: RegisterMap) -> List<Text> {
  if after == before { return List.filled(name_count, "") }
  List.filled_by(name_count, at => "p{after[at]}{if after[at] == before[at] { "" } else { "*" }}")
}

fn describe(action: Action) -> Text {
  match action {
    :renamed(entry) => "renamed{history_text(entry)}"
    :eliminated(entry) => "eliminated{history_text(entry)}"
    :out_of_registers => "stalled, no free register"
    :window_full => "stalled, window full"
    :computed(register, value) => "computed p{register} = {value}"
    :confirmed => "guessed right"
    :restored(count) => "wrong, checkpoint drops {count}"
    :began_walk(count) => "wrong, walking back {count}"
    :undone => "undone"
    :retired(_) => "retired"
  }
}

fn history_text(entry: Entry) -> Text {
  match entry.history {
    :remap(remap) => ", {remap.name.name} is p{remap.to}"
    :checkpoint(_) => ", map saved"
    :nothing => ""
  }
}
