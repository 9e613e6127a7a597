// The terms of the pipeline's claims, and their lemmas. None of this is compiled.

part of pipeline

// The number of instructions at the front of the window that haven't been canceled.
spec fn Core.live(self) -> Int {
  if @recovery is :walking(remaining) { @slots.size - remaining } else { @slots.size }
}

spec fn Core.is_next_to_finish(self, position: Int) -> Bool {
  @calendar.is_due(@calendar.cycle, @stats.retired + position) and every item: Int {
    if @calendar.is_due(@calendar.cycle, item) { @stats.retired + position <= item }
  }
}

spec fn is_decoding(decoded: [Decoded], program: [Instruction], eliminates: Bool) -> Bool {
  decoded.size == program.size and every address, instruction in program {
    decoded[address] == decode(instruction, eliminates)
  }
}

spec fn has_right_entries(slots: [Slot], live: Int, renamer: Renamer, decoded: [Decoded]) -> Bool {
  live <= slots.size and live <= renamer.window.size and every position in 0..live {
    slots[position].address < decoded.size
      and (slots[position].is_finished or decoded[slots[position].address].handling is :execute)
      and is_entry_for(
        renamer.window.items()[position],
        decoded[slots[position].address].request,
        renamer.maps[position],
      )
  }
}

spec fn is_entry_for(entry: Entry, request: Request, map: RegisterMap) -> Bool {
  entry.left == request.left.map(name => map[Int(name)])
    and entry.right == request.right.map(name => map[Int(name)])
    and if request.effect is :write(name, _) {
      entry.history is :remap(remap) and remap.name == name
    } else {
      entry.history is not :remap(_)
    }
}

// The calendar has each instruction that's still to run, in its cycle, and nothing else.
spec fn lists_unfinished(calendar: Calendar, slots: [Slot], live: Int, retired: Int) -> Bool {
  live <= slots.size
    and every position in 0..live {
      slots[position].is_finished
        or calendar.is_due(slots[position].finishes_at, retired + position)
    }
    and every cycle: Int {
      every item: Int {
        if calendar.is_due(cycle, item) {
          0 <= item - retired < live
            and not slots[item - retired].is_finished
            and slots[item - retired].finishes_at == cycle
        }
      }
    }
}
