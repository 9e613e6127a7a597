// Tells the story of each use of a hidden register, from a new result taking it until it's freed.

import unicode
import ./events { Event }
import ./isa { Address, Instruction, name_count }
import ./pool { Hidden, zero_register }
import ./renaming { Entry, RegisterMap }
import ./window_replay { WindowReplay }

pub data Life {
  register: Hidden,
  // The number and the address of the instruction that took it, and the cycle when it did.
  taken_by: Size,
  address: Address,
  taken_at: Size,
  computed: Computed? = none,
  // The numbers of the eliminated moves that shared it.
  shared_by: List<Size> = [],
  highest_count: Int = 0,
  // This is none if the register is still held at the end.
  freed: Freed? = none,
}

pub data Computed { value: Int, cycle: Size }

// For a restore, the id is the branch's.
pub data Freed { cycle: Size, id: Size, cause: Cause }

pub type Cause = retirement | restore | undo

// A life that hasn't ended, as its index among all the lives and its register's count now.
type Open { index: Size, count: Int = 0 }

// Events don't carry counts, so this works them out from the map and the window.
type Replay {
  lives: List<Life> = [],
  open: Map<Hidden, Open> = Map(),
  map: RegisterMap = [zero_register; name_count],
  window_replay: WindowReplay = WindowReplay(),
  // What each instruction refers to, by number.
  entries: List<Entry> = [],
}

// Returns the lives that began in these events, in that order.
pub fn lives_of(events: [Event]) -> List<Life> {
  var replay = Replay {}
  for event in events {
    replay.follow_action(event)
    replay.follow_counts(event)
    for register in event.freed { replay.close(register, event) }
  }

  replay.lives
}

fn Replay.follow_action(edit self, event: Event) {
  match event.action {
    :renamed(Entry { history: :remap(remap), .. }) => {
      @open[remap.to] = Open { index: @lives.size }
      @lives.push(Life {
        register: remap.to,
        taken_by: event.id,
        address: event.address,
        taken_at: event.cycle,
      })
    }
    :eliminated(Entry { history: :remap(remap), .. }) if remap.to != zero_register =>
      @lives[@open_life(remap.to).index].shared_by.push(event.id)
    :computed(register, value) => @lives[@open_life(register).index].computed = Computed {
      value,
      cycle: event.cycle,
    }
    else => {}
  }
}

// References are dropped before any are added, so a count can't peak in the middle of an event.
fn Replay.follow_counts(edit self, event: Event) {
  for id in @window_replay.follow(event) { @count_entry(@entries[id], -1) }

  // A branch gives up its checkpoint when it runs.
  if event.action is :confirmed | :restored(_)
      and @entries[event.id].history is :checkpoint(saved) {
    for register in saved { @count(register, -1) }
    @entries[event.id].history = :nothing
  }

  if event.map != @map {
    for register in replace(edit @map, event.map) { @count(register, -1) }
    for register in event.map { @count(register, 1) }
  }

  if event.action is :renamed(entry) | :eliminated(entry) {
    @entries.push(entry)
    @count_entry(entry, 1)
  }
}

fn Replay.count_entry(edit self, entry: Entry, change: Int) {
  for (register, _) in entry.holds() { @count(register, change) }
}

fn Replay.count(edit self, register: Hidden, change: Int) {
  if register == zero_register { return }
  edit open = @open_life(register)
  open.count += change
  Open { index, count } = open
  @lives[index].highest_count = max(@lives[index].highest_count, count)
}

fn Replay.close(edit self, register: Hidden, event: Event) {
  cause: Cause = match event.action {
    :retired(_) => :retirement
    :restored(_) => :restore
    :undone => :undo
    else => panic("a register is freed only when an instruction leaves the window")
  }

  open = @open.swap_remove(register) else panic("a register that's freed was in use")
  @lives[open.index].freed = Freed { cycle: event.cycle, id: event.id, cause }
}

fn Replay.open_life(self, register: Hidden) -> edit Open {
  @open.get(register) else panic("a register that's in use has been taken")
}

// The moves come last, since the last column isn't padded and one life can have thousands.
pub fn format_lives(program: [Instruction], lives: [Life]) -> Text {
  var rows: List<List<Text>> = [
    [
      "register", "#", "taken by", "cycle", "value", "cycle", "highest count", "freed by", "cycle",
      "shared by",
    ],
  ]

  for life in lives {
    rows.push([
      "p{life.register}",
      "{life.taken_by}",
      "{program[life.address]}",
      "{life.taken_at}",
      life.computed.map(computed => "{computed.value}") else "none",
      life.computed.map(computed => "{computed.cycle}") else "",
      "{life.highest_count}",
      life.freed.map(cause_text) else "still held",
      life.freed.map(freed => "{freed.cycle}") else "",
      life.shared_by.map(id => "#{id}").join(" "),
    ])
  }

  unicode.format_table(rows, [:left, :right, :left, :right, :right, :right, :right, :left, :right])
}

fn cause_text(freed: Freed) -> Text {
  match freed.cause {
    :retirement => "#{freed.id} retiring"
    :restore => "#{freed.id}'s restore"
    :undo => "undoing #{freed.id}"
  }
}
