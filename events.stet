// What a core reports of its work.

import ./isa { Address }
import ./pool { Hidden }
import ./renaming { Entry, RegisterMap }

pub type Action =
  // The instruction entered the window, with these registers.
  | renamed(Entry)
  // A move or a zeroing entered the window already finished, having only changed the map.
  | eliminated(Entry)
  // The instruction couldn't be renamed in this cycle.
  | out_of_registers
  | window_full
  // The instruction wrote this value to this register.
  | computed(Hidden, Int)
  // The branch went the way that was guessed.
  | confirmed
  // The branch was wrong, and its checkpoint removed this many instructions at once.
  | restored(Size)
  // The branch was wrong and had no checkpoint, so this many instructions have to be undone.
  | began_walk(Size)
  | undone
  // The instruction left the window. If it writes a name, this is the value that it wrote.
  | retired(Int?)

// One thing that happened to one instruction, and the state that it left.
pub data Event {
  cycle: Size,
  // Instructions are numbered from 0 as they're renamed, including those on a wrong path. A stall
  // has the next number, which goes to another instruction if a wrong branch is found first.
  id: Size,
  address: Address,
  action: Action,
  map: RegisterMap,
  // The registers that lost their last reference to this action.
  freed: List<Hidden>,
  free_count: Size,
}

// The number of instructions that entered the window in these events.
pub spec fn renamed_in(events: [Event]) -> Int {
  events.count(event => event.action is :renamed(_) | :eliminated(_))
}
