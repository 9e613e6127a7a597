// The register map, and the window of instructions that have been renamed but haven't retired.
// Every change to a register's count is made here. Nothing here knows about values or time.

import ./isa { Name, name_count }
import ./pool { Hidden, Pool, RegisterCount, zero_register }

// The hidden register for each name, indexed by Int(name).
pub type RegisterMap = [Hidden; name_count]

// Says which register a name is to have.
pub type Placement = fresh | shared_with(Name) | zero

// What an instruction does to the map.
pub type Effect = write(Name, Placement) | nothing

// All that renaming needs to know of an instruction. It reads the names left and right.
pub data Request { effect: Effect, left: Name? = none, right: Name? = none }

// One change to the map.
pub data Remap { name: Name, from: Hidden, to: Hidden }

// An instruction in the window. It holds a reference to each register that it mentions.
pub data Entry { left: Hidden?, right: Hidden?, remap: Remap? = none }

// The oldest instruction is at position 0 of the window.
pub type Renamer {
  pub readonly map: RegisterMap,
  pub readonly window: Deque<Entry>,
  pub readonly pool: Pool,
}

// Every name starts out sharing the zero register.
pub fn Renamer.new(registers: RegisterCount) -> Renamer {
  Renamer {
    map: [zero_register; name_count],
    window: Deque(),
    pool: Pool(registers, zero_references: name_count + 1),
  }
}

pub fn Renamer.register_of(self, name: Name) -> Hidden { @map[Int(name)] }

// Adds an instruction to the window. If it needs a fresh register and none is free, this changes
// nothing and returns none.
pub fn Renamer.rename(edit self, request: Request) -> Entry? {
  // The inputs are looked up first, since an instruction may overwrite one of them.
  var entry = Entry {
    left: request.left.map(name => @register_of(name)),
    right: request.right.map(name => @register_of(name)),
  }

  match request.effect {
    :write(name, placement) => {
      to = try place(edit @pool, @map, placement)

      // The map's reference to the old register passes to the entry.
      entry.remap = Remap { name, from: @map[Int(name)], to }
      @pool.hold(to)
      @map[Int(name)] = to
    }
    :nothing => {}
  }

  if entry.left is some(register) { @pool.hold(register) }
  if entry.right is some(register) { @pool.hold(register) }
  @window.push_back(entry)
  entry
}

// Removes the oldest instruction, whose change to the map is now final.
pub fn Renamer.retire(edit self) {
  require not @window.is_empty()

  release_entry(edit @pool, @window[0])
  @window.pop_front()
}

// Returns the register that a placement asks for, with one more reference than it had.
fn place(edit pool: Pool, map: RegisterMap, placement: Placement) -> Hidden? {
  register = match placement {
    :fresh => return pool.allocate()
    :shared_with(source) => map[Int(source)]
    :zero => zero_register
  }

  pool.hold(register)
  register
}

fn release_entry(edit pool: Pool, entry: Entry) {
  if entry.left is some(register) { pool.release(register) }
  if entry.right is some(register) { pool.release(register) }
  if entry.remap is some(remap) {
    pool.release(remap.from)
    pool.release(remap.to)
  }
}
