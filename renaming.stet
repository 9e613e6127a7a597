// The register map, and the window of instructions that have been renamed but haven't retired.
// Every change to a register's count is made here. Nothing here knows about values or time.

import ./isa { Name, name_count }
import ./pool { Hidden, Pool, RegisterCount, zero_register }

// The hidden register for each name, indexed by Int(name).
pub type RegisterMap = [Hidden; name_count]

// Says which register a name is to have.
pub type Placement = fresh | shared_with(Name) | zero

// What an instruction does to the map. A branch saves it, if a checkpoint is available.
pub type Effect = write(Name, Placement) | branch | nothing

// All that renaming needs to know of an instruction. It reads the names left and right.
pub data Request { effect: Effect, left: Name? = none, right: Name? = none }

// One change to the map.
pub data Remap { name: Name, from: Hidden, to: Hidden }

// What an instruction keeps so that an earlier map can be brought back.
pub type History = remap(Remap) | checkpoint(RegisterMap) | nothing

// An instruction in the window. It holds a reference to each register that it mentions.
pub data Entry { left: Hidden?, right: Hidden?, history: History = :nothing }

// The oldest instruction is at position 0 of the window.
pub type Renamer {
  pub readonly map: RegisterMap,
  pub readonly window: Deque<Entry>,
  pub readonly pool: Pool,
  pub readonly checkpoint_limit: Size,
  pub readonly checkpoints_in_use: Size = 0,
}

// Every name starts out sharing the zero register.
pub fn Renamer.new(registers: RegisterCount, checkpoint_limit: Size) -> Renamer {
  Renamer {
    map: [zero_register; name_count],
    window: Deque(),
    pool: Pool(registers, zero_references: name_count + 1),
    checkpoint_limit,
  }
}

pub fn Renamer.register_of(self, name: Name) -> Hidden { @map[Int(name)] }

// Adds an instruction to the window. If it needs a fresh register and none is free, this changes
// nothing and returns none.
pub fn Renamer.rename(edit self, request: Request) -> Entry? {
  // The inputs are looked up first, since an instruction may overwrite one of them.
  var entry = Entry {
    left: request.left.map(name => @register_of(name)),
    right: request.right.map(name => @register_of(name)),
  }

  match request.effect {
    :write(name, placement) => {
      to = try place(edit @pool, @map, placement)

      // The map's reference to the old register passes to the entry.
      entry.history = :remap(Remap { name, from: @map[Int(name)], to })
      @pool.hold(to)
      @map[Int(name)] = to
    }
    :branch => if @checkpoints_in_use < @checkpoint_limit {
      entry.history = :checkpoint(@map)
      hold_map(edit @pool, @map)
      @checkpoints_in_use += 1
    }
    :nothing => {}
  }

  if entry.left is some(register) { @pool.hold(register) }
  if entry.right is some(register) { @pool.hold(register) }
  @window.push_back(entry)
  entry
}

// Removes the oldest instruction, whose change to the map is now final.
pub fn Renamer.retire(edit self) {
  require not @window.is_empty()

  release_entry(edit @pool, edit @checkpoints_in_use, @window[0])
  @window.pop_front()
}

// Gives up the checkpoint, if it has one, of a branch that went the way that was guessed.
pub fn Renamer.confirm(edit self, position: Size) {
  require position < @window.size

  :checkpoint(saved) = @window[position].history else return
  release_map(edit @pool, saved)
  @checkpoints_in_use -= 1
  @window[position].history = :nothing
}

// Brings back the map that a wrong branch saved, and removes every instruction after the branch.
// If the branch has no checkpoint, this changes nothing and returns false.
pub fn Renamer.restore(edit self, position: Size) -> Bool {
  require position < @window.size

  :checkpoint(saved) = @window[position].history else return false
  while @window.size > position + 1 {
    release_entry(edit @pool, edit @checkpoints_in_use, @window[@window.size - 1])
    @window.pop_back()
  }

  // The checkpoint's references pass to the map.
  release_map(edit @pool, @map)
  @map = saved
  @checkpoints_in_use -= 1
  @window[position].history = :nothing
  true
}

// Takes one step of a backward walk, by undoing the youngest instruction and removing it.
pub fn Renamer.undo(edit self) {
  require not @window.is_empty()

  entry = @window[@window.size - 1]
  if entry.history is :remap(remap) {
    @pool.hold(remap.from)
    @pool.release(@map[Int(remap.name)])
    @map[Int(remap.name)] = remap.from
  }

  release_entry(edit @pool, edit @checkpoints_in_use, entry)
  @window.pop_back()
}

// Returns the register that a placement asks for, with one more reference than it had.
fn place(edit pool: Pool, map: RegisterMap, placement: Placement) -> Hidden? {
  register = match placement {
    :fresh => return pool.allocate()
    :shared_with(source) => map[Int(source)]
    :zero => zero_register
  }

  pool.hold(register)
  register
}

fn release_entry(edit pool: Pool, edit checkpoints_in_use: Size, entry: Entry) {
  if entry.left is some(register) { pool.release(register) }
  if entry.right is some(register) { pool.release(register) }
  match entry.history {
    :remap(remap) => {
      pool.release(remap.from)
      pool.release(remap.to)
    }
    :checkpoint(saved) => {
      release_map(edit pool, saved)
      checkpoints_in_use -= 1
    }
    :nothing => {}
  }
}

fn hold_map(edit pool: Pool, map: RegisterMap) {
  for register in map { pool.hold(register) }
}

fn release_map(edit pool: Pool, map: RegisterMap) {
  for register in map { pool.release(register) }
}
