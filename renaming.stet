// The register map, and the window of instructions that have been renamed but haven't retired.
// Every change to a register's count is made here. Nothing here knows about values or time.

must only panic explicitly

import ./isa { Name, name_count }
import ./pool { Hidden, Pool, RegisterCount, occurrences, zero_register }

// The hidden register for each name, indexed by Int(name).
pub type RegisterMap = [Hidden; name_count]

// Says which register a name is to have.
pub type Placement = fresh | shared_with(Name) | zero

// What an instruction does to the map. A branch saves it, if a checkpoint is available.
pub type Effect = write(Name, Placement) | branch | nothing

// All that renaming needs to know of an instruction. It reads the names left and right.
pub data Request { effect: Effect, left: Name? = none, right: Name? = none }

// One change to the map.
pub data Remap { name: Name, from: Hidden, to: Hidden }

// What an instruction keeps so that an earlier map can be brought back.
pub type History = remap(Remap) | checkpoint(RegisterMap) | nothing

// An instruction in the window. It holds a reference to each register that it mentions.
pub data Entry { left: Hidden?, right: Hidden?, history: History = :nothing }

// The ways in which an instruction can refer to a register.
pub type Role = first_input | second_input | result | displaced | checkpoint(Name)

// Returns each register that an instruction refers to, with its role, in the order of Role's cases.
pub fn Entry.holds(self) -> List<(Hidden, Role)> {
  claim every register: Hidden {
    result.count(((other, _)) => other == register) == @references(register)
  }

  claim every register: Hidden {
    every role: Role { result.has((register, role)) == @refers_to(register, role) }
  }

  var roles = List<(Hidden, Role)>()
  if @left is some(register) { roles.push((register, :first_input)) }
  if @right is some(register) { roles.push((register, :second_input)) }
  match @history {
    :remap(remap) => {
      roles.push((remap.to, :result))
      roles.push((remap.from, :displaced))
    }
    :checkpoint(saved) => for name in Name.all { roles.push((saved[Int(name)], :checkpoint(name))) }
    :nothing => {}
  }

  roles
}

// The oldest instruction is at position 0 of the window.
pub type Renamer {
  pub readonly map: RegisterMap,
  pub readonly window: Deque<Entry>,
  pub readonly pool: Pool,
  pub readonly checkpoint_limit: Size,
  pub readonly checkpoints_in_use: Size = 0,
  // The map as it was before the window's oldest instruction, and then after each of them.
  pub readonly maps: ProofOnly<List<RegisterMap>>,
}
  // Every count is exact.
  claim every register: Hidden {
    @pool.count_of(register) == reference_count(@map, @window.items(), register)
  }

  claim @checkpoints_in_use == @window.items().count(entry => entry.history is :checkpoint(_))
  claim @checkpoints_in_use <= @checkpoint_limit
  claim every method {
    @checkpoint_limit == old @checkpoint_limit and @pool.counts.size == old @pool.counts.size
  }

  // What the window keeps is enough to get back to any of those maps.
  claim @maps.size == @window.size + 1 and @maps[@window.size] == @map
  claim every position in 0..@window.size {
    @window.items()[position].history.links(@maps[position], @maps[position + 1])
  }

// Every name starts out sharing the zero register.
pub fn Renamer.new(registers: RegisterCount, checkpoint_limit: Size) -> Renamer {
  claim result.pool.counts.size == registers and result.checkpoint_limit == checkpoint_limit

  Renamer {
    map: [zero_register; name_count],
    window: Deque(),
    pool: Pool(registers, zero_references: name_count + 1),
    checkpoint_limit,
    maps: proof_only([[zero_register; name_count]]),
  }
}

pub fn Renamer.register_of(self, name: Name) -> Hidden { @map[Int(name)] }

// Returns the register that a name had before the window's oldest instruction.
pub fn Renamer.retired_register_of(self, name: Name) -> Hidden {
  claim result == @maps[0][Int(name)]

  for position in 0..@window.size {
    invariant @maps[position][Int(name)] == @maps[0][Int(name)]

    if @window[position].history is :remap(remap) and remap.name == name { return remap.from }
  }

  @register_of(name)
}

// Adds an instruction to the window. If it needs a fresh register and none is free, this changes
// nothing and returns none.
pub fn Renamer.rename(edit self, request: Request) -> Entry? {
  claim (result is none) == (request.effect is :write(_, :fresh) and (old @pool).free.is_empty())

  claim if result is some(entry) {
    @window.items() == (old @window).items() + [entry] and @maps == old @maps + [@map]
  } else {
    identical(self, old self)
  }

  // The entry lists the registers that the instruction reads and writes, and so keeps them in use.
  claim if result is some(entry) {
    entry.left == request.left.map(name => (old self).register_of(name))
      and entry.right == request.right.map(name => (old self).register_of(name))
  }

  claim if result is some(entry) {
    match request.effect {
      :write(name, _) => entry.history is :remap(remap) and remap.to == @register_of(name)
      :branch => (entry.history is :checkpoint(_)) == (old @checkpoints_in_use < @checkpoint_limit)
      :nothing => entry.history is :nothing
    }
  }

  claim if result is some(entry) {
    entry.history.links(old @map, @map)
      and if entry.history is :remap(remap) { remap.to < @pool.counts.size }
  }

  // A stall can't outlast the instructions that are ahead of it, unless the names hold every
  // register, which takes a small core.
  claim if (old @window).is_empty() and result is none {
    @names_hold_all() and @pool.counts.size < name_count + 2
  }

  // A copy shares its source's register, and only the name that's written changes.
  claim if result is not none and request.effect is :write(name, :shared_with(source)) {
    @register_of(name) == (old self).register_of(source)
  }

  claim if result is not none and request.effect is :write(name, :zero) {
    @register_of(name) == zero_register
  }

  claim every other: Name {
    (request.effect is :write(name, _) and name == other)
      or @register_of(other) == (old self).register_of(other)
  }

  // A fresh register isn't one that a name, an instruction or a checkpoint still needs.
  claim if result is not none and request.effect is :write(name, :fresh) {
    not (old self).needs(@map[Int(name)])
  }

  claim every register: Hidden {
    if (old self).needs(register) { @needs(register) }
  }

  proof needs_are_counted(self)
  proof full_idle_core_is_small(self, Name.all)

  // The inputs are looked up first, since an instruction may overwrite one of them.
  var entry = Entry {
    left: request.left.map(name => @register_of(name)),
    right: request.right.map(name => @register_of(name)),
  }

  match request.effect {
    :write(name, placement) => {
      to = try place(edit @pool, @map, placement)

      // The map's reference to the old register passes to the entry.
      entry.history = :remap(Remap { name, from: @map[Int(name)], to })
      @pool.raise_count(to)
      @map[Int(name)] = to
    }
    :branch => if @checkpoints_in_use < @checkpoint_limit {
      entry.history = :checkpoint(@map)
      raise_counts(edit @pool, @map)
      @checkpoints_in_use += 1
    }
    :nothing => {}
  }

  if entry.left is some(register) { @pool.raise_count(register) }
  if entry.right is some(register) { @pool.raise_count(register) }
  @window.push_back(entry)
  @maps = proof_only(@maps + [@map])
  entry
}

// Removes the oldest instruction, whose change to the map is now final.
pub fn Renamer.retire(edit self) {
  require not @window.is_empty()
  claim @map == old @map and @maps == (old @maps)[1..]
  claim @window.items() == (old @window).items()[1..]

  release_entry(edit @pool, edit @checkpoints_in_use, @window[0])
  @window.pop_front()
  @maps = proof_only(@maps[1..])
}

// Gives up the checkpoint, if it has one, of a branch that went the way that was guessed.
pub fn Renamer.confirm(edit self, position: Size) {
  require position < @window.size
  claim @map == old @map and @maps == old @maps
  claim is_same_but_for_checkpoint((old @window).items(), @window.items(), position)

  :checkpoint(saved) = @window[position].history else return
  spec kept = @window.items()
  release_map(edit @pool, saved)
  @checkpoints_in_use -= 1
  @window[position].history = :nothing
  proof checkpoint_is_dropped(kept, @window.items(), position)
}

// Brings back the map that a wrong branch saved, and removes every instruction after the branch.
// If the branch has no checkpoint, this changes nothing and returns false.
pub fn Renamer.restore(edit self, position: Size) -> Bool {
  require position < @window.size
  claim result == ((old @window)[position].history is :checkpoint(_))
  claim if result {
    @map == (old @maps)[position]
      and @maps == (old @maps)[..position + 2]
      and is_same_but_for_checkpoint(
        (old @window).items()[..position + 1],
        @window.items(),
        position,
      )
  } else {
    identical(self, old self)
  }

  :checkpoint(saved) = @window[position].history else return false
  while @window.size > position + 1 {
    invariant position < @window.size and @window.items() == (old @window).items()[..@window.size]
    invariant @checkpoints_in_use == @window.items().count(entry => entry.history is :checkpoint(_))
    invariant every register: Hidden {
      @pool.count_of(register) == reference_count(@map, @window.items(), register)
    }

    release_entry(edit @pool, edit @checkpoints_in_use, @window[@window.size - 1])
    @window.pop_back()
  }

  spec kept = @window.items()
  prove kept[position].history == :checkpoint(saved)

  // The checkpoint's references pass to the map.
  release_map(edit @pool, @map)
  @map = saved
  @maps = proof_only(@maps[..position + 2])
  @checkpoints_in_use -= 1
  @window[position].history = :nothing
  proof checkpoint_is_dropped(kept, @window.items(), position)
  true
}

// Takes one step of a backward walk, by undoing the youngest instruction and removing it.
pub fn Renamer.undo(edit self) {
  require not @window.is_empty()
  claim @map == (old @maps)[@window.size] and @maps == (old @maps)[..old @window.size]
  claim @window.items() == (old @window).items()[..old @window.size - 1]

  entry = @window[@window.size - 1]
  if entry.history is :remap(remap) {
    @pool.raise_count(remap.from)
    @pool.release(@map[Int(remap.name)])
    @map[Int(remap.name)] = remap.from
  }

  release_entry(edit @pool, edit @checkpoints_in_use, entry)
  @window.pop_back()
  @maps = proof_only(@maps[..@maps.size - 1])
}

// Returns the register that a placement asks for, with one more reference than it had.
fn place(edit pool: Pool, map: RegisterMap, placement: Placement) -> Hidden? {
  proved require pool.count_of(zero_register) > 0
  proved require every register in map { pool.count_of(register) > 0 }
  claim (result is none) == (placement is :fresh and (old pool).free.is_empty())
  claim if result is none { identical(pool, old pool) }
  claim if result is some(register) {
    match placement {
      :fresh => (old pool).count_of(register) == 0
      :shared_with(source) => register == map[Int(source)]
      :zero => register == zero_register
    }
  }

  claim every other: Hidden {
    pool.count_of(other) == (old pool).count_of(other) + Int(result == other)
  }

  register = match placement {
    :fresh => return pool.allocate()
    :shared_with(source) => map[Int(source)]
    :zero => zero_register
  }

  pool.raise_count(register)
  register
}

fn release_entry(edit pool: Pool, edit checkpoints_in_use: Size, entry: Entry) {
  proved require every register: Hidden { pool.count_of(register) >= entry.references(register) }
  proved require checkpoints_in_use >= Int(entry.history is :checkpoint(_))
  claim checkpoints_in_use == old checkpoints_in_use - Int(entry.history is :checkpoint(_))
  claim every register: Hidden {
    pool.count_of(register) == (old pool).count_of(register) - entry.references(register)
  }

  if entry.left is some(register) { pool.release(register) }
  if entry.right is some(register) { pool.release(register) }
  match entry.history {
    :remap(remap) => {
      pool.release(remap.from)
      pool.release(remap.to)
    }
    :checkpoint(saved) => {
      release_map(edit pool, saved)
      checkpoints_in_use -= 1
    }
    :nothing => {}
  }
}

fn raise_counts(edit pool: Pool, map: RegisterMap) {
  proved require every register in map { pool.count_of(register) > 0 }
  claim every other: Hidden {
    pool.count_of(other) == (old pool).count_of(other) + occurrences(map, other)
  }

  for index, register in map {
    invariant every other: Hidden {
      pool.count_of(other) == (old pool).count_of(other) + occurrences(map[..index], other)
    }

    pool.raise_count(register)
  }
}

fn release_map(edit pool: Pool, map: RegisterMap) {
  proved require every other: Hidden { pool.count_of(other) >= occurrences(map, other) }
  claim every other: Hidden {
    pool.count_of(other) == (old pool).count_of(other) - occurrences(map, other)
  }

  for index, register in map {
    invariant every other: Hidden {
      pool.count_of(other) == (old pool).count_of(other) - occurrences(map[..index], other)
    }

    pool.release(register)
  }
}

// The claims above are written in terms of these definitions, which are never compiled.

// The number of places that refer to a register. The core itself refers to the zero register.
pub spec fn reference_count(map: RegisterMap, window: [Entry], register: Hidden) -> Int {
  Int(register == zero_register)
    + occurrences(map, register)
    + window.sum(entry => entry.references(register))
}

pub spec fn Entry.references(self, register: Hidden) -> Int {
  claim result >= 0

  in_history = match @history {
    :remap(remap) => Int(remap.from == register) + Int(remap.to == register)
    :checkpoint(saved) => occurrences(saved, register)
    :nothing => 0
  }

  Int(@left == register) + Int(@right == register) + in_history
}

pub spec fn Entry.refers_to(self, register: Hidden, role: Role) -> Bool {
  match role {
    :first_input => @left == register
    :second_input => @right == register
    :result => @history is :remap(remap) and remap.to == register
    :displaced => @history is :remap(remap) and remap.from == register
    :checkpoint(name) => @history is :checkpoint(saved) and saved[Int(name)] == register
  }
}

// Whether this is a true record of how one map became the next.
pub spec fn History.links(self, before: RegisterMap, after: RegisterMap) -> Bool {
  match self {
    :remap(remap) => every at in 0..name_count {
      if at == Int(remap.name) {
        before[at] == remap.from and after[at] == remap.to
      } else {
        after[at] == before[at]
      }
    }
    :checkpoint(saved) => saved == before and after == before
    :nothing => after == before
  }
}

// Whether the entry at this position has lost its checkpoint, if it had one, and that's all.
spec fn is_same_but_for_checkpoint(before: [Entry], after: [Entry], position: Int) -> Bool {
  if before.get(position) is some(entry) and entry.history is :checkpoint(_) {
    after == before.with_item_at(position, Entry { ..entry, history: :nothing })
  } else {
    after == before
  }
}

// Says who would be harmed if a register were reused, without going by any count.
pub spec fn Renamer.needs(self, register: Hidden) -> Bool {
  register == zero_register
    or @map.has(register)
    or any entry in @window.items() { entry.needs(register) }
}

spec fn Entry.needs(self, register: Hidden) -> Bool {
  @left == register
    or @right == register
    or (@history is :remap(remap) and (remap.from == register or remap.to == register))
    or (@history is :checkpoint(saved) and saved.has(register))
}

// Whether every register but the zero register is some name's.
pub spec fn Renamer.names_hold_all(self) -> Bool {
  every register: Hidden {
    if 0 < register < @pool.counts.size { @map.has(register) }
  }
}

pub proof fn needs_are_counted(renamer: Renamer) {
  claim every register: Hidden {
    renamer.needs(register) == (renamer.pool.count_of(register) > 0)
  }
}

// Any map that recovery could bring back has all its registers kept for it.
pub proof fn maps_are_needed(renamer: Renamer) {
  claim every position in 0..renamer.maps.size {
    every at in 0..name_count { renamer.needs(renamer.maps[position][at]) }
  } by {
    // This induction is the reason, though the prover can also find it alone.
    register_is_needed(renamer, position, at)
  }
}

// A name keeps its register until an instruction displaces it, and then that instruction keeps it.
proof fn register_is_needed(renamer: Renamer, position: Int, at: Int) {
  require 0 <= position < renamer.maps.size and 0 <= at < name_count
  decreases renamer.maps.size - position
  claim renamer.needs(renamer.maps[position][at])

  if position < renamer.window.size { register_is_needed(renamer, position + 1, at) }
}

// If only these names are off the zero register, they can't use up two more registers than that.
pub proof fn full_idle_core_is_small(renamer: Renamer, names: [Name]) {
  require every name: Name {
    names.has(name) or renamer.register_of(name) == zero_register
  }

  claim if renamer.window.is_empty() { renamer.pool.free.is_empty() == renamer.names_hold_all() }
  claim if renamer.names_hold_all() { renamer.pool.counts.size < names.size + 2 }

  prove if not renamer.pool.free.is_empty() {
    occurrences(renamer.pool.free.items(), renamer.pool.free.items()[0]) > 0
  }

  if renamer.names_hold_all() {
    held = names.map(name => Int(renamer.register_of(name)))
    registers = range_list(1, renamer.pool.counts.size)
    prove every register in registers { held.has(register) } by {
      prove renamer.map.has(Hidden(register))
      prove any name: Name { renamer.register_of(name) == register }
    }

    pigeonhole(registers, register => register, held)
  }
}

// Says how the window's totals change when one branch gives up its checkpoint.
proof fn checkpoint_is_dropped(before: [Entry], after: [Entry], position: Int) {
  require 0 <= position < before.size and before[position].history is :checkpoint(_)
  require after == before.with_item_at(position, Entry { ..before[position], history: :nothing })
  claim after.count(entry => entry.history is :checkpoint(_))
    == before.count(entry => entry.history is :checkpoint(_)) - 1

  claim every register: Hidden {
    after.sum(entry => entry.references(register))
      == before.sum(entry => entry.references(register))
        - before[position].references(register)
        + after[position].references(register)
  }
}
