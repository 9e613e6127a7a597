// Counts the references to each hidden register, and queues the registers that have none.

import ./isa { name_count }

// A hidden register's number. The usual term for one is a physical register.
pub type Hidden = u16

// This always holds zero. The core itself keeps a reference to it, so it's never free.
pub const zero_register: Hidden = 0

// With fewer than this, the zero register and one for each name could be all that there are, and
// the next result would wait forever. The upper limit is what a Hidden can number.
pub type RegisterCount = Int where name_count + 2 <= it <= 1 << 16

// The register that has been free for longest is at the front of the queue.
pub type Pool { pub readonly counts: List<Int>, pub readonly free: Deque<Hidden> }

// Returns a pool in which only the zero register is in use, with this many references.
pub fn Pool.new(size: RegisterCount, zero_references: Size) -> Pool {
  require zero_references > 0

  var counts = List.filled(size, 0)
  counts[zero_register] = zero_references
  Pool { counts, free: Deque.of(List.filled_by(size - 1, index => Hidden(index + 1))) }
}

// Returns a register that was free and now has one reference, or none if they're all in use.
pub fn Pool.allocate(edit self) -> Hidden? {
  register = try @free.pop_front()
  @counts[register] = 1
  register
}

// Adds a reference to a register that's in use.
pub fn Pool.hold(edit self, register: Hidden) {
  require @counts[register] > 0

  @counts[register] += 1
}

// Removes a reference, and frees the register if that was its last.
pub fn Pool.release(edit self, register: Hidden) {
  require @counts[register] > 0

  @counts[register] -= 1
  if @counts[register] == 0 { @free.push_back(register) }
}
