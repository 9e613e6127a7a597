// Counts the references to each hidden register, and queues the registers that have none.

must only panic explicitly

import ./counter { counter_is_full }

// A hidden register's number. The usual term for one is a physical register.
pub type Hidden = u16

// This always holds zero. The core itself keeps a reference to it, so it's never free.
pub const zero_register: Hidden = 0

// The fewest are the zero register, one for a value and one for the result that replaces it. The
// upper limit is what a Hidden can number.
pub type RegisterCount = Int where 3 <= it <= 1 << 16

// The register that has been free for longest is at the front of the queue.
pub type Pool { pub readonly counts: List<Int>, pub readonly free: Deque<Hidden> }
  claim 3 <= @counts.size <= 1 << 16
  claim every count in @counts { count >= 0 }

  // A register is in the queue once if nothing refers to it, and otherwise isn't there at all.
  claim every register: Hidden {
    occurrences(@free.items(), register)
      == Int(register < @counts.size and @count_of(register) == 0)
  }

pub spec fn occurrences(registers: [Hidden], register: Hidden) -> Int {
  registers.count(other => other == register)
}

// A register that the pool doesn't have counts as having no references.
pub spec fn Pool.count_of(self, register: Hidden) -> Int { @counts.get(register) else 0 }

// Returns a pool in which only the zero register is in use, with this many references.
pub fn Pool.new(size: RegisterCount, zero_references: Size) -> Pool {
  require zero_references > 0
  claim result.counts.size == size
  claim every register: Hidden {
    result.count_of(register) == if register == zero_register { zero_references } else { 0 }
  }

  var counts = List.filled(size, 0)
  counts[zero_register] = zero_references
  Pool { counts, free: Deque.of(List.filled_by(size - 1, index => Hidden(index + 1))) }
}

// Returns a register that was free and now has one reference, or none if they're all in use.
pub fn Pool.allocate(edit self) -> Hidden? {
  claim (result is none) == (old @free).is_empty()
  claim if result is some(register) {
    (old self).count_of(register) == 0
  } else {
    identical(self, old self)
  }

  claim @counts.size == old @counts.size
  claim every other: Hidden {
    @count_of(other) == (old self).count_of(other) + Int(result == other)
  }

  register = try @free.pop_front()
  @counts[register] = 1
  register
}

// Adds a reference to a register that's in use.
pub fn Pool.raise_count(edit self, register: Hidden) {
  proved require @count_of(register) > 0
  claim never panics except [counter_is_full]
  claim @counts.size == old @counts.size
  claim every other: Hidden {
    @count_of(other) == (old self).count_of(other) + Int(other == register)
  }

  @counts[register] = @counts[register].checked_add(1) else counter_is_full()
}

// Removes a reference, and frees the register if that was its last.
pub fn Pool.release(edit self, register: Hidden) {
  proved require @count_of(register) > 0
  claim @counts.size == old @counts.size
  claim every other: Hidden {
    @count_of(other) == (old self).count_of(other) - Int(other == register)
  }

  @counts[register] -= 1
  if @counts[register] == 0 { @free.push_back(register) }
}
