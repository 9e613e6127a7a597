// The second stage: it finishes the instructions that are due in this cycle, oldest first.

part of pipeline

inline fn Core.finish_due(edit self) {
  claim every item: Int { not @calendar.is_due(@calendar.cycle, item) }
  claim keeps_oldest(old self, self)
  claim if (old self).uncanceled() == 0 { identical(self, old self) }
  claim terminates

  // A wrong branch takes younger instructions out of the list as this goes through it.
  spec var reached = 0
  while @calendar.first_due() is some(item) {
    // This is why no needed register loses its value, whatever a wrong branch frees on the way.
    invariant keeps_values(old @cells, @cells)
    invariant every other: Int {
      if @calendar.is_due(@calendar.cycle, other) { other >= reached }
    }

    decreases @stats.renamed - reached

    @execute(item - @stats.retired)
    spec reached = item + 1
  }
}

inline fn Core.execute(edit self, position: Size) {
  proved require @is_next_to_finish(position)
  claim keeps_oldest(old self, self) and @has_passed(position)

  // A result never goes to a register that already has a value.
  claim keeps_values(old @cells, @cells)
  claim (old self).is_branch(position) or @next_map() == (old self).next_map()

  entry = @renamer.window[position]
  slot = @slots[position]
  proof inputs_have_values(self, position)
  prove @decoded[slot.address] == decode(@program[slot.address], @config.eliminates)
  value = match @program[slot.address] {
    :set(_, number) => number
    :zero(_) => 0
    :move(_, _) => @input(entry.left)
    :compute(operation, _, _, right) =>
      operation.apply(@input(entry.left), @operand(right, entry.right))
    :branch(condition, _, right, target) => {
      is_taken = condition.holds(@input(entry.left), @operand(right, entry.right))
      @resolve(position, is_taken, target)
      return
    }
    :jump(_) => panic("a jump is followed when it's renamed")
  }

  :remap(remap) = entry.history else panic("a result is given a register when it's renamed")
  prove value == @cells[remap.to].promised by {
    prove @path[position + 1].values == @path[position].after(@program[slot.address]).values
    prove @renamer.maps[position + 1][Int(remap.name)] == remap.to
    prove @cells[remap.to].promised == @path[position + 1].value_of(remap.name)
  }

  @cells[remap.to].value = value
  @calendar.remove_first(proof_only(@stats.retired + position))
  @slots[position].is_finished = true
  @note(slot.id, slot.address, :computed(remap.to, value))
}

fn Core.input(self, register: Hidden?) -> Int {
  proved require @has_value(register)
  claim never panics

  cell = @cells[register else panic("decode asks for each name that an instruction reads")]
  cell.value else panic("an instruction runs after its inputs are ready")
}

fn Core.operand(self, operand: Operand, register: Hidden?) -> Int {
  proved require operand is :number(_) or @has_value(register)

  if operand is :number(number) { number } else { @input(register) }
}
