// Checks each branch against its guess, and brings the map back after a wrong one.

part of pipeline

fn Core.resolve(edit self, position: Size, is_taken: Bool, target: Address) {
  proved require @is_next_to_finish(position) and @is_branch(position)
  proved require @goes(position, is_taken, target)
  claim keeps_oldest(old self, self) and @has_passed(position)

  // After a wrong branch, renaming goes on from the very map that the branch was renamed with.
  claim @next_map()
    == if is_taken == is_guessed_taken((old @slots)[position].address, target) {
      (old self).next_map()
    } else {
      (old @renamer).maps[position]
    }

  Slot { id, address, .. } = @slots[position]
  if is_taken == is_guessed_taken(address, target) {
    @finish_branch(position)
    @renamer.confirm(position)
    @note(id, address, :confirmed)
    return
  }

  // This may interrupt the walk for a younger branch, whose instructions are already canceled.
  for younger in reverse position + 1..@live_count() {
    invariant @live() == younger
    invariant @is_next_to_finish(position) and @is_branch(position)
    invariant @goes(position, is_taken, target) and @slots[position].address == address

    // Canceling touches no value, and never reaches the oldest instruction.
    invariant @cells == old @cells and keeps_oldest(old self, self)

    @cancel(younger)
  }

  @next_address = if is_taken { target } else { address + 1 }
  @path = proof_only(@path[..position + 1] + [@path[position].after(@program[address])])
  @finish_branch(position)

  // These steps keep the proof of the first two claims short.
  prove keeps_oldest(old self, self)
  prove @renamer.maps[position + 1] == (old @renamer).maps[position]

  wrong_count = @slots.size - position - 1
  if @renamer.restore(position) {
    spec slots = @slots.items()
    while @slots.size > position + 1 {
      invariant position < @slots.size and @slots.items() == slots[..@slots.size]

      @slots.pop_back()
    }

    prove @slots.items()[0] == slots[0]  // The branch stays, so the oldest instruction does.
    @recovery = :restored
    increment(edit @stats.restores)
    @note(id, address, :restored(wrong_count))
  } else {
    @recovery = :walking(wrong_count)
    increment(edit @stats.walks)
    @note(id, address, :began_walk(wrong_count))
  }
}

inline fn Core.finish_branch(edit self, position: Size) {
  proved require @is_next_to_finish(position) and @is_branch(position)
  proved require @path[position + 1] == @path[position].after(@program[@slots[position].address])
  claim @has_passed(position)

  @calendar.remove_first(proof_only(@stats.retired + position))
  @slots[position].is_finished = true
}

// Stops an instruction from ever running, and leaves it to be undone. The youngest has to be
// canceled first, since it's the last in its cycle's list.
fn Core.cancel(edit self, position: Size) {
  proved require position == @live() - 1

  @recovery = :walking(@slots.size - position)
  increment(edit @stats.discarded)
  slot = @slots[position]
  @next_address = slot.address
  @path = proof_only(@path[..position + 1])
  if slot.is_finished { return }
  @calendar.cancel_last(slot.finishes_at, proof_only(@stats.retired + position))
}

fn Core.walk_back(edit self, remaining: Size) {
  proved require @recovery == :walking(remaining)
  claim keeps_oldest(old self, self) and @live() == (old self).live()
  claim @recovery is :idle or (@recovery is :walking(left) and 0 < left < remaining)

  steps = min(remaining, @config.width)
  for step in 0..steps { @undo_youngest(remaining - step) }

  if steps == remaining { @recovery = :idle }
  increment(edit @stats.walk_cycles)
}

fn Core.undo_youngest(edit self, remaining: Size) {
  proved require @recovery == :walking(remaining) and remaining > 0

  slot = @slots.pop_back() else panic("a walk's instructions are in the window")
  @renamer.undo()
  @recovery = :walking(remaining - 1)
  @note(slot.id, slot.address, :undone)
}
