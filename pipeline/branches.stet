// Checks each branch against its guess, and brings the map back after a wrong one.

part of pipeline

fn Core.resolve(edit self, position: Size, is_taken: Bool, target: Address) {
  proved require @is_next_to_finish(position) and @is_branch(position)
  proved require @goes(position, is_taken, target)
  claim keeps_oldest(old self, self) and @has_passed(position)

  // After a wrong branch, renaming goes on from the very map that the branch was renamed with.
  claim @next_map()
    == if is_taken == is_guessed_taken((old @slots)[position].address, target) {
      (old self).next_map()
    } else {
      (old @renamer).maps[position]
    }

  Slot { id, address, .. } = @slots[position]
  if is_taken != is_guessed_taken(address, target) {
    @recover(position, if is_taken { target } else { address + 1 })
    return
  }

  @calendar.remove_first(proof_only(@stats.retired + position))
  @slots[position].is_finished = true
  @renamer.confirm(position)
  @note(id, address, :confirmed)
}

// Finishes a wrong branch, and throws away all that's after it. Its checkpoint brings the map back
// at once, or else a walk begins.
fn Core.recover(edit self, position: Size, right_address: Address) {
  proved require @is_next_to_finish(position) and @is_branch(position)
  proved require right_address == @path[position].after(@program[@slots[position].address]).address
  claim keeps_oldest(old self, self) and @has_passed(position)
  claim @next_map() == (old @renamer).maps[position]

  // This may interrupt the walk for a younger branch, whose instructions are already canceled.
  end = @uncanceled_count()
  cancel_after(edit @calendar, @slots, position, end, proof_only(@stats.retired))
  @stats.discarded = plus(@stats.discarded, end - position - 1)

  Slot { id, address, .. } = @slots[position]
  @calendar.remove_first(proof_only(@stats.retired + position))
  @slots[position].is_finished = true
  @next_address = right_address
  @path = proof_only(@path[..position + 1] + [@path[position].after(@program[address])])

  wrong_count = @slots.size - position - 1
  if @renamer.restore(position) {
    spec slots = @slots.items()
    while @slots.size > position + 1 {
      invariant position < @slots.size and @slots.items() == slots[..@slots.size]

      @slots.pop_back()
    }

    prove @slots.items()[0] == slots[0]  // The branch stays, so the oldest instruction does.
    @recovery = :restored
    increment(edit @stats.restores)
    @note(id, address, :restored(wrong_count))
  } else {
    @recovery = :walking(wrong_count)
    increment(edit @stats.walks)
    @note(id, address, :began_walk(wrong_count))
  }
}

// Stops the instructions after a position, and before `end`, from ever running. The youngest has to
// be canceled first, since it's the last in its cycle's list.
fn cancel_after(
  edit calendar: Calendar,
  slots: Deque<Slot>,
  position: Size,
  end: Size,
  retired: ProofOnly<Size>,
) {
  proved require position < end and retired + end <= Size.largest()
  proved require lists_unfinished(calendar, slots.items(), end, retired)
  claim is_cut_off_at(old calendar, calendar, retired + position + 1)

  for younger in reverse position + 1..end {
    invariant is_cut_off_at(old calendar, calendar, retired + younger)

    slot = slots[younger]
    if not slot.is_finished {
      calendar.cancel_last(slot.finishes_at, proof_only(retired + younger))
    }
  }
}

fn Core.walk_back(edit self, remaining: Size) {
  proved require @recovery == :walking(remaining)
  claim keeps_oldest(old self, self) and @uncanceled() == (old self).uncanceled()
  claim @recovery is :idle or (@recovery is :walking(left) and 0 < left < remaining)

  steps = min(remaining, @config.width)
  for step in 0..steps { @undo_youngest(remaining - step) }

  if steps == remaining { @recovery = :idle }
  increment(edit @stats.walk_cycles)
}

fn Core.undo_youngest(edit self, remaining: Size) {
  proved require @recovery == :walking(remaining) and remaining > 0

  slot = @slots.pop_back() else panic("a walk's instructions are in the window")
  @renamer.undo()
  @recovery = :walking(remaining - 1)
  @note(slot.id, slot.address, :undone)
}
