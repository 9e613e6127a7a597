// The last stage: it takes finished instructions out of the window, in order.

part of pipeline

inline fn Core.retire_finished(edit self) {
  spec can_retire = (old self).uncanceled() > 0 and (old @slots)[0].is_finished
  claim if can_retire { @stats.retired > old @stats.retired } else { identical(self, old self) }

  for step in 0..@config.width {
    invariant if step == 0 {
      identical(self, old self)
    } else {
      can_retire and @stats.retired > old @stats.retired
    }

    if @uncanceled_count() == 0 or not @slots[0].is_finished { return }
    @retire_oldest()
  }
}

inline fn Core.retire_oldest(edit self) {
  proved require @uncanceled() > 0 and @slots[0].is_finished

  slot = @slots[0]
  history = @renamer.window[0].history
  proof needs_are_counted(@renamer)
  prove if history is :remap(remap) { @renamer.needs(remap.to) }
  match @decoded[slot.address].handling {
    :eliminate_move => increment(edit @stats.moves_eliminated)
    :eliminate_zeroing => increment(edit @stats.zeroings_eliminated)
    :execute | :follow_jump => {}
  }

  @slots.pop_front()
  @renamer.retire()
  @path = proof_only(@path[1..])
  increment(edit @stats.retired)
  value = if history is :remap(remap) { @cells[remap.to].value } else { none }
  @note(slot.id, slot.address, :retired(value))
}
