// Keeps the events of a cycle, for a caller that asks for them.

part of pipeline

// The events of the current cycle, and the number of registers that were free after the last.
type Recording { events: List<Event> = [], free_count: Size }

// Runs one cycle, and returns what happened in it. The caller has to know that there's one to run,
// since this would count a cycle even on a core that's done or too small.
internal fn Core.record_cycle(edit self) -> List<Event> {
  claim renamed_in(result) == @stats.renamed - old @stats.renamed

  @recording = Recording { free_count: @renamer.pool.free.size }
  @run_cycle()
  (@recording.take() else panic("only record_cycle ends a recording")).events
}

// Records an action that has just been taken, if this cycle is being recorded.
inline fn Core.note(edit self, id: Size, address: Address, action: Action) {
  claim @recording is none
    or @renamed_unrecorded()
      == (old self).renamed_unrecorded() - Int(action is :renamed(_) | :eliminated(_))

  edit recording = @recording else return

  // No action both frees and allocates, so what this one freed is at the back of the queue.
  free = @renamer.pool.free
  var freed = List<Hidden>()
  for index in recording.free_count..free.size { freed.push(free[index]) }
  recording.free_count = free.size
  recording.events.push(Event {
    cycle: @stats.cycles,
    id,
    address,
    action,
    map: @renamer.map,
    freed,
    free_count: free.size,
  })
}
