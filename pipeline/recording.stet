// Keeps the events of a cycle, for a caller that asks for them.

part of pipeline

// The events of the current cycle, and the number of registers that were free after the last.
type Recording { events: List<Event> = [], free_count: Size }

// Records an action that has just been taken, if step was called.
inline fn Core.note(edit self, id: Size, address: Address, action: Action) {
  claim @recording is none
    or @renamed_unrecorded()
      == (old self).renamed_unrecorded() - Int(action is :renamed(_) | :eliminated(_))

  edit recording = @recording else return

  // No action both frees and allocates, so what this one freed is at the back of the queue.
  free = @renamer.pool.free
  var freed = List<Hidden>()
  for index in recording.free_count..free.size { freed.push(free[index]) }
  recording.free_count = free.size
  recording.events.push(Event {
    cycle: @stats.cycles,
    id,
    address,
    action,
    map: @renamer.map,
    freed,
    free_count: free.size,
  })
}
