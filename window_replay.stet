// Replays a core's window from its events, since a restore doesn't name what it drops.

import ./events { Event }

// The numbers of the instructions in the window, oldest first.
pub type WindowReplay { ids: Deque<Size> }

pub fn WindowReplay.new() -> WindowReplay { WindowReplay { ids: Deque() } }

// Takes a run's next event, and returns the numbers of the instructions that left in it.
pub fn WindowReplay.follow(edit self, event: Event) -> List<Size> {
  match event.action {
    :renamed(_) | :eliminated(_) => {
      @ids.push_back(event.id)
      []
    }
    :retired(_) => [@ids.remove(0)]
    :undone => [@remove_youngest()]
    :restored(count) => List.filled_by(count, _ => @remove_youngest())
    :out_of_registers | :window_full | :computed(_, _) | :confirmed | :began_walk(_) => []
  }
}

fn WindowReplay.remove_youngest(edit self) -> Size { @ids.remove(@ids.size - 1) }
