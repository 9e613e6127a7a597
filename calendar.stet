// Lists what's due in each cycle to come, so that no cycle has to search the window.

// Each list is in the order that its items were added. The first is for the current cycle.
pub type Calendar { cycles: Deque<List<Size>> = Deque.of([[]]) }

pub fn Calendar.new() -> Calendar { Calendar {} }

// Makes an item due this many cycles from now.
pub fn Calendar.add(edit self, delay: Size, item: Size) {
  while @cycles.size <= delay { @cycles.push_back([]) }
  @cycles[delay].push(item)
}

// Removes the last item that was added to the cycle that's this far from now.
pub fn Calendar.cancel_last(edit self, delay: Size) {
  _ = @cycles[delay].pop() else panic("only an item that was added is canceled")
}

// Returns one of the current cycle's items, or none if the index is past them all.
pub fn Calendar.due(self, index: Size) -> Size? { try @cycles[0].get(index) }

pub fn Calendar.advance(edit self) {
  // The list goes to the back so that its memory is used again.
  var past = @cycles.pop_front() else panic("there's always a current cycle")
  past.clear()
  @cycles.push_back(past)
}
