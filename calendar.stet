// Lists what's due in each cycle to come, so that no cycle has to search the window.

must only panic explicitly

import ./counter { increment }

pub type Calendar {
  // The cycle that's running, or else the next one to run. The first list is for this cycle.
  pub readonly cycle: Size = 1,
  lists: Deque<List<Size>> = Deque.of([[]]),
  // This many items at the start of the first list have been removed.
  removed: Size = 0,
}
  claim not @lists.is_empty() and @removed <= @lists[0].size
  claim every cycle: Int { is_rising(@items(cycle)) }

pub fn Calendar.new() -> Calendar {
  claim result.cycle == 1
  claim every cycle: Int {
    every item: Int { not result.is_due(cycle, item) }
  }

  Calendar {}
}

// Makes an item due in a cycle. A cycle's items have to be added from the lowest to the highest.
pub fn Calendar.add(edit self, cycle: Size, item: Size) {
  require cycle >= @cycle
  proved require every other: Int {
    if @is_due(cycle, other) { other < item }
  }

  claim every when: Int {
    every other: Int {
      @is_due(when, other) == ((old self).is_due(when, other) or (when == cycle and other == item))
    }
  }

  @extend_to(cycle)
  spec before = self
  prove every other in @items(cycle) { @is_due(cycle, other) }
  @lists[cycle - @cycle].push(item)
  prove every when: Int {
    @items(when) == if when == cycle { before.items(when) + [item] } else { before.items(when) }
  }
}

fn Calendar.extend_to(edit self, cycle: Size) {
  claim cycle - @cycle < @lists.size
  claim every when: Int { @items(when) == (old self).items(when) }

  while @lists.size <= cycle - @cycle {
    invariant @lists.size >= old @lists.size

    @lists.push_back([])
  }
}

// Removes an item, which has to be the highest in its cycle.
pub fn Calendar.cancel_last(edit self, cycle: Size, item: ProofOnly<Size>) {
  proved require @is_due(cycle, item)
  proved require every other: Int {
    if @is_due(cycle, other) { other <= item }
  }

  claim is_same_without(old self, self, cycle, item)

  spec items = @items(cycle)
  prove @is_due(cycle, items[items.size - 1])
  _ = @lists[cycle - @cycle].pop() else never
  prove every when: Int {
    @items(when) == if when == cycle { items[..items.size - 1] } else { (old self).items(when) }
  }
}

// Returns the lowest item that's still due in this cycle.
pub fn Calendar.first_due(self) -> Size? {
  claim if result is some(item) {
    @is_due(@cycle, item) and every other: Int {
      if @is_due(@cycle, other) { item <= other }
    }
  } else {
    every item: Int { not @is_due(@cycle, item) }
  }

  try @lists[0].get(@removed)
}

// Removes an item, which has to be the lowest in this cycle.
pub fn Calendar.remove_first(edit self, item: ProofOnly<Size>) {
  proved require @is_due(@cycle, item)
  proved require every other: Int {
    if @is_due(@cycle, other) { item <= other }
  }

  claim is_same_without(old self, self, @cycle, item)

  spec items = @items(@cycle)
  prove @is_due(@cycle, items[0])
  @removed += 1
  prove every when: Int {
    @items(when) == if when == @cycle { items[1..] } else { (old self).items(when) }
  }
}

// Goes on to the next cycle, once nothing is left of this one.
pub inline fn Calendar.advance(edit self) {
  proved require every item: Int { not @is_due(@cycle, item) }
  claim @cycle == old @cycle + 1
  claim every cycle: Int {
    every item: Int { @is_due(cycle, item) == (old self).is_due(cycle, item) }
  }

  // The list isn't kept for reuse, or in time every list would have room for the busiest cycle.
  @lists.pop_front()
  if @lists.is_empty() { @lists.push_back([]) }
  @removed = 0
  increment(edit @cycle)
}

// The claims above are written in terms of these definitions, which are never compiled.

pub spec fn Calendar.is_due(self, cycle: Int, item: Int) -> Bool {
  @items(cycle).count(other => other == item) > 0
}

spec fn Calendar.items(self, cycle: Int) -> [Size] {
  if not (0 <= cycle - @cycle < @lists.items().size) { return [] }
  list = @lists.items()[cycle - @cycle]
  if cycle == @cycle { list[min(@removed, list.size)..] } else { list }
}

spec fn is_same_without(before: Calendar, after: Calendar, cycle: Int, item: Int) -> Bool {
  every when: Int {
    every other: Int {
      after.is_due(when, other)
        == (before.is_due(when, other) and not (when == cycle and other == item))
    }
  }
}

spec fn is_rising(items: [Size]) -> Bool {
  every later in 0..items.size {
    every earlier in 0..later { items[earlier] < items[later] }
  }
}
