// Adds to the numbers that can grow for as long as a core runs, such as its clock and its totals.

// This is the one panic that the core's claims allow. It takes decades of running to get here.
pub fn counter_is_full() -> never { panic("a count has grown past what its type can hold") }

pub fn plus(count: Size, more: Size) -> Size { Size.of(count + more) else counter_is_full() }

pub fn increment(edit count: Size) { count = plus(count, 1) }
