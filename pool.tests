test "every register but the zero register can be allocated once" {
  size = each(3, 10, 1 << 16)
  var pool = Pool(size, 1)
  for register in 1..size { expect pool.allocate() == Hidden(register) }
  expect pool.allocate() is none
}

test "a shared register is freed by its last release, and waits its turn" {
  var pool = Pool(10, 1)
  expect pool.allocate() == 1
  pool.raise_count(1)
  pool.release(1)
  expect pool.counts[1] == 1 and not pool.free.has(1)
  pool.release(1)
  expect pool.counts[1] == 0 and pool.free == Deque.of([2, 3, 4, 5, 6, 7, 8, 9, 1])
}
