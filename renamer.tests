test "a run returns its values, its events and its totals" {
  result = run(assemble("set r1, 7\nmove r2, r1\nadd r1, r1, 1"))
  expect result.value_of(:r1) == 8 and result.value_of(:r2) == 7
  expect result.events.size == 8 and result.stats.moves_eliminated == 1
}

test "a run may use all of max_events, and no more" {
  expect run([:set(:r1, 1)], max_events: 3).events.size == 3
  expect run([:set(:r1, 1)], max_events: 2) fails TooLong { max_events: 2 }
}

test "max_events is a million by default" {
  expect run([:jump(0)]) fails TooLong { max_events: 1_000_000 }
}

test "an endless loop is stopped, however large the core" {
  config = Config { registers: 1 << 16, window: Size.largest(), width: 64 }
  expect run([:jump(0)], config, max_events: 1000) fails TooLong { max_events: 1000 }
}

test "the timeline shows the map where it changes, and a long stall once" {
  source = "div r1, r0, 0\nbne r1, 0, end\nmove r2, r1\nend: zero r1"
  result = run(assemble(source), Config { window: 3 })
  expect result.timeline() == """
    cycle  #  instruction    what happened              free  r0  r1   r2   r3  r4  r5  r6  r7  freed
        1  0  div r1, r0, 0  renamed, r1 is p1            30  p0  p1*  p0   p0  p0  p0  p0  p0
        1  1  bne r1, 0, @3  renamed, map saved           30
        1  2  move r2, r1    eliminated, r2 is p1         30  p0  p1   p1*  p0  p0  p0  p0  p0
     1-12  3  zero r1        stalled, window full         30
       13  0  div r1, r0, 0  computed p1 = -1             30
       13  3  zero r1        stalled, window full         30
       14  0  div r1, r0, 0  retired                      30
       14  1  bne r1, 0, @3  wrong, checkpoint drops 1    30  p0  p1   p0*  p0  p0  p0  p0  p0
       15  1  bne r1, 0, @3  retired                      30
       15  3  zero r1        eliminated, r1 is p0         30  p0  p0*  p0   p0  p0  p0  p0  p0
       16  3  zero r1        retired                      31                                    p1

    """

  expect result.summary() == """
    16  cycles
     3  instructions retired
     0  moves eliminated
     1  zeroings eliminated
     0  cycles stalled for a register
    13  cycles stalled for the window
     1  checkpoints restored
     0  backward walks
     0  cycles spent walking
     1  instructions thrown away

    """
}

test "a core's sizes have the ranges and the defaults that README.md gives" {
  expect [2, 3, 9, 10, 65_536, 65_537].filter_map(size => RegisterCount.of(size))
    == [3, 9, 10, 65_536]
  expect [0, 1, 64, 65].filter_map(size => Width.of(size)) == [1, 64]
  expect [0, 1].filter_map(size => WindowSize.of(size)) == [1]
  expect Config {}
    == Config { registers: 32, checkpoints: 4, window: 32, width: 4, eliminates: true }
}
