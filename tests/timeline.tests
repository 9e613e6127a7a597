import renamer { Config }
import ./helpers { report_of }

test "the timeline shows the map where it changes, and a long stall once" {
  source = "div r1, r0, 0; bne r1, 0, end; move r2, r1; end: zero r1"
  report = report_of(source, Config { window: 3 })
  expect report.timeline() == """
    cycle  #  instruction    what happened              free  r0  r1   r2   r3  r4  r5  r6  r7  freed
        1  0  div r1, r0, 0  renamed, r1 is p1            30  p0  p1*  p0   p0  p0  p0  p0  p0
        1  1  bne r1, 0, @3  renamed, map saved           30
        1  2  move r2, r1    eliminated, r2 is p1         30  p0  p1   p1*  p0  p0  p0  p0  p0
     1-12  3  zero r1        stalled, window full         30
       13  0  div r1, r0, 0  computed p1 = -1             30
       13  3  zero r1        stalled, window full         30
       14  0  div r1, r0, 0  retired                      30
       14  1  bne r1, 0, @3  wrong, checkpoint drops 1    30  p0  p1   p0*  p0  p0  p0  p0  p0
       15  1  bne r1, 0, @3  retired                      30
       15  3  zero r1        eliminated, r1 is p0         30  p0  p0*  p0   p0  p0  p0  p0  p0
       16  3  zero r1        retired                      31                                    p1

    """
}

test "the timeline shows a long register stall once, and each step of a walk" {
  source = "div r1, r0, 0; beq r0, 1, end; bne r1, 0, end;" + "set r2, 1;".repeat(9) + "end:"
  expect report_of(source, Config { registers: 10, checkpoints: 0 }).timeline() == """
    cycle   #  instruction     what happened              free  r0  r1   r2   r3  r4  r5  r6  r7  freed
        1   0  div r1, r0, 0   renamed, r1 is p1             8  p0  p1*  p0   p0  p0  p0  p0  p0
        1   1  beq r0, 1, @12  renamed                       8
        1   2  bne r1, 0, @12  renamed                       8
        1   3  set r2, 1       renamed, r2 is p2             7  p0  p1   p2*  p0  p0  p0  p0  p0
        2   1  beq r0, 1, @12  guessed right                 7
        2   3  set r2, 1       computed p2 = 1               7
        2   4  set r2, 1       renamed, r2 is p3             6  p0  p1   p3*  p0  p0  p0  p0  p0
        2   5  set r2, 1       renamed, r2 is p4             5  p0  p1   p4*  p0  p0  p0  p0  p0
        2   6  set r2, 1       renamed, r2 is p5             4  p0  p1   p5*  p0  p0  p0  p0  p0
        2   7  set r2, 1       renamed, r2 is p6             3  p0  p1   p6*  p0  p0  p0  p0  p0
        3   4  set r2, 1       computed p3 = 1               3
        3   5  set r2, 1       computed p4 = 1               3
        3   6  set r2, 1       computed p5 = 1               3
        3   7  set r2, 1       computed p6 = 1               3
        3   8  set r2, 1       renamed, r2 is p7             2  p0  p1   p7*  p0  p0  p0  p0  p0
        3   9  set r2, 1       renamed, r2 is p8             1  p0  p1   p8*  p0  p0  p0  p0  p0
        3  10  set r2, 1       renamed, r2 is p9             0  p0  p1   p9*  p0  p0  p0  p0  p0
        3  11  set r2, 1       stalled, no free register     0
        4   8  set r2, 1       computed p7 = 1               0
        4   9  set r2, 1       computed p8 = 1               0
        4  10  set r2, 1       computed p9 = 1               0
     4-12  11  set r2, 1       stalled, no free register     0
       13   0  div r1, r0, 0   computed p1 = -1              0
       13  11  set r2, 1       stalled, no free register     0
       14   0  div r1, r0, 0   retired                       0
       14   1  beq r0, 1, @12  retired                       0
       14   2  bne r1, 0, @12  wrong, walking back 8         0
       14  10  set r2, 1       undone                        1  p0  p1   p8*  p0  p0  p0  p0  p0  p9
       14   9  set r2, 1       undone                        2  p0  p1   p7*  p0  p0  p0  p0  p0  p8
       14   8  set r2, 1       undone                        3  p0  p1   p6*  p0  p0  p0  p0  p0  p7
       14   7  set r2, 1       undone                        4  p0  p1   p5*  p0  p0  p0  p0  p0  p6
       15   2  bne r1, 0, @12  retired                       4
       15   6  set r2, 1       undone                        5  p0  p1   p4*  p0  p0  p0  p0  p0  p5
       15   5  set r2, 1       undone                        6  p0  p1   p3*  p0  p0  p0  p0  p0  p4
       15   4  set r2, 1       undone                        7  p0  p1   p2*  p0  p0  p0  p0  p0  p3
       15   3  set r2, 1       undone                        8  p0  p1   p0*  p0  p0  p0  p0  p0  p2

    """
}

test "the timeline shows every name that a checkpoint changes, and every register that it frees" {
  source = "set r1, 1; beq r0, 0, end; add r2, r1, r1; set r3, 3; end:"
  expect report_of(source).timeline() == """
    cycle  #  instruction     what happened              free  r0  r1   r2   r3   r4  r5  r6  r7  freed
        1  0  set r1, 1       renamed, r1 is p1            30  p0  p1*  p0   p0   p0  p0  p0  p0
        1  1  beq r0, 0, @4   renamed, map saved           30
        1  2  add r2, r1, r1  renamed, r2 is p2            29  p0  p1   p2*  p0   p0  p0  p0  p0
        1  3  set r3, 3       renamed, r3 is p3            28  p0  p1   p2   p3*  p0  p0  p0  p0
        2  0  set r1, 1       computed p1 = 1              28
        2  1  beq r0, 0, @4   wrong, checkpoint drops 2    30  p0  p1   p0*  p0*  p0  p0  p0  p0  p2 p3
        3  0  set r1, 1       retired                      30
        3  1  beq r0, 0, @4   retired                      30

    """
}

test "the timeline's rows give the cycle of every event in a long run" {
  source = "set r1, 40; top: div r2, r1, 3; move r3, r2; sub r1, r1, 1; bne r1, 0, top"
  report = report_of(source, each(Config { window: 4 }, Config { registers: 10 }))
  var cycles = List<Int>()
  for row in report.timeline().lines()[1..] {
    (first, last) = (row.words().first() else panic("a row is blank")).cut('-')
    [from, to] = [first, last else first].filter_map(word => word.to_int()) else panic("no cycle")
    for cycle in from..=to { cycles.push(cycle) }
  }

  expect report.stats.cycles > 100 and cycles == report.events.map(event => event.cycle)
}

test "the timeline of an empty program is just its heading" {
  expect report_of("").timeline().lines().size == 1
}

test "a wrong guess costs a walk even with nothing to undo" {
  report = report_of("beq r0, 0, @1", Config { checkpoints: 0 })
  expect report.stats.cycles == 3 and report.stats.discarded == 0
  expect report.stats.walks == 1 and report.stats.walk_cycles == 1
  expect report.timeline().lines()[2] == "    2  0  beq r0, 0, @1  wrong, walking back 0    31"
}
