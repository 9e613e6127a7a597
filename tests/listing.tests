import renamer { Config }
import ./helpers { report_after, report_of, story }
import ./programs { collatz, copy_then_add, euclid, slow_division, wrong_branch }

test "a row has its hidden registers, and an eliminated move shares one" {
  expect report_of(copy_then_add, Config { registers: 12 }).listing().map(story) == [
    ("set p1, 7", 1, 2, 3, :retired),
    ("shares p1", 1, 1, 3, :retired),
    ("add p2, p1, 1", 1, 3, 4, :retired),
  ]

  plain = report_of(copy_then_add, Config { registers: 12, eliminates: false })
  expect plain.listing()[1..].map(story)
    == [("move p2, p1", 1, 3, 4, :retired), ("add p3, p1, 1", 1, 3, 4, :retired)]
}

test "the table includes the wrong path that a checkpoint dropped" {
  expect report_of(wrong_branch, Config { width: 2, checkpoints: 1 }).listing_table() == """
    #  at  as written     as renamed     renamed  finished  left  how
    0  @0  set r1, 7      set p1, 7            1         2     3  retired
    1  @1  move r2, r1    shares p1            1         1     3  retired
    2  @2  mul r1, r1, 6  mul p2, p1, 6        2         5     6  retired
    3  @3  bne r1, 0, @6  bne p2, 0, @6        2         6     7  retired
    4  @4  zero r2        shares p0            3         3     6  dropped
    5  @5  add r3, r1, 1  add p3, p2, 1        3     never     6  dropped
    6  @6  move r4, r2    shares p0            4         4     6  dropped
    7  @6  move r4, r2    shares p1            7         7     8  retired

    """
}

test "an instruction leaves in the cycle that a walk reaches it" {
  rows = report_of(wrong_branch, Config { width: 2, checkpoints: 0 }).listing()
  expect rows[4..7].map(story) == [
    ("shares p0", 3, 3, 7, :undone),
    ("add p3, p2, 1", 3, none, 6, :undone),
    ("shares p0", 4, 4, 6, :undone),
  ]
}

test "if a checkpoint cuts a walk short, the rest is dropped" {
  // The second branch has no checkpoint, and is found wrong two cycles before the first.
  source = "div r1, r0, 0; add r2, r1, 0; add r2, r2, 0; bne r2, 0, end; bne r1, 0, end;"
    + "zero r3;".repeat(4)
    + "end:"

  rows = report_of(source, Config { checkpoints: 1, width: 1 }).listing()
  expect rows[4..].map(row => (row.departure?.cycle, row.departure?.exit))
    == [(16, :dropped), (16, :dropped), (16, :dropped), (15, :undone), (14, :undone)]
}

test "every kind of instruction is shown with its hidden registers" {
  source = "set r1, -3; zero r2; set r3, 0; xor r4, r1, r1; sub r1, r1, r2; blt r2, r1, @6; jump @7"
  expect report_of(source, Config { eliminates: false }).listing().map(row => row.as_renamed()) == [
    "set p1, -3",
    "zero p2",
    "set p3, 0",
    "xor p4, p1, p1",
    "sub p5, p1, p2",
    "blt p2, p5, @6",
    "jump @7",
  ]

  expect report_of(source).listing()[1..4].all(row => row.as_renamed() == "shares p0")
}

test "a jump finishes as it's renamed" {
  expect report_of("jump @1").listing().map(story) == [("jump @1", 1, 1, 2, :retired)]
}

test "a loop has a row for each time that an instruction was renamed" {
  rows = report_of(euclid, Config { registers: 12, checkpoints: 2 }).listing()
  expect rows.size == 27 and rows.count(row => row.departure?.exit == :dropped) == 4
  expect rows[6].as_renamed() == "mul p5, p3, p3"
  expect report_of(collatz, Config { registers: 12 }).listing().size == 5358
}

test "an empty program has no rows" {
  expect report_of("").listing().is_empty() and report_of("").listing_table().lines().size == 1
}

test "a branch to itself is guessed taken, so its wrong path is the same branch again" {
  report = report_of("bne r0, 0, @0; set r1, 5", Config { checkpoints: 1 })
  expect report.stats.cycles == 5 and report.stats.restores == 1 and report.stats.discarded == 3
  expect report.listing().map(row => row.address) == [0, 0, 0, 0, 1]
  expect report.listing().map(story) == [
    ("bne p0, 0, @0", 1, 2, 3, :retired),
    ("bne p0, 0, @0", 1, none, 2, :dropped),
    ("bne p0, 0, @0", 1, none, 2, :dropped),
    ("bne p0, 0, @0", 1, none, 2, :dropped),
    ("set p1, 5", 3, 4, 5, :retired),
  ]
}

test "zeroing goes by the text alone, even if two names share a register" {
  report = report_of("set r1, 7; move r2, r1; xor r3, r1, r2; xor r4, r1, r1")
  expect report.listing()[2..].map(story)
    == [("xor p2, p1, p1", 1, 3, 4, :retired), ("shares p0", 1, 1, 4, :retired)]

  expect report.stats.moves_eliminated == 1 and report.stats.zeroings_eliminated == 1
  expect report.value_of(:r3) == 0 and report.value_of(:r4) == 0
  expect report.lives()[0].register == 1 and report.lives()[0].highest_count == 6
}

test "a stalled core's listing has the instructions that are still in the window" {
  report = report_after(5, slow_division, Config { registers: 10 })
  expect report.listing().size == 9
  expect report.listing_table() == """
    #  at  as written     as renamed     renamed  finished  left  how
    0  @0  set r1, 9      set p1, 9            1         2     3  retired
    1  @1  div r2, r1, 2  div p2, p1, 2        1   not yet        still in the window
    2  @2  add r3, r3, 1  add p3, p0, 1        1         2        still in the window
    3  @3  add r3, r3, 1  add p4, p3, 1        1         3        still in the window
    4  @4  add r3, r3, 1  add p5, p4, 1        2         4        still in the window
    5  @5  add r3, r3, 1  add p6, p5, 1        2         5        still in the window
    6  @6  add r3, r3, 1  add p7, p6, 1        2   not yet        still in the window
    7  @7  add r3, r3, 1  add p8, p7, 1        2   not yet        still in the window
    8  @8  add r3, r3, 1  add p9, p8, 1        3   not yet        still in the window

    """
}

test "an instruction is still in the window until a walk reaches it" {
  report = report_after(6, wrong_branch, Config { width: 2, checkpoints: 0 })
  expect report.listing_table() == """
    #  at  as written     as renamed     renamed  finished  left  how
    0  @0  set r1, 7      set p1, 7            1         2     3  retired
    1  @1  move r2, r1    shares p1            1         1     3  retired
    2  @2  mul r1, r1, 6  mul p2, p1, 6        2         5     6  retired
    3  @3  bne r1, 0, @6  bne p2, 0, @6        2         6        still in the window
    4  @4  zero r2        shares p0            3         3        still in the window
    5  @5  add r3, r1, 1  add p3, p2, 1        3     never     6  undone
    6  @6  move r4, r2    shares p0            4         4     6  undone

    """
}

test "an unfinished instruction that a walk is going to undo reads 'not yet' until it leaves" {
  config = Config { width: 1, checkpoints: 0 }
  source = "mul r1, r0, 1; beq r1, 0, end; div r2, r1, 1; div r3, r1, 1; end:"
  expect report_after(5, source, config).listing_table().lines()[3..] == [
    "2  @2  div r2, r1, 1  div p2, p1, 1        3   not yet        still in the window",
    "3  @3  div r3, r1, 1  div p3, p1, 1        4     never     5  undone",
  ]
}

test "a wide core's first cycle can rename fifty instructions, and finish none" {
  config = Config { registers: 64, window: 64, width: 64 }
  report = report_after(1, "div r1, r0, 1;".repeat(50), config)
  lines = report.listing_table().lines()[1..]
  expect report.listing().size == 50 and lines.size == 50
  expect lines.all(line => line.contains("not yet") and line.contains("still in the window"))
  expect report.lives().size == 50 and report.lives().all(life => life.computed is none)
  expect report.value_of(:r1) == 0
}
