# Notes

## Rules that must always hold
1. Every hidden register is either free or referenced, never both. Its holders are exactly what
   refers to it, and its count is the number of them.
2. A register is never reused while a name, an unfinished instruction or a checkpoint needs it,
   and it keeps its value for all that time. So two lives of one register never overlap, and after
   every event the open lives, the free registers and p0 make up all the registers.
3. Overwriting one of two names that share a value never changes the other.
4. After a wrong branch the map is just what it was at that branch, whether a checkpoint brought it
   back or a backward walk did.
5. No more checkpoints are in use than the core was given.
6. A program computes what it would if it ran one instruction at a time, on a core of any size.
7. A stall always ends, so running out of registers only slows a program that fits. A core refuses
   a program just when the next instruction on its real path needs a register, and p0 and the names
   hold them all with nothing left to retire. It says why, and what size would do. That never
   happens with 10 registers or more.
8. No program, and no Config that's in range, makes the core or a view of a report panic.
9. A Core's memory is in proportion to its program and its window, however long it runs.
10. Any report that a caller can get is of the first cycles of one run of its program, and tells the
    truth about them. Its listing has one row for each instruction renamed so far, so a whole run's
    rows add up to the instructions retired and thrown away.
11. The charges add up to the two stall totals.
12. Looking at a view never changes a run.

## Other rules that a user would notice
- Free registers are handed out in the order that they were freed.
- A program that can't fit is never refused when the Core is made. So a caller of `run` or `step`
  may have to handle a refusal, on a core of any size.
- Only moves and zeroings that retire count as eliminated, though the events show wrong-path ones
  too.
- Zeroing is recognized from an instruction's text, so `xor r1, r2, r3` runs even if r2 and r3 share
  a register.
- A stall is a cycle in which renaming stopped short, even if it renamed something first. If the
  window is full and no register is free, it's a window stall.
- A result that finds no register free and the window empty isn't a stall, and has no event or
  charge. That cycle ends as usual, and it's the next one that's refused.
- A branch takes its checkpoint when it's renamed, and gives it up when it runs. It never waits for
  one, and never borrows another branch's.
- Nothing is renamed in the cycle that finds a wrong branch, so a walk takes at least one cycle.
  Older instructions go on running and retiring during a walk, and an older wrong branch takes it
  over.
- A branch to itself counts as backward. A wrong guess costs a recovery even if the target is the
  next instruction.
- A jump and an eliminated instruction each take a place in the window until they retire.
- Assembly is case-sensitive, and its numbers are decimal.
- In a comment, the white space that may follow a lone CR or the like is Unicode's, which includes a
  no-break space but not a zero-width one. A refusal names the first of those false line ends.
- In the listing, a jump or an eliminated instruction finishes as it's renamed, and a branch when it
  runs. If a checkpoint cuts a walk short, what wasn't yet undone is dropped.
- A result on a wrong path has a life too. p0 has none.
- Each view of the largest default report, or of a full core with 65,536 registers and as large a
  window, takes seconds at most.
